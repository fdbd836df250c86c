import random

test "any secrets unpack as they were packed" (secrets: List<List<u8>>) {
  expect PackedSecrets(secrets).unpack() == secrets
}

test "secrets that overlap take a fraction of their size, whatever they're made of" {
  (letters, size) = (each(1, 2, 200), each(200, 2048))
  var rng = random.new(1)
  file = List.filled_by(20 * size, _ => u8(rng.below(letters)))
  secrets = List.filled_by(190, n => copy file[n * size / 10..][..size])
  packed = PackedSecrets(secrets)
  expect packed.unpack() == secrets

  // A piece's own fields take up to about 12 bytes.
  expect packed.pieces.sum(piece => piece.fresh.size + 12) < 190 * size / 2
}
