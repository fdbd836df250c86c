// The secrets of a file that can't be scanned again. Those that overlap can add up to many times
// their file, and to more than one change may save, so they're compressed.
import bytes
import system
import zstd

pub data PackedSecrets { compressed: List<u8> }

pub fn PackedSecrets.new(secrets: List<List<u8>>) -> PackedSecrets {
  PackedSecrets { compressed: zstd.compress(bytes.encode(secrets)) }
}

pub fn PackedSecrets.unpack(self) -> List<List<u8>> {
  encoded = zstd.decompress(@compressed, max_output: system.no_limit) catch _ {
    panic("it was compressed here")
  }

  bytes.try_decode<List<List<u8>>>(encoded) else panic("it was encoded here")
}

test "any secrets unpack as they were packed" (secrets: List<List<u8>>) {
  expect PackedSecrets(secrets).unpack() == secrets
}
