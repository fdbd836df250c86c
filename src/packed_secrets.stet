// The secrets of a file that can't be scanned again. Those that overlap can add up to many times
// their file, and to more than one change may save, so what they repeat is saved only once.
import bytes

// A shorter repeat would hardly pay for its Piece.
const shortest_repeat = 32

// Secrets that overlap are near each other in their list, so a small table finds their repeats.
const hash_bits = 16

// Some new bytes, and then `size` bytes again from the place `from`.
pub data Piece { fresh: List<u8>, from: Size, size: Size }

pub data PackedSecrets { pieces: List<Piece> }

pub spec fn PackedSecrets.holds(self, secrets: List<List<u8>>) -> Bool {
  bytes.spells(joined(@pieces), secrets)
}

pub fn PackedSecrets.new(secrets: List<List<u8>>) -> PackedSecrets {
  claim result.holds(secrets)

  PackedSecrets { pieces: split(bytes.encode(secrets)) }
}

pub fn PackedSecrets.unpack(self) -> List<List<u8>> {
  claim every secrets: List<List<u8>> {
    if @holds(secrets) { result == secrets }
  }

  bytes.try_decode<List<List<u8>>>(join(@pieces)) else panic("it was encoded here")
}

spec fn joined(pieces: [Piece]) -> [u8] {
  last = pieces.last() else return []
  so_far = joined(pieces[..pieces.size - 1]) + last.fresh
  so_far + (so_far.slice(last.from, last.from + last.size) else [])
}

fn join(pieces: [Piece]) -> List<u8> {
  claim result == joined(pieces)

  var whole = List<u8>()
  for piece in pieces {
    whole.extend(piece.fresh)
    whole.append(copy whole[piece.from..piece.from + piece.size])
  }

  whole
}

fn split(whole: [u8]) -> List<Piece> {
  claim joined(result) == whole

  var pieces = List<Piece>(), last_seen = List.filled(1 << hash_bits, Size(0))
  var done = 0, at = 0, noted = 0
  while at + shortest_repeat <= whole.size {
    invariant 0 <= done <= at and joined(pieces) == whole[..done]

    while noted + shortest_repeat <= at {
      last_seen[hash(whole, noted)] = noted
      noted += 1
    }

    from = last_seen[hash(whole, at)]
    size = common_size(whole[from..at], whole[at..])
    if size < shortest_repeat {
      at += 1
      continue
    }

    pieces.push(Piece { fresh: copy whole[done..at], from, size })
    at += size
    done = at
  }

  pieces.push(Piece { fresh: copy whole[done..], from: 0, size: 0 })
  pieces
}

fn hash(whole: [u8], start: Size) -> Size {
  var mixed: u64 = 0
  for offset in 0..shortest_repeat by 8 {
    word = whole.le64(start + offset) else panic("a repeat fits here")
    mixed = (mixed ^ (mixed >> 32) ^ word) *% 0x9e37_79b9_7f4a_7c15
  }

  Size(mixed >> (64 - hash_bits))
}

// How many bytes the two begin with in common.
fn common_size(a: [u8], b: [u8]) -> Size {
  claim result <= a.size and result <= b.size and a[..result] == b[..result]

  var size = 0
  while size < a.size and size < b.size and a[size] == b[size] { size += 1 }
  size
}
