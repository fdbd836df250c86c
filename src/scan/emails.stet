// Finds email addresses, in any script, and with the @ written as itself or as in a URL.
import unicode
import ../spans { Span }

const local_punctuation = ascii_set("._%+-'")
const only_inside_name = ascii_set(".'")
const domain_punctuation = ascii_set(".-_")

pub fn find(text: [u8]) -> List<Span> {
  var found = List<Span>()

  // No name reaches back past the sign before it, so that the scan takes linear time.
  var floor = 0
  for at, byte in text {
    if byte != '@' and not (byte == '%' and text[at..].starts_with("%40")) { continue }
    sign_size = if byte == '@' { 1 } else { 3 }
    start = floor + name_start(text[floor..at])
    floor = at + sign_size
    size = domain_size(text[floor..]) else continue
    if start < at { found.push(Span { start, end: floor + size, kind: :email }) }
  }

  found
}

// Returns where the name at the end of `before` begins.
fn name_start(before: [u8]) -> Size {
  var start = before.size
  while start > 0 and not before[..start].ends_with("...") {
    var previous = start - 1
    while previous > 0 and is_continuation(before[previous]) { previous -= 1 }
    if word_char_size(before, previous, local_punctuation) is none { break }
    start = previous
  }

  before.skip(start, only_inside_name)
}

// Returns the size of the domain that `after` begins with. It takes a dot, and ends in a label that
// begins with a letter, which leaves out `root@localhost` and `lodash@4.17.21`.
fn domain_size(after: [u8]) -> Size? {
  var at = 0, size: Size? = none, is_top_level = false
  while word_char_size(after, at, domain_punctuation) is some(char_size) {
    byte = after[at]
    if byte == '.' {
      next = after.get(at + 1) else break
      if at == 0 or next == '.' { break }
      is_top_level = next.is_letter() or next >= 0x80
    }

    at += char_size
    if is_top_level and not domain_punctuation.has(byte) { size = at }
  }

  size
}

fn is_continuation(byte: u8) -> Bool { byte is 0x80..=0xbf }

// Returns the size of the character at `at`, if it's a letter, a digit, an accent or `punctuation`.
fn word_char_size(text: [u8], at: Int, punctuation: AsciiSet) -> Size? {
  byte = try text.get(at)
  if byte < 0x80 {
    return if byte.is_letter() or byte.is_digit() or punctuation.has(byte) { 1 } else { none }
  }

  (char, size) = try text.decode_char(at)
  if unicode.category(char).label[0] is 'L' | 'M' | 'N' { size } else { none }
}
