// Finds the JSON strings of a text, and reads their escapes. A log isn't always valid JSON, so a
// string is known by what's just before it on its line, and not by parsing the file.
import ./characters { blanks, hex_digits }
import ./extents { Extent }

const ends_run = ascii_set("\\\"\r\n")

// Returns what's inside each JSON string that has a backslash, in order.
pub fn find_escaped(text: [u8]) -> List<Extent> {
  var found = List<Extent>(), at = 0
  while text[at..].find('"') is some(offset) {
    quote = at + offset
    at = quote + 1
    if not opens_string(text[..quote]) { continue }

    start = at
    at = string_end(text, start)
    if text[start..at].has('\\')
        and escapes_end(text[..at], start, text.get(at) != '"') is some(end) {
      found.push(Extent { start, end })
    }

    if at < text.size { at += 1 }
  }

  found
}

// Other quotes, as in `cd "C:\temp"`, `dir="C:\temp"` or `user: "CORP\tom"`, may be around
// anything.
pub fn opens_string(before: [u8]) -> Bool {
  rest = before.trim_end_chars(blanks)
  match rest.last() {
    none | some('\r' | '\n' | '{' | '[' | ',') => true
    some(':') => rest[..rest.size - 1].trim_end_chars(blanks).ends_with("\"")
    else => false
  }
}

// Returns where the closing quote is, or else the end of the line.
fn string_end(text: [u8], start: Size) -> Size {
  var at = start
  loop {
    at += text[at..].find_in_or_end(ends_run)
    if text.get(at) != '\\' { return at }
    at += if text.get(at + 1) is some('\\' | '"') { 2 } else { 1 }
  }
}

// Returns the end of `text`, or the start of an escape that's been cut short along with it. If any
// other backslash from `start` on begins no escape, as in `"C:\temp\Users"`, this isn't JSON.
fn escapes_end(text: [u8], start: Size, is_cut_short: Bool) -> Size? {
  var at = start
  while text[at..].find('\\') is some(offset) {
    at += offset
    (_, size) = escape(text[at..])
      else return if is_cut_short and is_partial_escape(text[at..]) { at } else { none }
    at += size
  }

  text.size
}

fn is_partial_escape(text: [u8]) -> Bool {
  text.size == 1 or (text.starts_with(`\u`) and text.skip(2, hex_digits) == text.size)
}

// Whether `written` is one escape, which stands for this code point, as RFC 8259 has it.
pub spec fn spells(written: [u8], code: Int) -> Bool {
  if written.size == 2 {
    written[0] == '\\' and any at in 0..8 {
      written[1] == `"\/bfnrt`[at] and code == "\"\\/\u{8}\u{c}\n\r\t"[at]
    }
  } else if written.size == 12 {
    unit_of(written[..6]) is some(high)
      and unit_of(written[6..]) is some(low)
      and 0xd800 <= high < 0xdc00 <= low < 0xe000
      and code == (high - 0xd7c0) * 1024 + low - 0xdc00
  } else {
    unit_of(written) is some(unit) and code == if 0xd800 <= unit < 0xe000 { 0xfffd } else { unit }
  }
}

spec fn unit_of(written: [u8]) -> Int? {
  if written.size != 6 or written[0] != '\\' or written[1] != 'u' { return none }
  written[2..].parse_digits(16)
}

// Returns the character that the escape at the start of `text` stands for, and the escape's size.
// A surrogate pair is one escape, and half of one stands for U+FFFD.
pub fn escape(text: [u8]) -> (Char, Size)? {
  claim if result is some((char, size)) { size <= text.size and spells(text[..size], Int(char)) }
  claim every size in 0..=text.size {
    every code: Int {
      if spells(text[..size], code) { result is some((_, taken)) and size <= taken }
    }
  }

  if code_unit(text) is some(unit) {
    if unit is 0xd800..=0xdbff and code_unit(text[6..]) is some(low) and low is 0xdc00..=0xdfff {
      return (try Char.of(u32(0x10000 + (unit - 0xd800) * 0x400 + (low - 0xdc00))), 12)
    }

    return (Char.of(u32(unit)) else '\u{fffd}', 6)
  }

  ['\\', letter, ..] = text else return none
  (try short_escape(letter), 2)
}

fn code_unit(text: [u8]) -> Int? {
  if text.starts_with(`\u`) { (try text.slice(2, 6)).parse_digits(16) } else { none }
}

table short_escape(letter: u8) -> Char? {
  '"'  => '"'
  '\\' => '\\'
  '/'  => '/'
  'b'  => '\u{8}'
  'f'  => '\u{c}'
  'n'  => '\n'
  'r'  => '\r'
  't'  => '\t'
  else => none
}
