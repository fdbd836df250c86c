// Reads the items of a list or an object in brackets, as JSON, YAML and most languages write them.
import ./characters { blanks, line_breaks, spaces }
import ./extents { Extent }
import ./lines { line_end }
import ./quotes

const between_items = ascii_set(" \t\r\n,")

// Returns whether a list or an object begins at `at`. A password may begin with a bracket too.
pub fn open_at(text: [u8], at: Size) -> Bool {
  text.get(at) is some('[' | '{')
    and text.get(text.skip(at + 1, blanks)) is some('"' | '\'' | '\\' | '[' | '{' | '\r' | '\n')
}

// Returns what's between the bracket at `at` and its partner, or else all that follows it.
pub fn inside(text: [u8], at: Size) -> Extent {
  var end = at + 1, depth = 1
  while end < text.size {
    match text[end] {
      '[' | '{' => depth += 1
      ']' | '}' => depth -= 1
      '"' | '\'' => end = quotes.inside(text, end, text[end..end + 1]).end
      '\\' => end += 1
      else => {}
    }

    if depth == 0 { return Extent { start: at + 1, end }.trimmed(text) }
    end += 1
  }

  Extent { start: at + 1, end: text.size }.trimmed(text)
}

// Returns what's in each of the strings that a list begins with. `list` is inside its brackets.
pub fn strings_of_list(text: [u8], list: Extent) -> List<Extent> {
  within = text[..list.end]
  var strings = List<Extent>(), at = list.start
  while quotes.starting_at(within, at) is some(quote) {
    string = quotes.inside(within, at, quote)
    strings.push(string)
    if not within[string.end..].starts_with(quote) { break }
    at = within.skip(string.end + quote.size, between_items)
  }

  strings
}

// `value` leaves out any quotes, and `end` is after them.
pub data Item { value: Extent, end: Size, is_quoted: Bool }

// An item without quotes runs to a comment, to the end of its line or string, or to one of `ends`.
pub fn item(text: [u8], start: Size, ends: AsciiSet) -> Item {
  // This is how Python prints bytes.
  at = if text[start..] is ['b', '"' | '\'', ..] { start + 1 } else { start }
  if quotes.starting_at(text, at) is some(quote) {
    value = quotes.inside(text, at, quote)
    end = if text[value.end..].starts_with(quote) { value.end + quote.size } else { value.end }
    return Item { value, end, is_quoted: true }
  }

  var end = start, has_own_quotes = false
  while end < text.size and not ends.has(text[end]) and not line_breaks.has(text[end]) {
    if blanks.has(text[end]) and begins_comment(text, end + 1) { break }
    if text[end] is '"' | '\'' and not has_own_quotes {
      if quotes.is_closing(text, end) { break }
      has_own_quotes = true
    }

    end += 1
  }

  Item { value: Extent { start, end }.trimmed(text), end, is_quoted: false }
}

fn begins_comment(text: [u8], at: Size) -> Bool { text[at..] is ['#', ..] | ['/', '/' | '*', ..] }

// Skips spaces and comments.
pub fn skip_gap(text: [u8], from: Size) -> Size {
  var at = text.skip(from, spaces)
  while begins_comment(text, at) {
    end = if text[at..].starts_with("/*") {
      if text[at + 2..].find_bytes("*/") is some(size) { at + size + 4 } else { text.size }
    } else {
      line_end(text, at)
    }

    at = text.skip(end, spaces)
  }

  at
}
