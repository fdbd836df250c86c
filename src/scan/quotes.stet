// Reads what's in quotes, as shells, JSON, SQL and most languages write it.
import ./characters { spaces }
import ./extents { Extent }
import ./lines { line_end }

const shell_quotes: List<Text> = [`'\''`, `'"'"'`]

// Returns the quote at `at`, which may be escaped, as it is in JSON that's inside a string.
pub fn starting_at(text: [u8], at: Size) -> [u8]? {
  var end = at
  while text.get(end) == '\\' and end < at + 7 { end += 1 }
  byte = try text.get(end)
  if byte is not '"' | '\'' | '`' { return none }
  is_triple = text[end..].starts_with([byte, byte, byte]) and text.get(end + 3) != byte
  text[at..end + if is_triple { 3 } else { 1 }]
}

// Returns what's between `quote`, which is at `at`, and its partner. That may be on a later line.
// If there's none, as when a log has cut the line short, the value takes the rest of the line.
pub fn inside(text: [u8], at: Size, quote: [u8]) -> Extent {
  start = at + quote.size
  depth = quote.skip(0, "\\")
  mark = quote[depth..]
  var end = start
  while end < text.size {
    mark_at = text.skip(end, "\\")

    // Each level of quoting doubles the backslashes, so their count says whose quote this is.
    is_partner = text[mark_at..].starts_with(mark) and (mark_at - end) % (2 * depth + 2) == depth

    // SQL and YAML escape a quote by doubling it.
    is_doubled = is_partner and quote.size == 1 and text.get(mark_at + 1) == mark[0]
    if is_partner and not is_doubled { return Extent { start, end: mark_at - depth } }
    end = mark_at + if is_doubled { 2 } else { 1 }
  }

  Extent { start, end: line_end(text, start) }
}

pub fn is_closing(text: [u8], at: Size) -> Bool {
  next = text.get(at + 1) else return true
  spaces.has(next) or next is ',' | ';' | ')' | ']' | '}' | '>' | '/'
}

// Returns whether the quote at `at`, which seemed to close a value, is more likely a part of it.
pub fn is_inner(text: [u8], at: Size) -> Bool {
  shell_quotes.any(it => text[at..].starts_with(it))
    or (text.get(at + 1) is some(next) and (next.is_letter() or next.is_digit()))
}

// Returns whether the byte at `at` is the last of a quote that a shell has spelled out.
pub fn ends_shell_quote(text: [u8], at: Size) -> Bool {
  shell_quotes.any(it => text[..at + 1].ends_with(it))
}
