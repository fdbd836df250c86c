// Finds the value of a name that's declared with a type, as in `password: string = "x"`.
import ./characters { blanks, name_bytes, spaces }
import ./quotes
import ./setting_names { Name }

const type_bytes = ascii_set_where(c => c is '&' | '*' | '?' | '!' | '\'' or name_bytes.has(c))
const modifiers: List<Text> = ["'static", "mut", "const", "readonly"]

// Returns where the value begins.
pub fn value_start(text: [u8], name: Name) -> Size? {
  colon = text.skip(text.skip(name.end, "?"), blanks)
  if text.get(colon) != ':' or text.get(colon + 1) == ':' { return none }
  start = text.skip(colon + 1, blanks)
  end = type_end(text, start)
  sign = text.skip(end, blanks)
  if end == start or text.get(sign) != '=' or text.get(sign + 1) is some('=' | '>') { return none }

  later = text.skip(sign + 1, spaces)
  if quotes.starting_at(text, later) is not none { return later }

  // With no blank before the sign, this is more often a log's `token: abc | user=ann`.
  if sign == end { none } else { text.skip(sign + 1, blanks) }
}

fn type_end(text: [u8], start: Size) -> Size {
  var at = start, depth = 0
  loop {
    at = text.skip(at, type_bytes)
    match text[at..] {
      [':', ':', ..] => at += 1
      ['<' | '[', ..] => depth += 1
      ['>' | ']', ..] if depth > 0 => depth -= 1
      [',', ..] if depth > 0 => {}
      ['|', ..] => {}
      [' ', next, ..] if next == '|' or is_unfinished(text[start..at]) => {}
      else => return at
    }

    at += 1
  }
}

fn is_unfinished(declared: [u8]) -> Bool {
  declared.last() is some(',' | '|') or modifiers.any(word => declared.ends_with(word))
}
