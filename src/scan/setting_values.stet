// Finds where the value of a setting begins and ends. In doubt, it takes more and not less.
import ./characters {
  blanks, byte_order_mark, line_breaks, line_end, name_bytes, spaces, string_start,
}
import ./extents { Extent }

const margin = ascii_set(" \t-#;/")
const field_delimiters = ascii_set("&;")
const entity_bytes = ascii_set_where(c => c == '#' or name_bytes.has(c))
const key_bytes = ascii_set_where(c => c is ' ' | ':' or name_bytes.has(c))
const entities: List<Text> = ["amp", "lt", "gt", "quot", "apos"]
const keywords: List<Text> = ["export ", "set ", "env "]
const shell_quotes: List<Text> = [`'\''`, `'"'"'`]

// What's open on a line at the place that has been read up to.
pub type Line {
  pub readonly start: Size = 0,
  read_to: Size = 0,
  // Only indentation, and perhaps a dash, a comment's mark or a keyword, came before this place.
  pub readonly margin_end: Size = 0,
  pub readonly open_quote: u8? = none,
  // The same place in the last string that was opened.
  pub readonly string_margin_end: Size? = none,
  pub readonly equals_signs: Size = 0,
  open_brackets: Size = 0,
}

pub fn Line.new(text: [u8], start: Size) -> Line {
  after_mark = if text[start..].starts_with(byte_order_mark) {
    start + byte_order_mark.size
  } else {
    start
  }

  var line = Line { start: after_mark, read_to: start, margin_end: skip_margin(text, after_mark) }
  if text.get(start) == string_start { line.string_margin_end = skip_margin(text, start + 1) }
  line
}

fn skip_margin(text: [u8], start: Size) -> Size {
  end = text.skip(start, margin)
  keyword =
    keywords.first_where(word => text[end..].starts_with_no_case_ascii(word)) else return end
  text.skip(end + keyword.size, blanks)
}

// Moves on to `place`, which may be on a later line.
pub fn Line.advance(edit self, text: [u8], place: Size) {
  require @read_to <= place <= text.size

  if text[@read_to..place].find_last_where(byte => line_breaks.has(byte)) is some(at) {
    self = Line(text, @read_to + at + 1)
  }

  for at in @read_to..place {
    byte = text[at]
    previous = text.get(at - 1) else ' '
    match byte {
      '"' | '\'' if previous != '\\' => {
        if @open_quote == byte {
          @open_quote = none
        } else if @open_quote is none and not (byte == '\'' and previous.is_letter()) {
          @open_quote = byte
          @string_margin_end = skip_margin(text, at + 1)
        }
      }
      '=' => @equals_signs += 1
      '(' | '[' | '{' => @open_brackets += 1
      ')' | ']' | '}' if @open_brackets > 0 => @open_brackets -= 1
      else => {}
    }
  }

  @read_to = place
}

// Returns whether the string that's open on this line ends at `at`.
pub fn Line.closes_quote(self, text: [u8], at: Size) -> Bool {
  text[at] == @open_quote and is_closing_quote(text, at)
}

// Returns the quote at `at`, which may be escaped, as it is in JSON that's inside a string.
pub fn quote_at(text: [u8], at: Size) -> [u8]? {
  var end = at
  while text.get(end) == '\\' and end < at + 7 { end += 1 }
  byte = try text.get(end)
  if byte is not '"' | '\'' | '`' { return none }
  is_triple = text[end..].starts_with([byte, byte, byte]) and text.get(end + 3) != byte
  text[at..end + if is_triple { 3 } else { 1 }]
}

// Returns what's between `quote`, which is at `at`, and its partner. That may be on a later line.
// If there's none, as when a log has cut the line short, the value takes the rest of the line.
pub fn quoted(text: [u8], at: Size, quote: [u8]) -> Extent {
  start = at + quote.size
  depth = quote.skip(0, "\\")
  mark = quote[depth..]
  var end = start
  while end < text.size {
    mark_at = text.skip(end, "\\")

    // Each level of quoting doubles the backslashes, so their count says whose quote this is.
    is_partner = text[mark_at..].starts_with(mark) and (mark_at - end) % (2 * depth + 2) == depth

    // SQL and YAML escape a quote by doubling it.
    is_doubled = is_partner and quote.size == 1 and text.get(mark_at + 1) == mark[0]
    if is_partner and not is_doubled { return Extent { start, end: mark_at - depth } }
    end = mark_at + if is_doubled { 2 } else { 1 }
  }

  Extent { start, end: line_end(text, start) }
}

// Returns whether the quote at `at`, which seemed to close a value, is more likely a part of it.
pub fn is_inner_quote(text: [u8], at: Size) -> Bool {
  shell_quotes.any(it => text[at..].starts_with(it))
    or (text.get(at + 1) is some(next) and (next.is_letter() or next.is_digit()))
}

// How far a value without quotes reaches.
// - `word`: to the next space, as in the middle of a log's line.
// - `field`: to the next of the delimiter that came before its name, as in a URL's query.
// - `connection`: to the next `;` that doesn't end an XML entity.
// - `phrase`: to the end of its line, or to a comment or another `name=`, as in a settings file.
// - `string`: the same, or to this quote, which closes the string that the setting begins.
// - `line`: to the end of its line, as in an HTTP header.
// - `closer`: the same, or to this bracket or quote, where it looks like the value's last.
pub type Reach = word | field(u8) | connection | phrase | string(u8) | line | closer(u8)

// Returns the value without quotes at `start`. `line` has been read up to the setting's name.
pub fn bare(text: [u8], start: Size, reach: Reach, line: Line) -> Extent {
  var end = start
  while end < text.size and not ends_value(text, end, reach, line) {
    // A backslash escapes a quote or a space, or continues the value on the next line.
    is_escape = text[end] == '\\' and end + 1 < text.size
    end += if text[end..].starts_with("\\\r\n") { 3 } else if is_escape { 2 } else { 1 }
  }

  var value = text[start..end].trim_end()
  is_in_list = reach is :string(_) and text.get(end) is some(' ' | '\t')
  is_last_field = reach is :connection and not value.ends_with(";")
  if reach is :word | :field(_) or is_in_list or is_last_field {
    value = without_closers(value, line)
  }

  Extent { start, end: start + value.size }
}

// Returns where a value without quotes may really end: at its first word, as in `token=abc was
// refused`, or its first field, as in `password=abc&user=ann`.
pub fn shorter_readings(text: [u8], value: Extent, reach: Reach, line: Line) -> List<Extent> {
  var readings = List<Extent>()
  if reach is not :word | :phrase | :string(_) { return readings }

  bytes = text[value.start..value.end]
  if bytes.find_in(spaces) is some(size) {
    word = without_closers(bytes[..size], line)
    readings.push(Extent { ..value, end: value.start + word.size })
  }

  if bytes.find_in(field_delimiters) is some(size) {
    readings.push(Extent { ..value, end: value.start + size })
  }

  // A connection string's first field goes on past its entities.
  if bytes.find(';') is some(first) and ends_entity(text, value.start + first) {
    readings.push(bare(text[..value.end], value.start, :connection, line))
  }

  readings
}

// Returns whether the `;` at `at` ends an entity. XML has five names for those, but a file may
// declare others, so any other counts unless what follows looks like a connection string's next
// field.
fn ends_entity(text: [u8], at: Size) -> Bool {
  before = text[..at].trim_end_chars(entity_bytes)
  if not before.ends_with("&") { return false }
  name = text[before.size..at]
  match name {
    ['#', 'x' | 'X', _, ..] => name[2..].all(byte => byte.to_digit(16) is not none)
    ['#', _, ..] => name[1..].all(byte => byte.is_digit())
    [first, ..] if first.is_letter() =>
      entities.any(it => it.bytes == name) or goes_on(text, at + 1)
    else => false
  }
}

fn goes_on(text: [u8], at: Size) -> Bool {
  next = text.get(at) else return false
  not spaces.has(next)
    and next is not '"' | '\'' | '<'
    and text.get(text.skip(at, key_bytes)) != '='
}

fn ends_value(text: [u8], at: Size, reach: Reach, line: Line) -> Bool {
  byte = text[at]
  if line_breaks.has(byte) or line.closes_quote(text, at) { return true }

  match reach {
    :word => blanks.has(byte)
    // A connection string's fields may have spaces in them.
    :field(delimiter) => byte == delimiter or (delimiter != ';' and blanks.has(byte))
    :connection => byte == ';' and not ends_entity(text, at)
    :phrase => ends_phrase(text, at, line)
    :string(quote) => ends_phrase(text, at, line) or (byte == quote and is_closing_quote(text, at))
    :line => false
    :closer(closer) => byte == closer
      and is_closing_quote(text, at)
      and not shell_quotes.any(it => text[..at + 1].ends_with(it))
  }
}

fn ends_phrase(text: [u8], at: Size, line: Line) -> Bool {
  blanks.has(text[at])
    and (text[at + 1..].starts_with("# ") or begins_pair(text, at + 1, line.open_quote))
}

pub fn is_closing_quote(text: [u8], at: Size) -> Bool {
  next = text.get(at + 1) else return true
  spaces.has(next) or next is ',' | ';' | ')' | ']' | '}' | '>' | '/'
}

// The `=` that pads base64 doesn't make a pair.
pub fn begins_pair(text: [u8], at: Size, open_quote: u8? = none) -> Bool {
  end = text.skip(at, name_bytes)
  end > at
    and text.get(end) == '='
    and text.get(end + 1) is some(next)
    and next is not '=' | ';'
    and next != open_quote
    and not spaces.has(next)
}

// Leaves out a list's comma, and the brackets that close those before the setting.
fn without_closers(value: [u8], line: Line) -> [u8] {
  var size = value.size, open = line.open_brackets
  if size > 1 and value[size - 1] is ',' | ';' { size -= 1 }
  while size > 1 and open > 0 and value[size - 1] is ')' | ']' | '}' {
    size -= 1
    open -= 1
  }

  value[..size]
}
