// Finds where a value without quotes ends. In doubt, it takes more and not less.
import ./characters { blanks, line_breaks, name_bytes, spaces }
import ./extents { Extent }
import ./lines { Line }
import ./quotes
import ./setting_names { Name }

const field_delimiters = ascii_set("&;")

// How far a value without quotes reaches.
// - `word`: to the next space, as in the middle of a log's line.
// - `field`: to the next of the delimiter that came before its name, as in a URL's query.
// - `phrase`: to the end of its line, or to a comment or another `name=`, as in a settings file.
// - `string`: the same, or to this quote, which closes the string that the setting begins.
// - `line`: to the end of its line, as in an HTTP header.
// - `closer`: the same, or to this bracket or quote, where it looks like the value's last.
pub type Reach = word | field(u8) | phrase | string(u8) | line | closer(u8)

// `start` is where the value begins.
pub fn likeliest_reach(text: [u8], name: Name, start: Size, line: Line) -> Reach {
  if setting_names.is_header(name.word) { return :line }
  if name.start == line.margin_end { return :phrase }
  if name.is_quoted(text) { return :field(',') }

  // A JSON string with escapes is read as a line of its own, which has no quote around it.
  has_sign = not text[name.end..start].trim().is_empty()
  if has_sign and name.start == line.string_margin_end { return :string(line.open_quote else '\n') }

  match text.get(name.start - 1) {
    some(quote) if has_sign and quote is '"' | '\'' => :string(quote)
    some(characters.string_start) if has_sign => :string('\n')
    some('?' | '&') => :field('&')
    some(';') => :field(';')
    else => :word
  }
}

// Returns the value without quotes at `start`. `line` has been read up to the setting's name.
pub fn starting_at(text: [u8], start: Size, reach: Reach, line: Line) -> Extent {
  end = find_end(text, start, line, at => ends_reach(text, at, reach, line))
  var value = text[start..end].trim_end()
  is_in_list = reach is :string(_) and text.get(end) is some(' ' | '\t')
  if reach is :word | :field(_) or is_in_list { value = without_closers(value, line) }
  Extent { start, end: start + value.size }
}

// Returns the first place that `ends_at` accepts, or else the end of the line or its open string.
pub fn find_end(text: [u8], start: Size, line: Line, ends_at: fn(Size) -> Bool) -> Size {
  var end = start
  while end < text.size
      and not (line_breaks.has(text[end]) or line.closes_quote(text, end) or ends_at(end)) {
    // A backslash escapes a quote or a space, or continues the value on the next line.
    is_escape = text[end] == '\\' and end + 1 < text.size
    end += if text[end..].starts_with("\\\r\n") { 3 } else if is_escape { 2 } else { 1 }
  }

  end
}

// Returns where a value without quotes may really end: at its first word, as in `token=abc was
// refused`, or its first field, as in `password=abc&user=ann`.
pub fn shorter_readings(text: [u8], value: Extent, line: Line) -> List<Extent> {
  var readings = List<Extent>()
  bytes = text[value.start..value.end]
  if bytes.find_in(spaces) is some(size) {
    word = without_closers(bytes[..size], line)
    readings.push(Extent { ..value, end: value.start + word.size })
  }

  if bytes.find_in(field_delimiters) is some(size) {
    readings.push(Extent { ..value, end: value.start + size })
  }

  readings
}

fn ends_reach(text: [u8], at: Size, reach: Reach, line: Line) -> Bool {
  byte = text[at]
  match reach {
    :word => blanks.has(byte)
    // A connection string's fields may have spaces in them.
    :field(delimiter) => byte == delimiter or (delimiter != ';' and blanks.has(byte))
    :phrase => ends_phrase(text, at, line)
    :string(quote) => ends_phrase(text, at, line) or (byte == quote and quotes.is_closing(text, at))
    :line => false
    :closer(closer) =>
      byte == closer and quotes.is_closing(text, at) and not quotes.ends_shell_quote(text, at)
  }
}

fn ends_phrase(text: [u8], at: Size, line: Line) -> Bool {
  blanks.has(text[at])
    and (text[at + 1..].starts_with("# ") or begins_pair(text, at + 1, line.open_quote))
}

// The `=` that pads base64 doesn't make a pair.
pub fn begins_pair(text: [u8], at: Size, open_quote: u8? = none) -> Bool {
  end = text.skip(at, name_bytes)
  end > at
    and text.get(end) == '='
    and text.get(end + 1) is some(next)
    and next is not '=' | ';'
    and next != open_quote
    and not spaces.has(next)
}

// Leaves out a list's comma, and the brackets that close those before the setting.
pub fn without_closers(value: [u8], line: Line) -> [u8] {
  var size = value.size, open = line.open_brackets
  if size > 1 and value[size - 1] is ',' | ';' { size -= 1 }
  while size > 1 and open > 0 and value[size - 1] is ')' | ']' | '}' {
    size -= 1
    open -= 1
  }

  value[..size]
}
