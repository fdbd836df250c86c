// Reads the outline of YAML a line at a time, so that it may be a part of any text.
import ./characters { blanks, byte_order_mark, line_breaks, name_bytes, spaces, string_start }
import ./extents { Extent }
import ./fields { Fields }
import ./lines { line_end }
import ./nested_values { block_marks }
import ./quotes

// A line that isn't blank. `start` is after its indentation and any dashes of lists.
pub data Entry {
  indent: Size,
  // The columns of its last dash, and of `start`.
  dash: Size?,
  column: Size,
  start: Size,
  end: Size,
  // Whether it begins a JSON string, and so has nothing to do with the lines above.
  is_first: Bool,
}

// `from` is the start of the text, or the end of a line.
pub fn next(text: [u8], from: Size) -> Entry? {
  first = text.skip(from, spaces)
  is_first = try text.get(first) == string_start
  margin = if is_first {
    first + 1
  } else if text[first..].starts_with(byte_order_mark) {
    first + byte_order_mark.size
  } else {
    from + text[from..first].trim_end_chars(blanks).size
  }

  indented = text.skip(margin, blanks)
  var start = indented, dash: Size? = none
  while text.get(start) == '-' and spaces.has(text.get(start + 1) else ' ') {
    dash = start - margin
    start = text.skip(start + 1, blanks)
  }

  (indent, column) = (indented - margin, start - margin)
  Entry { indent, dash, column, start, end: line_end(text, start), is_first }
}

pub fn Entry.is_comment(self, text: [u8]) -> Bool { @dash is none and text.get(@start) == '#' }

// The same as `next`, but leaves out the lines of comments.
pub fn next_in_use(text: [u8], from: Size) -> Entry? {
  var entry = try next(text, from)
  while entry.is_comment(text) and not entry.is_first { entry = try next(text, entry.end) }
  entry
}

// Returns what's at `start` without its quotes, or else up to a comment or the end of the line.
pub fn scalar(text: [u8], start: Size) -> Extent {
  if quotes.starting_at(text, start) is some(quote) { return quotes.inside(text, start, quote) }

  var end = start
  while end < text.size and not line_breaks.has(text[end]) {
    if blanks.has(text[end]) and text.get(end + 1) == '#' { break }
    end += 1
  }

  Extent { start, end }.trimmed(text)
}

// Returns the text of a list's item, which may be a block or go on in the lines below.
pub fn item(text: [u8], entry: Entry, dash: Size) -> Extent {
  var value = scalar(text, entry.start)
  if value.start > entry.start { return value }

  head = text[value.start..value.end]
  is_block = head.first() is some('|' | '>') and head.all(byte => block_marks.has(byte))
  var is_empty = is_block or head.is_empty(), read_to = entry.end
  while next(text, read_to) is some(line) and line.indent > dash and not line.is_first {
    read_to = line.end
    if line.is_comment(text) and not is_block { continue }
    start = line.start - (line.column - line.indent)
    below = if is_block {
      Extent { start, end: line.end }.trimmed(text)
    } else {
      scalar(text, start)
    }

    value = if is_empty { below } else { Extent { ..value, end: below.end } }
    is_empty = false
  }

  value
}

// Returns where the key `value` is in each mapping that has a sensitive name, in order.
pub fn find_secret_keys(text: [u8]) -> List<Size> {
  var all = Fields(), at = 0
  while next_in_use(text, at) is some(entry) {
    at = entry.end
    all.close(text, entry.first_closed_column(text))
    (key, value) = entry.field(text) else continue
    role = fields.role_of(text[key.start..key.end]) else continue

    // JSON's braces say which object a key is in, and its indentation needn't.
    is_json = key.start > entry.start and text[..entry.start].trim_end().last() is some('{' | ',')
    if is_json { continue }
    all.add(role, entry.column, if role is :value { key } else { entry.name(text, value) })
  }

  all.close(text, 0)
  all.secrets.map(key => key.start).sorted()
}

// Returns the least column of the mappings that end before this line. One that's level with it goes
// on, unless the line is no part of a mapping, as `---` or a log's sentence is.
fn Entry.first_closed_column(self, text: [u8]) -> Size {
  if @is_first { return 0 }
  line = text[@start..@end]
  is_part = match line {
    ['{', ..] => false
    [']' | '}', ..] => not line.has('{')
    else => line.has(':')
  }

  if is_part or @dash is not none { @indent + 1 } else { @indent }
}

// Returns the name that begins at `start`, or else on the line below.
fn Entry.name(self, text: [u8], start: Size) -> Extent {
  name = scalar(text[..@end], start)
  if not text[name.start..name.end].all(byte => block_marks.has(byte)) { return name }
  below = next_in_use(text, @end) else return name
  if below.indent > @column { scalar(text[..below.end], below.start) } else { name }
}

// Returns a key of one word without its quotes, and where its value begins.
fn Entry.field(self, text: [u8]) -> (Extent, Size)? {
  quote_size = Int(text.get(@start) is some('"' | '\''))
  key = Extent { start: @start + quote_size, end: text.skip(@start + quote_size, name_bytes) }
  if key.end + quote_size >= @end { return none }
  colon = text.skip(key.end + quote_size, blanks)
  if text.get(colon) == ':' { (key, text.skip(colon + 1, blanks)) } else { none }
}
