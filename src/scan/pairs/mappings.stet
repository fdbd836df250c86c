// Finds the value of a YAML mapping that has a sensitive name in another field.
import ../../spans { Span }
import ../assignments
import ../characters { blanks, name_bytes }
import ../extents { Extent }
import ../lines { Line }
import ../setting_names
import ../setting_values { Setting, ValueReader }
import ../yaml { block_marks, Entry }
import ./fields { Fields }

// The keys are looked for in the text's `outline`, and their values are read as any setting's are.
// A key may come before its name, so the walk over names in settings.stet can't read them.
pub fn find(text: [u8], outline: [u8]) -> List<Span> {
  var reader = ValueReader(), line = Line(text, 0)
  for at in find_secret_keys(outline) {
    name = setting_names.starting_at(text, at) else panic("a name begins there")
    line.advance(text, at)
    start = assignments.value_start(text, name, line) else continue
    line.advance(text, start)
    reader.read_value(text, Setting { name, start, line })
  }

  reader.found
}

// Returns where the key `value` is in each mapping that has a sensitive name, in order.
fn find_secret_keys(text: [u8]) -> List<Size> {
  var all = Fields<Size>(), at = 0
  while yaml.next_in_use(text, at) is some(entry) {
    at = entry.end
    all.close(text, first_closed_column(text, entry))
    (key, value) = field_in(text, entry) else continue
    role = fields.role_of(text[key.start..key.end]) else continue

    // JSON's braces say which object a key is in, and its indentation needn't.
    is_json = key.start > entry.start and text[..entry.start].trim_end().last() is some('{' | ',')
    if is_json { continue }
    if role is :value {
      all.add_value(entry.column, key.start)
    } else {
      all.add_name(role, entry.column, name_in(text, entry, value))
    }
  }

  all.close(text, 0)
  all.secrets.sorted()
}

// Returns the least column of the mappings that end before this line. One that's level with it goes
// on, unless the line is no part of a mapping, as `---` or a log's sentence is.
fn first_closed_column(text: [u8], entry: Entry) -> Size {
  if entry.is_first { return 0 }
  line = text[entry.start..entry.end]
  is_part = match line {
    ['{', ..] => false
    [']' | '}', ..] => not line.has('{')
    else => line.has(':')
  }

  if is_part or entry.dash is not none { entry.indent + 1 } else { entry.indent }
}

// Returns the name that begins at `start`, or else on the line below.
fn name_in(text: [u8], entry: Entry, start: Size) -> Extent {
  name = yaml.scalar(text[..entry.end], start)
  if not text[name.start..name.end].all(byte => block_marks.has(byte)) { return name }
  below = yaml.next_in_use(text, entry.end) else return name
  if below.indent > entry.column { yaml.scalar(text[..below.end], below.start) } else { name }
}

// Returns a key of one word without its quotes, and where its value begins.
fn field_in(text: [u8], entry: Entry) -> (Extent, Size)? {
  quote_size = Int(text.get(entry.start) is some('"' | '\''))
  key = Extent {
    start: entry.start + quote_size,
    end: text.skip(entry.start + quote_size, name_bytes),
  }

  if key.end + quote_size >= entry.end { return none }
  colon = text.skip(key.end + quote_size, blanks)
  if text.get(colon) == ':' { (key, text.skip(colon + 1, blanks)) } else { none }
}
