// Finds the value of an object in braces that has a sensitive name in another field. An object is
// read from its first such field on, so the text around it needn't be valid, or even JSON.
import ../brackets { Item }
import ../characters { blanks, name_bytes, spaces }
import ../extents { Extent }
import ./fields { Fields }

const ends_key = ascii_set(`,[]{}:`)
const ends_value = ascii_set(`,[]{}`)

// A list or an object is known by where its bracket is, and is only read if it's a secret.
type Value = scalar(Extent) | nested(Size)

fn Value.start(self) -> Size {
  match self {
    :scalar(extent) => extent.start
    :nested(bracket) => bracket
  }
}

pub fn find(text: [u8]) -> List<Extent> {
  var all = Fields<Value>()
  var parts = search(text, 0, edit all, is_inner: false)
  while parts.pop() is some(part) {
    parts.append(search(text[..part.end], part.start, edit all, is_inner: true))
  }

  var found = List<Extent>(), nested_to = 0
  for value in all.secrets.sorted_by(it => it.start()) {
    match value {
      :scalar(extent) => found.push(extent)
      :nested(bracket) => if bracket >= nested_to {
        inside = brackets.inside(text, bracket)
        found.push(inside)
        if text[bracket] == '[' { found.append(brackets.strings_of_list(text, inside)) }
        nested_to = inside.end
      }
    }
  }

  found
}

// Returns the strings and comments that it passed over, which are then searched as inner parts. No
// comment is skipped in those, or a line of many would be read again for each.
fn search(text: [u8], from: Size, edit all: Fields<Value>, is_inner: Bool) -> List<Extent> {
  var reader = Reader { at: from, is_inner }
  while text[reader.at..].find(':') is some(offset) {
    colon = reader.at + offset
    if key_start(text[..colon]) is some(start) {
      reader.at = start
      reader.read(text, edit all)
      all.close(text, 0)
    }

    reader.at = max(reader.at, colon + 1)
  }

  reader.passed_over
}

// Returns where the key that `before` ends with begins, if it's that of a name or a value.
fn key_start(before: [u8]) -> Size? {
  key = before.trim_end_chars(blanks)
  word_end = if key.last() is some('"' | '\'') {
    key[..key.size - 1].trim_end_chars("\\").size
  } else {
    key.size
  }

  ahead = key[..word_end].trim_end_chars(name_bytes)
  _ = try fields.role_of(key[ahead.size..word_end])
  if word_end < key.size { return ahead.strip_suffix(key[word_end..])?.size }
  is_field = ahead.trim_end_chars(blanks).last() is some('{' | ',' | '\r' | '\n')
  if is_field { ahead.size } else { none }
}

type Reader {
  at: Size,
  is_inner: Bool,
  // The strings and comments that may have objects of their own.
  passed_over: List<Extent> = [],
}

// Reads up to the end of the object that `at` is in, or to whatever can't be a part of it.
fn Reader.read(edit self, text: [u8], edit all: Fields<Value>) {
  var depth = 1, key: Extent? = none
  while depth > 0 and @next(text) is some(byte) {
    role = fields.role_of(if key is some(it) { text[it.start..it.end] } else { [] })
    (start, has_key) = (@at, key.take() is not none)
    @at += 1
    match byte {
      ',' => continue
      '[' | '{' => {
        if role == :value { all.add_value(depth, :nested(start)) }
        depth += 1
        continue
      }
      ']' | '}' => {
        all.close(text, depth)
        depth -= 1
      }
      else => {
        item = brackets.item(text, start, if has_key { ends_value } else { ends_key })
        match role {
          some(:value) => all.add_value(depth, :scalar(item.value))
          some(other) => all.add_name(other, depth, item.value)
          none => {}
        }

        if not @pass(text, item) { return }
        if not has_key and @next(text) == ':' {
          key = item.value
          @at += 1
          continue
        }
      }
    }

    if depth > 0 and @next(text) is not some(',' | ']' | '}') { return }
  }
}

// Moves past an item. Returns false if it's a string that was cut short, whose closing quote
// belongs to whatever came next.
fn Reader.pass(edit self, text: [u8], item: Item) -> Bool {
  after = text.get(text.skip(item.end, spaces))
  is_whole = item.end > item.value.end and after is some(',' | ':' | ']' | '}' | '#' | '/')
  if item.is_quoted and not is_whole { return false }
  if item.is_quoted { @pass_over(text, item.value) }
  @at = item.end
  true
}

// Moves past spaces and comments, and returns the byte after them.
fn Reader.next(edit self, text: [u8]) -> u8? {
  start = text.skip(@at, spaces)
  @at = if @is_inner { start } else { brackets.skip_gap(text, start) }
  @pass_over(text, Extent { start, end: @at })
  text.get(@at)
}

fn Reader.pass_over(edit self, text: [u8], part: Extent) {
  if text[part.start..part.end].has(':') { @passed_over.push(part) }
}
