// A text as it reads once each escape in its JSON strings is the character that it stands for.
// Values are looked for in this, and then traced back to the bytes that were written.
import ../spans { Span }
import ./json_strings
import ./setting_values { Extent }

// Put over a byte, this keeps a scanner from reading it as syntax.
pub const masked: u8 = 0

// Where an escape was written, and where its character ends in the unescaped text.
pub data Escape { start: Size, end: Size, char_end: Size }

pub type Unescaped {
  pub readonly text: Text = "",
  // Where the insides of the strings that had escapes are in `text`, in order.
  pub readonly strings: List<Extent> = [],
  pub readonly escapes: List<Escape> = [],
}

// `strings` are what `json_strings.find_escaped` found in `written`.
pub fn Unescaped.new(written: Str, strings: [Extent]) -> Unescaped {
  var unescaped = Unescaped {}, copied = 0
  for string in strings {
    unescaped.text.add(written[copied..string.start])
    unescaped.add_string(written, string)
    copied = string.end
  }

  unescaped.text.add(written[copied..])
  unescaped
}

fn Unescaped.add_string(edit self, written: Str, string: Extent) {
  start = @text.size
  var at = string.start
  while written.bytes[at..string.end].find('\\') is some(offset) {
    @text.add(written[at..at + offset])
    at += offset
    (char, size) = json_strings.escape(written.bytes[at..string.end])
      else panic("each backslash in a JSON string begins an escape")
    @text.push_char(char)
    @escapes.push(Escape { start: at, end: at + size, char_end: @text.size })
    at += size
  }

  @text.add(written[at..string.end])
  @strings.push(Extent { start, end: @text.size })
}

// Masks each of `syntax` that was written as an escape. `plain` has its bytes where `text` does.
pub fn Unescaped.mask(self, plain: [u8], syntax: AsciiSet) -> List<u8> {
  var out = copy plain
  for escape in @escapes {
    if syntax.has(plain[escape.char_end - 1]) { out[escape.char_end - 1] = masked }
  }

  out
}

// Returns where a span of `text` was written. It has the whole escape of each of its characters.
pub fn Unescaped.as_written(self, span: Span) -> Span {
  Span { ..span, start: @written_place(span.start), end: @written_place(span.end) }
}

fn Unescaped.written_place(self, at: Size) -> Size {
  before = @escapes.partition_point(escape => escape.char_end <= at)
  last = @escapes[..before].last() else return at
  last.end + (at - last.char_end)
}

// Returns whether a cut at this place in the written text would leave half an escape on each side.
pub fn is_inside(escapes: [Escape], at: Size) -> Bool {
  before = escapes.partition_point(escape => escape.start < at)
  escapes[..before].last() is some(last) and at < last.end
}
