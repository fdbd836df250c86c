// Color codes, which are `ESC[…m` and `ESC[K`, take no room on a screen. So values are also looked
// for in a text without them, and then traced back to the bytes that were written.
import ../spans { Span }
import ./characters { blanks }
import ./extents { Extent, is_in }

pub const code_parameters = ascii_set("0123456789;:?")

// Returns the codes in order. One may have others inside it, as when grep highlights its digits.
pub fn find(text: [u8]) -> List<Extent> {
  var codes = List<Extent>()
  if not text.has(0x1b) { return codes }

  // The bytes that are in no code so far, and where each ESC among them was in the text.
  var kept = List<u8>(), starts = List<Size>()
  for at, byte in text {
    if byte == 0x1b { starts.push(at) }
    size = size_before_code(kept, byte) else {
      kept.push(byte)
      continue
    }

    kept.truncate(size)
    start = starts.pop() else panic("a code has one ESC")
    while codes.last() is some(inner) and inner.start > start { _ = codes.pop() }
    codes.push(Extent { start, end: at + 1 })
  }

  codes
}

// If `last` ends a code that began in `before`, returns how many bytes came before that code.
fn size_before_code(before: [u8], last: u8) -> Size? {
  opened = match last {
    'm' => before.trim_end_chars(code_parameters)
    'K' => before
    else => return none
  }

  opened.strip_suffix("\u{1b}[")?.size
}

// `plain` has spaces over `codes`, and a scanner may have taken those for a value's first or last
// bytes, as inside quotes. This leaves them out, with the blanks beside them.
pub fn trim(span: Span, plain: [u8], codes: [Extent]) -> Span? {
  var value = Extent { start: span.start, end: span.end }
  if is_in(codes, span.start) { value.start = plain[..span.end].skip(span.start, blanks) }
  if is_in(codes, span.end - 1) {
    value.end = span.start + plain[span.start..span.end].trim_end_chars(blanks).size
  }

  value.span()
}

// A text with some of its codes taken out.
pub type Uncolored {
  pub readonly written: ProofOnly<List<u8>>,
  pub readonly text: Text,
  // Where each byte of `text` was written.
  pub readonly places: List<u32>,
}
  claim @places.size == @text.size
  claim every at, place in @places { @written.get(place) == @text.bytes[at] }

pub fn Uncolored.new(written: Str) -> Uncolored {
  claim result.written == written.bytes

  places = List.filled_by(written.size, at => u32(at))
  Uncolored { written: proof_only(copy written.bytes), text: written, places }
}

// `codes` are places in `text`, in order.
pub fn Uncolored.without(self, codes: [Extent]) -> Uncolored {
  claim result.written == @written

  var rest = Uncolored { written: @written, text: "", places: [] }, copied = 0
  for code in codes {
    rest.add(self, copied, code.start)
    copied = code.end
  }

  rest.add(self, copied, @text.size)
  rest
}

fn Uncolored.add(edit self, source: Uncolored, start: Size, end: Size) {
  proved require @written == source.written
  claim @written == old @written

  @text.add(source.text[start..end])
  @places.extend(source.places[start..end])
}

// Returns where a span of `text` was written. It has the codes inside it, and none beside it.
pub fn Uncolored.as_written(self, span: Span) -> Span {
  claim result.start == @places[span.start] and result.end == @places[span.end - 1] + 1
  claim result.strictest() == span.strictest()

  Span { ..span, start: Size(@places[span.start]), end: Size(@places[span.end - 1]) + 1 }
}

// Returns what's left in `text` of a span of what was written.
pub fn Uncolored.left_of(self, span: Span) -> Span? {
  claim if result is some(left) { left.end <= @text.size }

  start = @places.partition_point(place => Int(place) < span.start)
  end = @places.partition_point(place => Int(place) < span.end)
  if start < end { Span { ..span, start, end } } else { none }
}
