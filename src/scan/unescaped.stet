// A text as it reads once each escape in its JSON strings is the character that it stands for.
// Values are looked for in this, and then traced back to the bytes that were written.
part proofs/unescaped

import ../spans { Kind, Span }
import ./characters { masked }
import ./extents { Extent }
import ./json_strings

// Where an escape was written, and where its character ends in the unescaped text.
pub data Escape { start: Size, end: Size, char_end: Size, char: ProofOnly<Char> }

pub type Unescaped {
  pub readonly written: ProofOnly<List<u8>> = proof_only([]),
  pub readonly text: Text = "",
  // Where the insides of the strings that had escapes are in `text`, in order.
  pub readonly strings: List<Extent> = [],
  pub readonly escapes: List<Escape> = [],
}
  claim are_in_order(@escapes)
  claim every escape in @escapes {
    escape.end <= @written.size
      and escape.char_end <= @text.size
      and json_strings.spells(@written[escape.start..escape.end], Int(escape.char))
  }
  // The text has each escape's character, and every other byte as it was written.
  claim every at, _ in @escapes { is_read_through(@written, @text.bytes, @escapes, at) }
  claim is_read_after(@written, @text.bytes, @escapes)

// What the first `end` bytes read as, once each of `escapes` among them is its character.
pub spec fn reading(written: [u8], escapes: [Escape], end: Int) -> [u8] {
  last = escapes.last() else return written.slice(0, end) else []
  earlier = escapes[..escapes.size - 1]
  if end < last.end { return reading(written, earlier, end) }
  reading(written, earlier, last.start) + utf8(last.char) + (written.slice(last.end, end) else [])
}

spec fn has_backslashes(escapes: [Escape], written: [u8], start: Int, end: Int) -> Bool {
  every at in start..end {
    if written.get(at) == '\\' {
      any escape in escapes { escape.start <= at < escape.end }
    }
  }
}

spec fn is_in_any(strings: [Extent], escape: Escape) -> Bool {
  any string in strings { string.start <= escape.start and escape.end <= string.end }
}

spec fn utf8(char: Char) -> [u8] { "{char}".bytes }

// `strings` are what `json_strings.find_escaped` found in `written`.
pub fn Unescaped.new(written: Str, strings: [Extent]) -> Unescaped {
  claim result.written == written.bytes

  // Each backslash in those strings is read as part of an escape, and nothing outside them is.
  claim every string in strings {
    has_backslashes(result.escapes, written.bytes, string.start, string.end)
  }

  claim every escape in result.escapes { is_in_any(strings, escape) }

  var unescaped = Unescaped {}, copied = 0
  for string in strings {
    unescaped.add_plain(written[copied..string.start])
    unescaped.add_string(written, string)
    copied = string.end
  }

  unescaped.add_plain(written[copied..])
  unescaped
}

fn Unescaped.add_string(edit self, written: Str, string: Extent) {
  proved require string.start <= written.size and @written == written.bytes[..string.start]
  claim string.end <= written.size and @written == written.bytes[..string.end]
  claim (old @escapes).is_prefix_of(@escapes)
  claim every escape in @escapes[old @escapes.size..] {
    string.start <= escape.start and escape.end <= string.end
  }

  claim has_backslashes(@escapes, written.bytes, string.start, string.end)

  start = @text.size
  var at = string.start
  while written.bytes[at..string.end].find('\\') is some(offset) {
    invariant string.start <= at <= written.size and @written == written.bytes[..at]
    invariant every escape in @escapes[old @escapes.size..] {
      string.start <= escape.start and escape.end <= string.end
    }

    invariant has_backslashes(@escapes, written.bytes, string.start, at)

    @add_plain(written[at..at + offset])
    at += offset
    (char, size) = json_strings.escape(written.bytes[at..string.end])
      else panic("each backslash in a JSON string begins an escape")
    @add_escape(at, written.bytes[at..at + size], char)
    at += size
  }

  @add_plain(written[at..string.end])
  @strings.push(Extent { start, end: @text.size })
}

fn Unescaped.add_plain(edit self, part: Str) {
  claim @written == old @written + part.bytes and @escapes == old @escapes

  @text.add(part)
  @written = proof_only(@written + part.bytes)
}

fn Unescaped.add_escape(edit self, start: Size, spelling: [u8], char: Char) {
  proved require start == @written.size and json_strings.spells(spelling, Int(char))
  claim @written == old @written + spelling

  @text.push_char(char)
  @escapes.push(Escape {
    start,
    end: start + spelling.size,
    char_end: @text.size,
    char: proof_only(char),
  })

  @written = proof_only(@written + spelling)
}

// Masks each of `syntax` that was written as an escape. `plain` has its bytes where `text` does.
pub fn Unescaped.mask(self, plain: [u8], syntax: AsciiSet) -> List<u8> {
  var out = copy plain
  for escape in @escapes {
    if syntax.has(plain[escape.char_end - 1]) { out[escape.char_end - 1] = masked }
  }

  out
}

// Whether `place` in what was written is `at` in the text: it's in no escape, and all that comes
// before the one reads as all that comes before the other.
pub spec fn Unescaped.is_same_place(self, place: Int, at: Int) -> Bool {
  0 <= place <= @written.size
    and not cuts(@escapes, place)
    and @text.bytes.slice(0, at) == reading(@written, @escapes, place)
}

// Returns where a span of `text` was written. It has the whole escape of each of its characters.
pub fn Unescaped.as_written(self, span: Span) -> Span {
  claim @is_same_place(result.start, span.start) and @is_same_place(result.end, span.end)
  claim result.kind == span.kind and result.stricter == span.stricter

  Span { ..span, start: @written_place(span.start), end: @written_place(span.end) }
}

// Whether one of these spans of what was written has all that reads as `text[start..end]`, and is
// at least as strict as `kind`.
pub spec fn Unescaped.holds(self, written: [Span], start: Int, end: Int, kind: Kind) -> Bool {
  any span in written {
    reading(@written, @escapes, span.start).size <= start
      and end <= reading(@written, @escapes, span.end).size
      and span.is_as_strict_as(kind)
  }
}

// Traces each of some spans of `text` back to where it was written.
pub fn Unescaped.all_as_written(self, found: [Span]) -> List<Span> {
  claim result.size == found.size
  claim every at, span in found {
    @is_same_place(result[at].start, span.start) and @is_same_place(result[at].end, span.end)
  }

  claim every start: Size {
    every end: Size {
      every kind: Kind {
        if spans.holds(found, start, end, kind) { @holds(result, start, end, kind) }
      }
    }
  }

  claim are_whole(result, @written, @escapes)

  found.map(span => @as_written(span))
}

pub fn Unescaped.written_place(self, at: Size) -> Size {
  require at <= @text.size and @text.is_boundary(at)
  claim @is_same_place(result, at)

  before = @escapes.partition_point(escape => escape.char_end <= at)
  proof stretch_is_read(self, before, end_of(@escapes, before) + at - char_end_of(@escapes, before))
  last = @escapes[..before].last() else return at
  last.end + (at - last.char_end)
}

pub spec fn are_in_order(escapes: [Escape]) -> Bool {
  every j, escape in escapes {
    escape.start < escape.end and every i in 0..j { escapes[i].end <= escape.start }
  }
}

// Whether a cut at this place in the written text would leave half an escape on each side.
pub spec fn cuts(escapes: [Escape], at: Int) -> Bool {
  any escape in escapes { escape.start < at < escape.end }
}

// Whether each span is inside the written text, and cuts no escape in two.
pub spec fn are_whole(found: [Span], written: [u8], escapes: [Escape]) -> Bool {
  every span in found {
    span.end <= written.size and not cuts(escapes, span.start) and not cuts(escapes, span.end)
  }
}

// Widens each span of what was written, so that it has the whole of any escape that it cuts.
pub fn Unescaped.all_widened(self, found: [Span]) -> List<Span> {
  proved require every span in found { span.end <= @written.size }
  claim are_whole(result, @written, @escapes)
  claim every span in found { spans.holds(result, span.start, span.end, span.strictest()) }

  found.map(span => @widened(span))
}

fn Unescaped.widened(self, span: Span) -> Span {
  proved require span.end <= @written.size
  claim result.start <= span.start and span.end <= result.end <= @written.size
  claim result.strictest() == span.strictest()
  claim not cuts(@escapes, result.start) and not cuts(@escapes, result.end)

  // It takes in nothing else.
  claim every at in result.start + 1..=span.start { cuts(@escapes, at) }
  claim every at in span.end..result.end { cuts(@escapes, at) }

  Span {
    ..span,
    start: @escape_around(span.start)?.start else span.start,
    end: @escape_around(span.end)?.end else span.end,
  }
}

fn Unescaped.escape_around(self, at: Size) -> Escape? {
  claim (result is not none) == cuts(@escapes, at)
  claim if result is some(escape) { @escapes.has(escape) and escape.start < at < escape.end }

  before = @escapes.partition_point(escape => escape.start < at)
  last = try @escapes[..before].last()
  if at < last.end { last } else { none }
}
