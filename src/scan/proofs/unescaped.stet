// Why a place in the unescaped text is traced back to the right place in what was written.
part of unescaped

// Where the first `count` escapes end, in what was written and in the text.
spec fn end_of(escapes: [Escape], count: Int) -> Int { escapes.get(count - 1)?.end else 0 }

spec fn char_end_of(escapes: [Escape], count: Int) -> Int {
  escapes.get(count - 1)?.char_end else 0
}

spec fn is_read_through(written: [u8], text: [u8], escapes: [Escape], at: Int) -> Bool {
  escapes.get(at) is some(escape)
    and written.slice(end_of(escapes, at), escape.start) is some(plain)
    and text.slice(char_end_of(escapes, at), escape.char_end) == plain + utf8(escape.char)
}

spec fn is_read_after(written: [u8], text: [u8], escapes: [Escape]) -> Bool {
  written.slice(end_of(escapes, escapes.size), written.size) is some(plain)
    and text.slice(char_end_of(escapes, escapes.size), text.size) == plain
}

// `place` is in the stretch of plain bytes that follows the first `count` escapes.
proof fn stretch_is_read(it: Unescaped, count: Int, place: Int) {
  require 0 <= count <= it.escapes.size
  require end_of(it.escapes, count) <= place <= (it.escapes.get(count)?.start else it.written.size)
  claim it.text.bytes.slice(0, char_end_of(it.escapes, count) + place - end_of(it.escapes, count))
    == reading(it.written, it.escapes, place)

  first_are_read(it, count, place)
  later_are_ignored(it.written, it.escapes, count, place)
}

proof fn first_are_read(it: Unescaped, count: Int, place: Int) {
  require 0 <= count <= it.escapes.size
  require end_of(it.escapes, count) <= place <= (it.escapes.get(count)?.start else it.written.size)
  claim it.text.bytes.slice(0, char_end_of(it.escapes, count) + place - end_of(it.escapes, count))
    == reading(it.written, it.escapes[..count], place)

  if count > 0 { first_are_read(it, count - 1, it.escapes[count - 1].start) }
}

proof fn later_are_ignored(written: [u8], escapes: [Escape], count: Int, place: Int) {
  require 0 <= count <= escapes.size, every at in count..escapes.size { place < escapes[at].end }
  claim reading(written, escapes, place) == reading(written, escapes[..count], place)
}

pub proof fn wider_spans_hold_more(it: Unescaped, narrow: [Span], wide: [Span]) {
  require are_whole(narrow, it.written, it.escapes), are_whole(wide, it.written, it.escapes)
  require every span in narrow { spans.holds(wide, span.start, span.end, span.strictest()) }
  claim every start: Size {
    every end: Size {
      every kind: Kind {
        if it.holds(narrow, start, end, kind) { it.holds(wide, start, end, kind) }
      }
    }
  }

  prove every inner in narrow {
    every outer in wide {
      if outer.start <= inner.start and inner.end <= outer.end {
        reading(it.written, it.escapes, outer.start).size
            <= reading(it.written, it.escapes, inner.start).size
          and reading(it.written, it.escapes, inner.end).size
            <= reading(it.written, it.escapes, outer.end).size
      }
    }
  } by {
    reading_grows(it.written, it.escapes, outer.start, inner.start)
    reading_grows(it.written, it.escapes, inner.end, outer.end)
  }
}

proof fn reading_grows(written: [u8], escapes: [Escape], from: Int, to: Int) {
  require are_in_order(escapes), 0 <= from <= to <= written.size
  require not cuts(escapes, from), not cuts(escapes, to)
  claim reading(written, escapes, from).size <= reading(written, escapes, to).size

  if escapes.last() is some(last) and from < last.end {
    reading_grows(written, escapes[..escapes.size - 1], from, min(to, last.start))
  }
}
