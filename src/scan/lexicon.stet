// Finds every place where any of a list of strings occurs, in time that barely grows with the list.
import ../spans { Kind, Span }
import ./unescaped { Escape }

data Needle {
  bytes: List<u8>,
  // The longest other needle that this one begins with.
  shorter: Size?,
}

data Run { first: Size, end: Size }

pub type Lexicon {
  needles: List<Needle> = [],  // in order
  // The needles that begin with each `opening_size` bytes. Most places in a text match none.
  by_opening: Map<List<u8>, Run> = Map(),
  opening_size: Size,
}

pub fn Lexicon.new(take strings: List<List<u8>>) -> Lexicon {
  require strings.all(string => not string.is_empty())

  strings.sort()
  strings.dedup()
  var lexicon = Lexicon { opening_size: strings.map(string => string.size).min() else 0 }
  for at, bytes in take strings {
    opening = bytes[..lexicon.opening_size]
    lexicon.by_opening.get_or_insert(opening, Run { first: at, end: at }).end = at + 1
    shorter = if at > 0 { lexicon.longest_prefix(at - 1, bytes) } else { none }
    lexicon.needles.push(Needle { bytes, shorter })
  }

  lexicon
}

// Returns the longest needle that `text` begins with, given the last needle that doesn't sort after
// `text`. Any needle that `text` begins with is also how that one begins.
fn Lexicon.longest_prefix(self, nearest: Size, text: [u8]) -> Size? {
  shared = @needles[nearest].bytes.common_prefix(text).size
  var at = nearest
  while @needles[at].bytes.size > shared { at = try @needles[at].shorter }
  at
}

// Returns spans that cover every occurrence, with those that overlap joined. One that would
// cut any of `escapes` in two isn't an occurrence.
pub fn Lexicon.find(self, text: [u8], kind: Kind, escapes: [Escape] = []) -> List<Span> {
  var found = List<Span>()
  if @needles.is_empty() { return found }

  for start in 0..text.size - @opening_size + 1 {
    rest = text[start..]
    run = @by_opening.get(rest[..@opening_size]) else continue
    not_after = @needles[run.first..run.end].partition_point(needle => not rest.less(needle.bytes))
    if not_after == 0 { continue }
    longest = @longest_prefix(run.first + not_after - 1, rest) else continue
    end = @uncut_end(longest, start, escapes) else continue
    spans.extend(edit found, Span { start, end, kind })
  }

  found
}

// Returns the end of the longest needle at `start` that cuts no escape, given the longest of all.
fn Lexicon.uncut_end(self, longest: Size, start: Size, escapes: [Escape]) -> Size? {
  if unescaped.is_inside(escapes, start) { return none }
  var at = longest
  while unescaped.is_inside(escapes, start + @needles[at].bytes.size) {
    at = try @needles[at].shorter
  }

  start + @needles[at].bytes.size
}
