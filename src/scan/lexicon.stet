// Finds every place where any of a list of strings occurs, in time that barely grows with the list.
part proofs/lexicon

import ../spans { Kind, Span }

data Needle {
  bytes: List<u8>,
  // The longest other needle that this one begins with.
  shorter: Size?,
}

data Run { first: Size, end: Size }

pub type Lexicon {
  needles: List<Needle>,
  // The needles that begin with each `opening_size` bytes. Most places in a text match none.
  by_opening: Map<List<u8>, Run>,
  opening_size: Size,
}
  claim are_in_order(@needles) and are_linked(@needles)
  claim every needle in @needles { needle.bytes.size >= @opening_size > 0 }
  claim are_indexed(@needles, @by_opening, @opening_size)

pub spec fn Lexicon.has(self, string: [u8]) -> Bool {
  any needle in @needles { needle.bytes == string }
}

pub fn Lexicon.new(take strings: List<List<u8>>) -> Lexicon {
  require strings.all(string => not string.is_empty())
  claim every string: List<u8> { result.has(string) == (old strings).has(string) }

  strings.sort()
  strings.dedup()
  prove every string in old strings { strings.has(string) }
  opening_size = strings.map(string => string.size).min() else 0
  needles = link(strings)
  prove every string in old strings {
    any needle in needles { needle.bytes == string }
  }

  Lexicon { by_opening: index(needles, opening_size), needles, opening_size }
}

fn link(take sorted: List<List<u8>>) -> List<Needle> {
  proved require every j in 0..sorted.size {
    every i in 0..j { sorted[i].less(sorted[j]) }
  }

  claim result.size == old sorted.size
  claim every at, needle in result { needle.bytes == (old sorted)[at] }
  claim are_in_order(result) and are_linked(result)

  var needles = List<Needle>()
  for at, bytes in take sorted {
    invariant needles.size == at
    invariant every i, needle in needles { needle.bytes == (old sorted)[i] }

    shorter = if at > 0 { longest_prefix(needles, at - 1, bytes) } else { none }
    needles.push(Needle { bytes, shorter })
  }

  needles
}

fn index(needles: [Needle], opening_size: Size) -> Map<List<u8>, Run> {
  proved require every needle in needles { needle.bytes.size >= opening_size }
  claim are_indexed(needles, result, opening_size)

  var by_opening = Map<List<u8>, Run>()
  for at, needle in needles {
    invariant are_indexed(needles[..at], by_opening, opening_size)

    by_opening.get_or_insert(needle.bytes[..opening_size], Run { first: at, end: at }).end = at + 1
  }

  by_opening
}

// Returns the longest needle up to `nearest` that `text` begins with. If `nearest` doesn't sort
// after `text`, each such needle is also how that one begins.
fn longest_prefix(needles: [Needle], nearest: Size, text: [u8]) -> Size? {
  proved require are_in_order(needles) and are_linked(needles)
  proved require nearest < needles.size and not text.less(needles[nearest].bytes)
  claim is_longest_prefix(needles, result, text, nearest + 1)

  prove every i in 0..=nearest {
    if needles[i].bytes.is_prefix_of(text) { needles[i].bytes.is_prefix_of(needles[nearest].bytes) }
  } by {
    prefix_of_all_between(needles[i].bytes, needles[nearest].bytes, text)
  }

  shared = needles[nearest].bytes.common_prefix(text).size
  var at = nearest
  while needles[at].bytes.size > shared {
    invariant at <= nearest and needles[at].bytes.is_prefix_of(needles[nearest].bytes)

    // None of the needles that have been passed over begins the text.
    invariant every i in at + 1..nearest + 1 { not needles[i].bytes.is_prefix_of(text) }

    at = try needles[at].shorter
  }

  at
}

// Whether one of the strings is from `start` to `end`.
pub spec fn Lexicon.occurs(self, text: [u8], start: Int, end: Int) -> Bool {
  0 <= start < end <= text.size and @has(text[start..end])
}

pub spec fn Lexicon.is_in_occurrence(self, text: [u8], at: Int) -> Bool {
  any start: Size {
    any end: Size { start <= at < end and @occurs(text, start, end) }
  }
}

// Returns spans that cover every occurrence and nothing else, with those that overlap joined.
pub fn Lexicon.find(self, text: [u8], kind: Kind) -> List<Span> {
  claim every start: Size {
    every end: Size {
      if @occurs(text, start, end) { spans.holds(result, start, end) }
    }
  }

  claim every at: Int {
    if spans.covers(result, at) { @is_in_occurrence(text, at) }
  }

  claim every span in result { span.end <= text.size }

  var found = List<Span>()
  if @needles.is_empty() { return found }

  for start in 0..text.size - @opening_size + 1 {
    invariant every span in found { span.start < start }

    end = @longest_at(text, start) else continue
    spans.extend(edit found, Span { start, end, kind })
  }

  found
}

// Returns the end of the longest occurrence at `start`.
inline fn Lexicon.longest_at(self, text: [u8], start: Size) -> Size? {
  proved require start + @opening_size <= text.size
  claim if result is some(end) { @occurs(text, start, end) }
  claim every end: Size {
    if @occurs(text, start, end) { result is some(it) and end <= it }
  }

  rest = text[start..]
  at = try @longest_beginning(rest)
  proof earlier_prefixes_are_shorter(@needles, at, rest)
  start + @needles[at].bytes.size
}

// Returns the longest needle that `text` begins with.
inline fn Lexicon.longest_beginning(self, text: [u8]) -> Size? {
  proved require @opening_size <= text.size
  claim is_longest_prefix(@needles, result, text, @needles.size)

  run = try @by_opening.get(text[..@opening_size])
  not_after = @needles[run.first..run.end].partition_point(needle => not text.less(needle.bytes))

  if not_after == 0 { return none }
  longest_prefix(@needles, run.first + not_after - 1, text)
}
