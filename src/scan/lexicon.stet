// Finds every place where any of a list of strings occurs, in time that barely grows with the list,
// however alike its strings are.
part proofs/lexicon

import ../spans { Kind, Span }

data Needle {
  bytes: List<u8>,
  // The longest other needle that this one begins with.
  shorter: Size?,
  // A needle that's further down that chain, or else this one, and how many links away it is.
  shortcut: u32,
  links: u32,
}

data Run { first: Size, end: Size }

fn Run.middle(self) -> Size { (@first + @end) / 2 }

// A binary search looks at a needle when just those from `first` up to `end` are left. This has how
// many bytes it begins with in common with the needle on each side of those.
data Pivot { first: u32 = 0, end: u32 = 0, with_before: u32 = 0, with_after: u32 = 0 }

// An opening is hashed at every place in a text, so it mustn't be long.
const max_opening_size = 16

pub type Lexicon {
  needles: List<Needle>,
  pivots: List<Pivot>,
  // The needles that begin with each `opening_size` bytes. Most places in a text match none.
  by_opening: Map<List<u8>, Run>,
  opening_size: Size,
}
  claim are_in_order(@needles) and are_linked(@needles) and are_measured(@needles, @pivots)
  claim every needle in @needles { needle.bytes.size >= @opening_size > 0 }
  claim are_indexed(@needles, @by_opening, @opening_size)

pub spec fn Lexicon.has(self, string: [u8]) -> Bool {
  any needle in @needles { needle.bytes == string }
}

pub fn Lexicon.new(take strings: List<List<u8>>) -> Lexicon {
  require strings.all(string => not string.is_empty())
  claim every string: List<u8> { result.has(string) == (old strings).has(string) }

  strings.sort()
  strings.dedup()
  prove every string in old strings { strings.has(string) }
  opening_size = min(strings.map(string => string.size).min() else 0, max_opening_size)
  needles = link(strings)
  prove every string in old strings {
    any needle in needles { needle.bytes == string }
  }

  by_opening = index(needles, opening_size)
  Lexicon { pivots: measure(needles, by_opening), needles, by_opening, opening_size }
}

fn link(take sorted: List<List<u8>>) -> List<Needle> {
  proved require every j in 0..sorted.size {
    every i in 0..j { sorted[i].less(sorted[j]) }
  }

  claim result.size == old sorted.size
  claim every at, needle in result { needle.bytes == (old sorted)[at] }
  claim are_in_order(result) and are_linked(result)

  var needles = List<Needle>()
  for at, bytes in take sorted {
    invariant every i, needle in needles { needle.bytes == (old sorted)[i] }

    shorter = if at > 0 { longest_prefix(needles, at - 1, bytes, 0) } else { none }
    (shortcut, links) = if shorter is some(next) {
      shortcut_past(needles, next)
    } else {
      (u32(at), 0)
    }

    needles.push(Needle { bytes, shorter, shortcut, links })
  }

  needles
}

// Returns the shortcut and its links for a needle whose chain begins with `next`. Two in a row that
// are as long are joined, so that any needle of a chain is reached in a logarithm of its length.
fn shortcut_past(needles: [Needle], next: Size) -> (u32, u32) {
  proved require are_linked(needles) and next < needles.size
  claim result.0 <= next and needles[result.0].bytes.is_prefix_of(needles[next].bytes)

  (first, second) = (needles[next], needles[needles[next].shortcut])
  if first.links == second.links { (second.shortcut, 2 * first.links + 1) } else { (u32(next), 1) }
}

fn measure(needles: [Needle], by_opening: Map<List<u8>, Run>) -> List<Pivot> {
  proved require every _, run in by_opening { run.first <= run.end <= needles.size }
  claim are_measured(needles, result)

  var pivots = List.filled(needles.size, Pivot {})
  for _, run in by_opening { measure_run(needles, run, edit pivots) }

  pivots
}

// allow(may-not-terminate): each call has half of its caller's run.
fn measure_run(needles: [Needle], run: Run, edit pivots: List<Pivot>) {
  proved require run.first <= run.end <= needles.size and are_measured(needles, pivots)
  claim are_measured(needles, pivots)

  if run.first == run.end { return }
  middle = run.middle()
  pivots[middle] = Pivot {
    first: u32(run.first),
    end: u32(run.end),
    with_before: shared_with(needles, run.first - 1, needles[middle].bytes),
    with_after: shared_with(needles, run.end, needles[middle].bytes),
  }

  measure_run(needles, Run { ..run, end: middle }, edit pivots)
  measure_run(needles, Run { ..run, first: middle + 1 }, edit pivots)
}

fn shared_with(needles: [Needle], at: Int, bytes: [u8]) -> u32 {
  claim shares(needles, at, bytes, result)

  needle = needles.get(at) else return 0
  u32(needle.bytes.common_prefix(bytes).size)
}

fn index(needles: [Needle], opening_size: Size) -> Map<List<u8>, Run> {
  proved require every needle in needles { needle.bytes.size >= opening_size }
  claim are_indexed(needles, result, opening_size)

  var by_opening = Map<List<u8>, Run>()
  for at, needle in needles {
    invariant are_indexed(needles[..at], by_opening, opening_size)

    by_opening.get_or_insert(needle.bytes[..opening_size], Run { first: at, end: at }).end = at + 1
  }

  by_opening
}

// Returns the longest needle up to `nearest` that `text` begins with. If `nearest` doesn't sort
// after `text`, each such needle is also how that one begins. The two share at least `known` bytes.
fn longest_prefix(needles: [Needle], nearest: Size, text: [u8], known: Size) -> Size? {
  proved require are_in_order(needles) and are_linked(needles)
  proved require nearest < needles.size and not text.less(needles[nearest].bytes)
  proved require shares(needles, nearest, text, known)
  claim is_longest_prefix(needles, result, text, nearest + 1)

  prove every i in 0..=nearest {
    if needles[i].bytes.is_prefix_of(text) { needles[i].bytes.is_prefix_of(needles[nearest].bytes) }
  } by {
    prefix_of_all_between(needles[i].bytes, needles[nearest].bytes, text)
  }

  shared = shared_size(needles[nearest].bytes, text, known)
  var at = nearest
  while needles[at].bytes.size > shared {
    invariant at <= nearest and needles[at].bytes.is_prefix_of(needles[nearest].bytes)

    // None of the needles that have been passed over begins the text.
    invariant every i in at + 1..nearest + 1 { not needles[i].bytes.is_prefix_of(text) }

    shortcut = Size(needles[at].shortcut)
    is_safe = shortcut < at and needles[shortcut].bytes.size > shared
    at = if is_safe { shortcut } else { try needles[at].shorter }
  }

  at
}

// Whether one of the strings is from `start` to `end`.
pub spec fn Lexicon.occurs(self, text: [u8], start: Int, end: Int) -> Bool {
  0 <= start < end <= text.size and @has(text[start..end])
}

pub spec fn Lexicon.is_in_occurrence(self, text: [u8], at: Int) -> Bool {
  any start: Size {
    any end: Size { start <= at < end and @occurs(text, start, end) }
  }
}

// Returns spans that cover every occurrence and nothing else, with those that overlap joined.
pub fn Lexicon.find(self, text: [u8], kind: Kind) -> List<Span> {
  claim every start: Size {
    every end: Size {
      if @occurs(text, start, end) { spans.holds(result, start, end, kind) }
    }
  }

  claim every at: Int {
    if spans.covers(result, at) { @is_in_occurrence(text, at) }
  }

  claim every span in result { span.end <= text.size }

  var found = List<Span>()
  if @needles.is_empty() { return found }

  for start in 0..text.size - @opening_size + 1 {
    invariant every span in found { span.start < start }

    end = @longest_at(text, start) else continue
    spans.extend(edit found, Span { start, end, kind })
  }

  found
}

// Returns the end of the longest occurrence at `start`.
inline fn Lexicon.longest_at(self, text: [u8], start: Size) -> Size? {
  proved require start + @opening_size <= text.size
  claim if result is some(end) { @occurs(text, start, end) }
  claim every end: Size {
    if @occurs(text, start, end) { result is some(it) and end <= it }
  }

  rest = text[start..]
  at = try @longest_beginning(rest)
  proof earlier_prefixes_are_shorter(@needles, at, rest)
  start + @needles[at].bytes.size
}

// Returns the longest needle that `text` begins with.
inline fn Lexicon.longest_beginning(self, text: [u8]) -> Size? {
  proved require @opening_size <= text.size
  claim is_longest_prefix(@needles, result, text, @needles.size)

  run = try @by_opening.get(text[..@opening_size])
  (after, shared) = @first_after(run, text)
  if after == run.first { return none }
  longest_prefix(@needles, after - 1, text, shared)
}

// Returns where the needles of `run` that sort after `text` begin, and how many bytes the one
// before shares with it. What two strings each share with
// a third they share with each other, so no byte of the text is matched twice.
inline fn Lexicon.first_after(self, run: Run, text: [u8]) -> (Size, Size) {
  proved require run.first <= run.end <= @needles.size
  claim run.first <= result.0 <= run.end and shares(@needles, result.0 - 1, text, result.1)
  claim result.0 == run.first or not text.less(@needles[result.0 - 1].bytes)
  claim result.0 == run.end or text.less(@needles[result.0].bytes)

  var left = run, with_before = 0, with_after = 0
  while left.first < left.end {
    invariant run.first <= left.first <= left.end <= run.end

    // The text sorts between the needles on each side of those that are left.
    invariant left.first == run.first or not text.less(@needles[left.first - 1].bytes)
    invariant left.end == run.end or text.less(@needles[left.end].bytes)
    invariant shares(@needles, left.first - 1, text, with_before)
    invariant shares(@needles, left.end, text, with_after)

    middle = left.middle()
    (needle, pivot) = (@needles[middle].bytes[..], @pivots[middle])
    if pivot.first != left.first or pivot.end != left.end { panic("pivots follow the search") }

    known = max(min(with_before, Int(pivot.with_before)), min(with_after, Int(pivot.with_after)))
    shared = shared_size(needle, text, known)
    if shared < needle.size and (shared == text.size or text[shared] < needle[shared]) {
      left.end = middle
      with_after = shared
    } else {
      left.first = middle + 1
      with_before = shared
    }
  }

  (left.first, with_before)
}

// Returns how many bytes the two begin with in common, which is at least `known`.
inline fn shared_size(a: [u8], b: [u8], known: Int) -> Size {
  proved require agree(a, b, known)
  claim agree(a, b, result) and (result == min(a.size, b.size) or a[result] != b[result])

  known + a[known..].common_prefix(b[known..]).size
}
