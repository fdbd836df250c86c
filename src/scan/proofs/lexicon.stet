// What a Lexicon keeps true of its needles, and the facts about order that its search relies on.
part of lexicon

spec fn are_in_order(needles: [Needle]) -> Bool {
  every j in 0..needles.size {
    every i in 0..j { needles[i].bytes.less(needles[j].bytes) }
  }
}

// Whether `found` is the last of the first `count` needles that `text` begins with.
spec fn is_longest_prefix(needles: [Needle], found: Size?, text: [u8], count: Int) -> Bool {
  count <= needles.size
    and (if found is some(at) { at < count and needles[at].bytes.is_prefix_of(text) })
    and every i in 0..count {
      if needles[i].bytes.is_prefix_of(text) { found is some(at) and i <= at }
    }
}

spec fn are_linked(needles: [Needle]) -> Bool {
  every at, needle in needles {
    is_longest_prefix(needles, needle.shorter, needle.bytes, at)
      and needle.shortcut <= at
      and needles[needle.shortcut].bytes.is_prefix_of(needle.bytes)
  }
}

// Whether these have the same first `size` bytes.
spec fn agree(a: [u8], b: [u8], size: Int) -> Bool {
  0 <= size <= min(a.size, b.size) and every i in 0..size { a[i] == b[i] }
}

spec fn shares(needles: [Needle], at: Int, text: [u8], size: Int) -> Bool {
  size == 0 or (needles.get(at) is some(needle) and agree(needle.bytes, text, size))
}

spec fn are_measured(needles: [Needle], pivots: [Pivot]) -> Bool {
  pivots.size == needles.size and every at, pivot in pivots {
    shares(needles, pivot.first - 1, needles[at].bytes, pivot.with_before)
      and shares(needles, pivot.end, needles[at].bytes, pivot.with_after)
  }
}

spec fn are_indexed(needles: [Needle], by_opening: Map<List<u8>, Run>, size: Int) -> Bool {
  (every _, run in by_opening { run.first <= run.end <= needles.size })
    and every at, needle in needles {
      needle.bytes.slice(0, size) is some(opening)
        and by_opening.get(opening) is some(run)
        and run.first <= at < run.end
    }
}

// Whatever sorts between a text and one of its prefixes has that prefix too.
proof fn prefix_of_all_between(prefix: [u8], between: [u8], text: [u8]) {
  require prefix.is_prefix_of(text), not between.less(prefix), not text.less(between)
  claim prefix.is_prefix_of(between)
}

proof fn earlier_prefixes_are_shorter(needles: [Needle], at: Int, text: [u8]) {
  require are_in_order(needles), 0 <= at < needles.size, needles[at].bytes.is_prefix_of(text)
  claim every i in 0..=at {
    if needles[i].bytes.is_prefix_of(text) { needles[i].bytes.is_prefix_of(needles[at].bytes) }
  }

  prove every i in 0..=at {
    if needles[i].bytes.is_prefix_of(text) { needles[i].bytes.is_prefix_of(needles[at].bytes) }
  } by {
    prefix_of_all_between(needles[i].bytes, needles[at].bytes, text)
  }
}
