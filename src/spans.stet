// The places where scanners found values, and how overlapping ones are joined.

// `label` is what a stand-in calls its value. The stricter a kind is, the more it takes to show it.
pub table Kind | label: Str | strictness: Int {
  email        | "EMAIL"    | 0
  ip           | "IP"       | 0
  mac          | "MAC"      | 0
  secret       | "SECRET"   | 1
  term         | "TERM"     | 2
}

pub fn Kind.is_address(self) -> Bool { self is :email | :ip | :mac }

// The bytes from `start` up to, but not including, `end`. `stricter` is the strictest kind that has
// been joined to it, if that's stricter than its own.
pub data Span { start: Size, end: Size, kind: Kind, stricter: Kind? = none } where start < end

pub fn Span.strictest(self) -> Kind { @stricter else @kind }

pub fn Span.is_as_strict_as(self, kind: Kind) -> Bool { @strictest().strictness >= kind.strictness }

pub spec fn covers(spans: [Span], at: Int) -> Bool {
  any span in spans { span.start <= at < span.end }
}

// Whether a single span has all the bytes from `start` to `end`, and is at least as strict as
// `kind`.
pub spec fn holds(spans: [Span], start: Int, end: Int, kind: Kind) -> Bool {
  any span in spans {
    span.start <= start and end <= span.end and span.is_as_strict_as(kind)
  }
}

// Whether a cut at this place would leave part of a span on each side.
pub spec fn crosses(spans: [Span], at: Int) -> Bool {
  any span in spans { span.start < at < span.end }
}

pub spec fn has_edges_from(spans: [Span], span: Span) -> Bool {
  (any first in spans { first.start == span.start }) and any last in spans { last.end == span.end }
}

pub spec fn are_apart(spans: [Span]) -> Bool {
  every i in 1..spans.size { spans[i - 1].end <= spans[i].start }
}

// Returns the spans in order, with each group that overlaps joined into one, which has the kind of
// the longest that starts first. Spans that only touch stay separate, so each keeps its stand-in.
pub fn merge(found: [Span]) -> List<Span> {
  claim are_apart(result)
  claim every at: Int { covers(result, at) == covers(found, at) }
  claim every at: Int { crosses(result, at) == crosses(found, at) }
  claim every span in found { holds(result, span.start, span.end, span.strictest()) }
  claim every span in result { has_edges_from(found, span) }

  in_order = found.sorted_by(each => (each.start, -each.end))
  join_overlaps(in_order)
}

fn join_overlaps(in_order: [Span]) -> List<Span> {
  proved require every i in 1..in_order.size { in_order[i - 1].start <= in_order[i].start }
  claim are_apart(result)
  claim every at: Int { covers(result, at) == covers(in_order, at) }
  claim every at: Int { crosses(result, at) == crosses(in_order, at) }
  claim every span in in_order { holds(result, span.start, span.end, span.strictest()) }
  claim every span in result { has_edges_from(in_order, span) }

  var merged = List<Span>()
  for done, span in in_order {
    invariant if merged.last() is some(last) { done > 0 and last.start <= in_order[done - 1].start }

    extend(edit merged, span)
  }

  merged
}

// Adds a span that starts no earlier than any of `merged`, joining it to the last if they overlap.
pub fn extend(edit merged: List<Span>, span: Span) {
  if merged.last() is some(last) and span.start < last.end {
    stricter = if last.is_as_strict_as(span.strictest()) { last.stricter } else { span.strictest() }
    merged[merged.size - 1] = Span { ..last, end: max(last.end, span.end), stricter }
  } else {
    merged.push(span)
  }
}
