fn span(start: Size, end: Size, kind: Kind = :term) -> Span { Span { start, end, kind } }

fn Span.joined_to(self, kind: Kind) -> Span { Span { ..self, stricter: kind } }

test "spans that overlap are joined, however they're ordered" {
  expect merge([span(4, 9), span(0, 5, :email), span(8, 12)])
    == [span(0, 12, :email).joined_to(:term)]
}

test "a span inside another leaves the outer one as it was" {
  expect merge([span(0, 3), span(5, 6), span(0, 9, :email)])
    == [span(0, 9, :email).joined_to(:term)]
}

test "of two equal spans, the first gives its kind" {
  expect merge([span(0, 3, :ip), span(0, 3, :secret)]) == [span(0, 3, :ip).joined_to(:secret)]
}

test "spans that only touch stay separate" {
  expect merge([span(3, 6), span(0, 3)]) == [span(0, 3), span(3, 6)]
}

type Small = Int where 0 <= it <= 20

test "a cut falls just where no span crosses it" (places: List<(Small, Small)>) {
  found = places.map(((start, extra)) => span(start, start + extra + 1))
  merged = merge(found)
  for at in 0..42 {
    expect merged.any(it => it.start <= at < it.end) == found.any(it => it.start <= at < it.end)
    expect merged.any(it => it.start < at < it.end) == found.any(it => it.start < at < it.end)
  }
}

test "a joined span is as strict as the strictest inside it, however often it's joined" (
  first: List<(Small, Small, Kind)>,
  second: List<(Small, Small, Kind)>,
) {
  found = (first + second).map(((start, extra, kind)) => span(start, start + extra / 4 + 1, kind))
  for joined in merge(merge(found[..first.size]) + merge(found[first.size..])) {
    inside = found.filter(it => joined.start <= it.start < joined.end)
    expect joined.strictest().strictness == inside.map(it => it.kind.strictness).max()
  }
}
