// A range of a text's bytes. Unlike a Span, it has no kind, and may be empty.
import ../spans { Span }
import ./characters { spaces }

pub data Extent { start: Size, end: Size }

pub fn Extent.trimmed(self, text: [u8]) -> Extent {
  start = text[..@end].skip(@start, spaces)
  Extent { start, end: start + text[start..@end].trim_end().size }
}

pub fn Extent.span(self) -> Span? {
  if @start < @end { Span { start: @start, end: @end, kind: :secret } } else { none }
}

// `extents` are in order.
pub fn is_in(extents: [Extent], at: Size) -> Bool {
  extents.get(extents.partition_point(extent => extent.end <= at)) is some(next)
    and next.start <= at
}
