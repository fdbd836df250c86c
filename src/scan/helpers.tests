import ../spans { Span }

// Returns `text` with angle quotes around each span, so that a test can show what should be found.
pub fn marked(text: Str, found: [Span]) -> Text {
  var out = List<u8>(), copied = 0
  for span in spans.merge(found) {
    out.extend(concat([text.bytes[copied..span.start], "«", text.bytes[span.start..span.end], "»"]))
    copied = span.end
  }

  out.extend(text.bytes[copied..])
  out.into_text() else panic("a span cut a character in two")
}

// Expects `scan` to find what's in angle quotes, and nothing else.
pub fn expect_finds(scan: fn([u8]) -> List<Span>, examples: [Str]) {
  for example in examples {
    text = example.replace("«", "").replace("»", "")
    expect marked(text, scan(text)) == example
  }
}
