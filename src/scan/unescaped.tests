import json

fn unescape(written: Str) -> Unescaped { Unescaped(written, json_strings.find_escaped(written)) }

test "only the escapes in JSON strings are read, and only once" {
  unescaped = unescape(`C:\new {"a":"\\n\u00e9\"","b":"c"} \t`)
  expect unescaped.text == `C:\new {"a":"\né"","b":"c"} \t`
  expect unescaped.strings.map(it => copy unescaped.text[it.start..it.end]) == [`\né"`]
}

fn inside_quotes(text: Str) -> Text {
  quoted = json.quote(text)
  quoted[1..quoted.size - 1]
}

test "any part of a string that the library wrote is read back, and traced to its own bytes" (
  before: Text,
  value: Text,
  after: Text,
) {
  part = value + "\n"
  unescaped = unescape(json.quote(before + part + after))
  expect unescaped.text == "\"{before}{part}{after}\""

  start = 1 + before.size
  span = unescaped.as_written(Span { start, end: start + part.size, kind: :term })
  expect span.start == 1 + inside_quotes(before).size
  expect span.end - span.start == inside_quotes(part).size
  expect unescaped.widened(span) == span
  expect unescaped.widened(Span { ..span, end: span.end - 1 }) == span
}
