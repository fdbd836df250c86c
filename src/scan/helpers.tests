// Helpers for the scanners' tests, which put what should be found in «angle quotes».
import json
import ../detect { Known }
import ../spans { Span }
import ./lexicon { Lexicon }
import ./terms { Terms }

// Returns `text` with angle quotes around each span, so that a test can show what should be found.
pub fn marked(text: Str, found: [Span]) -> Text {
  var out = List<u8>(), copied = 0
  for span in spans.merge(found) {
    out.extend(concat([text.bytes[copied..span.start], "«", text.bytes[span.start..span.end], "»"]))
    copied = span.end
  }

  out.extend(text.bytes[copied..])
  out.into_text() else panic("a span cut a character in two")
}

pub fn unmarked(text: Str) -> Text { text.replace("«", "").replace("»", "") }

// Expects `scan` to find what's in angle quotes, and nothing else.
pub fn expect_finds(scan: fn(Str) -> List<Span>, examples: [Str]) {
  for example in examples {
    text = unmarked(example)
    expect marked(text, scan(text)) == example
  }
}

// All the scanners together

pub fn nothing_known() -> Known { Known { secrets: Lexicon([]), terms: Terms([]) } }

pub fn find_all(text: Str) -> List<Span> { detect.find_hidden(text, nothing_known()) }

pub fn mark(text: Str) -> Text { marked(text, find_all(text)) }

pub fn expect_marks(examples: [Str]) { expect_finds(find_all, examples) }

// Returns what a copy would show of a text that `mark` returned.
pub fn outside_marks(text: Str) -> Text {
  text.split_text("»").map(part => part.cut_text("«").0).join(" ")
}

pub fn is_hidden(found: [Span], at: Int) -> Bool { found.any(span => span.start <= at < span.end) }

// Expects `secret` to be among those that the file gives to be followed.
pub fn expect_sets(file: Str, secret: Str) {
  expect (file, detect.secrets_to_follow(file).has(secret.bytes)) == (file, true)
}

// The same lines in each kind of file

// Puts in the codes that grep writes around a match.
pub fn highlighted(text: Str) -> Text {
  text.replace("‹", "\u{1b}[01;31m\u{1b}[K").replace("›", "\u{1b}[m\u{1b}[K")
}

pub fn in_container(lines: Str) -> Text {
  lines.split_inclusive('\n').map(line => json.object().put("log", line).finish()).join("\n")
}

// Returns some lines with each kind of line break, in a container's log, and in one JSON string.
pub fn file_forms(lines: Str) -> List<Text> {
  whole = lines + "\n"
  in_string = json.object().put("log", whole).finish()
  [lines, whole.replace("\n", "\r\n"), in_container(whole), in_string]
}

// Puts `value` at the § of `shape`, and expects just that to be found, both in a plain file and in
// a container's log.
pub fn expect_extent(shape: Str, value: Str) {
  expected = shape.replace("§", "«{value}»") + "\n"
  expect_marks([expected, in_container(expected)])
}

// Expects just what's marked to be hidden, and `hunter22` to be followed.
pub fn expect_marked_secret(lines: Str) {
  for expected in file_forms(lines) {
    expect_marks([expected])
    expect_sets(unmarked(expected), "hunter22")
  }
}

pub fn expect_secret(shape: Str) { expect_marked_secret(shape.replace("§", "«hunter22»")) }
