import ./drawn_logs { Character, text_of }
import ./helpers { expect_extent, expect_marks }

test "a value goes on past a quote that a shell spells out, or that a log doesn't escape" {
  expect_marks([
    `export PASSWORD='«it'\''s mine»' PORT=80`,
    `run --password '«it'"'"' s»' --all`,
    `login password='«it's mine»' user='ann'`,
    `password="«ab"cd ef»", user="ann"`,
  ])
}

test "a quote in a value doesn't end it, however it's spelled" (
  before: List<Character>,
  after: List<Character>,
) {
  (first, second) = ("x{text_of(before)}x", "x{text_of(after)}x")
  if "{first}{second}".has('\'') { return }  // Each spelling below supplies the quote.
  for quote in [`'\''`, `'"'"'`, "'", "''", `\'`, `\''`] {
    expect_extent("run --password '§' --all", first + quote + second)
  }
}
