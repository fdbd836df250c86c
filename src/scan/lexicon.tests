type Letter = u8 where 'a' <= it <= 'b'

fn bytes_of(letters: [Letter]) -> List<u8> { letters.map(letter => u8(letter)) }

test "it agrees with trying every string at every place" (
  words: List<(Letter, List<Letter>)>,
  letters: List<Letter>,
) {
  text = bytes_of(letters)
  strings = words.map(((first, rest)) => concat([[u8(first)], bytes_of(rest.first_items(4))]))
  expect_plain_answer(strings, text)
}

test "it does so for many long strings that begin alike" (
  words: List<(u8, List<Letter>)>,
  runs: List<u8>,
) {
  text = runs.first_items(4).map(run => "a".repeat(Int(run) % 70)).join("b")
  strings = words.map(((run, rest)) => concat([
    "a".repeat(1 + Int(run) % 60),
    bytes_of(rest.first_items(3)),
  ]))
  expect_plain_answer(strings, text)
  expect_plain_answer(strings + List.filled_by(60, size => List.filled(size + 3, u8('a'))), text)
}

fn expect_plain_answer(strings: List<List<u8>>, text: [u8]) {
  var expected = List<Span>()
  for string in strings {
    for start in 0..text.size {
      if text[start..].starts_with(string) {
        expected.push(Span { start, end: start + string.size, kind: :term })
      }
    }
  }

  expect Lexicon(strings).find(text, :term) == spans.merge(expected)
}
