type Letter = u8 where 'a' <= it <= 'b'

fn bytes_of(letters: [Letter]) -> List<u8> { letters.map(letter => u8(letter)) }

test "it agrees with trying every string at every place" (
  words: List<(Letter, List<Letter>)>,
  letters: List<Letter>,
) {
  text = bytes_of(letters)
  strings = words.map(((first, rest)) => concat([[u8(first)], bytes_of(rest.first_items(4))]))
  var expected = List<Span>()
  for string in strings {
    for start in 0..text.size {
      if text[start..].starts_with(string) {
        expected.push(Span { start, end: start + string.size, kind: :term })
      }
    }
  }

  expect Lexicon(strings).find(text, :term) == spans.merge(expected)
}
