// Why a word of a text is at the same place once the text's case has been folded.
part of terms

proof fn ascii_is_lowered(text: [u8]) {
  require every byte in text { byte < 128 }
  claim folded(text) == text.lower_ascii()

  if text.size > 0 { ascii_is_lowered(text[1..]) }
}

proof fn folding_keeps_size(text: [u8]) {
  require is_utf8(text)
  claim folded(text).size == text.size
  decreases text.size

  if text.size > 0 { folding_keeps_size(text[utf8_width(text[0])..]) }
}

proof fn is_folded_in_two(text: [u8], at: Int) {
  require is_utf8(text), 0 <= at <= text.size, text.is_boundary(at)
  claim is_utf8(text[..at]) and is_utf8(text[at..])
  claim folded(text) == folded(text[..at]) + folded(text[at..])
  claim folded(text[..at]).size == at

  utf8_chars_cut(text, at)
  folding_keeps_size(text[..at])
}

proof fn part_is_folded_in_place(text: [u8], start: Int, end: Int) {
  require is_utf8(text),
    0 <= start < end <= text.size,
    text.is_boundary(start),
    text.is_boundary(end)
  claim folded(text).slice(start, end) == folded(text[start..end])

  is_folded_in_two(text, end)
  is_folded_in_two(text[..end], start)
}
