// Some letters have another case of a different size, as ß has SS and ı has I, so folding a text in
// place doesn't bring them together. This spells each of those in the one way.
import unicode
import ../spans { Span }

const spellings: Map<Char, Text> = find_spellings()

fn find_spellings() -> Map<Char, Text> {
  // Turkish pairs i with İ and ı with I, and a text doesn't say which language it's in.
  var found = Map<Char, Text>.of_pairs([('ı', "i"), ('İ', "i")])
  for code in u32(0x80)..0x1_0000 {
    char = Char.of(code) else continue
    if found.has(char) or unicode.category(char).label[0] != 'L' { continue }
    full = unicode.fold_full("{char}")
    if full.size != char.utf8_size() or full.char_count() > 1 { found.put(char, full) }
  }

  found
}

// Returns none if `char` stays as it is. In small letters, İ may be an i and then its dot.
fn spelling_of(char: Char, previous: Char) -> Str? {
  if char == '\u{307}' and previous is 'i' | 'I' { return "" }
  try spellings.get(char)
}

// Returns none if that would change nothing.
pub fn respell(text: Str) -> Text? {
  if text.is_ascii() { return none }
  var out = "", previous = ' '
  for char in text.chars {
    if spelling_of(char, previous) is some(spelling) {
      out.add(spelling)
    } else {
      out.push_char(char)
    }

    previous = char
  }

  if out == text { none } else { out }
}

// Returns where spans of the respelled text are in `text`, widened to whole letters. They have to
// be in order and apart.
pub fn trace_back(text: Str, found: [Span]) -> List<Span> {
  claim every span in result { span.end <= text.size }

  var traced = List<Span>(), at = 0, respelled_at = 0, start = 0, previous = ' '
  while text.bytes.decode_char(at) is some((char, size)) {
    respelled_end = respelled_at + (spelling_of(char, previous)?.size else size)
    while found.get(traced.size) is some(span) and span.start < respelled_end {
      if span.start >= respelled_at { start = at }
      if span.end > respelled_end { break }
      traced.push(Span { ..span, start, end: at + size })
    }

    previous = char
    at += size
    respelled_at = respelled_end
  }

  traced
}
