// Finds the officer's terms, in any case, and inside longer words too.
part proofs/terms

import unicode
import ../spans { Span }
import ./lexicon { Lexicon }
import ./respelled

pub type Terms { lexicon: Lexicon }

// Whether `word` is one of the terms, in some case.
pub spec fn Terms.has(self, word: [u8]) -> Bool { @lexicon.has(folded(word)) }

pub fn Terms.new(terms: [Text]) -> Terms {
  claim every term in terms { result.has(term.bytes) }

  var forms = List<List<u8>>()
  for done, term in terms {
    invariant every earlier in terms[..done] { forms.has(folded(earlier.bytes)) }

    forms.push(fold(term))
    forms.append(other_forms(term))
  }

  Terms { lexicon: Lexicon(forms) }
}

// An accent may be written as part of its letter or after it. And some letters change their size
// with their case, as in `Yılmaz` and `YILMAZ`, so folding doesn't bring those together.
fn other_forms(term: Str) -> List<List<u8>> {
  var forms = List<List<u8>>()
  if term.is_ascii() { return forms }

  for cased in [Text(term), unicode.upper(term), unicode.lower_simple(term)] {
    for form in [unicode.nfc(cased), unicode.nfd(cased), cased] {
      forms.push_unique(fold(form))
      if respelled.respell(form) is some(other) { forms.push_unique(fold(other)) }
    }
  }

  forms
}

// Whether a term is from `start` to `end`.
pub spec fn Terms.occurs(self, text: [u8], start: Int, end: Int) -> Bool {
  0 <= start < end <= text.size
    and text.is_boundary(start)
    and text.is_boundary(end)
    and @has(text[start..end])
}

pub fn Terms.find(self, text: Str) -> List<Span> {
  claim every start: Size {
    every end: Size {
      if @occurs(text.bytes, start, end) { spans.holds(result, start, end, :term) }
    }
  }

  claim every span in result { span.end <= text.size }

  prove every start: Size {
    every end: Size {
      if @occurs(text.bytes, start, end) { @lexicon.occurs(folded(text.bytes), start, end) }
    }
  } by {
    part_is_folded_in_place(text.bytes, start, end)
  }

  proof folding_keeps_size(text.bytes)
  @lexicon.find(fold(text), :term) + @find_respelled(text)
}

fn Terms.find_respelled(self, text: Str) -> List<Span> {
  claim every span in result { span.end <= text.size }

  other = respelled.respell(text) else return []
  respelled.trace_back(text, @lexicon.find(fold(other), :term))
}

fn fold(text: Str) -> List<u8> {
  claim result == folded(text.bytes)

  if text.is_ascii() {
    proof ascii_is_lowered(text.bytes)
    return text.bytes.lower_ascii()
  }

  var out = ""
  for char in text.chars {
    invariant out.bytes + folded(_rest.bytes) == folded(text.bytes)

    out.push_char(fold_letter(char))
  }

  out.into_bytes()
}

// Folds the case of a letter whose folded form is as long, so that offsets stay the same.
fn fold_letter(char: Char) -> Char {
  claim result.utf8_size() == char.utf8_size()
  claim if Int(char) < 128 { result == char.lower_ascii() }

  if Int(char) < 128 { return char.lower_ascii() }
  small = unicode.fold_char(char)
  if small.utf8_size() == char.utf8_size() { small } else { char }
}

spec fn folded(text: [u8]) -> [u8] { utf8_chars(text).flat_map(code => folded_code(code)) }

spec fn folded_code(code: Int) -> [u8] {
  if not (0 <= code < 0x11_0000) { return [] }
  char = Char.of(u32(code)) else return []
  utf8_of(Int(fold_letter(char)))
}
