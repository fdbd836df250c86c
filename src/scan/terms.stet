// Finds the officer's terms, in any case, and inside longer words too.
import unicode
import ../spans { Span }
import ./lexicon { Lexicon }
import ./unescaped { Escape }

pub type Terms { lexicon: Lexicon }

// An accent may be written as part of its letter or after it, so both forms are looked for.
pub fn Terms.new(terms: [Text]) -> Terms {
  var forms = List<List<u8>>()
  for term in terms {
    for form in [copy term, unicode.nfc(term), unicode.nfd(term)] { forms.push(fold(form)) }
  }

  Terms { lexicon: Lexicon(forms) }
}

pub fn Terms.find(self, text: Str, escapes: [Escape] = []) -> List<Span> {
  proved require unescaped.are_in_order(escapes)

  @lexicon.find(fold(text), :term, escapes)
}

// Folds the case of each letter whose folded form is as long, so that offsets stay the same.
fn fold(text: Str) -> List<u8> {
  if text.is_ascii() { return text.bytes.lower_ascii() }

  var folded = ""
  for char in text.chars {
    small = unicode.fold_char(char)
    folded.push_char(if small.utf8_size() == char.utf8_size() { small } else { char })
  }

  folded.into_bytes()
}
