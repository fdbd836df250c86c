import ./helpers { marked }

fn mark(terms: [Text], text: Str) -> Text { marked(text, Terms(terms).find(text)) }

test "a term is found in any case, and inside a word" {
  expect mark(["Falcon"], "FALCON, falcon_db, fal con") == "«FALCON», «falcon»_db, fal con"
  expect mark(["Müller", "田中"], "\u{212a} MÜLLER 田中さん") == "\u{212a} «MÜLLER» «田中»さん"
  expect mark([], "falcon") == "falcon"
}

test "a term is found with its accents written either way" {
  expect mark(["José"], "jose\u{301} josé jose") == "«jose\u{301}» «josé» jose"
}

test "terms that overlap each other or themselves are covered" {
  expect mark(["Ann Lee", "Lee Corp", "Ann"], "Ann Lee Corp, Ann L") == "«Ann Lee Corp», «Ann» L"
  expect mark(["aba"], "ababa ab") == "«ababa» ab"
}

test "no term is left in any text" (before: Text, term: Text, after: Text) {
  if term.is_empty() { return }
  found = Terms([copy term]).find(before + term + after)
  expect found.any(span => span.start <= before.size and before.size + term.size <= span.end)
}

test "a term is found in capitals that take more or fewer bytes" {
  expect mark(["Yılmaz", "Strauß", "İpek"], "YILMAZ STRAUSS ipek") == "«YILMAZ» «STRAUSS» «ipek»"
}

test "a term with any letter in it is found in each case, whichever it was listed in" {
  for code in u32(0)..0x2_0000 {
    letter = Char.of(code) else continue
    if not unicode.is_upper(letter) and not unicode.is_lower(letter) { continue }
    word = "x{letter}x"
    cases = [unicode.upper(word), unicode.lower(word), unicode.lower_simple(word), word]
    for term in cases {
      terms = Terms([copy term])
      for other in cases {
        text = "ß {other} İ"
        expect marked(text, terms.find(text)) == "ß «{other}» İ"
      }
    }
  }
}

test "a term is found in a case that has letters which it hasn't" {
  expect mark(["YILMAZ", "STRAUSS", "Şahin", "Ali"], "Yılmaz, Strauß, ŞAHİN, ALİ. Straße")
    == "«Yılmaz», «Strauß», «ŞAHİN», «ALİ». Straße"
}

table Letter | text: Str  | plain: Str {
  a          | "a"        | "a"
  sharp      | "ß"        | "ss"
  s          | "S"        | "s"
  dotless    | "ı"        | "i"
  dotted     | "İ"        | "i"
  two_parts  | "i\u{307}" | "i"
  kelvin     | "\u{212a}" | "k"
  chinese    | "田"       | "田"
}

test "a term is found at its own bytes, whatever letters are in it or before it" (
  before: List<Letter>,
  word: List<Letter>,
) {
  (others, written) = (before.map(it => it.text).join(""), word.map(it => it.text).join(""))
  term = "<{word.map(it => it.plain).join("")}>"
  expect mark([term], "{others}<{written}><{written}>ß") == "{others}«<{written}>»«<{written}>»ß"
}
