// Reads a connection string's password that's in braces, as ODBC quotes one, or in XML's `&quot;`.
import ./characters { line_breaks }
import ./extents { Extent }
import ./lines { Line }

// Inside either, a doubled closer is a part of the password.
pub table Quote | opener: Str | closer: Str {
  braces        | `{`         | `}`
  entity        | "&quot;"    | "&quot;"
}

// `inside` runs to the end of the line or string if the quote isn't closed.
pub data Quoted { inside: Extent, is_closed: Bool }

pub fn quote_at(text: [u8], at: Size) -> Quote? {
  try Quote.all.first_where(quote => text[at..].starts_with(quote.opener))
}

// `line` has been read up to `at`, where `quote` opens.
pub fn quoted(text: [u8], at: Size, quote: Quote, line: Line) -> Quoted {
  start = at + quote.opener.size
  var end = start
  while end < text.size and not line_breaks.has(text[end]) {
    if line.closes_quote(text, end) and text[end - 1] != '\\' { break }
    if not text[end..].starts_with(quote.closer) {
      end += 1
    } else if text[end + quote.closer.size..].starts_with(quote.closer) {
      end += 2 * quote.closer.size
    } else {
      return Quoted { inside: Extent { start, end }, is_closed: true }
    }
  }

  Quoted { inside: Extent { start, end }.trimmed(text), is_closed: false }
}
