// Decides which of the values that were found a copy shows, in place of their stand-ins.
import ./detect { Known }
import ./spans { Span }

// The values that an officer lets show in one ticket, as they're written.
pub data Shown { released: Set<List<u8>> = Set(), harmless: Set<List<u8>> = Set() }

// Returns those of `found` that stay behind their stand-ins.
pub fn Shown.still_hidden(self, text: Str, found: [Span], known: Known) -> List<Span> {
  found.filter(span => not @shows(text[span.start..span.end], span, known))
}

fn Shown.shows(self, value: Str, span: Span, known: Known) -> Bool {
  if span.strictest() is :term { return false }
  if span.strictest().is_address() and @harmless.has(value.bytes) { return true }
  @released.has(value.bytes) and not has_escaped_term(value, known)
}

// Whether a copy would find a term in this value, in a plain file or in a JSON string.
pub fn has_term(value: Str, known: Known) -> Bool {
  finds_term(value, known) or has_escaped_term(value, known)
}

// A value that reads as a term in JSON stays hidden in plain files too, which would give away its
// stand-in. The zero keeps the added quote from being taken for part of a term.
fn has_escaped_term(value: Str, known: Known) -> Bool {
  value.has('\\') and finds_term("\"\u{0}{value}", known)
}

fn finds_term(text: Str, known: Known) -> Bool {
  detect.find_hidden(text, known).any(span => span.strictest() is :term)
}
