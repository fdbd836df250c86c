// Finds where a value begins, if it comes just after its name or after a sign such as `=`.
import ./bare_values
import ./characters { blanks, masked, spaces }
import ./directives
import ./flags
import ./lines { Line }
import ./quotes
import ./setting_names { Name }

const after_name = ascii_set("\\\"']")
const signs: List<Text> = ["=>", ":=", "?=", "=", ":"]

// Returns where the value begins, if the name is being given one.
pub fn value_start(text: [u8], name: Name, line: Line) -> Size? {
  at = text.skip(text.skip(name.end, after_name), blanks)
  rest = text[at..]
  if rest.starts_with("::") { return none }
  if rest.starts_with("= ")
      and at == name.end
      and bare_values.begins_pair(text, at + 2, line.open_quote) {
    return none
  }

  sign = signs.first_where(it => rest.starts_with(it))
    else return start_without_sign(text, name, at, line)

  // JSON may have the value on a later line.
  later = text.skip(at + sign.size, spaces)
  is_json = name.is_quoted(text) and text.get(later) is some('"' | '[' | '{')
  if is_json { later } else { text.skip(at + sign.size, blanks) }
}

// `at` is past the name's closing quote, and any blanks.
fn start_without_sign(text: [u8], name: Name, at: Size, line: Line) -> Size? {
  // As in `define('DB_PASSWORD', 'x')`.
  comma = text.skip(at, spaces)
  if text.get(comma) == ',' and name.is_quoted(text) and is_first_argument(text, name) {
    argument = text.skip(comma + 1, spaces)
    quote = try quotes.starting_at(text, argument)
    are_flags = name.word.starts_with("-") and text[argument + quote.size..].starts_with("--")
    return if are_flags { none } else { argument }
  }

  if at == name.end or not blanks.has(text[name.end]) { return none }
  if flags.after_backslash(text, name) is not none { return none }
  is_value = quotes.starting_at(text, at) is not none  // WITH PASSWORD 'x'
    or (name.word.starts_with("-") and not text[at..].starts_with("--"))  // --password x
    or directives.begins_value(text, name, at, line)
  if is_value { at } else { none }
}

fn is_first_argument(text: [u8], name: Name) -> Bool {
  quote = text.get(name.start - 1) else return false
  quote != masked and text[..name.start - 1].trim_end_chars("\\").trim_end().ends_with("(")
}
