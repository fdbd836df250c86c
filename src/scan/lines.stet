// Keeps track of a line's margin, and of the quotes and brackets that are open on it.
import ./characters { blanks, byte_order_mark, line_breaks, string_start }
import ./quotes

const margin = ascii_set(" \t-#;/")
const keywords: List<Text> = ["export ", "set ", "env "]

// What's open on a line at the place that has been read up to.
pub type Line {
  pub readonly start: Size = 0,
  read_to: Size = 0,
  // Only indentation, and perhaps a dash, a comment's mark or a keyword, came before this place.
  pub readonly margin_end: Size = 0,
  pub readonly open_quote: u8? = none,
  // The same place in the last string that was opened.
  pub readonly string_margin_end: Size? = none,
  pub readonly equals_signs: Size = 0,
  pub readonly open_brackets: Size = 0,
}

pub fn Line.new(text: [u8], start: Size) -> Line {
  after_mark = if text[start..].starts_with(byte_order_mark) {
    start + byte_order_mark.size
  } else {
    start
  }

  var line = Line { start: after_mark, read_to: start, margin_end: skip_margin(text, after_mark) }
  if text.get(start) == string_start { line.string_margin_end = skip_margin(text, start + 1) }
  line
}

fn skip_margin(text: [u8], start: Size) -> Size {
  end = text.skip(start, margin)
  keyword =
    keywords.first_where(word => text[end..].starts_with_no_case_ascii(word)) else return end
  text.skip(end + keyword.size, blanks)
}

// Moves on to `place`, which may be on a later line.
pub fn Line.advance(edit self, text: [u8], place: Size) {
  require @read_to <= place <= text.size

  if text[@read_to..place].find_last_where(byte => line_breaks.has(byte)) is some(at) {
    self = Line(text, @read_to + at + 1)
  }

  for at in @read_to..place {
    byte = text[at]
    previous = text.get(at - 1) else ' '
    match byte {
      '"' | '\'' if previous != '\\' => {
        if @open_quote == byte {
          @open_quote = none
        } else if @open_quote is none and not (byte == '\'' and previous.is_letter()) {
          @open_quote = byte
          @string_margin_end = skip_margin(text, at + 1)
        }
      }
      '=' => @equals_signs += 1
      '(' | '[' | '{' => @open_brackets += 1
      ')' | ']' | '}' if @open_brackets > 0 => @open_brackets -= 1
      else => {}
    }
  }

  @read_to = place
}

// Returns whether the string that's open on this line ends at `at`.
pub fn Line.closes_quote(self, text: [u8], at: Size) -> Bool {
  text[at] == @open_quote and quotes.is_closing(text, at)
}

pub fn line_end(text: [u8], from: Size) -> Size { from + text[from..].find_in_or_end(line_breaks) }
