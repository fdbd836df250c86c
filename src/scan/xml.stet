// Reads an XML element's text from a place in its opening tag, whatever is around the element.
import ./characters { angle_brackets, name_bytes, spaces }
import ./extents { Extent }

const value_openers: List<Text> = ["<value", "<string"]

// Returns whether the word at `start` names an element, as in `<password>` or `<wsse:Password>`.
pub fn is_tag(text: [u8], start: Size) -> Bool {
  var at = start
  if text.get(at - 1) == ':' {
    at -= 1
    while at > 0 and name_bytes.has(text[at - 1]) { at -= 1 }
  }

  text.get(at - 1) == '<'
}

// Returns the text of the element whose opening tag `at` is in, or of a `<value>` that it begins
// with. One that holds other elements has none.
pub fn element_text(text: [u8], at: Size) -> Extent? {
  start = try content_start(text, at)
  wrapped_value(text, start) else content(text, start)
}

// Returns the text of a `<value>` or a `<string>`, if that's the next thing after `from`.
pub fn wrapped_value(text: [u8], from: Size) -> Extent? {
  at = text.skip(from, spaces)
  if not value_openers.any(tag => text[at..].starts_with_no_case_ascii(tag)) { return none }
  content(text, try content_start(text, at + 1))
}

fn content_start(text: [u8], in_tag: Size) -> Size? {
  tag_end = in_tag + try text[in_tag..].find_in(angle_brackets)
  if text[tag_end] == '>' and text.get(tag_end - 1) != '/' { tag_end + 1 } else { none }
}

fn content(text: [u8], start: Size) -> Extent? {
  end = start + try text[start..].find('<')
  if text[end..].starts_with("</") { return Extent { start, end }.trimmed(text) }
  if not text[end..].starts_with("<![CDATA[") { return none }

  data_start = end + "<![CDATA[".size
  Extent { start: data_start, end: data_start + text[data_start..].cut_bytes("]]>").0.size }
}
