// Decides whether a file can be read as text, and so scanned.

// Returns none unless the file is UTF-8 with only the control characters that a terminal's output
// has. UTF-16 can pass for UTF-8, and would hide its values from the scanners, but it has zeros.
pub fn as_text(file: [u8]) -> Str? {
  claim (result is not none)
    == (file.utf8() is not none
      and every byte in file { byte >= ' ' or 7 <= byte <= 13 or byte == 27 })
  claim if result is some(text) { text.bytes == file }

  if file.any(byte => byte is 0..=0x06 | 0x0e..=0x1a | 0x1c..=0x1f) { return none }
  file.utf8()
}

expect as_text("") == ""
expect as_text("\u{feff}naïve\t\u{1b}[31mred\r\n") is not none
expect as_text([0xff, 0xfe, 'a', 0]) is none   // UTF-16
expect as_text(['a', 0, 'b', 0]) is none       // UTF-16 with no mark
expect as_text(['c', 'a', 'f', 0xe9]) is none  // Latin-1
expect as_text(['P', 'K', 3, 4]) is none       // a zip file
