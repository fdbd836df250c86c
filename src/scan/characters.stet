// The classes of bytes that several scanners use.

pub const blanks = ascii_set(" \t")
pub const line_breaks = ascii_set("\r\n")
pub const spaces = ascii_set(" \t\r\n")
pub const digits = ascii_set("0123456789")
pub const hex_digits = ascii_set("0123456789abcdefABCDEF")
pub const angle_brackets = ascii_set("<>")
pub const byte_order_mark = "\u{feff}"

pub const name_bytes =
  ascii_set_where(c => c is 'a'..='z' | 'A'..='Z' | '0'..='9' | '_' | '-' | '.')

// An XML name may have a namespace's prefix.
pub const tag_bytes = ascii_set_where(c => c == ':' or name_bytes.has(c))

// Put over a byte, this keeps a scanner from reading it as syntax.
pub const masked: u8 = 0

// When JSON strings are read as lines, this is put before each that isn't a whole line, where its
// opening quote was. It has to be the same byte as `masked`, so that it isn't read as syntax
// either. A scanner can't tell the two apart, or from a `\u0000` that has been unescaped.
pub const string_start: u8 = masked
