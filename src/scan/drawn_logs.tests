// Builds logs from drawn values: their lines, spellings in JSON, color codes and passwords.

// Lines

pub const green_code = "\u{1b}[32m"

pub const fragments: List<Text> = [
  "\n",
  "\r\n",
  "\t",
  " ",
  "\"",
  "'",
  "\\",
  "/",
  "&",
  ";",
  ",",
  "<",
  ">",
  "[",
  "]",
  "\{",
  "}",
  "=",
  ": ",
  "n",
  "ina",
  "é",
  "😀",
  green_code,
  "hunter22",
  "two words",
  "\ntoken=hunter22",
  "token=",
  "\nDB_PASSWORD=",
  " --password ",
  "Cookie: ",
  "\"secret\":",
  "\nsecrets:\n  ",
  "<pwd>",
  "</pwd>",
  "db://app:",
  "@db/x",
  "ann@example.com",
  "josé@example.com",
  "10.0.0.1",
  "fe80::1",
  "00:1a:2b:3c:4d:5e",
  "MÜLLER",
  "Bearer [REDACTED]",
  "-----BEGIN PRIVATE KEY-----\nAAAA\nBBBB\n-----END ",
]

pub type Fragment = Int where 0 <= it < fragments.size

pub fn join_fragments(mix: [Fragment]) -> Text { mix.map(at => fragments[at]).join("") }

const line_starts: List<Text> = [
  "\nrequirepass ",
  "\nexport TOKEN=",
  "\n  ",
  "\n- name: DB_PASSWORD\n  value: ",
  "\npassword: |\n  ",
  " \\\n",
  "\n\"pin\":\n\"",
  "\nmachine a password ",
  "\npw='",
  "\nsecrets = [\n",
  "['--pw',",
  "\n- --pw\n- ",
  "\{'value':",
  ",'name':'pw'",
  "\n  value: ",
  "<a b='c' key='pw'>",
  "</a>",
  ";Pwd=",
  "&quot;",
]

const line_fragments = fragments + line_starts

pub type LineFragment = Int where 0 <= it < line_fragments.size

// `color` takes the place of the fragment that's a color code.
pub fn join_lines(mix: [LineFragment], color: Str = green_code) -> Text {
  mix.map(at => line_fragments[at].replace(green_code, color)).join("")
}

// JSON

// Writes `text` as the inside of a JSON string. Each bit of `style` picks characters to be written
// by their numbers, so that a character is spelled the same way throughout.
pub fn spelled(text: Str, style: u16) -> Text {
  var out = ""
  for char in text.chars {
    if char == '\u{1b}' or (style >> (Int(char) % 15)) & 1 == 1 {
      for unit in "{char}".to_utf16() { out.add(`\u` + Int(unit).hex(4)) }
    } else {
      out.add(match char {
        '\n' => `\n`
        '\r' => `\r`
        '\t' => `\t`
        '"' | '\\' => "\\{char}"
        '/' if style >> 15 == 1 => `\/`
        else => "{char}"
      })
    }
  }

  out
}

// What's around a string in a file.
pub table Frame | before: Str                              | after: Str {
  record        | `{"log":"`                               | `","stream":"stdout"}`
  timestamped   | `2027-01-07T09:00:00Z stdout F {"log":"` | `"}`
  cut_short     | `{"n":1,"log":"`                         | "\nthe next line"
  indented      | "\{\n  \"log\" : \""                     | "\"\n}"
  listed        | `["a\\", "`                              | `", "b"]`
}

pub fn Frame.around(self, lines: Str, style: u16) -> Text {
  @before + spelled(lines, style) + @after
}

// Color codes

pub table Color | text: Str {
  red           | "\u{1b}[01;31m"
  reset         | "\u{1b}[m"
  erase         | "\u{1b}[K"
  palette       | "\u{1b}[38:5:1m"
  // As when grep highlights a digit in a log that has colors already.
  nested        | "\u{1b}[3\u{1b}[1m\u{1b}[K1m"
}

pub data Colored {
  text: Text = "",
  // Where each byte of the text that had no colors is now.
  places: List<Int> = [],
}

pub fn Colored.add(edit self, part: Str) {
  for at in 0..part.size { @places.push(@text.size + at) }
  @text.add(part)
}

// Puts each color before the part that its number picks.
pub fn Colored.add_all(edit self, parts: [Text], colors: [(u8, Color)], spell: fn(Str) -> Text) {
  for at, part in parts {
    for (pick, color) in colors {
      if Int(pick) % parts.size == at { @text.add(spell(color.text)) }
    }

    @add(part)
  }
}

pub fn Colored.of(file: Str, colors: [(u8, Color)]) -> Colored {
  var colored = Colored {}
  colored.add_all(file.char_list().map(char => "{char}"), colors, code => Text(code))
  colored
}

// Passwords

pub const alphabet = "xZ7é😀 !\"#$%&'()*+,-./:;<=>?@[\\]^_`\{|}~".char_list()

pub type Character = Int where 0 <= it < alphabet.size

pub fn text_of(characters: [Character]) -> Text { characters.map(at => "{alphabet[at]}").join("") }
