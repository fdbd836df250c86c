import ./scan/helpers { expect_marks, mark, unmarked }

test "a URL's password doesn't make an email address of its host" {
  expect mark("db://ann:pw@db.example.com") == "db://ann:«pw»@db.example.com"
  expect mark("db://ann@example.com:pw@10.0.0.1") == "db://«ann@example.com»:«pw»@«10.0.0.1»"
}

test "every scanner is run, and each kind of secret is followed" {
  lines = [
    "pw=«setting»",
    "db://ann:«in-url»@db",
    "sent Bearer «0123456789abcdef»",
    "-----BEGIN PRIVATE KEY-----\n«AAAABBBB»\n-----END PRIVATE KEY-----",
    "«ann@example.com» «10.0.0.1» «fe80::1» «00:1a:2b:3c:4d:5e»",
  ]
  expect_marks([lines.join("\n")])
  text = unmarked(lines.join("\n"))
  expect secrets_to_follow(text).map(it => it.utf8_lossy())
    == ["setting", "in-url", "0123456789abcdef", "AAAABBBB"]
}

const syntax_pieces: List<Text> = [
  "password",
  "Cookie",
  "value",
  "--token",
  "=",
  ":",
  "\"",
  "'",
  "\\",
  " ",
  "\n",
  "\r",
  "[",
  "]",
  "\{",
  "<",
  ">",
  "</",
  "<![CDATA[",
  "|",
  "- ",
  "://",
  "@",
  "%40",
  "%",
  "a.b",
  "é",
  "10.0.0.1",
  "::",
  "1",
  ".",
  "Bearer ",
  "Basic ",
  "-----BEGIN PRIVATE KEY-----",
  "\u{1b}[0m",
  "\u{feff}",
  "export ",
  "&",
  ";",
  ",",
  "}",
  "(",
  " #",
  "/*",
  "\n- value:",
  "\n  name: pw",
  "\"key\":\"pw\",",
  "<value>",
  "</value>",
  "<a key=",
  "<!--",
  "-->",
  "]]>",
  ";pw=",
  "&quot;",
  "SetEnv pw ",
  "login a ",
  "Private-Lines: 1",
  "Private-MAC:",
]

type SyntaxPiece = Int where 0 <= it < syntax_pieces.size

// `marked` panics if a span is outside the text, or cuts a character in two.
test "no mix of syntax breaks a scanner, or hides the address after it" (mix: List<SyntaxPiece>) {
  text = mix.map(at => syntax_pieces[at]).join("") + " ann@example.com"
  expect find(text).any(span => span.start <= text.size - 15 and span.end == text.size)
  _ = mark(text[..text.size - 16])
}

test "secrets of 6 to 2,048 bytes are followed, once each" {
  longest = "a".repeat(2048)
  text = "pin=12345\npin=123456\npin=123456\ndb://u:in-url@h\ntoken={longest}\ntoken={longest}a"
  expect secrets_to_follow(text).map(it => it.utf8_lossy()) == ["123456", longest, "in-url"]
}

test "each different secret takes its size and 32 bytes of the room that's given" {
  text = "pin=123456\npin=123456\npin=1234567\npin=1"
  expect secrets_to_follow(text, room: 77).size == 2
  expect secrets_to_follow(text, room: 76) fails TooManySecrets {}
}
