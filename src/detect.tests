import ./scan/helpers { marked }

fn mark(text: Str) -> Text { marked(text, find(text)) }

test "a URL's password doesn't make an email address of its host" {
  expect mark("db://ann:pw@db.example.com") == "db://ann:«pw»@db.example.com"
  expect mark("db://ann@example.com:pw@10.0.0.1") == "db://«ann@example.com»:«pw»@«10.0.0.1»"
}

test "color codes don't hide a value, and are left as they are" {
  (green, off) = ("\u{1b}[1;32m", "\u{1b}[0m")
  expect mark("at {green}token{off}={green}abc{off} {green}ann@example.com{off} {green}fe80::1")
    == "at {green}token{off}={green}«abc»{off} {green}«ann@example.com»{off} {green}«fe80::1»"
}

const syntax =
  "password~Cookie~value~--token~=~:~\"~'~\\~ ~\n~\r~[~]~\{~<~>~</~<![CDATA[~|~- ~://~@"
    + "~%40~%~a.b~é~10.0.0.1~::~1~.~Bearer ~Basic ~-----BEGIN PRIVATE KEY-----~\u{1b}[0m~\u{feff}"
    + "~export ~&~;~,"

type Fragment = Int where 0 <= it < 40

// `marked` panics if a span is outside the text, or cuts a character in two.
test "no mix of syntax breaks a scanner, or hides the address after it" (mix: List<Fragment>) {
  fragments = syntax.split('~').list()
  text = mix.map(at => fragments[at]).join("") + " ann@example.com"
  expect find(text).any(span => span.start <= text.size - 15 and span.end == text.size)
  _ = mark(text[..text.size - 16])
}

test "secrets of 6 to 2,048 bytes are followed, once each" {
  longest = "a".repeat(2048)
  text = "pin=12345\npin=123456\npin=123456\ndb://u:in-url@h\ntoken={longest}\ntoken={longest}a"
  expect secrets_to_follow(text).map(it => it.utf8_lossy()) == ["123456", longest, "in-url"]
}
