// Values in JSON strings that have escapes.
import json
import unicode
import server/scenarios
import ../detect { Known, secrets_to_follow }
import ../help_desk { add_term, with_desk }
import ../scrubber { ticket_with }
import ../spans { Span }
import ./drawn_logs {
  Fragment, Frame, green_code, join_fragments, join_lines, LineFragment, spelled,
}
import ./helpers { expect_marks, find_all, is_hidden }
import ./json_strings
import ./lexicon { Lexicon }
import ./terms { Terms }
import ./unescaped { Unescaped }

// Copies

test "a secret is hidden in a JSON log, and the escapes beside it stay" with scenarios {
  (file, expected) = each(
    (`{"log":"config:\ntoken=Zq81kfw2\n"}`, `{"log":"config:\ntoken=[SECRET-1]\n"}`),
    (
      `{"log":"GET / HTTP/1.1\r\nCookie: sid=Zq81kfw2\r\nAccept: text/html\r\n"}`,
      `{"log":"GET / HTTP/1.1\r\nCookie: [SECRET-1]\r\nAccept: text/html\r\n"}`,
    ),
    (
      `{"log":"env:\nDB_PASSWORD=two words\nDB_PORT=5432\n\u001b[32mtoken\u001b[0m=Zq81kfw2\n"}`,
      `{"log":"env:\nDB_PASSWORD=[SECRET-1]\nDB_PORT=5432\n\u001b[32mtoken\u001b[0m=[SECRET-2]\n"}`,
    ),
    (
      `{"db":"postgres:\/\/app:Zq81kfw2@db\/x","url":"/a?u=1\u0026token=[REDACTED]\u0026n=2"}`,
      `{"db":"postgres:\/\/app:[SECRET-1]@db\/x","url":"/a?u=1\u0026token=[SECRET-2]\u0026n=2"}`,
    ),
  )
  with_desk(desk => { expect desk.copies_of([file]) == [expected] })
}

test "a secret from a JSON log is hidden in the ticket's other files" with scenarios {
  with_desk(desk => {
    files = [`{"log":"DB_PASSWORD=hunter22\n","stream":"stdout"}`, "login with hunter22 failed"]
    expect desk.copies_of(files)
      == [`{"log":"DB_PASSWORD=[SECRET-1]\n","stream":"stdout"}`, "login with [SECRET-1] failed"]
  })
}

test "an address has one stand-in, whatever escapes are beside it" with scenarios {
  with_desk(desk => {
    file =
      `{"to":"Ann \u003cann@example.com\u003e","cc":"x\nann@example.com","from":"ann@example.com"}`
    expect desk.copies_of([file])
      == [`{"to":"Ann \u003c[EMAIL-1]\u003e","cc":"x\n[EMAIL-1]","from":"[EMAIL-1]"}`]
  })
}

test "a term or an address is hidden with the escapes in it" with scenarios {
  with_desk(desk => {
    expect add_term(desk.officer, "Müller").status() == 201
    expect desk.copies_of([`{"name":"M\u00fcller","mail":"jos\u00e9@example.com"}`])
      == [`{"name":"[TERM-1]","mail":"[EMAIL-2]"}`]
  })
}

test "a sensitive name's string is hidden whole, and a backslash outside JSON is no escape"
    with scenarios {
  with_desk(desk => {
    lines = [`{"password":"ab\ncd ef"}`, `password=C:\new\tab`, `CORP\nina@example.com`]
    expected = [`{"password":"[SECRET-1]"}`, "password=[SECRET-2]", `CORP\[EMAIL-3]`]
    expect desk.copies_of([lines.join("\n")]) == [expected.join("\n")]
  })
}

test "a term is hidden in a quoted field of CSV, with the escape that it seems to cut"
    with scenarios {
  with_desk(desk => {
    for term in ["robert", "falcon"] { expect add_term(desk.officer, term).status() == 201 }
    expect desk.copies_of([`1,"CORP\robert","C:\temp\falcon"`, `{"user":"CORP\\robert"}`])
      == [`1,"CORP[TERM-1]","C:\temp[TERM-2]"`, `{"user":"CORP\\[TERM-3]"}`]
  })
}

// What's found

test "a value in JSON within a JSON string is hidden" {
  expect_marks([
    `{"body":"{\"password\":\"«a \\\"b\\n\\\\»\",\"pin\":«1234»,\"user\":\"ann\"}"}`,
    `{"body":"{\u0022token\u0022:\u0022«a b»\u0022,\u0022secrets\u0022:[«\"a]\"»]}"}`,
    `{"body":"{\"log\":\"a\\n«fe80::1» token=«b\\nc»\",\"in\":\"{\\\"pw\\\":\\\"«d»\\\"}\"}"}`,
    `body="{\"password\":\"«a \\\"b»\"}"`,
  ])
}

test "a value in a string ends with it, unless it goes on as in a plain log's later lines" {
  expect_marks([
    `{"a":"x\nCookie: «b=\"c\"»","pin":«1»,"d":"x\npassword: ","e":"\npw=\"«cut»","f":"g"}`,
    `{"a":"x\npassword:\n","b":"  «c»\n","d":"e\n"}`,
    `{"a":"x\npassword:\n","b":"  c\t","d":"secret=«e \\\n","f":"g»\n"}`,
    `{"log":"{\"password\":\"«ab"}` + "\n" + `{"log":"cd»\"}\n"}`,
    `["secrets = [«'a',\n","'b'»]\n"]`,
    `["secrets = [\n","«'a'»\n","]\n"]`,
    `["secrets = [\n","«'a'\t»","]\t"]`,
    `{"log":"-----BEGIN PRIVATE KEY-----\n«"}{"log":"AAAA\n"}{"log":"»-----END PRIVATE KEY-----"}`,
  ])
}

test "a string begins a line if it ends with a line break, as in a container's log" {
  expect_marks([
    `{"log":"DB_PASSWORD=«two words»\n"} {"log":"requirepass «hunter2»\r\n"}`,
    `{"msg":"password changed","tabbed":"password\tchanged"}`,
  ])
}

test "an escape doesn't end a value that began outside its string" {
  expect_marks([
    `{"password":"«\"\" a\n\\»","\"pin\"":«1»,"secrets":[«"a\"]","b\n"»],"port":80}`,
    `{"name":"API\u005fKEY","value":"«a\nb»","Authorization":"Bearer\u0020«a\/b»"}`,
    `secret='«{"a":"it\u0027s"}»' token=«a,"b\tc\nd"» port=80`,
    "secrets:\n  «" + `"a": "b\nc"` + "\n  d: e»\nport: 80",
  ])
}

test "a URL's password is hidden with an escaped angle bracket in it, and not with one after it" {
  expect_marks([
    `{"body":"{\"db\":\"db://app:«a\u003cb\u003e»@db\"}"}`,
    `{"a":"\u003cdb://app:«pw»@db\u003e,«ann@example.com»"}`,
    `["\u003chttp://a:[REDACTED]@example.com»","\u003chttp://a\u003e,mailto:«ann@example.com»"]`,
  ])
}

test "an escaped backslash starts no escape" {
  expect_marks([`{"a":"CORP\\«nina@example.com» token=«C:\\new\\u0020b\\»"}`])
}

test "a string is read past the color codes around it, and up to where it's cut short" {
  expect_marks([
    "\{\"log\"\u{1b}[0m: \u{1b}[32m" + `"a\ntoken=«b»\n"` + "\u{1b}[0m}",
    `{"log":"a\ntoken=«b»\u00`,
    `{"token":"«a\nb\u00»`,
  ])
}

test "a secret's length is that of its characters, and it's followed in both spellings" {
  longest = "é".repeat(1024)
  text = `{"pin":"\u00e9\u00e9","token":"a\u0026bcde","pw":"@"}`.replace("@", `\u00e9`.repeat(1024))
  expect secrets_to_follow(text).map(it => it.utf8_lossy()) == ["a&bcde", `a\u0026bcde`, longest]
}

// The same lines in a plain file

// Returns whether a file's own syntax could repeat a secret where `lines` don't, as the closing
// quote may for `hunter22"`, or an escape for `ab\ncd`. Those bytes are rightly hidden too.
fn is_repeated_by_syntax(secret: Str, lines: Str, style: u16, frame: Frame) -> Bool {
  framed = frame.before + lines + frame.after
  escaped = spelled(secret, style)
  unescaped = json.try_decode<Text>("\"{secret}\"")
  max(framed.count(secret), (lines + "\n").count(secret)) > lines.count(secret)
    or (escaped != secret and framed.contains(escaped))
    or (unescaped is some(it) and it != secret and lines.contains(it))
}

// An escape may supply part of a term or a secret, as in `\nina`, and is then hidden with it.
fn has_known_in_escape(log: Str) -> Bool {
  known = detect.secrets_to_follow(log) + [copy "nina".bytes]
  escapes = Unescaped(log, json_strings.find_escaped(log)).escapes
  escapes.any(escape => any at in escape.start + 1..escape.end {
    known.any(it => log.bytes[at..].starts_with(it) or log.bytes[..at].ends_with(it))
  })
}

// Lines that have escaped JSON of their own aren't plain, and only one level of escapes is read.
fn has_own_escapes(lines: Str) -> Bool {
  [" ", ""].any(gap => not json_strings.find_escaped(lines.replace(green_code, gap)).is_empty())
}

// A URL's password may have an escaped angle bracket in it, though not a plain one.
fn has_escaped_bracket_in_url(lines: Str, style: u16) -> Bool {
  spelled("<>", style) != "<>" and lines.words().any(has_bracket_in_url)
}

fn has_bracket_in_url(word: Str) -> Bool {
  before_sign = (word.cut_text("://").1 else return false).cut_last('@')
  before_sign.1 is not none and (before_sign.0.has('<') or before_sign.0.has('>'))
}

test "any lines get the same copy in a JSON string as in a plain file, however they're spelled" (
  mix: List<Fragment>,
  style: u16,
  frame: Frame,
) {
  lines = "\n" + join_fragments(mix)
  plain = lines + "\n"
  if has_own_escapes(plain) or has_escaped_bracket_in_url(lines, style) { return }

  secrets = detect.secrets_to_follow(plain)
  if secrets.any(secret => is_repeated_by_syntax(secret.utf8_lossy(), lines, style, frame)) {
    return
  }

  log = frame.around(lines, style)
  uncolored = log.replace(spelled(green_code, style), "")
  if has_known_in_escape(log) or has_known_in_escape(uncolored) { return }

  var plain_ticket = ticket_with(plain)
  plain_copy = plain_ticket.copy_of(plain)
  var expected = spelled(plain_copy.trim_suffix("\n"), style)
  for _, stand_in in plain_ticket.given_out() {
    expected = expected.replace(spelled(stand_in.text(), style), stand_in.text())
  }

  // It doesn't matter which of the two files the ticket's secrets were found in.
  for source in [plain, log] {
    var for_log = ticket_with(source), for_plain = ticket_with(source)
    expect for_log.copy_of(log) == frame.before + expected + frame.after
    expect for_plain.copy_of(plain) == plain_copy
  }
}

// A container's log has a string for each line.
table LineFrame | before: Str                              | after: Str {
  docker        | `{"log":"`                               | `","stream":"stdout"}`
  timestamped   | `2027-01-07T09:00:00Z stdout F {"log":"` | `"}`
  indented      | "\{\n  \"log\" : \""                     | "\"\n}"
  listed        | `  "`                                    | `",`
  cut_short     | `{"n":1,"log":"`                         | ""
}

data ContainerLog {
  text: Text = "",
  // Where each character of the lines is spelled, by its place in the plain file.
  places: Map<Int, Span> = Map(),
}

fn container_log(plain: Str, style: u16, frame: LineFrame) -> ContainerLog {
  var log = ContainerLog {}, at = 0
  for line in plain.split_inclusive('\n') {
    log.text.add(frame.before)
    for char in line.chars {
      start = log.text.size
      log.text.add(spelled("{char}", style))
      for _ in 0..char.utf8_size() {
        log.places.put(at, Span { start, end: log.text.size, kind: :secret })
        at += 1
      }
    }

    log.text.add(frame.after + "\n")
  }

  log
}

// Equal bytes are proved to get one stand-in, so this compares what the scanners find.
fn expect_same_in_container(plain: Str, style: u16, frame: LineFrame) {
  log = container_log(plain, style, frame)
  (in_plain, in_log) = (find_all(plain), find_all(log.text))
  for at, byte in plain.bytes {
    if byte.is_space() { continue }
    expect (at, is_hidden(in_log, log.places[at].start)) == (at, is_hidden(in_plain, at))
  }

  // A value of several lines takes in the JSON between them, and any other has just its own bytes.
  for span in in_plain {
    if plain[span.start..span.end].has('\n') { continue }
    (start, end) = (log.places[span.start].start, log.places[span.end - 1].end)
    expect in_log.has(Span { ..span, start, end })
  }

  followed = detect.secrets_to_follow(log.text)
  for secret in detect.secrets_to_follow(plain) { expect secret.has('\n') or followed.has(secret) }
}

test "any lines have the same values in a container's log as in a plain file" (
  mix: List<LineFragment>,
  style: u16,
  frame: LineFrame,
) {
  plain = join_lines(mix) + "\n"
  if has_own_escapes(plain) or has_escaped_bracket_in_url(plain, style) { return }
  expect_same_in_container(plain, style, frame)
}

test "a line break stays in a value, though a color code is between it and the quote" {
  for plain in ["pw='\u{1b}[32m\nhunter22'\n", "pw='hunter22\n\u{1b}[32m'\n"] {
    expect_same_in_container(plain, 0, :listed)
  }
}

// Spellings, and escapes that a match would cut

test "a sensitive name's string is hidden whole, however the two are spelled" (
  value: Text,
  style: u16,
) {
  (name, inside) = ("\{\"{spelled("db/token", style)}\":\"", spelled("x{value}", style))
  log = name + inside + `","port":80}`
  whole = Span { start: name.size, end: name.size + inside.size, kind: :secret }
  expect detect.find(log).has(whole)

  // What follows may be hidden too, if the value has a setting of its own, as `pw='` does.
  var ticket = ticket_with("")
  expect ticket.copy_of(log).starts_with(name + "[SECRET-1]")
}

test "a secret is followed into JSON and out of it, and each spelling has its own stand-in" {
  config = `password=ab\ncdef` + "\n" + `{"token":"R\u0026D team"}`
  var ticket = ticket_with(config)
  expect ticket.copy_of(config) == "password=[SECRET-1]\n" + `{"token":"[SECRET-2]"}`
  expect ticket.copy_of(`["ab\ncdef","ab\\ncdef","R\u0026D team"] R&D team R\u0026D team`)
    == `["[SECRET-1]","[SECRET-3]","[SECRET-2]"] [SECRET-4] [SECRET-2]`
}

test "a term or a secret that has part of an escape is hidden with all of it" {
  var ticket = ticket_with(`pin=003e12 token=hunter\`)
  expect ticket.copy_of(`["a\nina","\u003e12","hunter\n","a\\nina"] a\nina`)
    == `["a[TERM-1]","[SECRET-2]","[SECRET-3]","a\\[TERM-4]"] a\[TERM-4]`
}

test "so is one that has part of an escape once the color codes are taken out" {
  var ticket = ticket_with("")
  expect ticket.copy_of(`["a\n\u001b[32mina"]`) == `["a[TERM-1]"]`
}

test "a match that cuts an escape is joined with those that it overlaps" {
  var ticket = ticket_with(`pw=ina\tbc pw=ina\tbc\u00 pw=ab\tcd\nef pw=-ab\tcd\`)
  expect ticket.copy_of(`["\nina\tbc\u00e9","-ab\tcd\nef"]`) == `["[TERM-1]","[SECRET-2]"]`
}

const pieces: List<Text> = [
  `a`,
  `ß`,
  `田`,
  `\n`,
  `\t`,
  `\\`,
  `\"`,
  `\u00e9`,
  `\ud83d\ude00`,
  `"`,
  `,"`,
]

type Piece = Int where 0 <= it < pieces.size

test "any part of a file is hidden once it's known, and so is the rest of each escape that it cuts" (
  mix: List<Piece>,
  from: u8,
  size: u8,
) {
  file = `1,"` + mix.first_items(12).map(at => pieces[at]).join("") + `"`
  chars = file.char_list()[Int(from) % file.char_count()..]
  part = chars.first_items(2 + Int(size) % 8).map(char => "{char}").join("")
  known = if each(true, false) {
    Known { secrets: Lexicon([]), terms: Terms([unicode.upper(part)]) }
  } else {
    Known { secrets: Lexicon([copy part.bytes]), terms: Terms([]) }
  }

  hidden = detect.find_hidden(file, known)
  for at in file.find_all_bytes(part) {
    expect hidden.any(span => span.start <= at and at + part.size <= span.end)
  }

  for escape in Unescaped(file, json_strings.find_escaped(file)).escapes {
    expect every at in escape.start..escape.end {
      is_hidden(hidden, at) == is_hidden(hidden, escape.start)
    }
  }
}
