// Returns a Scrubber for a new ticket that has this file, with two terms listed.
fn ticket_with(file: Str) -> Scrubber {
  Scrubber {
    terms: Terms(["Müller", "nina"]),
    secrets: Lexicon(detect.secrets_to_follow(file)),
    stand_ins: StandIns(),
    saved_batches: 0,
  }
}

fn Scrubber.copy_of(edit self, file: Str) -> Text {
  @scrub(file).into_text() else panic("a value is made of whole characters")
}

// Writes `text` as the inside of a JSON string. Each bit of `style` picks characters to be written
// by their numbers, so that a character is spelled the same way throughout.
fn spelled(text: Str, style: u16) -> Text {
  var out = ""
  for char in text.chars {
    if char == '\u{1b}' or (style >> (Int(char) % 15)) & 1 == 1 {
      for unit in "{char}".to_utf16() { out.add(`\u` + Int(unit).hex(4)) }
    } else {
      out.add(match char {
        '\n' => `\n`
        '\r' => `\r`
        '\t' => `\t`
        '"' | '\\' => "\\{char}"
        '/' if style >> 15 == 1 => `\/`
        else => "{char}"
      })
    }
  }

  out
}

const syntax =
  "\n~\r\n~\t~ ~\"~'~\\~/~&~;~,~<~>~[~]~\{~}~=~: ~n~ina~é~😀~\u{1b}[32m~hunter22~two words"
    + "~\ntoken=hunter22~token=~\nDB_PASSWORD=~ --password ~Cookie: ~\"secret\":~\nsecrets:\n  "
    + "~<pwd>~</pwd>~db://app:~@db/x~ann@example.com~josé@example.com~10.0.0.1~fe80::1"
    + "~00:1a:2b:3c:4d:5e~MÜLLER~Bearer [REDACTED]"
    + "~-----BEGIN PRIVATE KEY-----\nAAAA\nBBBB\n-----END "

type Fragment = Int where 0 <= it < 45

// What's around a string in a file.
table Frame   | before: Str                              | after: Str {
  record      | `{"log":"`                               | `","stream":"stdout"}`
  timestamped | `2027-01-07T09:00:00Z stdout F {"log":"` | `"}`
  cut_short   | `{"n":1,"log":"`                         | "\nthe next line"
  indented    | "\{\n  \"log\" : \""                     | "\"\n}"
  listed      | `["a\\", "`                              | `", "b"]`
}

test "any lines get the same copy in a JSON string as in a plain file, however they're spelled" (
  mix: List<Fragment>,
  style: u16,
  frame: Frame,
) {
  fragments = syntax.split('~').list()
  lines = "\n" + mix.map(at => fragments[at]).join("")
  plain = lines + "\n"
  log = frame.before + spelled(lines, style) + frame.after

  var plain_ticket = ticket_with(plain)
  plain_copy = plain_ticket.copy_of(plain)
  var expected = spelled(plain_copy.trim_suffix("\n"), style)
  for _, stand_in in plain_ticket.stand_ins.by_value {
    expected = expected.replace(spelled(stand_in.text(), style), stand_in.text())
  }

  // It doesn't matter which of the two files the ticket's secrets were found in.
  for source in [plain, log] {
    var for_log = ticket_with(source), for_plain = ticket_with(source)
    expect for_log.copy_of(log) == frame.before + expected + frame.after
    expect for_plain.copy_of(plain) == plain_copy
  }
}

test "a sensitive name's string is hidden whole, however the two are spelled" (
  value: Text,
  style: u16,
) {
  record = "\{\"{spelled("db/token", style)}\":\"@\",\"port\":80}"
  log = record.replace("@", spelled("x{value}", style))
  var ticket = ticket_with(log)
  expect ticket.copy_of(log) == record.replace("@", "[SECRET-1]")
}
