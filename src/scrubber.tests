import json
import unicode
import ./scan/drawn_logs {
  Color, Colored, Fragment, fragments, Frame, green_code, join_fragments, join_lines, LineFragment,
  spelled,
}
import ./scan/helpers { find_all, is_hidden, nothing_known }
import ./scan/json_strings
import ./scan/unescaped { Unescaped }
import ./spans { Span }
import ./state { scanners_unknown, secrets_not_saved }

// Returns a Scrubber for a new ticket that has this file, with two terms listed.
fn ticket_with(file: Str) -> Scrubber {
  Scrubber {
    known: Known {
      secrets: Lexicon(detect.secrets_to_follow(file)),
      terms: Terms(["Müller", "nina"]),
    },
    shown: Shown {},
    stand_ins: StandIns(),
    saved_batches: 0,
  }
}

fn Scrubber.copy_of(edit self, file: Str) -> Text {
  @scrub(file).into_text() else panic("a value is made of whole characters")
}

// Returns whether a file's own syntax could repeat a secret where `lines` don't, as the closing
// quote may for `[REDACTED]"`, or an escape for `ab\ncd`. Those bytes are rightly hidden too.
fn is_repeated_by_syntax(secret: Str, lines: Str, style: u16, frame: Frame) -> Bool {
  framed = frame.before + lines + frame.after
  escaped = spelled(secret, style)
  unescaped = json.try_decode<Text>("\"{secret}\"")
  max(framed.count(secret), (lines + "\n").count(secret)) > lines.count(secret)
    or (escaped != secret and framed.contains(escaped))
    or (unescaped is some(it) and it != secret and lines.contains(it))
}

// An escape may supply part of a term or a secret, as in `\nina`, and is then hidden with it.
fn has_known_in_escape(log: Str) -> Bool {
  known = detect.secrets_to_follow(log) + [copy "nina".bytes]
  escapes = Unescaped(log, json_strings.find_escaped(log)).escapes
  escapes.any(escape => any at in escape.start + 1..escape.end {
    known.any(it => log.bytes[at..].starts_with(it) or log.bytes[..at].ends_with(it))
  })
}

// Lines that have escaped JSON of their own aren't plain, and only one level of escapes is read.
fn has_own_escapes(lines: Str) -> Bool {
  [" ", ""].any(gap => not json_strings.find_escaped(lines.replace(green_code, gap)).is_empty())
}

// A URL's password may have an escaped angle bracket in it, though not a plain one.
fn has_escaped_bracket_in_url(lines: Str, style: u16) -> Bool {
  spelled("<>", style) != "<>" and lines.words().any(has_bracket_in_url)
}

fn has_bracket_in_url(word: Str) -> Bool {
  before_sign = (word.cut_text("://").1 else return false).cut_last('@')
  before_sign.1 is not none and (before_sign.0.has('<') or before_sign.0.has('>'))
}

test "any lines get the same copy in a JSON string as in a plain file, however they're spelled" (
  mix: List<Fragment>,
  style: u16,
  frame: Frame,
) {
  lines = "\n" + join_fragments(mix)
  plain = lines + "\n"
  if has_own_escapes(plain) or has_escaped_bracket_in_url(lines, style) { return }

  secrets = detect.secrets_to_follow(plain)
  if secrets.any(secret => is_repeated_by_syntax(secret.utf8_lossy(), lines, style, frame)) {
    return
  }

  log = frame.around(lines, style)
  uncolored = log.replace(spelled(green_code, style), "")
  if has_known_in_escape(log) or has_known_in_escape(uncolored) { return }

  var plain_ticket = ticket_with(plain)
  plain_copy = plain_ticket.copy_of(plain)
  var expected = spelled(plain_copy.trim_suffix("\n"), style)
  for _, stand_in in plain_ticket.stand_ins.by_value {
    expected = expected.replace(spelled(stand_in.text(), style), stand_in.text())
  }

  // It doesn't matter which of the two files the ticket's secrets were found in.
  for source in [plain, log] {
    var for_log = ticket_with(source), for_plain = ticket_with(source)
    expect for_log.copy_of(log) == frame.before + expected + frame.after
    expect for_plain.copy_of(plain) == plain_copy
  }
}

// A container's log has a string for each line.
table LineFrame | before: Str                              | after: Str {
  docker        | `{"log":"`                               | `","stream":"stdout"}`
  timestamped   | `2027-01-07T09:00:00Z stdout F {"log":"` | `"}`
  indented      | "\{\n  \"log\" : \""                     | "\"\n}"
  listed        | `  "`                                    | `",`
  cut_short     | `{"n":1,"log":"`                         | ""
}

data ContainerLog {
  text: Text = "",
  // Where each character of the lines is spelled, by its place in the plain file.
  places: Map<Int, Span> = Map(),
}

fn container_log(plain: Str, style: u16, frame: LineFrame) -> ContainerLog {
  var log = ContainerLog {}, at = 0
  for line in plain.split_inclusive('\n') {
    log.text.add(frame.before)
    for char in line.chars {
      start = log.text.size
      log.text.add(spelled("{char}", style))
      for _ in 0..char.utf8_size() {
        log.places.put(at, Span { start, end: log.text.size, kind: :secret })
        at += 1
      }
    }

    log.text.add(frame.after + "\n")
  }

  log
}

// Equal bytes are proved to get one stand-in, so this compares what the scanners find.
fn expect_same_in_container(plain: Str, style: u16, frame: LineFrame) {
  log = container_log(plain, style, frame)
  (in_plain, in_log) = (find_all(plain), find_all(log.text))
  for at, byte in plain.bytes {
    if byte.is_space() { continue }
    expect (at, is_hidden(in_log, log.places[at].start)) == (at, is_hidden(in_plain, at))
  }

  // A value of several lines takes in the JSON between them, and any other has just its own bytes.
  for span in in_plain {
    if plain[span.start..span.end].has('\n') { continue }
    (start, end) = (log.places[span.start].start, log.places[span.end - 1].end)
    expect in_log.has(Span { ..span, start, end })
  }

  followed = detect.secrets_to_follow(log.text)
  for secret in detect.secrets_to_follow(plain) { expect secret.has('\n') or followed.has(secret) }
}

test "any lines have the same values in a container's log as in a plain file" (
  mix: List<LineFragment>,
  style: u16,
  frame: LineFrame,
) {
  plain = join_lines(mix) + "\n"
  if has_own_escapes(plain) or has_escaped_bracket_in_url(plain, style) { return }
  expect_same_in_container(plain, style, frame)
}

test "a line break stays in a value, though a color code is between it and the quote" {
  for plain in ["pw='\u{1b}[32m\n[REDACTED]'\n", "pw='[REDACTED]\n\u{1b}[32m'\n"] {
    expect_same_in_container(plain, 0, :listed)
  }
}

test "a sensitive name's string is hidden whole, however the two are spelled" (
  value: Text,
  style: u16,
) {
  (name, inside) = ("\{\"{spelled("db/token", style)}\":\"", spelled("x{value}", style))
  log = name + inside + `","port":80}`
  whole = Span { start: name.size, end: name.size + inside.size, kind: :secret }
  expect detect.find(log).has(whole)

  // What follows may be hidden too, if the value has a setting of its own, as `pw='` does.
  var ticket = ticket_with("")
  expect ticket.copy_of(log).starts_with(name + "[SECRET-1]")
}

test "a secret is followed into JSON and out of it, and each spelling has its own stand-in" {
  config = `password=ab\ncdef` + "\n" + `{"token":"R\u0026D team"}`
  var ticket = ticket_with(config)
  expect ticket.copy_of(config) == "password=[SECRET-1]\n" + `{"token":"[SECRET-2]"}`
  expect ticket.copy_of(`["ab\ncdef","ab\\ncdef","R\u0026D team"] R&D team R\u0026D team`)
    == `["[SECRET-1]","[SECRET-3]","[SECRET-2]"] [SECRET-4] [SECRET-2]`
}

test "a term or a secret that has part of an escape is hidden with all of it" {
  var ticket = ticket_with(`pin=003e12 token=hunter\`)
  expect ticket.copy_of(`["a\nina","\u003e12","hunter\n","a\\nina"] a\nina`)
    == `["a[TERM-1]","[SECRET-2]","[SECRET-3]","a\\[TERM-4]"] a\[TERM-4]`
}

test "so is one that has part of an escape once the color codes are taken out" {
  var ticket = ticket_with("")
  expect ticket.copy_of(`["a\n\u001b[32mina"]`) == `["a[TERM-1]"]`
}

test "a match that cuts an escape is joined with those that it overlaps" {
  var ticket = ticket_with(`pw=ina\tbc pw=ina\tbc\u00 pw=ab\tcd\nef pw=-ab\tcd\`)
  expect ticket.copy_of(`["\nina\tbc\u00e9","-ab\tcd\nef"]`) == `["[TERM-1]","[SECRET-2]"]`
}

const pieces: List<Text> = [
  `a`,
  `ß`,
  `田`,
  `\n`,
  `\t`,
  `\\`,
  `\"`,
  `\u00e9`,
  `\ud83d\ude00`,
  `"`,
  `,"`,
]

type Piece = Int where 0 <= it < pieces.size

test "any part of a file is hidden once it's known, and so is the rest of each escape that it cuts" (
  mix: List<Piece>,
  from: u8,
  size: u8,
) {
  file = `1,"` + mix.first_items(12).map(at => pieces[at]).join("") + `"`
  chars = file.char_list()[Int(from) % file.char_count()..]
  part = chars.first_items(2 + Int(size) % 8).map(char => "{char}").join("")
  known = if each(true, false) {
    Known { secrets: Lexicon([]), terms: Terms([unicode.upper(part)]) }
  } else {
    Known { secrets: Lexicon([copy part.bytes]), terms: Terms([]) }
  }

  hidden = detect.find_hidden(file, known)
  for at in file.find_all_bytes(part) {
    expect hidden.any(span => span.start <= at and at + part.size <= span.end)
  }

  for escape in Unescaped(file, json_strings.find_escaped(file)).escapes {
    expect every at in escape.start..escape.end {
      is_hidden(hidden, at) == is_hidden(hidden, escape.start)
    }
  }
}

// Color codes

fn expect_same_hidden(file: Str, colored: Colored) {
  (known, colored_known) = (ticket_with(file).known, ticket_with(colored.text).known)
  hidden = detect.find_hidden(colored.text, colored_known)
  for span in detect.find_hidden(file, known) {
    (first, last) = (colored.places[span.start], colored.places[span.end - 1])
    expect hidden.any(it => it.start <= first and last < it.end)
  }

  followed = detect.secrets_to_follow(colored.text)
  for secret in detect.secrets_to_follow(file) { expect followed.has(secret) }

  // A color may be inside an escape, which still isn't cut.
  for escape in Unescaped(file, json_strings.find_escaped(file)).escapes {
    expect is_hidden(hidden, colored.places[escape.start])
      == is_hidden(hidden, colored.places[escape.end - 1])
  }
}

test "colors show nothing that's hidden without them, wherever they're put" (
  mix: List<LineFragment>,
  colors: List<(u8, Color)>,
  style: u16,
  frame: Frame,
) {
  lines = join_lines(mix, "app:[REDACTED]@tcp(db)")
  log = frame.around(lines, style)
  for file in [lines[..], log[..]] { expect_same_hidden(file, Colored.of(file, colors)) }

  // Here the lines had their colors before they were put in a JSON string.
  var colored = Colored {}
  colored.add(frame.before)
  parts = lines.char_list().map(char => spelled("{char}", style))
  colored.add_all(parts, colors, code => spelled(code, style))
  colored.add(frame.after)
  expect_same_hidden(log, colored)
}

// Values that show

test "a harmless address stays hidden just where a secret or a term overlaps it" {
  (file, expected) = each(
    ("pin=::1\nping ::1", "pin=[SECRET-1]\nping ::1"),  // too short to be followed
    ("p\u{1b}[1min=::1\nping ::1", "p\u{1b}[1min=[SECRET-1]\nping ::1"),
    (`["a\npin=::1","a\n::1"]`, `["a\npin=[SECRET-1]","a\n::1"]`),
    ("db://fe80::1@db fe80::1", "db://[IP-1]@db fe80::1"),  // Its password is `:1`.
    ("pw=github\ngit@github.com", "pw=[SECRET-1]\n[EMAIL-2]"),
    ("nina@example.com ninagit@github.com", "[EMAIL-1] [EMAIL-2]"),
    ("nina\u{1b}[m ::1 GIT@github.com", "[TERM-1]\u{1b}[m ::1 [EMAIL-3]"),
  )
  var ticket = ticket_with(file)
  for address in ["::1", "fe80::1", "git@github.com", "nina@example.com"] {
    ticket.shown.harmless.add(address.bytes)
  }

  expect ticket.copy_of(file) == expected
}

// The same lines in a plain file and in a JSON string, and each of those with colors.
fn with_and_without_colors(
  mix: [LineFragment],
  colors: [(u8, Color)],
  style: u16,
  frame: Frame,
) -> List<Text> {
  lines = join_lines(mix)
  colored = Colored.of(lines, colors).text
  [lines, colored].flat_map(it => [copy it, frame.around(it, style)])
}

test "a release swaps a stand-in for its own value, unless it has a term, and changes no other" (
  mix: List<LineFragment>,
  colors: List<(u8, Color)>,
  style: u16,
  frame: Frame,
  picks: u16,
) {
  for file in with_and_without_colors(mix, colors, style, frame) {
    var before = ticket_with(file), after = ticket_with(file)
    var expected = before.copy_of(file)
    for value, stand_in in before.stand_ins.by_value {
      if (picks >> (stand_in.number % 16)) & 1 == 0 { continue }
      after.shown.released.add(value)
      if not shown.has_term(value.utf8_lossy(), before.known) {
        expected = expected.replace(stand_in.text(), value.utf8_lossy())
      }
    }

    expect after.copy_of(file) == expected
    expect after.unsaved == before.unsaved
  }
}

test "no term can be read in a copy, though every value is released and harmless" (
  mix: List<LineFragment>,
  colors: List<(u8, Color)>,
  style: u16,
  frame: Frame,
) {
  for file in with_and_without_colors(mix, colors, style, frame) {
    var ticket = ticket_with(file)
    _ = ticket.copy_of(file)
    values = Set.of(ticket.stand_ins.by_value.keys())
    ticket.shown = Shown { released: values, harmless: values }
    scrubbed = ticket.copy_of(file)
    var read = Unescaped(scrubbed, json_strings.find_escaped(scrubbed)).text
    for color in Color.all.reversed() { read = read.replace(color.text, "") }
    for text in [scrubbed, read] {
      expect not text.contains("nina") and not text.contains("MÜLLER")
    }
  }
}

test "a harmless address shows no secret that the scanners find, with or without colors" (
  mix: List<LineFragment>,
  colors: List<(u8, Color)>,
) {
  file = join_lines(mix, "::1")
  colored = Colored.of(file, colors)
  found = find_all(colored.text)
  harmless = Set.of(found.map(span => copy colored.text.bytes[span.start..span.end]))
  hidden = Shown { harmless }.find(colored.text, nothing_known()).hidden
  for secret in detect.find(file).filter(span => span.kind is :secret) {
    expect every at in secret.start..secret.end { is_hidden(hidden, colored.places[at]) }
  }
}

// Files that earlier releases stored

// The values that `detect.version` has had, named for what that release couldn't do yet.
const before_mysql_addresses = 1
const before_showing_values = 3642395105
const before_spaced_calls = 3371223964

// `saved` has the secrets that were found in it then.
data StoredFile {
  text: Text,
  name: Text = "a.log",
  scanned_by: Int = scanners_unknown,
  saved: List<Text> = [],
}

const first_file: FileKey = ("t", "0")

// Returns a State whose ticket "t" has these files, and has given stand-ins to these values.
fn state_with(files: [StoredFile], given: List<Entry> = []) -> State {
  var state = State {}
  for at, file in files {
    key: FileKey = ("t", "{at}")
    state.attachments.put(key, Attachment {
      name: Private<Text>("eve", file.name),
      size: file.text.size,
      is_text: true,
      attached_at: Moment.epoch(),
      scanned_by: file.scanned_by,
    })

    state.originals.put(key, Private(confidential, copy file.text.bytes))
    state.secrets.put(key, Private(confidential, file.saved.map(secret => copy secret.bytes)))
  }

  if not given.is_empty() {
    state.stand_ins.put(("t", 0), Private<List<Entry>>(confidential, given))
  }

  state
}

test "an old JSON log's secrets are hidden throughout its ticket, and old stand-ins stay" {
  log = `{"log":"DB_PASSWORD=[REDACTED]\n","more":"config:\ntoken=Zq81kfw2"}`
  files = [
    StoredFile { text: log, saved: [`[REDACTED]\n`] },
    StoredFile { text: "pin=123456", saved: ["123456"] },
  ]
  given = [`[REDACTED]\n`, "123456"].map(value => Entry { value: copy value.bytes, kind: :secret })

  var ticket = Scrubber.load(state_with(files, given), "t")
  expect ticket.copy_of(`[REDACTED] Zq81kfw2 123456`) == "[SECRET-3] [SECRET-4] [SECRET-2]"
  expect ticket.copy_of(log)
    == `{"log":"DB_PASSWORD=[SECRET-3]\n","more":"config:\ntoken=[SECRET-4]"}`
  expect ticket.copy_of(`password=[REDACTED]\n`) == "password=[SECRET-1]"
}

test "an old JSON log gets the copy that a new one gets, whatever secrets were saved for it" (
  mix: List<Fragment>,
  style: u16,
  frame: Frame,
) {
  lines = "\n" + join_fragments(mix)
  log = frame.around(lines, style)
  var state = state_with([StoredFile { text: log, saved: ["two words"] }])
  for term in ["Müller", "nina"] { state.terms.put(term, Private<Term>(confidential, term)) }

  var old_ticket = Scrubber.load(state, "t"), new_ticket = ticket_with(log)
  for file in [log, lines] { expect old_ticket.copy_of(file) == new_ticket.copy_of(file) }
}

test "a secret that other scanners missed is followed, though its file was stored then" {
  text = each(`{"log":"requirepass hunter2=\n"}`, "a;pwd= hunter2=;b", "pwd=hunter2=")
  scanned_by = each(scanners_unknown, secrets_not_saved, detect.version - 1, detect.version + 1)
  var ticket = Scrubber.load(state_with([StoredFile { text, scanned_by }]), "t")
  expect ticket.copy_of("tried hunter2=") == "tried [SECRET-1]"
}

// The saved secret isn't in the file, so it's followed only if the file isn't scanned again.
fn is_scanned_again(scanned_by: Int) -> Bool {
  file = StoredFile { text: "nothing", scanned_by, saved: ["[REDACTED]"] }
  var ticket = Scrubber.load(state_with([file]), "t")
  ticket.copy_of("tried [REDACTED]") != "tried [SECRET-1]"
}

test "a file is scanned again just if other scanners stored it" {
  version = each(before_showing_values, before_spaced_calls, detect.version)
  expect is_scanned_again(version) == (version != detect.version)
}

// Once the scanners find other secrets, this number belongs in the test above.
test "a file that was stored before the scanners were tidied isn't scanned again" {
  before_tidy = 1803068261
  expect not is_scanned_again(before_tidy)
}

test "a MySQL password is followed from a file that was stored before those were found" {
  files = ["DSN=app:[REDACTED]@tcp(db:3306)/shop", "tried [REDACTED]"]
  state = state_with(files.map(text => StoredFile { text, scanned_by: before_mysql_addresses }))
  var ticket = Scrubber.load(state, "t")
  expect files.map(file => ticket.copy_of(file))
    == ["DSN=app:[SECRET-1]@tcp(db:3306)/shop", "tried [SECRET-1]"]
}

test "a password that the last release missed gets a stand-in after those that it gave out" {
  files = ["define( 'DB_PASSWORD', '[REDACTED]' );", "10.0.0.1 tried [REDACTED]"]
  state = state_with(files.map(text => StoredFile { text, scanned_by: before_spaced_calls }), [
    Entry { value: copy "10.0.0.1".bytes, kind: :ip },
  ])
  var ticket = Scrubber.load(state, "t")
  expect files.map(file => ticket.copy_of(file))
    == ["define( 'DB_PASSWORD', '[SECRET-2]' );", "[IP-1] tried [SECRET-2]"]
}

test "an old file's name has its secrets followed, even if the file isn't text" {
  file = StoredFile { text: each("text", "\u{0}"), name: `["a\ntoken=[REDACTED]"]` }
  var ticket = Scrubber.load(state_with([file]), "t")
  expect ticket.copy_of("tried [REDACTED]") == "tried [SECRET-1]"
}

// Removed files

test "a removed file's secrets are followed as before, whichever scanners it was stored under" {
  file = StoredFile { text: `{"log":"requirepass hunter2=\n"}`, name: "pin=123456" }
  stored = each(
    StoredFile { ..file, scanned_by: detect.version, saved: ["hunter2=", "123456"] },
    StoredFile { ..file, saved: ["mistaken", "hunter"] },
  )
  var state = state_with([stored])
  state.remove_file(first_file, last_scan(state, first_file))
  expect not state.originals.has(first_file)
  var ticket = Scrubber.load(state, "t"), other = Scrubber.load(state, "t1")
  expect ticket.copy_of("mistaken hunter2= 123456") == "mistaken [SECRET-1] [SECRET-2]"
  expect other.copy_of("mistaken hunter2= 123456") == "mistaken hunter2= 123456"
}

test "removing any file changes no other's copy" (
  mix: List<Fragment>,
  style: u16,
  frame: Frame,
  is_current: Bool,
) {
  lines = "\n" + join_fragments(mix)
  log = frame.around(lines, style)
  stored = if is_current {
    saved = detect.secrets_to_follow(log).map(secret => secret.utf8_lossy())
    StoredFile { text: log, scanned_by: detect.version, saved }
  } else {
    StoredFile { text: log, saved: ["two words"] }
  }

  var state = state_with([stored])
  var before = Scrubber.load(state, "t")
  state.remove_file(first_file, last_scan(state, first_file))
  var after = Scrubber.load(state, "t")
  for file in [log, lines, fragments.join(" ")] {
    expect after.copy_of(file) == before.copy_of(file)
  }
}
