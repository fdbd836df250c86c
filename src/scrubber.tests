import ./scan/drawn_logs { Fragment, fragments, Frame, join_fragments }
import ./state { scanners_unknown, secrets_not_saved }

// One ticket's Scrubber, with no server around it.
pub type TestTicket { pub readonly scrubber: Scrubber }

// Returns a new ticket that has this file.
pub fn ticket_with(file: Str, shown: Shown = Shown {}) -> TestTicket {
  scrubber = Scrubber { known: known_with(file), shown, stand_ins: StandIns(), saved_batches: 0 }
  TestTicket { scrubber }
}

// Returns what's hidden throughout such a ticket, which has two terms listed.
pub fn known_with(file: Str) -> Known {
  Known { secrets: Lexicon(detect.secrets_to_follow(file)), terms: Terms(["Müller", "nina"]) }
}

fn load_ticket(state: State, id: Str) -> TestTicket {
  TestTicket { scrubber: Scrubber.load(state, id) }
}

pub fn TestTicket.copy_of(edit self, file: Str) -> Text {
  @scrubber.scrub(file).into_text() else panic("a value is made of whole characters")
}

pub fn TestTicket.given_out(self) -> Map<List<u8>, stand_ins.StandIn> {
  @scrubber.stand_ins.by_value
}

// Files that earlier releases stored

// The values that `detect.version` has had, named for what that release couldn't do yet.
const before_mysql_addresses = 1
const before_showing_values = 3642395105
const before_spaced_calls = 3371223964

// `saved` has the secrets that were found in it then.
data StoredFile {
  text: Text,
  name: Text = "a.log",
  scanned_by: Int = scanners_unknown,
  saved: List<Text> = [],
}

const first_file: FileKey = ("t", "0")

// Returns a State whose ticket "t" has these files, and has given stand-ins to these values.
fn state_with(files: [StoredFile], given: List<Entry> = []) -> State {
  var state = State {}
  for at, file in files {
    key: FileKey = ("t", "{at}")
    state.attachments.put(key, Attachment {
      name: Private<Text>("eve", file.name),
      size: file.text.size,
      is_text: true,
      attached_at: Moment.epoch(),
      scanned_by: file.scanned_by,
    })

    state.originals.put(key, Private(confidential, copy file.text.bytes))
    state.secrets.put(key, Private(confidential, file.saved.map(secret => copy secret.bytes)))
  }

  if not given.is_empty() {
    state.stand_ins.put(("t", 0), Private<List<Entry>>(confidential, given))
  }

  state
}

test "an old JSON log's secrets are hidden throughout its ticket, and old stand-ins stay" {
  log = `{"log":"DB_PASSWORD=[REDACTED]\n","more":"config:\ntoken=Zq81kfw2"}`
  files = [
    StoredFile { text: log, saved: [`[REDACTED]\n`] },
    StoredFile { text: "pin=123456", saved: ["123456"] },
  ]
  given = [`[REDACTED]\n`, "123456"].map(value => Entry { value: copy value.bytes, kind: :secret })

  var ticket = load_ticket(state_with(files, given), "t")
  expect ticket.copy_of(`[REDACTED] Zq81kfw2 123456`) == "[SECRET-3] [SECRET-4] [SECRET-2]"
  expect ticket.copy_of(log)
    == `{"log":"DB_PASSWORD=[SECRET-3]\n","more":"config:\ntoken=[SECRET-4]"}`
  expect ticket.copy_of(`password=[REDACTED]\n`) == "password=[SECRET-1]"
}

test "an old JSON log gets the copy that a new one gets, whatever secrets were saved for it" (
  mix: List<Fragment>,
  style: u16,
  frame: Frame,
) {
  lines = "\n" + join_fragments(mix)
  log = frame.around(lines, style)
  var state = state_with([StoredFile { text: log, saved: ["two words"] }])
  for term in ["Müller", "nina"] { state.terms.put(term, Private<Term>(confidential, term)) }

  var old_ticket = load_ticket(state, "t"), new_ticket = ticket_with(log)
  for file in [log, lines] { expect old_ticket.copy_of(file) == new_ticket.copy_of(file) }
}

test "a secret that other scanners missed is followed, though its file was stored then" {
  text = each(`{"log":"requirepass hunter2=\n"}`, "a;pwd= hunter2=;b", "pwd=hunter2=")
  scanned_by = each(scanners_unknown, secrets_not_saved, detect.version - 1, detect.version + 1)
  var ticket = load_ticket(state_with([StoredFile { text, scanned_by }]), "t")
  expect ticket.copy_of("tried hunter2=") == "tried [SECRET-1]"
}

// The saved secret isn't in the file, so it's followed only if the file isn't scanned again.
fn is_scanned_again(scanned_by: Int) -> Bool {
  file = StoredFile { text: "nothing", scanned_by, saved: ["[REDACTED]"] }
  var ticket = load_ticket(state_with([file]), "t")
  ticket.copy_of("tried [REDACTED]") != "tried [SECRET-1]"
}

test "a file is scanned again just if other scanners stored it" {
  version = each(before_showing_values, before_spaced_calls, detect.version)
  expect is_scanned_again(version) == (version != detect.version)
}

// Once the scanners find other secrets, this number belongs in the test above.
test "a file that was stored before the scanners were tidied isn't scanned again" {
  before_tidy = 1803068261
  expect not is_scanned_again(before_tidy)
}

test "a MySQL password is followed from a file that was stored before those were found" {
  files = ["DSN=app:[REDACTED]@tcp(db:3306)/shop", "tried [REDACTED]"]
  state = state_with(files.map(text => StoredFile { text, scanned_by: before_mysql_addresses }))
  var ticket = load_ticket(state, "t")
  expect files.map(file => ticket.copy_of(file))
    == ["DSN=app:[SECRET-1]@tcp(db:3306)/shop", "tried [SECRET-1]"]
}

test "a password that the last release missed gets a stand-in after those that it gave out" {
  files = ["define( 'DB_PASSWORD', '[REDACTED]' );", "10.0.0.1 tried [REDACTED]"]
  state = state_with(files.map(text => StoredFile { text, scanned_by: before_spaced_calls }), [
    Entry { value: copy "10.0.0.1".bytes, kind: :ip },
  ])
  var ticket = load_ticket(state, "t")
  expect files.map(file => ticket.copy_of(file))
    == ["define( 'DB_PASSWORD', '[SECRET-2]' );", "[IP-1] tried [SECRET-2]"]
}

test "an old file's name has its secrets followed, even if the file isn't text" {
  file = StoredFile { text: each("text", "\u{0}"), name: `["a\ntoken=[REDACTED]"]` }
  var ticket = load_ticket(state_with([file]), "t")
  expect ticket.copy_of("tried [REDACTED]") == "tried [SECRET-1]"
}

// Removed files

test "a removed file's secrets are followed as before, whichever scanners it was stored under" {
  file = StoredFile { text: `{"log":"requirepass hunter2=\n"}`, name: "pin=123456" }
  stored = each(
    StoredFile { ..file, scanned_by: detect.version, saved: ["hunter2=", "123456"] },
    StoredFile { ..file, saved: ["mistaken", "hunter"] },
  )
  var state = state_with([stored])
  state.remove_file(first_file, last_scan(state, first_file))
  expect not state.originals.has(first_file)
  var ticket = load_ticket(state, "t"), other = load_ticket(state, "t1")
  expect ticket.copy_of("mistaken hunter2= 123456") == "mistaken [SECRET-1] [SECRET-2]"
  expect other.copy_of("mistaken hunter2= 123456") == "mistaken hunter2= 123456"
}

test "removing any file changes no other's copy" (
  mix: List<Fragment>,
  style: u16,
  frame: Frame,
  is_current: Bool,
) {
  lines = "\n" + join_fragments(mix)
  log = frame.around(lines, style)
  stored = if is_current {
    saved = detect.secrets_to_follow(log).map(secret => secret.utf8_lossy())
    StoredFile { text: log, scanned_by: detect.version, saved }
  } else {
    StoredFile { text: log, saved: ["two words"] }
  }

  var state = state_with([stored])
  var before = load_ticket(state, "t")
  state.remove_file(first_file, last_scan(state, first_file))
  var after = load_ticket(state, "t")
  for file in [log, lines, fragments.join(" ")] {
    expect after.copy_of(file) == before.copy_of(file)
  }
}
