// These tests break each rule in `State.rules` on purpose. The routes never do, so nothing else
// would notice if a rule were weakened or removed.

// Returns whether the rules let `user` make this edit, starting from a State in which Eve has the
// ticket "t", with the file "f", one batch of stand-ins and one release. She has removed the empty
// file "r" from it. Olga is an officer.
fn is_allowed(user: Str, make_edit: fn(edit State)) -> Bool {
  var before = State {}
  open(edit before, "t", "eve")
  attach(edit before, ("t", "f"), 1)
  attach(edit before, ("t", "r"), 0)
  remove(edit before, ("t", "r"))
  before.stand_ins.put(("t", 0), batch("a"))
  release(edit before, "t", 1)
  var after = copy before
  var tx = saved_state.fake_tx(user, Moment.epoch(), role: if user == "olga" { 2 } else { 0 })
  make_edit(edit after)
  saved_state.run_rules(before, after, edit tx)
  tx.broken_rule is none
}

fn open(edit state: State, id: Str, owner: Str) {
  state.tickets.put(id, Ticket { owner, opened_at: Moment.epoch() })
}

fn attach(edit state: State, key: FileKey, size: Size) {
  name = Private<Text>("eve", "app.log")
  state.attachments.put(key, Attachment { name, size, is_text: true, attached_at: Moment.epoch() })
  state.originals.put(key, Private(confidential, List<u8>()))
  state.secrets.put(key, Private(confidential, List<List<u8>>()))
}

fn remove(edit state: State, key: FileKey) {
  state.remove_file(key, Private(confidential, PackedSecrets([]))) catch _ {
    panic("the file was attached")
  }
}

fn batch(value: Str) -> Private<List<Entry>> {
  Private<List<Entry>>(confidential, [Entry { value: copy value.bytes, kind: :term }])
}

fn release(edit state: State, ticket: Str, number: Size, by: Str = "olga") {
  stand_in = StandIn { kind: :ip, number }
  state.releases.put((ticket, number), Release { stand_in, by, at: Moment.epoch(), order: "a" })
}

test "a ticket stays its opener's, and is deleted whole by them or an officer" {
  expect is_allowed(each("eve", "olga"), state => state.remove_ticket("t"))
  expect not is_allowed("ed", state => state.remove_ticket("t"))
  expect not is_allowed("ed", state => open(edit state, "t", "ed"))
  expect not is_allowed("ed", state => open(edit state, "u", "eve"))
  expect not is_allowed("eve", state => state.tickets.remove("t"))
}

test "no table keeps a row of a deleted ticket" {
  left = each(0..6)
  expect not is_allowed("eve", state => {
    state.tickets.remove("t")
    if left != 0 { state.attachments.remove(("t", "f")) }
    if left != 1 { state.originals.remove(("t", "f")) }
    if left != 2 { _ = state.secrets.remove_range(:under("t")) }
    if left != 3 { state.stand_ins.remove(("t", 0)) }
    if left != 4 { state.releases.remove(("t", 1)) }
    if left != 5 { state.removed_files.remove(("t", "r")) }
  })
}

test "a new file comes with its original and its secrets, and all but its name is confidential" {
  key: FileKey = ("t", "g")
  fault = each(0..5)
  expect not is_allowed("eve", state => {
    attach(edit state, key, 1)
    match fault {
      0 => state.originals.remove(key)
      1 => state.secrets.remove(key)
      2 => state.originals.put(key, Private("eve", List<u8>()))
      3 => state.secrets.put(key, Private("eve", List<List<u8>>()))
      else => _ = state.attachments.update(key, file => file.name = Private<Text>("ed", "app.log"))
    }
  })
}

test "only the owner attaches a file, and nobody changes it" {
  expect is_allowed("eve", state => attach(edit state, ("t", "g"), 1))
  expect not is_allowed("olga", state => attach(edit state, ("t", "g"), 1))
  expect not is_allowed("eve", state => attach(edit state, ("t", "f"), 2))
  expect not is_allowed("eve", state => state.attachments.remove(("t", "f")))
  expect not is_allowed("eve", state => state.originals.remove(("t", "f")))
  expect not is_allowed("eve", state => state.secrets.remove(("t", "f")))
  expect not is_allowed(
    "eve",
    state => state.originals.put(("t", "f"), Private<List<u8>>(confidential, [1])),
  )
  expect not is_allowed(
    "eve",
    state => state.originals.put(("t", "g"), Private<List<u8>>("eve", [])),
  )
}

test "only the owner or an officer removes a file" {
  user = each("eve", "olga", "ed", "abe")
  expect is_allowed(user, state => remove(edit state, ("t", "f"))) == (user is "eve" | "olga")
}

test "a removed file's name and original go, and its secrets and its size stay" {
  key: FileKey = ("t", "f")
  fault = each(0..8)
  expect not is_allowed("eve", state => {
    before = copy state
    remove(edit state, key)
    match fault {
      0 => state.attachments = before.attachments
      1 => state.originals = before.originals
      2 => state.secrets.remove(key)
      3 => state.removed_files.remove(key)
      4 => _ = state.removed_files.update(key, file => file.size = 0)
      5 => _ = state.removed_files.update(key, file => file.owner = "ed")
      6 => _ = state.removed_files.update(key, file => file.last_scan = none)
      else => _ =
        state.removed_files.update(key, file => file.last_scan = Private("eve", PackedSecrets([])))
    }
  })
}

test "a removed file doesn't come back, or stop counting" {
  key: FileKey = ("t", "r")
  expect not is_allowed("eve", state => attach(edit state, key, 0))
  expect not is_allowed(each("eve", "olga"), state => state.removed_files.remove(key))
  expect not is_allowed("eve", state => _ = state.removed_files.update(key, file => file.size = 1))
}

test "stand-ins are only added at the end" {
  expect is_allowed("abe", state => state.stand_ins.put(("t", 1), batch("b")))
  expect not is_allowed("abe", state => state.stand_ins.put(("t", each(0, 2)), batch("b")))
  expect not is_allowed("abe", state => state.stand_ins.put(("u", 0), batch("b")))
  expect not is_allowed(
    "abe",
    state => state.stand_ins.put(("t", 1), Private("abe", List<Entry>())),
  )
  expect not is_allowed("olga", state => state.stand_ins.remove(("t", 0)))
}

fn add_terms(edit state: State, count: Int) {
  for i in 0..count {
    state.terms.put("{i}", Private<Term>(confidential, "falcon"))
  }
}

test "only an officer adds terms, up to 10,000" {
  expect not is_allowed("eve", state => add_terms(edit state, 1))
  expect not is_allowed("olga", state => state.terms.put("a", Private<Term>("olga", "falcon")))
  expect is_allowed("olga", state => add_terms(edit state, 10_000))
  expect not is_allowed("olga", state => add_terms(edit state, 10_001))
}

fn add_harmless(edit state: State, count: Int, owner: Str = confidential) {
  for i in 0..count { state.harmless.put("{i}", Private<Text>(owner, "::1")) }
}

test "only an officer adds harmless addresses, up to 10,000" {
  expect not is_allowed("eve", state => add_harmless(edit state, 1))
  expect not is_allowed("olga", state => add_harmless(edit state, 1, owner: "olga"))
  expect is_allowed("olga", state => add_harmless(edit state, 10_000))
  expect not is_allowed("olga", state => add_harmless(edit state, 10_001))
}

test "only an officer makes or withdraws a release, and a ticket has up to 1,000" {
  user = each("eve", "olga")
  expect is_allowed(user, state => release(edit state, "t", 2)) == (user == "olga")
  expect is_allowed(user, state => state.releases.remove(("t", 1))) == (user == "olga")
  expect not is_allowed(user, state => release(edit state, "t", 1, by: "omar"))
  expect not is_allowed(user, state => release(edit state, "u", 1))
  expect is_allowed("olga", state => for n in 2..=1000 { release(edit state, "t", n) })
  expect not is_allowed("olga", state => for n in 2..=1001 { release(edit state, "t", n) })
}

fn fill_tickets(edit state: State, count: Int, size: Size) {
  for i in 0..count {
    open(edit state, "{i}", "eve")
    attach(edit state, ("{i}", "f"), size)
  }
}

test "a ticket holds 32 MiB, and an employee has 1 GiB and 10,000 tickets" {
  expect is_allowed("eve", state => attach(edit state, ("t", "g"), (32 << 20) - 1))
  expect not is_allowed("eve", state => attach(edit state, ("t", "g"), 32 << 20))
  expect is_allowed("eve", state => fill_tickets(edit state, 32, (32 << 20) - 1))
  expect not is_allowed("eve", state => fill_tickets(edit state, 32, 32 << 20))
  expect is_allowed("eve", state => for i in 1..10_000 { open(edit state, "{i}", "eve") })
  expect not is_allowed("eve", state => for i in 1..10_001 { open(edit state, "{i}", "eve") })
}

test "a removed file counts toward the limits until its ticket is deleted" {
  var before = State {}
  fill_tickets(edit before, 32, 32 << 20)
  open(edit before, "t", "eve")
  for i in 0..32 { remove(edit before, ("{i}", "f")) }
  is_deleted = each(false, true)
  if is_deleted { before.remove_ticket("0") }

  ticket = each("t", "1")
  var after = copy before, tx = saved_state.fake_tx("eve", Moment.epoch())
  attach(edit after, (ticket, "g"), 1)
  saved_state.run_rules(before, after, edit tx)
  expect (tx.broken_rule is none) == (is_deleted and ticket == "t")
}
