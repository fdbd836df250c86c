import ./spans { Span }
import ./state { Ticket }

fn with_tickets(ids: [Str]) -> State {
  var state = State {}
  for id in ids {
    state.tickets.put(id, Ticket { owner: "eve", opened_at: Moment.epoch() })
  }

  state
}

// Scrubs a text that's all one value, as a request does, and returns its stand-in.
fn request(edit state: State, ticket: Str, value: Str) -> Text {
  var loaded = load(state, ticket)
  found = [Span { start: 0, end: value.size, kind: :term }]
  scrubbed = loaded.stand_ins.scrub(value, found, found)
  if not scrubbed.added.is_empty() {
    expect try_save(edit state, ticket, loaded.batch_count, scrubbed.added)
  }

  scrubbed.bytes.utf8_lossy()
}

test "many batches load in order, and apart from those of a ticket with a similar id" {
  var state = with_tickets(["t", "t1"])
  for _ in 0..2 {
    for n in 1..=300 {
      expect request(edit state, "t", "{n}") == "[TERM-{n}]"
      expect request(edit state, "t1", "{301 - n}") == "[TERM-{n}]"
    }
  }
}

test "a batch isn't saved if another has taken its numbers, or its ticket has gone" {
  var state = with_tickets(["t"])
  expect request(edit state, "t", "first") == "[TERM-1]"
  late = [Entry { value: copy "late".bytes, kind: :term }]
  expect not try_save(edit state, "t", 0, late)
  expect try_save(edit state, "u", 0, late) fails error.Error { status: 404, .. }
  expect request(edit state, "t", "next") == "[TERM-2]"
}
