// Makes agents' copies. A copy is scrubbed afresh for each request and never stored, so none can be
// out of date. Only its stand-ins are saved, which makes the first request for a value a write.
import error
import server/http { Request, SignedIn }
import server/private_rows { Private }
import server/saved_state { Database }
import server/slots
import ./access { File, Viewer }
import ./batches
import ./packed_secrets { PackedSecrets }
import ./scrubber { Scrubber }
import ./stand_ins { Entry }
import ./state { database, FileKey, max_ticket_size, State }

const max_wait = 100s

pub fn file(request: Request, caller: SignedIn<Text>, ticket: Str, id: Str) -> File {
  scrubbed(
    request,
    caller,
    ticket,
    (state, scrubber) => scrub_file(state, edit scrubber, (ticket, id)),
  )
}

fn scrub_file(state: State, edit scrubber: Scrubber, key: FileKey) -> File {
  claim if succeeds {
    last Scrubber.file(_, row) returned bytes
      and state.originals.row(key) == row
      and bytes == result.bytes
  }

  claim if succeeds {
    last Scrubber.name(_, row) returned name
      and state.attachments.row(key)?.name == row
      and name == result.name
  }

  attachment = error.found(state.attachments.get(key))
  original = state.originals.get(key) else panic("an attachment has its original")
  File { name: scrubber.name(attachment.name), bytes: scrubber.file(original) }
}

// What was made after loading `count` batches of stand-ins, and the new batch that it needs.
data Draft<T> { made: T, count: Size, batch: List<Entry> }

// Runs `make` with the ticket's Scrubber, and returns its result once the new stand-ins are saved.
pub fn scrubbed<T: Copy + Owned>(
  request: Request,
  caller: SignedIn<Text>,
  ticket: Str,
  make: fn(State, edit Scrubber) -> T fails error.Error,
) -> T {
  // Nothing is returned until the batch that was made along with it has been saved.
  claim if succeeds {
    last Database<State>.read<Draft<T>>(_, _, _) returned draft
      and identical(result, draft.made)
      and (draft.batch.is_empty() or last save(_, ticket, draft.count, draft.batch) returned true)
  }

  // However many requests there are, none does its work twice.
  claim save.calls.size <= 1

  viewer = access.permit(caller, :read_copy)
  size = database.read(request, state => {
    _ = access.ticket(state, viewer, ticket)
    state.ticket_size(ticket)
  })

  in_turn(ticket, size, () => {
    draft = database.read(request, state => {
      _ = access.ticket(state, viewer, ticket)
      var ticket_scrubber = Scrubber.load(state, ticket)
      made = make(state, edit ticket_scrubber)
      Draft { made, count: ticket_scrubber.saved_batches, batch: ticket_scrubber.unsaved }
    })

    // The batch of an earlier request that timed out can still have been saved meanwhile.
    if not draft.batch.is_empty() and not save(caller, ticket, draft.count, draft.batch) {
      fail busy()
    }

    draft.made
  })
}

// Returns what later copies will need of a file that's about to be removed, if its saved secrets
// won't do. Only then does this wait for room.
pub fn last_scan(request: Request, viewer: Viewer, key: FileKey) -> Private<PackedSecrets>? {
  stored = try database.read(request, state => {
    _ = access.ticket(state, viewer, key.0)
    state.attachments.get(key)
  })

  if stored.has_current_secrets() { return none }
  with_room(stored.size, () => database.read(request, state => scrubber.last_scan(state, key)))
}

// A ticket's requests take turns, since each needs the stand-ins of the one before.
inline fn in_turn<T>(ticket: Str, size: Size, work: fn() -> T fails error.Error) -> T {
  slots.run_when_free("ticket {ticket}", () => 1, max_wait, () => with_room(size, work))
    else fail busy()
}

// A copy takes memory in proportion to its whole ticket, and a last scan to its file, so only two
// full tickets' worth is worked on at once.
inline fn with_room<T>(size: Size, work: fn() -> T fails error.Error) -> T {
  slots.run_when_free_by_size("copies", size, 2 * max_ticket_size, max_wait, work) else fail busy()
}

fn busy() -> error.Error { error.new(503, code: "busy") }

fn save(caller: SignedIn<Text>, ticket: Str, count: Size, batch: List<Entry>) -> Bool {
  claim before batches.try_save(_, its_ticket, its_count, its_batch) {
    its_ticket == ticket and its_count == count and its_batch == batch
  }

  claim if succeeds and result { batches.try_save returned true }

  database.change(caller, (state, _) => batches.try_save(edit state, ticket, count, batch))
}
