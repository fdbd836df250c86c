// Makes agents' copies. A copy is scrubbed afresh for each request and never stored, so none can be
// out of date. Only its stand-ins are saved, which makes the first request for a value a write.
import error
import server/http { Request, SignedIn }
import server/private_rows { Private }
import ./access { File }
import ./scrubber { Scrubber }
import ./stand_ins { Entry }
import ./state { confidential, database, State }

pub fn file(request: Request, caller: SignedIn<Text>, ticket: Str, id: Str) -> File {
  scrubbed(request, caller, ticket, (state, scrubber) => {
    attachment = error.found(state.attachments.get((ticket, id)))
    original = state.originals.get((ticket, id)) else panic("an attachment has its original")
    File { name: scrubber.name(attachment.name), bytes: scrubber.file(original) }
  })
}

// Runs `make` with the ticket's Scrubber, and returns its result once the new stand-ins are saved.
pub fn scrubbed<T: Copy + Owned>(
  request: Request,
  caller: SignedIn<Text>,
  ticket: Str,
  make: fn(State, edit Scrubber) -> T fails error.Error,
) -> T {
  viewer = access.permit(caller, :read_copy)
  loop {
    (made, number, batch) = database.read(request, state => {
      _ = access.ticket(state, viewer, ticket)
      var ticket_scrubber = Scrubber.load(state, ticket)
      value = make(state, edit ticket_scrubber)
      (value, ticket_scrubber.saved_batches, ticket_scrubber.unsaved)
    })

    if batch.is_empty() or try_save(caller, ticket, number, batch) { return made }
  }
}

// Returns false if another request has saved a batch meanwhile. That one has taken the same
// numbers, so the work has to be done again.
fn try_save(caller: SignedIn<Text>, ticket: Str, number: Size, batch: List<Entry>) -> Bool {
  database.change(caller, (state, _) => {
    if not state.tickets.has(ticket) { fail error.not_found() }
    if state.stand_ins.count_under(ticket) != number { return false }
    state.stand_ins.insert((ticket, number), Private(confidential, copy batch))
    true
  })
}
