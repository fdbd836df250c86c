// Makes agents' copies. A copy is scrubbed afresh for each request and never stored, so none can be
// out of date. Only its stand-ins are saved, which makes the first request for a value a write.
import error
import server/http { Request, SignedIn }
import server/saved_state
import ./access { File }
import ./batches
import ./scrubber { Scrubber }
import ./stand_ins { Entry }
import ./state { confidential, database, State }

pub fn file(request: Request, caller: SignedIn<Text>, ticket: Str, id: Str) -> File {
  scrubbed(request, caller, ticket, (state, scrubber) => {
    attachment = error.found(state.attachments.get((ticket, id)))
    original = state.originals.get((ticket, id)) else panic("an attachment has its original")
    File { name: scrubber.name(attachment.name), bytes: scrubber.file(original) }
  })
}

// Runs `make` with the ticket's Scrubber, and returns its result once the new stand-ins are saved.
pub fn scrubbed<T: Copy + Owned>(
  request: Request,
  caller: SignedIn<Text>,
  ticket: Str,
  make: fn(State, edit Scrubber) -> T fails error.Error,
) -> T {
  // Nothing is returned until the batch that was made along with it has been saved.
  claim if succeeds {
    last saved_state.Database<State>.read<(T, Size, List<Entry>)>(_, _, _) returned (
      made,
      count,
      batch,
    )
      and identical(result, made)
      and (batch.is_empty() or last save(_, ticket, count, batch) returned true)
  }

  viewer = access.permit(caller, :read_copy)
  loop {
    (made, count, batch) = database.read(request, state => {
      _ = access.ticket(state, viewer, ticket)
      var ticket_scrubber = Scrubber.load(state, ticket)
      value = make(state, edit ticket_scrubber)
      (value, ticket_scrubber.saved_batches, ticket_scrubber.unsaved)
    })

    if batch.is_empty() or save(caller, ticket, count, batch) { return made }
  }
}

fn save(caller: SignedIn<Text>, ticket: Str, count: Size, batch: List<Entry>) -> Bool {
  database.change(caller, (state, _) => batches.try_save(edit state, ticket, count, batch))
}
