// The routes for tickets. A ticket groups the files that share their stand-ins.
import json { Json }
import server/http { Created, Reply, Request, Response, SignedIn }
import server/verbs { Verbs }
import ./access
import ./paging { Wanted }
import ./state { database, Ticket }

// For the routes that read or remove all of a ticket's rows. Most requests take little time or
// memory, but the limits have to fit a full ticket with a different value in every few bytes.
// A request gets 40 times `cpu` in all.
pub const whole_ticket = http.Options { memory: 2 << 30, cpu: 1s, time_limit: 120s }

pub fn add_routes(edit router: http.Router<Text>) {
  router.write("POST /tickets", open)
  router.read("GET /tickets", list)
  router.read("GET /tickets/:id", show)
  router.with(whole_ticket, group => group.write("DELETE /tickets/:id", delete))
}

data TicketView is Json { id: Text, owner: Text, opened_at: Moment }

fn view(id: Str, ticket: Ticket) -> TicketView {
  TicketView { id, owner: ticket.owner, opened_at: ticket.opened_at }
}

fn open(caller: SignedIn<Text>, request: Request) -> Response {
  _ = access.permit(caller, :open_ticket)
  database.write(request, caller, (state, tx) => {
    id = tx.new_id()
    ticket = Ticket { owner: tx.user_id, opened_at: tx.now }
    state.tickets.insert(id, ticket)
    Created(view(id, ticket)).respond()
  })
}

data TicketPage is Json { tickets: List<TicketView>, next: Text? }

// Lists the newest first.
fn list(caller: SignedIn<Text>, request: Request, wanted: Wanted) -> TicketPage {
  viewer = access.viewer_for(caller)
  database.read(request, state => {
    page = if viewer.may(:see_any_ticket) {
      state.tickets.all().reversed().page(wanted.from, wanted.limit, (id, row) => view(id, row))
    } else {
      own = state.tickets.all_with_key(it => it.owner, viewer.id)
      own.reversed().page(wanted.from, wanted.limit, (id, row) => view(id, row))
    }

    TicketPage { tickets: page.items, next: page.next }
  })
}

fn show(caller: SignedIn<Text>, request: Request, id: Str) -> TicketView {
  viewer = access.viewer_for(caller)
  database.read(request, state => view(id, access.ticket(state, viewer, id)))
}

fn delete(caller: SignedIn<Text>, request: Request, id: Str) -> Response {
  _ = access.permit(caller, :delete_ticket)
  database.write(request, caller, (state, tx) => {
    _ = access.ticket(state, access.permit_change(tx, :delete_ticket), id)
    state.remove_ticket(id)
    http.empty(204)
  })
}
