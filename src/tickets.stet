// The routes for tickets. A ticket groups the files that share their stand-ins.
import json { Json }
import server/http { Created, Reply, Request, Response, SignedIn }
import server/verbs { Verbs }
import ./state { database, Ticket }

pub fn add_routes(edit router: http.Router<Text>) { router.write("POST /tickets", open) }

data TicketView is Json { id: Text, owner: Text, opened_at: Moment }

fn view(id: Str, ticket: Ticket) -> TicketView {
  TicketView { id, owner: ticket.owner, opened_at: ticket.opened_at }
}

fn open(caller: SignedIn<Text>, request: Request) -> Response {
  database.write(request, caller, (state, tx) => {
    id = tx.new_id()
    ticket = Ticket { owner: tx.user_id, opened_at: tx.now }
    state.tickets.insert(id, ticket)
    Created(view(id, ticket)).respond()
  })
}
