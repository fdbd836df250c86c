// The routes for the officer's terms, which are hidden in every ticket.
import error
import json { Json }
import unicode
import server/http { Created, Reply, Request, Response, SignedIn }
import server/private_rows { Private }
import server/verbs { Verbs }
import ./access { Viewer }
import ./paging { Wanted }
import ./state { confidential, database, Term }

pub fn add_routes(edit router: http.Router<Text>) {
  router.read("GET /terms", list)
  router.with(http.Options { sensitive: true }, group => group.write("POST /terms", add))
  router.write("DELETE /terms/:id", remove)
}

data TermView is Json { id: Text, term: Text }

fn view(officer: Viewer, id: Str, stored: Private<Term>) -> TermView {
  TermView {
    id,
    term: access.reveal_row(officer, stored) else panic("an officer may read any row"),
  }
}

data TermPage is Json { terms: List<TermView>, next: Text? }

fn list(caller: SignedIn<Text>, request: Request, wanted: Wanted) -> TermPage {
  officer = access.permit(caller, :manage_terms)
  database.read(request, state => {
    page =
      state.terms.all().page(wanted.from, wanted.limit, (id, stored) => view(officer, id, stored))
    TermPage { terms: page.items, next: page.next }
  })
}

data NewTerm is Json { term: Text }

// Adding a term that's already listed changes nothing, and gets 200.
fn add(caller: SignedIn<Text>, request: Request, new: NewTerm) -> Response {
  _ = access.permit(caller, :manage_terms)

  // A space that was pasted with a term would stop it being found at the end of a line.
  term = error.check_field("term", Term.of(unicode.trim(new.term)), "must have 2 to 500 bytes")
  database.write(request, caller, (state, tx) => {
    officer = access.permit_change(tx, :manage_terms)
    stored = Private<Term>(confidential, term)
    for row in state.terms.all() {
      if row.value() == stored { return http.json_of(200, view(officer, row.key(), stored)) }
    }

    id = tx.new_id()
    state.terms.insert(id, stored)
    Created(view(officer, id, stored)).respond()
  })
}

fn remove(caller: SignedIn<Text>, request: Request, id: Str) -> Response {
  _ = access.permit(caller, :manage_terms)
  database.write(request, caller, (state, tx) => {
    _ = access.permit_change(tx, :manage_terms)
    if not state.terms.has(id) { fail error.not_found() }
    state.terms.remove(id)
    http.empty(204)
  })
}
