// The routes by which an officer looks up a stand-in's value, and lets it show in its ticket.
import error
import json { Json }
import logging
import server/http { Created, Reply, Request, Response, SignedIn }
import server/verbs { Verbs }
import ./access
import ./detect { Known }
import ./scan/lexicon { Lexicon }
import ./scrubber
import ./shown
import ./stand_ins { StandIn }
import ./state { database, Release, State }
import ./tickets

pub fn add_routes(edit router: http.Router<Text>) {
  router.with(tickets.whole_ticket, group => {
    group.read("GET /tickets/:id/stand-ins/:name", look_up)
    group.write("PUT /tickets/:id/releases/:name", release)
  })

  router.write("DELETE /tickets/:id/releases/:name", withdraw)
  router.read("GET /tickets/:id/releases", list)
}

data ValueView is Json { stand_in: Text, value: Text, released: Bool }

fn look_up(caller: SignedIn<Text>, request: Request, id: Str, name: Str) -> ValueView {
  officer = access.permit(caller, :look_up_value)
  stand_in = error.found(StandIn.from_name(name))
  found = database.read(request, state => ValueView {
    stand_in: name,
    value: as_text(access.value_of(state, officer, id, stand_in)),
    released: release_of(state, id, stand_in) is not none,
  })

  log("value looked up", caller, id, stand_in)
  found
}

data ReleaseView is Json { stand_in: Text, by: Text, at: Moment }

fn view(row: Release) -> ReleaseView {
  ReleaseView { stand_in: row.stand_in.name(), by: row.by, at: row.at }
}

// Releasing a value that's already released changes nothing, and gets 200.
fn release(caller: SignedIn<Text>, request: Request, id: Str, name: Str) -> Response {
  officer = access.permit(caller, :show_value)
  stand_in = error.found(StandIn.from_name(name))

  // This may take seconds, so it's not in the change. A stand-in lasts as long as its ticket, and a
  // term that's listed meanwhile wins in each copy, as any later one does.
  has_term = database.read(request, state => {
    value = as_text(access.value_of(state, officer, id, stand_in))
    terms = scrubber.listed_terms(state, row => {
      Text(access.reveal_row(officer, row) else panic("an officer may read any row"))
    })

    shown.has_term(value, Known { secrets: Lexicon([]), terms })
  })

  response = database.write(request, caller, (state, tx) => {
    _ = access.ticket(state, access.permit_change(tx, :show_value), id)
    if state.releases.get((id, stand_in.number)) is some(earlier) {
      return http.json_of(200, view(earlier))
    }

    if has_term {
      fail error.conflict("the value has a listed term in it", code: "has_term")
    }

    by = tx.members.get(tx.user_id)?.name else panic("a change's author has an account")
    row = Release { stand_in, by, at: tx.now, order: tx.new_id() }
    state.releases.insert((id, stand_in.number), row)
    Created(view(row)).respond()
  })

  if response.status == 201 and not response.is_repeat {
    log("value released", caller, id, stand_in)
  }

  response
}

fn withdraw(caller: SignedIn<Text>, request: Request, id: Str, name: Str) -> Response {
  _ = access.permit(caller, :show_value)
  stand_in = error.found(StandIn.from_name(name))
  response = database.write(request, caller, (state, tx) => {
    _ = access.ticket(state, access.permit_change(tx, :show_value), id)
    _ = error.found(release_of(state, id, stand_in))
    state.releases.remove((id, stand_in.number))
    http.empty(204)
  })

  if not response.is_repeat { log("release withdrawn", caller, id, stand_in) }
  response
}

data ReleaseList is Json { releases: List<ReleaseView> }

// Lists the oldest first.
fn list(caller: SignedIn<Text>, request: Request, id: Str) -> ReleaseList {
  viewer = access.viewer_for(caller)
  database.read(request, state => {
    _ = access.ticket(state, viewer, id)
    rows = state.releases.all().under(id).values()
    ReleaseList { releases: rows.sorted_by(row => row.order[..]).map(row => view(row)) }
  })
}

fn release_of(state: State, ticket: Str, stand_in: StandIn) -> Release? {
  row = try state.releases.get((ticket, stand_in.number))
  if row.stand_in == stand_in { row } else { none }
}

fn as_text(take value: List<u8>) -> Text {
  value.into_text() else panic("a value is made of whole characters")
}

fn log(message: LogLine, officer: SignedIn<Text>, ticket: Str, stand_in: StandIn) {
  logging.info(message, [
    ("officer", "{officer.id}"),
    ("ticket", "{ticket}"),
    ("stand_in", "{stand_in.name()}"),
  ])
}
