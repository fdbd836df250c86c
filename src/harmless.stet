// The routes for the officer's harmless addresses, which show in every ticket.
import error
import json { Json }
import logging
import server/http { Created, Later, Reply, Request, Response, SignedIn }
import server/private_rows { Private }
import server/verbs { Verbs }
import ./access { Viewer }
import ./detect
import ./paging { Wanted }
import ./state { confidential, database }

pub fn add_routes(edit router: http.Router<Text>) {
  router.read("GET /harmless", list)
  router.with(http.Options { sensitive: true }, group => group.write("POST /harmless", add))
  router.write("DELETE /harmless/:id", remove)
}

data AddressView is Json { id: Text, address: Text }

fn view(officer: Viewer, id: Str, stored: Private<Text>) -> AddressView {
  AddressView {
    id,
    address: access.reveal_row(officer, stored) else panic("an officer may read any row"),
  }
}

data AddressPage is Json { addresses: List<AddressView>, next: Text? }

fn list(caller: SignedIn<Text>, request: Request, query: Later<Wanted>) -> AddressPage {
  officer = access.permit(caller, :show_value)
  wanted = query.read()
  database.read(request, state => {
    page = state.harmless.all()
      .page(wanted.from, wanted.limit, (id, stored) => view(officer, id, stored))
    AddressPage { addresses: page.items, next: page.next }
  })
}

data NewAddress is Json { address: Text }

// Adding an address that's already listed changes nothing, and gets 200.
fn add(caller: SignedIn<Text>, request: Request, body: Later<NewAddress>) -> Response {
  _ = access.permit(caller, :show_value)
  address = error.check_field(
    "address",
    as_address(body.read().address),
    "must be one email, IP or MAC address",
  )

  response = database.write(request, caller, (state, tx) => {
    officer = access.permit_change(tx, :show_value)
    stored = Private<Text>(confidential, address)
    for row in state.harmless.all() {
      if row.value() == stored { return http.json_of(200, view(officer, row.key(), stored)) }
    }

    id = tx.new_id()
    state.harmless.insert(id, stored)
    Created(view(officer, id, stored)).respond()
  })

  if response.status == 201 { log("harmless address added", caller, id_in(response)) }
  response
}

fn id_in(response: Response) -> Text {
  body = response.bytes()?.utf8() else panic("a view is sent as text")
  json.try_decode<AddressView>(body)?.id else panic("it was made from a view")
}

fn as_address(text: Str) -> Text? {
  is_whole = detect.find(text)
    .any(span => span.kind.is_address() and span.start == 0 and span.end == text.size)
  if is_whole { Text(text) } else { none }
}

fn remove(caller: SignedIn<Text>, request: Request, id: Str) -> Response {
  _ = access.permit(caller, :show_value)
  response = database.write(request, caller, (state, tx) => {
    _ = access.permit_change(tx, :show_value)
    if not state.harmless.has(id) { fail error.not_found() }
    state.harmless.remove(id)
    http.empty(204)
  })

  if not response.is_repeat { log("harmless address removed", caller, id) }
  response
}

fn log(message: LogLine, officer: SignedIn<Text>, id: Str) {
  logging.info(message, [("officer", "{officer.id}"), ("address_id", "{id}")])
}
