// The routes by which an officer looks up a stand-in's value.
import error
import json { Json }
import logging
import server/http { Request, SignedIn }
import server/verbs { Verbs }
import ./access
import ./stand_ins { StandIn }
import ./state { database }
import ./tickets

pub fn add_routes(edit router: http.Router<Text>) {
  router.with(tickets.whole_ticket, group => {
    group.read("GET /tickets/:id/stand-ins/:name", look_up)
  })
}

data ValueView is Json { stand_in: Text, value: Text }

fn look_up(caller: SignedIn<Text>, request: Request, id: Str, name: Str) -> ValueView {
  officer = access.permit(caller, :look_up_value)
  stand_in = error.found(StandIn.from_name(name))
  found = database.read(request, state => ValueView {
    stand_in: name,
    value: as_text(access.value_of(state, officer, id, stand_in)),
  })

  log("value looked up", caller, id, stand_in)
  found
}

fn as_text(take value: List<u8>) -> Text {
  value.into_text() else panic("a value is made of whole characters")
}

fn log(message: LogLine, officer: SignedIn<Text>, ticket: Str, stand_in: StandIn) {
  logging.info(message, [
    ("officer", "{officer.id}"),
    ("ticket", "{ticket}"),
    ("stand_in", "{stand_in.name()}"),
  ])
}
