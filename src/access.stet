// Who may do what. Handlers ask these functions, and don't test the caller themselves.
import error
import json { Json }
import server/http
import ./state { State, Ticket }

// `rank` is the number that server/members saves for the role.
pub table Role | rank: Int {
  employee     | 0
  agent        | 1
  officer      | 2
}

pub Role is Json

pub fn role_of(rank: Int) -> Role {
  Role.all.first_where(role => role.rank == rank) else panic("only a Role's rank is ever saved")
}

pub type Action = open_ticket | see_any_ticket | manage_people

table may(role: Role, action: Action) -> Bool {
  :employee | :open_ticket                      => true
  :agent    | :see_any_ticket                   => true
  :officer  | :see_any_ticket or :manage_people => true
  _         | _                                 => false
}

// Who is asking.
pub check Viewer { pub readonly id: Text, pub readonly role: Role }

// Fails with 403 unless the caller's role allows `action`.
pub fn permit(caller: http.SignedIn<Text>, action: Action) -> Viewer {
  viewer = viewer_for(caller)
  if not viewer.may(action) {
    fail error.forbidden("your role doesn't allow that", code: "not_allowed")
  }

  viewer
}

pub fn viewer_for(caller: http.SignedIn<Text>) -> Viewer {
  claim result.id == caller.id and result.role.rank == caller.role

  Viewer { id: caller.id, role: role_of(caller.role) }
}

pub fn Viewer.may(self, action: Action) -> Bool { may(@role, action) }

// Another employee's ticket gets 404, as if it didn't exist.
pub fn ticket(state: State, viewer: Viewer, id: Str) -> Ticket {
  claim if succeeds and viewer.role is :employee { result.owner == viewer.id }

  found = error.found(state.tickets.get(id))
  if found.owner != viewer.id and not viewer.may(:see_any_ticket) { fail error.not_found() }
  found
}
