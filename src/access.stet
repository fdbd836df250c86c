// Who may do what. Handlers ask these functions, and don't test the caller themselves.
import error
import json { Json }
import server/http
import server/private_rows { Private }
import server/saved_state { Tx }
import ./batches
import ./stand_ins { StandIn }
import ./state { confidential, FileKey, State, Ticket }

// `rank` is the number that server/members saves for the role.
pub table Role | rank: Int {
  employee     | 0
  agent        | 1
  officer      | 2
}

pub Role is Json

pub fn role_of(rank: Int) -> Role {
  Role.all.first_where(role => role.rank == rank) else panic("only a Role's rank is ever saved")
}

pub type Action =
  | open_ticket
  | attach
  | remove_file
  | delete_ticket
  | see_any_ticket
  | read_copy
  | read_names
  | read_original
  | look_up_value
  | show_value
  | manage_terms
  | manage_people

// An agent mustn't attach a file: a list of guesses would come back with the stand-ins of those
// that were right.
table may(role: Role, action: Action) -> Bool {
  :employee | :open_ticket or :attach or :remove_file or :read_names or :delete_ticket => true
  :agent    | :see_any_ticket or :read_copy => true
  :officer  | :open_ticket or :attach       => false
  :officer  | _                             => true
  _         | _                             => false
}

claim not may(:agent, :attach) and not may(:agent, :open_ticket)
claim every role: Role { may(role, :remove_file) == (role is not :agent) }
claim every role: Role { may(role, :read_original) == (role is :officer) }
claim every role: Role { may(role, :look_up_value) == (role is :officer) }
claim every role: Role { may(role, :show_value) == (role is :officer) }

// Who is asking.
pub check Viewer { pub readonly id: Text, pub readonly role: Role }

// Fails with 403 unless the caller's role allows `action`.
pub fn permit(caller: http.SignedIn<Text>, action: Action) -> Viewer {
  viewer = viewer_for(caller)
  viewer.permit(action)
  viewer
}

// The same inside a change, for the person that `State.rules` will see as its author.
pub fn permit_change(tx: Tx, action: Action) -> Viewer {
  viewer = Viewer { id: tx.user_id, role: role_of(tx.role) }
  viewer.permit(action)
  viewer
}

fn Viewer.permit(self, action: Action) {
  if not @may(action) {
    fail error.forbidden("your role doesn't allow that", code: "not_allowed")
  }
}

pub fn viewer_for(caller: http.SignedIn<Text>) -> Viewer {
  claim result.id == caller.id and result.role.rank == caller.role

  Viewer { id: caller.id, role: role_of(caller.role) }
}

pub fn is_officer(tx: Tx) -> Bool { tx.role == Role.officer.rank }

pub fn Viewer.may(self, action: Action) -> Bool { may(@role, action) }

// Another employee's ticket gets 404, as if it didn't exist.
pub fn ticket(state: State, viewer: Viewer, id: Str) -> Ticket {
  claim if succeeds and viewer.role is :employee { result.owner == viewer.id }
  claim succeeds
    == (state.tickets.row(id) is some(row)
      and (row.owner == viewer.id or viewer.role is not :employee))
  claim if succeeds { state.tickets.row(id) == result }

  found = error.found(state.tickets.get(id))
  if found.owner != viewer.id and not viewer.may(:see_any_ticket) { fail error.not_found() }
  found
}

// Returns what's in a row for an officer, or for the employee whose own it is.
pub fn reveal_row<T: Copy>(viewer: Viewer, row: Private<T>) -> T? {
  claim (result is not none)
    == (viewer.role is :officer or (viewer.role is :employee and row.owner == viewer.id))

  owner = match viewer.role {
    :officer => row.owner
    :employee => viewer.id
    :agent => return none
  }

  copy try row.read(private_rows.read_as(owner))
}

pub data File { name: Text, bytes: List<u8> }

pub fn original(state: State, viewer: Viewer, key: FileKey) -> File {
  claim succeeds == (viewer.role is :officer and state.attachments.row(key) is not none)
  claim if succeeds {
    state.originals.row(key) is some(row)
      and row.read(private_rows.read_as(row.owner)) == result.bytes
  }

  viewer.permit(:read_original)
  attachment = error.found(state.attachments.get(key))
  stored = state.originals.get(key) else panic("an attachment is saved with its original")
  File {
    name: reveal_row(viewer, attachment.name) else panic("an officer may read any row"),
    bytes: reveal_row(viewer, stored) else panic("an officer may read any row"),
  }
}

// Returns the value that a ticket has given this stand-in to, as it's written.
pub fn value_of(state: State, viewer: Viewer, ticket_id: Str, stand_in: StandIn) -> List<u8> {
  claim succeeds
    == (viewer.role is :officer
      and batches.saved_entry(state, ticket_id, stand_in.number)?.kind == stand_in.kind)
  claim if succeeds {
    batches.saved_entry(state, ticket_id, stand_in.number)?.value == result
  }

  viewer.permit(:look_up_value)

  // The batches are read one at a time, since together they may have millions of entries.
  var earlier = 0
  for number in 0..state.stand_ins.count_under(ticket_id) {
    invariant earlier == batches.saved_entries(state, ticket_id, number).size
    invariant batches.saved_entries(state, ticket_id, number).get(stand_in.number - 1)?.kind
      != stand_in.kind

    row = state.stand_ins.get((ticket_id, number)) else panic("batches are numbered from 0")
    if row.owner != confidential { panic("stand-ins are confidential") }
    batch = reveal_row(viewer, row) else panic("an officer may read any row")
    if batch.get(stand_in.number - 1 - earlier) is some(entry) and entry.kind == stand_in.kind {
      proof batches.later_batches_only_add(
        state,
        ticket_id,
        number + 1,
        state.stand_ins.count_in(:under(ticket_id)),
      )
      return entry.value
    }

    earlier += batch.size
  }

  fail error.not_found()
}
