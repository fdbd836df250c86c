// The routes for accounts. Nobody signs up by themselves: an officer adds each person.
import error
import json { Json }
import server/account
import server/http { Anyone, Created, NoLimit, Reply, Request, Response, SignedIn }
import server/members
import server/verbs { Verbs }
import ./access { Role }
import ./paging { Wanted }
import ./state { database }

pub fn add_routes(edit router: http.Router<Text>) {
  router.write("POST /logout", log_out)
  router.read("GET /people", list)
  router.write("DELETE /people/:id", remove)

  // These hash a password, so they get a longer time limit.
  router.with(members.slow, group => {
    group.write("POST /login", log_in)
    group.write("POST /password", change_password)
    group.with(http.Options { sensitive: true }, inner => {
      inner.write("POST /people", add)
      inner.write("PUT /people/:id/password", reset_password)
    })
  })
}

data PersonView is Json { id: Text, name: Text, role: Role }

fn view(member: members.Member) -> PersonView {
  PersonView { id: member.id, name: member.name, role: access.role_of(member.role) }
}

// server/members limits guesses itself.
fn log_in(_: Anyone<NoLimit>, request: Request) -> Response {
  login = members.login_in(request, "name")
  members.log_in(request, login, database, (_, member) => http.json_of(200, view(member)))
}

fn log_out(caller: SignedIn<Text>, request: Request) -> Response {
  members.log_out(request, caller, database)
}

data PasswordChange is Json { password: account.Password, new_password: account.Password }

fn change_password(caller: SignedIn<Text>, request: Request, change: PasswordChange) -> Response {
  members.new_password(
    request,
    caller,
    change.password,
    change.new_password,
    database,
    (_, member) => { http.json_of(200, view(member)) },
  )
}

data PeoplePage is Json { people: List<PersonView>, next: Text? }

fn list(caller: SignedIn<Text>, wanted: Wanted) -> PeoplePage {
  _ = access.permit(caller, :manage_people)
  page = database.members().list(wanted.from, wanted.limit)
  PeoplePage { people: page.items.map(member => view(member)), next: page.next }
}

data NewPerson is Json { name: Text, password: Text, role: Role }

// A role is fixed for the life of an account, so an agent never owns a ticket.
fn add(caller: SignedIn<Text>, request: Request, new: NewPerson) -> Response {
  _ = access.permit(caller, :manage_people)
  hash = members.hash_password(new.password, database)
  database.write(request, caller, (_, tx) => {
    member = members.add_account(edit tx, new.name, hash, database)
    members.set_role(edit tx, member.id, new.role.rank, members.allowed_by_app(), database)
    Created(PersonView { id: member.id, name: member.name, role: new.role }).respond()
  })
}

// One officer may act on another, so that one who has left can be shut out. None may act on
// themselves, so the last officer always remains, and a stolen session can't set its own password.
fn permission_over(caller: SignedIn<Text>, id: Str) -> members.Permission {
  officer = access.permit(caller, :manage_people)
  if officer.id == id {
    fail error.conflict("that's your own account", code: "own_account")
  }

  members.allowed_by_app()
}

data NewPassword is Json { password: Text }

fn reset_password(caller: SignedIn<Text>, request: Request, id: Str, new: NewPassword) -> Response {
  permission = permission_over(caller, id)
  hash = members.hash_password(new.password, database)
  database.write(request, caller, (_, tx) => {
    members.set_password(edit tx, id, hash, permission, database)
    http.empty(204)
  })
}

// Their tickets stay, since agents may still be working on them.
fn remove(caller: SignedIn<Text>, request: Request, id: Str) -> Response {
  permission = permission_over(caller, id)
  database.write(request, caller, (_, tx) => {
    members.remove_account(edit tx, id, permission, database)
    http.empty(204)
  })
}
