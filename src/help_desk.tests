// Helpers for the tests that run the real server on a simulated network, disk and clock.
import json
import server/scenarios { Reply, TestClient, anonymous, as_user }
import ./main { with_server }

// People

pub fn try_login(name: Str, password: Str) -> Reply {
  anonymous().post("/login", json.object().put("name", name).put("password", password).finish())
}

pub fn logged_in(name: Str) -> TestClient {
  as_user(name).with_login(try_login(name, "{name} password"))
}

pub fn add_person(by: TestClient, name: Str, role: Str) -> Reply {
  person = json.object().put("name", name).put("password", "{name} password").put("role", role)
  by.post("/people", person.finish())
}

pub fn hire(officer: TestClient, name: Str, role: Str) -> TestClient {
  expect add_person(officer, name, role).status() == 201
  logged_in(name)
}

// Tickets and their files

// One person in each role, and the path of a ticket that the employee has opened.
pub data Desk { officer: TestClient, agent: TestClient, employee: TestClient, ticket: Text }

pub fn Desk.staff(agent_name: Str = "abe", employee_name: Str = "eve") -> Desk {
  officer = logged_in("olga")
  agent = hire(officer, agent_name, "agent")
  employee = hire(officer, employee_name, "employee")
  Desk { ticket: open_ticket(employee), officer, agent, employee }
}

pub fn with_desk(scenario: fn(Desk)) { with_server(() => scenario(Desk.staff())) }

pub fn open_ticket(employee: TestClient) -> Text {
  "/tickets/{employee.post("/tickets", "").text_at("id")}"
}

pub fn Desk.with_new_ticket(self) -> Desk { Desk { ..self, ticket: open_ticket(@employee) } }

pub fn try_attach(client: TestClient, ticket: Str, name: Str, file: [u8]) -> Reply {
  client.call_with_bytes("POST", "{ticket}/attachments?name={name.percent_encode()}", file)
}

// Returns the new attachment's path.
pub fn Desk.attach(self, file: [u8], name: Str = "app.log") -> Text {
  "{@ticket}/attachments/{try_attach(@employee, @ticket, name, file).text_at("id")}"
}

// Returns the paths of the ticket's files, which every role has to be given alike.
pub fn Desk.listed(self) -> List<Text> {
  lists = [@employee, @agent, @officer].map(client => {
    list = client.get("{@ticket}/attachments")
    List.filled_by(list.int_at("attachments.size"), at => {
      "{@ticket}/attachments/{list.text_at("attachments.{at}.id")}"
    })
  })

  expect lists[0] == lists[1] and lists[1] == lists[2]
  lists[0]
}

pub fn Desk.is_gone(self, file: Str) -> Bool {
  @agent.get(file).status() == 404
    and @officer.get(file).status() == 404
    and @officer.get("{file}/original").status() == 404
    and not @listed().has(file)
}

// Copies

pub fn Desk.copy_of(self, attachment: Str) -> Text {
  reply = @agent.get(attachment)
  expect reply.status() == 200
  reply.body
}

// Attaches all the files, and then downloads them in order.
pub fn Desk.copies_of(self, files: [Str]) -> List<Text> {
  files.map(file => @attach(file, "a.log")).map(attachment => @copy_of(attachment))
}

// Returns the copies of some files in a new ticket.
pub fn Desk.new_copies(self, files: [Str]) -> List<Text> { @with_new_ticket().copies_of(files) }

// Expects each file to lose its `hunter22` and nothing else, and so does another that repeats it.
pub fn expect_followed(files: [Str]) {
  with_desk(desk => {
    for file in files {
      expect desk.new_copies([file, "tried hunter22"])
        == [file.replace("hunter22", "[SECRET-1]"), "tried [SECRET-1]"]
    }
  })
}

pub fn expect_unchanged(files: [Str]) {
  with_desk(desk => {
    for file in files { expect desk.new_copies([file]) == [file] }
  })
}

// What an officer does

pub fn add_term(client: TestClient, term: Str) -> Reply {
  client.post("/terms", json.object().put("term", term).finish())
}

pub fn add_harmless(client: TestClient, address: Str) -> Reply {
  client.post("/harmless", json.object().put("address", address).finish())
}

pub fn Desk.look_up(self, name: Str) -> Reply { @officer.get("{@ticket}/stand-ins/{name}") }

// These two return the status.
pub fn Desk.release(self, name: Str) -> Int {
  @officer.put("{@ticket}/releases/{name}", "").status()
}

pub fn Desk.withdraw(self, name: Str) -> Int {
  @officer.delete("{@ticket}/releases/{name}").status()
}

// The log

// Whether one line of the log has all of these.
pub fn has_line(lines: [Text], parts: [Str]) -> Bool {
  lines.any(line => parts.all(part => line.contains(part)))
}
