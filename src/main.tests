// These tests run the real server on a simulated network, disk and clock.
import json
import tasks
import server/scenarios { Reply, TestClient, anonymous, as_user, kill, start }

fn with_server(scenario: fn()) {
  settings: List<Text> = ["OFFICER_NAME=olga", "OFFICER_PASSWORD=olga password"]
  scenarios.run(main, settings: settings, scenario)
}

fn try_login(name: Str, password: Str) -> Reply {
  anonymous().post("/login", json.object().put("name", name).put("password", password).finish())
}

fn log_in(name: Str) -> TestClient { as_user(name).with_login(try_login(name, "{name} password")) }

fn add_person(by: TestClient, name: Str, role: Str) -> Reply {
  person = json.object().put("name", name).put("password", "{name} password").put("role", role)
  by.post("/people", person.finish())
}

fn hire(officer: TestClient, name: Str, role: Str) -> TestClient {
  expect add_person(officer, name, role).status() == 201
  log_in(name)
}

// One person in each role, and the path of a ticket that the employee has opened.
data Desk { officer: TestClient, agent: TestClient, employee: TestClient, ticket: Text }

fn with_desk(scenario: fn(Desk)) {
  with_server(() => {
    officer = log_in("olga")
    (agent, employee) = (hire(officer, "abe", "agent"), hire(officer, "eve", "employee"))
    scenario(Desk { ticket: open_ticket(employee), officer, agent, employee })
  })
}

fn open_ticket(employee: TestClient) -> Text {
  "/tickets/{employee.post("/tickets", "").text_at("id")}"
}

// People and tickets

test "only an employee who is signed in opens a ticket" with scenarios {
  with_desk(desk => {
    expect anonymous().post("/tickets", "").status() == 401
    expect desk.agent.post("/tickets", "").status() == 403
    expect desk.employee.post("/logout", "").status() == 204
    expect desk.employee.post("/tickets", "").status() == 401
  })
}

test "an employee sees their own tickets, and staff see them all, newest first" with scenarios {
  with_desk(desk => {
    ed = hire(desk.officer, "ed", "employee")
    newest = open_ticket(ed)
    expect ed.get(desk.ticket).status() == 404
    expect ed.get(newest).status() == 200
    expect ed.get("/tickets").int_at("tickets.size") == 1
    for staff in [desk.agent, desk.officer] {
      first = staff.get("/tickets?limit=1")
      second = staff.get("/tickets?limit=1&from={first.text_at("next")}")
      expect "/tickets/{first.text_at("tickets.0.id")}" == newest
      expect "/tickets/{second.text_at("tickets.0.id")}" == desk.ticket
    }
  })
}

test "only an officer manages people, and a removed person's tickets stay" with scenarios {
  with_desk(desk => {
    eve = "/people/{desk.officer.get(desk.ticket).text_at("owner")}"
    for other in [desk.agent, desk.employee] {
      expect add_person(other, "mal", "officer").status() == 403
      expect other.get("/people").status() == 403
      expect other.put("{eve}/password", `{"password":"a stolen account"}`).status() == 403
      expect other.delete(eve).status() == 403
    }

    expect desk.officer.get("/people").text_at("people.1.role") == "agent"
    expect desk.officer.delete(eve).status() == 204
    expect desk.employee.get(desk.ticket).status() == 401
    expect desk.agent.get(desk.ticket).status() == 200
  })
}

test "a password is changed by its owner, or reset by an officer" with scenarios {
  with_desk(desk => {
    change = `{"password":"eve password","new_password":"one of her own"}`
    eve = desk.employee.post("/password", change).text_at("id")
    expect try_login("eve", "eve password").status() == 401
    expect try_login("eve", "one of her own").text_at("role") == "employee"
    expect desk.officer.put("/people/{eve}/password", `{"password":"a fresh start"}`).status()
      == 204
    expect try_login("eve", "a fresh start").status() == 200
  })
}

test "an officer remains, even if two remove each other at once" with scenarios {
  with_server(() => {
    olga = log_in("olga")
    officers = [olga, hire(olga, "omar", "officer")]
    ids = [0, 1].map(i => olga.get("/people").text_at("people.{i}.id"))
    expect olga.delete("/people/{ids[0]}").status() == 409
    statuses = simulate(only: [], () => {
      tasks.map_index(2, i => officers[i].delete("/people/{ids[1 - i]}").status())
    })

    expect statuses.count(status => status == 204) == 1
  })
}

// Originals

fn try_attach(client: TestClient, ticket: Str, name: Str, file: [u8]) -> Reply {
  client.call_with_bytes("POST", "{ticket}/attachments?name={name.percent_encode()}", file)
}

// Returns the new attachment's path.
fn Desk.attach(self, file: [u8], name: Str = "app.log") -> Text {
  "{@ticket}/attachments/{try_attach(@employee, @ticket, name, file).text_at("id")}"
}

test "an officer gets any original back, byte for byte, and nobody else does" with scenarios {
  with_desk(desk => {
    every_byte = List.filled_by(256, i => u8(i))
    for file in [every_byte, copy "password=hunter2\r\n".bytes, []] {
      original = "{desk.attach(file)}/original"
      expect desk.officer.get(original).bytes() == file
      expect desk.agent.get(original).status() == 403
      expect desk.employee.get(original).status() == 403
      expect anonymous().get(original).status() == 401
    }

    expect desk.officer.get("{desk.ticket}/attachments/nothing/original").status() == 404
  })
}

test "only a ticket's owner attaches a file to it" with scenarios {
  with_desk(desk => {
    expect try_attach(desk.agent, desk.ticket, "guesses.txt", "10.0.0.1").status() == 403
    expect try_attach(hire(desk.officer, "ed", "employee"), desk.ticket, "a", "a").status() == 404
    expect try_attach(desk.employee, "/tickets/nothing", "a", "a").status() == 404
    expect try_attach(desk.employee, desk.ticket, each("", "a\nb", "a".repeat(256)), "a").status()
      == 400
  })
}

test "a ticket holds 100 files, even if the last ones come at once" with scenarios {
  with_desk(desk => {
    for _ in 0..98 { _ = desk.attach("a") }
    statuses = tasks.map_index(4, _ => try_attach(desk.employee, desk.ticket, "a", "a").status())
    expect statuses.sorted() == [201, 201, 409, 409]
  })
}
