import tasks
import server/scenarios
import ./help_desk { add_person, hire, logged_in, try_login, with_desk }
import ./main { with_server }

test "only an officer manages people, and a removed person's tickets stay" with scenarios {
  with_desk(desk => {
    eve = "/people/{desk.officer.get(desk.ticket).text_at("owner")}"
    for other in [desk.agent, desk.employee] {
      expect add_person(other, "mal", "officer").status() == 403
      expect other.get("/people").status() == 403
      expect other.put("{eve}/password", `{"password":"a stolen account"}`).status() == 403
      expect other.delete(eve).status() == 403
    }

    expect desk.officer.get("/people").text_at("people.1.role") == "agent"
    expect desk.officer.delete(eve).status() == 204
    expect desk.employee.get(desk.ticket).status() == 401
    expect desk.agent.get(desk.ticket).status() == 200
  })
}

test "a password is changed by its owner, or reset by an officer" with scenarios {
  with_desk(desk => {
    change = `{"password":"eve password","new_password":"one of her own"}`
    eve = desk.employee.post("/password", change).text_at("id")
    expect try_login("eve", "eve password").status() == 401
    expect try_login("eve", "one of her own").text_at("role") == "employee"
    expect desk.officer.put("/people/{eve}/password", `{"password":"a fresh start"}`).status()
      == 204
    expect try_login("eve", "a fresh start").status() == 200
  })
}

test "an officer remains, even if two remove each other at once" with scenarios {
  with_server(() => {
    olga = logged_in("olga")
    officers = [olga, hire(olga, "omar", "officer")]
    ids = [0, 1].map(i => olga.get("/people").text_at("people.{i}.id"))
    expect olga.delete("/people/{ids[0]}").status() == 409
    statuses = simulate(only: [], () => {
      tasks.map_index(2, i => officers[i].delete("/people/{ids[1 - i]}").status())
    })

    expect statuses.count(status => status == 204) == 1
  })
}
