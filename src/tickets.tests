import tasks
import server/scenarios { anonymous }
import ./help_desk { hire, open_ticket, try_attach, with_desk }

test "only an employee who is signed in opens a ticket" with scenarios {
  with_desk(desk => {
    expect anonymous().post("/tickets", "").status() == 401
    expect desk.agent.post("/tickets", "").status() == 403
    expect desk.employee.post("/logout", "").status() == 204
    expect desk.employee.post("/tickets", "").status() == 401
  })
}

test "an employee sees their own tickets, and staff see them all, newest first" with scenarios {
  with_desk(desk => {
    ed = hire(desk.officer, "ed", "employee")
    newest = open_ticket(ed)
    expect ed.get(desk.ticket).status() == 404
    expect ed.get(newest).status() == 200
    expect ed.get("/tickets").int_at("tickets.size") == 1
    for staff in [desk.agent, desk.officer] {
      first = staff.get("/tickets?limit=1")
      second = staff.get("/tickets?limit=1&from={first.text_at("next")}")
      expect "/tickets/{first.text_at("tickets.0.id")}" == newest
      expect "/tickets/{second.text_at("tickets.0.id")}" == desk.ticket
    }
  })
}

// Deleting

test "a ticket is deleted with its files by its owner or an officer, and no other is"
    with scenarios {
  with_desk(desk => {
    other = desk.with_new_ticket()
    (file, others_file) = (desk.attach("password=hunter2"), other.attach("10.0.0.1"))
    expect desk.copy_of(file) == "password=[SECRET-1]"
    expect desk.agent.delete(desk.ticket).status() == 403
    expect hire(desk.officer, "ed", "employee").delete(desk.ticket).status() == 404
    expect each(desk.employee, desk.officer).delete(desk.ticket).status() == 204
    for path in [desk.ticket, file, "{file}/original"] {
      expect desk.officer.get(path).status() == 404
    }

    expect other.copy_of(others_file) == "[IP-1]"
  })
}

test "a download or an upload that races with a deletion succeeds or gets 404" with scenarios {
  with_desk(desk => {
    file = desk.attach("10.0.0.1")
    statuses = simulate(only: [], () => tasks.map_index(3, i => match i {
      0 => desk.agent.get(file).status()
      1 => try_attach(desk.employee, desk.ticket, "a", "a").status()
      else => desk.officer.delete(desk.ticket).status()
    }))

    expect statuses is [200 | 404, 201 | 404, 204]
  })
}
