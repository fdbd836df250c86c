import server/scenarios
import ./help_desk { add_term, with_desk }

test "a new term is hidden in older files and their names, and other stand-ins stay"
    with scenarios {
  with_desk(desk => {
    file = desk.attach("Falcon is at 10.0.0.1, ask ann@falcon.example", "falcon.log")
    expect desk.copy_of(file) == "Falcon is at [IP-1], ask [EMAIL-2]"
    term = add_term(desk.officer, " falcon\n")
    expect term.status() == 201
    expect desk.copy_of(file) == "[TERM-4] is at [IP-1], ask [EMAIL-2]"
    expect not desk.agent.get(file).contains("falcon")
    expect not desk.agent.get("{desk.ticket}/attachments").contains("falcon")

    expect desk.officer.delete("/terms/{term.text_at("id")}").status() == 204
    expect desk.copy_of(file) == "Falcon is at [IP-1], ask [EMAIL-2]"
    expect add_term(desk.officer, "FALCON").status() == 201
    expect desk.copy_of(file) == "[TERM-4] is at [IP-1], ask [EMAIL-2]"
  })
}

test "a term that overlaps an address is covered together with it" with scenarios {
  with_desk(desk => {
    for term in ["Dr. Ann", "com (HR)"] { expect add_term(desk.officer, term).status() == 201 }
    expect desk.copy_of(desk.attach("to Dr. Ann.Lee@example.com (HR).")) == "to [TERM-1]."
  })
}

test "only an officer sees or changes the terms" with scenarios {
  with_desk(desk => {
    id = add_term(desk.officer, "falcon").text_at("id")
    for other in [desk.agent, desk.employee] {
      expect other.get("/terms").status() == 403
      expect add_term(other, "falcon").status() == 403
      expect other.delete("/terms/{id}").status() == 403
    }

    expect add_term(desk.officer, "falcon").text_at("id") == id
    for bad in ["", " a ", "a".repeat(501)] { expect add_term(desk.officer, bad).status() == 400 }
    expect desk.officer.delete("/terms/nothing").status() == 404
    expect desk.officer.get("/terms").json_at("terms") == "[\{\"id\":\"{id}\",\"term\":\"falcon\"}]"
  })
}
