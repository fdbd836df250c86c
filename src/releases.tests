import tasks
import server/scenarios { kill, start }
import ./help_desk { add_term, Desk, has_line, hire, with_desk }

const session_log =
  "WARN refresh token: expired\nINFO session expired for ann@example.com on 10.0.0.5"

const session_copy =
  "WARN refresh token: [SECRET-1]\nINFO session [SECRET-1] for [EMAIL-2] on [IP-3]"

test "only an officer looks up or releases a stand-in, and only one that was given out"
    with scenarios {
  with_desk(desk => {
    file = desk.attach(session_log)
    expect desk.look_up("IP-3").status() == 404
    expect desk.copy_of(file) == session_copy
    expect desk.look_up("IP-3").body == `{"stand_in":"IP-3","value":"10.0.0.5","released":false}`
    for name in ["EMAIL-3", "IP-4", "IP-0", "IP-03", "10.0.0.5"] {
      expect desk.look_up(name).status() == 404
      expect desk.release(name) == 404
    }

    expect desk.officer.get("/tickets/nothing/stand-ins/IP-3").status() == 404
    for other in [desk.agent, desk.employee] {
      for ticket in [desk.ticket[..], "/tickets/nothing"] {
        for name in ["IP-3", "EMAIL-3", "IP-4", "nothing"] {
          expect other.get("{ticket}/stand-ins/{name}").status() == 403
          expect other.put("{ticket}/releases/{name}", "").status() == 403
          expect other.delete("{ticket}/releases/{name}").status() == 403
        }
      }
    }
  })
}

test "a value is looked up as it's written, whichever copy first needed it" with scenarios {
  with_desk(desk => {
    files = ["10.0.0.1 10.0.0.2", `{"to":"m\u00fcller@example.com"}`, "pw=\"é\u{1b}[m x\""]
    expect desk.copies_of(files) == ["[IP-1] [IP-2]", `{"to":"[EMAIL-3]"}`, `pw="[SECRET-4]"`]
    expect ["IP-1", "IP-2", "EMAIL-3", "SECRET-4"].map(name => desk.look_up(name).text_at("value"))
      == ["10.0.0.1", "10.0.0.2", `m\u00fcller@example.com`, "é\u{1b}[m x"]
  })
}

fn Desk.released(self) -> List<Text> {
  list = @agent.get("{@ticket}/releases")
  List.filled_by(list.int_at("releases.size"), at => list.text_at("releases.{at}.stand_in"))
}

test "releases are listed oldest first, to whoever sees the ticket, until they're withdrawn"
    with scenarios {
  with_desk(desk => {
    expect desk.copies_of([session_log]) == [session_copy]
    expect ["IP-3", "SECRET-1", "EMAIL-2"].map(name => desk.release(name)) == [201, 201, 201]
    list = desk.agent.get("{desk.ticket}/releases")
    at = list.text_at("releases.0.at")
    expect list.json_at("releases.0")
      == json.object().put("stand_in", "IP-3").put("by", "olga").put("at", at).finish()

    scenarios.wait(1m)
    omar = Desk { ..desk, officer: hire(desk.officer, "omar", "officer") }
    expect omar.release("IP-3") == 200
    olga = desk.officer.get("/people").text_at("people.0.id")
    expect omar.officer.delete("/people/{olga}").status() == 204
    for client in [desk.agent, desk.employee, omar.officer] {
      expect client.get("{desk.ticket}/releases").body == list.body
    }

    expect hire(omar.officer, "ed", "employee").get("{desk.ticket}/releases").status() == 404
    expect desk.released() == ["IP-3", "SECRET-1", "EMAIL-2"]
    expect omar.look_up("IP-3").json_at("released") == "true"

    expect ["EMAIL-3", "IP-3", "IP-3"].map(name => omar.withdraw(name)) == [404, 204, 404]
    expect omar.look_up("IP-3").json_at("released") == "false"
    expect omar.release("IP-3") == 201
    expect desk.released() == ["SECRET-1", "EMAIL-2", "IP-3"]

    expect desk.employee.delete(desk.ticket).status() == 204
    expect desk.agent.get("{desk.ticket}/releases").status() == 404
    expect omar.release("IP-3") == 404
  })
}

test "a released value shows in its ticket alone, until it's withdrawn" with scenarios {
  with_desk(desk => {
    file = desk.attach(session_log)
    expect desk.copy_of(file) == session_copy
    expect desk.release("SECRET-1") == 201 and desk.release("SECRET-1") == 200
    expect desk.copy_of(file) == session_copy.replace("[SECRET-1]", "expired")
    kill()
    start([])
    expect desk.copy_of(file) == session_copy.replace("[SECRET-1]", "expired")
    other = desk.with_new_ticket()
    expect other.copies_of([session_log]) == [session_copy]
    expect desk.withdraw("SECRET-1") == 204
    expect desk.copy_of(file) == session_copy
  })
}

test "a released value shows in later files and their names, but not in a withheld file"
    with scenarios {
  with_desk(desk => {
    expect desk.copies_of([session_log]) == [session_copy]
    expect desk.release("IP-3") == 201
    file = desk.attach("[IP-3] is 10.0.0.5, not 10.0.0.50", "to 10.0.0.5.log")
    expect desk.copy_of(file) == "[IP-3] is 10.0.0.5, not [IP-4]"
    expect desk.agent.get("{desk.ticket}/attachments").text_at("attachments.1.name")
      == "to 10.0.0.5.log"
    expect desk.agent.get(desk.attach("10.0.0.5\u{0}")).text_at("error") == "withheld"
  })
}

test "a release shows a shorter value inside its own, and none of a longer one" with scenarios {
  (name, expected) = each(
    ("SECRET-2", "Token: [SECRET-1]\nnext request ok"),
    ("SECRET-1", "Token: request failed\nnext [SECRET-2] ok"),
  )
  with_desk(desk => {
    file = desk.attach("Token: request failed\nnext request ok")
    expect desk.copy_of(file) == "Token: [SECRET-1]\nnext [SECRET-2] ok"
    expect desk.release(name) == 201
    expect desk.copy_of(file) == expected
  })
}

test "a term keeps a value from being released, or puts it back behind its stand-in"
    with scenarios {
  (log, name, hidden) = each(
    (`{"to":"m\u00fcller@example.com"}`, "EMAIL-1", `{"to":"[EMAIL-1]"}`),
    ("to MÜLLER@example.com", "EMAIL-1", "to [EMAIL-1]"),
    ("to mül\u{1b}[1mler@example.com", "EMAIL-1", "to [EMAIL-1]"),
    (`{"pw":"Mül\u001b[1mler1"}`, "SECRET-1", `{"pw":"[SECRET-1]"}`),
    (`pw=M\u00fcller1`, "SECRET-1", "pw=[SECRET-1]"),
  )
  with_desk(desk => {
    file = desk.attach(log)
    expect desk.copy_of(file) == hidden
    expect desk.release(name) == 201
    expect desk.copy_of(file) == log
    term = add_term(desk.officer, "Müller").text_at("id")
    expect desk.copy_of(file) == hidden
    expect desk.release(name) == 200
    expect desk.officer.delete("/terms/{term}").status() == 204
    expect desk.copy_of(file) == log
    expect desk.withdraw(name) == 204
    expect add_term(desk.officer, "Müller").status() == 201
    expect desk.release(name) == 409 and desk.released() == []
  })
}

test "a term's own stand-in isn't released, and one beside a value doesn't count" with scenarios {
  with_desk(desk => {
    for term in ["falcon", `"a`] { expect add_term(desk.officer, term).status() == 201 }
    file = desk.attach(`falcon10.0.0.1 pw=a\tb`)
    expect desk.copy_of(file) == "[TERM-1][IP-2] pw=[SECRET-3]"
    expect ["TERM-1", "IP-2", "SECRET-3"].map(name => desk.release(name)) == [409, 201, 201]
    expect desk.copy_of(file) == `[TERM-1]10.0.0.1 pw=a\tb`
  })
}

test "of officers who release a value at once, one gets 201" with scenarios {
  with_desk(desk => {
    expect desk.copies_of([session_log]) == [session_copy]
    statuses = simulate(only: [], () => tasks.map_index(3, _ => desk.release("IP-3")))
    expect statuses.sorted() == [200, 200, 201]
    expect desk.released() == ["IP-3"]
  })
}

test "a release that races with its ticket's deletion or its officer's removal doesn't break"
    with scenarios {
  with_desk(desk => {
    expect desk.copies_of([session_log]) == [session_copy]
    omar = hire(desk.officer, "omar", "officer")
    olga = "/people/{omar.get("/people").text_at("people.0.id")}"
    (path, refusal) = each((copy desk.ticket, 404), (olga, 401))
    statuses = simulate(only: [], () => tasks.map_index(2, i => {
      if i == 0 { desk.release("IP-3") } else { omar.delete(path).status() }
    }))

    expect statuses == [201, 204] or statuses == [refusal, 204]
  })
}

test "what an officer does with a value is logged, and the value isn't" with scenarios {
  with_desk(desk => {
    olga = desk.officer.get("/people").text_at("people.0.id")
    expect desk.copies_of([session_log]) == [session_copy]
    since = scenarios.checkpoint()
    expect desk.look_up("IP-3").status() == 200
    expect desk.look_up("10.0.0.5").status() == 404
    expect desk.release("SECRET-1") == 201 and desk.withdraw("SECRET-1") == 204
    ticket = desk.ticket.trim_prefix("/tickets/")
    expect has_line(since.log_lines(), ["value looked up", olga, ticket, "IP-3"])
    expect has_line(since.log_lines(), ["value released", olga, ticket, "SECRET-1"])
    expect has_line(since.log_lines(), ["release withdrawn", olga, ticket, "SECRET-1"])
    expect since.places_reached("10.0.0.5") == [] and since.places_reached("expired") == []
  })
}

test "a release that's retried after its withdrawal isn't made or logged again" with scenarios {
  with_desk(desk => {
    expect desk.copies_of([session_log]) == [session_copy]
    retrying = Desk { ..desk, officer: desk.officer.with_header("idempotency-key", "key") }
    expect retrying.release("IP-3") == 201 and desk.withdraw("IP-3") == 204
    since = scenarios.checkpoint()
    expect retrying.release("IP-3") == 201
    expect desk.released() == [] and not since.was_logged("value released")
  })
}

test "a removed file's secret can be released, once it has no listed term" with scenarios {
  with_desk(desk => {
    (command, log) =
      (desk.attach(`["mysql","--password","falcon22"]`), desk.attach("tried falcon22"))
    expect desk.employee.delete(command).status() == 204
    expect desk.copy_of(log) == "tried [SECRET-1]"
    term = add_term(desk.officer, "falcon").text_at("id")
    expect desk.release("SECRET-1") == 409
    expect desk.officer.delete("/terms/{term}").status() == 204
    expect desk.release("SECRET-1") == 201
    expect desk.copy_of(log) == "tried falcon22"
  })
}
