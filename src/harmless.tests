import tasks
import server/scenarios { kill, start }
import ./help_desk { add_harmless, add_term, has_line, with_desk }

test "only an officer sees or changes the harmless addresses, which come in pages" with scenarios {
  with_desk(desk => {
    expect desk.officer.get("/harmless").json_at("addresses") == "[]"
    ids = ["::1", "git@github.com"].map(
      address => add_harmless(desk.officer, address).text_at("id")
    )
    for other in [desk.agent, desk.employee] {
      expect other.get("/harmless").status() == 403
      expect other.get("/harmless?limit=0").status() == 403
      expect add_harmless(other, "::1").status() == 403
      expect other.post("/harmless", "\{").status() == 403
      for id in [ids[0][..], "nothing"] { expect other.delete("/harmless/{id}").status() == 403 }
    }

    again = add_harmless(desk.officer, "::1")
    expect again.status() == 200 and again.text_at("id") == ids[0]
    first = desk.officer.get("/harmless?limit=1")
    expect first.json_at("addresses") == "[\{\"id\":\"{ids[0]}\",\"address\":\"::1\"}]"
    expect desk.officer.get("/harmless?from={first.text_at("next")}").text_at("addresses.0.id")
      == ids[1]
    expect desk.officer.get("/harmless?limit=0").status() == 400
    expect desk.officer.delete("/harmless/{ids[0]}").status() == 204
    expect desk.officer.delete("/harmless/{ids[0]}").status() == 404
    expect desk.officer.get("/harmless").int_at("addresses.size") == 1
  })
}

test "a harmless address has to be found whole, as one address" with scenarios {
  with_desk(desk => {
    for good in ["127.0.0.1", "::ffff:10.0.0.1", "00:1a:2b:3c:4d:5e", "jörg%40example.com"] {
      expect add_harmless(desk.officer, good).status() == 201
    }

    for bad in [
      "",
      "expired",
      "10.0.0.0/8",
      "127.0.0.1:80",
      " 127.0.0.1",
      "::1 ::2",
      "1.2.3.4.5.6",
      "a@b.example@c.example",
      "root@localhost",
      "pw=::1",
      "10.0.\u{1b}[m0.1",
    ] {
      expect (bad, add_harmless(desk.officer, bad).status()) == (bad, 400)
    }
  })
}

test "a harmless address shows in older files and their names, while it's listed and has no term"
    with scenarios {
  with_desk(desk => {
    file = desk.attach("127.0.0.1 127.0.0.10 git@github.com 10.0.0.5", "127.0.0.1.log")
    local = add_harmless(desk.officer, "127.0.0.1").text_at("id")
    expect add_harmless(desk.officer, "git@github.com").status() == 201
    kill()
    start([])
    expect desk.copy_of(file) == "127.0.0.1 [IP-2] git@github.com [IP-4]"
    expect desk.agent.get("{desk.ticket}/attachments").text_at("attachments.0.name")
      == "127.0.0.1.log"
    expect desk.look_up("IP-1").json_at("released") == "false"

    expect desk.officer.delete("/harmless/{local}").status() == 204
    expect add_term(desk.officer, "github").status() == 201
    expect desk.copy_of(file) == "[IP-1] [IP-2] [EMAIL-3] [IP-4]"
  })
}

test "a harmless address is hidden in a ticket where it's a secret, until it's released there"
    with scenarios {
  with_desk(desk => {
    other = desk.with_new_ticket()
    expect add_harmless(desk.officer, "10.9.8.7").status() == 201
    (log, others_log) = (desk.attach("ping 10.9.8.7"), other.attach("ping 10.9.8.7"))
    expect desk.copy_of(log) == "ping 10.9.8.7" and other.copy_of(others_log) == "ping 10.9.8.7"
    config = desk.attach("password=10.9.8.7")
    expect desk.copy_of(log) == "ping [IP-1]" and desk.copy_of(config) == "password=[IP-1]"
    expect other.copy_of(others_log) == "ping 10.9.8.7"
    expect desk.release("IP-1") == 201
    expect desk.copy_of(log) == "ping 10.9.8.7" and desk.copy_of(config) == "password=10.9.8.7"
  })
}

test "whatever fails, what was acknowledged of a release or an address counts in the next copy"
    with scenarios {
  with_desk(desk => {
    file = desk.attach("10.0.0.1 10.0.0.2 10.0.0.3 10.0.0.4")
    listed = add_harmless(desk.officer, "10.0.0.4").text_at("id")
    expect desk.copy_of(file) == "[IP-1] [IP-2] [IP-3] 10.0.0.4" and desk.release("IP-3") == 201
    replies = simulate(() => tasks.map_index(5, i => match i {
      0 => desk.officer.put("{desk.ticket}/releases/IP-1", "")
      1 => add_harmless(desk.officer, "10.0.0.2")
      2 => desk.officer.delete("{desk.ticket}/releases/IP-3")
      3 => desk.officer.delete("/harmless/{listed}")
      else => desk.agent.get(file)
    }))

    later = desk.copy_of(file)
    for i, word in ["10.0.0.1", "10.0.0.2", "[IP-3]", "[IP-4]"] {
      if replies[i].end is :status(201 | 204) { expect later.split(' ').get(i) == word }
    }
  })
}

test "a change to the harmless addresses is logged, and the address isn't" with scenarios {
  with_desk(desk => {
    olga = desk.officer.get("/people").text_at("people.0.id")
    since = scenarios.checkpoint()
    id = add_harmless(desk.officer, "10.9.8.7").text_at("id")
    expect add_harmless(desk.officer, "10.9.8.7:80").status() == 400
    expect desk.officer.delete("/harmless/{id}").status() == 204
    expect has_line(since.log_lines(), ["harmless address added", olga, id])
    expect has_line(since.log_lines(), ["harmless address removed", olga, id])
    expect since.places_reached("10.9.8.7") == []
  })
}
