import tasks
import server/scenarios { anonymous, kill, start }
import server/two_worlds
import ./help_desk { Desk, hire, try_attach, with_desk }
import ./main { with_server }

test "values have the same stand-ins in each file of a ticket, and after a restart" with scenarios {
  with_desk(desk => {
    config = desk.attach("admin = ann@example.com\r\nhost = 10.0.0.1\r\npassword = abc\r\n")
    log = desk.attach("10.0.0.2 → 10.0.0.1\tann@example.com token=abc pin=ABC")
    expect desk.copy_of(config) == "admin = [EMAIL-1]\r\nhost = [IP-2]\r\npassword = [SECRET-3]\r\n"
    kill()
    start([])
    for _ in 0..2 {
      expect desk.copy_of(log) == "[IP-4] → [IP-2]\t[EMAIL-1] token=[SECRET-3] pin=[SECRET-5]"
    }

    expect desk.officer.get(log).body == desk.copy_of(log)
    expect desk.employee.get(log).status() == 403
  })
}

test "a secret from one file is hidden throughout its ticket, and in no other" with scenarios {
  with_desk(desk => {
    other = desk.with_new_ticket()
    line = "10.0.0.1 tried hunter2 1 time"
    (log, others_log) = (desk.attach(line), other.attach(line))
    expect desk.copy_of(log) == "[IP-1] tried hunter2 1 time"
    config = desk.attach("password=hunter2\npin=1\n# was hunter2")
    expect desk.copy_of(log) == "[IP-1] tried [SECRET-2] 1 time"
    expect desk.copy_of(config) == "password=[SECRET-2]\npin=[SECRET-3]\n# was [SECRET-2]"
    expect other.copy_of(others_log) == "[IP-1] tried hunter2 1 time"
  })
}

test "a secret is followed, though it was hidden along with what's around it" with scenarios {
  config = each(
    "password=hunter22&user=ann",
    "Pwd=hunter22;Server=db",
    "token=hunter22 was refused",
    "Cookie: sessionid=hunter22; theme=dark",
    `{'password': ['hunter22']}`,
  )
  with_desk(desk => {
    _ = desk.attach(config)
    expect desk.copy_of(desk.attach("tried hunter22")) == "tried [SECRET-1]"
  })
}

test "a stand-in says nothing about another ticket" with scenarios {
  with_desk(desk => {
    other = desk.with_new_ticket()
    expect desk.copy_of(desk.attach("10.0.0.1 10.0.0.2")) == "[IP-1] [IP-2]"
    file = other.attach("10.0.0.2")
    expect other.copy_of(file) == "[IP-1]"
    expect desk.agent.get(file.replace(other.ticket, desk.ticket)).status() == 404
  })
}

test "an agent gets a file's name scrubbed too" with scenarios {
  with_desk(desk => {
    reply = desk.agent.get(desk.attach("from 10.0.0.9", "ann@example.com 10.0.0.9.log"))
    expect reply.body == "from [IP-2]"
    expect not reply.contains("example") and not reply.contains("10.0.0")
    list = "{desk.ticket}/attachments"
    expect desk.agent.get(list).text_at("attachments.0.name") == "[EMAIL-1] [IP-2].log"
    for client in [desk.employee, desk.officer] {
      expect client.get(list).text_at("attachments.0.name") == "ann@example.com 10.0.0.9.log"
    }

    expect hire(desk.officer, "ed", "employee").get(list).status() == 404
  })
}

test "a file that isn't text is listed, and withheld" with scenarios {
  with_desk(desk => {
    reply = desk.agent.get(desk.attach(concat(["plain words", [each(u8(0), u8(0xff))]])))
    expect reply.status() == 403 and reply.text_at("error") == "withheld"
    expect not reply.contains("plain words")
    expect desk.agent.get("{desk.ticket}/attachments").json_at("attachments.0.withheld") == "true"
  })
}

test "whatever fails or races, no stand-in that was sent is changed or given out again"
    with scenarios {
  with_desk(desk => {
    files = [1, 2, 3].map(i => desk.attach("10.0.0.{i} ann@example.com"))
    replies = simulate(() => tasks.map_index(3, i => desk.agent.get(files[i])))
    later = files.reversed().map(file => desk.copy_of(file)).reversed()
    for i, reply in replies {
      if reply.end is :status(200) { expect reply.body == later[i] }
    }

    expect Set.of(later.map(text => copy text.cut(' ').0)).size == 3
    expect later.all(text => text.ends_with(" [EMAIL-2]"))
  })
}

test "agents who download at the same time all get their copies" with scenarios {
  with_desk(desk => {
    files = List.filled_by(5, i => desk.attach("10.0.0.{i}"))
    bodies = simulate(only: [], () => tasks.map_index(5, i => desk.copy_of(files[i])))
    expect bodies.sorted() == ["[IP-1]", "[IP-2]", "[IP-3]", "[IP-4]", "[IP-5]"]
  })
}

test "a secret in a file's name is followed, even if the file is withheld" with scenarios {
  with_desk(desk => {
    _ = desk.attach(each("text", "\u{0}"), "pw=hunter22")
    expect desk.copy_of(desk.attach("tried hunter22")) == "tried [SECRET-1]"
  })
}

// What an agent can't learn

// The file has other values in each of two worlds, and the agent has to be sent just the same.
test "an agent can't tell anything about a value, not even its length" with scenarios {
  two_worlds.run(with_server, worlds => {
    Desk { officer, agent, employee, ticket } = Desk.staff()
    reply = worlds.secretly_either(
      owner: officer,
      outsiders: [agent, anonymous()],
      () => try_attach(employee, ticket, "10.0.0.1.log", "password=abc ann=a@b.example"),
      () => try_attach(
        employee,
        ticket,
        "192.168.0.10.log",
        "password=abcdefgh ann=ann@example.com",
      ),
    )
    _ = agent.get("{ticket}/attachments")
    _ = agent.get("{ticket}/attachments/{reply.text_at("id")}")
  })
}

test "an agent can't tell anything about what's in a withheld file" with scenarios {
  two_worlds.run(with_server, worlds => {
    desk = Desk.staff()
    _ = desk.attach("tried hunter22")
    _ = worlds.secretly_either(
      owner: desk.officer,
      outsiders: [desk.agent, anonymous()],
      () => try_attach(desk.employee, desk.ticket, "a", "password=hunter22\n\u{0}"),
      () => try_attach(desk.employee, desk.ticket, "a", [0xff]),
    )
  })
}
