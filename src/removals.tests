// Removing a file, through the routes. scrubber.tests checks how its secrets are loaded afterward.
import tasks
import server/scenarios { anonymous, kill, start }
import ./help_desk { Desk, has_line, hire, open_ticket, try_attach, with_desk }

fn Desk.attach_three(self) -> List<Text> {
  [("ping 10.0.0.5", "app.log"), ("Lee,4", "staff.csv"), ("ready", "db.log")].map(
    ((file, name)) => @attach(file, name)
  )
}

test "only the owner or an officer removes a file, and only from its own ticket" with scenarios {
  with_desk(desk => {
    files = desk.attach_three()
    for path in [files[1][..], "{desk.ticket}/attachments/nothing", "/tickets/no/attachments/no"] {
      expect desk.agent.delete(path).status() == 403
      expect anonymous().delete(path).status() == 401
    }

    expect hire(desk.officer, "ed", "employee").delete(files[1]).status() == 404
    elsewhere = files[1].replace(desk.ticket, open_ticket(desk.employee))
    for client in [desk.employee, desk.officer] {
      expect client.delete("{desk.ticket}/attachments/nothing").status() == 404
      expect client.delete(elsewhere).status() == 404
    }

    expect desk.listed() == files
  })
}

test "a removed file stays gone, the others stay as they were, and its name isn't logged"
    with scenarios {
  with_desk(desk => {
    since = scenarios.checkpoint()
    files = desk.attach_three()
    expect desk.employee.delete(files[1]).status() == 204
    expect desk.employee.delete(files[1]).status() == 404
    for _ in 0..2 {
      expect desk.listed() == [files[0], files[2]] and desk.is_gone(files[1])
      expect desk.copy_of(files[0]) == "ping [IP-1]"
      expect desk.officer.get("{files[0]}/original").body == "ping 10.0.0.5"
      kill()
      start([])
    }

    eve = desk.employee.get(desk.ticket).text_at("owner")
    [_, _, ticket, _, file] = files[1].split('/').list() else panic("it's a file's path")
    logged = since.log_lines().filter(line => line.contains("file removed"))
    expect logged.size == 1 and has_line(logged, [eve, ticket, file])
    expect since.places_reached("staff.csv") == []

    again = desk.attach("Kim,5", "staff.csv")
    expect desk.listed() == [files[0], files[2], again] and desk.copy_of(again) == "Kim,5"
    expect desk.is_gone(files[1])
  })
}

test "an officer removes a withheld file, and a ticket stays when its last file goes"
    with scenarios {
  with_desk(desk => {
    file = desk.attach("a\u{0}b", "dump.bin")
    reply = desk.agent.get(file)
    expect reply.status() == 403 and reply.text_at("error") == "withheld"
    expect desk.officer.delete(file).status() == 204
    expect desk.is_gone(file) and desk.listed() == []
    expect desk.employee.get(desk.ticket).status() == 200
  })
}

test "a retried upload doesn't bring a file back, and a retried removal isn't logged again"
    with scenarios {
  with_desk(desk => {
    uploading = Desk { ..desk, employee: desk.employee.with_header("idempotency-key", "up") }
    removing = desk.employee.with_header("idempotency-key", "down")
    file = uploading.attach("ready", "a.log")
    expect removing.delete(file).status() == 204
    since = scenarios.checkpoint()
    for _ in 0..2 {
      expect uploading.attach("ready", "a.log") == file
      expect desk.listed() == [] and desk.is_gone(file)
      expect removing.delete(file).status() == 204
      kill()
      start([])
    }

    expect not since.was_logged("file removed")
  })
}

test "a removed file still counts toward its ticket's 100" with scenarios {
  with_desk(desk => {
    files = List.filled_by(100, _ => desk.attach("ready"))
    expect desk.employee.delete(files[40]).status() == 204
    expect desk.listed() == files[..40] + files[41..]
    expect try_attach(desk.employee, desk.ticket, "a", "ready").status() == 409
  })
}

test "a removed file's secret stays hidden, and its stand-ins and releases stay" with scenarios {
  // The second's secrets overlap too much to be saved as it's attached.
  rest = each("", `pw="pw='pw=\"pw=\'§\'\"'"`.replace("§", "x".repeat(200)))
  with_desk(desk => {
    config = desk.attach("10.0.0.1 pin=[REDACTED]\n{rest}", "pw=Zq81kfw2")
    log = desk.attach("Zq81kfw2 10.0.0.1 [REDACTED]")
    expect desk.copy_of(log) == "[SECRET-1] [IP-2] [SECRET-3]" and desk.release("IP-2") == 201
    expect desk.employee.delete(config).status() == 204
    kill()
    start([])
    expect desk.copy_of(log) == "[SECRET-1] 10.0.0.1 [SECRET-3]"
    expect desk.copy_of(desk.attach("tried [REDACTED]")) == "tried [SECRET-3]"
    expect desk.employee.delete(desk.ticket).status() == 204
  })
}

test "a removed file's name and original leave the disk within a day" with scenarios {
  with_desk(desk => {
    file = desk.attach("Lee,4 is on leave", "staff.csv")
    _ = desk.attach("the one that's kept")
    texts = ["Lee,4 is on leave", "staff.csv", "the one that's kept"]
    expect texts.all(text => scenarios.count_files_containing(text) > 0)
    expect desk.employee.delete(file).status() == 204
    scenarios.wait(24h)
    expect texts.map(text => scenarios.count_files_containing(text) > 0) == [false, false, true]
  })
}

test "of removals at once, one gets 204, and the requests beside them show no secret"
    with scenarios {
  with_desk(desk => {
    (config, log) = (desk.attach("pw=[REDACTED]"), desk.attach("tried [REDACTED]"))
    replies = simulate(only: [], () => tasks.map_index(6, i => match i {
      0 => desk.employee.delete(config)
      1 => desk.officer.delete(config)
      2 => desk.agent.get(log)
      3 => desk.agent.get(config)
      4 => desk.officer.get("{config}/original")
      else => desk.agent.get("{desk.ticket}/attachments")
    }))

    expect replies[..2].map(reply => reply.status()).sorted() == [204, 404]
    expect replies[2].body == "tried [SECRET-1]"
    expect replies[3].status() == 404 or replies[3].body == "pw=[SECRET-1]"
    expect replies[4].status() == 404 or replies[4].body == "pw=[REDACTED]"
    expect replies[5].int_at("attachments.size") is 1 | 2
    expect desk.is_gone(config)
  })
}

test "a removal that races with its ticket's deletion succeeds or gets 404" with scenarios {
  with_desk(desk => {
    paths = [desk.attach("ready"), copy desk.ticket]
    statuses =
      simulate(only: [], () => tasks.map_index(2, i => desk.employee.delete(paths[i]).status()))
    expect statuses is [204 | 404, 204]
  })
}

test "whatever fails, a file is whole or gone, and gone if its removal was acknowledged"
    with scenarios {
  with_desk(desk => {
    log = desk.attach("tried hunter20 hunter21")
    files = [0, 1].map(i => desk.attach("pw=hunter2{i}"))
    removers = [desk.employee, desk.officer]
    replies = simulate(() => tasks.map_index(2, i => removers[i].delete(files[i])))
    scenarios.power_loss()
    start([])
    for i, file in files {
      if replies[i].end is :status(204) or not desk.listed().has(file) {
        expect desk.is_gone(file)
      } else {
        expect desk.officer.get("{file}/original").body == "pw=hunter2{i}"
      }
    }

    expect desk.copy_of(log) == "tried [SECRET-1] [SECRET-2]"
    expect desk.officer.get("{log}/original").body == "tried hunter20 hunter21"
  })
}
