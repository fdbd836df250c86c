import tasks
import server/scenarios { anonymous }
import ./help_desk { hire, try_attach, with_desk }

test "an officer gets any original back, byte for byte, and nobody else does" with scenarios {
  with_desk(desk => {
    every_byte = List.filled_by(256, i => u8(i))
    for file in [every_byte, copy "password=hunter2\r\n".bytes, []] {
      original = "{desk.attach(file)}/original"
      expect desk.officer.get(original).bytes() == file
      expect desk.agent.get(original).status() == 403
      expect desk.employee.get(original).status() == 403
      expect anonymous().get(original).status() == 401
    }

    expect desk.officer.get("{desk.ticket}/attachments/nothing/original").status() == 404
  })
}

test "only a ticket's owner attaches a file to it" with scenarios {
  with_desk(desk => {
    expect try_attach(desk.agent, desk.ticket, "guesses.txt", "10.0.0.1").status() == 403
    expect try_attach(hire(desk.officer, "ed", "employee"), desk.ticket, "a", "a").status() == 404
    expect try_attach(desk.employee, "/tickets/nothing", "a", "a").status() == 404
    expect try_attach(desk.employee, desk.ticket, each("", "a\nb", "a".repeat(256)), "a").status()
      == 400
  })
}

test "a ticket holds 100 files, even if the last ones come at once" with scenarios {
  with_desk(desk => {
    for _ in 0..98 { _ = desk.attach("a") }
    statuses = tasks.map_index(4, _ => try_attach(desk.employee, desk.ticket, "a", "a").status())
    expect statuses.sorted() == [201, 201, 409, 409]
  })
}

test "whatever fails, an accepted file is kept, and a retry doesn't attach it twice"
    with scenarios {
  with_desk(desk => {
    clients = [0, 1].map(i => desk.employee.with_header("idempotency-key", "key-{i}"))
    replies =
      simulate(() => tasks.map_index(2, i => try_attach(clients[i], desk.ticket, "a", "file {i}")))
    for i, reply in replies {
      if reply.end is :status(201) {
        expect desk.officer.get("{desk.ticket}/attachments/{reply.text_at("id")}/original").body
          == "file {i}"
      }

      expect try_attach(clients[i], desk.ticket, "a", "file {i}").status() == 201
    }

    expect desk.employee.get("{desk.ticket}/attachments").int_at("attachments.size") == 2
  })
}

// Secrets that overlap

test "secrets that overlap too much to be saved are still followed" with scenarios {
  with_desk(desk => {
    _ = desk.attach(`pw="pw='pw=\"pw=\'§\'\"'" pin=hunter22`.replace("§", "x".repeat(200)))
    expect desk.copy_of(desk.attach("tried hunter22")) == "tried [SECRET-1]"
  })
}

test "a file whose secrets add up to many times its size is refused, and not stored"
    with scenarios {
  quotes = List.filled_by(24, at => `\`.repeat(at / 3) + "{Char("\"'`"[at % 3])}")
  settings = List.filled_by(3000, n => "pw={quotes[n % 24]}{n.zero_pad(50)} ")
  with_desk(desk => {
    reply = try_attach(desk.employee, desk.ticket, "a", settings.join(""))
    expect reply.status() == 422 and reply.text_at("error") == "too_many_secrets"
    expect desk.employee.get("{desk.ticket}/attachments").int_at("attachments.size") == 0
    expect try_attach(desk.employee, desk.ticket, "a", settings[..1000].join("")).status() == 201
  })
}
