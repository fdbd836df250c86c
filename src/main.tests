// These tests run the real server on a simulated network, disk and clock.
import json
import tasks
import server/access_test { Customer }
import server/request_search
import server/scenarios { anonymous, kill, start, TestClient }
import server/two_worlds
import ./help_desk {
  add_harmless, add_term, Desk, expect_followed, expect_unchanged, has_line, hire, logged_in,
  try_attach, with_desk,
}
import ./scan/helpers { highlighted }

pub fn with_server(scenario: fn()) {
  settings: List<Text> = ["OFFICER_NAME=olga", "OFFICER_PASSWORD=olga password"]
  scenarios.run(main, settings: settings, scenario)
}

// Copies

test "values have the same stand-ins in each file of a ticket, and after a restart" with scenarios {
  with_desk(desk => {
    config = desk.attach("admin = ann@example.com\r\nhost = 10.0.0.1\r\npassword = abc\r\n")
    log = desk.attach("10.0.0.2 → 10.0.0.1\tann@example.com token=abc pin=ABC")
    expect desk.copy_of(config) == "admin = [EMAIL-1]\r\nhost = [IP-2]\r\npassword = [SECRET-3]\r\n"
    kill()
    start([])
    for _ in 0..2 {
      expect desk.copy_of(log) == "[IP-4] → [IP-2]\t[EMAIL-1] token=[SECRET-3] pin=[SECRET-5]"
    }

    expect desk.officer.get(log).body == desk.copy_of(log)
    expect desk.employee.get(log).status() == 403
  })
}

test "a secret from one file is hidden throughout its ticket, and in no other" with scenarios {
  with_desk(desk => {
    other = desk.with_new_ticket()
    line = "10.0.0.1 tried hunter2 1 time"
    (log, others_log) = (desk.attach(line), other.attach(line))
    expect desk.copy_of(log) == "[IP-1] tried hunter2 1 time"
    config = desk.attach("password=hunter2\npin=1\n# was hunter2")
    expect desk.copy_of(log) == "[IP-1] tried [SECRET-2] 1 time"
    expect desk.copy_of(config) == "password=[SECRET-2]\npin=[SECRET-3]\n# was [SECRET-2]"
    expect other.copy_of(others_log) == "[IP-1] tried hunter2 1 time"
  })
}

test "a secret is followed, though it was hidden along with what's around it" with scenarios {
  config = each(
    "password=[REDACTED]&user=ann",
    "Pwd=[REDACTED];Server=db",
    "token=[REDACTED] was refused",
    "Cookie: sessionid=[REDACTED]; theme=dark",
    `{'password': ['[REDACTED]']}`,
  )
  with_desk(desk => {
    _ = desk.attach(config)
    expect desk.copy_of(desk.attach("tried [REDACTED]")) == "tried [SECRET-1]"
  })
}

test "the password in a MySQL address is hidden, and followed" with scenarios {
  lines = [
    "DSN=app:[REDACTED]@tcp(db:3306)/shop",
    `{"dsn":"root:[REDACTED]@unix(/tmp/my.sock)/shop"}`,
    "mysql://app:[REDACTED]@tcp(db)/shop",
    "app@tcp(db:3306)/shop refused [REDACTED]",
  ]
  expected = [
    "DSN=app:[SECRET-1]@tcp(db:3306)/shop",
    `{"dsn":"root:[SECRET-2]@unix(/tmp/my.sock)/shop"}`,
    "mysql://app:[SECRET-1]@tcp(db)/shop",
    "app@tcp(db:3306)/shop refused [SECRET-1]",
  ]
  with_desk(desk => {
    expect desk.copies_of([lines.join("\n")]) == [expected.join("\n")]
  })
}

test "a stand-in says nothing about another ticket" with scenarios {
  with_desk(desk => {
    other = desk.with_new_ticket()
    expect desk.copy_of(desk.attach("10.0.0.1 10.0.0.2")) == "[IP-1] [IP-2]"
    file = other.attach("10.0.0.2")
    expect other.copy_of(file) == "[IP-1]"
    expect desk.agent.get(file.replace(other.ticket, desk.ticket)).status() == 404
  })
}

test "an agent gets a file's name scrubbed too" with scenarios {
  with_desk(desk => {
    reply = desk.agent.get(desk.attach("from 10.0.0.9", "ann@example.com 10.0.0.9.log"))
    expect reply.body == "from [IP-2]"
    expect not reply.contains("example") and not reply.contains("10.0.0")
    list = "{desk.ticket}/attachments"
    expect desk.agent.get(list).text_at("attachments.0.name") == "[EMAIL-1] [IP-2].log"
    for client in [desk.employee, desk.officer] {
      expect client.get(list).text_at("attachments.0.name") == "ann@example.com 10.0.0.9.log"
    }

    expect hire(desk.officer, "ed", "employee").get(list).status() == 404
  })
}

test "a file that isn't text is listed, and withheld" with scenarios {
  with_desk(desk => {
    reply = desk.agent.get(desk.attach(concat(["plain words", [each(u8(0), u8(0xff))]])))
    expect reply.status() == 403 and reply.text_at("error") == "withheld"
    expect not reply.contains("plain words")
    expect desk.agent.get("{desk.ticket}/attachments").json_at("attachments.0.withheld") == "true"
  })
}

test "whatever fails or races, no stand-in that was sent is changed or given out again"
    with scenarios {
  with_desk(desk => {
    files = [1, 2, 3].map(i => desk.attach("10.0.0.{i} ann@example.com"))
    replies = simulate(() => tasks.map_index(3, i => desk.agent.get(files[i])))
    later = files.reversed().map(file => desk.copy_of(file)).reversed()
    for i, reply in replies {
      if reply.end is :status(200) { expect reply.body == later[i] }
    }

    expect Set.of(later.map(text => copy text.cut(' ').0)).size == 3
    expect later.all(text => text.ends_with(" [EMAIL-2]"))
  })
}

test "agents who download at the same time all get their copies" with scenarios {
  with_desk(desk => {
    files = List.filled_by(5, i => desk.attach("10.0.0.{i}"))
    bodies = simulate(only: [], () => tasks.map_index(5, i => desk.copy_of(files[i])))
    expect bodies.sorted() == ["[IP-1]", "[IP-2]", "[IP-3]", "[IP-4]", "[IP-5]"]
  })
}

// Terms

test "a new term is hidden in older files and their names, and other stand-ins stay"
    with scenarios {
  with_desk(desk => {
    file = desk.attach("Falcon is at 10.0.0.1, ask ann@falcon.example", "falcon.log")
    expect desk.copy_of(file) == "Falcon is at [IP-1], ask [EMAIL-2]"
    term = add_term(desk.officer, " falcon\n")
    expect term.status() == 201
    expect desk.copy_of(file) == "[TERM-4] is at [IP-1], ask [EMAIL-2]"
    expect not desk.agent.get(file).contains("falcon")
    expect not desk.agent.get("{desk.ticket}/attachments").contains("falcon")

    expect desk.officer.delete("/terms/{term.text_at("id")}").status() == 204
    expect desk.copy_of(file) == "Falcon is at [IP-1], ask [EMAIL-2]"
    expect add_term(desk.officer, "FALCON").status() == 201
    expect desk.copy_of(file) == "[TERM-4] is at [IP-1], ask [EMAIL-2]"
  })
}

test "a term that overlaps an address is covered together with it" with scenarios {
  with_desk(desk => {
    for term in ["Dr. Ann", "com (HR)"] { expect add_term(desk.officer, term).status() == 201 }
    expect desk.copy_of(desk.attach("to Dr. Ann.Lee@example.com (HR).")) == "to [TERM-1]."
  })
}

test "only an officer sees or changes the terms" with scenarios {
  with_desk(desk => {
    id = add_term(desk.officer, "falcon").text_at("id")
    for other in [desk.agent, desk.employee] {
      expect other.get("/terms").status() == 403
      expect add_term(other, "falcon").status() == 403
      expect other.delete("/terms/{id}").status() == 403
    }

    expect add_term(desk.officer, "falcon").text_at("id") == id
    for bad in ["", " a ", "a".repeat(501)] { expect add_term(desk.officer, bad).status() == 400 }
    expect desk.officer.delete("/terms/nothing").status() == 404
    expect desk.officer.get("/terms").json_at("terms") == "[\{\"id\":\"{id}\",\"term\":\"falcon\"}]"
  })
}

// JSON logs

test "a secret is hidden in a JSON log, and the escapes beside it stay" with scenarios {
  (file, expected) = each(
    (`{"log":"config:\ntoken=Zq81kfw2\n"}`, `{"log":"config:\ntoken=[SECRET-1]\n"}`),
    (
      `{"log":"GET / HTTP/1.1\r\nCookie: sid=Zq81kfw2\r\nAccept: text/html\r\n"}`,
      `{"log":"GET / HTTP/1.1\r\nCookie: [SECRET-1]\r\nAccept: text/html\r\n"}`,
    ),
    (
      `{"log":"env:\nDB_PASSWORD=two words\nDB_PORT=5432\n\u001b[32mtoken\u001b[0m=Zq81kfw2\n"}`,
      `{"log":"env:\nDB_PASSWORD=[SECRET-1]\nDB_PORT=5432\n\u001b[32mtoken\u001b[0m=[SECRET-2]\n"}`,
    ),
    (
      `{"db":"postgres:\/\/app:Zq81kfw2@db\/x","url":"/a?u=1\u0026token=[REDACTED]\u0026n=2"}`,
      `{"db":"postgres:\/\/app:[SECRET-1]@db\/x","url":"/a?u=1\u0026token=[SECRET-2]\u0026n=2"}`,
    ),
  )
  with_desk(desk => { expect desk.copies_of([file]) == [expected] })
}

test "a secret from a JSON log is hidden in the ticket's other files" with scenarios {
  with_desk(desk => {
    files = [`{"log":"DB_PASSWORD=[REDACTED]\n","stream":"stdout"}`, "login with [REDACTED] failed"]
    expect desk.copies_of(files)
      == [`{"log":"DB_PASSWORD=[SECRET-1]\n","stream":"stdout"}`, "login with [SECRET-1] failed"]
  })
}

test "an address has one stand-in, whatever escapes are beside it" with scenarios {
  with_desk(desk => {
    file =
      `{"to":"Ann \u003cann@example.com\u003e","cc":"x\nann@example.com","from":"ann@example.com"}`
    expect desk.copies_of([file])
      == [`{"to":"Ann \u003c[EMAIL-1]\u003e","cc":"x\n[EMAIL-1]","from":"[EMAIL-1]"}`]
  })
}

test "a term or an address is hidden with the escapes in it" with scenarios {
  with_desk(desk => {
    expect add_term(desk.officer, "Müller").status() == 201
    expect desk.copies_of([`{"name":"M\u00fcller","mail":"jos\u00e9@example.com"}`])
      == [`{"name":"[TERM-1]","mail":"[EMAIL-2]"}`]
  })
}

test "a sensitive name's string is hidden whole, and a backslash outside JSON is no escape"
    with scenarios {
  with_desk(desk => {
    lines = [`{"password":"ab\ncd ef"}`, `password=C:\new\tab`, `CORP\nina@example.com`]
    expected = [`{"password":"[SECRET-1]"}`, "password=[SECRET-2]", `CORP\[EMAIL-3]`]
    expect desk.copies_of([lines.join("\n")]) == [expected.join("\n")]
  })
}

test "a term is hidden in a quoted field of CSV, with the escape that it seems to cut"
    with scenarios {
  with_desk(desk => {
    for term in ["robert", "falcon"] { expect add_term(desk.officer, term).status() == 201 }
    expect desk.copies_of([`1,"CORP\robert","C:\temp\falcon"`, `{"user":"CORP\\robert"}`])
      == [`1,"CORP[TERM-1]","C:\temp[TERM-2]"`, `{"user":"CORP\\[TERM-3]"}`]
  })
}

// Color codes

test "a value is hidden though it or its name is partly highlighted" with scenarios {
  (file, expected) = each(
    ("DB_‹PASS›WORD=[REDACTED]", "DB_‹PASS›WORD=[SECRET-1]"),
    ("ann@‹example›.com at ‹10.20›.30.40 on Fal‹con›", "[EMAIL-1] at ‹[IP-2] on [TERM-3]›"),
    (`{"log":"to ann@\u001b[31mexample\u001b[0m.com\n"}`, `{"log":"to [EMAIL-1]\n"}`),
    (`{"password":"‹[REDACTED]›"} [REDACTED]`, `{"password":"‹[SECRET-1]›"} [SECRET-1]`),
    ("Authorization: ‹Bearer› [REDACTED]", "Authorization: ‹Bearer› [SECRET-1]"),
  )
  with_desk(desk => {
    expect add_term(desk.officer, "falcon").status() == 201
    expect desk.copies_of([highlighted(file)]) == [highlighted(expected)]
  })
}

test "a highlighted secret is followed, with any highlighting or none" with scenarios {
  with_desk(desk => {
    expect desk.copies_of([
      highlighted("token=‹Zq81›kfw2"),
      highlighted("saw Zq81kfw2 and Zq‹81›kfw2"),
    ]) == [highlighted("token=‹[SECRET-1]"), "saw [SECRET-2] and [SECRET-3]"]
  })
}

// Everyday files

test "a password in a usual settings file is hidden, and followed" with scenarios {
  expect_followed([
    "define( 'DB_USER', 'ann' );\ndefine( 'DB_PASSWORD', '[REDACTED]' );\n",
    "define( 'AUTH_KEY',         '[REDACTED]' );\n",
    "machine example.com\n  login ann password [REDACTED]\n",
    "SetEnv DB_PASSWORD [REDACTED]\nSetEnv DB_PORT 5432\n",
    "fastcgi_param DB_PASSWORD [REDACTED];\n",
    "requirepass [REDACTED] #prod\n",
    `{"log":"SetEnv DB_PASSWORD [REDACTED]\n","stream":"stdout"}`,
    highlighted("define( 'DB_‹PASS›WORD', '[REDACTED]' );"),
  ])
}

test "a declaration's value is hidden and followed, and not just its type" with scenarios {
  with_desk(desk => {
    expect desk.copies_of([`const password: string = "[REDACTED]";`, "tried [REDACTED]"])
      == [`const password: [SECRET-1] = "[SECRET-2]";`, "tried [SECRET-2]"]
  })
}

test "a sentence about a password isn't a setting" with scenarios {
  expect_unchanged(["Failed password for root\nthe password was changed\n"])
}

test "a flag's value is hidden and followed, in a list or on a continued line" with scenarios {
  expect_followed([
    `{"Cmd":["redis-server","--requirepass","[REDACTED]","--port","6379"]}`,
    "\"Cmd\": [\n  \"redis-server\",\n  \"--requirepass\",\n  \"[REDACTED]\"\n],\n",
    "Command '['mysql', '--password', '[REDACTED]']' returned non-zero exit status 1.",
    "args:\n  - --password\n  - [REDACTED]\n  - --verbose\n",
    "mysql --password \\\n  [REDACTED] \\\n  --verbose\n",
    `{"log":"running [\"mysql\", \"--password\", \"[REDACTED]\"]\n"}`,
  ])
}

test "a flag's value is its list's whole next item, unless that's a flag too" with scenarios {
  with_desk(desk => {
    expect desk.new_copies([`["mysql","--password","two words"]`])
      == [`["mysql","--password","[SECRET-1]"]`]
    flags = `["mysql","--password","--verbose","shop"]`
    expect desk.new_copies([flags]) == [flags]
  })
}

test "a value is hidden and followed where its object has a sensitive name" with scenarios {
  expect_followed([
    `{"Name":"/prod/db/password","Type":"SecureString","Value":"[REDACTED]"}`,
    `[{"value":"ann","name":"user[login]"},{"value":"[REDACTED]","name":"user[password]"}]`,
  ])
}

test "a value is hidden and followed where its YAML item has a sensitive name" with scenarios {
  expect_followed([
    "- name: DB_PASSWORD  # prod\n  value: [REDACTED]\n- name: PORT\n  value: 5432\n",
    "- name: DB_PASSWORD\n  # prod\n  value: [REDACTED]\n",
    "- value: [REDACTED]\n  name: DB_PASSWORD\n- value: 5432\n  name: PORT\n",
  ])
}

test "a value is hidden and followed where its XML element has a sensitive name" with scenarios {
  expect_followed([
    `<add value="80" key="port"/><add value="[REDACTED]" key="password"/>`,
    `<property name="password" type="string" value="[REDACTED]"/>`,
    "<property><name>db.password</name><description>x</description><value>[REDACTED]</value>"
      + "</property>",
    "<context-param>\n <param-name>db.password</param-name>\n"
      + " <param-value>[REDACTED]</param-value>\n</context-param>",
    `<entry type="s" key="password">[REDACTED]</entry>`,
  ])
}

test "the value of a sensitive name's neighbor stays" with scenarios {
  expect_unchanged([
    "- name: DB_PASSWORD\n  valueFrom: vault\n- name: PORT\n  value: 5432\n",
    `[{"value":"5432","name":"port"},{"name":"password"},{"value":"on","name":"debug"}]`,
  ])
}

test "a private key in PuTTY's format or SSH2's is hidden, and followed" with scenarios {
  keys: List<Text> = [
    "PuTTY-User-Key-File-3: ssh-ed25519\nEncryption: none\nComment: k\nPublic-Lines: 1\nAAAAC3Nz\n"
      + "Private-Lines: 1\n[REDACTED]\nPrivate-MAC: 0a1b\n",
    "---- BEGIN SSH2 ENCRYPTED PRIVATE KEY ----\n[REDACTED]\n"
      + "---- END SSH2 ENCRYPTED PRIVATE KEY ----\n",
  ]
  line_break = each("\n", "\r\n")
  files = keys.map(key => key.replace("\n", line_break))
  expect_followed(files.map(file => file[..]))
}

test "a private key's lines are one secret, and a public key stays" with scenarios {
  with_desk(desk => {
    expect desk.new_copies(["Private-Lines: 2\nAAAAIH\nZq81kf\nPrivate-MAC: 0a1b\n"])
      == ["Private-Lines: 2\n[SECRET-1]\nPrivate-MAC: 0a1b\n"]
    public = "---- BEGIN SSH2 PUBLIC KEY ----\nAAAAC3Nz\n---- END SSH2 PUBLIC KEY ----\n"
    expect desk.new_copies([public]) == [public]
  })
}

test "a connection string's password is hidden and followed without its quotes" with scenarios {
  expect_followed([
    `Server=db;Pwd={[REDACTED]};Encrypt=yes`,
    `<add connectionString="Server=db;Password=&quot;[REDACTED]&quot;;x=1"/>`,
  ])
}

test "a connection string's password goes on past a quoted semicolon or an entity" with scenarios {
  (file, expected) = each(
    (`Server=db;Pwd={a;[REDACTED]};Encrypt=yes`, `Server=db;Pwd={[SECRET-1]};Encrypt=yes`),
    (`Server=db;Pwd={a;b}}c d};Encrypt=yes`, `Server=db;Pwd={[SECRET-1]};Encrypt=yes`),
    (
      `<add connectionString="Server=db;Password=hun&amp;ter&#50;2;x=1"/>`,
      `<add connectionString="Server=db;Password=[SECRET-1];x=1"/>`,
    ),
  )
  with_desk(desk => { expect desk.copies_of([file]) == [expected] })
}

// Looking up and releasing

const session_log =
  "WARN refresh token: expired\nINFO session expired for ann@example.com on 10.0.0.5"

const session_copy =
  "WARN refresh token: [SECRET-1]\nINFO session [SECRET-1] for [EMAIL-2] on [IP-3]"

test "only an officer looks up or releases a stand-in, and only one that was given out"
    with scenarios {
  with_desk(desk => {
    file = desk.attach(session_log)
    expect desk.look_up("IP-3").status() == 404
    expect desk.copy_of(file) == session_copy
    expect desk.look_up("IP-3").body == `{"stand_in":"IP-3","value":"10.0.0.5","released":false}`
    for name in ["EMAIL-3", "IP-4", "IP-0", "IP-03", "10.0.0.5"] {
      expect desk.look_up(name).status() == 404
      expect desk.release(name) == 404
    }

    expect desk.officer.get("/tickets/nothing/stand-ins/IP-3").status() == 404
    for other in [desk.agent, desk.employee] {
      for ticket in [desk.ticket[..], "/tickets/nothing"] {
        for name in ["IP-3", "EMAIL-3", "IP-4", "nothing"] {
          expect other.get("{ticket}/stand-ins/{name}").status() == 403
          expect other.put("{ticket}/releases/{name}", "").status() == 403
          expect other.delete("{ticket}/releases/{name}").status() == 403
        }
      }
    }
  })
}

test "a value is looked up as it's written, whichever copy first needed it" with scenarios {
  with_desk(desk => {
    files = ["10.0.0.1 10.0.0.2", `{"to":"m\u00fcller@example.com"}`, "pw=\"é\u{1b}[m x\""]
    expect desk.copies_of(files) == ["[IP-1] [IP-2]", `{"to":"[EMAIL-3]"}`, `pw="[SECRET-4]"`]
    expect ["IP-1", "IP-2", "EMAIL-3", "SECRET-4"].map(name => desk.look_up(name).text_at("value"))
      == ["10.0.0.1", "10.0.0.2", `m\u00fcller@example.com`, "é\u{1b}[m x"]
  })
}

fn Desk.released(self) -> List<Text> {
  list = @agent.get("{@ticket}/releases")
  List.filled_by(list.int_at("releases.size"), at => list.text_at("releases.{at}.stand_in"))
}

test "releases are listed oldest first, to whoever sees the ticket, until they're withdrawn"
    with scenarios {
  with_desk(desk => {
    expect desk.copies_of([session_log]) == [session_copy]
    expect ["IP-3", "SECRET-1", "EMAIL-2"].map(name => desk.release(name)) == [201, 201, 201]
    list = desk.agent.get("{desk.ticket}/releases")
    at = list.text_at("releases.0.at")
    expect list.json_at("releases.0")
      == json.object().put("stand_in", "IP-3").put("by", "olga").put("at", at).finish()

    scenarios.wait(1m)
    omar = Desk { ..desk, officer: hire(desk.officer, "omar", "officer") }
    expect omar.release("IP-3") == 200
    olga = desk.officer.get("/people").text_at("people.0.id")
    expect omar.officer.delete("/people/{olga}").status() == 204
    for client in [desk.agent, desk.employee, omar.officer] {
      expect client.get("{desk.ticket}/releases").body == list.body
    }

    expect hire(omar.officer, "ed", "employee").get("{desk.ticket}/releases").status() == 404
    expect desk.released() == ["IP-3", "SECRET-1", "EMAIL-2"]
    expect omar.look_up("IP-3").json_at("released") == "true"

    expect ["EMAIL-3", "IP-3", "IP-3"].map(name => omar.withdraw(name)) == [404, 204, 404]
    expect omar.look_up("IP-3").json_at("released") == "false"
    expect omar.release("IP-3") == 201
    expect desk.released() == ["SECRET-1", "EMAIL-2", "IP-3"]

    expect desk.employee.delete(desk.ticket).status() == 204
    expect desk.agent.get("{desk.ticket}/releases").status() == 404
    expect omar.release("IP-3") == 404
  })
}

test "a released value shows in its ticket alone, until it's withdrawn" with scenarios {
  with_desk(desk => {
    file = desk.attach(session_log)
    expect desk.copy_of(file) == session_copy
    expect desk.release("SECRET-1") == 201 and desk.release("SECRET-1") == 200
    expect desk.copy_of(file) == session_copy.replace("[SECRET-1]", "expired")
    kill()
    start([])
    expect desk.copy_of(file) == session_copy.replace("[SECRET-1]", "expired")
    other = desk.with_new_ticket()
    expect other.copies_of([session_log]) == [session_copy]
    expect desk.withdraw("SECRET-1") == 204
    expect desk.copy_of(file) == session_copy
  })
}

test "a released value shows in later files and their names, but not in a withheld file"
    with scenarios {
  with_desk(desk => {
    expect desk.copies_of([session_log]) == [session_copy]
    expect desk.release("IP-3") == 201
    file = desk.attach("[IP-3] is 10.0.0.5, not 10.0.0.50", "to 10.0.0.5.log")
    expect desk.copy_of(file) == "[IP-3] is 10.0.0.5, not [IP-4]"
    expect desk.agent.get("{desk.ticket}/attachments").text_at("attachments.1.name")
      == "to 10.0.0.5.log"
    expect desk.agent.get(desk.attach("10.0.0.5\u{0}")).text_at("error") == "withheld"
  })
}

test "a release shows a shorter value inside its own, and none of a longer one" with scenarios {
  (name, expected) = each(
    ("SECRET-2", "Token: [SECRET-1]\nnext request ok"),
    ("SECRET-1", "Token: request failed\nnext [SECRET-2] ok"),
  )
  with_desk(desk => {
    file = desk.attach("Token: request failed\nnext request ok")
    expect desk.copy_of(file) == "Token: [SECRET-1]\nnext [SECRET-2] ok"
    expect desk.release(name) == 201
    expect desk.copy_of(file) == expected
  })
}

test "a term keeps a value from being released, or puts it back behind its stand-in"
    with scenarios {
  (log, name, hidden) = each(
    (`{"to":"m\u00fcller@example.com"}`, "EMAIL-1", `{"to":"[EMAIL-1]"}`),
    ("to MÜLLER@example.com", "EMAIL-1", "to [EMAIL-1]"),
    ("to mül\u{1b}[1mler@example.com", "EMAIL-1", "to [EMAIL-1]"),
    (`{"pw":"Mül\u001b[1mler1"}`, "SECRET-1", `{"pw":"[SECRET-1]"}`),
    (`pw=M\u00fcller1`, "SECRET-1", "pw=[SECRET-1]"),
  )
  with_desk(desk => {
    file = desk.attach(log)
    expect desk.copy_of(file) == hidden
    expect desk.release(name) == 201
    expect desk.copy_of(file) == log
    term = add_term(desk.officer, "Müller").text_at("id")
    expect desk.copy_of(file) == hidden
    expect desk.release(name) == 200
    expect desk.officer.delete("/terms/{term}").status() == 204
    expect desk.copy_of(file) == log
    expect desk.withdraw(name) == 204
    expect add_term(desk.officer, "Müller").status() == 201
    expect desk.release(name) == 409 and desk.released() == []
  })
}

test "a term's own stand-in isn't released, and one beside a value doesn't count" with scenarios {
  with_desk(desk => {
    for term in ["falcon", `"a`] { expect add_term(desk.officer, term).status() == 201 }
    file = desk.attach(`falcon10.0.0.1 pw=a\tb`)
    expect desk.copy_of(file) == "[TERM-1][IP-2] pw=[SECRET-3]"
    expect ["TERM-1", "IP-2", "SECRET-3"].map(name => desk.release(name)) == [409, 201, 201]
    expect desk.copy_of(file) == `[TERM-1]10.0.0.1 pw=a\tb`
  })
}

test "of officers who release a value at once, one gets 201" with scenarios {
  with_desk(desk => {
    expect desk.copies_of([session_log]) == [session_copy]
    statuses = simulate(only: [], () => tasks.map_index(3, _ => desk.release("IP-3")))
    expect statuses.sorted() == [200, 200, 201]
    expect desk.released() == ["IP-3"]
  })
}

test "a release that races with its ticket's deletion or its officer's removal doesn't break"
    with scenarios {
  with_desk(desk => {
    expect desk.copies_of([session_log]) == [session_copy]
    omar = hire(desk.officer, "omar", "officer")
    olga = "/people/{omar.get("/people").text_at("people.0.id")}"
    (path, refusal) = each((copy desk.ticket, 404), (olga, 401))
    statuses = simulate(only: [], () => tasks.map_index(2, i => {
      if i == 0 { desk.release("IP-3") } else { omar.delete(path).status() }
    }))

    expect statuses == [201, 204] or statuses == [refusal, 204]
  })
}

test "what an officer does with a value is logged, and the value isn't" with scenarios {
  with_desk(desk => {
    olga = desk.officer.get("/people").text_at("people.0.id")
    expect desk.copies_of([session_log]) == [session_copy]
    since = scenarios.checkpoint()
    expect desk.look_up("IP-3").status() == 200
    expect desk.look_up("10.0.0.5").status() == 404
    expect desk.release("SECRET-1") == 201 and desk.withdraw("SECRET-1") == 204
    ticket = desk.ticket.trim_prefix("/tickets/")
    expect has_line(since.log_lines(), ["value looked up", olga, ticket, "IP-3"])
    expect has_line(since.log_lines(), ["value released", olga, ticket, "SECRET-1"])
    expect has_line(since.log_lines(), ["release withdrawn", olga, ticket, "SECRET-1"])
    expect since.places_reached("10.0.0.5") == [] and since.places_reached("expired") == []
  })
}

test "a release that's retried after its withdrawal isn't made or logged again" with scenarios {
  with_desk(desk => {
    expect desk.copies_of([session_log]) == [session_copy]
    retrying = Desk { ..desk, officer: desk.officer.with_header("idempotency-key", "key") }
    expect retrying.release("IP-3") == 201 and desk.withdraw("IP-3") == 204
    since = scenarios.checkpoint()
    expect retrying.release("IP-3") == 201
    expect desk.released() == [] and not since.was_logged("value released")
  })
}

// Harmless addresses

test "only an officer sees or changes the harmless addresses, which come in pages" with scenarios {
  with_desk(desk => {
    expect desk.officer.get("/harmless").json_at("addresses") == "[]"
    ids = ["::1", "git@github.com"].map(
      address => add_harmless(desk.officer, address).text_at("id")
    )
    for other in [desk.agent, desk.employee] {
      expect other.get("/harmless").status() == 403
      expect other.get("/harmless?limit=0").status() == 403
      expect add_harmless(other, "::1").status() == 403
      expect other.post("/harmless", "\{").status() == 403
      for id in [ids[0][..], "nothing"] { expect other.delete("/harmless/{id}").status() == 403 }
    }

    again = add_harmless(desk.officer, "::1")
    expect again.status() == 200 and again.text_at("id") == ids[0]
    first = desk.officer.get("/harmless?limit=1")
    expect first.json_at("addresses") == "[\{\"id\":\"{ids[0]}\",\"address\":\"::1\"}]"
    expect desk.officer.get("/harmless?from={first.text_at("next")}").text_at("addresses.0.id")
      == ids[1]
    expect desk.officer.get("/harmless?limit=0").status() == 400
    expect desk.officer.delete("/harmless/{ids[0]}").status() == 204
    expect desk.officer.delete("/harmless/{ids[0]}").status() == 404
    expect desk.officer.get("/harmless").int_at("addresses.size") == 1
  })
}

test "a harmless address has to be found whole, as one address" with scenarios {
  with_desk(desk => {
    for good in ["127.0.0.1", "::ffff:10.0.0.1", "00:1a:2b:3c:4d:5e", "jörg%40example.com"] {
      expect add_harmless(desk.officer, good).status() == 201
    }

    for bad in [
      "",
      "expired",
      "10.0.0.0/8",
      "127.0.0.1:80",
      " 127.0.0.1",
      "::1 ::2",
      "1.2.3.4.5.6",
      "a@b.example@c.example",
      "root@localhost",
      "pw=::1",
      "10.0.\u{1b}[m0.1",
    ] {
      expect (bad, add_harmless(desk.officer, bad).status()) == (bad, 400)
    }
  })
}

test "a harmless address shows in older files and their names, while it's listed and has no term"
    with scenarios {
  with_desk(desk => {
    file = desk.attach("127.0.0.1 127.0.0.10 git@github.com 10.0.0.5", "127.0.0.1.log")
    local = add_harmless(desk.officer, "127.0.0.1").text_at("id")
    expect add_harmless(desk.officer, "git@github.com").status() == 201
    kill()
    start([])
    expect desk.copy_of(file) == "127.0.0.1 [IP-2] git@github.com [IP-4]"
    expect desk.agent.get("{desk.ticket}/attachments").text_at("attachments.0.name")
      == "127.0.0.1.log"
    expect desk.look_up("IP-1").json_at("released") == "false"

    expect desk.officer.delete("/harmless/{local}").status() == 204
    expect add_term(desk.officer, "github").status() == 201
    expect desk.copy_of(file) == "[IP-1] [IP-2] [EMAIL-3] [IP-4]"
  })
}

test "a harmless address is hidden in a ticket where it's a secret, until it's released there"
    with scenarios {
  with_desk(desk => {
    other = desk.with_new_ticket()
    expect add_harmless(desk.officer, "10.9.8.7").status() == 201
    (log, others_log) = (desk.attach("ping 10.9.8.7"), other.attach("ping 10.9.8.7"))
    expect desk.copy_of(log) == "ping 10.9.8.7" and other.copy_of(others_log) == "ping 10.9.8.7"
    config = desk.attach("password=10.9.8.7")
    expect desk.copy_of(log) == "ping [IP-1]" and desk.copy_of(config) == "password=[IP-1]"
    expect other.copy_of(others_log) == "ping 10.9.8.7"
    expect desk.release("IP-1") == 201
    expect desk.copy_of(log) == "ping 10.9.8.7" and desk.copy_of(config) == "password=10.9.8.7"
  })
}

test "whatever fails, what was acknowledged of a release or an address counts in the next copy"
    with scenarios {
  with_desk(desk => {
    file = desk.attach("10.0.0.1 10.0.0.2 10.0.0.3 10.0.0.4")
    listed = add_harmless(desk.officer, "10.0.0.4").text_at("id")
    expect desk.copy_of(file) == "[IP-1] [IP-2] [IP-3] 10.0.0.4" and desk.release("IP-3") == 201
    replies = simulate(() => tasks.map_index(5, i => match i {
      0 => desk.officer.put("{desk.ticket}/releases/IP-1", "")
      1 => add_harmless(desk.officer, "10.0.0.2")
      2 => desk.officer.delete("{desk.ticket}/releases/IP-3")
      3 => desk.officer.delete("/harmless/{listed}")
      else => desk.agent.get(file)
    }))

    later = desk.copy_of(file)
    for i, word in ["10.0.0.1", "10.0.0.2", "[IP-3]", "[IP-4]"] {
      if replies[i].end is :status(201 | 204) { expect later.split(' ').get(i) == word }
    }
  })
}

test "a change to the harmless addresses is logged, and the address isn't" with scenarios {
  with_desk(desk => {
    olga = desk.officer.get("/people").text_at("people.0.id")
    since = scenarios.checkpoint()
    id = add_harmless(desk.officer, "10.9.8.7").text_at("id")
    expect add_harmless(desk.officer, "10.9.8.7:80").status() == 400
    expect desk.officer.delete("/harmless/{id}").status() == 204
    expect has_line(since.log_lines(), ["harmless address added", olga, id])
    expect has_line(since.log_lines(), ["harmless address removed", olga, id])
    expect since.places_reached("10.9.8.7") == []
  })
}

// A model of the copies

// A word of a file or of its name. `value` is what a copy may hide of it, after the `setting`.
table Word | setting: Str | value: Str         | label: Str {
  filler   | ""           | "ok"               | ""
  host     | ""           | "10.0.0.1"         | "IP"
  address  | ""           | "ann@example.com"  | "EMAIL"
  secret   | "pw="        | "[REDACTED]"         | "SECRET"
  repeat   | ""           | "[REDACTED]"         | "SECRET"
  term     | ""           | "falcon"           | "TERM"
  capitals | ""           | "FALCON"           | "TERM"
  set_host | "pw="        | "10.0.0.1"         | "SECRET"
  has_term | ""           | "a@falcon.example" | "EMAIL"
}

type Format = plain | container | binary
type Words = List<Word> where it.size <= 4
type TicketNumber = Int where 0 <= it < 2
data Upload { ticket: TicketNumber, name: Word, words: Words, format: Format }

type Step =
  | attach(Upload)
  | download(u8)
  | remove(u8)
  | list(TicketNumber)
  | toggle_term
  | toggle_release(u8)
  | toggle_harmless(u8)
  | restart

type Steps = List<Step> where it.size <= 14

data Numbered { ticket: Int, value: Text, name: Text, is_released: Bool = false }

data Model {
  files: List<(Upload, Text)> = [],  // with their paths
  removed: List<(Upload, Text)> = [],
  term_id: Text? = none,
  numbered: List<Numbered> = [],          // in the order that they were first found
  harmless_ids: Map<Text, Text> = Map(),  // by address
}

fn Word.written(self) -> Text { @setting + @value }

// No word begins its line, so each is a value by itself.
fn Format.write(self, words: [Text]) -> Text {
  line = "at {words.join(" ")}"
  match self {
    :plain => "{line}\n"
    :container => json.object().put("log", "{line}\n").finish()
    :binary => "{line}\u{0}"
  }
}

fn Upload.sets_secret(self, value: Str) -> Bool {
  words = if @format is :binary { [] } else { @words.map(word => word) }
  (words + [@name]).any(word => word.setting != "" and word.value == value)
}

fn Model.has_term(self, value: Str) -> Bool {
  @term_id is not none and value.lower_ascii().contains("falcon")
}

fn Model.show(edit self, ticket: Int, word: Word) -> Text {
  is_secret =
    (@files + @removed).any(((file, _)) => file.ticket == ticket and file.sets_secret(word.value))
  is_found = match word {
    :filler => false
    :host | :address | :secret | :set_host | :has_term => true
    :repeat => is_secret
    :term | :capitals => @term_id is not none
  }

  if not is_found { return word.written() }
  values = @numbered.filter(it => it.ticket == ticket)
  found = values.first_where(it => it.value == word.value)
    else Numbered { ticket, value: word.value, name: "{word.label}-{values.size + 1}" }
  @numbered.push_unique(found)

  may_show = found.is_released or (@harmless_ids.has(word.value) and not is_secret)
  if may_show and not @has_term(word.value) {
    word.written()
  } else {
    "{word.setting}[{found.name}]"
  }
}

fn Model.toggle_release(edit self, desks: [Desk], at: Size) {
  Numbered { ticket, value, name, is_released } = copy @numbered[at]
  looked_up = desks[ticket].look_up(name)
  expect looked_up.text_at("value") == value and looked_up.json_at("released") == "{is_released}"
  if is_released {
    expect desks[ticket].withdraw(name) == 204
  } else {
    expect desks[ticket].release(name) == if @has_term(value) { 409 } else { 201 }
  }

  @numbered[at].is_released = not is_released and not @has_term(value)
}

fn Model.toggle_harmless(edit self, officer: TestClient, address: Str) {
  if @harmless_ids.swap_remove(address) is some(id) {
    expect officer.delete("/harmless/{id}").status() == 204
  } else {
    @harmless_ids.put(address, add_harmless(officer, address).text_at("id"))
  }
}

fn Model.download(edit self, agent: TestClient, at: Size) {
  (file, path) = copy @files[at]
  reply = agent.get(path)
  if file.format is :binary {
    expect reply.status() == 403
    return
  }

  sent_name = reply.header("content-disposition").cut_text("filename*=UTF-8''").1
  expect sent_name?.percent_decode() == @show(file.ticket, file.name)
  expect reply.body == file.format.write(file.words.map(word => @show(file.ticket, word)))
}

// The proofs don't reach the routes, so this checks that they join the proved parts rightly.
fn compare_with_model(steps: [Step]) {
  with_desk(desk => {
    desks = [copy desk, desk.with_new_ticket()]
    var model = Model {}
    for step in steps {
      match step {
        :attach(file) => {
          text = file.format.write(file.words.map(word => word.written()))
          model.files.push((file, desks[file.ticket].attach(text, file.name.written())))
        }
        :download(pick) => if not model.files.is_empty() {
          model.download(desk.agent, Int(pick) % model.files.size)
        }
        :remove(pick) => if not model.files.is_empty() {
          file = model.files.remove(Int(pick) % model.files.size)
          remover = if pick < 128 { desk.employee } else { desk.officer }
          expect remover.delete(file.1).status() == 204
          model.removed.push(file)
        }
        :list(ticket) => {
          reply = desk.agent.get("{desks[ticket].ticket}/attachments")
          files = model.files.filter(it => it.0.ticket == ticket)
          expect reply.int_at("attachments.size") == files.size
          for at, (file, _) in files {
            expect reply.text_at("attachments.{at}.name") == model.show(ticket, file.name)
          }
        }
        :toggle_term => if model.term_id.take() is some(id) {
          expect desk.officer.delete("/terms/{id}").status() == 204
        } else {
          model.term_id = add_term(desk.officer, "Falcon").text_at("id")
        }
        :toggle_release(pick) => if not model.numbered.is_empty() {
          model.toggle_release(desks, Int(pick) % model.numbered.size)
        }
        :toggle_harmless(pick) => {
          word = [Word.host, Word.address, Word.has_term][Int(pick) % 3]
          model.toggle_harmless(desk.officer, word.value)
        }
        :restart => {
          kill()
          start([])
        }
      }
    }

    for at in 0..model.files.size { model.download(desk.agent, at) }
    for (file, path) in model.files {
      expect desk.officer.get("{path}/original").body
        == file.format.write(file.words.map(word => word.written()))
    }

    for (file, path) in model.removed { expect desks[file.ticket].is_gone(path) }
  })
}

test "agents get what a plain model gives, through any files, terms and restarts" (steps: Steps)
    with scenarios {
  set_time_limit(5m)
  compare_with_model(steps)
}

// A quick run draws only a few short lists, so this one has every kind of step and word.
test "agents get what a plain model gives, through one step of each kind" with scenarios {
  repeats: Words = [:host, :repeat, :term, :capitals]
  format = each(Format.all)
  compare_with_model([
    :attach(Upload { ticket: 0, name: :address, words: repeats, format: :container }),
    :attach(Upload { ticket: 1, name: :term, words: repeats, format: :plain }),
    :download(0),
    :attach(Upload { ticket: 0, name: :filler, words: [:secret, :address], format }),
    :toggle_term,
    :list(1),
    :restart,
    :download(0),
    :download(1),
    :toggle_term,
    :remove(2),
    :list(0),
  ])
}

test "agents get what a plain model gives, as values are shown and hidden again" with scenarios {
  words: Words = [:host, :address, :has_term, :repeat]
  downloads: List<Step> = [:download(0), :download(1)]
  changes: List<Step> = [
    :toggle_harmless(0),
    :toggle_harmless(2),
    :attach(Upload { ticket: 0, name: :secret, words: [:set_host], format: each(Format.all) }),
    :toggle_release(0),
    :toggle_release(2),
    :toggle_term,
    :toggle_release(5),
    :restart,
    :toggle_term,
    :toggle_release(0),
    :toggle_harmless(2),
  ]
  uploads: List<Step> = [
    :attach(Upload { ticket: 0, name: :host, words, format: :container }),
    :attach(Upload { ticket: 1, name: :host, words, format: :plain }),
  ]
  compare_with_model(uploads + changes.flat_map(change => downloads + [change]))
}

test "a secret in a file's name is followed, even if the file is withheld" with scenarios {
  with_desk(desk => {
    _ = desk.attach(each("text", "\u{0}"), "pw=[REDACTED]")
    expect desk.copy_of(desk.attach("tried [REDACTED]")) == "tried [SECRET-1]"
  })
}

// Every route

// A customer here is one employee. Agents and officers work for all of them.
fn set_up_customer(name: Str) -> Customer {
  desk = Desk.staff("{name}-agent", name)
  file = desk.attach("{name} is at 10.0.0.1", "{name}.log")
  _ = desk.copy_of(file)
  _ = desk.officer.get("{file}/original")
  _ = desk.employee.delete(desk.attach("pw={name}-secret", "{name}.env"))
  _ = desk.look_up("IP-1")
  _ = desk.release("IP-1")
  _ = desk.withdraw("IP-1")
  _ = desk.release("IP-1")
  _ = add_term(desk.officer, "falcon")
  _ = add_harmless(desk.officer, "127.0.0.1")
  spare = logged_in(name)
  Customer {
    people: [desk.employee],
    staff: [desk.officer, desk.agent],
    staff_only: [
      "/people/*",
      "/terms/*",
      "/harmless/*",
      "GET /tickets/:id/attachments/:file/*",
      "/tickets/:id/stand-ins/*",
      "/tickets/:id/releases/:name",
    ],
    refused: [
      (desk.agent, "/people/*"),
      (desk.agent, "/terms/*"),
      (desk.agent, "/harmless/*"),
      (desk.agent, "/tickets/:id/attachments/:file/original"),
      (desk.agent, "/tickets/:id/stand-ins/*"),
      (desk.agent, "POST PUT DELETE /tickets/*"),
    ],
    leavers: [(spare, spare.new_request("POST", "/logout", ""))],
  }
}

test "each route keeps employees apart, and keeps to its roles" with scenarios {
  set_time_limit(5m)
  access_test.run(with_server, set_up_customer)
}

test "no sequence of requests breaks a rule" (seed: request_search.Seed) with scenarios {
  set_time_limit(5m)
  request_search.run(with_server, seed, set_up_customer)
}

// The file has other values in each of two worlds, and the agent has to be sent just the same.
test "an agent can't tell anything about a value, not even its length" with scenarios {
  two_worlds.run(with_server, worlds => {
    Desk { officer, agent, employee, ticket } = Desk.staff()
    reply = worlds.secretly_either(
      owner: officer,
      outsiders: [agent, anonymous()],
      () => try_attach(employee, ticket, "10.0.0.1.log", "password=abc ann=a@b.example"),
      () => try_attach(
        employee,
        ticket,
        "192.168.0.10.log",
        "password=abcdefgh ann=ann@example.com",
      ),
    )
    _ = agent.get("{ticket}/attachments")
    _ = agent.get("{ticket}/attachments/{reply.text_at("id")}")
  })
}

test "an agent can't tell anything about what's in a withheld file" with scenarios {
  two_worlds.run(with_server, worlds => {
    desk = Desk.staff()
    _ = desk.attach("tried [REDACTED]")
    _ = worlds.secretly_either(
      owner: desk.officer,
      outsiders: [desk.agent, anonymous()],
      () => try_attach(desk.employee, desk.ticket, "a", "password=[REDACTED]\n\u{0}"),
      () => try_attach(desk.employee, desk.ticket, "a", [0xff]),
    )
  })
}
