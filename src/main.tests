// These tests run the real server on a simulated network, disk and clock.
import json
import tasks
import server/access_test { Customer }
import server/request_search
import server/scenarios { anonymous, kill, start, TestClient }
import server/two_worlds
import ./help_desk {
  add_harmless, add_term, Desk, expect_followed, expect_unchanged, hire, logged_in, try_attach,
  with_desk,
}
import ./scan/helpers { highlighted }

pub fn with_server(scenario: fn()) {
  settings: List<Text> = ["OFFICER_NAME=olga", "OFFICER_PASSWORD=olga password"]
  scenarios.run(main, settings: settings, scenario)
}

// Copies

test "values have the same stand-ins in each file of a ticket, and after a restart" with scenarios {
  with_desk(desk => {
    config = desk.attach("admin = ann@example.com\r\nhost = 10.0.0.1\r\npassword = abc\r\n")
    log = desk.attach("10.0.0.2 → 10.0.0.1\tann@example.com token=abc pin=ABC")
    expect desk.copy_of(config) == "admin = [EMAIL-1]\r\nhost = [IP-2]\r\npassword = [SECRET-3]\r\n"
    kill()
    start([])
    for _ in 0..2 {
      expect desk.copy_of(log) == "[IP-4] → [IP-2]\t[EMAIL-1] token=[SECRET-3] pin=[SECRET-5]"
    }

    expect desk.officer.get(log).body == desk.copy_of(log)
    expect desk.employee.get(log).status() == 403
  })
}

test "a secret from one file is hidden throughout its ticket, and in no other" with scenarios {
  with_desk(desk => {
    other = desk.with_new_ticket()
    line = "10.0.0.1 tried hunter2 1 time"
    (log, others_log) = (desk.attach(line), other.attach(line))
    expect desk.copy_of(log) == "[IP-1] tried hunter2 1 time"
    config = desk.attach("password=hunter2\npin=1\n# was hunter2")
    expect desk.copy_of(log) == "[IP-1] tried [SECRET-2] 1 time"
    expect desk.copy_of(config) == "password=[SECRET-2]\npin=[SECRET-3]\n# was [SECRET-2]"
    expect other.copy_of(others_log) == "[IP-1] tried hunter2 1 time"
  })
}

test "a secret is followed, though it was hidden along with what's around it" with scenarios {
  config = each(
    "password=[REDACTED]&user=ann",
    "Pwd=[REDACTED];Server=db",
    "token=[REDACTED] was refused",
    "Cookie: sessionid=[REDACTED]; theme=dark",
    `{'password': ['[REDACTED]']}`,
  )
  with_desk(desk => {
    _ = desk.attach(config)
    expect desk.copy_of(desk.attach("tried [REDACTED]")) == "tried [SECRET-1]"
  })
}

test "the password in a MySQL address is hidden, and followed" with scenarios {
  lines = [
    "DSN=app:[REDACTED]@tcp(db:3306)/shop",
    `{"dsn":"root:[REDACTED]@unix(/tmp/my.sock)/shop"}`,
    "mysql://app:[REDACTED]@tcp(db)/shop",
    "app@tcp(db:3306)/shop refused [REDACTED]",
  ]
  expected = [
    "DSN=app:[SECRET-1]@tcp(db:3306)/shop",
    `{"dsn":"root:[SECRET-2]@unix(/tmp/my.sock)/shop"}`,
    "mysql://app:[SECRET-1]@tcp(db)/shop",
    "app@tcp(db:3306)/shop refused [SECRET-1]",
  ]
  with_desk(desk => {
    expect desk.copies_of([lines.join("\n")]) == [expected.join("\n")]
  })
}

test "a stand-in says nothing about another ticket" with scenarios {
  with_desk(desk => {
    other = desk.with_new_ticket()
    expect desk.copy_of(desk.attach("10.0.0.1 10.0.0.2")) == "[IP-1] [IP-2]"
    file = other.attach("10.0.0.2")
    expect other.copy_of(file) == "[IP-1]"
    expect desk.agent.get(file.replace(other.ticket, desk.ticket)).status() == 404
  })
}

test "an agent gets a file's name scrubbed too" with scenarios {
  with_desk(desk => {
    reply = desk.agent.get(desk.attach("from 10.0.0.9", "ann@example.com 10.0.0.9.log"))
    expect reply.body == "from [IP-2]"
    expect not reply.contains("example") and not reply.contains("10.0.0")
    list = "{desk.ticket}/attachments"
    expect desk.agent.get(list).text_at("attachments.0.name") == "[EMAIL-1] [IP-2].log"
    for client in [desk.employee, desk.officer] {
      expect client.get(list).text_at("attachments.0.name") == "ann@example.com 10.0.0.9.log"
    }

    expect hire(desk.officer, "ed", "employee").get(list).status() == 404
  })
}

test "a file that isn't text is listed, and withheld" with scenarios {
  with_desk(desk => {
    reply = desk.agent.get(desk.attach(concat(["plain words", [each(u8(0), u8(0xff))]])))
    expect reply.status() == 403 and reply.text_at("error") == "withheld"
    expect not reply.contains("plain words")
    expect desk.agent.get("{desk.ticket}/attachments").json_at("attachments.0.withheld") == "true"
  })
}

test "whatever fails or races, no stand-in that was sent is changed or given out again"
    with scenarios {
  with_desk(desk => {
    files = [1, 2, 3].map(i => desk.attach("10.0.0.{i} ann@example.com"))
    replies = simulate(() => tasks.map_index(3, i => desk.agent.get(files[i])))
    later = files.reversed().map(file => desk.copy_of(file)).reversed()
    for i, reply in replies {
      if reply.end is :status(200) { expect reply.body == later[i] }
    }

    expect Set.of(later.map(text => copy text.cut(' ').0)).size == 3
    expect later.all(text => text.ends_with(" [EMAIL-2]"))
  })
}

test "agents who download at the same time all get their copies" with scenarios {
  with_desk(desk => {
    files = List.filled_by(5, i => desk.attach("10.0.0.{i}"))
    bodies = simulate(only: [], () => tasks.map_index(5, i => desk.copy_of(files[i])))
    expect bodies.sorted() == ["[IP-1]", "[IP-2]", "[IP-3]", "[IP-4]", "[IP-5]"]
  })
}

// JSON logs

test "a secret is hidden in a JSON log, and the escapes beside it stay" with scenarios {
  (file, expected) = each(
    (`{"log":"config:\ntoken=Zq81kfw2\n"}`, `{"log":"config:\ntoken=[SECRET-1]\n"}`),
    (
      `{"log":"GET / HTTP/1.1\r\nCookie: sid=Zq81kfw2\r\nAccept: text/html\r\n"}`,
      `{"log":"GET / HTTP/1.1\r\nCookie: [SECRET-1]\r\nAccept: text/html\r\n"}`,
    ),
    (
      `{"log":"env:\nDB_PASSWORD=two words\nDB_PORT=5432\n\u001b[32mtoken\u001b[0m=Zq81kfw2\n"}`,
      `{"log":"env:\nDB_PASSWORD=[SECRET-1]\nDB_PORT=5432\n\u001b[32mtoken\u001b[0m=[SECRET-2]\n"}`,
    ),
    (
      `{"db":"postgres:\/\/app:Zq81kfw2@db\/x","url":"/a?u=1\u0026token=[REDACTED]\u0026n=2"}`,
      `{"db":"postgres:\/\/app:[SECRET-1]@db\/x","url":"/a?u=1\u0026token=[SECRET-2]\u0026n=2"}`,
    ),
  )
  with_desk(desk => { expect desk.copies_of([file]) == [expected] })
}

test "a secret from a JSON log is hidden in the ticket's other files" with scenarios {
  with_desk(desk => {
    files = [`{"log":"DB_PASSWORD=[REDACTED]\n","stream":"stdout"}`, "login with [REDACTED] failed"]
    expect desk.copies_of(files)
      == [`{"log":"DB_PASSWORD=[SECRET-1]\n","stream":"stdout"}`, "login with [SECRET-1] failed"]
  })
}

test "an address has one stand-in, whatever escapes are beside it" with scenarios {
  with_desk(desk => {
    file =
      `{"to":"Ann \u003cann@example.com\u003e","cc":"x\nann@example.com","from":"ann@example.com"}`
    expect desk.copies_of([file])
      == [`{"to":"Ann \u003c[EMAIL-1]\u003e","cc":"x\n[EMAIL-1]","from":"[EMAIL-1]"}`]
  })
}

test "a term or an address is hidden with the escapes in it" with scenarios {
  with_desk(desk => {
    expect add_term(desk.officer, "Müller").status() == 201
    expect desk.copies_of([`{"name":"M\u00fcller","mail":"jos\u00e9@example.com"}`])
      == [`{"name":"[TERM-1]","mail":"[EMAIL-2]"}`]
  })
}

test "a sensitive name's string is hidden whole, and a backslash outside JSON is no escape"
    with scenarios {
  with_desk(desk => {
    lines = [`{"password":"ab\ncd ef"}`, `password=C:\new\tab`, `CORP\nina@example.com`]
    expected = [`{"password":"[SECRET-1]"}`, "password=[SECRET-2]", `CORP\[EMAIL-3]`]
    expect desk.copies_of([lines.join("\n")]) == [expected.join("\n")]
  })
}

test "a term is hidden in a quoted field of CSV, with the escape that it seems to cut"
    with scenarios {
  with_desk(desk => {
    for term in ["robert", "falcon"] { expect add_term(desk.officer, term).status() == 201 }
    expect desk.copies_of([`1,"CORP\robert","C:\temp\falcon"`, `{"user":"CORP\\robert"}`])
      == [`1,"CORP[TERM-1]","C:\temp[TERM-2]"`, `{"user":"CORP\\[TERM-3]"}`]
  })
}

// Color codes

test "a value is hidden though it or its name is partly highlighted" with scenarios {
  (file, expected) = each(
    ("DB_‹PASS›WORD=[REDACTED]", "DB_‹PASS›WORD=[SECRET-1]"),
    ("ann@‹example›.com at ‹10.20›.30.40 on Fal‹con›", "[EMAIL-1] at ‹[IP-2] on [TERM-3]›"),
    (`{"log":"to ann@\u001b[31mexample\u001b[0m.com\n"}`, `{"log":"to [EMAIL-1]\n"}`),
    (`{"password":"‹[REDACTED]›"} [REDACTED]`, `{"password":"‹[SECRET-1]›"} [SECRET-1]`),
    ("Authorization: ‹Bearer› [REDACTED]", "Authorization: ‹Bearer› [SECRET-1]"),
  )
  with_desk(desk => {
    expect add_term(desk.officer, "falcon").status() == 201
    expect desk.copies_of([highlighted(file)]) == [highlighted(expected)]
  })
}

test "a highlighted secret is followed, with any highlighting or none" with scenarios {
  with_desk(desk => {
    expect desk.copies_of([
      highlighted("token=‹Zq81›kfw2"),
      highlighted("saw Zq81kfw2 and Zq‹81›kfw2"),
    ]) == [highlighted("token=‹[SECRET-1]"), "saw [SECRET-2] and [SECRET-3]"]
  })
}

// Everyday files

test "a password in a usual settings file is hidden, and followed" with scenarios {
  expect_followed([
    "define( 'DB_USER', 'ann' );\ndefine( 'DB_PASSWORD', '[REDACTED]' );\n",
    "define( 'AUTH_KEY',         '[REDACTED]' );\n",
    "machine example.com\n  login ann password [REDACTED]\n",
    "SetEnv DB_PASSWORD [REDACTED]\nSetEnv DB_PORT 5432\n",
    "fastcgi_param DB_PASSWORD [REDACTED];\n",
    "requirepass [REDACTED] #prod\n",
    `{"log":"SetEnv DB_PASSWORD [REDACTED]\n","stream":"stdout"}`,
    highlighted("define( 'DB_‹PASS›WORD', '[REDACTED]' );"),
  ])
}

test "a declaration's value is hidden and followed, and not just its type" with scenarios {
  with_desk(desk => {
    expect desk.copies_of([`const password: string = "[REDACTED]";`, "tried [REDACTED]"])
      == [`const password: [SECRET-1] = "[SECRET-2]";`, "tried [SECRET-2]"]
  })
}

test "a sentence about a password isn't a setting" with scenarios {
  expect_unchanged(["Failed password for root\nthe password was changed\n"])
}

test "a flag's value is hidden and followed, in a list or on a continued line" with scenarios {
  expect_followed([
    `{"Cmd":["redis-server","--requirepass","[REDACTED]","--port","6379"]}`,
    "\"Cmd\": [\n  \"redis-server\",\n  \"--requirepass\",\n  \"[REDACTED]\"\n],\n",
    "Command '['mysql', '--password', '[REDACTED]']' returned non-zero exit status 1.",
    "args:\n  - --password\n  - [REDACTED]\n  - --verbose\n",
    "mysql --password \\\n  [REDACTED] \\\n  --verbose\n",
    `{"log":"running [\"mysql\", \"--password\", \"[REDACTED]\"]\n"}`,
  ])
}

test "a flag's value is its list's whole next item, unless that's a flag too" with scenarios {
  with_desk(desk => {
    expect desk.new_copies([`["mysql","--password","two words"]`])
      == [`["mysql","--password","[SECRET-1]"]`]
    flags = `["mysql","--password","--verbose","shop"]`
    expect desk.new_copies([flags]) == [flags]
  })
}

test "a value is hidden and followed where its object has a sensitive name" with scenarios {
  expect_followed([
    `{"Name":"/prod/db/password","Type":"SecureString","Value":"[REDACTED]"}`,
    `[{"value":"ann","name":"user[login]"},{"value":"[REDACTED]","name":"user[password]"}]`,
  ])
}

test "a value is hidden and followed where its YAML item has a sensitive name" with scenarios {
  expect_followed([
    "- name: DB_PASSWORD  # prod\n  value: [REDACTED]\n- name: PORT\n  value: 5432\n",
    "- name: DB_PASSWORD\n  # prod\n  value: [REDACTED]\n",
    "- value: [REDACTED]\n  name: DB_PASSWORD\n- value: 5432\n  name: PORT\n",
  ])
}

test "a value is hidden and followed where its XML element has a sensitive name" with scenarios {
  expect_followed([
    `<add value="80" key="port"/><add value="[REDACTED]" key="password"/>`,
    `<property name="password" type="string" value="[REDACTED]"/>`,
    "<property><name>db.password</name><description>x</description><value>[REDACTED]</value>"
      + "</property>",
    "<context-param>\n <param-name>db.password</param-name>\n"
      + " <param-value>[REDACTED]</param-value>\n</context-param>",
    `<entry type="s" key="password">[REDACTED]</entry>`,
  ])
}

test "the value of a sensitive name's neighbor stays" with scenarios {
  expect_unchanged([
    "- name: DB_PASSWORD\n  valueFrom: vault\n- name: PORT\n  value: 5432\n",
    `[{"value":"5432","name":"port"},{"name":"password"},{"value":"on","name":"debug"}]`,
  ])
}

test "a private key in PuTTY's format or SSH2's is hidden, and followed" with scenarios {
  keys: List<Text> = [
    "PuTTY-User-Key-File-3: ssh-ed25519\nEncryption: none\nComment: k\nPublic-Lines: 1\nAAAAC3Nz\n"
      + "Private-Lines: 1\n[REDACTED]\nPrivate-MAC: 0a1b\n",
    "---- BEGIN SSH2 ENCRYPTED PRIVATE KEY ----\n[REDACTED]\n"
      + "---- END SSH2 ENCRYPTED PRIVATE KEY ----\n",
  ]
  line_break = each("\n", "\r\n")
  files = keys.map(key => key.replace("\n", line_break))
  expect_followed(files.map(file => file[..]))
}

test "a private key's lines are one secret, and a public key stays" with scenarios {
  with_desk(desk => {
    expect desk.new_copies(["Private-Lines: 2\nAAAAIH\nZq81kf\nPrivate-MAC: 0a1b\n"])
      == ["Private-Lines: 2\n[SECRET-1]\nPrivate-MAC: 0a1b\n"]
    public = "---- BEGIN SSH2 PUBLIC KEY ----\nAAAAC3Nz\n---- END SSH2 PUBLIC KEY ----\n"
    expect desk.new_copies([public]) == [public]
  })
}

test "a connection string's password is hidden and followed without its quotes" with scenarios {
  expect_followed([
    `Server=db;Pwd={[REDACTED]};Encrypt=yes`,
    `<add connectionString="Server=db;Password=&quot;[REDACTED]&quot;;x=1"/>`,
  ])
}

test "a connection string's password goes on past a quoted semicolon or an entity" with scenarios {
  (file, expected) = each(
    (`Server=db;Pwd={a;[REDACTED]};Encrypt=yes`, `Server=db;Pwd={[SECRET-1]};Encrypt=yes`),
    (`Server=db;Pwd={a;b}}c d};Encrypt=yes`, `Server=db;Pwd={[SECRET-1]};Encrypt=yes`),
    (
      `<add connectionString="Server=db;Password=hun&amp;ter&#50;2;x=1"/>`,
      `<add connectionString="Server=db;Password=[SECRET-1];x=1"/>`,
    ),
  )
  with_desk(desk => { expect desk.copies_of([file]) == [expected] })
}

// A model of the copies

// A word of a file or of its name. `value` is what a copy may hide of it, after the `setting`.
table Word | setting: Str | value: Str         | label: Str {
  filler   | ""           | "ok"               | ""
  host     | ""           | "10.0.0.1"         | "IP"
  address  | ""           | "ann@example.com"  | "EMAIL"
  secret   | "pw="        | "[REDACTED]"         | "SECRET"
  repeat   | ""           | "[REDACTED]"         | "SECRET"
  term     | ""           | "falcon"           | "TERM"
  capitals | ""           | "FALCON"           | "TERM"
  set_host | "pw="        | "10.0.0.1"         | "SECRET"
  has_term | ""           | "a@falcon.example" | "EMAIL"
}

type Format = plain | container | binary
type Words = List<Word> where it.size <= 4
type TicketNumber = Int where 0 <= it < 2
data Upload { ticket: TicketNumber, name: Word, words: Words, format: Format }

type Step =
  | attach(Upload)
  | download(u8)
  | remove(u8)
  | list(TicketNumber)
  | toggle_term
  | toggle_release(u8)
  | toggle_harmless(u8)
  | restart

type Steps = List<Step> where it.size <= 14

data Numbered { ticket: Int, value: Text, name: Text, is_released: Bool = false }

data Model {
  files: List<(Upload, Text)> = [],  // with their paths
  removed: List<(Upload, Text)> = [],
  term_id: Text? = none,
  numbered: List<Numbered> = [],          // in the order that they were first found
  harmless_ids: Map<Text, Text> = Map(),  // by address
}

fn Word.written(self) -> Text { @setting + @value }

// No word begins its line, so each is a value by itself.
fn Format.write(self, words: [Text]) -> Text {
  line = "at {words.join(" ")}"
  match self {
    :plain => "{line}\n"
    :container => json.object().put("log", "{line}\n").finish()
    :binary => "{line}\u{0}"
  }
}

fn Upload.sets_secret(self, value: Str) -> Bool {
  words = if @format is :binary { [] } else { @words.map(word => word) }
  (words + [@name]).any(word => word.setting != "" and word.value == value)
}

fn Model.has_term(self, value: Str) -> Bool {
  @term_id is not none and value.lower_ascii().contains("falcon")
}

fn Model.show(edit self, ticket: Int, word: Word) -> Text {
  is_secret =
    (@files + @removed).any(((file, _)) => file.ticket == ticket and file.sets_secret(word.value))
  is_found = match word {
    :filler => false
    :host | :address | :secret | :set_host | :has_term => true
    :repeat => is_secret
    :term | :capitals => @term_id is not none
  }

  if not is_found { return word.written() }
  values = @numbered.filter(it => it.ticket == ticket)
  found = values.first_where(it => it.value == word.value)
    else Numbered { ticket, value: word.value, name: "{word.label}-{values.size + 1}" }
  @numbered.push_unique(found)

  may_show = found.is_released or (@harmless_ids.has(word.value) and not is_secret)
  if may_show and not @has_term(word.value) {
    word.written()
  } else {
    "{word.setting}[{found.name}]"
  }
}

fn Model.toggle_release(edit self, desks: [Desk], at: Size) {
  Numbered { ticket, value, name, is_released } = copy @numbered[at]
  looked_up = desks[ticket].look_up(name)
  expect looked_up.text_at("value") == value and looked_up.json_at("released") == "{is_released}"
  if is_released {
    expect desks[ticket].withdraw(name) == 204
  } else {
    expect desks[ticket].release(name) == if @has_term(value) { 409 } else { 201 }
  }

  @numbered[at].is_released = not is_released and not @has_term(value)
}

fn Model.toggle_harmless(edit self, officer: TestClient, address: Str) {
  if @harmless_ids.swap_remove(address) is some(id) {
    expect officer.delete("/harmless/{id}").status() == 204
  } else {
    @harmless_ids.put(address, add_harmless(officer, address).text_at("id"))
  }
}

fn Model.download(edit self, agent: TestClient, at: Size) {
  (file, path) = copy @files[at]
  reply = agent.get(path)
  if file.format is :binary {
    expect reply.status() == 403
    return
  }

  sent_name = reply.header("content-disposition").cut_text("filename*=UTF-8''").1
  expect sent_name?.percent_decode() == @show(file.ticket, file.name)
  expect reply.body == file.format.write(file.words.map(word => @show(file.ticket, word)))
}

// The proofs don't reach the routes, so this checks that they join the proved parts rightly.
fn compare_with_model(steps: [Step]) {
  with_desk(desk => {
    desks = [copy desk, desk.with_new_ticket()]
    var model = Model {}
    for step in steps {
      match step {
        :attach(file) => {
          text = file.format.write(file.words.map(word => word.written()))
          model.files.push((file, desks[file.ticket].attach(text, file.name.written())))
        }
        :download(pick) => if not model.files.is_empty() {
          model.download(desk.agent, Int(pick) % model.files.size)
        }
        :remove(pick) => if not model.files.is_empty() {
          file = model.files.remove(Int(pick) % model.files.size)
          remover = if pick < 128 { desk.employee } else { desk.officer }
          expect remover.delete(file.1).status() == 204
          model.removed.push(file)
        }
        :list(ticket) => {
          reply = desk.agent.get("{desks[ticket].ticket}/attachments")
          files = model.files.filter(it => it.0.ticket == ticket)
          expect reply.int_at("attachments.size") == files.size
          for at, (file, _) in files {
            expect reply.text_at("attachments.{at}.name") == model.show(ticket, file.name)
          }
        }
        :toggle_term => if model.term_id.take() is some(id) {
          expect desk.officer.delete("/terms/{id}").status() == 204
        } else {
          model.term_id = add_term(desk.officer, "Falcon").text_at("id")
        }
        :toggle_release(pick) => if not model.numbered.is_empty() {
          model.toggle_release(desks, Int(pick) % model.numbered.size)
        }
        :toggle_harmless(pick) => {
          word = [Word.host, Word.address, Word.has_term][Int(pick) % 3]
          model.toggle_harmless(desk.officer, word.value)
        }
        :restart => {
          kill()
          start([])
        }
      }
    }

    for at in 0..model.files.size { model.download(desk.agent, at) }
    for (file, path) in model.files {
      expect desk.officer.get("{path}/original").body
        == file.format.write(file.words.map(word => word.written()))
    }

    for (file, path) in model.removed { expect desks[file.ticket].is_gone(path) }
  })
}

test "agents get what a plain model gives, through any files, terms and restarts" (steps: Steps)
    with scenarios {
  set_time_limit(5m)
  compare_with_model(steps)
}

// A quick run draws only a few short lists, so this one has every kind of step and word.
test "agents get what a plain model gives, through one step of each kind" with scenarios {
  repeats: Words = [:host, :repeat, :term, :capitals]
  format = each(Format.all)
  compare_with_model([
    :attach(Upload { ticket: 0, name: :address, words: repeats, format: :container }),
    :attach(Upload { ticket: 1, name: :term, words: repeats, format: :plain }),
    :download(0),
    :attach(Upload { ticket: 0, name: :filler, words: [:secret, :address], format }),
    :toggle_term,
    :list(1),
    :restart,
    :download(0),
    :download(1),
    :toggle_term,
    :remove(2),
    :list(0),
  ])
}

test "agents get what a plain model gives, as values are shown and hidden again" with scenarios {
  words: Words = [:host, :address, :has_term, :repeat]
  downloads: List<Step> = [:download(0), :download(1)]
  changes: List<Step> = [
    :toggle_harmless(0),
    :toggle_harmless(2),
    :attach(Upload { ticket: 0, name: :secret, words: [:set_host], format: each(Format.all) }),
    :toggle_release(0),
    :toggle_release(2),
    :toggle_term,
    :toggle_release(5),
    :restart,
    :toggle_term,
    :toggle_release(0),
    :toggle_harmless(2),
  ]
  uploads: List<Step> = [
    :attach(Upload { ticket: 0, name: :host, words, format: :container }),
    :attach(Upload { ticket: 1, name: :host, words, format: :plain }),
  ]
  compare_with_model(uploads + changes.flat_map(change => downloads + [change]))
}

test "a secret in a file's name is followed, even if the file is withheld" with scenarios {
  with_desk(desk => {
    _ = desk.attach(each("text", "\u{0}"), "pw=[REDACTED]")
    expect desk.copy_of(desk.attach("tried [REDACTED]")) == "tried [SECRET-1]"
  })
}

// Every route

// A customer here is one employee. Agents and officers work for all of them.
fn set_up_customer(name: Str) -> Customer {
  desk = Desk.staff("{name}-agent", name)
  file = desk.attach("{name} is at 10.0.0.1", "{name}.log")
  _ = desk.copy_of(file)
  _ = desk.officer.get("{file}/original")
  _ = desk.employee.delete(desk.attach("pw={name}-secret", "{name}.env"))
  _ = desk.look_up("IP-1")
  _ = desk.release("IP-1")
  _ = desk.withdraw("IP-1")
  _ = desk.release("IP-1")
  _ = add_term(desk.officer, "falcon")
  _ = add_harmless(desk.officer, "127.0.0.1")
  spare = logged_in(name)
  Customer {
    people: [desk.employee],
    staff: [desk.officer, desk.agent],
    staff_only: [
      "/people/*",
      "/terms/*",
      "/harmless/*",
      "GET /tickets/:id/attachments/:file/*",
      "/tickets/:id/stand-ins/*",
      "/tickets/:id/releases/:name",
    ],
    refused: [
      (desk.agent, "/people/*"),
      (desk.agent, "/terms/*"),
      (desk.agent, "/harmless/*"),
      (desk.agent, "/tickets/:id/attachments/:file/original"),
      (desk.agent, "/tickets/:id/stand-ins/*"),
      (desk.agent, "POST PUT DELETE /tickets/*"),
    ],
    leavers: [(spare, spare.new_request("POST", "/logout", ""))],
  }
}

test "each route keeps employees apart, and keeps to its roles" with scenarios {
  set_time_limit(5m)
  access_test.run(with_server, set_up_customer)
}

test "no sequence of requests breaks a rule" (seed: request_search.Seed) with scenarios {
  set_time_limit(5m)
  request_search.run(with_server, seed, set_up_customer)
}

// The file has other values in each of two worlds, and the agent has to be sent just the same.
test "an agent can't tell anything about a value, not even its length" with scenarios {
  two_worlds.run(with_server, worlds => {
    Desk { officer, agent, employee, ticket } = Desk.staff()
    reply = worlds.secretly_either(
      owner: officer,
      outsiders: [agent, anonymous()],
      () => try_attach(employee, ticket, "10.0.0.1.log", "password=abc ann=a@b.example"),
      () => try_attach(
        employee,
        ticket,
        "192.168.0.10.log",
        "password=abcdefgh ann=ann@example.com",
      ),
    )
    _ = agent.get("{ticket}/attachments")
    _ = agent.get("{ticket}/attachments/{reply.text_at("id")}")
  })
}

test "an agent can't tell anything about what's in a withheld file" with scenarios {
  two_worlds.run(with_server, worlds => {
    desk = Desk.staff()
    _ = desk.attach("tried [REDACTED]")
    _ = worlds.secretly_either(
      owner: desk.officer,
      outsiders: [desk.agent, anonymous()],
      () => try_attach(desk.employee, desk.ticket, "a", "password=[REDACTED]\n\u{0}"),
      () => try_attach(desk.employee, desk.ticket, "a", [0xff]),
    )
  })
}
