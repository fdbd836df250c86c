// Compares the server's copies with those of a plain model, which shares no code with it.
import json
import server/scenarios { kill, start, TestClient }
import ./help_desk { add_harmless, add_term, Desk, with_desk }

// A word of a file or of its name. `value` is what a copy may hide of it, after the `setting`.
table Word | setting: Str | value: Str         | label: Str {
  filler   | ""           | "ok"               | ""
  host     | ""           | "10.0.0.1"         | "IP"
  address  | ""           | "ann@example.com"  | "EMAIL"
  secret   | "pw="        | "[REDACTED]"         | "SECRET"
  repeat   | ""           | "[REDACTED]"         | "SECRET"
  term     | ""           | "falcon"           | "TERM"
  capitals | ""           | "FALCON"           | "TERM"
  set_host | "pw="        | "10.0.0.1"         | "SECRET"
  has_term | ""           | "a@falcon.example" | "EMAIL"
}

type Format = plain | container | binary
type Words = List<Word> where it.size <= 4
type TicketNumber = Int where 0 <= it < 2
data Upload { ticket: TicketNumber, name: Word, words: Words, format: Format }

type Step =
  | attach(Upload)
  | download(u8)
  | remove(u8)
  | list(TicketNumber)
  | toggle_term
  | toggle_release(u8)
  | toggle_harmless(u8)
  | restart

type Steps = List<Step> where it.size <= 14

data Numbered { ticket: Int, value: Text, name: Text, is_released: Bool = false }

data Model {
  files: List<(Upload, Text)> = [],  // with their paths
  removed: List<(Upload, Text)> = [],
  term_id: Text? = none,
  numbered: List<Numbered> = [],          // in the order that they were first found
  harmless_ids: Map<Text, Text> = Map(),  // by address
}

fn Word.written(self) -> Text { @setting + @value }

// No word begins its line, so each is a value by itself.
fn Format.write(self, words: [Text]) -> Text {
  line = "at {words.join(" ")}"
  match self {
    :plain => "{line}\n"
    :container => json.object().put("log", "{line}\n").finish()
    :binary => "{line}\u{0}"
  }
}

fn Upload.sets_secret(self, value: Str) -> Bool {
  words = if @format is :binary { [] } else { @words.map(word => word) }
  (words + [@name]).any(word => word.setting != "" and word.value == value)
}

fn Model.has_term(self, value: Str) -> Bool {
  @term_id is not none and value.lower_ascii().contains("falcon")
}

fn Model.show(edit self, ticket: Int, word: Word) -> Text {
  is_secret =
    (@files + @removed).any(((file, _)) => file.ticket == ticket and file.sets_secret(word.value))
  is_found = match word {
    :filler => false
    :host | :address | :secret | :set_host | :has_term => true
    :repeat => is_secret
    :term | :capitals => @term_id is not none
  }

  if not is_found { return word.written() }
  values = @numbered.filter(it => it.ticket == ticket)
  found = values.first_where(it => it.value == word.value)
    else Numbered { ticket, value: word.value, name: "{word.label}-{values.size + 1}" }
  @numbered.push_unique(found)

  may_show = found.is_released or (@harmless_ids.has(word.value) and not is_secret)
  if may_show and not @has_term(word.value) {
    word.written()
  } else {
    "{word.setting}[{found.name}]"
  }
}

fn Model.toggle_release(edit self, desks: [Desk], at: Size) {
  Numbered { ticket, value, name, is_released } = copy @numbered[at]
  looked_up = desks[ticket].look_up(name)
  expect looked_up.text_at("value") == value and looked_up.json_at("released") == "{is_released}"
  if is_released {
    expect desks[ticket].withdraw(name) == 204
  } else {
    expect desks[ticket].release(name) == if @has_term(value) { 409 } else { 201 }
  }

  @numbered[at].is_released = not is_released and not @has_term(value)
}

fn Model.toggle_harmless(edit self, officer: TestClient, address: Str) {
  if @harmless_ids.swap_remove(address) is some(id) {
    expect officer.delete("/harmless/{id}").status() == 204
  } else {
    @harmless_ids.put(address, add_harmless(officer, address).text_at("id"))
  }
}

fn Model.download(edit self, agent: TestClient, at: Size) {
  (file, path) = copy @files[at]
  reply = agent.get(path)
  if file.format is :binary {
    expect reply.status() == 403
    return
  }

  sent_name = reply.header("content-disposition").cut_text("filename*=UTF-8''").1
  expect sent_name?.percent_decode() == @show(file.ticket, file.name)
  expect reply.body == file.format.write(file.words.map(word => @show(file.ticket, word)))
}

// The proofs don't reach the routes, so this checks that they join the proved parts rightly.
fn compare_with_model(steps: [Step]) {
  with_desk(desk => {
    desks = [copy desk, desk.with_new_ticket()]
    var model = Model {}
    for step in steps {
      match step {
        :attach(file) => {
          text = file.format.write(file.words.map(word => word.written()))
          model.files.push((file, desks[file.ticket].attach(text, file.name.written())))
        }
        :download(pick) => if not model.files.is_empty() {
          model.download(desk.agent, Int(pick) % model.files.size)
        }
        :remove(pick) => if not model.files.is_empty() {
          file = model.files.remove(Int(pick) % model.files.size)
          remover = if pick < 128 { desk.employee } else { desk.officer }
          expect remover.delete(file.1).status() == 204
          model.removed.push(file)
        }
        :list(ticket) => {
          reply = desk.agent.get("{desks[ticket].ticket}/attachments")
          files = model.files.filter(it => it.0.ticket == ticket)
          expect reply.int_at("attachments.size") == files.size
          for at, (file, _) in files {
            expect reply.text_at("attachments.{at}.name") == model.show(ticket, file.name)
          }
        }
        :toggle_term => if model.term_id.take() is some(id) {
          expect desk.officer.delete("/terms/{id}").status() == 204
        } else {
          model.term_id = add_term(desk.officer, "Falcon").text_at("id")
        }
        :toggle_release(pick) => if not model.numbered.is_empty() {
          model.toggle_release(desks, Int(pick) % model.numbered.size)
        }
        :toggle_harmless(pick) => {
          word = [Word.host, Word.address, Word.has_term][Int(pick) % 3]
          model.toggle_harmless(desk.officer, word.value)
        }
        :restart => {
          kill()
          start([])
        }
      }
    }

    for at in 0..model.files.size { model.download(desk.agent, at) }
    for (file, path) in model.files {
      expect desk.officer.get("{path}/original").body
        == file.format.write(file.words.map(word => word.written()))
    }

    for (file, path) in model.removed { expect desks[file.ticket].is_gone(path) }
  })
}

test "agents get what a plain model gives, through any files, terms and restarts" (steps: Steps)
    with scenarios {
  set_time_limit(5m)
  compare_with_model(steps)
}

// A quick run draws only a few short lists, so this one has every kind of step and word.
test "agents get what a plain model gives, through one step of each kind" with scenarios {
  repeats: Words = [:host, :repeat, :term, :capitals]
  format = each(Format.all)
  compare_with_model([
    :attach(Upload { ticket: 0, name: :address, words: repeats, format: :container }),
    :attach(Upload { ticket: 1, name: :term, words: repeats, format: :plain }),
    :download(0),
    :attach(Upload { ticket: 0, name: :filler, words: [:secret, :address], format }),
    :toggle_term,
    :list(1),
    :restart,
    :download(0),
    :download(1),
    :toggle_term,
    :remove(2),
    :list(0),
  ])
}

test "agents get what a plain model gives, as values are shown and hidden again" with scenarios {
  words: Words = [:host, :address, :has_term, :repeat]
  downloads: List<Step> = [:download(0), :download(1)]
  changes: List<Step> = [
    :toggle_harmless(0),
    :toggle_harmless(2),
    :attach(Upload { ticket: 0, name: :secret, words: [:set_host], format: each(Format.all) }),
    :toggle_release(0),
    :toggle_release(2),
    :toggle_term,
    :toggle_release(5),
    :restart,
    :toggle_term,
    :toggle_release(0),
    :toggle_harmless(2),
  ]
  uploads: List<Step> = [
    :attach(Upload { ticket: 0, name: :host, words, format: :container }),
    :attach(Upload { ticket: 1, name: :host, words, format: :plain }),
  ]
  compare_with_model(uploads + changes.flat_map(change => downloads + [change]))
}
