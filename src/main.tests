// These tests run the real server on a simulated network, disk and clock.
import server/access_test { Customer }
import server/request_search
import server/scenarios
import ./help_desk { add_harmless, add_term, Desk, logged_in, with_desk }
import ./scan/helpers { highlighted }

pub fn with_server(scenario: fn()) {
  settings: List<Text> = ["OFFICER_NAME=olga", "OFFICER_PASSWORD=olga password"]
  scenarios.run(main, settings: settings, scenario)
}

// Color codes

test "a value is hidden though it or its name is partly highlighted" with scenarios {
  (file, expected) = each(
    ("DB_‹PASS›WORD=hunter22", "DB_‹PASS›WORD=[SECRET-1]"),
    ("ann@‹example›.com at ‹10.20›.30.40 on Fal‹con›", "[EMAIL-1] at ‹[IP-2] on [TERM-3]›"),
    (`{"log":"to ann@\u001b[31mexample\u001b[0m.com\n"}`, `{"log":"to [EMAIL-1]\n"}`),
    (`{"password":"‹hunter22›"} hunter22`, `{"password":"‹[SECRET-1]›"} [SECRET-1]`),
    ("Authorization: ‹Bearer› hunter22", "Authorization: ‹Bearer› [SECRET-1]"),
  )
  with_desk(desk => {
    expect add_term(desk.officer, "falcon").status() == 201
    expect desk.copies_of([highlighted(file)]) == [highlighted(expected)]
  })
}

test "a highlighted secret is followed, with any highlighting or none" with scenarios {
  with_desk(desk => {
    expect desk.copies_of([
      highlighted("token=‹Zq81›kfw2"),
      highlighted("saw Zq81kfw2 and Zq‹81›kfw2"),
    ]) == [highlighted("token=‹[SECRET-1]"), "saw [SECRET-2] and [SECRET-3]"]
  })
}

// Every route

// A customer here is one employee. Agents and officers work for all of them.
fn set_up_customer(name: Str) -> Customer {
  desk = Desk.staff("{name}-agent", name)
  file = desk.attach("{name} is at 10.0.0.1", "{name}.log")
  _ = desk.copy_of(file)
  _ = desk.officer.get("{file}/original")
  _ = desk.employee.delete(desk.attach("pw={name}-secret", "{name}.env"))
  _ = desk.look_up("IP-1")
  _ = desk.release("IP-1")
  _ = desk.withdraw("IP-1")
  _ = desk.release("IP-1")
  _ = add_term(desk.officer, "falcon")
  _ = add_harmless(desk.officer, "127.0.0.1")
  spare = logged_in(name)
  Customer {
    people: [desk.employee],
    staff: [desk.officer, desk.agent],
    staff_only: [
      "/people/*",
      "/terms/*",
      "/harmless/*",
      "GET /tickets/:id/attachments/:file/*",
      "/tickets/:id/stand-ins/*",
      "/tickets/:id/releases/:name",
    ],
    refused: [
      (desk.agent, "/people/*"),
      (desk.agent, "/terms/*"),
      (desk.agent, "/harmless/*"),
      (desk.agent, "/tickets/:id/attachments/:file/original"),
      (desk.agent, "/tickets/:id/stand-ins/*"),
      (desk.agent, "POST PUT DELETE /tickets/*"),
    ],
    leavers: [(spare, spare.new_request("POST", "/logout", ""))],
  }
}

test "each route keeps employees apart, and keeps to its roles" with scenarios {
  set_time_limit(5m)
  access_test.run(with_server, set_up_customer)
}

test "no sequence of requests breaks a rule" (seed: request_search.Seed) with scenarios {
  set_time_limit(5m)
  request_search.run(with_server, seed, set_up_customer)
}
