// Tests that go through every route, on a simulated network, disk and clock.
import server/access_test { Customer }
import server/request_search
import server/scenarios
import ./help_desk { add_harmless, add_term, Desk, logged_in }

pub fn with_server(scenario: fn()) {
  settings: List<Text> = ["OFFICER_NAME=olga", "OFFICER_PASSWORD=olga password"]
  scenarios.run(main, settings: settings, scenario)
}

// A customer here is one employee. Agents and officers work for all of them.
fn set_up_customer(name: Str) -> Customer {
  desk = Desk.staff("{name}-agent", name)
  file = desk.attach("{name} is at 10.0.0.1", "{name}.log")
  _ = desk.copy_of(file)
  _ = desk.officer.get("{file}/original")
  _ = desk.employee.delete(desk.attach("pw={name}-secret", "{name}.env"))
  _ = desk.look_up("IP-1")
  _ = desk.release("IP-1")
  _ = desk.withdraw("IP-1")
  _ = desk.release("IP-1")
  _ = add_term(desk.officer, "falcon")
  _ = add_harmless(desk.officer, "127.0.0.1")
  spare = logged_in(name)
  Customer {
    people: [desk.employee],
    staff: [desk.officer, desk.agent],
    staff_only: [
      "/people/*",
      "/terms/*",
      "/harmless/*",
      "GET /tickets/:id/attachments/:file/*",
      "/tickets/:id/stand-ins/*",
      "/tickets/:id/releases/:name",
    ],
    refused: [
      (desk.agent, "/people/*"),
      (desk.agent, "/terms/*"),
      (desk.agent, "/harmless/*"),
      (desk.agent, "/tickets/:id/attachments/:file/original"),
      (desk.agent, "/tickets/:id/stand-ins/*"),
      (desk.agent, "POST PUT DELETE /tickets/*"),
    ],
    leavers: [(spare, spare.new_request("POST", "/logout", ""))],
  }
}

test "each route keeps employees apart, and keeps to its roles" with scenarios {
  set_time_limit(5m)
  access_test.run(with_server, set_up_customer)
}

test "no sequence of requests breaks a rule" (seed: request_search.Seed) with scenarios {
  set_time_limit(5m)
  request_search.run(with_server, seed, set_up_customer)
}
