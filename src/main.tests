// These tests run the real server on a simulated network, disk and clock.
import server/scenarios { TestClient, anonymous, as_user, kill, start }

fn with_server(scenario: fn()) {
  settings: List<Text> = ["OFFICER_NAME=olga", "OFFICER_PASSWORD=olga password"]
  scenarios.run(main, settings: settings, scenario)
}

fn log_in(name: Str) -> TestClient {
  as_user(name)
    .with_login(anonymous().post("/login", "name={name}&password={name}+password", :form))
}

test "only someone who is signed in opens a ticket" with scenarios {
  with_server(() => {
    olga = log_in("olga")
    expect olga.post("/tickets", "").status() == 201
    expect anonymous().post("/tickets", "").status() == 401
    expect olga.post("/logout", "").status() == 204
    expect olga.post("/tickets", "").status() == 401
  })
}
