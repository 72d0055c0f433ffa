// Helpers for the tests that run the real server on a simulated network, disk and clock. It starts
// on 2027-03-01, just after 12:00 in Turkey.
import json
import server/scenarios { TestClient, anonymous, as_user }
import ./main

pub fn with_server(scene: fn()) {
  settings = ["OPERATOR_NAME=operator", "OPERATOR_PASSWORD=operator password"]
  scenarios.run(main.main, settings: settings, scene)
}

pub fn log_in(name: Str) -> TestClient {
  as_user(name)
    .with_login(anonymous().post("/login", "name={name}&password={name}+password", :form))
}

pub fn add_seller(operator: TestClient, name: Str) -> TestClient {
  login = json.object().put("name", name).put("password", "{name} password").finish()
  expect operator.post("/sellers", login).status() == 201
  log_in(name)
}
