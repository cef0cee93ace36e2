// Helpers for tests that run the real server on a simulated network, disk and clock.
import json
import server/scenarios { Reply, TestClient, anonymous, as_user }
import ./main

pub fn with_server(scene: fn()) {
  settings: List<Text> = ["EDITOR_NAME=editor", "EDITOR_PASSWORD=editor password"]
  scenarios.run(main.main, settings: settings, scene)
}

pub fn log_in(name: Str) -> TestClient {
  as_user(name)
    .with_login(anonymous().post("/login", "name={name}&password={name}+password", :form))
}

pub fn invite(editor: TestClient, name: Str) -> Reply {
  editor.post("/members", json.object().put("name", name).finish())
}

pub fn join(code: Str, name: Str) -> Reply {
  anonymous()
    .post("/join", json.object().put("code", code).put("password", "{name} password").finish())
}

// Invites a reporter, who joins and logs in.
pub fn hire(editor: TestClient, name: Str) -> TestClient {
  expect join(invite(editor, name).text_at("code"), name).status() == 204
  log_in(name)
}
