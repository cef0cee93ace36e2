// Helpers for tests that run the real server on a simulated network, disk and clock.
import json
import server/scenarios { Reply, TestClient, anonymous, as_user }
import ./main

pub const settings: List<Text> = ["EDITOR_NAME=editor", "EDITOR_PASSWORD=editor password"]

pub fn with_server(scene: fn()) { scenarios.run(main.main, settings: settings, scene) }

pub fn log_in(name: Str) -> TestClient {
  as_user(name)
    .with_login(anonymous().post("/login", "name={name}&password={name}+password", :form))
}

pub fn invite(editor: TestClient, name: Str) -> Reply {
  editor.post("/members", json.object().put("name", name).finish())
}

pub fn join(code: Str, name: Str) -> Reply {
  anonymous()
    .post("/join", json.object().put("code", code).put("password", "{name} password").finish())
}

// Invites a reporter, who joins and logs in.
pub fn hire(editor: TestClient, name: Str) -> TestClient {
  expect join(invite(editor, name).text_at("code"), name).status() == 204
  log_in(name)
}

// Logs the editor in, and declares a table for a city of the areas a, b and c.
pub fn open_newsroom() -> TestClient {
  editor = log_in("editor")
  expect editor.put("/tables/vacancy", `{"title":"Vacant homes","areas":["a","b","c"]}`).status()
    < 300
  editor
}

// A release in which area a has a margin of 6, and the others 8. Each has exactly 1,000 homes.
pub fn release(estimates: [(Str, Int)]) -> Text {
  rows = estimates.map(((area, estimate)) => {
    json.object()
      .put("area", area)
      .put("estimate", estimate)
      .put("margin", if area == "a" { 6 } else { 8 })
      .put("base", 1_000)
      .put("base_margin", 0)
      .finish()
  })

  "\{\"rows\":[{rows.join(",")}]}"
}

// Posts or reissues the vacancy table, and expects that to work.
pub fn publish(editor: TestClient, year: Int, estimates: [(Str, Int)]) {
  expect editor.put("/tables/vacancy/releases/{year}", release(estimates)).status() is 200 | 201
}

pub fn drawing(name: Str, areas: [Str]) -> Text {
  json.object().put("name", name).put("areas", areas.map(area => "{area}")).finish()
}

// Returns the new beat's id.
pub fn draw(reporter: TestClient, name: Str, areas: [Str]) -> Text {
  reporter.post("/beats", drawing(name, areas)).text_at("id")
}

pub fn try_to_watch(
  reporter: TestClient,
  beat: Str,
  kind: Str,
  table_id: Str = "vacancy",
) -> Reply {
  reporter.post(
    "/interests",
    json.object().put("beat_id", beat).put("table_id", table_id).put("watch", kind).finish(),
  )
}

// Returns the id of a new interest in the vacancy table.
pub fn watch(reporter: TestClient, beat: Str, kind: Str) -> Text {
  try_to_watch(reporter, beat, kind).text_at("id")
}

// One field of each lead in an inbox, in order.
pub fn of_leads(inbox: Reply, field: Str) -> List<Text> {
  var found = List<Text>()
  for index in 0..inbox.int_at("leads.size") { found.push(inbox.text_at("leads.{index}.{field}")) }
  found
}

// The whole numbers in a refusal's message.
pub fn numbers_in(refusal: Reply) -> List<Int> {
  refusal.text_at("message").words().filter_map(word => word.trim_chars(punctuation).to_int())
}

const punctuation = ascii_set(".,")

pub data Desk { editor: TestClient, ann: TestClient, beat: Text, interest: Text }

// Ann covers the areas a and b, and has a lead that their vacancy rose from 8% in 2019 to 15% in
// 2024.
pub fn desk_with_a_lead(kind: Str = "rate_rising") -> Desk {
  editor = open_newsroom()
  ann = hire(editor, "ann")
  beat = draw(ann, "Eastside", ["a", "b"])
  interest = watch(ann, beat, kind)
  publish(editor, 2019, [("a", 80), ("b", 80), ("c", 80)])
  publish(editor, 2024, [("a", 100), ("b", 200), ("c", 60)])
  expect of_leads(ann.get("/inbox"), "interest_id") == [interest]
  Desk { editor, ann, beat, interest }
}
