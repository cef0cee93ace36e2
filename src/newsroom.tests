// The helpers for every test that runs the real server on a simulated network, disk and clock. One
// whose name begins with `try_to` returns the reply, and its namesake expects the request to work.
import json { Json }
import server/scenarios { Reply, TestClient, anonymous, as_user }
import ./main

pub const settings: List<Text> = ["EDITOR_NAME=editor", "EDITOR_PASSWORD=editor password"]

pub fn with_server(scene: fn()) { scenarios.run(main.main, settings: settings, scene) }

pub fn log_in(name: Str) -> TestClient {
  as_user(name)
    .with_login(anonymous().post("/login", "name={name}&password={name}+password", :form))
}

pub fn invite(editor: TestClient, name: Str) -> Reply {
  editor.post("/members", json.object().put("name", name).finish())
}

pub fn join(code: Str, name: Str) -> Reply {
  anonymous()
    .post("/join", json.object().put("code", code).put("password", "{name} password").finish())
}

// Invites a reporter, who joins and logs in.
pub fn hire(editor: TestClient, name: Str) -> TestClient {
  expect join(invite(editor, name).text_at("code"), name).status() == 204
  log_in(name)
}

// Declares the vacancy table, which the other helpers post to and watch.
pub fn declare(editor: TestClient, city: [Str], title: Str = "Vacant homes") {
  body = json.object().put("title", title).put("areas", city.map(area => "{area}")).finish()
  expect editor.put("/tables/vacancy", body).status() is 200 | 201
}

// Logs the editor in, and declares the table.
pub fn open_newsroom(city: [Str] = ["a", "b", "c"]) -> TestClient {
  editor = log_in("editor")
  declare(editor, city)
  editor
}

// A figure that's none is left out of the request.
pub data TestRow {
  area: Text,
  estimate: Int? = none,
  margin: Int? = none,
  base: Int? = none,
  base_margin: Int? = none,
}

pub TestRow is Json

// The base is exact, if there is one.
pub fn row(area: Str, estimate: Int, margin: Int? = 5, base: Int? = 1_000) -> TestRow {
  TestRow { area, estimate, margin, base, base_margin: base.map(_ => 0) }
}

// Rows for the areas a, b and c, or for as many as have an estimate here. Their margins are 6, 8
// and 8, so that of a and b together is just 10.
pub fn abc_rows(estimates: [Int]) -> List<TestRow> {
  (areas, margins) = (["a", "b", "c"], [6, 8, 8])
  List.filled_by(estimates.size, i => row(areas[i], estimates[i], margins[i]))
}

pub data TestCitywide {
  estimate: Int,
  margin: Int,
  base: Int,
  base_margin: Int,
  confirmed: Bool? = none,
}

pub TestCitywide is Json

data Posting is Json {
  rows: List<TestRow>,
  citywide: TestCitywide?,
  use_table_areas: Bool?,
  use_rows_for_citywide: Bool?,
}

pub fn release_path(year: Int) -> Text { "/tables/vacancy/releases/{year}" }

// Posts or reissues a year. An argument that's none is left out of the request.
pub fn try_to_publish(
  editor: TestClient,
  year: Int,
  rows: [TestRow],
  citywide: TestCitywide? = none,
  use_table_areas: Bool? = none,
  use_rows_for_citywide: Bool? = none,
) -> Reply {
  posting = Posting { rows, citywide, use_table_areas, use_rows_for_citywide }
  editor.put(release_path(year), json.encode(posting))
}

pub fn publish(editor: TestClient, year: Int, rows: [TestRow], citywide: TestCitywide? = none) {
  expect try_to_publish(editor, year, rows, citywide).status() is 200 | 201
}

// The status, issue and citywide rate in the reply to a posting.
pub fn outcome(reply: Reply) -> Text {
  rate = reply.json_at("citywide_rate.total.value")
  "{reply.status()}, issue {reply.int_at("issue")}, {rate}%"
}

pub fn drawing(name: Str, areas: [Str]) -> Text {
  json.object().put("name", name).put("areas", areas.map(area => "{area}")).finish()
}

// Returns the new beat's id.
pub fn draw(reporter: TestClient, name: Str, areas: [Str]) -> Text {
  reporter.post("/beats", drawing(name, areas)).text_at("id")
}

// `terms` is a JSON object, as it is for `change_terms`. Its values are sent just as they're
// written.
pub fn try_to_watch(
  reporter: TestClient,
  beat: Str,
  kind: Str,
  terms: Str = `{}`,
  table_id: Str = "vacancy",
) -> Reply {
  sent = json.try_decode<Map<Text, json.RawJson>>(terms) else panic("the terms are a JSON object")
  var body = json.object().put("beat_id", beat).put("table_id", table_id).put("watch", kind)
  for name, value in sent { body = body.json(name, value) }
  reporter.post("/interests", body.finish())
}

// Returns the new interest's id.
pub fn watch(reporter: TestClient, beat: Str, kind: Str, terms: Str = `{}`) -> Text {
  reply = try_to_watch(reporter, beat, kind, terms)
  expect reply.status() == 201
  reply.text_at("id")
}

pub fn show_interest(reporter: TestClient, id: Str) -> Reply { reporter.get("/interests/{id}") }

pub fn change_terms(reporter: TestClient, id: Str, terms: Str) -> Reply {
  reporter.put("/interests/{id}", terms)
}

// One field of each lead in an inbox, in order.
pub fn of_leads(inbox: Reply, field: Str) -> List<Text> {
  var found = List<Text>()
  for index in 0..inbox.int_at("leads.size") { found.push(inbox.text_at("leads.{index}.{field}")) }
  found
}

// The whole numbers in a refusal's message.
pub fn numbers_in(refusal: Reply) -> List<Int> {
  refusal.text_at("message").words().filter_map(word => word.trim_chars(punctuation).to_int())
}

const punctuation = ascii_set(".,")

// The id of the one interest that a reporter has.
pub fn only_interest(reporter: TestClient) -> Text {
  listed = reporter.get("/interests")
  expect listed.int_at("interests.size") == 1
  listed.text_at("interests.0.id")
}

// `beat` is the id of Ann's beat, Eastside.
pub data Desk { editor: TestClient, ann: TestClient, beat: Text }

// Declares the table and hires Ann, who draws her beat.
pub fn open_desk(city: [Str], eastside: [Str]) -> Desk {
  editor = open_newsroom(city)
  ann = hire(editor, "ann")
  Desk { editor, ann, beat: draw(ann, "Eastside", eastside) }
}

// Ann covers the areas a and b, and has a lead that their vacancy rose from 8% in 2019 to 15% in
// 2024.
pub fn desk_with_a_lead(kind: Str = "rate_rising") -> Desk {
  desk = open_desk(["a", "b", "c"], eastside: ["a", "b"])
  interest = watch(desk.ann, desk.beat, kind)
  publish(desk.editor, 2019, abc_rows([80, 80, 80]))
  publish(desk.editor, 2024, abc_rows([100, 200, 60]))
  expect of_leads(desk.ann.get("/inbox"), "interest_id") == [interest]
  desk
}

// The city is the areas 101 and 102, and Ann watches for 101 to stand above it.
pub fn desk_watching_the_city() -> Desk {
  desk = open_desk(["101", "102"], eastside: ["101"])
  _ = watch(desk.ann, desk.beat, "above_city")
  desk
}
