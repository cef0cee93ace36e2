// An editor corrects the record: an earlier year, a citywide figure or a retracted release.
import json
import server/scenarios { Reply, TestClient, start }
import ./newsroom { draw, hire, log_in, watch, with_server }

with scenarios

data Newsroom { editor: TestClient, ann: TestClient }

fn declare(editor: TestClient, areas: List<Text>) {
  body = json.object().put("title", "Vacant homes").put("areas", areas).finish()
  expect editor.put("/tables/vacancy", body).status() is 200 | 201
}

// The city is the areas 101 and 102, and Ann watches for 101 to stand above it.
fn open() -> Newsroom {
  editor = log_in("editor")
  declare(editor, ["101", "102"])
  ann = hire(editor, "ann")
  _ = watch(ann, draw(ann, "Eastside", ["101"]), "above_city")
  Newsroom { editor, ann }
}

fn row(area: Str, estimate: Int) -> Text {
  margin = match area {
    "101" => 30
    "102" => 40
    else => 0
  }

  json.object()
    .put("area", area)
    .put("estimate", estimate)
    .put("margin", margin)
    .put("base", 1_000)
    .put("base_margin", 0)
    .finish()
}

// `more` is the posting's other fields, each after a comma.
fn post(editor: TestClient, year: Int, estimates: [(Str, Int)], more: Str = "") -> Reply {
  rows = estimates.map(((area, estimate)) => row(area, estimate))
  editor.put("/tables/vacancy/releases/{year}", "\{\"rows\":[{rows.join(",")}]{more}}")
}

// The reply's status, issue and citywide rate.
fn outcome(reply: Reply) -> Text {
  rate = reply.json_at("citywide_rate.total.value")
  "{reply.status()}, issue {reply.int_at("issue")}, {rate}%"
}

// These give Ann the lead 20% against the citywide 12%.
const first_figures: [(Str, Int)] = [("101", 200), ("102", 40)]

test "an earlier year can be corrected after its tracts are redrawn" {
  with_server(() => {
    Newsroom { editor, ann } = open()
    expect outcome(post(editor, 2019, first_figures)) == "201, issue 1, 12%"
    declare(editor, ["101", "102a", "102b"])
    expect post(editor, 2024, [("101", 50), ("102a", 50), ("102b", 50)]).status() == 201
    start([])

    expect outcome(post(editor, 2019, [("101", 50), ("102", 40)])) == "200, issue 2, 4.5%"
    inbox = ann.get("/inbox?year=2019")
    expect inbox.int_at("leads.size") == 0 and inbox.int_at("corrections.size") == 1
    expect inbox.text_at("corrections.0.kind") == "withdrawn"
  })
}

test "the same figures withdraw nothing after the table gains an area" {
  with_server(() => {
    Newsroom { editor, ann } = open()
    _ = post(editor, 2019, first_figures)
    declare(editor, ["101", "102", "103"])

    expect outcome(post(editor, 2019, first_figures)) == "200, issue 1, 12%"
    inbox = ann.get("/inbox")
    expect inbox.int_at("leads.size") == 1 and inbox.int_at("corrections.size") == 0
  })
}

test "a year takes the table's areas when the editor asks, and keeps those" {
  with_server(() => {
    Newsroom { editor, ann } = open()
    _ = post(editor, 2019, first_figures)
    declare(editor, ["101", "102", "103"])

    three: [(Str, Int)] = [("101", 200), ("102", 40), ("103", 60)]
    refusal = post(editor, 2019, three)
    expect refusal.status() == 400 and refusal.text_at("field") == "rows[2].area"
    expect refusal.text_at("message").contains("use_table_areas")

    expect outcome(post(editor, 2019, three, `,"use_table_areas":true`)) == "200, issue 2, 10%"
    expect ann.get("/inbox").text_at("corrections.0.kind") == "revised"
    expect outcome(post(editor, 2019, three)) == "200, issue 2, 10%"
  })
}

test "a year takes the table's areas after a retraction" {
  with_server(() => {
    Newsroom { editor, .. } = open()
    _ = post(editor, 2019, first_figures)
    declare(editor, ["101", "103"])
    expect editor.delete("/tables/vacancy/releases/2019").status() == 204
    expect post(editor, 2019, first_figures).text_at("field") == "rows[1].area"
    expect post(editor, 2019, [("101", 200), ("103", 60)]).status() == 201
  })
}
