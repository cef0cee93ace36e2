// An editor corrects the record: an earlier year, a citywide figure or a retracted release.
import json
import server/scenarios { Reply, TestClient, start }
import ./newsroom { draw, hire, log_in, watch, with_server }

with scenarios

data Newsroom { editor: TestClient, ann: TestClient }

fn declare(editor: TestClient, areas: List<Text>) {
  body = json.object().put("title", "Vacant homes").put("areas", areas).finish()
  expect editor.put("/tables/vacancy", body).status() is 200 | 201
}

// The city is the areas 101 and 102, and Ann watches for 101 to stand above it.
fn open() -> Newsroom {
  editor = log_in("editor")
  declare(editor, ["101", "102"])
  ann = hire(editor, "ann")
  _ = watch(ann, draw(ann, "Eastside", ["101"]), "above_city")
  Newsroom { editor, ann }
}

fn row(area: Str, estimate: Int) -> Text {
  margin = match area {
    "101" => 30
    "102" => 40
    else => 0
  }

  json.object()
    .put("area", area)
    .put("estimate", estimate)
    .put("margin", margin)
    .put("base", 1_000)
    .put("base_margin", 0)
    .finish()
}

// `more` is the posting's other fields, each after a comma.
fn post(editor: TestClient, year: Int, estimates: [(Str, Int)], more: Str = "") -> Reply {
  rows = estimates.map(((area, estimate)) => row(area, estimate))
  editor.put("/tables/vacancy/releases/{year}", "\{\"rows\":[{rows.join(",")}]{more}}")
}

// The reply's status, issue and citywide rate.
fn outcome(reply: Reply) -> Text {
  rate = reply.json_at("citywide_rate.total.value")
  "{reply.status()}, issue {reply.int_at("issue")}, {rate}%"
}

// These give Ann the lead 20% against the citywide 12%.
const first_figures: [(Str, Int)] = [("101", 200), ("102", 40)]

test "an earlier year can be corrected after its tracts are redrawn" {
  with_server(() => {
    Newsroom { editor, ann } = open()
    expect outcome(post(editor, 2019, first_figures)) == "201, issue 1, 12%"
    declare(editor, ["101", "102a", "102b"])
    expect post(editor, 2024, [("101", 50), ("102a", 50), ("102b", 50)]).status() == 201
    start([])

    expect outcome(post(editor, 2019, [("101", 50), ("102", 40)])) == "200, issue 2, 4.5%"
    inbox = ann.get("/inbox?year=2019")
    expect inbox.int_at("leads.size") == 0 and inbox.int_at("corrections.size") == 1
    expect inbox.text_at("corrections.0.kind") == "withdrawn"
  })
}

test "an area that's split under new codes gives no total, and so no false fall" {
  with_server(() => {
    Newsroom { editor, ann } = open()
    _ = post(editor, 2019, [("101", 200), ("102", 100)])
    declare(editor, ["101a", "101b", "102"])
    _ = post(editor, 2024, [("101a", 100), ("101b", 100), ("102", 100)])

    found = newsroom.try_to_watch(ann, draw(ann, "Eastside", ["101"]), "count_change")
    expect found.text_at("latest.status") == "no_total"
    expect found.text_at("latest.summary")
      == "For Eastside in 2024, the estimate or its margin is missing for 1 area (101)."
  })
}

test "the same figures withdraw nothing after the table gains an area" {
  with_server(() => {
    Newsroom { editor, ann } = open()
    _ = post(editor, 2019, first_figures)
    declare(editor, ["101", "102", "103"])

    expect outcome(post(editor, 2019, first_figures)) == "200, issue 1, 12%"
    inbox = ann.get("/inbox")
    expect inbox.int_at("leads.size") == 1 and inbox.int_at("corrections.size") == 0
  })
}

test "a year takes the table's areas when the editor asks, and keeps those" {
  with_server(() => {
    Newsroom { editor, ann } = open()
    _ = post(editor, 2019, first_figures)
    declare(editor, ["101", "102", "103"])

    three: [(Str, Int)] = [("101", 200), ("102", 40), ("103", 60)]
    refusal = post(editor, 2019, three)
    expect refusal.status() == 400 and refusal.text_at("field") == "rows[2].area"
    expect refusal.text_at("message").contains("use_table_areas")

    expect outcome(post(editor, 2019, three, `,"use_table_areas":true`)) == "200, issue 2, 10%"
    expect ann.get("/inbox").text_at("corrections.0.kind") == "revised"
    expect outcome(post(editor, 2019, three)) == "200, issue 2, 10%"
  })
}

test "a year takes the table's areas after a retraction" {
  with_server(() => {
    Newsroom { editor, .. } = open()
    _ = post(editor, 2019, first_figures)
    declare(editor, ["101", "103"])
    expect editor.delete("/tables/vacancy/releases/2019").status() == 204
    expect post(editor, 2019, first_figures).text_at("field") == "rows[1].area"
    expect post(editor, 2019, [("101", 200), ("103", 60)]).status() == 201
  })
}

fn citywide(estimate: Int, base: Int, more: Str = "") -> Text {
  figures = "\"estimate\":{estimate},\"margin\":10,\"base\":{base},\"base_margin\":0"
  ",\"citywide\":\{{figures}{more}}"
}

const confirmed = `,"confirmed":true`

// Both areas stand at 10%.
const level: [(Str, Int)] = [("101", 100), ("102", 100)]

test "a citywide figure that's under half or over twice its rows' sum is refused" {
  with_server(() => {
    Newsroom { editor, ann } = open()
    for (estimate, base, field, given, sum) in [
      (20, 2_000, "estimate", 20, 200),
      (99, 2_000, "estimate", 99, 200),
      (401, 2_000, "estimate", 401, 200),
      (200, 20_000, "base", 20_000, 2_000),
      (20, 20_000, "estimate", 20, 200),
      // These are over their base as well.
      (20_000, 2_000, "estimate", 20_000, 200),
      (200, 20, "base", 20, 2_000),
    ] {
      refusal = post(editor, 2024, level, citywide(estimate, base))
      expect refusal.status() == 400 and refusal.text_at("field") == "citywide.{field}"
      numbers = newsroom.numbers_in(refusal)
      expect numbers.has(given) and numbers.has(sum)
    }

    expect editor.get("/tables/vacancy/releases/2024").status() == 404
    expect ann.get("/inbox").body == `{"corrections":[],"leads":[]}`
    expect post(editor, 2024, level, citywide(100, 2_000)).status() == 201
    expect post(editor, 2024, level, citywide(400, 2_000)).status() == 200
  })
}

test "a confirmed citywide figure is taken as it's posted" {
  with_server(() => {
    Newsroom { editor, ann } = open()
    expect outcome(post(editor, 2024, level, citywide(20, 2_000, confirmed))) == "201, issue 1, 1%"
    expect ann.get("/inbox").text_at("leads.0.summary")
      == "Vacant homes in Eastside stood at 10% in 2024, above the citywide 1%."

    expect post(editor, 2024, level[..1], citywide(201, 2_000)).status() == 400
    expect outcome(post(editor, 2024, level[..1], citywide(200, 2_000))) == "200, issue 2, 10%"
    inbox = ann.get("/inbox")
    expect inbox.int_at("leads.size") == 0 and inbox.text_at("corrections.0.kind") == "withdrawn"

    // Confirming makes no new issue, and doesn't let an estimate be over its base.
    expect post(editor, 2024, level[..1], citywide(200, 2_000, confirmed)).int_at("issue") == 2
    expect post(editor, 2024, level, citywide(200, 20, confirmed)).status() == 400
  })
}

test "a citywide figure is checked against just the rows that give it, margin or not" {
  with_server(() => {
    Newsroom { editor, .. } = open()
    for (row, estimate, status) in [
      (`{"area":"101","estimate":10}`, 21, 400),
      (`{"area":"101","estimate":0,"margin":0}`, 1, 400),
      (`{"area":"101","estimate":10}`, 20, 201),
      (`{"area":"101","base":5000}`, 4_000, 200),
    ] {
      body = "\{\"rows\":[{row}]{citywide(estimate, 5_000)}}"
      expect editor.put("/tables/vacancy/releases/2024", body).status() == status
    }
  })
}

// These add up to 300 ± 50 of 2000, or 15%.
const uneven: [(Str, Int)] = [("101", 200), ("102", 100)]

test "a reissue that forgets the city's own figures is refused, and sends no lead" {
  with_server(() => {
    Newsroom { editor, ann } = open()
    expect outcome(post(editor, 2024, uneven, citywide(500, 2_500))) == "201, issue 1, 20%"
    start([])

    refusal = post(editor, 2024, uneven, each("", `,"citywide":null`))
    expect ann.get("/inbox").body == `{"corrections":[],"leads":[]}`
    expect refusal.status() == 400 and refusal.text_at("field") == "citywide"
    expect refusal.text_at("message").contains(`"use_rows_for_citywide": true`)
    expect editor.get("/tables/vacancy/releases/2024").int_at("issue") == 1
  })
}

const use_rows = `,"use_rows_for_citywide":true`

// The 2024 release's `citywide`, if it shows one.
fn shown_citywide(member: TestClient) -> Text? {
  shown = member.get("/tables/vacancy/releases/2024")
  expect shown.status() == 200
  if shown.body.contains(`"citywide":`) { shown.json_at("citywide") } else { none }
}

test "the city's own figures are shown ready to post again, until the editor gives them up" {
  with_server(() => {
    Newsroom { editor, ann } = open()
    _ = post(editor, 2024, uneven, citywide(500, 2_500))
    interest = ann.get("/interests").text_at("interests.0.id")
    expect ann.get("/interests/{interest}").text_at("latest.status") == "within_margin"
    start([])

    path = "/tables/vacancy/releases/2024"
    shown = editor.get(path)
    expect shown.json_at("citywide") == `{"estimate":500,"margin":10,"base":2500,"base_margin":0}`
    again = "\{\"rows\":{shown.json_at("rows")},\"citywide\":{shown.json_at("citywide")}}"
    expect outcome(editor.put(path, again)) == "200, issue 1, 20%"

    expect post(editor, 2024, [("101", 200), ("103", 100)]).text_at("field") == "rows[1].area"
    both = post(editor, 2024, uneven, citywide(500, 2_500) + use_rows)
    expect both.status() == 400 and both.text_at("field") == "use_rows_for_citywide"

    for more in [use_rows, "", use_rows] {
      expect outcome(post(editor, 2024, uneven, more)) == "200, issue 2, 15%"
      expect shown_citywide(ann) is none
    }

    expect ann.get("/inbox").text_at("leads.0.summary")
      == "Vacant homes in Eastside stood at 20% in 2024, above the citywide 15%."
  })
}

test "citywide figures are the city's own if even a margin differs from the rows'" {
  with_server(() => {
    Newsroom { editor, .. } = open()
    sums = `,"citywide":{"estimate":300,"margin":50,"base":2000,"base_margin":0}`
    _ = post(editor, 2024, uneven, sums)
    expect shown_citywide(editor) is none
    expect outcome(post(editor, 2024, uneven)) == "200, issue 1, 15%"

    own = each(sums.replace(":50", ":49"), sums.replace(":0", ":1"))
    expect outcome(post(editor, 2024, uneven, own)) == "200, issue 2, 15%"
    expect post(editor, 2024, uneven).text_at("field") == "citywide"

    expect editor.delete("/tables/vacancy/releases/2024").status() == 204
    expect outcome(post(editor, 2024, uneven)) == "201, issue 3, 15%"
  })
}

test "the city's own base of zero isn't shown, and isn't dropped by an oversight" {
  with_server(() => {
    Newsroom { editor, .. } = open()
    _ = post(editor, 2024, uneven, citywide(0, 0, confirmed))
    expect shown_citywide(editor) is none
    expect post(editor, 2024, uneven).text_at("field") == "citywide"
  })
}

test "the largest citywide figures are shown exactly" {
  with_server(() => {
    Newsroom { editor, .. } = open()
    figures =
      `"estimate":99999999998,"margin":99999999999,"base":100000000000,"base_margin":100000000000`
    _ = post(editor, 2024, uneven, ",\"citywide\":\{{figures}{confirmed}}")
    expect shown_citywide(editor) == "\{{figures}}"
  })
}

test "a year's issue numbers go on after a retraction" {
  with_server(() => {
    Newsroom { editor, ann } = open()
    _ = post(editor, 2019, first_figures)
    _ = post(editor, 2019, [("101", 210), ("102", 40)])
    expect editor.delete("/tables/vacancy/releases/2019").status() == 204
    start([])

    expect outcome(post(editor, 2019, [("101", 300), ("102", 40)])) == "201, issue 3, 17%"
    inbox = ann.get("/inbox")
    expect inbox.text_at("leads.0.summary")
      == "Vacant homes in Eastside stood at 30% in 2019, above the citywide 17%."
    expect inbox.int_at("leads.0.issue") == 3 and inbox.int_at("corrections.0.now.issue") == 3
    expect inbox.text_at("corrections.0.kind") == "reinstated"
    expect inbox.text_at("corrections.0.cause") == "Issue 3 of the 2019 release was posted."

    expect post(editor, 2024, first_figures).int_at("issue") == 1
  })
}
