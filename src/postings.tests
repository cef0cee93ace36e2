// An editor posts a year: its rows, its areas and its issue numbers. citywide.tests has the city's
// own figures, and corrections.tests has what reporters are then told.
import server/scenarios { start }
import ./newsroom {
  Desk, abc_rows, declare, desk_watching_the_city, desk_with_a_lead, numbers_in, of_leads,
  open_newsroom, outcome, publish, release_path, row, try_to_publish, try_to_watch, with_server,
}

with scenarios

const path = release_path(2024)

test "only different figures make a new issue" {
  with_server(() => {
    editor = open_newsroom()
    first = try_to_publish(editor, 2024, abc_rows([10, 20, 60]))
    expect first.status() == 201 and first.int_at("issue") == 1
    expect first.json_at("citywide_rate.total.value") == "3"

    reordered = try_to_publish(editor, 2024, abc_rows([10, 20, 60]).reversed())
    expect reordered.status() == 200 and reordered.int_at("issue") == 1

    expect try_to_publish(editor, 2024, abc_rows([11, 20, 60])).int_at("issue") == 2
    expect editor.get(path).int_at("rows.0.estimate") == 11
    expect editor.get("/tables").json_at("tables.0.years") == "[2024]"
  })
}

test "an area that's left out is missing, so the city has no rate" {
  with_server(() => {
    editor = open_newsroom()
    publish(editor, 2024, abc_rows([10, 20]))
    shown = editor.get(path)
    expect shown.json_at("rows.2.estimate") == "null"
    expect shown.json_at("citywide_rate")
      == `{"unavailable":"the estimate or its margin is missing for 1 area (c)"}`
  })
}

test "a bad row is refused by name, and nothing is saved" {
  with_server(() => {
    editor = open_newsroom()
    for (bad_row, field) in [
      (`{"area":"a"}`, "area"),
      (`{"area":"elsewhere"}`, "area"),
      (`{"area":"b","estimate":-666666666,"margin":1}`, "estimate"),
      (`{"area":"b","estimate":1.5,"margin":1}`, "estimate"),
      (`{"area":"b","estimate":1,"margin":-1}`, "margin"),
      (`{"area":"b","estimate":9,"margin":1,"base":8}`, "base"),
      (`{"area":"b","estimat":9}`, "estimat"),
    ] {
      reply = editor.put(path, json.object().raw_list("rows", [`{"area":"a"}`, bad_row]).finish())
      expect reply.status() == 400 and reply.text_at("field") == "rows[1].{field}"
    }

    expect editor.get(path).status() == 404
    expect editor.put("/tables/other/releases/2024", `{"rows":[{"area":"a"}]}`).status() == 404
  })
}

test "the same figures make no new issue after the table's areas are reordered" {
  with_server(() => {
    editor = open_newsroom()
    publish(editor, 2024, abc_rows([10]))
    declare(editor, ["c", "b", "a"])
    expect try_to_publish(editor, 2024, abc_rows([10])).int_at("issue") == 1
    expect try_to_publish(editor, 2024, abc_rows([10]), use_table_areas: true).int_at("issue") == 1
  })
}

// These give Ann the lead 20% against the citywide 12%.
const first_figures = [row("101", 200, margin: 30), row("102", 40, margin: 40)]

test "an earlier year can be corrected after its tracts are redrawn" {
  with_server(() => {
    Desk { editor, ann, .. } = desk_watching_the_city()
    expect outcome(try_to_publish(editor, 2019, first_figures)) == "201, issue 1, 12%"
    declare(editor, ["101", "102a", "102b"])
    split = [row("101", 50, margin: 30), row("102a", 50, margin: 0), row("102b", 50, margin: 0)]
    expect try_to_publish(editor, 2024, split).status() == 201
    start([])

    corrected = [row("101", 50, margin: 30), row("102", 40, margin: 40)]
    expect outcome(try_to_publish(editor, 2019, corrected)) == "200, issue 2, 4.5%"
    inbox = ann.get("/inbox?year=2019")
    expect inbox.int_at("leads.size") == 0 and inbox.int_at("corrections.size") == 1
    expect inbox.text_at("corrections.0.kind") == "withdrawn"
  })
}

test "an area that's split under new codes gives no total, and so no false fall" {
  with_server(() => {
    Desk { editor, ann, beat } = desk_watching_the_city()
    publish(editor, 2019, [row("101", 200, margin: 30), row("102", 100, margin: 40)])
    declare(editor, ["101a", "101b", "102"])
    publish(editor, 2024, [
      row("101a", 100, margin: 0),
      row("101b", 100, margin: 0),
      row("102", 100, margin: 40),
    ])

    found = try_to_watch(ann, beat, "count_change")
    expect found.text_at("latest.status") == "no_total"
    expect found.text_at("latest.summary")
      == "For Eastside in 2024, the estimate or its margin is missing for 1 area (101)."
  })
}

test "the same figures withdraw nothing after the table gains an area" {
  with_server(() => {
    Desk { editor, ann, .. } = desk_watching_the_city()
    publish(editor, 2019, first_figures)
    declare(editor, ["101", "102", "103"])

    expect outcome(try_to_publish(editor, 2019, first_figures)) == "200, issue 1, 12%"
    inbox = ann.get("/inbox")
    expect inbox.int_at("leads.size") == 1 and inbox.int_at("corrections.size") == 0
  })
}

test "a year takes the table's areas when the editor asks, and keeps those" {
  with_server(() => {
    Desk { editor, ann, .. } = desk_watching_the_city()
    publish(editor, 2019, first_figures)
    declare(editor, ["101", "102", "103"])

    three = [row("101", 200, margin: 30), row("102", 40, margin: 40), row("103", 60, margin: 0)]
    refusal = try_to_publish(editor, 2019, three)
    expect refusal.status() == 400 and refusal.text_at("field") == "rows[2].area"
    expect refusal.text_at("message").contains("use_table_areas")

    expect outcome(try_to_publish(editor, 2019, three, use_table_areas: true))
      == "200, issue 2, 10%"
    expect ann.get("/inbox").text_at("corrections.0.kind") == "revised"
    expect outcome(try_to_publish(editor, 2019, three)) == "200, issue 2, 10%"
  })
}

test "a year takes the table's areas after a retraction" {
  with_server(() => {
    Desk { editor, .. } = desk_watching_the_city()
    publish(editor, 2019, first_figures)
    declare(editor, ["101", "103"])
    expect editor.delete(release_path(2019)).status() == 204
    expect try_to_publish(editor, 2019, first_figures).text_at("field") == "rows[1].area"
    new_areas = [row("101", 200, margin: 30), row("103", 60, margin: 0)]
    expect try_to_publish(editor, 2019, new_areas).status() == 201
  })
}

test "a year's issue numbers go on after a retraction" {
  with_server(() => {
    Desk { editor, ann, .. } = desk_watching_the_city()
    publish(editor, 2019, first_figures)
    publish(editor, 2019, [row("101", 210, margin: 30), row("102", 40, margin: 40)])
    expect editor.delete(release_path(2019)).status() == 204
    start([])

    replacement = [row("101", 300, margin: 30), row("102", 40, margin: 40)]
    expect outcome(try_to_publish(editor, 2019, replacement)) == "201, issue 3, 17%"
    inbox = ann.get("/inbox")
    expect inbox.text_at("leads.0.summary")
      == "Vacant homes in Eastside stood at 30% in 2019, above the citywide 17%."
    expect inbox.int_at("leads.0.issue") == 3 and inbox.int_at("corrections.0.now.issue") == 3
    expect inbox.text_at("corrections.0.kind") == "reinstated"
    expect inbox.text_at("corrections.0.cause") == "Issue 3 of the 2019 release was posted."

    expect try_to_publish(editor, 2024, first_figures).int_at("issue") == 1
  })
}

test "a year before the first census or after this one is refused, and hides no lead" {
  with_server(() => {
    Desk { editor, ann, .. } = desk_with_a_lead("count_rising")
    for year in [2204, 2028, 1789, 1024] {
      refusal = try_to_publish(editor, year, abc_rows([1]))
      expect of_leads(ann.get("/inbox"), "year") == ["2024"]
      expect refusal.status() == 400 and refusal.text_at("field") == "year"
      expect numbers_in(refusal) == [1790, 2027]
    }

    for year in [1790, 2027] {
      expect try_to_publish(editor, year, abc_rows([1])).status() == 201
    }
  })
}

test "a year can be posted from its first moment in UTC" {
  with_server(() => {
    new_year = time.Date { year: 2028, month: 1, day: 1 }.start_of_day()
    scenarios.move_clock(new_year - Moment.from_ms(scenarios.checkpoint().at) - 5s)
    editor = open_newsroom()
    expect try_to_publish(editor, 2028, abc_rows([1])).status() == 400
    scenarios.wait(5s)
    publish(editor, 2028, abc_rows([1]))
  })
}

test "a saved year that's outside the limits can still be shown, reissued and retracted" {
  with_server(() => {
    // This stands in for an earlier build, which took any year.
    ahead = scenarios.day * 365 * 180
    scenarios.move_clock(ahead)
    publish(open_newsroom(), 2204, abc_rows([1]))
    scenarios.move_clock(-ahead)
    start([])

    (editor, mistyped) = (open_newsroom(), release_path(2204))
    expect editor.get(mistyped).int_at("issue") == 1
    expect try_to_publish(editor, 2204, abc_rows([2])).int_at("issue") == 2
    expect editor.delete(mistyped).status() == 204
    expect try_to_publish(editor, 2204, abc_rows([2])).status() == 400
  })
}
