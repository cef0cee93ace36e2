import server/scenarios
import ./newsroom { open_newsroom, publish, release, with_server }

with scenarios

const path = "/tables/vacancy/releases/2024"

test "only different figures make a new issue" {
  with_server(() => {
    editor = open_newsroom()
    first = editor.put(path, release([("a", 10), ("b", 20), ("c", 60)]))
    expect first.status() == 201 and first.int_at("issue") == 1
    expect first.json_at("citywide_rate.total.value") == "3"

    reordered = editor.put(path, release([("c", 60), ("a", 10), ("b", 20)]))
    expect reordered.status() == 200 and reordered.int_at("issue") == 1

    expect editor.put(path, release([("a", 11), ("b", 20), ("c", 60)])).int_at("issue") == 2
    expect editor.get(path).int_at("rows.0.estimate") == 11
    expect editor.get("/tables").json_at("tables.0.years") == "[2024]"
  })
}

test "an area that's left out is missing, so the city has no rate" {
  with_server(() => {
    editor = open_newsroom()
    publish(editor, 2024, [("a", 10), ("b", 20)])
    shown = editor.get(path)
    expect shown.json_at("rows.2.estimate") == "null"
    expect shown.json_at("citywide_rate")
      == `{"unavailable":"the estimate or its margin is missing for 1 area (c)"}`
  })
}

test "a published citywide figure takes the place of the sum" {
  with_server(() => {
    body =
      `{"rows":[{"area":"a"}],"citywide":{"estimate":50,"margin":3,"base":100,"base_margin":8}}`
    reply = open_newsroom().put(path, body)
    expect reply.json_at("citywide_rate.total.value") == "50"
    expect reply.json_at("citywide_rate.total.margin") == "5"
  })
}

test "a bad row is refused by name, and nothing is saved" {
  with_server(() => {
    editor = open_newsroom()
    for (row, field) in [
      (`{"area":"a"}`, "area"),
      (`{"area":"elsewhere"}`, "area"),
      (`{"area":"b","estimate":-666666666,"margin":1}`, "estimate"),
      (`{"area":"b","estimate":1.5,"margin":1}`, "estimate"),
      (`{"area":"b","estimate":1,"margin":-1}`, "margin"),
      (`{"area":"b","estimate":9,"margin":1,"base":8}`, "base"),
      (`{"area":"b","estimat":9}`, "estimat"),
    ] {
      reply = editor.put(path, "\{\"rows\":[\{\"area\":\"a\"},{row}]}")
      expect reply.status() == 400 and reply.text_at("field") == "rows[1].{field}"
    }

    expect editor.get(path).status() == 404
    expect editor.put("/tables/other/releases/2024", release([("a", 1)])).status() == 404
  })
}

test "the same figures make no new issue after the table's areas are reordered" {
  with_server(() => {
    editor = open_newsroom()
    publish(editor, 2024, [("a", 10)])
    _ = editor.put("/tables/vacancy", `{"title":"Vacant homes","areas":["c","b","a"]}`)
    expect editor.put(path, release([("a", 10)])).int_at("issue") == 1

    taking_areas = release([("a", 10)]).replace("]}", `],"use_table_areas":true}`)
    expect editor.put(path, taking_areas).int_at("issue") == 1
  })
}

test "a year before the first census or after this one is refused, and hides no lead" {
  with_server(() => {
    newsroom.Desk { editor, ann, .. } = newsroom.desk_with_a_lead("count_rising")
    for year in [2204, 2028, 1789, 1024] {
      refusal = editor.put("/tables/vacancy/releases/{year}", release([("a", 1)]))
      expect newsroom.of_leads(ann.get("/inbox"), "year") == ["2024"]
      expect refusal.status() == 400 and refusal.text_at("field") == "year"
      expect newsroom.numbers_in(refusal) == [1790, 2027]
    }

    for year in [1790, 2027] {
      expect editor.put("/tables/vacancy/releases/{year}", release([("a", 1)])).status() == 201
    }
  })
}

test "a year can be posted from its first moment in UTC" {
  with_server(() => {
    new_year = time.Date { year: 2028, month: 1, day: 1 }.start_of_day()
    scenarios.move_clock(new_year - Moment.from_ms(scenarios.checkpoint().at) - 5s)
    editor = open_newsroom()
    expect editor.put("/tables/vacancy/releases/2028", release([("a", 1)])).status() == 400
    scenarios.wait(5s)
    publish(editor, 2028, [("a", 1)])
  })
}

test "a saved year that's outside the limits can still be shown, reissued and retracted" {
  with_server(() => {
    // This stands in for an earlier build, which took any year.
    ahead = scenarios.day * 365 * 180
    scenarios.move_clock(ahead)
    publish(open_newsroom(), 2204, [("a", 1)])
    scenarios.move_clock(-ahead)
    scenarios.start([])

    (editor, mistyped) = (open_newsroom(), "/tables/vacancy/releases/2204")
    expect editor.get(mistyped).int_at("issue") == 1
    expect editor.put(mistyped, release([("a", 2)])).int_at("issue") == 2
    expect editor.delete(mistyped).status() == 204
    expect editor.put(mistyped, release([("a", 2)])).status() == 400
  })
}
