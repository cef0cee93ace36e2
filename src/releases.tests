import server/scenarios
import ./newsroom {
  Desk, TestCitywide, TestRow, abc_rows, declare, desk_with_a_lead, numbers_in, of_leads,
  open_newsroom, publish, release_path, try_to_publish, with_server,
}

with scenarios

const path = release_path(2024)

test "only different figures make a new issue" {
  with_server(() => {
    editor = open_newsroom()
    first = try_to_publish(editor, 2024, abc_rows([10, 20, 60]))
    expect first.status() == 201 and first.int_at("issue") == 1
    expect first.json_at("citywide_rate.total.value") == "3"

    reordered = try_to_publish(editor, 2024, abc_rows([10, 20, 60]).reversed())
    expect reordered.status() == 200 and reordered.int_at("issue") == 1

    expect try_to_publish(editor, 2024, abc_rows([11, 20, 60])).int_at("issue") == 2
    expect editor.get(path).int_at("rows.0.estimate") == 11
    expect editor.get("/tables").json_at("tables.0.years") == "[2024]"
  })
}

test "an area that's left out is missing, so the city has no rate" {
  with_server(() => {
    editor = open_newsroom()
    publish(editor, 2024, abc_rows([10, 20]))
    shown = editor.get(path)
    expect shown.json_at("rows.2.estimate") == "null"
    expect shown.json_at("citywide_rate")
      == `{"unavailable":"the estimate or its margin is missing for 1 area (c)"}`
  })
}

test "a published citywide figure takes the place of the sum" {
  with_server(() => {
    citywide = TestCitywide { estimate: 50, margin: 3, base: 100, base_margin: 8 }
    reply = try_to_publish(open_newsroom(), 2024, [TestRow { area: "a" }], citywide)
    expect reply.json_at("citywide_rate.total.value") == "50"
    expect reply.json_at("citywide_rate.total.margin") == "5"
  })
}

test "a bad row is refused by name, and nothing is saved" {
  with_server(() => {
    editor = open_newsroom()
    for (bad_row, field) in [
      (`{"area":"a"}`, "area"),
      (`{"area":"elsewhere"}`, "area"),
      (`{"area":"b","estimate":-666666666,"margin":1}`, "estimate"),
      (`{"area":"b","estimate":1.5,"margin":1}`, "estimate"),
      (`{"area":"b","estimate":1,"margin":-1}`, "margin"),
      (`{"area":"b","estimate":9,"margin":1,"base":8}`, "base"),
      (`{"area":"b","estimat":9}`, "estimat"),
    ] {
      reply = editor.put(path, json.object().raw_list("rows", [`{"area":"a"}`, bad_row]).finish())
      expect reply.status() == 400 and reply.text_at("field") == "rows[1].{field}"
    }

    expect editor.get(path).status() == 404
    expect editor.put("/tables/other/releases/2024", `{"rows":[{"area":"a"}]}`).status() == 404
  })
}

test "the same figures make no new issue after the table's areas are reordered" {
  with_server(() => {
    editor = open_newsroom()
    publish(editor, 2024, abc_rows([10]))
    declare(editor, ["c", "b", "a"])
    expect try_to_publish(editor, 2024, abc_rows([10])).int_at("issue") == 1
    expect try_to_publish(editor, 2024, abc_rows([10]), use_table_areas: true).int_at("issue") == 1
  })
}

test "a year before the first census or after this one is refused, and hides no lead" {
  with_server(() => {
    Desk { editor, ann, .. } = desk_with_a_lead("count_rising")
    for year in [2204, 2028, 1789, 1024] {
      refusal = try_to_publish(editor, year, abc_rows([1]))
      expect of_leads(ann.get("/inbox"), "year") == ["2024"]
      expect refusal.status() == 400 and refusal.text_at("field") == "year"
      expect numbers_in(refusal) == [1790, 2027]
    }

    for year in [1790, 2027] {
      expect try_to_publish(editor, year, abc_rows([1])).status() == 201
    }
  })
}

test "a year can be posted from its first moment in UTC" {
  with_server(() => {
    new_year = time.Date { year: 2028, month: 1, day: 1 }.start_of_day()
    scenarios.move_clock(new_year - Moment.from_ms(scenarios.checkpoint().at) - 5s)
    editor = open_newsroom()
    expect try_to_publish(editor, 2028, abc_rows([1])).status() == 400
    scenarios.wait(5s)
    publish(editor, 2028, abc_rows([1]))
  })
}

test "a saved year that's outside the limits can still be shown, reissued and retracted" {
  with_server(() => {
    // This stands in for an earlier build, which took any year.
    ahead = scenarios.day * 365 * 180
    scenarios.move_clock(ahead)
    publish(open_newsroom(), 2204, abc_rows([1]))
    scenarios.move_clock(-ahead)
    scenarios.start([])

    (editor, mistyped) = (open_newsroom(), release_path(2204))
    expect editor.get(mistyped).int_at("issue") == 1
    expect try_to_publish(editor, 2204, abc_rows([2])).int_at("issue") == 2
    expect editor.delete(mistyped).status() == 204
    expect try_to_publish(editor, 2204, abc_rows([2])).status() == 400
  })
}
