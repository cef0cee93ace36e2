import json
import server/scenarios
import ./newsroom {
  TestRow, abc_rows, draw, drawing, hire, open_newsroom, publish, row, with_server,
}

with scenarios

test "a beat's total counts each area once, and shows its rows" {
  with_server(() => {
    editor = open_newsroom()
    publish(editor, 2024, abc_rows([100, 200, 400]))
    ann = hire(editor, "ann")
    totals = ann.get("/beats/{draw(ann, "Eastside", ["b", "a", "b"])}/totals/vacancy/2024")
    expect totals.json_at("count.total.estimate")
      == `{"sum":300,"squared_margin":"100","margin":10}`
    expect totals.json_at("rate.total.value") == "15"
    expect totals.json_at("rate.total.margin") == "0.5"
    expect totals.int_at("rows.size") == 2 and totals.int_at("rows.1.estimate") == 200
  })
}

test "a beat with a missing or unknown area has no total" {
  with_server(() => {
    editor = open_newsroom()
    publish(editor, 2024, abc_rows([100, 200]))
    ann = hire(editor, "ann")
    totals = ann.get("/beats/{draw(ann, "Eastside", ["a", "c", "typo"])}/totals/vacancy/2024")
    expect totals.json_at("count")
      == `{"unavailable":"the estimate or its margin is missing for 2 areas (c, typo)"}`
  })
}

test "a beat has a count but no rate if its base is zero or missing" {
  with_server(() => {
    editor = open_newsroom()
    empty = TestRow { area: "a", estimate: 0, margin: 9, base: 0, base_margin: 9 }
    publish(editor, 2024, [empty, row("b", 5, margin: 1, base: none)])
    for (area, count, why) in [
      ("a", 0, "the base is zero"),
      ("b", 5, "the base or its margin is missing"),
    ] {
      totals = editor.get("/beats/{draw(editor, "Park", [area])}/totals/vacancy/2024")
      expect totals.int_at("count.total.estimate.sum") == count
      expect totals.text_at("rate.unavailable").starts_with(why)
    }
  })
}

test "only its reporter can see, redraw or delete a beat" {
  with_server(() => {
    editor = open_newsroom()
    (ann, bo) = (hire(editor, "ann"), hire(editor, "bo"))
    path = "/beats/{draw(ann, "Eastside", ["a"])}"
    for other in [bo, editor] {
      expect other.get(path).status() == 404 and other.delete(path).status() == 404
      expect other.put(path, drawing("Mine", ["c"])).status() == 404
      expect other.get("/beats").int_at("beats.size") == 0
    }

    expect ann.put(path, drawing("Northside", ["c", "b"])).status() == 200
    expect ann.get(path).json_at("areas") == `["b","c"]`
    expect ann.delete(path).status() == 204
    expect ann.get("/beats").int_at("beats.size") == 0
  })
}

test "a beat of two districts that overlap is as large as its different areas" {
  with_server(() => {
    (east, north) = (List.filled_by(1_500, i => "{i}"), List.filled_by(1_500, i => "{i + 500}"))
    body = json.object().put("name", "Northeast").put("areas", east + north).finish()
    reply = open_newsroom().post("/beats", body)
    expect reply.status() == 201 and reply.int_at("area_count") == 2_000
  })
}
