// A refusal at a limit gives the limit's number. state.tests has the limits on stored rows.
import json
import server/scenarios { served_routes }
import ./newsroom {
  TestRow, abc_rows, draw, drawing, hire, invite, numbers_in, open_newsroom, try_to_publish,
  try_to_watch, watch, with_server,
}

with scenarios

test "a reporter's 101st interest in a table is refused with the limit" {
  run_as_written()  // Shorter tests send each of these requests with damaged inputs.
  with_server(() => {
    ann = hire(open_newsroom(), "ann")
    var beat = ""
    for _ in 0..50 {
      beat = draw(ann, "Docks", ["a"])
      for kind in ["above_city", "below_city"] { _ = watch(ann, beat, kind) }
    }

    refusal = try_to_watch(ann, beat, "city_gap")
    expect refusal.status() == 409 and numbers_in(refusal) == [100]
  })
}

test "each route that refuses a body for its size says just how large one may be" {
  run_as_written()
  with_server(() => {
    editor = open_newsroom()
    for (method, pattern) in served_routes().filter(route => route.0 != "GET") {
      path = pattern.replace(":table_id", "t").replace(":year", "2024").replace(":id", "x")
      refusal = editor.call(method, path, " ".repeat(5 << 20))
      numbers = numbers_in(refusal)
      expect refusal.status() == 413 and numbers.size == 1

      // This would end the editor's session.
      if path == "/logout" { continue }
      expect editor.call(method, path, " ".repeat(Size(numbers[0]) + 1)).status() == 413
      expect editor.call(method, path, " ".repeat(Size(numbers[0]))).status() != 413
    }
  })
}

test "each value that's too long or too large is refused with its limit" {
  run_as_written()
  with_server(() => {
    editor = open_newsroom()
    long = "x".repeat(65)
    areas = List.filled_by(10_001, i => "{i}")
    declaration = json.object().put("title", "T").put("areas", areas).finish()
    rows = List.filled(10_001, TestRow { area: "a" })
    password = json.object().put("password", "editor password").put("new_password", long.repeat(99))
    for (refusal, status, limit) in [
      (invite(editor, long), 400, 64),
      (editor.put("/me/password", password.finish()), 400, 4_096),
      (editor.put("/tables/{long}", `{"title":"T","areas":["a"]}`), 404, 64),
      (editor.put("/tables/vacancy", declaration), 400, 10_000),
      (try_to_publish(editor, 20_240, abc_rows([1])), 404, 9_999),
      (try_to_publish(editor, 2024, rows), 400, 10_000),
      (try_to_publish(editor, 2024, abc_rows([100_000_000_001])), 400, 100_000_000_000),
      (editor.post("/beats", drawing(long.repeat(2), ["a"])), 400, 120),
      (editor.post("/beats", drawing("Docks", [long])), 400, 64),
      (editor.post("/beats", drawing("Docks", areas.map(area => area[..]))), 400, 2_500),
      (try_to_watch(editor, "b", "city_gap", table_id: long), 400, 64),
      (editor.get("/inbox?year=10000"), 400, 9_999),
    ] {
      expect refusal.status() == status and numbers_in(refusal).has(limit)
    }

    expect invite(editor, long).text_at("error") == "bad_name"
    expect invite(editor, long[1..]).status() == 201
  })
}
