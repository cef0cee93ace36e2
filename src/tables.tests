import server/scenarios { anonymous, kill, start }
import ./newsroom { log_in, with_server }

with scenarios

test "a table lists each area once, and survives a crash" {
  with_server(() => {
    editor = log_in("editor")
    declaration = `{"title":"Vacant homes","areas":["a","b","a"]}`
    expect anonymous().put("/tables/vacancy", declaration).status() == 401
    expect editor.put("/tables/vacancy", declaration).status() == 201
    expect editor.put("/tables/vacancy", declaration).status() == 200

    kill()
    start([])
    expect editor.get("/tables/vacancy").json_at("areas") == `["a","b"]`
    expect editor.get("/tables/other").status() == 404
  })
}

test "a table needs a title and well-formed areas" {
  with_server(() => {
    editor = log_in("editor")
    for bad in [
      `{"title":" ","areas":["a"]}`,
      `{"title":"T","areas":[]}`,
      `{"title":"T","areas":["a "]}`,
    ] {
      expect editor.put("/tables/vacancy", bad).status() == 400
    }
  })
}
