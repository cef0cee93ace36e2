// Tests of the whole server, which find each route by themselves.
import json
import server/access_test { Customer }
import server/request_search
import server/scenarios
import ./newsroom { draw, drawing, hire, log_in, open_newsroom, publish, watch, with_server }

with scenarios

// Each reporter is a customer, whose desk is kept apart from the others'.
fn set_up_reporter(name: Str) -> Customer {
  editor = open_newsroom()
  publish(editor, 2019, [("a", 80), ("b", 80), ("c", 80)])
  publish(editor, 2024, [("a", 100), ("b", 200), ("c", 60)])
  _ = hire(editor, name)

  password = "{name} password"
  change = json.object().put("password", password).put("new_password", password).finish()
  _ = log_in(name).put("/me/password", change)

  (reporter, spare) = (log_in(name), log_in(name))
  beat = draw(reporter, "{name} side", ["a", "b"])
  _ = reporter.get("/beats/{beat}/totals/vacancy/2019")
  _ = watch(reporter, beat, "rate_rising")

  // This revises the lead, which leaves a correction.
  _ = reporter.put("/beats/{beat}", drawing("{name} side", ["b"]))
  _ = reporter.get("/inbox")
  Customer {
    people: [reporter],
    staff: [editor],
    staff_only: ["/members/*", "PUT DELETE /tables/*"],
    leavers: [(spare, spare.new_request("POST", "/logout", ""))],
  }
}

test "each route keeps reporters apart" {
  set_time_limit(5m)
  access_test.run(with_server, set_up_reporter, [
    :shared("GET /tables/*"),
    // An invitation is for whoever holds its code. accounts.tests has how one ends.
    :shared_input("POST /join", "code"),
    :outlives_removal("POST /join"),
  ])
}

test "no sequence of requests breaks a rule" (seed: request_search.Seed) {
  request_search.run(with_server, seed, set_up_reporter)
}
