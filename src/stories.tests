import json
import server/scenarios { Reply }
import ./figures { Count, Row }
import ./newsroom { draw, open_newsroom, try_to_watch, with_server }

with scenarios

fn share(estimate: Count, margin: Count, base: Count) -> Row {
  Row { estimate, margin, base, base_margin: 0 }
}

// Posts one area's figures for two years, and watches it.
fn watch_change(kind: Str, earlier: Row, later: Row) -> Reply {
  editor = open_newsroom()
  for (year, row) in [(2019, earlier), (2024, later)] {
    body = json.encode(row).replace("\{", `{"rows":[{"area":"a",`) + "]}"
    expect editor.put("/tables/vacancy/releases/{year}", body).status() == 201
  }

  try_to_watch(editor, draw(editor, "Eastside", ["a"]), kind)
}

test "a lead's margin isn't rounded up to its difference" {
  with_server(() => {
    found = watch_change("count_rising", share(1_000, 68, 9_000), share(1_105, 80, 9_000))
    expect found.text_at("latest.status") == "lead"
    expect found.text_at("latest.working.2") == "The difference is 1105 − 1000 = 105."
    expect found.text_at("latest.working.3") == "The combined margin is √(80² + 68²) = 104.995."
  })
}

test "a rate doesn't rise from a figure to the same figure" {
  with_server(() => {
    found = watch_change("rate_rising", share(8_000, 0, 100_000), share(8_001, 0, 100_003))
    expect found.text_at("latest.summary")
      == "Vacant homes in Eastside rose from 8% in 2019 to 8.001% in 2024."
  })
}

test "a difference that equals its margin is printed as equal to it" {
  with_server(() => {
    // Both are exactly 1.975 points.
    found = watch_change("rate_rising", share(1_000, 237, 20_000), share(1_395, 316, 20_000))
    expect found.text_at("latest.status") == "within_margin"
    expect found.text_at("latest.working.2").ends_with(" = 1.98 points.")
    expect found.text_at("latest.working.3").ends_with(" = 1.98 points.")
  })
}
