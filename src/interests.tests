import json
import server/scenarios
import ./newsroom {
  Desk, abc_rows, draw, hire, only_interest, open_desk, open_newsroom, publish, row, try_to_watch,
  watch, with_server,
}

with scenarios

test "an interest shows the working for its latest finding" {
  with_server(() => {
    editor = open_newsroom()
    publish(editor, 2014, abc_rows([900, 900, 900]))
    publish(editor, 2024, abc_rows([100, 200, 60]))
    publish(editor, 2019, abc_rows([80, 80, 80]))
    ann = hire(editor, "ann")
    beat = draw(ann, "Eastside", ["a", "b"])

    rising = try_to_watch(ann, beat, "rate_rising")
    expect rising.text_at("latest.summary")
      == "Vacant homes in Eastside rose from 8% in 2019 to 15% in 2024."
    expect json.decode<List<Text>>(rising.json_at("latest.working")) == [
      "For Eastside in 2024, the estimate is 300 ± 10 (√100) and the base is 2000 ± 0 (√0), so the rate is 15% ± 0.5 (100 × √(100 + 0.15² × 0) / 2000).",
      "For Eastside in 2019, the estimate is 160 ± 10 (√100) and the base is 2000 ± 0 (√0), so the rate is 8% ± 0.5 (100 × √(100 + 0.08² × 0) / 2000).",
      "The difference is 15% − 8% = 7 points.",
      "The combined margin is √(0.5² + 0.5²) = 0.707 points.",
    ]

    expect try_to_watch(ann, beat, "count_change").text_at("latest.summary")
      == "Vacant homes in Eastside rose from 160 in 2019 to 300 in 2024."
    expect try_to_watch(ann, beat, "city_gap").text_at("latest.summary")
      == "Vacant homes in Eastside stood at 15% in 2024, above the citywide 12%."
    expect try_to_watch(ann, beat, "below_city").text_at("latest.status") == "other_direction"
  })
}

test "an interest says why it has no lead" {
  with_server(() => {
    editor = open_newsroom()
    ann = hire(editor, "ann")
    path = "/interests/{watch(ann, draw(ann, "Eastside", ["a", "b"]), "count_rising")}"
    expect not ann.get(path).contains("latest")

    publish(editor, 2024, abc_rows([100, 200]))
    expect ann.get(path).text_at("latest.summary")
      == "There is no release before 2024 to compare with."

    publish(editor, 2019, abc_rows([100]))
    expect ann.get(path).text_at("latest.summary")
      == "For Eastside in 2019, the estimate or its margin is missing for 1 area (b)."

    publish(editor, 2019, abc_rows([100, 186]))
    expect ann.get(path).text_at("latest.status") == "within_margin"
  })
}

test "an interest needs the caller's own beat and a table, and goes with its beat" {
  with_server(() => {
    editor = open_newsroom()
    ann = hire(editor, "ann")
    beat = draw(ann, "Eastside", ["a"])
    expect try_to_watch(editor, beat, "city_gap").status() == 404
    expect try_to_watch(ann, beat, "city_gap", table_id: "other").status() == 404
    expect try_to_watch(ann, beat, "sideways").status() == 400

    first = watch(ann, beat, "city_gap")
    expect try_to_watch(ann, beat, "city_gap").status() == 409
    _ = watch(ann, beat, "rate_rising")
    expect ann.delete("/interests/{first}").status() == 204
    expect ann.get("/interests").int_at("interests.size") == 1

    expect ann.delete("/beats/{beat}").status() == 204
    expect ann.get("/interests").int_at("interests.size") == 0
  })
}

test "a repeated Idempotency-Key gets its first reply, even with a lead that's been withdrawn" {
  with_server(() => {
    Desk { editor, ann, beat } = open_desk(["101", "102"], eastside: ["101", "102"])
    publish(editor, 2019, [row("101", 100), row("102", 100)])
    publish(editor, 2024, [row("101", 200), row("102", 100)])
    with_key = ann.with_header("Idempotency-Key", "k1")
    first = try_to_watch(with_key, beat, "count_rising")
    expect first.status() == 201 and first.text_at("latest.status") == "lead"

    publish(editor, 2024, [row("101", 100), row("102", 100)])
    again = try_to_watch(with_key, beat, "count_rising")
    expect again.status() == 201 and again.body == first.body
    expect only_interest(ann) == first.text_at("id")

    inbox = ann.get("/inbox")
    expect inbox.int_at("leads.size") == 0 and inbox.int_at("corrections.size") == 1
    expect inbox.text_at("corrections.0.kind") == "withdrawn"
  })
}
