// A reporter says what counts as a story.
import json
import server/scenarios { TestClient, start }
import ./newsroom {
  Desk, change_terms, hire, of_leads, open_desk, publish, release_path, row, show_interest,
  try_to_watch, watch, with_server,
}

with scenarios

fn latest(reporter: TestClient, id: Str, field: Str) -> Text {
  show_interest(reporter, id).text_at("latest.{field}")
}

// Dismisses the corrections, and returns the kind of each with its lead's year and status now.
fn take_corrections(reporter: TestClient) -> List<Text> {
  inbox = reporter.get("/inbox")
  List.filled_by(Size(inbox.int_at("corrections.size")), index => {
    at = "corrections.{index}"
    expect reporter.delete("/corrections/{inbox.text_at("{at}.id")}").status() == 204
    (kind, status) = (inbox.text_at("{at}.kind"), inbox.text_at("{at}.now.status"))
    "{kind} {inbox.int_at("{at}.now.year")} {status}"
  })
}

// Ann watches for a rising rate with no terms, over five years and over four. Returns those ids.
fn watch_three_ways(editor: TestClient, ann: TestClient, beat: Str) -> (Text, Text, Text) {
  publish(editor, 2019, [row("101", 100, margin: 30)])
  publish(editor, 2023, [row("101", 170, margin: 30)])
  publish(editor, 2024, [row("101", 200, margin: 40)])
  (
    watch(ann, beat, "rate_rising"),
    watch(ann, beat, "rate_rising", `{"years_back":5}`),
    watch(ann, beat, "rate_rising", `{"years_back":4}`),
  )
}

fn rose(percent: Int, year: Int) -> Text {
  "Vacant homes in Eastside rose from {percent}% in {year} to 20% in 2024."
}

test "years_back compares with just that year, and no other stands in" {
  with_server(() => {
    Desk { editor, ann, beat } = open_desk(["101"], eastside: ["101"])
    (plain, five, four) = watch_three_ways(editor, ann, beat)
    expect latest(ann, plain, "status") == "within_margin"
    expect latest(ann, plain, "earlier.year") == "2023"
    expect latest(ann, four, "status") == "no_release"
    expect latest(ann, four, "summary") == "There is no release for 2020 to compare with."

    inbox = ann.get("/inbox")
    expect of_leads(inbox, "interest_id") == [five]
      and of_leads(inbox, "summary") == [rose(10, 2019)]
    expect inbox.int_at("leads.0.strength") == 2 and inbox.int_at("leads.0.years_back") == 5
  })
}

test "posting, reissuing or retracting a baseline reaches past the releases between" {
  with_server(() => {
    Desk { editor, ann, beat } = open_desk(["101"], eastside: ["101"])
    (_, five, four) = watch_three_ways(editor, ann, beat)
    publish(editor, 2019, [row("101", 150, margin: 30)])
    expect take_corrections(ann) == ["withdrawn 2024 within_margin"]
    publish(editor, 2019, [row("101", 120, margin: 30)])
    expect take_corrections(ann) == ["reinstated 2024 lead"]
    expect of_leads(ann.get("/inbox"), "summary") == [rose(12, 2019)]

    publish(editor, 2020, [row("101", 100, margin: 30)])
    expect take_corrections(ann).is_empty()
    expect of_leads(ann.get("/inbox"), "interest_id") == [four, five]

    expect editor.delete(release_path(2019)).status() == 204
    expect take_corrections(ann) == ["withdrawn 2024 no_release"]
    expect of_leads(ann.get("/inbox"), "interest_id") == [four]
  })
}

test "a year that's no longer the newest is still corrected, but gives no new lead" {
  with_server(() => {
    Desk { editor, ann, beat } = open_desk(["101"], eastside: ["101"])
    (_, five, _) = watch_three_ways(editor, ann, beat)
    publish(editor, 2025, [row("101", 200, margin: 40)])
    expect ann.get("/inbox").int_at("leads.size") == 0
    expect of_leads(ann.get("/inbox?year=2024"), "summary") == [rose(10, 2019)]

    start([])
    publish(editor, 2019, [row("101", 110, margin: 30)])
    expect take_corrections(ann) == ["revised 2024 lead"]
    expect of_leads(ann.get("/inbox?year=2024"), "summary") == [rose(11, 2019)]

    expect change_terms(ann, five, `{"years_back":1}`).status() == 200
    expect take_corrections(ann) == ["withdrawn 2024 within_margin"]
    expect ann.get("/inbox?year=2024").int_at("leads.size") == 0
    expect change_terms(ann, five, `{"years_back":5}`).status() == 200
    expect take_corrections(ann) == ["reinstated 2024 lead"]

    // This is the baseline of 2024 over four years, and of 2025 over five.
    publish(editor, 2020, [row("101", 100, margin: 30)])
    expect of_leads(ann.get("/inbox?year=2024"), "years_back") == ["5"]
    expect of_leads(ann.get("/inbox"), "years_back") == ["5"]
  })
}

test "a higher confidence takes a difference that's larger than a wider margin" {
  with_server(() => {
    Desk { editor, ann, beat } = open_desk(["101"], eastside: ["101"])
    publish(editor, 2019, [row("101", 10_000, margin: 987, base: none)])
    var ids = List<Text>()
    for level in [90, 95, 99] {
      ids.push(watch(ann, beat, "count_rising", json.object().put("confidence", level).finish()))
    }

    for (estimate, statuses) in [
      (11_645, ["within_margin", "within_margin", "within_margin"]),
      (11_960, ["lead", "below_confidence", "below_confidence"]),
      (11_961, ["lead", "lead", "below_confidence"]),
      (12_576, ["lead", "lead", "below_confidence"]),
      (12_577, ["lead", "lead", "lead"]),
    ] {
      publish(editor, 2024, [row("101", estimate, margin: 1_316, base: none)])
      for index, id in ids { expect latest(ann, id, "status") == statuses[index] }
      expect of_leads(ann.get("/inbox"), "interest_id")
        == ids[..statuses.count(status => status == "lead")]
    }

    inbox = ann.get("/inbox")
    for index, level in [90, 95, 99] {
      expect inbox.int_at("leads.{index}.confidence") == level
      expect inbox.int_at("leads.{index}.figures.combined_margin") == 1_645
      expect inbox.json_at("leads.{index}.strength") == inbox.json_at("leads.0.strength")
    }

    expect inbox.int_at("leads.0.working.size") == 4
    expect inbox.text_at("leads.1.working.4")
      == "At 95% confidence, the margin widens to 1645 × 1.96 / 1.645 = 1960."
    expect inbox.text_at("leads.2.working.4")
      == "At 99% confidence, the margin widens to 1645 × 2.576 / 1.645 = 2576."
  })
}

test "a difference of just the least size passes, in either direction" {
  with_server(() => {
    Desk { editor, ann, beat } = open_desk(["101"], eastside: ["101"])
    publish(editor, 2019, [row("101", 1_000, margin: 0, base: 10_000)])
    publish(editor, 2024, [row("101", 1_010, margin: 0, base: 10_000)])
    _ = watch(ann, beat, "rate_change", `{"at_least":0.1}`)
    _ = watch(ann, beat, "count_change", `{"at_least":10}`)
    inbox = ann.get("/inbox")
    expect inbox.json_at("leads.0.at_least") == "0.1" and inbox.json_at("leads.1.at_least") == "10"
    expect of_leads(inbox, "working.4") == [
      "The smallest difference worth a lead is 0.1 points.",
      "The smallest difference worth a lead is 10.",
    ]

    publish(editor, 2024, [row("101", 1_009, margin: 0, base: 10_000)])
    expect take_corrections(ann) == ["withdrawn 2024 too_small", "withdrawn 2024 too_small"]

    publish(editor, 2024, [row("101", 990, margin: 0, base: 10_000)])
    expect take_corrections(ann) == ["reinstated 2024 lead", "reinstated 2024 lead"]
    expect of_leads(ann.get("/inbox"), "summary") == [
      "Vacant homes in Eastside fell from 10% in 2019 to 9.9% in 2024.",
      "Vacant homes in Eastside fell from 1000 in 2019 to 990 in 2024.",
    ]

    expect latest(ann, watch(ann, beat, "rate_rising", `{"at_least":5}`), "status")
      == "other_direction"
  })
}

test "a least size is shown as it was sent" {
  with_server(() => {
    Desk { ann, beat, .. } = open_desk(["101"], eastside: ["101"])
    for size in ["0", "0.01", "0.29", "99999999999.99", "100000000000"] {
      terms = json.object().raw("at_least", size).finish()
      expect try_to_watch(ann, beat, "count_change", terms).json_at("at_least") == size
    }
  })
}

test "two interests are the same only if their terms are, with defaults filled in" {
  with_server(() => {
    Desk { ann, beat, .. } = open_desk(["101"], eastside: ["101"])
    for terms in [
      `{}`,
      `{"years_back":1}`,
      `{"years_back":50}`,
      `{"confidence":95}`,
      `{"at_least":0.01}`,
      `{"at_least":1}`,
    ] {
      _ = watch(ann, beat, "rate_rising", terms)
      expect try_to_watch(ann, beat, "rate_rising", terms).status() == 409
    }

    for terms in [
      `{"years_back":null}`,
      `{"confidence":90}`,
      `{"confidence":null}`,
      `{"at_least":0}`,
      `{"at_least":null}`,
      `{"at_least":1.00}`,
    ] {
      expect try_to_watch(ann, beat, "rate_rising", terms).status() == 409
    }

    expect ann.get("/interests").int_at("interests.3.confidence") == 95
  })
}

// A watch, a field and its value.
const bad_terms: [(Str, Str, Str)] = [
  ("rate_rising", "years_back", "0"),
  ("rate_rising", "years_back", "51"),
  ("rate_rising", "years_back", "2.5"),
  ("city_gap", "years_back", "5"),
  ("rate_rising", "confidence", "80"),
  ("rate_rising", "at_least", "-1"),
  ("rate_rising", "at_least", "0.005"),
  ("count_rising", "at_least", "100000000000.01"),
]

test "a bad term is refused by name on either route, and nothing is saved" {
  with_server(() => {
    Desk { ann, beat, .. } = open_desk(["101"], eastside: ["101"])
    rising = watch(ann, beat, "rate_rising", `{"at_least":1}`)
    gap = watch(ann, beat, "city_gap", `{"at_least":1}`)
    before = ann.get("/interests").body
    for (kind, field, value) in bad_terms {
      id = if kind == "city_gap" { gap } else { rising }
      terms = json.object().raw(field, value).finish()
      for refusal in [try_to_watch(ann, beat, kind, terms), change_terms(ann, id, terms)] {
        expect refusal.status() == 400 and refusal.text_at("field") == field
      }
    }

    // A mistyped term isn't taken for one that's left out, and only the terms can be changed.
    expect try_to_watch(ann, beat, "rate_rising", `{"year_back":5}`).status() == 400
    expect change_terms(ann, rising, `{"watch":"rate_falling"}`).status() == 400
    expect ann.get("/interests").body == before
  })
}

test "changing an interest replaces all of its terms, and corrects its lead" {
  with_server(() => {
    Desk { editor, ann, beat } = open_desk(["101"], eastside: ["101"])
    (_, five, _) = watch_three_ways(editor, ann, beat)
    changed = change_terms(ann, five, `{"years_back":5,"confidence":99}`)
    expect changed.status() == 200 and changed.body == show_interest(ann, five).body
    expect of_leads(ann.get("/inbox"), "confidence") == ["99"]
    expect take_corrections(ann).is_empty()

    _ = change_terms(ann, five, `{"years_back":5,"at_least":10.01}`)
    inbox = ann.get("/inbox")
    expect inbox.text_at("corrections.0.cause") == "You changed the interest."
    expect inbox.int_at("corrections.0.was.confidence") == 99
    expect inbox.int_at("corrections.0.now.confidence") == 90
    expect take_corrections(ann) == ["withdrawn 2024 too_small"]

    reinstating = change_terms(ann, five, `{"years_back":5,"at_least":10}`)
    expect take_corrections(ann) == ["reinstated 2024 lead"]

    expect change_terms(ann, five, `{"confidence":90,"at_least":0}`).status() == 409
    for other in [editor, hire(editor, "bo")] {
      expect change_terms(other, five, `{"years_back":1}`).status() == 404
    }

    expect show_interest(ann, five).body == reinstating.body
    expect change_terms(ann, five, `{"years_back":5,"at_least":10}`).status() == 200
    expect take_corrections(ann).is_empty()
  })
}

test "a changed interest keeps its place in a tie, and another baseline revises its lead" {
  with_server(() => {
    Desk { editor, ann, beat } = open_desk(["101"], eastside: ["101"])
    (plain, five, four) = watch_three_ways(editor, ann, beat)
    publish(editor, 2020, [row("101", 100, margin: 30)])
    _ = change_terms(ann, five, `{"years_back":4,"confidence":95}`)
    _ = change_terms(ann, plain, `{"years_back":5}`)
    expect of_leads(ann.get("/inbox"), "interest_id") == [plain, five, four]
    expect take_corrections(ann) == ["revised 2024 lead"]
  })
}

test "a watch against the city that was saved with no terms can be given some" {
  with_server(() => {
    Desk { editor, ann, beat } = open_desk(["101", "102"], eastside: ["101"])
    publish(editor, 2024, [row("101", 200, margin: 30), row("102", 40, margin: 40)])
    id = watch(ann, beat, "above_city")
    start([])

    inbox = ann.get("/inbox")
    expect of_leads(inbox, "summary")
      == ["Vacant homes in Eastside stood at 20% in 2024, above the citywide 12%."]
    expect inbox.int_at("leads.0.confidence") == 90 and inbox.int_at("leads.0.at_least") == 0

    expect change_terms(ann, id, `{"confidence":99,"at_least":8}`).text_at("latest.status")
      == "lead"
    expect take_corrections(ann).is_empty()
    _ = change_terms(ann, id, `{"years_back":null,"confidence":99,"at_least":8.01}`)
    expect take_corrections(ann) == ["withdrawn 2024 too_small"]
  })
}
