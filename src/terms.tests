// A reporter says what counts as a story.
import server/scenarios { Reply, TestClient, start }
import ./newsroom { draw, hire, log_in, of_leads, with_server }

with scenarios

// Ann's beat, Eastside, is area 101.
data Desk { editor: TestClient, ann: TestClient, beat: Text }

fn open(areas: List<Text> = ["101"]) -> Desk {
  editor = log_in("editor")
  declaration = json.object().put("title", "Vacant homes").put("areas", areas).finish()
  expect editor.put("/tables/vacancy", declaration).status() == 201
  ann = hire(editor, "ann")
  Desk { editor, ann, beat: draw(ann, "Eastside", ["101"]) }
}

data Row is Json { area: Text, estimate: Int, margin: Int, base: Int?, base_margin: Int? }

fn Desk.post_rows(self, year: Int, rows: List<Row>) {
  body = json.object().put("rows", rows).finish()
  expect @editor.put("/tables/vacancy/releases/{year}", body).status() is 200 | 201
}

fn Desk.post(self, year: Int, estimate: Int, margin: Int, base: Int? = 1_000) {
  @post_rows(year, [Row { area: "101", estimate, margin, base, base_margin: base.map(_ => 0) }])
}

// `terms` is any more of the body's fields.
fn Desk.try_to_watch(self, kind: Str, terms: Str = "") -> Reply {
  fields = "\"beat_id\":\"{@beat}\",\"table_id\":\"vacancy\",\"watch\":\"{kind}\""
  @ann.post("/interests", "\{{fields}{if terms.is_empty() { "" } else { "," }}{terms}}")
}

// Returns the new interest's id.
fn Desk.watch(self, kind: Str, terms: Str = "") -> Text {
  reply = @try_to_watch(kind, terms)
  expect reply.status() == 201
  reply.text_at("id")
}

fn Desk.change(self, id: Str, terms: Str) -> Reply { @ann.put("/interests/{id}", "\{{terms}}") }

fn Desk.latest(self, id: Str, field: Str) -> Text {
  @ann.get("/interests/{id}").text_at("latest.{field}")
}

// Dismisses Ann's corrections, and returns the kind of each with its lead's year and status now.
fn Desk.take_corrections(self) -> List<Text> {
  inbox = @ann.get("/inbox")
  List.filled_by(Size(inbox.int_at("corrections.size")), index => {
    at = "corrections.{index}"
    expect @ann.delete("/corrections/{inbox.text_at("{at}.id")}").status() == 204
    (kind, status) = (inbox.text_at("{at}.kind"), inbox.text_at("{at}.now.status"))
    "{kind} {inbox.int_at("{at}.now.year")} {status}"
  })
}

// Ann watches for a rising rate with no terms, over five years and over four. Returns those ids.
fn Desk.watch_three_ways(self) -> (Text, Text, Text) {
  @post(2019, 100, 30)
  @post(2023, 170, 30)
  @post(2024, 200, 40)
  (
    @watch("rate_rising"),
    @watch("rate_rising", `"years_back":5`),
    @watch("rate_rising", `"years_back":4`),
  )
}

fn rose(percent: Int, year: Int) -> Text {
  "Vacant homes in Eastside rose from {percent}% in {year} to 20% in 2024."
}

test "years_back compares with just that year, and no other stands in" {
  with_server(() => {
    desk = open()
    (plain, five, four) = desk.watch_three_ways()
    expect desk.latest(plain, "status") == "within_margin"
    expect desk.latest(plain, "earlier.year") == "2023"
    expect desk.latest(four, "status") == "no_release"
    expect desk.latest(four, "summary") == "There is no release for 2020 to compare with."

    inbox = desk.ann.get("/inbox")
    expect of_leads(inbox, "interest_id") == [five]
      and of_leads(inbox, "summary") == [rose(10, 2019)]
    expect inbox.int_at("leads.0.strength") == 2 and inbox.int_at("leads.0.years_back") == 5
  })
}

test "posting, reissuing or retracting a baseline reaches past the releases between" {
  with_server(() => {
    desk = open()
    (_, five, four) = desk.watch_three_ways()
    desk.post(2019, 150, 30)
    expect desk.take_corrections() == ["withdrawn 2024 within_margin"]
    desk.post(2019, 120, 30)
    expect desk.take_corrections() == ["reinstated 2024 lead"]
    expect of_leads(desk.ann.get("/inbox"), "summary") == [rose(12, 2019)]

    desk.post(2020, 100, 30)
    expect desk.take_corrections().is_empty()
    expect of_leads(desk.ann.get("/inbox"), "interest_id") == [four, five]

    expect desk.editor.delete("/tables/vacancy/releases/2019").status() == 204
    expect desk.take_corrections() == ["withdrawn 2024 no_release"]
    expect of_leads(desk.ann.get("/inbox"), "interest_id") == [four]
  })
}

test "a year that's no longer the newest is still corrected, but gives no new lead" {
  with_server(() => {
    desk = open()
    (_, five, _) = desk.watch_three_ways()
    desk.post(2025, 200, 40)
    expect desk.ann.get("/inbox").int_at("leads.size") == 0
    expect of_leads(desk.ann.get("/inbox?year=2024"), "summary") == [rose(10, 2019)]

    start([])
    desk.post(2019, 110, 30)
    expect desk.take_corrections() == ["revised 2024 lead"]
    expect of_leads(desk.ann.get("/inbox?year=2024"), "summary") == [rose(11, 2019)]

    expect desk.change(five, `"years_back":1`).status() == 200
    expect desk.take_corrections() == ["withdrawn 2024 within_margin"]
    expect desk.ann.get("/inbox?year=2024").int_at("leads.size") == 0
    expect desk.change(five, `"years_back":5`).status() == 200
    expect desk.take_corrections() == ["reinstated 2024 lead"]

    // This is the baseline of 2024 over four years, and of 2025 over five.
    desk.post(2020, 100, 30)
    expect of_leads(desk.ann.get("/inbox?year=2024"), "years_back") == ["5"]
    expect of_leads(desk.ann.get("/inbox"), "years_back") == ["5"]
  })
}

test "a higher confidence takes a difference that's larger than a wider margin" {
  with_server(() => {
    desk = open()
    desk.post(2019, 10_000, 987, base: none)
    var ids = List<Text>()
    for level in [90, 95, 99] {
      ids.push(desk.watch("count_rising", "\"confidence\":{level}"))
    }

    for (estimate, statuses) in [
      (11_645, ["within_margin", "within_margin", "within_margin"]),
      (11_960, ["lead", "below_confidence", "below_confidence"]),
      (11_961, ["lead", "lead", "below_confidence"]),
      (12_576, ["lead", "lead", "below_confidence"]),
      (12_577, ["lead", "lead", "lead"]),
    ] {
      desk.post(2024, estimate, 1_316, base: none)
      for index, id in ids { expect desk.latest(id, "status") == statuses[index] }
      expect of_leads(desk.ann.get("/inbox"), "interest_id")
        == ids[..statuses.count(status => status == "lead")]
    }

    inbox = desk.ann.get("/inbox")
    for index, level in [90, 95, 99] {
      expect inbox.int_at("leads.{index}.confidence") == level
      expect inbox.int_at("leads.{index}.figures.combined_margin") == 1_645
      expect inbox.json_at("leads.{index}.strength") == inbox.json_at("leads.0.strength")
    }

    expect inbox.int_at("leads.0.working.size") == 4
    expect inbox.text_at("leads.1.working.4")
      == "At 95% confidence, the margin widens to 1645 × 1.96 / 1.645 = 1960."
    expect inbox.text_at("leads.2.working.4")
      == "At 99% confidence, the margin widens to 1645 × 2.576 / 1.645 = 2576."
  })
}

test "a difference of just the least size passes, in either direction" {
  with_server(() => {
    desk = open()
    desk.post(2019, 1_000, 0, base: 10_000)
    desk.post(2024, 1_010, 0, base: 10_000)
    _ = desk.watch("rate_change", `"at_least":0.1`)
    _ = desk.watch("count_change", `"at_least":10`)
    inbox = desk.ann.get("/inbox")
    expect inbox.json_at("leads.0.at_least") == "0.1" and inbox.json_at("leads.1.at_least") == "10"
    expect of_leads(inbox, "working.4") == [
      "The smallest difference worth a lead is 0.1 points.",
      "The smallest difference worth a lead is 10.",
    ]

    desk.post(2024, 1_009, 0, base: 10_000)
    expect desk.take_corrections() == ["withdrawn 2024 too_small", "withdrawn 2024 too_small"]

    desk.post(2024, 990, 0, base: 10_000)
    expect desk.take_corrections() == ["reinstated 2024 lead", "reinstated 2024 lead"]
    expect of_leads(desk.ann.get("/inbox"), "summary") == [
      "Vacant homes in Eastside fell from 10% in 2019 to 9.9% in 2024.",
      "Vacant homes in Eastside fell from 1000 in 2019 to 990 in 2024.",
    ]

    expect desk.latest(desk.watch("rate_rising", `"at_least":5`), "status") == "other_direction"
  })
}

test "a least size is shown as it was sent" {
  with_server(() => {
    desk = open()
    for size in ["0", "0.01", "0.29", "99999999999.99", "100000000000"] {
      expect desk.try_to_watch("count_change", "\"at_least\":{size}").json_at("at_least") == size
    }
  })
}

test "two interests are the same only if their terms are, with defaults filled in" {
  with_server(() => {
    desk = open()
    for terms in [
      "",
      `"years_back":1`,
      `"years_back":50`,
      `"confidence":95`,
      `"at_least":0.01`,
      `"at_least":1`,
    ] {
      _ = desk.watch("rate_rising", terms)
      expect desk.try_to_watch("rate_rising", terms).status() == 409
    }

    for terms in [
      `"years_back":null`,
      `"confidence":90`,
      `"confidence":null`,
      `"at_least":0`,
      `"at_least":null`,
      `"at_least":1.00`,
    ] {
      expect desk.try_to_watch("rate_rising", terms).status() == 409
    }

    expect desk.ann.get("/interests").int_at("interests.3.confidence") == 95
  })
}

// A watch, a field and its value.
const bad_terms: [(Str, Str, Str)] = [
  ("rate_rising", "years_back", "0"),
  ("rate_rising", "years_back", "51"),
  ("rate_rising", "years_back", "2.5"),
  ("city_gap", "years_back", "5"),
  ("rate_rising", "confidence", "80"),
  ("rate_rising", "at_least", "-1"),
  ("rate_rising", "at_least", "0.005"),
  ("count_rising", "at_least", "100000000000.01"),
]

test "a bad term is refused by name on either route, and nothing is saved" {
  with_server(() => {
    desk = open()
    (rising, gap) =
      (desk.watch("rate_rising", `"at_least":1`), desk.watch("city_gap", `"at_least":1`))
    before = desk.ann.get("/interests").body
    for (kind, field, value) in bad_terms {
      (id, terms) = (if kind == "city_gap" { gap } else { rising }, "\"{field}\":{value}")
      for refusal in [desk.try_to_watch(kind, terms), desk.change(id, terms)] {
        expect refusal.status() == 400 and refusal.text_at("field") == field
      }
    }

    // A mistyped term isn't taken for one that's left out, and only the terms can be changed.
    expect desk.try_to_watch("rate_rising", `"year_back":5`).status() == 400
    expect desk.change(rising, `"watch":"rate_falling"`).status() == 400
    expect desk.ann.get("/interests").body == before
  })
}

test "changing an interest replaces all of its terms, and corrects its lead" {
  with_server(() => {
    desk = open()
    (_, five, _) = desk.watch_three_ways()
    changed = desk.change(five, `"years_back":5,"confidence":99`)
    expect changed.status() == 200 and changed.body == desk.ann.get("/interests/{five}").body
    expect of_leads(desk.ann.get("/inbox"), "confidence") == ["99"]
    expect desk.take_corrections().is_empty()

    _ = desk.change(five, `"years_back":5,"at_least":10.01`)
    inbox = desk.ann.get("/inbox")
    expect inbox.text_at("corrections.0.cause") == "You changed the interest."
    expect inbox.int_at("corrections.0.was.confidence") == 99
    expect inbox.int_at("corrections.0.now.confidence") == 90
    expect desk.take_corrections() == ["withdrawn 2024 too_small"]

    reinstating = desk.change(five, `"years_back":5,"at_least":10`)
    expect desk.take_corrections() == ["reinstated 2024 lead"]

    expect desk.change(five, `"confidence":90,"at_least":0`).status() == 409
    for other in [desk.editor, hire(desk.editor, "bo")] {
      expect other.put("/interests/{five}", `{"years_back":1}`).status() == 404
    }

    expect desk.ann.get("/interests/{five}").body == reinstating.body
    expect desk.change(five, `"years_back":5,"at_least":10`).status() == 200
    expect desk.take_corrections().is_empty()
  })
}

test "a changed interest keeps its place in a tie, and another baseline revises its lead" {
  with_server(() => {
    desk = open()
    (plain, five, four) = desk.watch_three_ways()
    desk.post(2020, 100, 30)
    _ = desk.change(five, `"years_back":4,"confidence":95`)
    _ = desk.change(plain, `"years_back":5`)
    expect of_leads(desk.ann.get("/inbox"), "interest_id") == [plain, five, four]
    expect desk.take_corrections() == ["revised 2024 lead"]
  })
}

test "a watch against the city that was saved with no terms can be given some" {
  with_server(() => {
    desk = open(["101", "102"])
    desk.post_rows(2024, [
      Row { area: "101", estimate: 200, margin: 30, base: 1_000, base_margin: 0 },
      Row { area: "102", estimate: 40, margin: 40, base: 1_000, base_margin: 0 },
    ])
    id = desk.watch("above_city")
    start([])

    inbox = desk.ann.get("/inbox")
    expect of_leads(inbox, "summary")
      == ["Vacant homes in Eastside stood at 20% in 2024, above the citywide 12%."]
    expect inbox.int_at("leads.0.confidence") == 90 and inbox.int_at("leads.0.at_least") == 0

    expect desk.change(id, `"confidence":99,"at_least":8`).text_at("latest.status") == "lead"
    expect desk.take_corrections().is_empty()
    _ = desk.change(id, `"years_back":null,"confidence":99,"at_least":8.01`)
    expect desk.take_corrections() == ["withdrawn 2024 too_small"]
  })
}
