// Compares the server with a plain model, which is written from the spec and calls none of its
// code.
import json { Json }
import server/scenarios { TestClient }
import ./newsroom

// Small numbers make ties and zero bases common.
type Small = Int where 0 <= it <= 3
type Year = Int where 2021 <= it <= 2023

// A roll picks one area's figures, or which of them is missing.
type Roll = Int where 0 <= it < 1_280

type Step =
  | publish(Year, [Roll; 3])
  | reissue_one(Year, Small, Roll)
  | retract(Year)
  | redraw(Small, Small)

data Row { area: Text, estimate: Int?, margin: Int?, base: Int?, base_margin: Int? }
Row is Json

const city: List<Text> = ["a", "b", "c"]

const kinds: List<Text> = [
  "count_rising", "count_falling", "count_change", "rate_rising", "rate_falling", "rate_change",
  "above_city", "below_city", "city_gap",
]

fn row_of(area: Str, roll: Roll) -> Row {
  (estimate, gap) = (roll % 4 * 3, roll / 64)
  Row {
    area,
    estimate: if gap == 7 { none } else { estimate },
    margin: if gap == 8 { none } else { roll / 4 % 4 },
    base: if gap == 9 { none } else { estimate + roll / 16 % 2 * 20 },
    base_margin: roll / 32 % 2 * 2,
  }
}

// The sums of the estimates, their squared margins, the bases and their squared margins.
type Sums = (Int, Int, Int, Int)

fn sums_of(rows: [Row], areas: [Text], is_rate: Bool) -> Sums? {
  var x = 0, x_squares = 0, y = 0, y_squares = 0
  for row in rows.filter(row => areas.has(row.area)) {
    x += try row.estimate
    x_squares += (try row.margin).pow(2)
    if is_rate {
      y += try row.base
      y_squares += (try row.base_margin).pow(2)
    }
  }

  if not is_rate {
    (x, x_squares, 1, 0)
  } else if y == 0 {
    none
  } else {
    (x, x_squares, y, y_squares)
  }
}

fn value_of(sums: Sums) -> F64 { F64(sums.0) / F64(sums.2) }

fn margin_of(sums: Sums) -> F64 {
  (F64(sums.1) + value_of(sums).powi(2) * F64(sums.3)).sqrt() / F64(sums.2)
}

data Lead { ours: Sums, theirs: Sums, earlier_year: Int?, is_higher: Bool }

type Model {
  releases: Map<Int, List<Row>> = Map(),
  beat: List<Text> = ["a", "b"],

  // By kind and year, what the reporter was last told. None is a lead that has been withdrawn.
  told: Map<(Text, Int), Lead?> = Map(),
  corrections: List<Text> = [],
}

fn Model.lead(self, kind: Str, year: Int) -> Lead? {
  (rows, is_rate) = (try @releases.get(year), not kind.starts_with("count"))
  ours = try sums_of(rows, @beat, is_rate)
  var earlier_year: Int? = none
  theirs = if kind.contains("city") {
    try sums_of(rows, city, true)
  } else {
    before = try @releases.keys().filter(other => other < year).max()
    earlier_year = before
    try sums_of(try @releases.get(before), @beat, is_rate)
  }

  // With numbers this small, only an exact tie comes within 1e-12 of its margin.
  difference = value_of(ours) - value_of(theirs)
  if difference.abs() <= (margin_of(ours).powi(2) + margin_of(theirs).powi(2)).sqrt() + 1e-12 {
    return none
  }

  if difference < 0.0 and (kind.contains("rising") or kind.contains("above")) { return none }
  if difference > 0.0 and (kind.contains("falling") or kind.contains("below")) { return none }
  Lead { ours, theirs, earlier_year, is_higher: difference > 0.0 }
}

// Works every lead out again, whatever has changed.
fn Model.settle(edit self) {
  for kind in kinds {
    for year in 2021..=2023 {
      now = @lead(kind, year)
      was = @told.get((kind, year)) else {
        if now is not none and @releases.keys().max() == year { @told[(kind, year)] = now }
        continue
      }

      if was == now { continue }
      word = match (was, now) {
        (none, _) => "reinstated"
        (_, none) => "withdrawn"
        (some(before), some(after)) => if before.is_higher == after.is_higher {
          "revised"
        } else {
          "reversed"
        }
      }

      @corrections.push("{kind} {year} {word}")
      @told[(kind, year)] = now
    }
  }
}

fn Model.publish(edit self, editor: TestClient, year: Int, rows: List<Row>) {
  body = json.object().put("rows", rows).finish()
  expect editor.put("/tables/vacancy/releases/{year}", body).status() is 200 | 201
  @releases[year] = rows
}

fn Model.expect_leads(self, reporter: TestClient, year: Int) {
  inbox = reporter.get("/inbox?year={year}")
  shown = newsroom.of_leads(inbox, "watch")
  expect shown.sorted() == kinds.filter(kind => @told.get((kind, year)) is some(some(_))).sorted()

  var last_strength = F64.infinity()
  for index, kind in shown {
    lead = @lead(kind, year) else panic("a lead that's shown is supported")
    expect inbox.int_at("leads.{index}.figures.beat.estimate.sum") == lead.ours.0
    expect inbox.int_at("leads.{index}.figures.reference.estimate.sum") == lead.theirs.0

    margin = (margin_of(lead.ours).powi(2) + margin_of(lead.theirs).powi(2)).sqrt()
    scale = if kind.starts_with("count") { 1.0 } else { 100.0 }
    shown_margin = json.decode<F64>(inbox.json_at("leads.{index}.figures.combined_margin"))
    expect (shown_margin - margin * scale).abs() < 1e-9

    strength = (value_of(lead.ours) - value_of(lead.theirs)).abs() / margin
    expect strength <= last_strength + 1e-9
    last_strength = strength
  }
}

// Returns the reporter's corrections, and dismisses them.
fn take_corrections(reporter: TestClient) -> List<Text> {
  listed = reporter.get("/corrections")
  var found = List<Text>()
  for index in 0..listed.int_at("corrections.size") {
    at = "corrections.{index}"
    found.push(
      "{listed.text_at("{at}.was.watch")} {listed.int_at("{at}.was.year")} {listed.text_at("{at}.kind")}"
    )
    expect reporter.delete("/corrections/{listed.text_at("{at}.id")}").status() == 204
  }

  found
}

type Steps = List<Step> where it.size <= 12

test "the inbox agrees with the model after every step" (first: [[Roll; 3]; 2], steps: Steps)
    with scenarios {
  set_time_limit(5m)
  newsroom.with_server(() => {
    editor = newsroom.open_newsroom()
    ann = newsroom.hire(editor, "ann")
    beat = newsroom.draw(ann, "Eastside", ["a", "b"])
    for kind in kinds { _ = newsroom.watch(ann, beat, kind) }

    var model = Model {}
    opening: List<Step> = [:publish(2021, first[0]), :publish(2023, first[1])]
    for step in opening + steps {
      match step {
        :publish(year, rolls) =>
          model.publish(editor, year, List.filled_by(3, i => row_of(city[i], rolls[i])))
        :reissue_one(year, area, roll) => {
          var rows = copy model.releases.get(year) else continue
          rows[area % 3] = row_of(city[area % 3], roll)
          model.publish(editor, year, rows)
        }
        :retract(year) => {
          status = if model.releases.swap_remove(year) is none { 404 } else { 204 }
          expect editor.delete("/tables/vacancy/releases/{year}").status() == status
        }
        :redraw(one, other) => {
          areas = [city[one % 3][..], city[other % 3][..]]
          expect ann.put("/beats/{beat}", newsroom.drawing("Eastside", areas)).status() == 200
          model.beat = areas.map(area => "{area}")
        }
      }

      model.settle()
      for year in 2021..=2023 { model.expect_leads(ann, year) }
      expect take_corrections(ann).sorted() == replace(edit model.corrections, []).sorted()
    }
  })
}
