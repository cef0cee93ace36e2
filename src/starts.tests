// A lead comes with the areas to start with.
import json { Json }
import server/scenarios { Reply, TestClient, kill, start }
import ./newsroom { draw, drawing, hire, log_in, of_leads, try_to_watch, with_server }

with scenarios

const city: List<Text> = ["101", "102", "103", "104", "105", "106"]
const eastside: List<Str> = ["101", "102", "103", "104", "105"]
const homes = [1_000, 500, 1_000, 1_000, 1_000, 500]
const in_2024 = [150, 140, 80, 200, 130, 50]

data Desk { editor: TestClient, ann: TestClient, beat: Text }

fn open(areas: [Str]) -> Desk {
  editor = log_in("editor")
  declaration = json.object().put("title", "Vacant homes").put("areas", city).finish()
  expect editor.put("/tables/vacancy", declaration).status() == 201
  ann = hire(editor, "ann")
  desk = Desk { editor, ann, beat: draw(ann, "Eastside", areas) }
  desk.post(2019, [100; 6])
  desk.post(2024, in_2024)
  desk
}

data Row is Json { area: Text, estimate: Int, margin: Int?, base: Int, base_margin: Int }

fn Desk.post(
  self,
  year: Int,
  estimates: [Int; 6],
  bases: [Int; 6] = homes,
  margins: [Int?; 6] = [5; 6],
) {
  rows = List.filled_by(6, i => Row {
    area: city[i],
    estimate: estimates[i],
    margin: margins[i],
    base: bases[i],
    base_margin: 0,
  })

  body = json.object().put("rows", rows).finish()
  expect @editor.put("/tables/vacancy/releases/{year}", body).status() is 200 | 201
}

fn Desk.watch(self, kind: Str) -> Reply { try_to_watch(@ann, @beat, kind) }

fn Desk.show(self, saved: Reply) -> Reply { @ann.get("/interests/{saved.text_at("id")}") }

fn Desk.change(self, saved: Reply, terms: Str) -> Reply {
  @ann.put("/interests/{saved.text_at("id")}", terms)
}

// Each area that a reply offers, with its difference.
fn offered(reply: Reply) -> List<Text> {
  List.filled_by(Size(reply.int_at("start_with.size")), index => {
    at = "start_with.{index}"
    "{reply.text_at("{at}.area")}: {reply.json_at("{at}.difference")}"
  })
}

test "saving or showing an interest offers the three largest differences" {
  with_server(() => {
    desk = open(eastside)
    saved = desk.watch("rate_rising")
    expect offered(saved) == ["104: 10", "102: 8", "101: 5"]
    expect saved.text_at("start_with.0.summary")
      == "Vacant homes in area 104 rose from 10% in 2019 to 20% in 2024."

    kill()
    start([])
    expect desk.show(saved).body == saved.body

    inbox = desk.ann.get("/inbox")
    expect of_leads(inbox, "interest_id") == [saved.text_at("id")]
    expect not inbox.contains("start_with")
      and not desk.ann.get("/interests").contains("start_with")
  })
}

test "the areas follow a reissue and a redrawing, and a tie goes to the one that's shown first" {
  with_server(() => {
    desk = open(eastside)
    saved = desk.watch("count_rising")
    expect offered(saved) == ["104: 100", "101: 50", "102: 40"]

    desk.post(2024, [150, 140, 80, 200, 150, 50])
    expect offered(desk.show(saved)) == ["104: 100", "101: 50", "105: 50"]

    redrawn = drawing("Eastside", ["105", "103", "102", "101"])
    expect desk.ann.put("/beats/{desk.beat}", redrawn).status() == 200
    expect offered(desk.show(saved)) == ["101: 50", "105: 50", "102: 40"]

    corrections = desk.ann.get("/corrections")
    expect corrections.int_at("corrections.size") == 2 and not corrections.contains("start_with")
  })
}

test "an area is set against the same citywide rate as its beat" {
  with_server(() => {
    saved = open(eastside).watch("city_gap")
    expect saved.text_at("latest.summary")
      == "Vacant homes in Eastside stood at 15.56% in 2024, above the citywide 15%."
    expect offered(saved) == ["102: 13", "104: 5"]
    expect saved.text_at("start_with.0.summary")
      == "Vacant homes in area 102 stood at 28% in 2024, above the citywide 15%."
  })
}

test "the areas go the way that the lead does, though either way is watched" {
  with_server(() => {
    saved = open(["103", "105", "106"]).watch("count_change")
    expect saved.text_at("latest.summary")
      == "Vacant homes in Eastside fell from 300 in 2019 to 260 in 2024."
    expect offered(saved) == ["106: -50", "103: -20"]
    expect saved.text_at("start_with.0.summary")
      == "Vacant homes in area 106 fell from 100 in 2019 to 50 in 2024."
  })
}

test "areas come only with a lead, and look back as far as it does" {
  with_server(() => {
    desk = open(eastside)
    desk.post(2023, in_2024)
    saved = desk.watch("rate_rising")
    expect saved.text_at("latest.status") == "within_margin" and not saved.contains("start_with")
    expect offered(desk.change(saved, `{"years_back":5}`)) == ["104: 10", "102: 8", "101: 5"]

    desk.post(2019, [100; 6], margins: [5, 5, none, 5, 5, 5])
    shown = desk.show(saved)
    expect shown.text_at("latest.status") == "no_total" and not shown.contains("start_with")
  })
}

test "an area with a base of zero on either side has a count to compare, but no rate" {
  with_server(() => {
    desk = open(eastside)
    without_104 = [1_000, 500, 1_000, 0, 1_000, 500]
    desk.post(2019, [100, 100, 100, 0, 100, 100], without_104)
    expect offered(desk.watch("rate_rising")) == ["102: 8", "101: 5", "105: 3"]
    expect offered(desk.watch("count_rising")) == ["104: 200", "101: 50", "102: 40"]

    desk.post(2019, [100; 6])
    desk.post(2024, [20, 100, 80, 0, 100, 100], without_104)
    expect offered(desk.watch("rate_falling")) == ["101: -8", "103: -2"]
    expect offered(desk.watch("count_falling")) == ["104: -100", "101: -80", "103: -20"]
  })
}

test "a beat of one area has an empty list, even if it's drawn with that area twice" {
  with_server(() => {
    saved = open(List.filled(each(1, 2), "104")).watch("rate_rising")
    expect saved.text_at("latest.status") == "lead" and saved.json_at("start_with") == "[]"
  })
}

test "an area isn't offered if its difference is within its own margin, however large" {
  with_server(() => {
    desk = open(eastside)
    saved = desk.watch("count_rising")

    // For 104, the difference and its margin are both just 100.
    desk.post(2019, [100; 6], margins: [5, 5, 5, 60, 5, 5])
    desk.post(2024, in_2024, margins: [5, 5, 5, 80, 5, 5])
    expect offered(desk.show(saved)) == ["101: 50", "102: 40", "105: 30"]

    desk.post(2024, in_2024, margins: [5, 5, 5, 79, 5, 5])
    expect offered(desk.show(saved)) == ["104: 100", "101: 50", "102: 40"]

    // The beat's rise is real, but no one area's is.
    desk.post(2019, [100; 6])
    desk.post(2024, [107; 6])
    shown = desk.show(saved)
    expect shown.text_at("latest.status") == "lead" and shown.json_at("start_with") == "[]"
  })
}

test "an area isn't offered unless it meets the interest's terms" {
  with_server(() => {
    desk = open(eastside)
    saved = desk.watch("rate_rising")
    expect offered(desk.change(saved, `{"at_least":4}`)) == ["104: 10", "102: 8", "101: 5"]
    expect offered(desk.change(desk.watch("count_rising"), `{"at_least":50}`))
      == ["104: 100", "101: 50"]

    desk.post(2024, in_2024, margins: [5, 5, 5, 70, 5, 5])
    expect offered(desk.change(saved, `{"confidence":95}`)) == ["104: 10", "102: 8", "101: 5"]
    expect offered(desk.change(saved, `{"confidence":99}`)) == ["102: 8", "101: 5", "105: 3"]
  })
}

test "areas are put in order exactly, even if a float can't tell their differences apart" {
  with_server(() => {
    desk = open(["101", "102"])
    bases = [99_999_999_999, 100_000_000_000, 1, 1, 1, 1]
    desk.post(2019, [0; 6], bases)
    desk.post(2024, [99_999_999_998, 99_999_999_999, 0, 0, 0, 0], bases)
    expect offered(desk.watch("rate_rising")) == ["102: 99.999999999", "101: 99.999999999"]
  })
}

test "a change to the areas alone sends no correction" {
  with_server(() => {
    desk = open(eastside)
    saved = desk.watch("count_rising")
    desk.post(2024, [150, 140, 200, 80, 130, 50])
    expect offered(desk.show(saved)) == ["103: 100", "101: 50", "102: 40"]
    expect desk.ann.get("/inbox").int_at("corrections.size") == 0
  })
}
