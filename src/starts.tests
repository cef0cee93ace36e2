// A lead comes with the areas to start with.
import server/scenarios { Reply, kill, start }
import ./newsroom {
  Desk, TestRow, change_terms, drawing, of_leads, open_desk, publish, row, show_interest,
  try_to_watch, watch, with_server,
}

with scenarios

const city: List<Str> = ["101", "102", "103", "104", "105", "106"]
const eastside: List<Str> = ["101", "102", "103", "104", "105"]
const homes = [1_000, 500, 1_000, 1_000, 1_000, 500]
const in_2024 = [150, 140, 80, 200, 130, 50]

// A row for each area of the city.
fn city_rows(
  estimates: [Int; 6],
  bases: [Int; 6] = homes,
  margins: [Int?; 6] = [5; 6],
) -> List<TestRow> {
  List.filled_by(6, i => row(city[i], estimates[i], margins[i], bases[i]))
}

fn desk_with_two_years(areas: [Str]) -> Desk {
  desk = open_desk(city, eastside: areas)
  publish(desk.editor, 2019, city_rows([100; 6]))
  publish(desk.editor, 2024, city_rows(in_2024))
  desk
}

// Each area that a reply offers, with its difference.
fn offered(reply: Reply) -> List<Text> {
  List.filled_by(Size(reply.int_at("start_with.size")), index => {
    at = "start_with.{index}"
    "{reply.text_at("{at}.area")}: {reply.json_at("{at}.difference")}"
  })
}

test "saving or showing an interest offers the three largest differences" {
  with_server(() => {
    Desk { ann, beat, .. } = desk_with_two_years(eastside)
    saved = try_to_watch(ann, beat, "rate_rising")
    id = saved.text_at("id")
    expect offered(saved) == ["104: 10", "102: 8", "101: 5"]
    expect saved.text_at("start_with.0.summary")
      == "Vacant homes in area 104 rose from 10% in 2019 to 20% in 2024."

    kill()
    start([])
    expect show_interest(ann, id).body == saved.body

    inbox = ann.get("/inbox")
    expect of_leads(inbox, "interest_id") == [id]
    expect not inbox.contains("start_with") and not ann.get("/interests").contains("start_with")
  })
}

test "the areas follow a reissue and a redrawing, and a tie goes to the one that's shown first" {
  with_server(() => {
    Desk { editor, ann, beat } = desk_with_two_years(eastside)
    saved = try_to_watch(ann, beat, "count_rising")
    id = saved.text_at("id")
    expect offered(saved) == ["104: 100", "101: 50", "102: 40"]

    publish(editor, 2024, city_rows([150, 140, 80, 200, 150, 50]))
    expect offered(show_interest(ann, id)) == ["104: 100", "101: 50", "105: 50"]

    redrawn = drawing("Eastside", ["105", "103", "102", "101"])
    expect ann.put("/beats/{beat}", redrawn).status() == 200
    expect offered(show_interest(ann, id)) == ["101: 50", "105: 50", "102: 40"]

    corrections = ann.get("/corrections")
    expect corrections.int_at("corrections.size") == 2 and not corrections.contains("start_with")
  })
}

test "a beat's areas are shown in the order of their codes as text, which settles a tie" {
  with_server(() => {
    areas = ["9", "a", "10", "A"]
    Desk { editor, ann, beat } = open_desk(areas, eastside: areas)
    publish(editor, 2019, areas.map(area => row(area, 100)))
    publish(editor, 2024, areas.map(area => row(area, 200)))
    expect ann.get("/beats/{beat}").json_at("areas") == `["10","9","A","a"]`

    saved = try_to_watch(ann, beat, "count_rising")
    expect saved.text_at("latest.summary")
      == "Vacant homes in Eastside rose from 400 in 2019 to 800 in 2024."
    expect offered(saved) == ["10: 100", "9: 100", "A: 100"]
  })
}

test "an area is set against the same citywide rate as its beat" {
  with_server(() => {
    Desk { ann, beat, .. } = desk_with_two_years(eastside)
    saved = try_to_watch(ann, beat, "city_gap")
    expect saved.text_at("latest.summary")
      == "Vacant homes in Eastside stood at 15.56% in 2024, above the citywide 15%."
    expect offered(saved) == ["102: 13", "104: 5"]
    expect saved.text_at("start_with.0.summary")
      == "Vacant homes in area 102 stood at 28% in 2024, above the citywide 15%."
  })
}

test "the areas go the way that the lead does, though either way is watched" {
  with_server(() => {
    Desk { ann, beat, .. } = desk_with_two_years(["103", "105", "106"])
    saved = try_to_watch(ann, beat, "count_change")
    expect saved.text_at("latest.summary")
      == "Vacant homes in Eastside fell from 300 in 2019 to 260 in 2024."
    expect offered(saved) == ["106: -50", "103: -20"]
    expect saved.text_at("start_with.0.summary")
      == "Vacant homes in area 106 fell from 100 in 2019 to 50 in 2024."
  })
}

test "areas come only with a lead, and look back as far as it does" {
  with_server(() => {
    Desk { editor, ann, beat } = desk_with_two_years(eastside)
    publish(editor, 2023, city_rows(in_2024))
    saved = try_to_watch(ann, beat, "rate_rising")
    id = saved.text_at("id")
    expect saved.text_at("latest.status") == "within_margin" and not saved.contains("start_with")
    expect offered(change_terms(ann, id, `{"years_back":5}`)) == ["104: 10", "102: 8", "101: 5"]

    publish(editor, 2019, city_rows([100; 6], margins: [5, 5, none, 5, 5, 5]))
    shown = show_interest(ann, id)
    expect shown.text_at("latest.status") == "no_total" and not shown.contains("start_with")
  })
}

test "an area with a base of zero on either side has a count to compare, but no rate" {
  with_server(() => {
    Desk { editor, ann, beat } = desk_with_two_years(eastside)
    without_104 = [1_000, 500, 1_000, 0, 1_000, 500]
    publish(editor, 2019, city_rows([100, 100, 100, 0, 100, 100], without_104))
    expect offered(try_to_watch(ann, beat, "rate_rising")) == ["102: 8", "101: 5", "105: 3"]
    expect offered(try_to_watch(ann, beat, "count_rising")) == ["104: 200", "101: 50", "102: 40"]

    publish(editor, 2019, city_rows([100; 6]))
    publish(editor, 2024, city_rows([20, 100, 80, 0, 100, 100], without_104))
    expect offered(try_to_watch(ann, beat, "rate_falling")) == ["101: -8", "103: -2"]
    expect offered(try_to_watch(ann, beat, "count_falling"))
      == ["104: -100", "101: -80", "103: -20"]
  })
}

test "a beat of one area has an empty list, even if it's drawn with that area twice" {
  with_server(() => {
    Desk { ann, beat, .. } = desk_with_two_years(List.filled(each(1, 2), "104"))
    saved = try_to_watch(ann, beat, "rate_rising")
    expect saved.text_at("latest.status") == "lead" and saved.json_at("start_with") == "[]"
  })
}

test "an area isn't offered if its difference is within its own margin, however large" {
  with_server(() => {
    Desk { editor, ann, beat } = desk_with_two_years(eastside)
    id = watch(ann, beat, "count_rising")

    // For 104, the difference and its margin are both just 100.
    publish(editor, 2019, city_rows([100; 6], margins: [5, 5, 5, 60, 5, 5]))
    publish(editor, 2024, city_rows(in_2024, margins: [5, 5, 5, 80, 5, 5]))
    expect offered(show_interest(ann, id)) == ["101: 50", "102: 40", "105: 30"]

    publish(editor, 2024, city_rows(in_2024, margins: [5, 5, 5, 79, 5, 5]))
    expect offered(show_interest(ann, id)) == ["104: 100", "101: 50", "102: 40"]

    // The beat's rise is real, but no one area's is.
    publish(editor, 2019, city_rows([100; 6]))
    publish(editor, 2024, city_rows([107; 6]))
    shown = show_interest(ann, id)
    expect shown.text_at("latest.status") == "lead" and shown.json_at("start_with") == "[]"
  })
}

test "an area isn't offered unless it meets the interest's terms" {
  with_server(() => {
    Desk { editor, ann, beat } = desk_with_two_years(eastside)
    id = watch(ann, beat, "rate_rising")
    expect offered(change_terms(ann, id, `{"at_least":4}`)) == ["104: 10", "102: 8", "101: 5"]
    expect offered(change_terms(ann, watch(ann, beat, "count_rising"), `{"at_least":50}`))
      == ["104: 100", "101: 50"]

    publish(editor, 2024, city_rows(in_2024, margins: [5, 5, 5, 70, 5, 5]))
    expect offered(change_terms(ann, id, `{"confidence":95}`)) == ["104: 10", "102: 8", "101: 5"]
    expect offered(change_terms(ann, id, `{"confidence":99}`)) == ["102: 8", "101: 5", "105: 3"]
  })
}

test "areas are put in order exactly, even if a float can't tell their differences apart" {
  with_server(() => {
    Desk { editor, ann, beat } = desk_with_two_years(["101", "102"])
    bases = [99_999_999_999, 100_000_000_000, 1, 1, 1, 1]
    publish(editor, 2019, city_rows([0; 6], bases))
    publish(editor, 2024, city_rows([99_999_999_998, 99_999_999_999, 0, 0, 0, 0], bases))
    expect offered(try_to_watch(ann, beat, "rate_rising"))
      == ["102: 99.999999999", "101: 99.999999999"]
  })
}

test "a change to the areas alone sends no correction" {
  with_server(() => {
    Desk { editor, ann, beat } = desk_with_two_years(eastside)
    id = watch(ann, beat, "count_rising")
    publish(editor, 2024, city_rows([150, 140, 200, 80, 130, 50]))
    expect offered(show_interest(ann, id)) == ["103: 100", "101: 50", "102: 40"]
    expect ann.get("/inbox").int_at("corrections.size") == 0
  })
}
