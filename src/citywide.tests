// An editor posts, shows and gives up the city's own figures.
import json
import server/scenarios { TestClient, start }
import ./newsroom {
  Desk, TestCitywide, TestRow, desk_watching_the_city, numbers_in, only_interest, open_desk,
  open_newsroom, outcome, publish, release_path, row, show_interest, try_to_publish, with_server,
}

with scenarios

test "a published citywide figure takes the place of the sum" {
  with_server(() => {
    citywide = TestCitywide { estimate: 50, margin: 3, base: 100, base_margin: 8 }
    reply = try_to_publish(open_newsroom(), 2024, [TestRow { area: "a" }], citywide)
    expect reply.json_at("citywide_rate.total.value") == "50"
    expect reply.json_at("citywide_rate.total.margin") == "5"
  })
}

fn city_figures(estimate: Int, base: Int, confirmed: Bool? = none) -> TestCitywide {
  TestCitywide { estimate, margin: 10, base, base_margin: 0, confirmed }
}

// Both areas stand at 10%.
const level = [row("101", 100, margin: 30), row("102", 100, margin: 40)]

test "a citywide figure that's under half or over twice its rows' sum is refused" {
  with_server(() => {
    Desk { editor, ann, .. } = desk_watching_the_city()
    for (estimate, base, field, given, sum) in [
      (20, 2_000, "estimate", 20, 200),
      (99, 2_000, "estimate", 99, 200),
      (401, 2_000, "estimate", 401, 200),
      (200, 20_000, "base", 20_000, 2_000),
      (20, 20_000, "estimate", 20, 200),
      // These are over their base as well.
      (20_000, 2_000, "estimate", 20_000, 200),
      (200, 20, "base", 20, 2_000),
    ] {
      refusal = try_to_publish(editor, 2024, level, city_figures(estimate, base))
      expect refusal.status() == 400 and refusal.text_at("field") == "citywide.{field}"
      numbers = numbers_in(refusal)
      expect numbers.has(given) and numbers.has(sum)
    }

    expect editor.get(release_path(2024)).status() == 404
    expect ann.get("/inbox").body == `{"corrections":[],"leads":[]}`
    expect try_to_publish(editor, 2024, level, city_figures(100, 2_000)).status() == 201
    expect try_to_publish(editor, 2024, level, city_figures(400, 2_000)).status() == 200
  })
}

test "a confirmed citywide figure is taken as it's posted" {
  with_server(() => {
    Desk { editor, ann, .. } = desk_watching_the_city()
    expect outcome(try_to_publish(editor, 2024, level, city_figures(20, 2_000, confirmed: true)))
      == "201, issue 1, 1%"
    expect ann.get("/inbox").text_at("leads.0.summary")
      == "Vacant homes in Eastside stood at 10% in 2024, above the citywide 1%."

    expect try_to_publish(editor, 2024, level[..1], city_figures(201, 2_000)).status() == 400
    expect outcome(try_to_publish(editor, 2024, level[..1], city_figures(200, 2_000)))
      == "200, issue 2, 10%"
    inbox = ann.get("/inbox")
    expect inbox.int_at("leads.size") == 0 and inbox.text_at("corrections.0.kind") == "withdrawn"

    // Confirming makes no new issue, and doesn't let an estimate be over its base.
    confirmed = city_figures(200, 2_000, confirmed: true)
    expect try_to_publish(editor, 2024, level[..1], confirmed).int_at("issue") == 2
    expect try_to_publish(editor, 2024, level, TestCitywide { ..confirmed, base: 20 }).status()
      == 400
  })
}

test "a citywide figure is checked against just the rows that give it, margin or not" {
  with_server(() => {
    Desk { editor, .. } = desk_watching_the_city()
    for (given, estimate, status) in [
      (TestRow { area: "101", estimate: 10 }, 21, 400),
      (TestRow { area: "101", estimate: 0, margin: 0 }, 1, 400),
      (TestRow { area: "101", estimate: 10 }, 20, 201),
      (TestRow { area: "101", base: 5_000 }, 4_000, 200),
    ] {
      expect try_to_publish(editor, 2024, [given], city_figures(estimate, 5_000)).status() == status
    }
  })
}

// These add up to 300 ± 50 of 2000, or 15%.
const uneven = [row("101", 200, margin: 30), row("102", 100, margin: 40)]

test "a reissue that forgets the city's own figures is refused, and sends no lead" {
  with_server(() => {
    Desk { editor, ann, .. } = desk_watching_the_city()
    expect outcome(try_to_publish(editor, 2024, uneven, city_figures(500, 2_500)))
      == "201, issue 1, 20%"
    start([])

    var body = json.object().put("rows", uneven)
    if each(false, true) { body = body.raw("citywide", "null") }
    refusal = editor.put(release_path(2024), body.finish())
    expect ann.get("/inbox").body == `{"corrections":[],"leads":[]}`
    expect refusal.status() == 400 and refusal.text_at("field") == "citywide"
    expect refusal.text_at("message").contains(`"use_rows_for_citywide": true`)
    expect editor.get(release_path(2024)).int_at("issue") == 1
  })
}

// The 2024 release's `citywide`, if it shows one.
fn shown_citywide(member: TestClient) -> Text? {
  shown = member.get(release_path(2024))
  expect shown.status() == 200
  if shown.body.contains(`"citywide":`) { shown.json_at("citywide") } else { none }
}

test "the city's own figures are shown ready to post again, until the editor gives them up" {
  with_server(() => {
    Desk { editor, ann, .. } = desk_watching_the_city()
    publish(editor, 2024, uneven, city_figures(500, 2_500))
    expect show_interest(ann, only_interest(ann)).text_at("latest.status") == "within_margin"
    start([])

    path = release_path(2024)
    shown = editor.get(path)
    expect shown.json_at("citywide") == `{"estimate":500,"margin":10,"base":2500,"base_margin":0}`
    again =
      json.object().raw("rows", shown.json_at("rows")).raw("citywide", shown.json_at("citywide"))
    expect outcome(editor.put(path, again.finish())) == "200, issue 1, 20%"

    stray = [row("101", 200, margin: 30), row("103", 100, margin: 0)]
    expect try_to_publish(editor, 2024, stray).text_at("field") == "rows[1].area"
    both =
      try_to_publish(editor, 2024, uneven, city_figures(500, 2_500), use_rows_for_citywide: true)
    expect both.status() == 400 and both.text_at("field") == "use_rows_for_citywide"

    for use_rows in [some(true), none, some(true)] {
      reply = try_to_publish(editor, 2024, uneven, use_rows_for_citywide: use_rows)
      expect outcome(reply) == "200, issue 2, 15%"
      expect shown_citywide(ann) is none
    }

    expect ann.get("/inbox").text_at("leads.0.summary")
      == "Vacant homes in Eastside stood at 20% in 2024, above the citywide 15%."
  })
}

test "shown figures that had to be confirmed have to be confirmed again" {
  with_server(() => {
    Desk { editor, .. } = open_desk(["101", "102"], eastside: ["101", "102"])
    rows = [row("101", 100), row("102", 100)]
    far_off = TestCitywide { estimate: 20, margin: 5, base: 2_000, base_margin: 0, confirmed: true }
    expect try_to_publish(editor, 2024, rows, far_off).status() == 201
    shown = editor.get(release_path(2024)).json_at("citywide")
    expect shown == `{"estimate":20,"margin":5,"base":2000,"base_margin":0}`

    figures = json.decode<TestCitywide>(shown)
    refusal = try_to_publish(editor, 2024, rows, figures)
    expect refusal.status() == 400 and refusal.text_at("field") == "citywide.estimate"
    again = try_to_publish(editor, 2024, rows, TestCitywide { ..figures, confirmed: true })
    expect outcome(again) == "200, issue 1, 1%"
  })
}

test "citywide figures are the city's own if even a margin differs from the rows'" {
  with_server(() => {
    Desk { editor, .. } = desk_watching_the_city()
    sums = TestCitywide { estimate: 300, margin: 50, base: 2_000, base_margin: 0 }
    publish(editor, 2024, uneven, sums)
    expect shown_citywide(editor) is none
    expect outcome(try_to_publish(editor, 2024, uneven)) == "200, issue 1, 15%"

    own = each(TestCitywide { ..sums, margin: 49 }, TestCitywide { ..sums, base_margin: 1 })
    expect outcome(try_to_publish(editor, 2024, uneven, own)) == "200, issue 2, 15%"
    expect try_to_publish(editor, 2024, uneven).text_at("field") == "citywide"

    expect editor.delete(release_path(2024)).status() == 204
    expect outcome(try_to_publish(editor, 2024, uneven)) == "201, issue 3, 15%"
  })
}

test "the city's own base of zero isn't shown, and isn't dropped by an oversight" {
  with_server(() => {
    Desk { editor, .. } = desk_watching_the_city()
    publish(editor, 2024, uneven, city_figures(0, 0, confirmed: true))
    expect shown_citywide(editor) is none
    expect try_to_publish(editor, 2024, uneven).text_at("field") == "citywide"
  })
}

test "the largest citywide figures are shown exactly" {
  with_server(() => {
    Desk { editor, .. } = desk_watching_the_city()
    largest = TestCitywide {
      estimate: 99_999_999_998,
      margin: 99_999_999_999,
      base: 100_000_000_000,
      base_margin: 100_000_000_000,
    }

    publish(editor, 2024, uneven, TestCitywide { ..largest, confirmed: true })
    expect shown_citywide(editor) == json.encode(largest)
  })
}
