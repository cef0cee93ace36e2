import server/scenarios
import ./newsroom {
  Desk, abc_rows, desk_with_a_lead, draw, drawing, of_leads, only_interest, publish, try_to_watch,
  watch, with_server,
}

with scenarios

test "leads are ranked by how many times their margin they are" {
  with_server(() => {
    Desk { editor, ann, .. } = desk_with_a_lead()
    for area in ["a", "b", "c"] { _ = watch(ann, draw(ann, area, [area]), "count_change") }

    // The areas a and c both moved by 20, but a has the narrower margin.
    inbox = ann.get("/inbox")
    expect of_leads(inbox, "summary").map(summary => summary.trim_prefix("Vacant homes in ")) == [
      "b rose from 80 in 2019 to 200 in 2024.",
      "Eastside rose from 8% in 2019 to 15% in 2024.",
      "a rose from 80 in 2019 to 100 in 2024.",
      "c fell from 80 in 2019 to 60 in 2024.",
    ]

    expect inbox.json_at("leads.1.strength").starts_with("9.899")
    expect inbox.int_at("leads.1.working.size") == 4
    expect editor.get("/inbox").int_at("leads.size") == 0
  })
}

test "a difference with no margin ranks first, and a tie goes to the older interest" {
  with_server(() => {
    Desk { editor, ann, beat } = desk_with_a_lead()
    interest = only_interest(ann)
    tied = watch(ann, beat, "count_rising")
    _ = editor.put("/tables/exact", `{"title":"People","areas":["a"]}`)
    _ = editor.put("/tables/exact/releases/2010", `{"rows":[{"area":"a","estimate":5,"margin":0}]}`)
    _ = editor.put("/tables/exact/releases/2020", `{"rows":[{"area":"a","estimate":6,"margin":0}]}`)
    exact =
      try_to_watch(ann, draw(ann, "a", ["a"]), "count_rising", table_id: "exact").text_at("id")
    expect of_leads(ann.get("/inbox"), "interest_id") == [exact, interest, tied]
  })
}

test "a reissue of either year withdraws a lead that it no longer supports" {
  with_server(() => {
    Desk { editor, ann, .. } = desk_with_a_lead()
    match each(0..4) {
      0 => publish(editor, 2024, abc_rows([80, 94]))  // within the margin
      1 => publish(editor, 2024, abc_rows([900]))     // with an area missing
      2 => publish(editor, 2019, abc_rows([100, 190]))
      else => publish(editor, 2019, abc_rows([1]))
    }

    expect ann.get("/inbox").int_at("leads.size") == 0
  })
}

test "an earlier year's lead is kept, and is still withdrawn by a reissue" {
  with_server(() => {
    Desk { editor, ann, .. } = desk_with_a_lead()
    publish(editor, 2025, abc_rows([100, 200]))
    expect ann.get("/inbox").int_at("leads.size") == 0
    expect ann.get("/inbox?year=2024").int_at("leads.size") == 1

    publish(editor, 2024, abc_rows([80, 80]))
    expect ann.get("/inbox").int_at("leads.0.earlier.issue") == 2
    expect ann.get("/inbox?year=2024").int_at("leads.size") == 0
  })
}

test "leads follow a redrawn beat, and go with a deleted one" {
  with_server(() => {
    Desk { ann, beat, .. } = desk_with_a_lead()
    _ = ann.put("/beats/{beat}", drawing("Westside", ["c"]))
    expect ann.get("/inbox").int_at("leads.size") == 0

    _ = ann.put("/beats/{beat}", drawing("Docks", ["b"]))
    expect of_leads(ann.get("/inbox"), "summary")
      == ["Vacant homes in Docks rose from 8% in 2019 to 20% in 2024."]

    _ = ann.delete("/beats/{beat}")
    expect ann.get("/inbox").int_at("leads.size") == 0
  })
}
