import server/scenarios
import ./newsroom {
  Desk, abc_rows, declare, desk_with_a_lead, drawing, of_leads, only_interest, open_desk, publish,
  row, watch, with_server,
}

with scenarios

test "a withdrawal says what was offered, and why it no longer holds" {
  with_server(() => {
    Desk { editor, ann, .. } = desk_with_a_lead()
    interest = only_interest(ann)
    publish(editor, 2024, abc_rows([80, 94]))
    inbox = ann.get("/inbox")
    expect inbox.int_at("corrections.size") == 1
    expect inbox.text_at("corrections.0.kind") == "withdrawn"
    expect inbox.text_at("corrections.0.interest_id") == interest
    expect inbox.text_at("corrections.0.cause") == "Issue 2 of the 2024 release was posted."
    expect inbox.text_at("corrections.0.was.summary")
      == "Vacant homes in Eastside rose from 8% in 2019 to 15% in 2024."
    expect inbox.text_at("corrections.0.now.status") == "within_margin"
    expect inbox.json_at("corrections.0.now.figures.difference") == "0.7"
  })
}

test "a reissue that only changes other areas sends no correction" {
  with_server(() => {
    Desk { editor, ann, .. } = desk_with_a_lead()
    publish(editor, 2024, abc_rows([100, 200, 999]))
    inbox = ann.get("/inbox")
    expect inbox.int_at("corrections.size") == 0 and inbox.int_at("leads.0.issue") == 2
  })
}

test "a lead can be revised, reversed, withdrawn and reinstated" {
  with_server(() => {
    Desk { editor, ann, .. } = desk_with_a_lead("rate_change")
    for (estimate, kind) in [
      (300, "revised"),
      (0, "reversed"),
      (60, "withdrawn"),
      (200, "reinstated"),
    ] {
      publish(editor, 2024, abc_rows([100, estimate]))
      expect ann.get("/inbox").text_at("corrections.0.kind") == kind
    }

    expect ann.get("/inbox").int_at("corrections.size") == 4
  })
}

test "a year that's filled in becomes the baseline, even with the same figures" {
  with_server(() => {
    Desk { editor, ann, .. } = desk_with_a_lead()
    publish(editor, 2022, abc_rows([80, 80]))
    inbox = ann.get("/inbox")
    expect inbox.text_at("corrections.0.kind") == "revised"
    expect inbox.int_at("leads.0.earlier.year") == 2022
  })
}

test "a new title shows in a lead and in its correction, and sends no correction itself" {
  with_server(() => {
    Desk { editor, ann, beat } = open_desk(["101", "102"], eastside: ["101", "102"])
    publish(editor, 2019, [row("101", 100), row("102", 100)])
    publish(editor, 2024, [row("101", 200), row("102", 100)])
    _ = watch(ann, beat, "count_rising")
    publish(editor, 2024, [row("101", 250), row("102", 100)])
    declare(editor, ["101", "102"], title: "Empty homes")

    inbox = ann.get("/inbox")
    expect of_leads(inbox, "summary")
      == ["Empty homes in Eastside rose from 200 in 2019 to 350 in 2024."]
    expect inbox.int_at("corrections.size") == 1
      and inbox.text_at("corrections.0.kind") == "revised"
    expect inbox.text_at("corrections.0.was.summary")
      == "Empty homes in Eastside rose from 200 in 2019 to 300 in 2024."
  })
}

test "a correction outlasts its beat, until it's dismissed" {
  with_server(() => {
    Desk { editor, ann, beat } = desk_with_a_lead()
    _ = ann.put("/beats/{beat}", drawing("Westside", ["c"]))
    _ = ann.delete("/beats/{beat}")
    inbox = ann.get("/inbox")
    expect inbox.text_at("corrections.0.cause") == "You redrew the beat."
    expect inbox.text_at("corrections.0.was.summary").contains("Eastside")

    path = "/corrections/{inbox.text_at("corrections.0.id")}"
    expect editor.delete(path).status() == 404
    expect ann.delete(path).status() == 204
    expect ann.get("/inbox").int_at("corrections.size") == 0
  })
}

test "corrections come in pages, newest first" {
  with_server(() => {
    Desk { editor, ann, .. } = desk_with_a_lead()
    for extra in 1..=52 { publish(editor, 2024, abc_rows([100, 200 + extra])) }
    inbox = ann.get("/inbox")
    expect inbox.int_at("corrections.size") == 50 and inbox.int_at("corrections.0.now.issue") == 53

    rest = ann.get("/corrections?from={inbox.text_at("next")}")
    expect rest.int_at("corrections.size") == 2 and rest.int_at("corrections.1.now.issue") == 2
  })
}

test "retracting either release withdraws the lead" {
  with_server(() => {
    Desk { editor, ann, .. } = desk_with_a_lead()
    year = each(2019, 2024)
    path = "/tables/vacancy/releases/{year}"
    expect ann.delete(path).status() == 403
    expect editor.delete(path).status() == 204
    expect editor.delete(path).status() == 404

    inbox = ann.get("/inbox?year=2024")
    expect inbox.int_at("leads.size") == 0
    expect inbox.text_at("corrections.0.kind") == "withdrawn"
    expect inbox.text_at("corrections.0.cause") == "The {year} release was retracted."
  })
}

test "retracting a mistyped year brings out the leads that it hid" {
  with_server(() => {
    Desk { editor, ann, .. } = desk_with_a_lead()
    publish(editor, 2027, abc_rows([500, 500]))
    publish(editor, 2025, abc_rows([500, 500]))
    expect ann.get("/inbox").int_at("leads.size") == 0

    _ = editor.delete("/tables/vacancy/releases/2027")
    expect ann.get("/inbox").int_at("leads.0.year") == 2025
  })
}

test "the baseline of a retracted release can still be reissued and retracted" {
  with_server(() => {
    Desk { editor, ann, .. } = desk_with_a_lead()
    expect editor.delete("/tables/vacancy/releases/2024").status() == 204
    publish(editor, 2019, abc_rows([1, 1]))
    expect editor.delete("/tables/vacancy/releases/2019").status() == 204
    expect ann.get("/inbox").int_at("corrections.size") == 1
  })
}
