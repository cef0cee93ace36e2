// Tests of the whole server: who may see what, races and crashes.
import json
import tasks
import server/access_test { Customer }
import server/request_search
import server/scenarios
import ./newsroom {
  Desk, abc_rows, change_terms, desk_with_a_lead, draw, drawing, hire, log_in, of_leads,
  only_interest, open_newsroom, publish, release_path, show_interest, try_to_publish, try_to_watch,
  watch, with_server,
}

with scenarios

// Each reporter is a customer, whose desk is kept apart from the others'.
fn set_up_reporter(name: Str) -> Customer {
  editor = open_newsroom()
  publish(editor, 2019, abc_rows([80, 80, 80]))
  publish(editor, 2024, abc_rows([100, 200, 60]))
  _ = hire(editor, name)

  password = "{name} password"
  change = json.object().put("password", password).put("new_password", password).finish()
  _ = log_in(name).put("/me/password", change)

  (reporter, spare) = (log_in(name), log_in(name))
  beat = draw(reporter, "{name} side", ["a", "b"])
  _ = reporter.get("/beats/{beat}/totals/vacancy/2019")
  interest = watch(reporter, beat, "rate_rising")
  _ = change_terms(reporter, interest, `{"years_back":5,"confidence":95,"at_least":1}`)

  // This revises the lead, which leaves a correction.
  _ = reporter.put("/beats/{beat}", drawing("{name} side", ["b"]))
  _ = reporter.get("/inbox")
  Customer {
    people: [reporter],
    staff: [editor],
    staff_only: ["/members/*", "PUT DELETE /tables/*"],
    leavers: [(spare, spare.new_request("POST", "/logout", ""))],
  }
}

test "each route keeps reporters apart" {
  set_time_limit(5m)
  access_test.run(with_server, set_up_reporter, [
    :shared("GET /tables/*"),
    // An invitation is for whoever holds its code. accounts.tests has how one ends.
    :shared_input("POST /join", "code"),
    :outlives_removal("POST /join"),
  ])
}

test "no sequence of requests breaks a rule" (seed: request_search.Seed) {
  request_search.run(with_server, seed, set_up_reporter)
}

// The access test lets staff see everything, so this one covers the editor.
test "neither a colleague nor the editor can see or touch Ann's desk" {
  with_server(() => {
    Desk { editor, ann, beat } = desk_with_a_lead()
    interest = only_interest(ann)
    publish(editor, 2024, abc_rows([100, 300, 60]))
    before = ann.get("/inbox")
    correction = before.text_at("corrections.0.id")

    for other in [editor, hire(editor, "bo")] {
      expect other.get("/inbox").body == `{"corrections":[],"leads":[]}`
      expect other.get("/inbox?year=2024").body == `{"corrections":[],"leads":[]}`
      for list in ["beats", "interests", "corrections"] {
        expect other.get("/{list}").int_at("{list}.size") == 0
      }

      for path in ["/beats/{beat}", "/beats/{beat}/totals/vacancy/2024", "/interests/{interest}"] {
        expect other.get(path).status() == 404
      }

      for path in ["/beats/{beat}", "/interests/{interest}", "/corrections/{correction}"] {
        expect other.delete(path).status() == 404
      }

      expect change_terms(other, interest, `{"at_least":99}`).status() == 404
    }

    expect ann.get("/inbox").body == before.body
  })
}

const noise = abc_rows([80, 81, 80])

test "whatever fails, a reissue, its withdrawal and its correction are saved together, once" {
  with_server(() => {
    Desk { editor, ann, .. } = desk_with_a_lead()
    reply = simulate(() => try_to_publish(editor, 2024, noise))

    was_saved = ann.get(release_path(2024)).int_at("issue") == 2
    if reply.end is :status(200) { expect was_saved }
    inbox = ann.get("/inbox")
    expect inbox.int_at("leads.size") == if was_saved { 0 } else { 1 }
    expect inbox.int_at("corrections.size") == if was_saved { 1 } else { 0 }

    // An editor who got no reply posts it again.
    publish(editor, 2024, noise)
    retried = ann.get("/inbox")
    expect retried.int_at("leads.size") == 0 and retried.int_at("corrections.size") == 1
  })
}

test "no lead escapes a reissue by being made, redrawn or read at the same time" {
  with_server(() => {
    Desk { editor, ann, beat } = desk_with_a_lead()
    replies = simulate(only: [], () => tasks.map_index(4, who => match who {
      0 => try_to_publish(editor, 2024, noise)
      1 => try_to_watch(ann, beat, "count_rising")
      2 => ann.put("/beats/{beat}", drawing("Eastside", ["b"]))
      else => ann.get("/inbox")
    }))

    expect replies.map(reply => reply.status()) == [200, 201, 200, 200]
    for index in 0..replies[3].int_at("leads.size") {
      expect replies[3].int_at("leads.{index}.issue") == 1
    }

    // The new interest is withdrawn too, if it came in time to be offered.
    inbox = ann.get("/inbox")
    offered = if replies[1].text_at("latest.status") == "lead" { 2 } else { 1 }
    expect inbox.int_at("leads.size") == 0
    expect inbox.body.count(`"kind":"withdrawn"`) == offered
  })
}

test "whatever fails, new terms, their withdrawal and its correction are saved together, once" {
  with_server(() => {
    Desk { ann, .. } = desk_with_a_lead()
    interest = only_interest(ann)
    reply = simulate(() => change_terms(ann, interest, `{"at_least":8}`))

    was_saved = show_interest(ann, interest).int_at("at_least") == 8
    if reply.end is :status(200) { expect was_saved }
    inbox = ann.get("/inbox")
    expect inbox.int_at("leads.size") == if was_saved { 0 } else { 1 }
    expect inbox.int_at("corrections.size") == if was_saved { 1 } else { 0 }

    expect change_terms(ann, interest, `{"at_least":8}`).status() == 200
    retried = ann.get("/inbox")
    expect retried.int_at("leads.size") == 0 and retried.int_at("corrections.size") == 1
  })
}

test "a change of terms that races a reissue and a twin leaves no duplicate and no stale lead" {
  with_server(() => {
    Desk { editor, ann, beat } = desk_with_a_lead()
    interest = only_interest(ann)
    publish(editor, 2023, abc_rows([80, 80, 80]))
    replies = simulate(only: [], () => tasks.map_index(3, who => match who {
      0 => try_to_publish(editor, 2019, abc_rows([100, 200]))
      1 => change_terms(ann, interest, `{"years_back":5}`)
      else => try_to_watch(ann, beat, "rate_rising", `{"years_back":5}`)
    }))

    statuses = replies.map(reply => reply.status())
    expect statuses == [200, 200, 409] or statuses == [200, 409, 201]

    // Only a comparison with 2023 is still a lead.
    years = of_leads(ann.get("/inbox"), "earlier.year")
    expect if statuses[1] == 200 { years.is_empty() } else { years == ["2023"] }
  })
}
