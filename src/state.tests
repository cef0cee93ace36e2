// These tests break each rule in `State.rules` on purpose. The routes never do, so nothing else
// would notice if a rule were weakened or removed.
import time
import ./figures { Row }
import ./findings { current_sources }
import ./significance { Quantity }
import ./totals { Sum, Total }
import ./verdicts { Verdict, judge }

const today = time.Date { year: 2050, month: 1, day: 1 }

fn is_allowed(before: State, user_id: Str, make_edit: fn(edit State)) -> Bool {
  refusal(before, user_id, make_edit) is none
}

// Returns what the rules tell this member about this edit, or none if they allow it.
fn refusal(before: State, user_id: Str, make_edit: fn(edit State)) -> Text? {
  role = if user_id == "editor" { editor_role } else { 0 }
  var after = copy before, tx = saved_state.fake_tx(user_id, today.start_of_day(), role)
  make_edit(edit after)
  saved_state.run_rules(before, after, edit tx)
  tx.broken_rule?.public_message()
}

fn add_table(edit state: State, id: Str) {
  state.tables.put(id, CensusTable { title: "Vacant homes", areas: Frozen.of(Set()) })
}

fn add_release(edit state: State, year: Int, issue: Int = 1, take rows: Rows = Map()) {
  release = Release { issue, posted_at: Moment.epoch(), rows, citywide_rate: :unknown(:zero_base) }

  state.releases.put(("t", year), Frozen.of(release))
}

test "only an editor changes the census tables" {
  expect is_allowed(State {}, "editor", state => add_table(edit state, "t"))
  expect not is_allowed(State {}, "ann", state => add_table(edit state, "t"))
  expect is_allowed(State {}, "editor", state => add_release(edit state, 2024))
  expect not is_allowed(State {}, "ann", state => add_release(edit state, 2024))
  expect not is_allowed(State {}, "ann", state => state.retracted.put(("t", 2024), 1))
}

test "a year's issue number is never used twice" {
  var posted = State {}, retracted = State {}
  add_release(edit posted, 2024, issue: 2)
  retracted.retracted.put(("t", 2024), 2)
  issue = each(1..=3)
  expect (issue == 3) == is_allowed(each(copy posted, copy retracted), "editor", state => {
    add_release(edit state, 2024, issue, rows: Map.of_pairs([("a", Row {})]))
  })

  expect not is_allowed(posted, "editor", state => state.releases.remove(("t", 2024)))
  expect not is_allowed(retracted, "editor", state => state.retracted.remove(("t", 2024)))
  expect is_allowed(posted, "editor", state => {
    state.releases.remove(("t", 2024))
    state.retracted.put(("t", 2024), 2)
  })
}

test "a new release's year is from the first census to this one" {
  year = each(1789, 1790, 2050, 2051)
  expect is_allowed(State {}, "editor", state => add_release(edit state, year))
    == (year is 1790 | 2050)

  var saved = State {}
  add_release(edit saved, year)
  expect is_allowed(saved, "editor", state => add_release(edit state, year, issue: 2))
}

test "there are at most 1,000 tables" {
  expect is_allowed(State {}, "editor", state => for i in 0..1_000 { add_table(edit state, "{i}") })
  expect not is_allowed(
    State {},
    "editor",
    state => for i in 0..1_001 { add_table(edit state, "{i}") },
  )
}

test "a table has at most 50 releases" {
  expect is_allowed(
    State {},
    "editor",
    state => for year in 2000..2050 { add_release(edit state, year) },
  )
  expect not is_allowed(
    State {},
    "editor",
    state => for year in 2000..2051 { add_release(edit state, year) },
  )
}

fn add_beat(edit state: State, reporter: Str, id: Str) {
  state.beats.put((reporter, id), Beat { name: "Eastside", areas: Frozen.of(Set()) })
}

fn add_interest(
  edit state: State,
  reporter: Str,
  id: Str,
  beat_id: Str = "b",
  table_id: TableId = "t",
) {
  state.interests.put((reporter, id), Interest { beat_id, table_id, watch: :rate_rising })
}

test "reporters change only their own beats and interests" {
  expect is_allowed(State {}, "ann", state => add_interest(edit state, "ann", "i"))
  expect not is_allowed(State {}, "editor", state => add_interest(edit state, "ann", "i"))
  expect is_allowed(State {}, "ann", state => add_beat(edit state, "ann", "b"))
  expect not is_allowed(State {}, each("bo", "editor"), state => add_beat(edit state, "ann", "b"))
}

test "a reporter has at most 100 beats" {
  expect is_allowed(
    State {},
    "ann",
    state => for i in 0..100 { add_beat(edit state, "ann", "{i}") },
  )
  expect not is_allowed(
    State {},
    "ann",
    state => for i in 0..101 { add_beat(edit state, "ann", "{i}") },
  )
}

test "interests are limited for each reporter, beat and table" {
  extra = each(0, 1)
  expect (extra == 0) == is_allowed(State {}, "ann", state => {
    for i in 0..500 + extra {
      add_interest(edit state, "ann", "{i}", "{i}", table_id: "{i}")
    }
  })

  expect (extra == 0) == is_allowed(State {}, "ann", state => {
    for i in 0..50 + extra { add_interest(edit state, "ann", "{i}", table_id: "{i}") }
  })

  expect (extra == 0) == is_allowed(State {}, "ann", state => {
    for i in 0..100 + extra { add_interest(edit state, "ann", "{i}", beat_id: "{i}") }
  })
}

test "no limit counts a colleague's rows" {
  var crowded = State {}
  for i in 0..10_001 {
    colleague = "reporter {i % 20}"
    add_beat(edit crowded, colleague, "{i}")
    add_interest(edit crowded, colleague, "{i}", beat_id: if i < 20 { "b" } else { "{i}" })
    add_lead(edit crowded, colleague)
    add_correction(edit crowded, colleague, "{i}")
  }

  expect is_allowed(crowded, "ann", state => {
    add_beat(edit state, "ann", "b")
    for i in 0..50 {
      add_interest(edit state, "ann", "{i}", table_id: if i == 0 { "t" } else { "{i}" })
    }

    add_lead(edit state, "ann")
    add_correction(edit state, "ann", "c")
  })
}

// Gives a reporter a finding for 2024, which compares it with 2019.
fn add_lead(edit state: State, reporter: Str, verdict: Verdict = :no_earlier_release) {
  terms = state.interests.get((reporter, "i"))?.terms else Terms {}
  sources = current_sources(state, "t", 2024, :rate_rising, terms)
  state.leads.put((reporter, "i", 2024), Finding {
    beat_name: "Eastside",
    watch: :rate_rising,
    terms,
    sources,
    verdict,
  })
}

fn exactly(value: Sum) -> Reading {
  :known(Quantity { estimate: Total { value, squared_margin: 0 } })
}

fn add_correction(edit state: State, reporter: Str, id: Str) {
  was = state.leads.get((reporter, "i", 2024)) else panic("there's a lead")
  correction = Correction {
    at: Moment.epoch(),
    kind: :withdrawn,
    cause: :redrawn_beat,
    interest_id: "i",
    was,
    now: was,
  }

  state.corrections.put((reporter, id), correction)
}

fn with_a_lead() -> State {
  var state = State {}
  for year in [2019, 2024] { add_release(edit state, year) }
  add_interest(edit state, "ann", "i")
  add_lead(edit state, "ann")
  state
}

// Returns whether an editor may make this edit while posting a year that no lead rests on.
fn is_allowed_with_a_release(before: State, make_edit: fn(edit State)) -> Bool {
  is_allowed(before, "editor", state => {
    add_release(edit state, 2000)
    make_edit(edit state)
  })
}

test "only a release changes someone else's inbox" {
  other = each("bo", "editor")
  expect not is_allowed(with_a_lead(), other, state => add_lead(edit state, "cy"))
  expect not is_allowed(with_a_lead(), other, state => add_correction(edit state, "ann", "c"))
  expect is_allowed_with_a_release(with_a_lead(), state => {
    add_lead(edit state, "cy")
    add_correction(edit state, "ann", "c")
  })
}

test "no lead rests on figures that have been replaced" {
  year = each(2019, 2020, 2024)
  expect not is_allowed(with_a_lead(), "editor", state => add_release(edit state, year, issue: 2))
  expect is_allowed(with_a_lead(), "editor", state => {
    add_release(edit state, year, issue: 2)
    add_lead(edit state, "ann")
  })
}

fn set_terms(edit state: State, terms: Terms) {
  expect state.interests.update(("ann", "i"), interest => { interest.terms = terms })
}

test "no lead rests on a baseline that has been replaced, however many releases lie between" {
  var before = with_a_lead()
  for year in 2020..2024 { add_release(edit before, year) }
  set_terms(edit before, Terms { years_back: 5 })
  add_lead(edit before, "ann")
  expect not is_allowed(before, "editor", state => add_release(edit state, 2019, issue: 2))
  expect is_allowed(before, "editor", state => add_release(edit state, 2023, issue: 2))
  expect is_allowed(before, "editor", state => {
    add_release(edit state, 2019, issue: 2)
    add_lead(edit state, "ann")
  })
}

test "a lead changes only with a correction, and goes only with its interest" {
  var before = with_a_lead()
  add_lead(edit before, "ann", judge(:count_rising, Terms {}, exactly(2), exactly(1)))
  expect not is_allowed_with_a_release(before, state => add_lead(edit state, "ann"))
  expect is_allowed_with_a_release(before, state => {
    add_correction(edit state, "ann", "c")
    add_lead(edit state, "ann")
  })

  expect not is_allowed(before, "ann", state => state.leads.remove(("ann", "i", 2024)))
  expect is_allowed(before, "ann", state => state.remove_interest("ann", "i"))
}

test "a correction stays as it is until its reporter dismisses it" {
  var before = with_a_lead()
  add_correction(edit before, "ann", "c")
  expect is_allowed(before, "ann", state => state.corrections.remove(("ann", "c")))
  expect not is_allowed_with_a_release(before, state => state.corrections.remove(("ann", "c")))
  expect not is_allowed(before, "ann", state => {
    _ = state.corrections.update(("ann", "c"), correction => { correction.kind = :revised })
  })
}

test "a full inbox stops its reporter's redrawing, but never a release" {
  var before = with_a_lead()
  for i in 0..10_000 { add_correction(edit before, "ann", "{i}") }
  expect is_allowed(before, "ann", state => add_correction(edit state, "ann", "c"))
  expect is_allowed_with_a_release(before, state => add_correction(edit state, "ann", "c"))
  expect is_allowed(before, "ann", state => add_beat(edit state, "ann", "b"))
  expect not is_allowed(before, "ann", state => {
    add_beat(edit state, "ann", "b")
    add_correction(edit state, "ann", "c")
  })
}

test "a full inbox stops a change of terms only if that adds a correction" {
  var before = with_a_lead()
  waiting = each(9_999, 10_000, 10_001)
  for i in 0..waiting { add_correction(edit before, "ann", "{i}") }
  expect is_allowed(before, "ann", state => set_terms(edit state, Terms { confidence: 99 }))
  expect (waiting < 10_000) == is_allowed(before, "ann", state => {
    set_terms(edit state, Terms { confidence: 99 })
    add_correction(edit state, "ann", "c")
  })
}

type Limit =
  | tables
  | releases
  | beats
  | interests
  | beat_interests
  | table_interests
  | corrections
  | term_corrections

// Returns the refusal, if any, of having `count` of what this limit counts.
fn refusal_at(limit: Limit, count: Int) -> Text? {
  refusal(
    State {},
    "editor",
    state => for i in 0..count {
      match limit {
        :tables => add_table(edit state, "{i}")
        :releases => add_release(edit state, 1900 + i)
        :beats => add_beat(edit state, "editor", "{i}")
        :interests => add_interest(edit state, "editor", "{i}", "{i}", table_id: "{i}")
        :beat_interests => add_interest(edit state, "editor", "{i}", table_id: "{i}")
        :table_interests => add_interest(edit state, "editor", "{i}", beat_id: "{i}")
        :term_corrections => {
          add_interest(edit state, "editor", "i")
          add_lead(edit state, "editor")
          add_correction(edit state, "editor", "{i}")
        }
        :corrections => {
          add_beat(edit state, "editor", "b")
          add_lead(edit state, "editor")
          add_correction(edit state, "editor", "{i}")
        }
      }
    },
  )
}

test "the number in each limit's refusal is just what that limit allows" {
  set_time_limit(2m)
  limit = each(Limit.all)
  var count = 1
  while refusal_at(limit, count) is none { count *= 2 }
  message = refusal_at(limit, count) else panic("it was just refused")
  numbers = message.words().filter_map(word => word.to_int()).list()
  expect numbers.size == 1
  expect refusal_at(limit, numbers[0]) is none and refusal_at(limit, numbers[0] + 1) == message
}

test "a removed member's rows are deleted, and nobody else's are" {
  var state = State {}
  for reporter in ["ann", "bo"] {
    add_beat(edit state, reporter, "b")
    add_interest(edit state, reporter, "i")
    add_lead(edit state, reporter)
    add_correction(edit state, reporter, "c")
  }

  while state.remove_some_rows("ann") {}
  expect state.beats.all().keys() == [("bo", "b")]
  expect state.interests.all().keys() == [("bo", "i")]
  expect state.leads.all().keys() == [("bo", "i", 2024)]
  expect state.corrections.all().keys() == [("bo", "c")]
}
