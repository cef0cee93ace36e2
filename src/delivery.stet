// Keeps every reporter's leads in step with the figures. Each edit that calls for it is made here,
// in the same change, so nobody ever sees a lead that's out of date.
import server/saved_state { Tx }
import ./corrections { Cause, Correction }
import ./findings { Edition }
import ./in_step { LeadKey, has_every_beat, is_affected, is_in_step, is_in_step_at }
import ./state { Beat, Interest, Release, State }

// The edit that calls for leads to be checked. It takes one id, however many corrections it sends.
// Ids count up, so with one for each, a reporter could tell how many had gone to their colleagues.
data Occasion { id: Text, at: Moment, cause: Cause }

fn Occasion.new(edit tx: Tx, cause: Cause) -> Occasion {
  Occasion { id: tx.new_id(), at: tx.now, cause }
}

// Posts or reissues a table's release for `year`, or with none, retracts it.
pub fn set_release(
  edit state: State,
  edit tx: Tx,
  table_id: Str,
  year: Int,
  release: Frozen<Release>?,
) {
  claim if is_in_step(old state) { is_in_step(state) }
  claim identical(state.releases.row((table_id, year)), release)
  claim state.releases.differs_only_at((old state).releases, (table_id, year))

  spec was = state
  var cause = Cause.retraction(year)
  if release is some(posted) {
    state.releases.put((table_id, year), posted)
    cause = :release(Edition { year, issue: posted.issue })
  } else {
    state.releases.remove((table_id, year))
  }

  prove every key: LeadKey {
    if is_in_step_at(was, key) {
      is_in_step_at(state, key) or is_affected(state, key, table_id, year)
    }
  } by {
    in_step.other_years_stay_in_step(was, state, key, table_id, year)
  }

  release_changed(edit state, table_id, year, Occasion(edit tx, cause))
}

fn release_changed(edit state: State, table_id: Str, year: Int, occasion: Occasion) {
  claim only_checks_leads(old state, state)
  claim every key: LeadKey {
    if is_affected(old state, key, table_id, year) { is_in_step_at(state, key) }
  }

  keys = state.interests.all_with_key(it => it.census_table, table_id).keys()
  for done, (reporter, id) in keys {
    invariant only_checks_leads(old state, state)
    invariant every i in 0..done {
      every other: Int {
        if is_affected(old state, (keys[i].0, keys[i].1, other), table_id, year) {
          is_in_step_at(state, (keys[i].0, keys[i].1, other))
        }
      }
    }

    check_affected(edit state, reporter, id, table_id, year, occasion)
  }
}

// Whatever an interest's terms, a release bears on two of its years at most. One is the release's
// own. The other is the year that's compared with it, or if the newest release was retracted, the
// one before that, which is news again.
fn check_affected(
  edit state: State,
  reporter: Str,
  id: Str,
  table_id: Str,
  year: Int,
  occasion: Occasion,
) {
  claim only_checks_leads(old state, state)
  claim every other: Int {
    if is_affected(old state, (reporter, id, other), table_id, year) {
      is_in_step_at(state, (reporter, id, other))
    }
  }

  interest = state.interests.get((reporter, id)) else panic("the caller found this interest")
  years = state.years(table_id)
  newest = years.last()
  second: Int? = match (years.first_where(other => other > year), interest.terms.years_back) {
    (none, _) => newest
    (some(_), some(years_back)) => year + years_back
    (some(next), none) => next
  }

  check_year(edit state, reporter, id, year, newest, occasion)
  if second is some(other) and other != year {
    check_year(edit state, reporter, id, other, newest, occasion)
  }
}

// Only the newest release is news. An older one is still checked if it ever gave a lead.
fn check_year(
  edit state: State,
  reporter: Str,
  id: Str,
  year: Int,
  newest: Int?,
  occasion: Occasion,
) {
  claim only_checks_leads(old state, state)
  claim if newest == year
      or not (state.interests.row((reporter, id)) is some(interest)
        and in_step.is_newest(state.releases, interest.table_id, year)) {
    is_in_step_at(state, (reporter, id, year))
  }

  if newest == year or state.leads.has((reporter, id, year)) {
    check_lead(edit state, reporter, id, year, occasion)
  }
}

pub fn redraw_beat(edit state: State, edit tx: Tx, reporter: Str, beat_id: Str, beat: Beat) {
  claim if is_in_step(old state) { is_in_step(state) }
  claim identical(state.beats.row((reporter, beat_id)), some(beat))
  claim identical(state.interests, (old state).interests)

  state.beats.put((reporter, beat_id), beat)
  occasion = Occasion(edit tx, :redrawn_beat)
  spec redrawn = state
  keys = state.interests.all_with_key(it => it.beat, (reporter, beat_id)).keys()
  for done, (_, id) in keys {
    invariant only_checks_leads(redrawn, state)
    invariant every i in 0..done {
      every year: Int { is_in_step_at(state, (reporter, keys[i].1, year)) }
    }

    check_interest(edit state, reporter, id, occasion)
  }
}

// Saves a new interest, or one with new terms. Only the second can send a correction, since a new
// one has no leads yet.
pub fn set_interest(edit state: State, edit tx: Tx, reporter: Str, id: Str, interest: Interest) {
  proved require if is_in_step(state) { state.beats.row((reporter, interest.beat_id)) is not none }
  claim if is_in_step(old state) { is_in_step(state) }
  claim identical(state.interests.row((reporter, id)), some(interest))

  state.interests.put((reporter, id), interest)
  check_interest(edit state, reporter, id, Occasion(edit tx, :changed_interest))
}

// Checks an interest against its table's newest release, and every year that has given it a lead.
fn check_interest(edit state: State, reporter: Str, id: Str, occasion: Occasion) {
  claim only_checks_leads(old state, state)
  claim every year: Int { is_in_step_at(state, (reporter, id, year)) }

  interest = state.interests.get((reporter, id)) else panic("the caller found this interest")
  var years = state.leads.all().under((reporter, id)).keys().map(((_, _, year)) => year)
  if state.years(interest.table_id).last() is some(newest) { _ = years.push_unique(newest) }
  prove every year: Int {
    years.has(year) or is_in_step_at(state, (reporter, id, year))
  }

  for done, year in years {
    invariant every i in 0..done { is_in_step_at(state, (reporter, id, years[i])) }

    check_lead(edit state, reporter, id, year, occasion)
  }
}

fn check_lead(edit state: State, reporter: Str, id: Str, year: Int, occasion: Occasion) {
  claim only_checks_leads(old state, state)
  claim is_in_step_at(state, (reporter, id, year))

  interest = state.interests.get((reporter, id)) else panic("the caller found this interest")
  now = findings.find(state, reporter, interest, year)
  if state.leads.get((reporter, id, year)) is some(was) {
    if corrections.kind_of(was, now) is some(kind) {
      Occasion { at, cause, .. } = occasion
      correction = Correction { at, kind, cause, interest_id: id, was, now }
      state.corrections.insert((reporter, "{occasion.id}-{id}-{year}"), correction)
    }
  } else if now.verdict is not :lead(_) {
    return
  }

  state.leads.put((reporter, id, year), now)
}

// Whether just leads and corrections have changed, and no lead has fallen out of step.
spec fn only_checks_leads(was: State, now: State) -> Bool {
  identical(now, State { ..was, leads: now.leads, corrections: now.corrections })
    and every key: LeadKey {
      if is_in_step_at(was, key) { is_in_step_at(now, key) }
    }
}
