// Keeps every reporter's leads in step with the figures. Each of these runs in the same change as
// the edit that calls for it, so nobody ever sees a lead that's out of date.
import server/saved_state { Tx }
import ./corrections { Cause, Correction }
import ./findings { Edition }
import ./state { State }

// The edit that calls for leads to be checked. It takes one id, however many corrections it sends.
// Ids count up, so with one for each, a reporter could tell how many had gone to their colleagues.
data Occasion { id: Text, at: Moment, cause: Cause }

fn Occasion.new(edit tx: Tx, cause: Cause) -> Occasion {
  Occasion { id: tx.new_id(), at: tx.now, cause }
}

// Call this once a table's release for `year` has been posted, reissued or retracted.
pub fn release_changed(edit state: State, edit tx: Tx, table_id: Str, year: Int) {
  cause: Cause = match state.releases.get((table_id, year)) {
    some(release) => :release(Edition { year, issue: release.issue })
    none => :retraction(year)
  }

  occasion = Occasion(edit tx, cause)

  // The next release is compared with this one, so its leads may change too. And retracting the
  // newest release makes the one before it news again.
  years = state.years(table_id)
  neighbor = years.first_where(other => other > year) else years.last()
  var affected: List<Int> = [year]
  if neighbor is some(other) { _ = affected.push_unique(other) }

  for (reporter, id) in state.interests.all_with_key(it => it.census_table, table_id).keys() {
    for each_year in affected {
      // Only the newest release is news. An older one is still checked if it ever gave a lead.
      if years.last() == each_year or state.leads.has((reporter, id, each_year)) {
        check_lead(edit state, reporter, id, each_year, occasion)
      }
    }
  }
}

pub fn beat_changed(edit state: State, edit tx: Tx, reporter: Str, beat_id: Str) {
  for (_, id) in state.interests.all_with_key(it => it.beat, (reporter, beat_id)).keys() {
    check_interest(edit state, edit tx, reporter, id)
  }
}

// Checks an interest against its table's newest release, and every year that has given it a lead.
// A new interest has no leads yet, so only a redrawn beat causes a correction here.
pub fn check_interest(edit state: State, edit tx: Tx, reporter: Str, id: Str) {
  interest = state.interests.get((reporter, id)) else panic("the caller found this interest")
  var years = state.leads.all().under((reporter, id)).keys().map(((_, _, year)) => year)
  if state.years(interest.table_id).last() is some(newest) { _ = years.push_unique(newest) }
  occasion = Occasion(edit tx, :redrawn_beat)
  for year in years { check_lead(edit state, reporter, id, year, occasion) }
}

fn check_lead(edit state: State, reporter: Str, id: Str, year: Int, occasion: Occasion) {
  interest = state.interests.get((reporter, id)) else panic("the caller found this interest")
  now = findings.find(state, reporter, interest, year)
  if state.leads.get((reporter, id, year)) is some(was) {
    if corrections.kind_of(was, now) is some(kind) {
      Occasion { at, cause, .. } = occasion
      correction = Correction { at, kind, cause, interest_id: id, was, now }
      state.corrections.insert((reporter, "{occasion.id}-{id}-{year}"), correction)
    }
  } else if now.verdict is not :lead(_) {
    return
  }

  state.leads.put((reporter, id, year), now)
}
