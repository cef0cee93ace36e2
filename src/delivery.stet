// Keeps every reporter's leads in step with the figures. Each of these runs in the same change as
// the edit that calls for it, so nobody ever sees a lead that's out of date.
import ./findings
import ./state { State }

// Call this once a table's release for `year` has changed.
pub fn release_changed(edit state: State, table_id: Str, year: Int) {
  years = state.years(table_id)

  // The next release is compared with this one, so its leads may change too.
  var affected: List<Int> = [year]
  if years.first_where(other => other > year) is some(next) { affected.push(next) }

  for (reporter, id) in state.interests.all_with_key(it => it.census_table, table_id).keys() {
    for each_year in affected {
      // Only the newest release is news. An older one is still checked if it ever gave a lead.
      if years.last() == each_year or state.leads.has((reporter, id, each_year)) {
        check_lead(edit state, reporter, id, each_year)
      }
    }
  }
}

pub fn beat_changed(edit state: State, reporter: Str, beat_id: Str) {
  for (_, id) in state.interests.all_with_key(it => it.beat, (reporter, beat_id)).keys() {
    check_interest(edit state, reporter, id)
  }
}

// Checks an interest against its table's newest release, and every year that has given it a lead.
pub fn check_interest(edit state: State, reporter: Str, id: Str) {
  interest = state.interests.get((reporter, id)) else panic("the caller found this interest")
  var years = state.leads.all().under((reporter, id)).keys().map(((_, _, year)) => year)
  if state.years(interest.table_id).last() is some(newest) { _ = years.push_unique(newest) }
  for year in years { check_lead(edit state, reporter, id, year) }
}

fn check_lead(edit state: State, reporter: Str, id: Str, year: Int) {
  interest = state.interests.get((reporter, id)) else panic("the caller found this interest")
  now = findings.find(state, reporter, interest, year)
  if now.verdict is :lead(_) or state.leads.has((reporter, id, year)) {
    state.leads.put((reporter, id, year), now)
  }
}
