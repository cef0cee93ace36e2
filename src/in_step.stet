// What it means for the saved leads to be in step with the figures. `State.rules` has every change
// prove that it keeps them so. None of this runs.
import ./findings { Finding, Releases, Sources, are_current, is_right, is_supported }
import ./significance { Comparison }
import ./state { Beat, Interest, State }
import ./verdicts { Watch }

// A reporter, an interest and a year.
pub type LeadKey = (Text, Text, Int)

pub spec fn is_in_step(state: State) -> Bool {
  opaque
  has_every_beat(state) and every key: LeadKey { is_in_step_at(state, key) }
}

pub spec fn has_every_beat(state: State) -> Bool {
  every key: (Text, Text) {
    if state.interests.row(key) is some(interest) {
      state.beats.row((key.0, interest.beat_id)) is not none
    }
  }
}

// What's saved for a reporter, an interest and a year is what the figures now say about that
// interest's own beat. If nothing is saved, there's no lead, or the year is no longer news.
pub spec fn is_in_step_at(state: State, key: LeadKey) -> Bool {
  (reporter, id, year) = key
  interest = state.interests.row((reporter, id)) else return state.leads.row(key) is none
  beat = state.beats.row((reporter, interest.beat_id)) else return state.leads.row(key) is none
  match state.leads.row(key) {
    some(saved) => is_right(saved, interest, beat, state.releases, year)
    none => not is_newest(state.releases, interest.table_id, year)
      or not has_lead(interest, beat, state.releases, year)
  }
}

pub spec fn has_lead(interest: Interest, beat: Beat, releases: Releases, year: Int) -> Bool {
  opaque
  any sources: Sources, comparison: Comparison {
    sources.table_id == interest.table_id
      and sources.year == year
      and are_current(sources, releases, interest.watch, interest.terms)
      and is_supported(comparison, sources, releases, interest.watch, interest.terms, beat)
  }
}

pub spec fn is_newest(releases: Releases, table_id: Str, year: Int) -> Bool {
  releases.row((table_id, year)) is not none and every later: Int {
    if later > year { releases.row((table_id, later)) is none }
  }
}

pub proof fn new_server_is_in_step() { claim is_in_step(State {}) }

// The two halves of `is_in_step_at` agree on what a lead is.
pub proof fn one_verdict(
  finding: Finding,
  interest: Interest,
  beat: Beat,
  releases: Releases,
  year: Int,
) {
  require is_right(finding, interest, beat, releases, year)
  claim has_lead(interest, beat, releases, year) == (finding.verdict is :lead(_))
}

// Whether a finding for `year` could rest on the release for `changed`, or would if there were one.
pub spec fn can_rest_on(releases: Releases, interest: Interest, year: Int, changed: Int) -> Bool {
  Interest { table_id, terms, .. } = interest
  year == changed
    or (year > changed and releases.row((table_id, year)) is not none and match terms.years_back {
      some(years_back) => year == changed + years_back
      none => every between: Int {
        if changed < between < year { releases.row((table_id, between)) is none }
      }
    })
}

proof fn other_findings_stand(
  finding: Finding,
  interest: Interest,
  beat: Beat,
  year: Int,
  was: Releases,
  now: Releases,
  table_id: Str,
  changed: Int,
) {
  require now.differs_only_at(was, (table_id, changed))
  require interest.table_id != table_id or not can_rest_on(now, interest, year, changed)
  require is_right(finding, interest, beat, was, year)
  claim is_right(finding, interest, beat, now, year)
}

proof fn no_other_lead_appears(
  interest: Interest,
  beat: Beat,
  year: Int,
  was: Releases,
  now: Releases,
  table_id: Str,
  changed: Int,
) {
  require now.differs_only_at(was, (table_id, changed))
  require interest.table_id != table_id or not can_rest_on(now, interest, year, changed)
  claim if has_lead(interest, beat, now, year) { has_lead(interest, beat, was, year) }
}

// Changing one release can only put the leads that `is_affected` names out of step.
pub proof fn other_years_stay_in_step(
  was: State,
  now: State,
  key: LeadKey,
  table_id: Str,
  changed: Int,
) {
  require identical(now, State { ..was, releases: now.releases })
  require now.releases.differs_only_at(was.releases, (table_id, changed))
  require is_in_step_at(was, key)
  claim is_in_step_at(now, key) or is_affected(now, key, table_id, changed)

  if not is_affected(now, key, table_id, changed)
      and now.interests.row((key.0, key.1)) is some(interest)
      and now.beats.row((key.0, interest.beat_id)) is some(beat) {
    match now.leads.row(key) {
      some(saved) => other_findings_stand(
        saved, interest, beat, key.2, was.releases, now.releases, table_id, changed,
      )
      none =>
        no_other_lead_appears(interest, beat, key.2, was.releases, now.releases, table_id, changed)
    }
  }
}

// Whether a lead could rest on the changed release, or has become news by its retraction.
pub spec fn is_affected(state: State, key: LeadKey, table_id: Str, changed: Int) -> Bool {
  state.interests.row((key.0, key.1)) is some(interest)
    and interest.table_id == table_id
    and (can_rest_on(state.releases, interest, key.2, changed)
      or (key.2 < changed and is_newest(state.releases, table_id, key.2)))
}
