// The rules that `State.rules` checks after every change, given the data `before` and `after` it.
// The routes never break one, so a change that does has a bug, and gets 500.
import time
import server/saved_state { Tx }
import server/store { Indexes, Place, SavedKey, Table }
import ./corrections { kind_of }
import ./findings { current_sources }
import ./state { State, editor_role, first_census }

pub fn guard_census_tables(before: State, after: State, edit tx: Tx) {
  tx.guard_rule(
    "only an editor changes the census tables",
    tx.role >= editor_role or not changes_census_tables(before, after),
  )

  tx.guard_rule("a year's issue number is never used twice", issues_go_on(before, after))
  tx.guard_rule(
    "a new release's year is from the first census to this one",
    new_years_are_real(before, after, tx.now),
  )
}

fn changes_census_tables(before: State, after: State) -> Bool {
  has_changed(after.tables, before.tables)
    or has_changed(after.releases, before.releases)
    or has_changed(after.retracted, before.retracted)
}

// New figures get a number above all that the year has had, and no number is forgotten.
fn issues_go_on(before: State, after: State) -> Bool {
  after.releases.all_changes(before.releases, (key, _, new) => match new {
    some(release) => release.issue > before.last_issue(key)
    none => after.last_issue(key) >= before.last_issue(key)
  })
    and after.retracted.all_changes(
      before.retracted,
      (key, _, _) => after.last_issue(key) >= before.last_issue(key),
    )
}

// An earlier build may have saved any year, and its release can still be reissued or retracted.
fn new_years_are_real(before: State, after: State, now: Moment) -> Bool {
  after.releases.all_changes(before.releases, ((_, year), old_release, _) => {
    old_release is not none or first_census <= year <= time.date(now).year
  })
}

pub fn guard_desks(before: State, after: State, edit tx: Tx) {
  tx.guard_rule(
    "reporters change only their own beats and interests",
    keeps_to_own_desk(before, after, tx.user_id),
  )

  tx.guard_rule(
    "only a release changes someone else's inbox",
    has_changed(after.releases, before.releases) or keeps_to_own_inbox(before, after, tx.user_id),
  )
}

fn keeps_to_own_desk(before: State, after: State, member: Str) -> Bool {
  after.beats.all_changes(before.beats, ((owner, _), _, _) => owner == member)
    and after.interests.all_changes(before.interests, ((owner, _), _, _) => owner == member)
}

fn keeps_to_own_inbox(before: State, after: State, member: Str) -> Bool {
  after.leads.all_changes(before.leads, ((owner, _, _), _, _) => owner == member)
    and after.corrections.all_changes(before.corrections, ((owner, _), _, _) => owner == member)
}

pub fn guard_leads(before: State, after: State, edit tx: Tx) {
  all_checked = after.releases.all_changes(
    before.releases,
    ((table_id, year), _, _) => leads_are_current(after, table_id, year),
  )
  tx.guard_rule("no lead rests on figures that have been replaced", all_checked)

  tx.guard_rule(
    "a lead changes only with a correction, and goes only with its interest",
    reporters_are_told(before, after),
  )

  tx.guard_rule(
    "a correction stays as it is until its reporter dismisses it",
    corrections_stay(before, after, tx.user_id),
  )
}

// Whether the leads that could rest on this release all cite the issues that are now current. Those
// are its own, the next one's, and any that look back just that far.
fn leads_are_current(state: State, table_id: Str, year: Int) -> Bool {
  next = state.years(table_id).first_where(other => other > year) else year
  var leads =
    state.leads.all_by(it => it.release).from((table_id, year)).through((table_id, next)).values()
  for row in state.interests.all_with_key(it => it.census_table, table_id) {
    years_back = row.value().terms.years_back else continue
    (reporter, id) = row.key()
    if state.leads.get((reporter, id, year + years_back)) is some(lead) { leads.push(lead) }
  }

  leads.all(
    lead => lead.sources
      == current_sources(state, table_id, lead.sources.year, lead.watch, lead.terms)
  )
}

fn reporters_are_told(before: State, after: State) -> Bool {
  after.leads.all_changes(before.leads, (key, old_lead, new_lead) => match (old_lead, new_lead) {
    (some(was), some(now)) => kind_of(was, now) is none
      or after.corrections.count_by(it => it.lead, key)
        > before.corrections.count_by(it => it.lead, key)
    (some(_), none) => not after.interests.has((key.0, key.1))
    (none, _) => true
  })
}

fn corrections_stay(before: State, after: State, member: Str) -> Bool {
  after.corrections.all_changes(before.corrections, ((owner, _), old_row, new_row) => {
    old_row is none or (new_row is none and owner == member)
  })
}

// Whether this change added, edited or removed any of a table's rows. The store can only ask about
// every changed row, so this asks what no row can pass.
pub fn has_changed<K: SavedKey, V: Equal + Copy + Owned, In: Place<V>, By: Indexes<K, V>>(
  table: Table<K, V, In, By>,
  before: Table<K, V, In, By>,
) -> Bool {
  not table.all_changes(before, (_, _, _) => false)
}
