// The limits on how many rows may be stored. `State.rules` checks them after every change. None
// counts a colleague's rows, since that would tell a reporter how many the others have.
import server/saved_state { Tx }
import ./rules { has_changed }
import ./state { State }

// The store takes only a literal as a rule's message, so a number can't be put into one. Each limit
// is read out of its message instead, when the program is built.
data Limit { most: Int, message: Literal }

fn Limit.new(message: Literal) -> Limit {
  [most] = message.words().filter_map(word => word.to_int()).list()
    else panic("a limit's message has just one number, with no commas")
  Limit { most, message }
}

const all_tables = Limit("There may be at most 1000 tables.")
const table_releases = Limit("A table may have at most 50 releases.")
const own_beats = Limit("You may have at most 100 beats.")
const own_interests = Limit("You may have at most 500 interests.")

// A release has to reach every inbox, however full, so these only stop a reporter's own edits.
const corrections_by_redrawing =
  Limit("Redrawing may leave at most 10000 corrections waiting. Dismiss some first.")

const corrections_by_new_terms =
  Limit("Changing an interest may leave at most 10000 corrections waiting. Dismiss some first.")

// These bound the work of redrawing a beat, and what each reporter adds to that of a reissue.
const beat_interests = Limit("A beat may have at most 50 interests.")
const table_interests = Limit("You may have at most 100 interests in one table.")

// Refuses the change with 409 unless `holds` is true of the limit's number.
fn Limit.guard(self, edit tx: Tx, holds: fn(Int) -> Bool) {
  tx.guard_rule(@message, holds(@most), message: @message)
}

pub fn guard(before: State, after: State, edit tx: Tx) {
  State { tables, releases, beats, interests, corrections, .. } = after
  reporter = copy tx.user_id

  all_tables.guard(edit tx, most => tables.size() <= most)
  table_releases.guard(edit tx, most => {
    releases.all_changes(before.releases, ((id, _), _, _) => releases.count_under(id) <= most)
  })

  own_beats.guard(edit tx, most => beats.count_under(reporter) <= most)
  own_interests.guard(edit tx, most => interests.count_under(reporter) <= most)

  waiting = corrections.count_under(reporter)
  were_waiting = before.corrections.count_under(reporter)
  corrections_by_redrawing.guard(edit tx, most => {
    waiting <= max(most, were_waiting) or not has_changed(beats, before.beats)
  })

  corrections_by_new_terms.guard(edit tx, most => {
    waiting <= max(most, were_waiting) or not has_changed(interests, before.interests)
  })

  beat_interests.guard(
    edit tx,
    most => interests.all_new_values(
      before.interests,
      interest => interest.beat_id,
      id => interests.count_by(it => it.beat, (reporter, id)) <= most,
    ),
  )

  table_interests.guard(
    edit tx,
    most => interests.all_new_values(
      before.interests,
      interest => interest.table_id,
      id => interests.count_by(it => it.own_table, (reporter, id)) <= most,
    ),
  )
}
