// Decides what a reporter has to be told when a lead is checked again.
import ./findings { Edition, Finding }

// `reversed` withdraws a lead whose difference now goes the other way, and offers that one instead.
pub type Kind = withdrawn | reversed | revised | reinstated

pub type Cause = release(Edition) | retraction(year: Int) | redrawn_beat | changed_interest

pub data Correction {
  at: Moment,
  kind: Kind,
  cause: Cause,
  interest_id: Text,
  was: Finding,
  now: Finding,
}

// Returns none if there's nothing to tell, as when a reissue only changed other areas.
pub fn kind_of(was: Finding, now: Finding) -> Kind? {
  claim (result == :withdrawn) == (was.verdict is :lead(_) and now.verdict is not :lead(_))
  claim (result == :reinstated) == (was.verdict is not :lead(_) and now.verdict is :lead(_))

  // A reporter who hears nothing can go on using the figures and years that they were given.
  claim if was.verdict is :lead(_) {
    (result is none)
      == (now.verdict == was.verdict and now.sources.earlier?.year == was.sources.earlier?.year)
  }

  // And one who hears "revised" still has a story that goes the same way.
  claim if result == :revised {
    was.verdict is :lead(before)
      and now.verdict is :lead(after)
      and before.direction == after.direction
  }

  match (was.verdict, now.verdict) {
    (:lead(before), :lead(after)) => {
      if before.direction != after.direction { return :reversed }
      is_same = before == after and was.sources.earlier?.year == now.sources.earlier?.year
      if is_same { none } else { :revised }
    }
    (:lead(_), _) => :withdrawn
    (_, :lead(_)) => :reinstated
    else => none
  }
}
