// Picks the areas of a beat where a reporter should start on a lead. They're worked out for each
// reply and never saved, so they can't go out of date or call for a correction.
import ./figures { AreaId }
import ./findings { Finding, assess, earlier_release }
import ./fraction { Fraction }
import ./state { Beat, State }
import ./verdicts { Evidence }

const max_starts = 3

pub data Start { area: AreaId, evidence: Evidence }

// Returns none unless the beat's finding is a lead.
pub fn pick(state: State, beat: Beat, finding: Finding) -> List<Start>? {
  Finding { watch, terms, sources, verdict, .. } = finding
  :lead(lead) = verdict else return none
  if beat.areas.size == 1 { return [] }

  release =
    state.releases.get((sources.table_id, sources.year)) else panic("a lead has its release")
  earlier = earlier_release(state, sources)

  // Each area is judged as a beat of its own would be. A real change in the whole beat doesn't make
  // one area's real, and a reporter is never offered noise, or less than their terms ask for.
  largest(beat.areas.keys().filter_map(area => {
    :lead(evidence) = assess(watch, terms, Set.of([area]), release.value, earlier) else return none
    if evidence.direction == lead.direction { Start { area, evidence } } else { none }
  }))
}

// The sort is stable, so a tie goes to the area that's listed first.
fn largest(take starts: List<Start>) -> List<Start> {
  starts.sort_with((a, b) => a.size().exceeds(b.size()))
  starts.truncate(max_starts)
  starts
}

fn Start.size(self) -> Fraction { @evidence.comparison.difference().abs() }
