// Picks the areas of a beat where a reporter should start on a lead. They're worked out for each
// reply and never saved, so they can't go out of date or call for a correction.
import ./figures { AreaId, Areas, Rows }
import ./findings { Finding, Releases, assess, earlier_release }
import ./fraction { Fraction }
import ./readings { is_as_posted, is_quantity }
import ./significance { Comparison, Quantity, gap, is_beyond_margin }
import ./state { Beat }
import ./verdicts { Evidence, is_wanted }

const max_starts = 3

pub data Start { area: AreaId, evidence: Evidence }

// Returns none unless the beat's finding is a lead.
pub fn pick(releases: Releases, beat: Beat, finding: Finding) -> List<Start>? {
  claim (result is not none) == (finding.verdict is :lead(_))
  claim if result is some(starts) {
    starts.size <= if beat.areas.size == 1 { 0 } else { 3 }
  }

  claim if result is some(starts) {
    every start in starts {
      beat.areas.has(start.area)
        and bears_out(releases, finding, start.area, start.evidence.comparison)
    }
  }

  // I'm never sent to an area on the strength of what could be noise.
  claim if result is some(starts) {
    every start in starts { is_beyond_margin(start.evidence.comparison) }
  }

  // A list is only short because there's nothing more to offer.
  claim if result is some(starts) and starts.size < 3 and beat.areas.size > 1 {
    every area in beat.areas.keys() {
      every comparison: Comparison {
        if bears_out(releases, finding, area, comparison) {
          any start in starts { start.area == area }
        }
      }
    }
  }

  if finding.verdict is not :lead(_) { return none }
  if beat.areas.size == 1 { return [] }
  largest(beat.areas.keys().filter_map(area => start_at(releases, finding, area)))
}

// Judges an area as a beat of its own would be. A real change in the whole beat doesn't make one
// area's real, and a reporter is never offered noise, or less than their terms ask for.
fn start_at(releases: Releases, finding: Finding, area: AreaId) -> Start? {
  claim if result is some(start) {
    start.area == area and bears_out(releases, finding, area, start.evidence.comparison)
  }

  claim every comparison: Comparison {
    if bears_out(releases, finding, area, comparison) { result?.evidence.comparison == comparison }
  }

  Finding { watch, terms, sources, verdict, .. } = finding
  :lead(lead) = verdict else return none
  release = releases.get((sources.table_id, sources.year)) else panic("a lead has its release")
  earlier = earlier_release(releases, sources)
  alone: Areas = Set.of([area])
  prove every quantity: Quantity, rows: Rows {
    is_quantity(quantity, rows, alone, watch.measure)
      == is_as_posted(quantity, rows, area, watch.measure)
  } by {
    readings.one_area_is_as_posted(quantity, rows, alone, area, watch.measure)
  }

  :lead(evidence) = assess(watch, terms, alone, release.value, earlier) else return none
  if evidence.direction == lead.direction { Start { area, evidence } } else { none }
}

// The sort is stable, so a tie goes to the area that's listed first.
fn largest(take starts: List<Start>) -> List<Start> {
  claim result.size == min((old starts).size, 3)
  claim every start in result {
    any each in old starts { identical(each, start) }
  }

  claim if result.size < 3 {
    every each in old starts {
      any start in result { identical(each, start) }
    }
  }

  starts.sort_with((a, b) => a.size().exceeds(b.size()))
  starts.truncate(max_starts)
  starts
}

fn Start.size(self) -> Fraction { @evidence.comparison.difference().abs() }

// Whether this is the area's own comparison in the releases that the lead cites, and it goes the
// lead's way, and would be a lead by itself.
pub spec fn bears_out(
  releases: Releases,
  finding: Finding,
  area: AreaId,
  comparison: Comparison,
) -> Bool {
  opaque
  Finding { watch, terms, sources, verdict, .. } = finding
  verdict is :lead(lead)
    and (gap(comparison) > 0) == (gap(lead.comparison) > 0)
    and is_wanted(watch, terms, comparison)
    and releases.row((sources.table_id, sources.year)) is some(release)
    and is_as_posted(comparison.beat, release.rows, area, watch.measure)
    and match watch.against {
      :city => release.citywide_rate == :known(comparison.reference)
      :earlier_year => sources.earlier is some(edition)
        and releases.row((sources.table_id, edition.year)) is some(before)
        and is_as_posted(comparison.reference, before.rows, area, watch.measure)
    }
}
