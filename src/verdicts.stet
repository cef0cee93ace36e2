// Decides whether two readings make a lead for what a reporter watches.
import json
import server/store
import ./readings { Measure, Reading, Unknown }
import ./significance {
  Comparison, Direction, gap, is_at_least, is_beyond_margin, is_beyond_margin_times,
}
import ./terms { Terms }

pub type Against = earlier_year | city

// A `direction` of none takes a difference either way.
pub table Watch | measure: Measure | against: Against | direction: Direction? {
  count_rising  | :count           | :earlier_year    | :higher
  count_falling | :count           | :earlier_year    | :lower
  count_change  | :count           | :earlier_year    | none
  rate_rising   | :rate            | :earlier_year    | :higher
  rate_falling  | :rate            | :earlier_year    | :lower
  rate_change   | :rate            | :earlier_year    | none
  above_city    | :rate            | :city            | :higher
  below_city    | :rate            | :city            | :lower
  city_gap      | :rate            | :city            | none
}

pub Watch is json.Json

// Each watch measures and compares what its name says.
claim every watch: Watch {
  (watch.measure is :count) == (watch is :count_rising | :count_falling | :count_change)
    and (watch.against is :city) == (watch is :above_city | :below_city | :city_gap)
}

// Every lead holds one of these, and only `judge` can make one. The `where` also tests one that's
// read back from the disk.
pub type Evidence { pub readonly comparison: Comparison, pub readonly direction: Direction }
  where comparison.direction() == direction

pub Evidence is store.Row

pub type Verdict =
  | lead(Evidence)
  | within_margin(Comparison)
  | other_direction(Comparison)
  | below_confidence(Comparison)
  | too_small(Comparison)
  | no_beat_total(Unknown)
  | no_reference_total(Unknown)
  | no_earlier_release
  | no_release

pub fn judge(watch: Watch, terms: Terms, beat: Reading, reference: Reading) -> Verdict {
  claim (result is :lead(_))
    == (beat is :known(ours)
      and reference is :known(theirs)
      and is_wanted(watch, terms, Comparison { beat: ours, reference: theirs }))

  claim if result is :lead(evidence) {
    beat == :known(evidence.comparison.beat) and reference == :known(evidence.comparison.reference)
  }

  claim if result is :lead(evidence) {
    (evidence.direction is :higher) == (gap(evidence.comparison) > 0)
  }

  // No terms get me a difference that could be noise.
  claim if result is :lead(evidence) { is_beyond_margin(evidence.comparison) }

  // A term is only blamed for what would otherwise be a lead, and confidence comes first.
  claim if result is :below_confidence(compared) {
    is_wanted(watch, Terms {}, compared) and not meets(Terms { ..terms, at_least: 0 }, compared)
  }

  claim if result is :too_small(compared) {
    is_wanted(watch, Terms { ..terms, at_least: 0 }, compared)
  }

  comparison = match (beat, reference) {
    (:unknown(why), _) => return :no_beat_total(why)
    (_, :unknown(why)) => return :no_reference_total(why)
    (:known(ours), :known(theirs)) => Comparison { beat: ours, reference: theirs }
  }

  direction = comparison.direction() else return :within_margin(comparison)
  if watch.direction is some(wanted) and wanted != direction { return :other_direction(comparison) }
  if terms.widening() is some(factor) and not comparison.exceeds_margin_times(factor) {
    return :below_confidence(comparison)
  }

  if comparison.is_smaller_than(terms.least_size()) { return :too_small(comparison) }
  :lead(Evidence { comparison, direction })
}

pub spec fn is_wanted(watch: Watch, terms: Terms, comparison: Comparison) -> Bool {
  is_beyond_margin(comparison) and meets(terms, comparison) and match watch {
    :count_rising | :rate_rising | :above_city => gap(comparison) > 0
    :count_falling | :rate_falling | :below_city => gap(comparison) < 0
    :count_change | :rate_change | :city_gap => true
  }
}

spec fn meets(terms: Terms, comparison: Comparison) -> Bool {
  (terms.confidence != 95 or is_beyond_margin_times(comparison, 1_960, 1_645))
    and (terms.confidence != 99 or is_beyond_margin_times(comparison, 2_576, 1_645))
    and is_at_least(comparison, terms.at_least.units, 100)
}
