// A release's citywide rate. It comes from the city's own published figures if the editor posts
// them, and otherwise from adding up all of the year's areas.
import big { Integer }
import json { Json }
import ./figures { AreaRow, Areas, Count, Rows, check_base }
import ./readings { Reading, reading_of }
import ./refusals { invalid }
import ./significance { Quantity }
import ./state { Release }
import ./totals { Total }

// The city's own figures, which usually have a narrower margin than the sum of its areas.
// `confirmed` says that they're right, however far they are from that sum. It's never saved or
// shown, so that a slip in an edited copy is still caught.
pub data Citywide {
  estimate: Count,
  margin: Count,
  base: Count,
  base_margin: Count,
  confirmed: Bool? = none,
}

pub Citywide is Json { null_is_none = false }

// Refuses a posting whose citywide figures look mistyped or forgotten. `use_rows` is its
// `use_rows_for_citywide`, and `previous` is the release that it would replace.
pub fn check(sent: Citywide?, use_rows: Bool, posted: [AreaRow], previous: Frozen<Release>?) {
  if sent is some(own) {
    if use_rows {
      fail invalid("use_rows_for_citywide", "can't be true beside citywide")
    }

    own.check_against(posted)
  } else if not use_rows and previous is some(saved) and has_own_figures(saved.value) {
    fail invalid(
      "citywide",
      "is needed, since this release has the city's own figures. To use the rows' sums instead, send \"use_rows_for_citywide\": true",
    )
  }
}

fn Citywide.check_against(self, posted: [AreaRow]) {
  if @confirmed != true {
    check_sum(@estimate, posted.map(row => row.figures.value.estimate), "citywide.estimate")
    check_sum(@base, posted.map(row => row.figures.value.base), "citywide.base")
  }

  check_base(@estimate, @base, "citywide")
}

// Catches a dropped or an extra digit in a citywide figure. `parts` has what each row gives for it.
fn check_sum(figure: Count, parts: [Count?], field: Str) {
  claim succeeds == is_near_sum(figure, parts)

  if parts.all(part => part is none) { return }
  sum = parts.sum(part => Int(part else 0))
  if 2 * figure < sum or figure > 2 * sum {
    fail invalid(
      field,
      "is {figure}, which is under half or over twice the rows' sum of {sum}. If it's right, set confirmed to true",
    )
  }
}

pub fn rate_for(sent: Citywide?, rows: Rows, areas: Areas) -> Reading {
  match sent {
    some(own) => own.rate()
    none => reading_of(rows, areas, :rate)
  }
}

pub fn Citywide.rate(self) -> Reading {
  claim (result is :known(_)) == (@base > 0)
  claim if result is :known(rate) {
    rate.estimate.value == @estimate
      and rate.estimate.squared_margin == @margin * @margin
      and rate.base is some(total)
      and total.value == @base
      and total.squared_margin == @base_margin * @base_margin
  }

  if @base == 0 { return :unknown(:zero_base) }
  :known(Quantity { estimate: as_total(@estimate, @margin), base: as_total(@base, @base_margin) })
}

fn as_total(value: Count, margin: Count) -> Total {
  Total { value, squared_margin: i128(margin) * margin }
}

// The city's own figures as they were posted, so that an editor can send them again with a reissue.
// A saved release keeps only the rate that was made from them, so they have to be recovered from
// that. A rate has its margins squared, and nothing at all if its base was zero.
pub fn own_figures(release: Release) -> Citywide? {
  if not has_own_figures(release) { return none }
  :known(rate) = release.citywide_rate else return none
  (estimate, base) = (rate.estimate, try rate.base)
  Citywide {
    estimate: estimate.value,
    margin: posted_margin(estimate),
    base: base.value,
    base_margin: posted_margin(base),
  }
}

// Undoes the squaring in `as_total`, so the root is a whole number.
fn posted_margin(total: Total) -> Count {
  root = Integer.from_i128(total.squared_margin).magnitude.sqrt()
  Int(root.to_u64() else panic("it's the square of one posted margin"))
}

// A release doesn't record where its rate came from. So it has the city's own figures if they, with
// their margins, aren't just what its rows add up to. Posted ones are never missing.
fn has_own_figures(release: Release) -> Bool {
  release.citywide_rate is not :unknown(:missing(_))
    and release.citywide_rate != reading_of(release.rows, Set.of(release.rows.keys()), :rate)
}

// Whether a figure is from half to twice the sum of the parts that are given, or none is.
pub spec fn is_near_sum(figure: Int, parts: [Count?]) -> Bool {
  sum = parts.sum(part => part else 0)
  (sum <= 2 * figure and figure <= 2 * sum) or every part in parts { part is none }
}
