// Shows totals as JSON and in words. Floats appear only here, after everything has been decided.
import json { Json }
import ./fraction { Fraction }
import ./readings { Reading, Unknown }
import ./rounding { Rounded, round, round_root }
import ./significance { Comparison, Quantity }
import ./terms { Terms }
import ./totals { Total }

pub data TotalView is Json { sum: Int, squared_margin: i128, margin: F64 }

// For a rate, `value` is a percentage and `margin` is in points.
pub data QuantityView is Json { value: F64, margin: F64, estimate: TotalView, base: TotalView? }

pub data ComparisonView is Json {
  beat: QuantityView,
  reference: QuantityView,
  difference: F64,
  combined_margin: F64,
}

// Just one of these is set.
pub data ReadingView is Json { total: QuantityView? = none, unavailable: Text? = none }

fn total_view(total: Total) -> TotalView {
  margin = Fraction(total.squared_margin, 1).to_float().sqrt()
  TotalView { sum: total.value, squared_margin: total.squared_margin, margin }
}

fn quantity_view(quantity: Quantity) -> QuantityView {
  QuantityView {
    value: quantity.scaled_value().to_float(),
    margin: quantity.scaled_squared_margin().to_float().sqrt(),
    estimate: total_view(quantity.estimate),
    base: quantity.base.map(total_view),
  }
}

pub fn comparison_view(comparison: Comparison) -> ComparisonView {
  ComparisonView {
    beat: quantity_view(comparison.beat),
    reference: quantity_view(comparison.reference),
    difference: comparison.scaled_difference().to_float(),
    combined_margin: comparison.scaled_squared_margin().to_float().sqrt(),
  }
}

// How many times its combined margin the difference is, or none if there's no margin at all.
pub fn strength(comparison: Comparison) -> F64? {
  difference = comparison.difference()
  difference.times(difference)
    .over(comparison.squared_margin())
    .map(square => square.to_float().sqrt())
}

pub fn reading_view(reading: Reading) -> ReadingView {
  match reading {
    :known(quantity) => ReadingView { total: quantity_view(quantity) }
    :unknown(why) => ReadingView { unavailable: explain(why) }
  }
}

pub fn explain(why: Unknown) -> Text {
  match why {
    :zero_base => "the base is zero, so there is no rate"
    :missing(missing) => {
      more = if missing.count > missing.examples.size { ", …" } else { "" }
      areas = "{missing.count.with_noun("area", "areas")} ({missing.examples.join(", ")}{more})"
      "the {missing.column.name} or its margin is missing for {areas}"
    }
  }
}

// A comparison's numbers as they're printed, each to `places` or more.
pub data Printed {
  places: Size,
  beat: Rounded,
  reference: Rounded,
  difference: Rounded,
  combined_margin: Rounded,
  widened_margin: Rounded?,
}

// Rounds to two places, or to as many as it takes for a difference to look as it should beside its
// margin, and a real one beside each term. Some number of places always does, since each of those
// tests is of numbers that strictly differ, or says what it does with a tie.
pub fn printed(comparison: Comparison, terms: Terms) -> Printed {
  var shown = printed_to(comparison, terms, 2)
  if comparison.direction() is not none {
    while not (shown.is_beyond_margin()
        and shown.bears_out_confidence(comparison, terms)
        and shown.bears_out_size(comparison, terms)) {
      shown = printed_to(comparison, terms, shown.places + 1)
    }
  } else if comparison.squared_margin().exceeds(comparison.difference().squared()) {
    while not shown.is_within_margin() { shown = printed_to(comparison, terms, shown.places + 1) }
  }

  shown
}

fn printed_to(comparison: Comparison, terms: Terms, places: Size) -> Printed {
  squared_margin = comparison.scaled_squared_margin()
  Printed {
    places,
    beat: printed_value(comparison.beat, places),
    reference: printed_value(comparison.reference, places),
    difference: round(comparison.scaled_difference(), places),
    combined_margin: round_root(squared_margin, places),
    widened_margin: terms.widening()
      .map(factor => round_root(squared_margin.times(factor.squared()), places)),
  }
}

// A reporter may take the printed difference, or subtract the printed sides.
fn Printed.differences(self) -> [Fraction; 2] {
  [@difference.exact(), @beat.exact().minus(@reference.exact())]
}

fn Printed.is_beyond_margin(self) -> Bool {
  margin = @combined_margin.exact()
  @differences().all(difference => difference.squared().exceeds(margin.squared()))
}

fn Printed.is_within_margin(self) -> Bool {
  margin = @combined_margin.exact()
  not @differences().any(difference => difference.abs().exceeds(margin))
}

// A reporter may also take the widened margin as it's printed, or multiply it out. A difference
// that's just equal to it is printed as equal, and more places wouldn't settle the other ways.
fn Printed.bears_out_confidence(self, comparison: Comparison, terms: Terms) -> Bool {
  (some(factor), some(widened)) = (terms.widening(), @widened_margin) else return true
  excess =
    comparison.difference().squared().minus(comparison.squared_margin().times(factor.squared()))
  if excess.top.sign() == 0 { return true }

  is_beyond = excess.top.sign() > 0
  [widened.exact(), @combined_margin.exact().times(factor)].all(margin => {
    @differences().all(difference => difference.squared().exceeds(margin.squared()) == is_beyond)
  })
}

// A difference of just the least size has two places at most. So its sides differ by just that,
// once they're printed to the same number of places.
fn Printed.bears_out_size(self, comparison: Comparison, terms: Terms) -> Bool {
  if terms.at_least == 0 { return true }
  least = terms.least_size()
  is_too_small = comparison.is_smaller_than(least)
  @differences().all(difference => least.exceeds(difference.abs()) == is_too_small)
}

fn printed_value(quantity: Quantity, places: Size) -> Rounded {
  round(quantity.scaled_value(), places)
}

pub fn printed_margin(quantity: Quantity, places: Size) -> Rounded {
  round_root(quantity.scaled_squared_margin(), places)
}

// Says how a quantity and its margin were worked out.
pub fn describe(quantity: Quantity, places: Size) -> Text {
  estimate = quantity.estimate
  counted = "the estimate is {describe_total(estimate, places)}"
  base = quantity.base else return counted

  share = round(quantity.value(), places)
  formula = "100 × √({estimate.squared_margin} + {share}² × {base.squared_margin}) / {base.value}"
  rate = "{printed_value(quantity, places)}% ± {printed_margin(quantity, places)} ({formula})"
  "{counted} and the base is {describe_total(base, places)}, so the rate is {rate}"
}

fn describe_total(total: Total, places: Size) -> Text {
  margin = round_root(Fraction(total.squared_margin, 1), places)
  "{total.value} ± {margin} (√{total.squared_margin})"
}
