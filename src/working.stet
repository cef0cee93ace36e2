// Shows totals as JSON and in words. Floats appear only here, after everything has been decided.
import json { Json }
import ./fraction { Fraction }
import ./readings { Reading, Unknown }
import ./significance { Comparison, Quantity }
import ./totals { Total }

pub data TotalView is Json { sum: Int, squared_margin: i128, margin: F64 }

// For a rate, `value` is a percentage and `margin` is in points.
pub data QuantityView is Json { value: F64, margin: F64, estimate: TotalView, base: TotalView? }

pub data ComparisonView is Json {
  beat: QuantityView,
  reference: QuantityView,
  difference: F64,
  combined_margin: F64,
}

// Just one of these is set.
pub data ReadingView is Json { total: QuantityView? = none, unavailable: Text? = none }

fn total_view(total: Total) -> TotalView {
  margin = Fraction(total.squared_margin, 1).to_float().sqrt()
  TotalView { sum: total.value, squared_margin: total.squared_margin, margin }
}

fn scale_of(quantity: Quantity) -> Fraction {
  Fraction(if quantity.base is none { 1 } else { 100 }, 1)
}

fn scaled_root(square: Fraction, scale: Fraction) -> F64 {
  square.times(scale).times(scale).to_float().sqrt()
}

fn quantity_view(quantity: Quantity) -> QuantityView {
  scale = scale_of(quantity)
  QuantityView {
    value: quantity.value().times(scale).to_float(),
    margin: scaled_root(quantity.squared_margin(), scale),
    estimate: total_view(quantity.estimate),
    base: quantity.base.map(total_view),
  }
}

pub fn comparison_view(comparison: Comparison) -> ComparisonView {
  scale = scale_of(comparison.beat)
  ComparisonView {
    beat: quantity_view(comparison.beat),
    reference: quantity_view(comparison.reference),
    difference: comparison.difference().times(scale).to_float(),
    combined_margin: scaled_root(comparison.squared_margin(), scale),
  }
}

// How many times its combined margin the difference is, or none if there's no margin at all.
pub fn strength(comparison: Comparison) -> F64? {
  difference = comparison.difference()
  difference.times(difference)
    .over(comparison.squared_margin())
    .map(square => square.to_float().sqrt())
}

pub fn reading_view(reading: Reading) -> ReadingView {
  match reading {
    :known(quantity) => ReadingView { total: quantity_view(quantity) }
    :unknown(why) => ReadingView { unavailable: explain(why) }
  }
}

pub fn explain(why: Unknown) -> Text {
  match why {
    :zero_base => "the base is zero, so there is no rate"
    :missing(missing) => {
      more = if missing.count > missing.examples.size { ", …" } else { "" }
      areas = "{missing.count.with_noun("area", "areas")} ({missing.examples.join(", ")}{more})"
      "the {missing.column.name} or its margin is missing for {areas}"
    }
  }
}

// Says how a quantity and its margin were worked out.
pub fn describe(quantity: QuantityView) -> Text {
  estimate = quantity.estimate
  counted = "the estimate is {describe_total(estimate)}"
  base = quantity.base else return counted

  share = rounded(quantity.value / 100.0)
  formula = "100 × √({estimate.squared_margin} + {share}² × {base.squared_margin}) / {base.sum}"
  rate = "{rounded(quantity.value)}% ± {rounded(quantity.margin)} ({formula})"
  "{counted} and the base is {describe_total(base)}, so the rate is {rate}"
}

fn describe_total(total: TotalView) -> Text {
  "{total.sum} ± {rounded(total.margin)} (√{total.squared_margin})"
}

// Rounds to two places, or to as many as it takes to show three digits of a small number.
pub fn rounded(number: F64) -> Text {
  var places = 2, shifted = number.abs()
  while 0.0 < shifted < 1.0 {
    places += 1
    shifted *= 10.0
  }

  var text = number.to_fixed(places)
  while text.ends_with("0") { _ = text.pop() }
  text.trim_suffix(".")
}
