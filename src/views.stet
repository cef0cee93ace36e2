// Shows totals and comparisons as JSON. Their floats are for show, and never decide whether there's
// a lead. An inbox is ranked by one of them, `strength`.
import json { Json }
import ./fraction { Fraction }
import ./readings { Reading, Unknown }
import ./significance { Comparison, Quantity }
import ./totals { Total }

pub data TotalView is Json { sum: Int, squared_margin: i128, margin: F64 }

// For a rate, `value` is a percentage and `margin` is in points.
pub data QuantityView is Json { value: F64, margin: F64, estimate: TotalView, base: TotalView? }

pub data ComparisonView is Json {
  beat: QuantityView,
  reference: QuantityView,
  difference: F64,
  combined_margin: F64,
}

// Just one of these is set.
pub data ReadingView is Json { total: QuantityView? = none, unavailable: Text? = none }

fn total_view(total: Total) -> TotalView {
  margin = Fraction(total.squared_margin, 1).to_float().sqrt()
  TotalView { sum: total.value, squared_margin: total.squared_margin, margin }
}

fn quantity_view(quantity: Quantity) -> QuantityView {
  QuantityView {
    value: quantity.scaled_value().to_float(),
    margin: quantity.scaled_squared_margin().to_float().sqrt(),
    estimate: total_view(quantity.estimate),
    base: quantity.base.map(total_view),
  }
}

pub fn comparison_view(comparison: Comparison) -> ComparisonView {
  ComparisonView {
    beat: quantity_view(comparison.beat),
    reference: quantity_view(comparison.reference),
    difference: comparison.scaled_difference().to_float(),
    combined_margin: comparison.scaled_squared_margin().to_float().sqrt(),
  }
}

// How many times its combined margin the difference is, or none if there's no margin at all.
pub fn strength(comparison: Comparison) -> F64? {
  difference = comparison.difference()
  difference.times(difference)
    .over(comparison.squared_margin())
    .map(square => square.to_float().sqrt())
}

pub fn reading_view(reading: Reading) -> ReadingView {
  match reading {
    :known(quantity) => ReadingView { total: quantity_view(quantity) }
    :unknown(why) => ReadingView { unavailable: explain(why) }
  }
}

pub fn explain(why: Unknown) -> Text {
  match why {
    :zero_base => "the base is zero, so there is no rate"
    :missing(missing) => {
      more = if missing.count > missing.examples.size { ", …" } else { "" }
      areas = "{missing.count.with_noun("area", "areas")} ({missing.examples.join(", ")}{more})"
      "the {missing.column.name} or its margin is missing for {areas}"
    }
  }
}
