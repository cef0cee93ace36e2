// Shows totals as JSON and in words. Floats appear only here, after everything has been decided.
import json { Json }
import ./fraction { Fraction }
import ./readings { Reading, Unknown }
import ./significance { Quantity }
import ./totals { Total }

pub data TotalView is Json { sum: Int, squared_margin: i128, margin: F64 }

// For a rate, `value` is a percentage and `margin` is in points.
pub data QuantityView is Json { value: F64, margin: F64, estimate: TotalView, base: TotalView? }

// Just one of these is set.
pub data ReadingView is Json { total: QuantityView? = none, unavailable: Text? = none }

fn total_view(total: Total) -> TotalView {
  margin = Fraction(total.squared_margin, 1).to_float().sqrt()
  TotalView { sum: total.value, squared_margin: total.squared_margin, margin }
}

fn scale_of(quantity: Quantity) -> Fraction {
  Fraction(if quantity.base is none { 1 } else { 100 }, 1)
}

fn scaled_root(square: Fraction, scale: Fraction) -> F64 {
  square.times(scale).times(scale).to_float().sqrt()
}

fn quantity_view(quantity: Quantity) -> QuantityView {
  scale = scale_of(quantity)
  QuantityView {
    value: quantity.value().times(scale).to_float(),
    margin: scaled_root(quantity.squared_margin(), scale),
    estimate: total_view(quantity.estimate),
    base: quantity.base.map(total_view),
  }
}

pub fn reading_view(reading: Reading) -> ReadingView {
  match reading {
    :known(quantity) => ReadingView { total: quantity_view(quantity) }
    :unknown(why) => ReadingView { unavailable: explain(why) }
  }
}

fn explain(why: Unknown) -> Text {
  match why {
    :zero_base => "the base is zero, so there is no rate"
    :missing(missing) => {
      more = if missing.count > missing.examples.size { ", …" } else { "" }
      areas = "{missing.count.with_noun("area", "areas")} ({missing.examples.join(", ")}{more})"
      "the {missing.column.name} or its margin is missing for {areas}"
    }
  }
}
