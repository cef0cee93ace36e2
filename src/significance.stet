// Tests whether a difference is larger than its combined margin.
import ./fraction { Fraction }
import ./totals { Total }

// A count, or if it has a base, the rate `estimate / base`.
pub data Quantity { estimate: Total, base: Total? = none } where base?.value != some(0)

// `reference` is the same beat in an earlier year, or the whole city.
pub data Comparison { beat: Quantity, reference: Quantity }

pub type Direction = higher | lower

// A count is its own rate over a base of exactly 1.
fn Quantity.divisor(self) -> Total { @base else Total { value: 1, squared_margin: 0 } }

pub fn Quantity.value(self) -> Fraction { Fraction(@estimate.value, @divisor().value) }

// What a value is multiplied by for a reporter, who thinks of a rate as a percentage.
fn Quantity.scale(self) -> Fraction {
  Fraction(if @base is none { 1 } else { 100 }, 1)
}

// A rate's margin is sqrt(estimate's margin^2 + (rate * base's margin)^2) / base.
pub fn Quantity.squared_margin(self) -> Fraction {
  claim result.top.value() == spread(self) and result.bottom.value() == fourth_power(base_of(self))

  base = @divisor()
  rate = @value()
  from_base = rate.times(rate).times(Fraction(base.squared_margin, 1))
  Fraction(@estimate.squared_margin, 1)
    .plus(from_base)
    .times(Fraction(1, i128(base.value) * base.value))
}

pub fn Comparison.difference(self) -> Fraction {
  claim result.top.value() == gap(self)
  claim result.bottom.value() == base_of(@beat) * base_of(@reference)

  @beat.value().minus(@reference.value())
}

pub fn Comparison.squared_margin(self) -> Fraction {
  claim result.top.value() == combined_spread(self)
  claim result.bottom.value() == fourth_power(base_of(@beat)) * fourth_power(base_of(@reference))

  @beat.squared_margin().plus(@reference.squared_margin())
}

// These four are in a reporter's units, which for a rate are percent and points.
pub fn Quantity.scaled_value(self) -> Fraction { @value().times(@scale()) }

pub fn Quantity.scaled_squared_margin(self) -> Fraction { @scale_square(@squared_margin()) }

pub fn Comparison.scaled_difference(self) -> Fraction { @difference().times(@beat.scale()) }

pub fn Comparison.scaled_squared_margin(self) -> Fraction { @beat.scale_square(@squared_margin()) }

fn Quantity.scale_square(self, square: Fraction) -> Fraction { square.times(@scale().squared()) }

// Returns which way the beat differs, or none if the difference is no larger than its margin.
// Squares are compared, so no root is ever rounded.
pub fn Comparison.direction(self) -> Direction? {
  claim (result is not none) == is_beyond_margin(self)
  claim if result == :higher { gap(self) > 0 }
  claim if result == :lower { gap(self) < 0 }

  // For two counts, that's the rule as SPEC.md words it.
  claim if @beat.base is none and @reference.base is none {
    change = @beat.estimate.value - @reference.estimate.value
    (result is not none)
      == (change * change > @beat.estimate.squared_margin + @reference.estimate.squared_margin)
  }

  proof cancel_bases(gap(self), combined_spread(self), base_of(@beat), base_of(@reference))
  difference = @difference()
  if not difference.times(difference).exceeds(@squared_margin()) { return none }
  if difference.top.negative { :lower } else { :higher }
}

// Whether the difference is larger than its combined margin multiplied by `factor`.
pub fn Comparison.exceeds_margin_times(self, factor: Fraction) -> Bool {
  claim result == is_beyond_margin_times(self, factor.top.value(), factor.bottom.value())

  spec top = factor.top.value()
  proof cancel_bases(
    gap(self) * factor.bottom.value(),
    combined_spread(self) * (top * top),
    base_of(@beat),
    base_of(@reference),
  )
  @difference().squared().exceeds(@squared_margin().times(factor.squared()))
}

// Whether the difference is under `size` in either direction. For rates, that's in points.
pub fn Comparison.is_smaller_than(self, size: Fraction) -> Bool {
  claim result == not is_at_least(self, size.top.value(), size.bottom.value())

  size.exceeds(@difference().abs().times(@beat.scale()))
}

// With rates x/b and y/c, this is (x/b - y/c)^2 > spread(x/b) / b^4 + spread(y/c) / c^4, with both
// sides multiplied by b^4 * c^4.
pub spec fn is_beyond_margin(comparison: Comparison) -> Bool {
  scaled = gap(comparison) * base_of(comparison.beat) * base_of(comparison.reference)
  scaled * scaled > combined_spread(comparison)
}

// The same, for the margin multiplied by `top / bottom`.
pub spec fn is_beyond_margin_times(comparison: Comparison, top: Int, bottom: Int) -> Bool {
  scaled = gap(comparison) * base_of(comparison.beat) * base_of(comparison.reference)
  scaled * scaled * (bottom * bottom) > combined_spread(comparison) * (top * top)
}

// Whether the difference is `top / bottom` or more, as a count or in percentage points.
pub spec fn is_at_least(comparison: Comparison, top: Int, bottom: Int) -> Bool {
  size = max(gap(comparison), -gap(comparison)) * if comparison.beat.base is none { 1 } else { 100 }
  size * bottom >= top * (base_of(comparison.beat) * base_of(comparison.reference))
}

// The difference, multiplied by both bases.
pub spec fn gap(comparison: Comparison) -> Int {
  Comparison { beat, reference } = comparison
  beat.estimate.value * base_of(reference) - reference.estimate.value * base_of(beat)
}

spec fn combined_spread(comparison: Comparison) -> Int {
  Comparison { beat, reference } = comparison
  spread(beat) * fourth_power(base_of(reference)) + spread(reference) * fourth_power(base_of(beat))
}

spec fn fourth_power(n: Int) -> Int { n * n * n * n }

spec fn base_of(quantity: Quantity) -> Int {
  if quantity.base is some(base) { base.value } else { 1 }
}

// The squared margin, multiplied by the fourth power of the base.
spec fn spread(quantity: Quantity) -> Int {
  Quantity { estimate, base } = quantity
  match base {
    none => estimate.squared_margin
    some(total) => estimate.squared_margin * total.value * total.value
      + total.squared_margin * estimate.value * estimate.value
  }
}

proof fn cancel_bases(top: Int, limit: Int, b: Int, c: Int) {
  require b > 0 and c > 0
  claim (top * top * (fourth_power(b) * fourth_power(c)) > limit * ((b * c) * (b * c)))
    == ((top * b * c) * (top * b * c) > limit)

  cancel((top * b * c) * (top * b * c), limit, (b * c) * (b * c))
}

proof fn cancel(left: Int, right: Int, factor: Int) {
  require factor > 0
  claim (left * factor > right * factor) == (left > right)
}
