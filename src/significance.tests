import ./totals { Sum, SumOfSquares }

fn total(value: Sum, margin: Sum) -> Total {
  Total { value, squared_margin: i128(margin) * margin }
}

fn count(value: Sum, margin: Sum) -> Quantity { Quantity { estimate: total(value, margin) } }

fn rate(estimate: Total, base: Total) -> Quantity { Quantity { estimate, base } }

fn direction(beat: Quantity, reference: Quantity) -> Direction? {
  Comparison { beat, reference }.direction()
}

test "a difference that equals its margin is held back, and one more is a lead" {
  expect direction(count(150, 30), count(100, 40)) is none
  expect direction(count(50, 30), count(100, 40)) is none
  expect direction(count(151, 30), count(100, 40)) == :higher
  expect direction(count(49, 30), count(100, 40)) == :lower
}

test "with no margins, any difference is a lead" {
  expect direction(count(100, 0), count(100, 0)) is none
  expect direction(count(101, 0), count(100, 0)) == :higher
}

test "a tie between rates is held back, though floats would call it a lead" {
  expect 0.14 - 0.09 > (0.03 * 0.03 + 0.04 * 0.04).sqrt()

  earlier = rate(total(9, 4), total(100, 0))
  expect direction(rate(total(14, 3), total(100, 0)), earlier) is none
  expect direction(rate(total(15, 3), total(100, 0)), earlier) == :higher
}

test "a base's margin widens its rate's" {
  // This is 50% with a margin of sqrt(3^2 + (0.5 * 8)^2) / 100, or 5 points.
  half = rate(total(50, 3), total(100, 8))
  expect direction(half, rate(total(450, 0), total(1_000, 0))) is none
  expect direction(half, rate(total(449, 0), total(1_000, 0))) == :higher
}

test "the largest totals are told apart by one" {
  (most, margin) = (1_000_000_000_000_000, 10_000_000_000_000)
  whole = rate(total(most, margin), total(most, 0))
  expect direction(whole, rate(total(most - margin, 0), total(most, 0))) is none
  expect direction(whole, rate(total(most - margin - 1, 0), total(most, 0))) == :higher
}

test "swapping the sides only turns the direction round" (a: Quantity, b: Quantity) {
  expect direction(b, a)
    == direction(a, b).map(way => if way is :higher { Direction.lower } else { :higher })
}

test "a wider margin never makes a lead" (a: Quantity, b: Quantity, wider: SumOfSquares) {
  estimate = Total { ..a.estimate, squared_margin: max(a.estimate.squared_margin, wider) }
  if direction(a, b) is none { expect direction(Quantity { ..a, estimate }, b) is none }
}
