// Chooses how many places to print, so that a reporter who checks the working reaches its verdict.
import ./fraction { Fraction }
import ./rounding { Rounded, round, round_root }
import ./significance { Comparison, Quantity }
import ./terms { Terms }

// A comparison's numbers as they're printed, each to `places` or more.
pub data Printed {
  places: Size,
  beat: Rounded,
  reference: Rounded,
  difference: Rounded,
  combined_margin: Rounded,
  widened_margin: Rounded?,
}

// Where a difference falls beside a margin, exactly.
type Side = within | tied | beyond

fn side_of(comparison: Comparison, squared_margin: Fraction) -> Side {
  square = comparison.difference().squared()
  if square.exceeds(squared_margin) { return :beyond }
  if squared_margin.exceeds(square) { :within } else { :tied }
}

// Rounds to two places, or to as many as it takes for a difference to look as it should beside its
// margin, and a real one beside each term. Some number of places always does, since each of those
// tests is of numbers that strictly differ, or says what it does with a tie.
pub fn printed(comparison: Comparison, terms: Terms) -> Printed {
  side = side_of(comparison, comparison.squared_margin())
  var shown = printed_to(comparison, terms, 2)
  while not shown.bears_out(side, comparison, terms) {
    shown = printed_to(comparison, terms, shown.places + 1)
  }

  shown
}

fn Printed.bears_out(self, side: Side, comparison: Comparison, terms: Terms) -> Bool {
  match side {
    :within => @is_within_margin()
    // The difference is printed as equal to its margin. Its sides may round further apart than that
    // at any number of places, so it gets no more.
    :tied => true
    :beyond => @is_beyond_margin()
      and @bears_out_confidence(comparison, terms)
      and @bears_out_size(comparison, terms)
  }
}

fn printed_to(comparison: Comparison, terms: Terms, places: Size) -> Printed {
  squared_margin = comparison.scaled_squared_margin()
  Printed {
    places,
    beat: printed_value(comparison.beat, places),
    reference: printed_value(comparison.reference, places),
    difference: round(comparison.scaled_difference(), places),
    combined_margin: round_root(squared_margin, places),
    widened_margin: terms.widening()
      .map(factor => round_root(squared_margin.times(factor.squared()), places)),
  }
}

// A reporter may take the printed difference, or subtract the printed sides.
fn Printed.differences(self) -> [Fraction; 2] {
  [@difference.exact(), @beat.exact().minus(@reference.exact())]
}

fn Printed.is_beyond_margin(self) -> Bool {
  margin = @combined_margin.exact()
  @differences().all(difference => difference.squared().exceeds(margin.squared()))
}

fn Printed.is_within_margin(self) -> Bool {
  margin = @combined_margin.exact()
  not @differences().any(difference => difference.abs().exceeds(margin))
}

// A reporter may also take the widened margin as it's printed, or multiply it out. A difference
// that's just equal to it is printed as equal, and more places wouldn't settle the other ways.
fn Printed.bears_out_confidence(self, comparison: Comparison, terms: Terms) -> Bool {
  (some(factor), some(widened)) = (terms.widening(), @widened_margin) else return true
  side = side_of(comparison, comparison.squared_margin().times(factor.squared()))
  if side is :tied { return true }

  is_beyond = side is :beyond
  [widened.exact(), @combined_margin.exact().times(factor)].all(margin => {
    @differences().all(difference => difference.squared().exceeds(margin.squared()) == is_beyond)
  })
}

// A difference of just the least size has two places at most. So its sides differ by just that,
// once they're printed to the same number of places.
fn Printed.bears_out_size(self, comparison: Comparison, terms: Terms) -> Bool {
  if terms.at_least == 0 { return true }
  least = terms.least_size()
  is_too_small = comparison.is_smaller_than(least)
  @differences().all(difference => least.exceeds(difference.abs()) == is_too_small)
}

pub fn printed_value(quantity: Quantity, places: Size) -> Rounded {
  round(quantity.scaled_value(), places)
}

pub fn printed_margin(quantity: Quantity, places: Size) -> Rounded {
  round_root(quantity.scaled_squared_margin(), places)
}
