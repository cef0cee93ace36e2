// Rounds numbers for print. It works on exact fractions, so equal numbers are printed alike and a
// smaller one is never printed as the larger, even if one of them is a root.
import big { Integer, Nat }
import ./fraction { Fraction }

// The number `digits / 10^places`.
pub type Rounded { digits: Integer, places: Size }

// Rounds to `min_places`, or to as many as it takes to show three digits of a small number. A half
// goes away from zero.
pub fn round(number: Fraction, min_places: Size) -> Rounded {
  size = round_root(number.times(number), min_places)
  if number.top.negative { Rounded { ..size, digits: size.digits.neg() } } else { size }
}

// Rounds the square root of `square` in the same way.
pub fn round_root(square: Fraction, min_places: Size) -> Rounded {
  places = max(min_places, places_for_three_digits(square))

  // Twice the shifted root, rounded down, is odd just when a half or more is left over.
  shift = Nat.from_u64(100).pow(places).shl(2)
  division = square.top.magnitude.mul(shift).div_rem(square.bottom.magnitude)
    else panic("a fraction's bottom is above zero")
  doubled = division.quotient.sqrt()
  Rounded { digits: doubled.add(Nat.from_u64(1)).shr(1).to_integer(), places }
}

fn places_for_three_digits(square: Fraction) -> Size {
  var places: Size = 2, shifted = square
  while shifted.top.sign() > 0 and Fraction(1, 1).exceeds(shifted) {
    places += 1
    shifted = shifted.times(Fraction(100, 1))
  }

  places
}

// The number that a reader sees.
pub fn Rounded.exact(self) -> Fraction {
  var number = Fraction.whole(@digits)
  for _ in 0..@places { number = number.times(Fraction(1, 10)) }
  number
}

pub Rounded is Shown {
  fn text(self) -> Text {
    digits = @digits.magnitude.decimal().pad_start(@places + 1, '0')
    point = digits.size - @places
    var text = "{if @digits.negative { "-" } else { "" }}{digits[..point]}.{digits[point..]}"
    while text.ends_with("0") { _ = text.pop() }
    text.trim_suffix(".")
  }
}
