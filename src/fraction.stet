// Exact fractions of any size, so that rounding never decides whether a difference is a lead.
import big { Integer }

// It isn't reduced, since each one only goes through a few operations.
pub type Fraction { pub readonly top: Integer, pub readonly bottom: Integer }
  claim @bottom.value() > 0

pub fn Fraction.new(top: i128, bottom: i128) -> Fraction {
  require bottom > 0

  Fraction { top: Integer.from_i128(top), bottom: Integer.from_i128(bottom) }
}

pub fn Fraction.whole(number: Integer) -> Fraction {
  Fraction { top: number, bottom: Integer.from_int(1) }
}

pub fn Fraction.plus(self, other: Fraction) -> Fraction {
  Fraction {
    top: @top.mul(other.bottom).add(other.top.mul(@bottom)),
    bottom: @bottom.mul(other.bottom),
  }
}

pub fn Fraction.minus(self, other: Fraction) -> Fraction {
  Fraction {
    top: @top.mul(other.bottom).sub(other.top.mul(@bottom)),
    bottom: @bottom.mul(other.bottom),
  }
}

pub fn Fraction.times(self, other: Fraction) -> Fraction {
  Fraction { top: @top.mul(other.top), bottom: @bottom.mul(other.bottom) }
}

pub fn Fraction.abs(self) -> Fraction { Fraction { top: @top.abs(), bottom: @bottom } }

pub fn Fraction.squared(self) -> Fraction { @times(self) }

// Returns none unless `other` is above zero.
pub fn Fraction.over(self, other: Fraction) -> Fraction? {
  if other.top.sign() <= 0 { return none }
  Fraction { top: @top.mul(other.bottom), bottom: @bottom.mul(other.top) }
}

pub fn Fraction.exceeds(self, other: Fraction) -> Bool {
  @top.mul(other.bottom).compare(other.top.mul(@bottom)) > 0
}

pub fn Fraction.to_float(self) -> F64 {
  @top.divide_to_float(@bottom) else panic("no figure is near a float's limit")
}
