// Holds a decimal number exactly, which a float can't: the one that's printed as 0.235 is just
// below the half.
pub module

import big { Integer }

// The number `digits` times ten to the `place`. It keeps its trailing zeros, so 1.20 has three
// digits.
pub data Figure { digits: Integer, place: Int }

pub fn Figure.new(digits: Int, place: Int) -> Figure {
  Figure { digits: Integer.from_int(digits), place }
}

// Returns the fewest digits that read back as a finite float.
pub fn Figure.of(number: F64) -> Figure {
  claim number.decimal_digits() is some((digits, place))
    and result.digits.value() == digits
    and result.place == place

  (digits, place) = number.decimal_digits() else panic("a budget's numbers are finite")
  Figure(digits, place)
}

pub fn Figure.plus(self, other: Figure) -> Figure {
  place = min(@place, other.place)
  Figure { digits: @in_units_of(place).add(other.in_units_of(place)), place }
}

pub fn Figure.minus(self, other: Figure) -> Figure {
  @plus(Figure { digits: other.digits.neg(), place: other.place })
}

pub fn Figure.times(self, other: Figure) -> Figure {
  claim result.digits.value() == @digits.value() * other.digits.value()
  claim result.place == @place + other.place

  Figure { digits: @digits.mul(other.digits), place: @place + other.place }
}

// Returns the number as a count of ten to the `place`.
pub fn Figure.in_units_of(self, place: Int) -> Integer {
  require place <= @place

  claim result.value() == @digits.value() * big.power(10, @place - place)

  if place == @place { @digits } else { @digits.mul(ten_to(@place - place)) }
}

fn ten_to(power: Size) -> Integer { Integer.from_int(10).pow(power) }
