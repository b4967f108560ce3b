// Averages repeated readings. It's done in whole numbers, since the scatter of readings that agree
// to twelve digits would be lost in their floats' rounding.
import big { Integer }
import units/numeral { Numeral }

// `uncertainty` is s/√n.
pub data Average { mean: Numeral, uncertainty: Numeral }

// A number that's halfway between two floats has at most 768 digits. So a mean that's cut off after
// this many further places gives the float that the exact one would.
const mean_places = 820

// This leaves the root more digits than a float has, for any count of readings.
const root_places = 50

// Returns none if a power of ten is out of range. The time that this takes grows with the gap
// between the readings' sizes, so check their range first.
pub fn average(readings: [Numeral]) -> Average? {
  require readings.size >= 2

  Sums { values, squares, place } = sums_of(readings)
  count = Integer.from_int(readings.size)
  mean = quotient(shifted(values, mean_places), count)

  // s²/n is (nΣx² - (Σx)²) / (n²(n - 1)).
  scatter = count.mul(squares).sub(values.mul(values))
  variance = quotient(shifted(scatter, 2 * root_places), count.mul(count).mul(count.sub_int(1)))
  Average {
    mean: try Numeral.from_parts(mean, place - mean_places),
    uncertainty: try Numeral.from_parts(
      variance.magnitude.sqrt().to_integer(),
      place - root_places,
    ),
  }
}

// Σx and Σx², with each x as a count of ten to the `place`.
data Sums { values: Integer, squares: Integer, place: Int }

fn sums_of(readings: [Numeral]) -> Sums {
  // The coarsest come first, so that one long reading doesn't lengthen all the others. A 0 adds
  // nothing, and may be written with any power.
  var parts = readings.filter(reading => not reading.is_zero()).map(reading => reading.parts())
  parts.sort_by_int(part => -part.1)

  zero = Integer.from_int(0)
  var sums = Sums { values: zero, squares: zero, place: parts.first()?.1 else 0 }
  for (whole, place) in parts {
    sums = Sums {
      values: shifted(sums.values, sums.place - place).add(whole),
      squares: shifted(sums.squares, 2 * (sums.place - place)).add(whole.mul(whole)),
      place,
    }
  }

  sums
}

fn shifted(number: Integer, places: Size) -> Integer {
  number.mul(Integer.from_int(10).pow(places))
}

fn quotient(above: Integer, below: Integer) -> Integer {
  (above.div_rem_truncated(below) else panic("there are two readings or more")).quotient
}
