// Averages repeated readings. It's done in whole numbers, since the scatter of readings that agree
// to twelve digits would be lost in their floats' rounding.
import big { Integer }
import units/figure { Figure }
import units/numeral { Numeral }

// `uncertainty` is s/√n.
pub data Average { mean: Numeral, uncertainty: Numeral }

// A number that's halfway between two floats has at most 768 digits. So a mean that's cut off after
// this many further places gives the float that the exact one would.
const mean_places = 820

// This leaves the root more digits than a float has, for any count of readings.
const root_places = 50

// Returns none if a power of ten is out of range. The time that this takes grows with the gap
// between the readings' sizes, so check their range first.
pub fn average(readings: [Numeral]) -> Average? {
  require readings.size >= 2

  Sums { values, squares } = sums_of(readings)
  count = Integer.from_int(readings.size)
  mean = quotient(values, count, mean_places)

  // s²/n is (nΣx² - (Σx)²) / (n²(n - 1)).
  scatter = Figure(readings.size, 0).times(squares).minus(values.times(values))
  variance = quotient(scatter, count.mul(count).mul(count.sub_int(1)), 2 * root_places)

  // A square's place is even.
  root = Figure { digits: variance.digits.magnitude.sqrt().to_integer(), place: variance.place / 2 }
  Average { mean: try Numeral.from_figure(mean), uncertainty: try Numeral.from_figure(root) }
}

// Σx and Σx².
data Sums { values: Figure, squares: Figure }

fn sums_of(readings: [Numeral]) -> Sums {
  // The coarsest come first, so that one long reading doesn't lengthen all the others. A 0 adds
  // nothing, and may be written with any power.
  var figures = readings.filter(reading => not reading.is_zero()).map(reading => reading.figure())
  figures.sort_by_int(figure => -figure.place)

  coarsest = figures.first()?.place else 0
  var sums = Sums { values: Figure(0, coarsest), squares: Figure(0, 2 * coarsest) }
  for figure in figures {
    sums.values = sums.values.plus(figure)
    sums.squares = sums.squares.plus(figure.times(figure))
  }

  sums
}

// Divides, and cuts the quotient off after this many further places.
fn quotient(above: Figure, below: Integer, places: Size) -> Figure {
  place = above.place - places
  division =
    above.in_units_of(place).div_rem_truncated(below) else panic("there are two readings or more")
  Figure { digits: division.quotient, place }
}
