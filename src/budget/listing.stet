// Decides how many digits each number has on the page, where there's no `digits` line.
import printf
import units/figure { Figure, faithful_digits }

// The significant digits to which uncertainties are listed.
pub const listed_digits = 6

// Rounds an uncertainty or a coefficient.
pub fn listed_figure(number: F64) -> Figure { Figure.nearest_to(number, listed_digits) }

// Rounds a reading, or a value that has no uncertainty.
pub fn faithful_figure(number: F64) -> Figure { Figure.nearest_to(number, faithful_digits) }

// Returns the float for a listed figure, to calculate with, or none if the number isn't finite.
pub fn as_listed(number: F64) -> F64? {
  printf.format_double(number, 'e', listed_digits - 1).to_float()
}

pub fn last_listed_place(uncertainty: F64) -> Int {
  Figure.of(uncertainty).first_place() - listed_digits + 1
}

// The value is shown down to the last listed place of its uncertainty, if a float has that many
// digits, and never past it.
pub fn value_figure(value: F64, combined: F64) -> Figure {
  claim if combined == 0.0 or value == 0.0 {
    result == Figure.nearest_to(value, 15)
  } else {
    stops_at(result, Figure.of(combined).first_place() - 5, value)
  }

  if combined == 0.0 or value == 0.0 { return faithful_figure(value) }
  last_place = last_listed_place(combined)
  held = Figure.of(value)
  wanted = held.first_place() - last_place + 1
  if wanted > 0 {
    return Figure.nearest_to(value, min(wanted, max(faithful_digits, held.digit_count())))
  }

  if value.abs() < F64.from_decimal(5, last_place - 1) { return Figure(0, last_place) }
  Figure(if value < 0.0 { -1 } else { 1 }, last_place)
}

// Whether this is the value with no digit below a power of ten, and all those that it has above.
spec fn stops_at(shown: Figure, place: Int, value: F64) -> Bool {
  held = Figure.of(value)
  room = held.first_place() - place + 1
  if room <= 0 {
    shown.place == place
      and (shown.digits.value() == 0 or shown.digits.value() == (if value < 0.0 { -1 } else { 1 }))
  } else {
    any count in 1..=17 {
      min(room, held.digit_count()) <= count <= room and shown == Figure.nearest_to(value, count)
    }
  }
}

// Bounds how far `value_figure` moves the value.
pub fn listing_error(combined: F64) -> F64 { F64.from_decimal(5, -listed_digits) * combined }
