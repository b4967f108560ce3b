import scan
import ./numeral { Numeral }

fn known(symbol: Str) -> Unit { find(symbol) else panic("{symbol} is a unit") }

fn numeral(text: Str) -> Numeral {
  var input = scan.new(text)
  Numeral.read(edit input)
}

fn in_base(reading: Str, symbol: Str) -> F64? { known(symbol).reading_to_base(numeral(reading)) }

// These are written out again from the SI Brochure, in order of size.
const prefixes = "q r y z a f p n µ m _ k M G T P E Z Y R Q"
const si_symbols = "m s A K mol cd Hz N Pa J W C V F Ω S Wb T H lm lx rad sr"
const other_symbols = "g L l bar ohm Ohm \u{2126}"

test "every prefix moves every unit by its power of ten" {
  symbol = each("{si_symbols} {other_symbols}".words().list())
  var powers: List<(Text, Int)> = [("c", -2), ("d", -1), ("da", 1), ("h", 2), ("u", -6), ("μ", -6)]
  for place, prefix in prefixes.words().list() {
    powers.push((prefix.replace("_", ""), 3 * place - 30))
  }

  own_power = match symbol {
    "g" | "L" | "l" => -3
    "bar" => 5
    else => 0
  }

  for (prefix, power) in powers {
    expect known("{prefix}{symbol}")
      == Unit { dimension: known(symbol).dimension, power_of_ten: i32(own_power + power) }
  }
}

test "a prefixed reading is the very float that its base reading is" (
  digits: Int,
  places: u8,
  prefix: Prefix,
) {
  exponent = Int(places) - 128
  expect in_base("{digits}e{exponent}", "{prefix.symbol}V")
    == F64.from_decimal(digits, exponent + prefix.power_of_ten)
}

// The proof covers a change of exponent, as in 1.1e-3 V, and this covers 0.0011 V.
test "moving the point by hand gives the float that a prefix does" (digits: u64, prefix: Prefix) {
  zeros = "0".repeat(Int(prefix.power_of_ten).abs())
  moved = if prefix.power_of_ten > 0 { "0.{digits}" } else { "0.{zeros}{digits}" }
  written = if prefix.power_of_ten > 0 { "0.{zeros}{digits}" } else { "0.{digits}" }
  expect in_base(written, "{prefix.symbol}V") == in_base(moved, "V")
}

test "a result in a prefixed unit has the digits that it has in the base unit" (
  digits: i32,
  places: i8,
  prefix: Prefix,
) {
  expect known("{prefix.symbol}V").unprefixed_reading(F64.from_decimal(digits, places))
    == F64.from_decimal(digits, places)
}

test "each base unit has its own place in a dimension" {
  symbol = each("kg", "m", "s", "A", "K", "mol", "cd")
  expect known(symbol).dimension.in_base_units() == symbol
  expect known(each("rad", "sr", "%", "ppm", "ppb", "°", "arcmin", "arcsec")).dimension
    == dimensionless
  expect known(each("min", "h")).dimension == known("s").dimension
  expect known(each("ohm", "Ohm", "\u{2126}")) == known("Ω")
}

test "conversions that a multiplication would get wrong are exact" {
  expect 9.0 * 0.001 != 0.009
  expect in_base("9", "mV") == 0.009
  expect in_base("1.1", "mV") == 0.0011
  expect in_base("429.228004229872991234567", "THz") == 429228004229872.991234567
}

test "the kilogram is the base unit, and the gram takes the prefix" {
  expect in_base("2", "kg") == 2.0
  expect in_base("2", "g") == 0.002
  expect in_base("2", "mg") == 0.000002
}

test "a temperature has a zero, and a step doesn't" {
  celsius = known(each("°C", "degC", "℃"))
  expect celsius.reading_to_base(numeral("20")) == 293.15
  expect celsius.reading_to_base(numeral("0")) == 273.15
  expect celsius.step_to_base(numeral("0.5")) == 0.5
  expect celsius.unprefixed_reading(293.15) == 20.0
  expect celsius.unprefixed_step(0.5) == 0.5
}

test "the units outside the SI have their sizes" {
  expect in_base("5", "%") == 0.05
  expect in_base("5", "ppm") == 5e-6
  expect in_base("5", "ppb") == 5e-9
  expect in_base("5", "min") == 300.0
  expect in_base("5", "h") == 18_000.0
  expect in_base("5", "mL") == 5e-6
  expect in_base("5", "mbar") == 500.0
  expect in_base("180", "deg") == pi
  expect in_base("10800", "arcmin") == pi
  expect (in_base("648000", "arcsec") else 0.0).is_near(pi, 1e-15)
  expect known("h").unprefixed_step(1800.0) == 0.5
}

test "a symbol that isn't a unit is refused" {
  expect find(each("", "k", "mv", "mkg", "m°C", "kppm", "°F")) is none
}

test "a conversion that leaves the floats has no answer" {
  expect in_base("1e300", "QV") is none
  expect in_base("1e-300", "qV") is none
  expect in_base("1e308", "h") is none
  expect known("qV").unprefixed_step(1e300) is none
}

test "a dimension is named by its derived unit if it has one" {
  expect coherent_unit(known("mV").dimension) == "V"
  expect coherent_unit(known("ohm").dimension) == "Ω"
  expect coherent_unit(known("L").dimension) == "m^3"
}
