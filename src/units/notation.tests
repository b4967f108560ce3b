import ./dimension { Dimension }
import ./symbols { Prefix }

fn parse(text: Str) -> Unit {
  var input = scan.new(text)
  parsed = read_unit(edit input)
  input.expect_end()
  parsed
}

fn complaint(text: Str) -> Text {
  _ = parse(text) catch error { return error.message }
  "none"
}

test "each derived unit agrees with its definition" {
  (symbol, definition) = each(
    ("Hz", "1/s"),
    ("N", "kg*m/s^2"),
    ("Pa", "N/m²"),
    ("J", "N·m"),
    ("W", "J/s"),
    ("C", "A*s"),
    ("V", "W/A"),
    ("F", "C/V"),
    ("Ω", "V/A"),
    ("S", "ohm^-1"),
    ("Wb", "V*s"),
    ("T", "Wb/m^2"),
    ("H", "Wb/A"),
    ("lm", "cd*sr"),
    ("lx", "lm/m/m"),
    ("L", "dm³"),
    ("ppm", "µV / V"),
  )
  expect parse(symbol) == parse(definition)
}

test "prefixes are multiplied, divided and raised with their units" {
  expect parse("mm^2") == Unit { dimension: Dimension(m: 2), power_of_ten: -6 }
  expect parse("mV/µA") == parse("kΩ")
  expect parse("(mm*ks)^-2") == parse("1/(m^2*s^2)")
  expect parse("km/h") == Unit {
    dimension: Dimension(m: 1, s: -1),
    power_of_ten: 3,
    factor: 1.0 / 3600.0,
    factor_terms: 1.0,
  }

  expect parse("min^2*min").factor == 216_000.0
  expect parse("min^-2*km/h").factor_terms == 3.0
}

// Each symbol's exponents of kg, m and s, and its size as a power of ten, from the SI Brochure.
table Symbol | text: Str | kg: Int | m: Int | s: Int | size: Int {
  gram       | "g"       | 1       | 0      | 0      | -3
  meter      | "m"       | 0       | 1      | 0      | 0
  hertz      | "Hz"      | 0       | 0      | -1     | 0
  liter      | "L"       | 0       | 3      | 0      | -3
  bar        | "bar"     | 1       | -1     | -2     | 5
}

type Power = Int where -3 <= it <= 3

// A layer wraps the unit so far, as in (unit * kg^2)^-1.
data Layer { prefix: Prefix, symbol: Symbol, inner: Power, divides: Bool, outer: Power }
type Layers = List<Layer> where it.size <= 5

test "a compound unit has the exponents and the power of ten of its parts" (layers: Layers) {
  var text = "1", totals = [0, 0, 0, 0]
  for layer in layers {
    symbol = layer.symbol
    (operator, sign) = if layer.divides { ("/", -1) } else { ("*", 1) }
    text = "({text} {operator} {layer.prefix.symbol}{symbol.text}^{layer.inner})^{layer.outer}"
    for index, own in [symbol.kg, symbol.m, symbol.s, symbol.size + layer.prefix.power_of_ten] {
      totals[index] = (totals[index] + sign * own * layer.inner) * layer.outer
    }
  }

  [kg, m, s, size] = totals
  expect parse(text)
    == Unit { dimension: Dimension(i32(kg), i32(m), i32(s)), power_of_ten: i32(size) }
}

test "a degree Celsius inside another unit is a kelvin" {
  expect parse("ppm/°C") == parse("ppm/K")
  expect parse("°C/W") == parse("K/W")
  expect parse("°C*s") == parse("K*s")
  expect parse("/°C") == parse("°C^-1")
  expect parse("°C").zero == 273.15
}

test "a dimension's name reads back as that dimension" (exponents: [i32; 7]) {
  // These are halved, since dividing by a unit to the power of 2^31 takes an exponent too large to
  // read.
  var dimension = Dimension { exponents }
  for edit exponent in dimension.exponents { exponent /= 2 }
  expect parse(symbols.coherent_unit(dimension)) == Unit { dimension }
}

test "a unit that's wrong or ambiguous is refused" {
  expect complaint("mv") == "`mv` isn't a known unit"
  expect complaint("V/") == "expected a unit"
  expect complaint("m^x") == "expected a whole exponent"
  expect complaint("J/kg*K") == "a product after / needs parentheses, as in J/(kg*K)"
  expect complaint(each("m^3000000000", "Qm^2000000000"))
    == "this unit has an exponent that's too large"
  expect complaint("(".repeat(5000)) == "this unit is nested too deeply"
  expect parse(each("m^0.5", "m V", "(m", "10")) fails scan.ParseError { .. }
}

// A float that small has only a few digits, so 1e300 arcsec^60 once came out wrong in its sixth.
test "a unit whose size a float can't hold in full is refused" {
  expect complaint(each("arcsec^60", "arcsec^30*arcsec^30", "arcsec^30/arcsec^-30", "h^90"))
    == "this unit has an exponent that's too large"
  expect parse("arcsec^57/arcsec^56").factor.is_near(parse("arcsec").factor, 1e-20)
}

test "a stray digit doesn't begin a unit" {
  expect is_next(scan.new(each(" mV", "1/K", "/K", " %", "°C", "(m)")))
  expect not is_next(scan.new(each("", " 1", " 1 ± 2", " 000 V", " ± 1")))
}
