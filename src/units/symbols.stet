// The symbols of units, and their prefixes.
pub module

import math { pi }
import ./dimension { Dimension, dimensionless }
import ./unit { Unit }

// The SI's derived units, under the symbols that reports use for their dimensions.
const derived: List<(Text, Dimension)> = [
  ("N", Dimension(kg: 1, m: 1, s: -2)),
  ("Pa", Dimension(kg: 1, m: -1, s: -2)),
  ("J", Dimension(kg: 1, m: 2, s: -2)),
  ("W", Dimension(kg: 1, m: 2, s: -3)),
  ("C", Dimension(s: 1, ampere: 1)),
  ("V", Dimension(kg: 1, m: 2, s: -3, ampere: -1)),
  ("F", Dimension(kg: -1, m: -2, s: 4, ampere: 2)),
  ("Ω", ohm),
  ("S", Dimension(kg: -1, m: -2, s: 3, ampere: 2)),
  ("Wb", Dimension(kg: 1, m: 2, s: -2, ampere: -1)),
  ("T", Dimension(kg: 1, s: -2, ampere: -1)),
  ("H", Dimension(kg: 1, m: 2, s: -2, ampere: -2)),
]

const ohm: Dimension = Dimension(kg: 1, m: 2, s: -3, ampere: -2)

// Returns the unit for a symbol that can take a prefix.
fn prefixable(symbol: Str) -> Unit? {
  match symbol {
    "g" => Unit { dimension: Dimension(kg: 1), power_of_ten: -3 }
    "m" => Unit { dimension: Dimension(m: 1) }
    "s" => Unit { dimension: Dimension(s: 1) }
    "A" => Unit { dimension: Dimension(ampere: 1) }
    "K" => Unit { dimension: Dimension(kelvin: 1) }
    "mol" => Unit { dimension: Dimension(mol: 1) }
    "cd" | "lm" => Unit { dimension: Dimension(cd: 1) }
    "lx" => Unit { dimension: Dimension(m: -2, cd: 1) }
    "Hz" => Unit { dimension: Dimension(s: -1) }
    "rad" | "sr" => unit.one
    "ohm" | "Ohm" | "\u{2126}" => Unit { dimension: ohm }  // The ohm sign looks just like an omega.
    "L" | "l" => Unit { dimension: Dimension(m: 3), power_of_ten: -3 }
    "bar" => Unit { dimension: Dimension(kg: 1, m: -1, s: -2), power_of_ten: 5 }
    else => Unit { dimension: (try derived.first_where(entry => entry.0 == symbol)).1 }
  }
}

// Returns the unit for a symbol that may also stand for a share of something.
pub fn ratio(symbol: Str) -> Unit? {
  match symbol {
    "%" => Unit { dimension: dimensionless, power_of_ten: -2 }
    "ppm" => Unit { dimension: dimensionless, power_of_ten: -6 }
    "ppb" => Unit { dimension: dimensionless, power_of_ten: -9 }
    else => none
  }
}

// Returns the unit for a symbol that takes no prefix.
fn unprefixable(symbol: Str) -> Unit? {
  match symbol {
    "°C" | "℃" | "degC" => Unit { dimension: Dimension(kelvin: 1), zero: 273.15 }
    "min" => scaled(Dimension(s: 1), 60.0)
    "h" => scaled(Dimension(s: 1), 3600.0)
    "°" | "deg" => scaled(dimensionless, pi / 180.0)
    "arcmin" => scaled(dimensionless, pi / 10_800.0)
    "arcsec" => scaled(dimensionless, pi / 648_000.0)
    else => ratio(symbol)
  }
}

fn scaled(dimension: Dimension, factor: F64) -> Unit {
  Unit { dimension, factor, factor_terms: 1.0 }
}

pub table Prefix | symbol: Str | power_of_ten: i32 {
  quetta         | "Q"         | 30
  ronna          | "R"         | 27
  yotta          | "Y"         | 24
  zetta          | "Z"         | 21
  exa            | "E"         | 18
  peta           | "P"         | 15
  tera           | "T"         | 12
  giga           | "G"         | 9
  mega           | "M"         | 6
  kilo           | "k"         | 3
  hecto          | "h"         | 2
  deca           | "da"        | 1
  deci           | "d"         | -1
  centi          | "c"         | -2
  milli          | "m"         | -3
  micro          | "\u{b5}"    | -6
  micro_greek    | "\u{3bc}"   | -6
  micro_ascii    | "u"         | -6
  nano           | "n"         | -9
  pico           | "p"         | -12
  femto          | "f"         | -15
  atto           | "a"         | -18
  zepto          | "z"         | -21
  yocto          | "y"         | -24
  ronto          | "r"         | -27
  quecto         | "q"         | -30
}

fn Prefix.apply(self, plain: Unit) -> Unit {
  // A prefix changes a unit's power of ten by its own, and changes nothing else.
  claim result.power_of_ten == plain.power_of_ten + @power_of_ten
  claim identical(result, Unit { ..plain, power_of_ten: result.power_of_ten })

  Unit { ..plain, power_of_ten: plain.power_of_ten + @power_of_ten }
}

spec fn plain_unit(symbol: Str, prefix: Prefix) -> Unit? {
  prefixable(try symbol.strip_prefix(prefix.symbol))
}

// Returns the unit for a symbol such as "mV".
pub fn find(symbol: Str) -> Unit? {
  spec whole = unprefixable(symbol) else prefixable(symbol)
  claim if whole is not none { identical(result, whole) }
  claim if whole is none and result is some(found) {
    any prefix in Prefix.all {
      plain_unit(symbol, prefix) is some(plain)
        and found.power_of_ten == plain.power_of_ten + prefix.power_of_ten
        and identical(found, Unit { ..plain, power_of_ten: found.power_of_ten })
    }
  }

  claim if result is none {
    every prefix in Prefix.all { plain_unit(symbol, prefix) is none }
  }

  if (unprefixable(symbol) else prefixable(symbol)) is some(found) { return found }
  for prefix in Prefix.all {
    if symbol.strip_prefix(prefix.symbol) is some(rest) and prefixable(rest) is some(plain) {
      return prefix.apply(plain)
    }
  }

  none
}

// Returns the SI's own unit for a dimension, such as "V" or "m/s".
pub fn coherent_unit(dimension: Dimension) -> Text {
  (symbol, _) =
    derived.first_where(entry => entry.1 == dimension) else return dimension.in_base_units()
  symbol
}
