// A dimension is a list of integer exponents over the SI's base units.
pub module

// The base units, in the order of a dimension's exponents.
const base_units: List<Text> = ["kg", "m", "s", "A", "K", "mol", "cd"]

pub data Dimension { exponents: [i32; 7] }

pub table DimensionError | message: Str {
  fractional             | "has an exponent that isn't a whole number"
  too_large              | "has an exponent that's too large"
}

pub fn Dimension.new(
  kg: i32 = 0,
  m: i32 = 0,
  s: i32 = 0,
  ampere: i32 = 0,
  kelvin: i32 = 0,
  mol: i32 = 0,
  cd: i32 = 0,
) -> Dimension {
  Dimension { exponents: [kg, m, s, ampere, kelvin, mol, cd] }
}

pub const dimensionless: Dimension = Dimension()

// Exponents in the middle of a calculation, where a root may have left a fraction. A float holds
// the sum or the difference of two i32s exactly.
data Vector { components: [F64; 7] }

Vector is vector

fn Dimension.vector(self) -> Vector {
  var components = [0.0; 7]
  for base in 0..7 { components[base] = F64(@exponents[base]) }
  Vector { components }
}

spec fn is_exponent(component: F64) -> Bool {
  component.to_int(i32.min_value(), i32.max_value()) is some(whole) and F64(whole) == component
}

fn Vector.dimension(self) -> Dimension {
  claim succeeds == every base in 0..7 { is_exponent(@components[base]) }
  claim if succeeds {
    every base in 0..7 { F64(result.exponents[base]) == @components[base] }
  }

  var exponents: [i32; 7] = [0; 7]
  for base in 0..7 {
    component = @components[base]
    whole = component.to_int(i32.min_value(), i32.max_value()) else fail DimensionError.too_large
    if F64(whole) != component { fail DimensionError.fractional }
    exponents[base] = i32(whole)
  }

  Dimension { exponents }
}

pub spec fn fits(exponent: Int) -> Bool { -2_147_483_648 <= exponent <= 2_147_483_647 }

// Returns the dimension of a product.
pub fn Dimension.times(self, other: Dimension) -> Dimension fails DimensionError {
  claim succeeds == every base in 0..7 { fits(@exponents[base] + other.exponents[base]) }
  claim if succeeds {
    every base in 0..7 {
      result.exponents[base] == @exponents[base] + other.exponents[base]
    }
  }

  sum = @vector() + other.vector()
  prove every base in 0..7 {
    sum.components[base] == F64(Int(@exponents[base]) + other.exponents[base])
  }

  sum.dimension()
}

// Returns the dimension of a quotient.
pub fn Dimension.over(self, other: Dimension) -> Dimension fails DimensionError {
  claim succeeds == every base in 0..7 { fits(@exponents[base] - other.exponents[base]) }
  claim if succeeds {
    every base in 0..7 {
      result.exponents[base] == @exponents[base] - other.exponents[base]
    }
  }

  difference = @vector() - other.vector()
  prove every base in 0..7 {
    difference.components[base] == F64(Int(@exponents[base]) - other.exponents[base])
  }

  difference.dimension()
}

// Returns the dimension of a power, which may be a root.
pub fn Dimension.power(self, exponent: F64) -> Dimension fails DimensionError {
  claim succeeds == every base in 0..7 { is_exponent(F64(@exponents[base]) * exponent) }
  claim if succeeds {
    every base in 0..7 {
      F64(result.exponents[base]) == F64(@exponents[base]) * exponent
    }
  }

  (@vector() * exponent).dimension()
}

// This needs no floats, so its claims are about the exact products.
pub fn Dimension.whole_power(self, exponent: i32) -> Dimension fails DimensionError {
  claim succeeds == every base in 0..7 { fits(@exponents[base] * exponent) }
  claim if succeeds {
    every base in 0..7 { result.exponents[base] == @exponents[base] * exponent }
  }

  var exponents = @exponents
  for base in 0..7 {
    exponents[base] = i32.of(Int(@exponents[base]) * exponent) else fail DimensionError.too_large
  }

  Dimension { exponents }
}

// Spells the dimension in base units, as in "kg·m^2/(s^3·A)". A dimensionless one is "1".
pub fn Dimension.in_base_units(self) -> Text {
  var above = List<Text>(), below = List<Text>()
  for base, symbol in base_units {
    exponent = Int(@exponents[base])
    if exponent == 0 { continue }
    factor = if exponent.abs() == 1 { "{symbol}" } else { "{symbol}^{exponent.abs()}" }
    if exponent > 0 { above.push(factor) } else { below.push(factor) }
  }

  numerator = if above.is_empty() { "1" } else { above.join("·") }
  match below.size {
    0 => numerator
    1 => "{numerator}/{below[0]}"
    else => "{numerator}/({below.join("·")})"
  }
}
