const volt = Dimension(kg: 1, m: 2, s: -3, ampere: -1)
const ohm = Dimension(kg: 1, m: 2, s: -3, ampere: -2)
const ampere = Dimension(ampere: 1)

test "Ohm's law holds for dimensions" {
  expect volt.over(ampere) == ohm
  expect ohm.times(ampere) == volt
  expect volt.over(volt) == dimensionless
}

test "a power scales the exponents, and must leave them whole" {
  expect Dimension(m: 1, s: -1).power(-2.0) == Dimension(m: -2, s: 2)
  expect Dimension(m: 2, s: -4).power(0.5) == Dimension(m: 1, s: -2)
  expect Dimension(m: 3).power(1.0 / 3.0) == Dimension(m: 1)
  expect dimensionless.power(0.37) == dimensionless
  expect volt.power(0.5) fails :fractional
}

test "an exponent never wraps around" {
  expect Dimension(m: i32.max_value()).times(Dimension(m: 1)) fails :too_large
  expect dimensionless.over(Dimension(cd: i32.min_value())) fails :too_large
  expect ampere.power(1e300) fails :too_large
  expect volt.whole_power(i32.max_value()) fails :too_large
}

test "a whole power has one dimension, in a unit or in a formula" (
  exponents: [i16; 7],
  power: i16,
) {
  var dimension = dimensionless
  for base in 0..7 { dimension.exponents[base] = exponents[base] }
  expect dimension.power(F64(power)) == dimension.whole_power(power)
}

test "a dimension is spelled in base units" {
  expect volt.in_base_units() == "kg·m^2/(s^3·A)"
  expect Dimension(kelvin: -1).in_base_units() == "1/K"
  expect Dimension(mol: 1, cd: 2).in_base_units() == "mol·cd^2"
  expect dimensionless.in_base_units() == "1"
}
