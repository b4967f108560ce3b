fn is_accepted(model: Str) -> Bool {
  text = "model {model}\ninput a = 25 °C ± 1 K\ninput b = 20 °C ± 1 K\ninput k = 2 K ± 1 K"
  check_scales(sheet.parse(text)) catch _ { return false }
  true
}

test "a correction or a difference in °C is refused" {
  expect not is_accepted(
    each(
      "t [°C] = a + b",
      "t [K] = a + b + k",
      "t [°C] = a - b",
      "t [°C] = -b + a",
      "t [°C] = k - a",
    )
  )
}

test "a sum that makes sense is accepted" {
  expect is_accepted(
    each(
      "t [°C] = a + k",
      "t [°C] = a - k",
      "t [K] = a - b",
      "t [mK] = k - a",
      "t [K] = a",
      "t [°C] = k",
      "t [°C] = k + (a - b)",
      "t [°C] = (a + b) / 2",
    )
  )
}
