// These were worked out from the incomplete beta function, to 40 digits.
test "the factor is the one in the tables" {
  percents: [Percent; 8] = [50.0, 68.27, 90.0, 95.0, 95.45, 99.0, 99.73, 99.99]
  (freedom, expected): (Int?, [F64; 8]) = each(
    (some(1), [1.00, 1.84, 6.31, 12.71, 13.97, 63.66, 235.78, 6366.20]),
    (some(2), [0.82, 1.32, 2.92, 4.30, 4.53, 9.92, 19.21, 99.99]),
    (some(3), [0.76, 1.20, 2.35, 3.18, 3.31, 5.84, 9.22, 28.00]),
    (some(4), [0.74, 1.14, 2.13, 2.78, 2.87, 4.60, 6.62, 15.54]),
    (some(5), [0.73, 1.11, 2.02, 2.57, 2.65, 4.03, 5.51, 11.18]),
    (some(10), [0.70, 1.05, 1.81, 2.23, 2.28, 3.17, 3.96, 6.21]),
    (some(17), [0.69, 1.03, 1.74, 2.11, 2.16, 2.90, 3.51, 5.04]),
    (some(50), [0.68, 1.01, 1.68, 2.01, 2.05, 2.68, 3.16, 4.23]),
    (some(100), [0.68, 1.01, 1.66, 1.98, 2.03, 2.63, 3.08, 4.05]),
    (some(999999), [0.67, 1.00, 1.64, 1.96, 2.00, 2.58, 3.00, 3.89]),
    (none, [0.67, 1.00, 1.64, 1.96, 2.00, 2.58, 3.00, 3.89]),
  )
  expect percents.map(percent => factor(percent, freedom)) == expected[..]
}

// Integrates Student's density from 0 to t by Simpson's rule, and doubles it. With t = √n·tan(a),
// the density is in proportion to cos(a)^(n - 1).
fn integrated(t: F64, freedom: F64) -> F64 {
  width = (t / freedom.sqrt()).atan() / 2000.0
  var total = 0.0
  for step in 0..=2000 {
    weight = if step is 0 | 2000 { 1.0 } else if step % 2 == 1 { 4.0 } else { 2.0 }
    total += weight * (F64(step) * width).cos().pow(freedom - 1.0)
  }

  scale = (((freedom + 1.0) / 2.0).ln_gamma() - (freedom / 2.0).ln_gamma()).exp() / pi.sqrt()
  2.0 * scale * total * width / 3.0
}

type Hundredths = Int where 5000 <= it <= 9999
type Degrees = Int where 1 <= it <= 3000

test "half a hundredth below the factor covers too little, and above it too much" (
  hundredths: Hundredths,
  freedom: Degrees,
) {
  percent = F64(hundredths) / 100.0
  k = factor(percent, freedom)
  expect integrated(k - 0.005, F64(freedom))
    <= percent / 100.0
    <= integrated(k + 0.005, F64(freedom))
  expect k >= factor(percent, freedom + 1) >= factor(percent, none)
}
