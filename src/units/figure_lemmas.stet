// The lemmas behind the claims on rounding.
part of figure

proof fn decimal_size(number: Int) {
  require number >= 0

  spec count = decimal(number).size
  claim count >= 1 and number < big.power(10, count)
  claim if number == 0 { count == 1 } else { number >= big.power(10, count - 1) }

  if number >= 10 { decimal_size(number / 10) }
}

// Relates the powers of ten around a number of `held` digits to those around one of `count`.
proof fn powers_around(held: Int, count: Int) {
  require held >= 1, count >= 1

  spec added = big.power(10, count - held)
  spec dropped = big.power(10, held - count)
  claim big.power(10, held) * added == big.power(10, count) * dropped
  claim big.power(10, held - 1) * added == big.power(10, count - 1) * dropped

  if held >= count {
    big.exponents_add(10, held - count, count)
    big.exponents_add(10, held - count, count - 1)
  } else {
    big.exponents_add(10, count - held, held)
    big.exponents_add(10, count - held, held - 1)
  }
}

proof fn has_count_digits(number: Figure, held: Int, rounded: Figure, count: Int) {
  require held >= 1, count >= 1
  require big.power(10, held - 1) <= number.digits.value() < big.power(10, held)
  require rounded.place == number.place + held - count, is_ceiling(rounded, number)

  spec digits = rounded.digits.value()
  claim digits <= big.power(10, count)
  claim digits == big.power(10, count) or is_rounded_up(rounded, number, count)

  powers_around(held, count)
  spec scaled = number.digits.value() * big.power(10, count - held)
  spec step = big.power(10, held - count)
  prove big.power(10, count - 1) * step <= scaled < big.power(10, count) * step
  prove (digits - 1) * step < scaled <= digits * step
  prove big.power(10, count - 1) <= digits <= big.power(10, count)
  if digits == big.power(10, count - 1) {
    spec previous = Exact { digits: big.power(10, count) - 1, place: rounded.place - 1 }
    prove is_below(previous, rounded.exact())
    prove not is_below(number.exact(), rounded.exact())
    is_below_in_turn(previous, rounded.exact(), number.exact())
  }
}

proof fn carry_is_rounded_up(number: Figure, rounded: Figure, carried: Figure, count: Int) {
  require count >= 1, is_ceiling(rounded, number), rounded.digits.value() == big.power(10, count)
  require carried.digits.value() == big.power(10, count - 1), carried.place == rounded.place + 1

  claim is_rounded_up(carried, number, count)

  prove not is_below(carried.exact(), rounded.exact())

  is_below_in_turn(rounded.exact(), carried.exact(), number.exact())
}

proof fn is_below_in_turn(first: Exact, second: Exact, third: Exact) {
  claim if is_below(first, second) and not is_below(third, second) { is_below(first, third) }
  claim if not is_below(second, first) and is_below(second, third) { is_below(first, third) }

  spec finest = min(first.place, min(second.place, third.place))
  compare_at(finest, first, second)
  compare_at(finest, second, first)
  compare_at(finest, third, second)
  compare_at(finest, second, third)
  compare_at(finest, first, third)
}

pub proof fn compare_at(place: Int, left: Exact, right: Exact) {
  require place <= left.place, place <= right.place

  claim is_below(left, right)
    == (left.digits * big.power(10, left.place - place)
      < right.digits * big.power(10, right.place - place))

  spec finer = min(left.place, right.place)
  big.exponents_add(10, left.place - finer, finer - place)
  big.exponents_add(10, right.place - finer, finer - place)
}
