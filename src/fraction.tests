test "a fraction is read in lowest terms" {
  expect parse("6/8") == Fraction(3, 4)
  expect "{Fraction(6, 8)} {Fraction(0, 8)} {Fraction(8, 8)}" == "3/4 0 1"
  expect parse("0") == Fraction(0, 1) and parse("1") == Fraction(1, 1)
}

test "only a position in a bar is read" {
  expect parse(each("", "5/4", "2", "0/0", "-1/4", "1/", "/2", "0.5", "1/2/3")) is none
  expect parse(each("1/9223372036854775808", "1/99999999999999999999")) is none
}

test "equal positions are equal values" (a: u8, b: u8, factor: u16) {
  denominator = Int(a) + b + 1
  scale = Int(factor) + 1
  expect Fraction(a * scale, denominator * scale) == Fraction(a, denominator)
}

test "three against four only meet at the start" {
  third = each(0..3)
  quarter = each(0..4)
  expect (whole_bar.step(third, 3) == whole_bar.step(quarter, 4)) == (third == 0 and quarter == 0)
}

test "a triplet on the last beat" {
  last_beat = Span { start: Fraction(3, 4), end: Fraction(1, 1) }
  expect [0, 1, 2].filter_map(index => last_beat.step(index, 3))
    == [Fraction(3, 4), Fraction(5, 6), Fraction(11, 12)]
}

test "a span has its start and not its end" {
  span = Span { start: Fraction(1, 3), end: Fraction(1, 2) }
  expect span.has(Fraction(1, 3)) and span.has(Fraction(5, 12))
  expect not span.has(Fraction(1, 4)) and not span.has(Fraction(1, 2))
}

test "times that a float would confuse are kept apart" {
  huge = Int.max_value()
  expect Fraction(huge - 2, huge - 1).is_before(Fraction(huge - 1, huge))
  expect Span { start: Fraction(1, huge), end: Fraction(1, 2) }.step(1, 2) is none
}

test "a step's time leads back to its share of the span" (
  a: u16,
  b: u16,
  c: u16,
  done: u8,
  left: u8,
) {
  whole = Int(a) + b + 1 + c
  span = Span { start: Fraction(a, whole), end: Fraction(Int(a) + b + 1, whole) }
  steps = Int(done) + left + 1
  time = span.step(done, steps) else panic("these numbers are small")
  expect span.steps_for(time) == Fraction(done, steps).denominator
  expect span.column_of(time, 48) == 48 * Int(done) / steps
}
