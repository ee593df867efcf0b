// Exact positions in a bar.
import big

part proofs/fraction

// No number above 1 divides both.
pub spec fn in_lowest_terms(above: Int, below: Int) -> Bool {
  every factor in 2..=above + below { above % factor != 0 or below % factor != 0 }
}

// A position from 0, the start of a bar, to 1, its end. It's always in lowest terms, so that `==`
// compares positions.
pub type Fraction { pub readonly numerator: Int, pub readonly denominator: Int }
  where 0 <= numerator <= denominator and denominator >= 1
  claim in_lowest_terms(@numerator, @denominator)

pub Fraction is Shown {
  fn text(self) -> Text {
    if @denominator == 1 { "{@numerator}" } else { "{@numerator}/{@denominator}" }
  }
}

pub fn Fraction.new(numerator: Int, denominator: Int) -> Fraction {
  require 0 <= numerator <= denominator, denominator >= 1
  claim result.numerator * denominator == numerator * result.denominator

  common = numerator.gcd(denominator)
  proof no_factor_is_left(numerator, denominator, common)
  Fraction { numerator: numerator / common, denominator: denominator / common }
}

// Reads "3/4", "0" or "1".
pub fn parse(text: Str) -> Fraction? {
  (above, below) = text.cut('/')
  numerator = try Int.of(try above.parse_digits(10))
  denominator = try Int.of(try (below else "1").parse_digits(10))
  if denominator == 0 or numerator > denominator { return none }
  Fraction(numerator, denominator)
}

pub fn Fraction.is_before(self, other: Fraction) -> Bool {
  claim result == (@numerator * other.denominator < other.numerator * @denominator)

  i128(@numerator) * other.denominator < i128(other.numerator) * @denominator
}

// Two times are equal values just when neither comes before the other.
pub proof fn equal_times_are_equal_values(a: Fraction, b: Fraction) {
  claim (a == b) == (not a.is_before(b) and not b.is_before(a))

  if a.numerator * b.denominator == b.numerator * a.denominator {
    lowest_terms_are_unique(a.numerator, a.denominator, b.numerator, b.denominator)
  }
}

pub proof fn times_are_ordered(a: Fraction, b: Fraction, c: Fraction) {
  claim if a.is_before(c) { a.is_before(b) or b.is_before(c) }
}

// Whether this comes less than an eighth of a bar after `earlier`.
pub fn Fraction.is_soon_after(self, earlier: Fraction) -> Bool {
  claim result
    == (8 * @numerator * earlier.denominator
      < (8 * earlier.numerator + earlier.denominator) * @denominator)

  gap = i128(@numerator) * earlier.denominator - i128(earlier.numerator) * @denominator
  gap <= (i128(@denominator) * earlier.denominator - 1) / 8
}

// A part of a bar, which includes `start` and stops just short of `end`.
pub data Span { start: Fraction, end: Fraction } where start.is_before(end)

pub const whole_bar = Span { start: Fraction(0, 1), end: Fraction(1, 1) }

pub fn Span.has(self, time: Fraction) -> Bool {
  not time.is_before(@start) and time.is_before(@end)
}

// Divides the span into `steps` equal parts, and returns where the one at `index` begins. Returns
// none, and never a rounded time, if the arithmetic needs more than 64 bits.
pub fn Span.step(self, index: Int, steps: Int) -> Fraction? {
  require 0 <= index < steps
  spec scale = @start.denominator * @end.denominator
  spec start = @start.numerator * @end.denominator
  spec end = @end.numerator * @start.denominator
  claim (result is none) == (scale * steps > Int.max_value())

  // The time is start + (end - start) * index / steps, where the ends are over `scale`.
  claim if result is some(time) {
    time.numerator * (scale * steps) == (start * steps + (end - start) * index) * time.denominator
  }

  claim if result is some(time) { @has(time) }

  common = try @start.denominator.checked_mul(@end.denominator)
  denominator = try common.checked_mul(steps)
  from = @start.numerator * @end.denominator
  to = @end.numerator * @start.denominator
  numerator = from * steps + (to - from) * index
  prove from * steps <= numerator < to * steps
  Fraction(numerator, denominator)
}

// How far through the span a time is, as a numerator and a denominator. They can need 189 bits.
fn Span.progress(self, time: Fraction) -> (big.Integer, big.Integer) {
  require @has(time)

  gone = i128(time.numerator) * @start.denominator - i128(@start.numerator) * time.denominator
  length = i128(@end.numerator) * @start.denominator - i128(@start.numerator) * @end.denominator
  above = big.Integer.from_i128(gone).mul_int(@end.denominator)
  (above, big.Integer.from_i128(length).mul_int(time.denominator))
}

// The quotient, rounded down, or none if it needs more than 64 bits.
fn divide(above: big.Integer, below: big.Integer) -> Int? {
  division = above.div_rem_floor(below) else panic("a span has a length")
  division.quotient.to_int()
}

// The fewest equal steps of the span that have one at `time`, unless that needs more than 64 bits.
pub fn Span.steps_for(self, time: Fraction) -> Int? {
  if self == whole_bar { return time.denominator }  // This is only for speed.
  (above, below) = @progress(time)
  divide(below, above.magnitude.gcd(below.magnitude).to_integer())
}

// Stretches the span to `width` columns, and returns the one that `time` falls in.
pub fn Span.column_of(self, time: Fraction, width: Size) -> Int {
  // This too is only for speed.
  if self == whole_bar { return Int(i128(width) * time.numerator / time.denominator) }
  (above, below) = @progress(time)
  divide(above.mul_int(width), below) else panic("a column is less than the width")
}

// No two steps of a row fall together.
pub proof fn steps_rise(span: Span, earlier: Int, later: Int, steps: Int) {
  require 0 <= earlier < later < steps
  claim if span.step(earlier, steps) is some(a) and span.step(later, steps) is some(b) {
    a.is_before(b)
  }

  // Over their common denominator, the later step has the greater numerator.
  if span.step(earlier, steps) is some(a) and span.step(later, steps) is some(b) {
    start = span.start.numerator * span.end.denominator
    width = span.end.numerator * span.start.denominator - start
    common = span.start.denominator * span.end.denominator * steps
    numerators_decide(a, start * steps + width * earlier, b, start * steps + width * later, common)
  }
}
