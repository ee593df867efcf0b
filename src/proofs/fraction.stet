// The arithmetic behind lowest terms and the order of times.
part of fraction

proof fn multiple_divides(factor: Int, times: Int) {
  require factor >= 1, times >= 0
  claim (factor * times) % factor == 0
}

// A factor that was left would make a common divisor greater than the greatest.
proof fn factor_is_not_left(above: Int, below: Int, common: Int, factor: Int) {
  require above >= 0, below >= 1, common >= 1, factor >= 2
  require above % common == 0, below % common == 0
  require (above / common) % factor == 0, (below / common) % factor == 0
  claim above % (common * factor) == 0 and below % (common * factor) == 0
  claim common < common * factor <= below and common % (common * factor) != 0

  prove above == common * factor * (above / common / factor)
  prove below == common * factor * (below / common / factor)

  multiple_divides(common * factor, above / common / factor)
  multiple_divides(common * factor, below / common / factor)
}

proof fn no_factor_is_left(above: Int, below: Int, common: Int) {
  require above >= 0, below >= 1, common >= 1, above % common == 0, below % common == 0
  require every d in 1..=below {
    if above % d == 0 and below % d == 0 { common % d == 0 }
  }

  claim in_lowest_terms(above / common, below / common)

  prove every factor in 2..=above / common + below / common {
    (above / common) % factor != 0 or (below / common) % factor != 0
  } by {
    if (above / common) % factor == 0 and (below / common) % factor == 0 {
      factor_is_not_left(above, below, common, factor)
    }
  }
}

proof fn sum_keeps_factor(a: Int, b: Int, factor: Int) {
  require a >= 0, b >= 0, factor >= 1
  claim if a % factor == 0 and b % factor == 0 { (a + b) % factor == 0 }

  multiple_divides(factor, a / factor + b / factor)
}

proof fn difference_is_in_lowest_terms(a: Int, b: Int) {
  require 0 <= a <= b, in_lowest_terms(a, b)
  claim in_lowest_terms(a, b - a)

  prove every factor in 2..=b { a % factor != 0 or (b - a) % factor != 0 } by {
    sum_keeps_factor(a, b - a, factor)
  }
}

// This follows Euclid's algorithm, which takes the same steps on two equal fractions.
proof fn lowest_terms_are_unique(a: Int, b: Int, c: Int, d: Int) {
  require a >= 0, b >= 0, c >= 0, d >= 0, a + b >= 1, c + d >= 1
  require in_lowest_terms(a, b), in_lowest_terms(c, d), a * d == c * b
  decreases (a + b, Int(a > b))
  claim a == c and b == d

  if a > b {
    lowest_terms_are_unique(b, a, d, c)
  } else if a == 0 {
    prove c == 0
    prove b % b == 0 and a % b == 0 and d % d == 0 and c % d == 0
  } else {
    prove c <= d
    difference_is_in_lowest_terms(a, b)
    difference_is_in_lowest_terms(c, d)
    lowest_terms_are_unique(a, b - a, c, d - c)
  }
}

// Two times can be compared by their numerators over a common denominator.
proof fn scaling_keeps_the_order(time: Fraction, numerator: Int, other: Fraction, scale: Int) {
  require scale >= 1, time.numerator * (other.denominator * scale) == numerator * time.denominator
  claim time.is_before(other) == (numerator < other.numerator * scale)
}
