// The arithmetic behind lowest terms and the order of times.
part of fraction

// A factor that was left would make a common divisor greater than the greatest.
proof fn factor_is_not_left(above: Int, below: Int, common: Int, factor: Int) {
  require above >= 0, below >= 1, common >= 1, factor >= 2
  require above % common == 0, below % common == 0
  require (above / common) % factor == 0, (below / common) % factor == 0
  claim above % (common * factor) == 0 and below % (common * factor) == 0
  claim common < common * factor <= below and common % (common * factor) != 0
}

proof fn no_factor_is_left(above: Int, below: Int, common: Int) {
  require above >= 0, below >= 1, common >= 1, above % common == 0, below % common == 0
  require every d in 1..=below {
    if above % d == 0 and below % d == 0 { common % d == 0 }
  }

  claim in_lowest_terms(above / common, below / common)

  prove every factor in 2..=above / common + below / common {
    (above / common) % factor != 0 or (below / common) % factor != 0
  } by {
    if (above / common) % factor == 0 and (below / common) % factor == 0 {
      factor_is_not_left(above, below, common, factor)
    }
  }
}

// This follows Euclid's algorithm, which takes the same steps on two equal fractions.
proof fn lowest_terms_are_unique(a: Int, b: Int, c: Int, d: Int) {
  require a >= 0, b >= 0, c >= 0, d >= 0, a + b >= 1, c + d >= 1
  require in_lowest_terms(a, b), in_lowest_terms(c, d), a * d == c * b
  decreases (a + b, Int(a > b))
  claim a == c and b == d

  if a > b {
    lowest_terms_are_unique(b, a, d, c)
  } else if a > 0 {
    lowest_terms_are_unique(a, b - a, c, d - c)
  }
}

proof fn numerators_decide(a: Fraction, above_a: Int, b: Fraction, above_b: Int, common: Int) {
  require common >= 1, above_a < above_b
  require a.numerator * common == above_a * a.denominator
  require b.numerator * common == above_b * b.denominator
  claim a.is_before(b)
}
