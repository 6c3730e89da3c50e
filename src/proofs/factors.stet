part of factors

spec fn divides(d: Int, n: Int) -> Bool {
  if d == 0 { n == 0 } else { n % d == 0 }
}

proof fn divides_multiple(d: Int, k: Int) { claim divides(d, k * d) }

proof fn divides_sum(d: Int, a: Int, b: Int, k: Int) {
  require divides(d, a), divides(d, b)
  claim divides(d, a + k * b)

  if d != 0 {
    prove a + k * b == (a / d + k * (b / d)) * d
    divides_multiple(d, a / d + k * (b / d))
  }
}

proof fn divide_each_other(a: Int, b: Int) {
  require a >= 0, b >= 0, divides(a, b), divides(b, a)
  claim a == b
}

proof fn gcd_divides(a: Int, b: Int) {
  decreases b.abs()
  claim divides(gcd(a, b), a) and divides(gcd(a, b), b)

  if b != 0 {
    gcd_divides(b, a % b)
    divides_sum(gcd(a, b), a % b, b, a / b)
  }
}

proof fn divides_gcd(d: Int, a: Int, b: Int) {
  require divides(d, a), divides(d, b)
  decreases b.abs()
  claim divides(d, gcd(a, b))

  if b != 0 {
    divides_sum(d, a, b, -(a / b))
    divides_gcd(d, b, a % b)
  }
}

pub proof fn euclid_step(a: Int, b: Int, quotient: Int) {
  claim gcd(b, a - quotient * b) == gcd(a, b)

  rest = a - quotient * b
  gcd_divides(a, b)
  divides_sum(gcd(a, b), a, b, -quotient)
  divides_gcd(gcd(a, b), b, rest)
  gcd_divides(b, rest)
  divides_sum(gcd(b, rest), rest, b, quotient)
  divides_gcd(gcd(b, rest), a, b)
  divide_each_other(gcd(a, b), gcd(b, rest))
}

pub proof fn std_agrees(a: Int, b: Int) {
  require Int.min_value() < a <= Int.max_value(), Int.min_value() < b <= Int.max_value()
  claim a.gcd(b) == gcd(a, b)

  gcd_divides(a, b)
  divides_gcd(a.gcd(b), a, b)
  divide_each_other(a.gcd(b), gcd(a, b))
}
