part of factors

spec fn divides(d: Int, n: Int) -> Bool {
  if d == 0 { n == 0 } else { n % d == 0 }
}

proof fn gcd_divides(a: Int, b: Int) {
  decreases b.abs()
  claim divides(gcd(a, b), a) and divides(gcd(a, b), b)

  if b != 0 { gcd_divides(b, a % b) }
}

proof fn divides_gcd(d: Int, a: Int, b: Int) {
  require divides(d, a), divides(d, b)
  decreases b.abs()
  claim divides(d, gcd(a, b))

  if b != 0 { divides_gcd(d, b, a % b) }
}

pub proof fn euclid_step(a: Int, b: Int, quotient: Int) {
  claim gcd(b, a - quotient * b) == gcd(a, b)

  rest = a - quotient * b
  gcd_divides(a, b)
  divides_gcd(gcd(a, b), b, rest)
  divides_gcd(gcd(b, rest), a, b)
}

pub proof fn std_agrees(a: Int, b: Int) {
  require Int.min_value() < a <= Int.max_value(), Int.min_value() < b <= Int.max_value()
  claim a.gcd(b) == gcd(a, b)

  gcd_divides(a, b)
}

proof fn gcd_scales(a: Int, b: Int, k: Int) {
  decreases b.abs()
  claim gcd(k * a, k * b) == k.abs() * gcd(a, b)

  if b != 0 {
    gcd_scales(b, a % b, k)
    euclid_step(k * a, k * b, a / b)
  }
}

pub proof fn gcd3_scales(a: Int, b: Int, c: Int, k: Int) {
  claim gcd3(k * a, k * b, k * c) == k.abs() * gcd3(a, b, c)

  gcd_scales(gcd(a, b), if k < 0 { -c } else { c }, k.abs())
  gcd_ignores_sign(gcd(a, b), c)
}

// Two triples in lowest terms that are positive multiples of each other are the same.
pub proof fn lowest_terms_agree(a: Int, b: Int, c: Int, k: Int, d: Int, e: Int, f: Int, m: Int) {
  require gcd3(a, b, c) == 1, gcd3(d, e, f) == 1, k > 0, m > 0
  require k * a == m * d, k * b == m * e, k * c == m * f
  claim a == d and b == e and c == f

  gcd3_scales(a, b, c, k)
  gcd3_scales(d, e, f, m)
  prove k == m
}

proof fn gcd_ignores_sign(a: Int, b: Int) {
  claim gcd(a, -b) == gcd(a, b)

  gcd_divides(a, b)
  divides_gcd(gcd(a, b), a, -b)
  divides_gcd(gcd(a, -b), a, b)
}

// Dividing three numbers by their greatest common factor is exact, and leaves lowest terms.
pub proof fn gcd3_divides(a: Int, b: Int, c: Int, sign: Int) {
  require sign == 1 or sign == -1

  spec factor = sign * gcd3(a, b, c)
  claim if factor != 0 {
    a / factor * factor == a
      and b / factor * factor == b
      and c / factor * factor == c
      and gcd3(a / factor, b / factor, c / factor) == 1
  }

  if factor != 0 {
    gcd3_is_common(a, b, c)
    prove a % factor == 0 and b % factor == 0 and c % factor == 0
    gcd3_scales(a / factor, b / factor, c / factor, factor)
  }
}

proof fn gcd3_is_common(a: Int, b: Int, c: Int) {
  claim divides(gcd3(a, b, c), a) and divides(gcd3(a, b, c), b) and divides(gcd3(a, b, c), c)

  gcd_divides(gcd(a, b), c)
}

pub proof fn gcd3_rotates(a: Int, b: Int, c: Int) {
  require gcd3(a, b, c) == 1
  claim gcd3(c, a, b) == 1

  gcd3_is_common(c, a, b)
  divides_gcd(gcd3(c, a, b), gcd(a, b), c)
}

// Two triples in lowest terms that are in proportion differ at most in sign.
pub proof fn proportions_agree(a: Int, b: Int, c: Int, d: Int, e: Int, f: Int) {
  require gcd3(a, b, c) == 1, gcd3(d, e, f) == 1, a * e == b * d, b * f == c * e, a * f == c * d
  claim (a == d and b == e and c == f) or (a == -d and b == -e and c == -f)

  (k, m) = if a != 0 { (d, a) } else if b != 0 { (e, b) } else { (f, c) }
  prove k * a == m * d and k * b == m * e and k * c == m * f
  gcd3_scales(a, b, c, k)
  gcd3_scales(d, e, f, m)
  prove m != 0 and (k == m or k == -m)
}
