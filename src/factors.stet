// Greatest common factors, on which lowest terms rest. The one in `big` isn't proved.
import big { Integer }

part proofs/factors

// Euclid's definition. It's 0 only if both numbers are.
pub spec fn gcd(a: Int, b: Int) -> Int {
  decreases b.abs()
  claim result >= 0 and (result == 0) == (a == 0 and b == 0)

  if b == 0 { a.abs() } else { gcd(b, a % b) }
}

pub spec fn gcd3(a: Int, b: Int, c: Int) -> Int { gcd(gcd(a, b), c) }

pub fn greatest_common_factor(first: Integer, second: Integer) -> Integer {
  claim result.value() == gcd(first.value(), second.value())

  var a = first, b = second
  loop {
    invariant gcd(a.value(), b.value()) == gcd(first.value(), second.value())

    if small(a) is some(m) and small(b) is some(n) {
      proof std_agrees(m, n)
      return Integer.from_int(m.gcd(n))
    }

    if 0 <= a.magnitude.bit_length() - b.magnitude.bit_length() <= 16 {
      (a, b) = skip_ahead(a, b)
    } else {
      division = a.div_rem_truncated(b) else return a.abs()
      (a, b) = (b, division.remainder)
    }
  }
}

fn small(number: Integer) -> Int? {
  value = try number.to_int()
  if value > Int.min_value() { value } else { none }
}

// Takes many of Euclid's steps at once on two long numbers of about the same size, by guessing the
// quotients from their leading bits (Lehmer's method). A wrong guess only costs time, since a step
// with any quotient keeps the common factors.
fn skip_ahead(a: Integer, b: Integer) -> (Integer, Integer) {
  claim gcd(result.0.value(), result.1.value()) == gcd(a.value(), b.value())

  shift = a.magnitude.bit_length() - 62
  var x = a.shr(shift).to_int() else panic("62 bits fit")
  var y = b.shr(shift).to_int() else panic("b is no longer than a")

  var p = 1, q = 0, r = 0, s = 1
  while y.abs() > 1 << 31 {
    // The pair has become (pa + qb, ra + sb), whose leading bits are about x and y.
    invariant gcd(p * a.value() + q * b.value(), r * a.value() + s * b.value())
      == gcd(a.value(), b.value())

    quotient = x / y
    proof euclid_step(p * a.value() + q * b.value(), r * a.value() + s * b.value(), quotient)
    (x, y) = (y, x - quotient * y)
    (p, q, r, s) = (r, s, p - quotient * r, q - quotient * s)
  }

  (a.mul_int(p).add(b.mul_int(q)), a.mul_int(r).add(b.mul_int(s)))
}
