fn number(limbs: [u64], is_negative: Bool) -> Integer {
  Integer.from_sign_and_magnitude(is_negative, big.Nat.from_limbs(limbs))
}

// The answer is proved, but not that it comes: this would catch a panic or an endless loop.
test "it agrees with the library" (limbs: [List<u64>; 3], signs: [Bool; 2]) {
  shared = number(limbs[2], false).add_int(1)
  (a, b) = (number(limbs[0], signs[0]).mul(shared), number(limbs[1], signs[1]).mul(shared))
  expect greatest_common_factor(a, b) == a.magnitude.gcd(b.magnitude).to_integer()
}

test "numbers around the size of a machine word" {
  a = Integer.from_int(each(-1, 1)).shl(each(61, 62, 63, 64, 126)).add_int(each(-1, 0, 1))
  b = Integer.from_int(each(-1, 0, 1)).shl(each(0, 31, 62, 63, 64)).add_int(each(-1, 0, 1))
  expect greatest_common_factor(a, b) == a.magnitude.gcd(b.magnitude).to_integer()
  expect greatest_common_factor(b, a) == greatest_common_factor(a, b)
}

test "neighboring Fibonacci numbers, which take the most steps" {
  var a = Integer.from_int(0), b = Integer.from_int(1)
  for _ in 0..5000 { (a, b) = (b, a.add(b)) }
  expect greatest_common_factor(a.mul_int(6), b.mul_int(-6)) == Integer.from_int(6)
}
