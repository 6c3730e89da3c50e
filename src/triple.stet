// Points and lines in machine integers, which the search needs for speed. They're still exact: a
// result that doesn't fit is none, and is never rounded.
import big { Integer }
import ./factors { gcd, gcd3 }
import ./geometry { Line, Point, lies_on }
import ./paper { Item, Paper }

part proofs/triple

// A sum of three products of these fits in an i128.
type Coordinate = Int where -(1 << 62) <= it <= 1 << 62

// The point (x/w, y/w), or the line whose a, b and c are x, y and w. It's in lowest terms, and the
// first of w, x and y that isn't 0 is positive, so each point and each line has one form.
pub type Triple {
  pub readonly x: Coordinate,
  pub readonly y: Coordinate,
  pub readonly w: Coordinate,
}
  claim gcd3(@w, @x, @y) == 1
  claim @w > 0 or (@w == 0 and (@x > 0 or (@x == 0 and @y > 0)))

// The triple is exactly this point or line. A line's three numbers may all have the other sign.
pub spec fn Triple.stands_for(self, item: Item) -> Bool {
  match item {
    :point(point) => @x == point.x.value() and @y == point.y.value() and @w == point.w.value()
    :line(line) => (@x == line.a.value() and @y == line.b.value() and @w == line.c.value())
      or (@x == -line.a.value() and @y == -line.b.value() and @w == -line.c.value())
  }
}

pub spec fn Triple.is_cross_of(self, a: Triple, b: Triple) -> Bool {
  opaque

  @is_reduced_from(a.y * b.w - a.w * b.y, a.w * b.x - a.x * b.w, a.x * b.y - a.y * b.x)
}

// The triple is (x, y, w) with a common factor taken out.
spec fn Triple.is_reduced_from(self, x: Int, y: Int, w: Int) -> Bool {
  factor = signed_factor(x, y, w)
  factor != 0 and @x * factor == x and @y * factor == y and @w * factor == w
}

spec fn signed_factor(x: Int, y: Int, w: Int) -> Int {
  if w < 0 or (w == 0 and (x < 0 or (x == 0 and y < 0))) { -gcd3(w, x, y) } else { gcd3(w, x, y) }
}

pub fn Triple.grid_point(x: Coordinate, y: Coordinate) -> Triple { Triple { x, y, w: 1 } }

pub fn Triple.of(item: Item) -> Triple? {
  claim if result is some(triple) { triple.stands_for(item) }

  match item {
    :point(point) => reduced(try point.x.to_int(), try point.y.to_int(), try point.w.to_int())
    :line(line) => {
      proof factors.gcd3_rotates(line.a.value(), line.b.value(), line.c.value())
      reduced(try line.a.to_int(), try line.b.to_int(), try line.c.to_int())
    }
  }
}

pub fn Triple.to_point(self) -> Point {
  point = Point.of(Integer.from_int(@x), Integer.from_int(@y), Integer.from_int(@w))
  point else panic("only a crossing on the paper is used as a point")
}

// Returns the line through two different points, or the crossing of two different lines. The
// crossing of parallel lines has a w of 0, and so is on no paper.
pub fn Triple.cross(self, other: Triple) -> Triple? {
  claim if result is some(triple) { triple.is_cross_of(self, other) }

  reduced(
    i128(@y) * other.w - i128(@w) * other.y,
    i128(@w) * other.x - i128(@x) * other.w,
    i128(@x) * other.y - i128(@y) * other.x,
  )
}

// Returns true if one of the two is a point on the other.
pub fn Triple.touches(self, other: Triple) -> Bool {
  i128(@x) * other.x + i128(@y) * other.y + i128(@w) * other.w == 0
}

pub fn Triple.is_within(self, width: Coordinate, height: Coordinate) -> Bool {
  @w > 0 and 0 <= @x <= i128(width) * @w and 0 <= @y <= i128(height) * @w
}

fn reduced(x: i128, y: i128, w: i128) -> Triple? {
  claim if result is some(triple) { triple.is_reduced_from(x, y, w) }

  sign = if (w, x, y) < (0, 0, 0) { -1 } else { 1 }
  proof factors.gcd3_divides(w, x, y, sign)
  if Coordinate.of(x) is some(a) and Coordinate.of(y) is some(b) and Coordinate.of(w) is some(c) {
    proof factors.std_agrees(c, a)
    factor = sign * c.gcd(a).gcd(b)
    return Triple { x: a / factor, y: b / factor, w: c / factor }
  }

  // This is much slower, and is seldom needed.
  factor = sign * wide_gcd(wide_gcd(w, x), y)
  Triple {
    x: try Coordinate.of(x / factor),
    y: try Coordinate.of(y / factor),
    w: try Coordinate.of(w / factor),
  }
}

fn wide_gcd(first: i128, second: i128) -> i128 {
  claim result == gcd(first, second)

  var a = first, b = second
  while b != 0 { (a, b) = (b, a % b) }
  a.abs()
}
