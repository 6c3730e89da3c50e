// Exact points and lines in the plane. Numbers have no limit on their size, and nothing is rounded.
//
// Points and lines are each three whole numbers in lowest terms, so that every one has a single
// form, and `==` and Sets can tell them apart.
import big { Integer }
import ./factors { gcd3, greatest_common_factor }

part proofs/geometry, proofs/descriptions

pub data Fraction { top: Integer, bottom: Integer } where not bottom.is_zero()

// The point (x/w, y/w).
pub type Point { pub readonly x: Integer, pub readonly y: Integer, pub readonly w: Integer }
  claim @w.value() > 0
  claim gcd3(@w.value(), @x.value(), @y.value()) == 1

// The points (x, y) for which ax + by + c = 0.
pub type Line { pub readonly a: Integer, pub readonly b: Integer, pub readonly c: Integer }
  claim @a.value() > 0 or (@a.value() == 0 and @b.value() > 0)
  claim gcd3(@a.value(), @b.value(), @c.value()) == 1

pub spec fn lies_on(point: Point, line: Line) -> Bool {
  line.a.value() * point.x.value()
      + line.b.value() * point.y.value()
      + line.c.value() * point.w.value()
    == 0
}

pub spec fn same_place(p: Point, q: Point) -> Bool {
  p.x.value() * q.w.value() == q.x.value() * p.w.value()
    and p.y.value() * q.w.value() == q.y.value() * p.w.value()
}

// A line counts as parallel to itself.
pub spec fn are_parallel(l: Line, m: Line) -> Bool {
  l.a.value() * m.b.value() == m.a.value() * l.b.value()
}

// The vector from p to q is (dx, dy) / (p.w q.w).
spec fn dx(p: Point, q: Point) -> Int { q.x.value() * p.w.value() - p.x.value() * q.w.value() }

spec fn dy(p: Point, q: Point) -> Int { q.y.value() * p.w.value() - p.y.value() * q.w.value() }

// The vector from p to `middle` equals the one from there to q.
spec fn is_halfway(middle: Point, p: Point, q: Point) -> Bool {
  dx(p, middle) * q.w.value() == dx(middle, q) * p.w.value()
    and dy(p, middle) * q.w.value() == dy(middle, q) * p.w.value()
}

// The vector from p to q is at right angles to the line, or is 0.
spec fn is_square_to(p: Point, q: Point, line: Line) -> Bool {
  dx(p, q) * line.b.value() == dy(p, q) * line.a.value()
}

// The vectors from p to q and from r to s are at right angles, or one is 0.
spec fn are_square(p: Point, q: Point, r: Point, s: Point) -> Bool {
  dx(p, q) * dx(r, s) + dy(p, q) * dy(r, s) == 0
}

spec fn is_equidistant(point: Point, p: Point, q: Point) -> Bool {
  (dx(point, p) * dx(point, p) + dy(point, p) * dy(point, p)) * q.w.value() * q.w.value()
    == (dx(point, q) * dx(point, q) + dy(point, q) * dy(point, q)) * p.w.value() * p.w.value()
}

// The vectors from the center to the three corners add up to 0.
spec fn balances(center: Point, p: Point, q: Point, r: Point) -> Bool {
  (pw, qw, rw) = (p.w.value(), q.w.value(), r.w.value())
  dx(center, p) * qw * rw + dx(center, q) * pw * rw + dx(center, r) * pw * qw == 0
    and dy(center, p) * qw * rw + dy(center, q) * pw * rw + dy(center, r) * pw * qw == 0
}

// This includes two or three that are the same.
spec fn are_in_line(p: Point, q: Point, r: Point) -> Bool {
  dx(p, q) * dy(p, r) == dy(p, q) * dx(p, r)
}

// Returns ad - bc.
fn determinant(a: Integer, b: Integer, c: Integer, d: Integer) -> Integer {
  claim result.value() == a.value() * d.value() - b.value() * c.value()

  a.mul(d).sub(b.mul(c))
}

fn divide_exactly(number: Integer, divisor: Integer) -> Integer {
  claim result.value() * divisor.value() == number.value() and divisor.value() != 0

  division = number.div_rem_truncated(divisor) else panic("a common factor isn't 0")
  if not division.remainder.is_zero() { panic("a common factor leaves no remainder") }
  division.quotient
}

// Divides three numbers by their greatest common factor, so that the first that isn't 0 is
// positive.
fn lowest_terms(a: Integer, b: Integer, c: Integer) -> (Integer, Integer, Integer) {
  claim gcd3(result.0.value(), result.1.value(), result.2.value()) == 1

  size = greatest_common_factor(greatest_common_factor(a, b), c)
  is_negative = if a.is_zero() { b.negative } else { a.negative }
  factor = Integer.from_sign_and_magnitude(is_negative, size.magnitude)
  lowest = (divide_exactly(a, factor), divide_exactly(b, factor), divide_exactly(c, factor))
  proof factors.gcd3_scales(lowest.0.value(), lowest.1.value(), lowest.2.value(), factor.value())
  lowest
}

fn reduced_point(x: Integer, y: Integer, w: Integer) -> Point {
  proved require w.value() != 0
  claim result.x.value() * w.value() == x.value() * result.w.value()
  claim result.y.value() * w.value() == y.value() * result.w.value()

  (low_w, low_x, low_y) = lowest_terms(w, x, y)
  Point { x: low_x, y: low_y, w: low_w }
}

fn reduced_line(a: Integer, b: Integer, c: Integer) -> Line {
  proved require a.value() != 0 or b.value() != 0
  claim every point: Point {
    if a.value() * point.x.value() + b.value() * point.y.value() + c.value() * point.w.value()
        == 0 {
      lies_on(point, result)
    }
  }

  claim result.a.value() * b.value() == a.value() * result.b.value()

  (low_a, low_b, low_c) = lowest_terms(a, b, c)
  Line { a: low_a, b: low_b, c: low_c }
}

// Returns the point (x/w, y/w), or none if w is 0.
pub fn Point.of(x: Integer, y: Integer, w: Integer) -> Point? {
  claim (result is none) == (w.value() == 0)
  claim if result is some(point) {
    point.x.value() * w.value() == x.value() * point.w.value()
      and point.y.value() * w.value() == y.value() * point.w.value()
  }

  if w.is_zero() { none } else { reduced_point(x, y, w) }
}

pub fn Point.whole(x: Int, y: Int) -> Point {
  claim result.x.value() == x and result.y.value() == y and result.w.value() == 1

  Point { x: Integer.from_int(x), y: Integer.from_int(y), w: Integer.from_int(1) }
}

pub fn Point.at(x: Fraction, y: Fraction) -> Point {
  claim result.x.value() * x.bottom.value() == x.top.value() * result.w.value()
  claim result.y.value() * y.bottom.value() == y.top.value() * result.w.value()

  reduced_point(x.top.mul(y.bottom), y.top.mul(x.bottom), x.bottom.mul(y.bottom))
}

// Returns none if the two points are the same.
pub fn line_through(p: Point, q: Point) -> Line? {
  claim (result is none) == same_place(p, q)
  claim if result is some(line) { lies_on(p, line) and lies_on(q, line) }

  a = determinant(p.y, p.w, q.y, q.w)
  b = determinant(p.w, p.x, q.w, q.x)
  if a.is_zero() and b.is_zero() { return none }
  reduced_line(a, b, determinant(p.x, p.y, q.x, q.y))
}

// Returns none if the two lines are parallel or the same.
pub fn crossing(l: Line, m: Line) -> Point? {
  claim (result is none) == are_parallel(l, m)
  claim if result is some(point) { lies_on(point, l) and lies_on(point, m) }

  w = determinant(l.a, l.b, m.a, m.b)
  if w.is_zero() { return none }
  reduced_point(determinant(l.b, l.c, m.b, m.c), determinant(l.c, l.a, m.c, m.a), w)
}

pub fn Line.contains(self, point: Point) -> Bool {
  claim result == lies_on(point, self)

  @side_of(point) == 0
}

// Returns 0 for a point on the line, 1 for those on one side of it and -1 for those on the other.
pub fn Line.side_of(self, point: Point) -> Int {
  claim result
    == (
      @a.value() * point.x.value() + @b.value() * point.y.value() + @c.value() * point.w.value()
    ).sign()

  @a.mul(point.x).add(@b.mul(point.y)).add(@c.mul(point.w)).sign()
}

// Returns the point that's `share` of the way from p to q, which is (1 - share) p + share q.
pub fn point_along(p: Point, q: Point, share: Fraction) -> Point {
  spec p_part = (share.bottom.value() - share.top.value()) * q.w.value()
  spec q_part = share.top.value() * p.w.value()
  spec whole = share.bottom.value() * p.w.value() * q.w.value()
  claim result.x.value() * whole == (p_part * p.x.value() + q_part * q.x.value()) * result.w.value()
  claim result.y.value() * whole == (p_part * p.y.value() + q_part * q.y.value()) * result.w.value()

  p_weight = share.bottom.sub(share.top).mul(q.w)
  q_weight = share.top.mul(p.w)
  reduced_point(
    p_weight.mul(p.x).add(q_weight.mul(q.x)),
    p_weight.mul(p.y).add(q_weight.mul(q.y)),
    share.bottom.mul(p.w).mul(q.w),
  )
}

pub fn fraction(top: Int, bottom: Int) -> Fraction {
  Fraction { top: Integer.from_int(top), bottom: Integer.from_int(bottom) }
}

pub fn midpoint(p: Point, q: Point) -> Point {
  claim is_halfway(result, p, q)

  point_along(p, q, fraction(1, 2))
}

// Returns the line through `point` that's at right angles to the vector (a, b).
fn line_with_normal(a: Integer, b: Integer, point: Point) -> Line {
  proved require a.value() != 0 or b.value() != 0
  claim lies_on(point, result) and result.a.value() * b.value() == a.value() * result.b.value()

  reduced_line(a.mul(point.w), b.mul(point.w), a.mul(point.x).add(b.mul(point.y)).neg())
}

pub fn Line.parallel_through(self, point: Point) -> Line {
  claim lies_on(point, result) and are_parallel(result, self)

  line_with_normal(@a, @b, point)
}

pub fn Line.perpendicular_through(self, point: Point) -> Line {
  claim lies_on(point, result)
  claim result.a.value() * @a.value() + result.b.value() * @b.value() == 0

  line_with_normal(@b, @a.neg(), point)
}

// Returns the foot of the perpendicular from `point`.
pub fn Line.foot_of(self, point: Point) -> Point {
  claim lies_on(result, self) and is_square_to(point, result, self)

  crossing(self, @perpendicular_through(point)) else panic("a perpendicular isn't parallel")
}

pub fn Line.reflection_of(self, point: Point) -> Point {
  claim is_square_to(point, result, self)
  claim any middle: Point { lies_on(middle, self) and is_halfway(middle, point, result) }

  foot = @foot_of(point)
  reflection = point_along(point, foot, fraction(2, 1))
  proof twice_as_far(point, foot, reflection, self)
  reflection
}

// Turns counterclockwise, so about (0, 0) it takes (1, 0) to (0, 1).
pub fn quarter_turn(point: Point, center: Point) -> Point {
  // The vector (x, y) from the center becomes (-y, x).
  claim dx(center, result) * point.w.value() == -dy(center, point) * result.w.value()
  claim dy(center, result) * point.w.value() == dx(center, point) * result.w.value()

  reduced_point(
    center.x.add(center.y).mul(point.w).sub(point.y.mul(center.w)),
    center.y.sub(center.x).mul(point.w).add(point.x.mul(center.w)),
    point.w.mul(center.w),
  )
}

// Returns the line through `point` that's at right angles to the segment from p to q.
fn line_square_to(p: Point, q: Point, point: Point) -> Line? {
  claim (result is none) == same_place(p, q)
  claim if result is some(line) { lies_on(point, line) and is_square_to(p, q, line) }

  segment = try line_through(p, q)
  line = segment.perpendicular_through(point)
  proof square_to_segment(p, q, segment, line)
  line
}

// Returns the perpendicular bisector, or none if the two points are the same.
pub fn bisector(p: Point, q: Point) -> Line? {
  claim (result is none) == same_place(p, q)
  claim if result is some(line) { is_square_to(p, q, line) }
  claim every point: Point {
    if result is some(line) { lies_on(point, line) == is_equidistant(point, p, q) }
  }

  middle = midpoint(p, q)
  line = try line_square_to(p, q, middle)
  prove every point: Point { lies_on(point, line) == is_equidistant(point, p, q) } by {
    on_square_line(p, q, line, middle, point)
    square_at_the_middle(p, q, middle, point)
  }

  line
}

// Like the other centers, this is none if the three points are on one line.
pub fn centroid(p: Point, q: Point, r: Point) -> Point? {
  claim (result is none) == are_in_line(p, q, r)
  claim if result is some(center) { balances(center, p, q, r) }

  side = try line_through(p, q)
  proof third_point_on_line(p, q, r, side)
  if side.contains(r) { return none }
  middle = midpoint(p, q)
  center = point_along(r, middle, fraction(2, 3))
  proof two_thirds_of_a_median(p, q, r, middle, center)
  center
}

pub fn orthocenter(p: Point, q: Point, r: Point) -> Point? {
  claim (result is none) == are_in_line(p, q, r)
  claim if result is some(center) {
    are_square(center, p, q, r) and are_square(center, q, p, r) and are_square(center, r, p, q)
  }

  (l, m) = (try line_square_to(p, q, r), try line_square_to(p, r, q))
  proof square_to_two_sides(p, q, r, l, m)
  center = try crossing(l, m)
  proof altitudes_meet(p, q, r, l, m, center)
  center
}

pub fn circumcenter(p: Point, q: Point, r: Point) -> Point? {
  claim (result is none) == are_in_line(p, q, r)
  claim if result is some(center) {
    is_equidistant(center, p, q) and is_equidistant(center, p, r)
  }

  (l, m) = (try bisector(p, q), try bisector(p, r))
  proof square_to_two_sides(p, q, r, l, m)
  crossing(l, m)
}

fn fraction_text(top: Integer, bottom: Integer) -> Text {
  factor = greatest_common_factor(top, bottom)
  (above, below) = (divide_exactly(top, factor), divide_exactly(bottom, factor))
  if below.to_int() == 1 { "{above}" } else { "{above}/{below}" }
}

// Writes a point as "(4/3, 2)".
pub fn Point.coordinates(self) -> Text { "({fraction_text(@x, @w)}, {fraction_text(@y, @w)})" }

// Writes a term of an equation, such as "3x" or "x", without its sign.
fn term_text(factor: Integer, variable: Str) -> Text {
  if factor.abs().to_int() == 1 { variable } else { "{factor.abs()}{variable}" }
}

// Writes a line as "x - 4y = 3". In lowest terms, the first factor that isn't 0 is positive.
pub fn Line.equation(self) -> Text {
  var terms = List<Text>()
  if not @a.is_zero() { terms.push(term_text(@a, "x")) }
  if not @b.is_zero() { terms.push(term_text(@b, "y")) }
  "{terms.join(if @b.negative { " - " } else { " + " })} = {@c.neg()}"
}
