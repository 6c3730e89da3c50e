// The constructions for a reflection, a bisector and the centers have the properties that define
// those words.
part of geometry

// In the plane, the vectors at right angles to (a, b) all have one direction.
proof fn one_direction(a: Int, b: Int, u: Int, v: Int, x: Int, y: Int) {
  require a != 0 or b != 0, u != 0 or v != 0, a * u + b * v == 0
  claim (a * x + b * y == 0) == (u * y == v * x)
}

proof fn stays_on_line(p: Point, q: Point, line: Line) {
  require lies_on(p, line)
  claim lies_on(q, line) == (line.a.value() * dx(p, q) + line.b.value() * dy(p, q) == 0)

  (a, b, c) = (line.a.value(), line.b.value(), line.c.value())
  prove a * dx(p, q) + b * dy(p, q)
    == p.w.value() * (a * q.x.value() + b * q.y.value() + c * q.w.value())
}

proof fn third_point_on_line(p: Point, q: Point, r: Point, line: Line) {
  require not same_place(p, q), lies_on(p, line), lies_on(q, line)
  claim lies_on(r, line) == are_in_line(p, q, r)

  stays_on_line(p, q, line)
  stays_on_line(p, r, line)
}

proof fn square_to_segment(p: Point, q: Point, segment: Line, line: Line) {
  require not same_place(p, q), lies_on(p, segment), lies_on(q, segment)
  require line.a.value() * segment.a.value() + line.b.value() * segment.b.value() == 0
  claim is_square_to(p, q, line)

  stays_on_line(p, q, segment)
}

proof fn on_square_line(p: Point, q: Point, line: Line, r: Point, s: Point) {
  require not same_place(p, q), is_square_to(p, q, line), lies_on(r, line)
  claim lies_on(s, line) == are_square(p, q, r, s)

  stays_on_line(r, s, line)
}

proof fn square_to_two_sides(p: Point, q: Point, r: Point, l: Line, m: Line) {
  require not same_place(p, q), is_square_to(p, q, l)
  require not same_place(p, r), is_square_to(p, r, m)
  claim are_parallel(l, m) == are_in_line(p, q, r)

  one_direction(l.a.value(), l.b.value(), -dy(p, q), dx(p, q), m.b.value(), -m.a.value())
}

proof fn altitudes_meet(p: Point, q: Point, r: Point, l: Line, m: Line, center: Point) {
  require not same_place(p, q), is_square_to(p, q, l), lies_on(r, l), lies_on(center, l)
  require not same_place(p, r), is_square_to(p, r, m), lies_on(q, m), lies_on(center, m)
  claim are_square(center, p, q, r) and are_square(center, q, p, r) and are_square(center, r, p, q)

  on_square_line(p, q, l, center, r)
  on_square_line(p, r, m, center, q)

  // The third altitude's dot product is the difference of the other two.
  prove dx(center, p) * dx(q, r) == dx(p, r) * dx(center, q) - dx(p, q) * dx(center, r)
  prove dy(center, p) * dy(q, r) == dy(p, r) * dy(center, q) - dy(p, q) * dy(center, r)
}

proof fn twice_as_far(point: Point, foot: Point, far: Point, line: Line) {
  require is_halfway(foot, point, far), is_square_to(point, foot, line)
  claim is_square_to(point, far, line)

  prove dx(point, far) * foot.w.value() == 2 * dx(point, foot) * far.w.value()
  prove dy(point, far) * foot.w.value() == 2 * dy(point, foot) * far.w.value()
  prove (dx(point, far) * line.b.value() - dy(point, far) * line.a.value()) * foot.w.value() == 0
}

// The squares of the distances to q and to p differ by 2 (q - p) . (middle - point).
proof fn square_at_the_middle(p: Point, q: Point, middle: Point, point: Point) {
  require is_halfway(middle, p, q)
  claim are_square(p, q, middle, point) == is_equidistant(point, p, q)

  (pw, qw, mw, w) = (p.w.value(), q.w.value(), middle.w.value(), point.w.value())
  (px, py) = (dx(point, p) * qw, dy(point, p) * qw)
  (qx, qy) = (dx(point, q) * pw, dy(point, q) * pw)

  // A difference of squares is the product of a difference and a sum.
  prove qx - px == dx(p, q) * w and qy - py == dy(p, q) * w
  prove (qx + px) * mw == -2 * dx(middle, point) * pw * qw
  prove (qy + py) * mw == -2 * dy(middle, point) * pw * qw
  zero_together(
    px * px + py * py - qx * qx - qy * qy,
    mw,
    dx(p, q) * dx(middle, point) + dy(p, q) * dy(middle, point),
    2 * pw * qw * w,
  )
}

proof fn zero_together(a: Int, a_scale: Int, b: Int, b_scale: Int) {
  require a_scale > 0, b_scale > 0, a * a_scale == b * b_scale
  claim (a == 0) == (b == 0)
}

proof fn two_thirds_of_a_median(p: Point, q: Point, r: Point, middle: Point, center: Point) {
  require is_halfway(middle, p, q)
  require dx(center, r) * middle.w.value() == -2 * dx(center, middle) * r.w.value()
  require dy(center, r) * middle.w.value() == -2 * dy(center, middle) * r.w.value()
  claim balances(center, p, q, r)

  (pw, qw, rw, mw) = (p.w.value(), q.w.value(), r.w.value(), middle.w.value())

  // The vectors to p and q add up to twice the one to the middle, which the one to r cancels.
  prove (dx(center, p) * qw + dx(center, q) * pw) * mw == 2 * dx(center, middle) * pw * qw
  prove (dy(center, p) * qw + dy(center, q) * pw) * mw == 2 * dy(center, middle) * pw * qw
  prove (dx(center, p) * qw * rw + dx(center, q) * pw * rw + dx(center, r) * pw * qw) * mw == 0
  prove (dy(center, p) * qw * rw + dy(center, q) * pw * rw + dy(center, r) * pw * qw) * mw == 0
}
