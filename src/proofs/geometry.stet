// Each point and each line has one form, so `==` can't miss an exact hit.
part of geometry

pub proof fn one_form_for_a_point(p: Point, q: Point) {
  claim (p == q) == same_place(p, q)

  if same_place(p, q) {
    factors.lowest_terms_agree(
      p.w.value(),
      p.x.value(),
      p.y.value(),
      q.w.value(),
      q.w.value(),
      q.x.value(),
      q.y.value(),
      p.w.value(),
    )
    p.x.equals_by_value(q.x)
    p.y.equals_by_value(q.y)
    p.w.equals_by_value(q.w)
  }
}

pub proof fn one_point_on_two_lines(l: Line, m: Line, p: Point, q: Point) {
  require not are_parallel(l, m), lies_on(p, l), lies_on(p, m), lies_on(q, l), lies_on(q, m)
  claim p == q

  dx = p.x.value() * q.w.value() - q.x.value() * p.w.value()
  dy = p.y.value() * q.w.value() - q.y.value() * p.w.value()
  prove l.a.value() * dx + l.b.value() * dy == 0
  prove m.a.value() * dx + m.b.value() * dy == 0
  only_zero_solves(l.a.value(), l.b.value(), m.a.value(), m.b.value(), dx, dy)

  one_form_for_a_point(p, q)
}

pub proof fn one_line_through_two_points(p: Point, q: Point, l: Line, m: Line) {
  require not same_place(p, q), lies_on(p, l), lies_on(q, l), lies_on(p, m), lies_on(q, m)
  claim l == m

  if not are_parallel(l, m) { one_point_on_two_lines(l, m, p, q) }
  one_parallel_through_a_point(p, l, m)
}

pub proof fn one_parallel_through_a_point(p: Point, l: Line, m: Line) {
  require are_parallel(l, m), lies_on(p, l), lies_on(p, m)
  claim l == m

  (l_lead, m_lead) = if l.a.value() > 0 {
    (l.a.value(), m.a.value())
  } else {
    (l.b.value(), m.b.value())
  }

  prove l_lead > 0 and m_lead > 0
  prove m_lead * l.a.value() == l_lead * m.a.value()
    and m_lead * l.b.value() == l_lead * m.b.value()
  prove m_lead * l.c.value() * p.w.value() == l_lead * m.c.value() * p.w.value()
  factors.lowest_terms_agree(
    l.a.value(),
    l.b.value(),
    l.c.value(),
    m_lead,
    m.a.value(),
    m.b.value(),
    m.c.value(),
    l_lead,
  )
  l.a.equals_by_value(m.a)
  l.b.equals_by_value(m.b)
  l.c.equals_by_value(m.c)
}

proof fn only_zero_solves(a: Int, b: Int, c: Int, d: Int, x: Int, y: Int) {
  require a * d != c * b, a * x + b * y == 0, c * x + d * y == 0
  claim x == 0 and y == 0

  prove (a * d - c * b) * x == 0
  prove (a * d - c * b) * y == 0
}

pub proof fn whole_point_has_no_fraction(point: Point, x: Int, y: Int) {
  require point.x.value() == x * point.w.value(), point.y.value() == y * point.w.value()
  claim point.w.value() == 1

  factors.gcd3_scales(1, x, y, point.w.value())
}
