// The search's machine integers stand for exactly the points and lines that the rules use.
// - That a result which fits is never given as none is only tested. It would cost an answer, since
//   the search notes a gap, but couldn't make one false.
part of triple

pub proof fn one_triple_for_an_item(a: Triple, b: Triple, item: Item) {
  require a.stands_for(item), b.stands_for(item)
  claim a == b
}

pub proof fn touches_exactly(a: Triple, b: Triple, point: Point, line: Line) {
  require a.stands_for(:point(point)), b.stands_for(:line(line))
  claim a.touches(b) == lies_on(point, line) and b.touches(a) == lies_on(point, line)
}

pub proof fn is_within_exactly(a: Triple, point: Point, paper: Paper) {
  require a.stands_for(:point(point))
  claim a.is_within(paper.width, paper.height) == paper.covers(point)
}

pub proof fn joins_exactly(a: Triple, b: Triple, p: Point, q: Point, line: Line) {
  require a.stands_for(:point(p)), b.stands_for(:point(q)), lies_on(p, line), lies_on(q, line)
  claim every join: Triple {
    if join.is_cross_of(a, b) { join.stands_for(:line(line)) }
  } by {
    is_the_only_line(join, a, b, line)
  }
}

pub proof fn is_the_only_line(join: Triple, a: Triple, b: Triple, line: Line) {
  require join.is_cross_of(a, b)
  require line.a.value() * a.x + line.b.value() * a.y + line.c.value() * a.w == 0
  require line.a.value() * b.x + line.b.value() * b.y + line.c.value() * b.w == 0
  claim join.stands_for(:line(line))

  factors.gcd3_rotates(line.a.value(), line.b.value(), line.c.value())
  touches_both(a, b, join, line.a.value(), line.b.value(), line.c.value())
}

pub proof fn one_line_for_a_triple(a: Triple, l: Line, m: Line) {
  about a.stands_for(:line(l)), a.stands_for(:line(m))

  require a.stands_for(:line(l)), a.stands_for(:line(m))

  claim l == m

  l.a.equals_by_value(m.a)
  l.b.equals_by_value(m.b)
  l.c.equals_by_value(m.c)
}

pub proof fn crosses_exactly(a: Triple, b: Triple, l: Line, m: Line, point: Point) {
  require a.stands_for(:line(l)), b.stands_for(:line(m)), lies_on(point, l), lies_on(point, m)
  claim every crossing: Triple {
    if crossing.is_cross_of(a, b) { crossing.stands_for(:point(point)) }
  } by {
    touches_both(a, b, crossing, point.x.value(), point.y.value(), point.w.value())
  }
}

// Only the cross of two triples touches them both.
proof fn touches_both(a: Triple, b: Triple, t: Triple, x: Int, y: Int, w: Int) {
  require t.is_cross_of(a, b)
  require gcd3(w, x, y) == 1, a.x * x + a.y * y + a.w * w == 0, b.x * x + b.y * y + b.w * w == 0
  claim (t.x == x and t.y == y and t.w == w) or (t.x == -x and t.y == -y and t.w == -w)

  (cx, cy, cw) = (a.y * b.w - a.w * b.y, a.w * b.x - a.x * b.w, a.x * b.y - a.y * b.x)
  factor = signed_factor(cx, cy, cw)
  prove cw * x == cx * w
  prove cw * y == cy * w
  prove factor * (t.w * x - t.x * w) == 0
  prove factor * (t.x * y - t.y * x) == 0
  prove factor * (t.w * y - t.y * w) == 0
  factors.proportions_agree(t.w, t.x, t.y, w, x, y)
}
