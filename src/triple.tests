import ./helpers { at, joining }

fn triple(item: Item) -> Triple { Triple.of(item) else panic("it doesn't fit") }

// Scaling small numbers reaches both ways of reducing, and results that don't fit.
type Sample { x: i8, y: i8, w: u8, scale: u32 }

fn Sample.point(self) -> Point {
  at(Int(@x) * @scale + @y, Int(@y) * @scale + @x, Int(@w) * @scale + 1)
}

test "joins and crossings are those of exact geometry" (samples: [Sample; 4]) {
  points = samples.map(sample => sample.point())
  (p, q) = (triple(:point(points[0])), triple(:point(points[1])))
  expect p.to_point() == points[0]
  first = geometry.line_through(points[0], points[1]) else return
  expect p.cross(q) == Triple.of(:line(first))

  second = geometry.line_through(points[2], points[3]) else return
  l = Triple.of(:line(first)) else return
  m = Triple.of(:line(second)) else return
  expect m.touches(p) == second.contains(points[0])
  if geometry.crossing(first, second) is some(point) {
    expect l.cross(m) == Triple.of(:point(point))
  }
}

test "a result that fits only once it's reduced" {
  far = (1 << 61) + 1
  (p, q) = (triple(:point(at(1, 1, far))), triple(:point(at(far - 2, far - 2, far))))
  expect p.cross(q) == triple(:line(joining(at(0, 0), at(1, 1))))
}

test "a result that doesn't fit is none" {
  far = (1 << 61) + 1
  expect triple(:point(at(1, 0, far))).cross(triple(:point(at(2, 1, far - 2)))) is not none
  expect triple(:point(at(7, 0, far))).cross(triple(:point(at(1, 5, far - 2)))) is none
}

test "parallel lines cross on no paper, and the edge is on it" {
  low = triple(:line(joining(at(0, 0), at(2, 1))))
  high = triple(:line(joining(at(0, 1), at(2, 2))))
  expect low.cross(high)?.is_within(60, 60) == false
  expect Triple.grid_point(2, 0).is_within(2, 1)
  expect not triple(:point(at(7, 0, 3))).is_within(2, 1)
}
