// Descriptions are read from their words, and compared with textbook formulas in plain fractions.
import big { Integer }

// A fraction that's never reduced.
data Ratio { top: Integer, bottom: Integer }

fn ratio(top: Int, bottom: Int = 1) -> Ratio {
  Ratio { top: Integer.from_int(top), bottom: Integer.from_int(bottom) }
}

fn Ratio.plus(self, other: Ratio) -> Ratio {
  Ratio {
    top: @top.mul(other.bottom).add(other.top.mul(@bottom)),
    bottom: @bottom.mul(other.bottom),
  }
}

fn Ratio.minus(self, other: Ratio) -> Ratio { @plus(other.times(ratio(-1))) }

fn Ratio.times(self, other: Ratio) -> Ratio {
  Ratio { top: @top.mul(other.top), bottom: @bottom.mul(other.bottom) }
}

fn Ratio.over(self, other: Ratio) -> Ratio {
  @times(Ratio { top: other.bottom, bottom: other.top })
}

data Vector { x: Ratio, y: Ratio }

fn Vector.plus(self, other: Vector) -> Vector {
  Vector { x: @x.plus(other.x), y: @y.plus(other.y) }
}

fn Vector.minus(self, other: Vector) -> Vector { @plus(other.times(ratio(-1))) }

fn Vector.times(self, scale: Ratio) -> Vector { Vector { x: @x.times(scale), y: @y.times(scale) } }

fn Vector.dot(self, other: Vector) -> Ratio { @x.times(other.x).plus(@y.times(other.y)) }

fn Vector.turned(self) -> Vector { Vector { x: @y.times(ratio(-1)), y: @x } }

fn Vector.point(self) -> Point {
  Point.of(@x.top.mul(@y.bottom), @y.top.mul(@x.bottom), @x.bottom.mul(@y.bottom))
    else panic("nothing is divided by 0")
}

// Small coordinates often coincide or line up, and long ones overflow any machine number.
type Small = Int where -2 <= it <= 2
type Spot = small(Small, Small) | long(Int, Int, u32)

fn Spot.vector(self) -> Vector {
  match self {
    :small(x, y) => Vector { x: ratio(x, 2), y: ratio(y) }
    :long(x, y, w) => Vector { x: ratio(x, Int(w) + 1), y: ratio(y, Int(w) + 2) }
  }
}

// Returns what the words describe, or the mistake. `l` is the line Q R, if there is one.
fn described(words: Str, p: Vector, q: Vector, r: Vector) -> Text {
  var scope = Scope()
  for (name, vector) in [("P", p), ("Q", q), ("R", r)] {
    scope.define(name, :point(vector.point()))
  }

  if geometry.line_through(q.point(), r.point()) is some(line) { scope.define("l", :line(line)) }
  var statement = copy notation.statements(words)[0]
  item = read(edit statement, scope) catch e { return e.message }
  statement.end()
  item.exact_text()
}

fn Vector.text(self) -> Text { @point().coordinates() }

test "a midpoint and a quarter turn follow their formulas" (a: Spot, b: Spot) {
  (p, q) = (a.vector(), b.vector())
  expect described("midpoint of P Q", p, q, q) == p.plus(q).times(ratio(1, 2)).text()
  expect described("quarter turn of P about Q", p, q, q) == q.plus(p.minus(q).turned()).text()
}

test "a foot and a reflection follow their formulas" (a: Spot, b: Spot, c: Spot) {
  (p, q, r) = (a.vector(), b.vector(), c.vector())
  if q.point() == r.point() { return }
  along = r.minus(q)
  foot = q.plus(along.times(p.minus(q).dot(along).over(along.dot(along))))
  expect described("foot of P on l", p, q, r) == foot.text()
  expect described("reflection of P in l", p, q, r) == foot.times(ratio(2)).minus(p).text()
}

test "a bisector is the line through the midpoint and a point that's square to it" (
  a: Spot,
  b: Spot,
) {
  (p, q) = (a.vector(), b.vector())
  middle = p.plus(q).times(ratio(1, 2))
  line = geometry.line_through(middle.point(), middle.plus(q.minus(p).turned()).point())
  expect described("perpendicular bisector of P Q", p, q, q)
    == (line?.equation() else "a segment needs two different ends")
}

fn centers(p: Vector, q: Vector, r: Vector) -> List<Text> {
  ["centroid", "orthocenter", "circumcenter"].map(center => described("{center} of P Q R", p, q, r))
}

test "the centers follow their formulas" (a: Spot, b: Spot, c: Spot) {
  (p, q, r) = (a.vector(), b.vector(), c.vector())
  (u, v) = (q.minus(p), r.minus(p))
  twice_area = u.turned().dot(v)
  if twice_area.top.is_zero() {
    expect centers(p, q, r) == List.filled(3, "the three points are on one line")
    return
  }

  spoke = v.times(u.dot(u)).minus(u.times(v.dot(v))).turned().times(ratio(-1, 2).over(twice_area))
  (circumcenter, sum) = (p.plus(spoke), p.plus(q).plus(r))

  // The orthocenter is found by Euler's line.
  orthocenter = sum.minus(circumcenter.times(ratio(2)))
  expect centers(p, q, r)
    == [sum.times(ratio(1, 3)).text(), orthocenter.text(), circumcenter.text()]
}

test "a hair decides whether three points make a triangle" {
  hair = Ratio { top: Integer.from_int(1), bottom: Integer.from_int(10).pow(each(1, 19, 400)) }
  p = Vector { x: ratio(1, 3), y: ratio(2, 7) }
  q = Vector { x: ratio(3), y: ratio(1) }
  on_line = each(p, q, q.plus(q.minus(p).times(hair)))
  off_line = on_line.plus(Vector { x: hair.times(hair), y: ratio(0) })
  for (a, b, c) in [(p, q, on_line), (q, on_line, p), (on_line, p, q)] {
    expect centers(a, b, c) == List.filled(3, "the three points are on one line")
  }

  expect centers(p, q, off_line).all(center => center.starts_with("("))
}
