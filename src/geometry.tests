import ./helpers { at, joining }

type Small = Int where -6 <= it <= 6
type Scale = Int where -6 <= it <= 6 and it != 0

test "lines cross at an exact fraction" {
  point = crossing(joining(at(0, 0), at(2, 1)), joining(at(0, 1), at(1, 0)))
  expect point?.coordinates() == "(2/3, 1/3)"
}

test "parallel lines don't cross, and nor does a line cross itself" {
  line = joining(at(0, 0), at(2, 1))
  expect crossing(line, joining(at(0, 1), at(4, 3))) is none
  expect crossing(line, line) is none
}

test "lines that are nearly parallel do cross" {
  far = Int.max_value()
  point = crossing(joining(at(0, 0), at(far, 1)), joining(at(0, 1), at(far - 1, 2)))
  expect point?.coordinates() == "(-85070591730234615838173535747377725442, -9223372036854775806)"
}

test "a point has one form" (x: Small, y: Small, w: Scale, scale: Scale) {
  expect at(x * scale, y * scale, w * scale) == at(x, y, w)
}

test "a line has one form" (x: Small, y: Small, dx: Small, dy: Small, step: Scale, w: Scale) {
  if dx == 0 and dy == 0 { return }
  further = at(x * w + dx * step, y * w + dy * step, w)
  expect joining(further, at(x, y)) == joining(at(x, y), at(x + dx, y + dy))
}

expect line_through(at(1, 2), at(2, 4, 2)) is none
expect at(0, -3, 6).coordinates() == "(0, -1/2)"
expect joining(at(3, 0), at(7, 1)).equation() == "x - 4y = 3"
expect joining(at(0, -1), at(-1, 1)).equation() == "2x + y = -1"
expect joining(at(0, 1, 2), at(2, 1, 2)).equation() == "2y = 1"
expect joining(at(0, 5), at(0, 1)).equation() == "x = 0"
