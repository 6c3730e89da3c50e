// The sides of a line that the four corners are on decide how much of it is on the paper.
part of paper

// This is 0 on the line, and has one sign on each side of it.
spec fn offset(line: Line, x: Int, y: Int) -> Int {
  line.a.value() * x + line.b.value() * y + line.c.value()
}

// A line's `a` is never negative, so the offset is least at the corner (0, low_y), and greatest at
// the opposite one.
spec fn Paper.low_y(self, line: Line) -> Int {
  if line.b.value() >= 0 { 0 } else { @height }
}

spec fn Paper.high_y(self, line: Line) -> Int {
  if line.b.value() >= 0 { @height } else { 0 }
}

spec fn Paper.least(self, line: Line) -> Int { offset(line, 0, @low_y(line)) }

spec fn Paper.greatest(self, line: Line) -> Int { offset(line, @width, @high_y(line)) }

spec fn is_slanted(line: Line) -> Bool { line.a.value() != 0 and line.b.value() != 0 }

spec fn Paper.overlap_by_offsets(self, line: Line) -> Overlap {
  if @least(line) > 0 or @greatest(line) < 0 {
    :nothing
  } else if is_slanted(line) and (@least(line) == 0 or @greatest(line) == 0) {
    :corner
  } else {
    :segment
  }
}

proof fn corners_decide(paper: Paper, line: Line) {
  spec overlap = paper.overlap_by_offsets(line)
  claim (overlap is :segment) == paper.has_two_points_of(line)
  claim (overlap is :nothing) == not any place: Place { paper.meets_at(line, place) }
  claim every place: Place {
    if overlap is :corner and paper.meets_at(line, place) { paper.is_corner(place) }
  }

  match overlap {
    :nothing => {
      prove every place: Place { not paper.meets_at(line, place) } by {
        if paper.meets_at(line, place) { between_corners(paper, line, place) }
      }
    }
    :corner => {
      corner = if paper.least(line) == 0 {
        Place { x: 0, y: paper.low_y(line), w: 1 }
      } else {
        Place { x: paper.width, y: paper.high_y(line), w: 1 }
      }

      prove every place: Place {
        if paper.meets_at(line, place) {
          place.x == corner.x * place.w and place.y == corner.y * place.w
        }
      } by {
        between_corners(paper, line, place)
      }
    }
    :segment => crosses_two_edges(paper, line)
  }
}

proof fn between_corners(paper: Paper, line: Line, place: Place) {
  require paper.meets_at(line, place)
  claim paper.least(line) <= 0 <= paper.greatest(line)
  claim if is_slanted(line) and paper.least(line) == 0 {
    place.x == 0 and place.y == paper.low_y(line) * place.w
  }

  claim if is_slanted(line) and paper.greatest(line) == 0 {
    place.x == paper.width * place.w and place.y == paper.high_y(line) * place.w
  }

  (a, b) = (line.a.value(), line.b.value())
  from_low = (a * place.x, b * (place.y - paper.low_y(line) * place.w))
  to_high = (a * (paper.width * place.w - place.x), b * (paper.high_y(line) * place.w - place.y))
  prove from_low.0 >= 0 and from_low.1 >= 0
  prove to_high.0 >= 0 and to_high.1 >= 0

  // The offset is 0 at the place. It only falls toward one corner, and only rises toward the other.
  prove paper.least(line) * place.w == -(from_low.0 + from_low.1)
  prove paper.greatest(line) * place.w == to_high.0 + to_high.1
}

// The line comes in by the left edge, or else by the top or the bottom. It leaves by the right
// edge, or else by the other of those.
proof fn crosses_two_edges(paper: Paper, line: Line) {
  require paper.overlap_by_offsets(line) is :segment
  claim paper.has_two_points_of(line)

  (a, b, c) = (line.a.value(), line.b.value(), line.c.value())
  sign = if b >= 0 { 1 } else { -1 }
  left = Place { x: 0, y: -c * sign, w: b * sign }
  right = Place { x: paper.width * b * sign, y: -(c + a * paper.width) * sign, w: b * sign }
  high = Place { x: -offset(line, 0, paper.high_y(line)), y: paper.high_y(line) * a, w: a }
  low = Place { x: -offset(line, 0, paper.low_y(line)), y: paper.low_y(line) * a, w: a }
  p = if paper.meets_at(line, left) { left } else { high }
  q = if paper.meets_at(line, right) { right } else { low }
  prove paper.meets_at(line, p)
  prove paper.meets_at(line, q)

  // p is to the left of q, unless they're on the top and the bottom.
  if p == left and q == right {
    prove p.x * q.w < q.x * p.w
  } else if p == left {
    prove p.x * q.w < q.x * p.w
  } else if q == right {
    prove p.x < paper.width * a
  } else {
    prove p.y * q.w != q.y * p.w
  }
}

pub proof fn two_points(paper: Paper, line: Line, p: Place, q: Place) {
  require paper.meets_at(line, p), paper.meets_at(line, q), are_apart(p, q)
  claim paper.has_two_points_of(line)
}
