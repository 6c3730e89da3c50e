// A sheet of graph paper with the given figure on it: all that's available before the first step.
import big { Integer }
import ./geometry { Line, Point }

part proofs/paper

// The search starts from every pair of grid points. 60 squares fill a page of 5 mm paper.
pub const max_squares = 60

pub type Squares = Int where 1 <= it <= max_squares

// Something that can be given, made or asked for.
pub type Item = point(Point) | line(Line)

pub fn Item.kind(self) -> Str {
  if self is :point(_) { "point" } else { "line" }
}

pub fn Item.exact_text(self) -> Text {
  match self {
    :point(point) => point.coordinates()
    :line(line) => line.equation()
  }
}

// The corners are (0, 0) and (width, height).
pub data Paper { width: Squares, height: Squares, given: Set<Item> = Set() }

fn is_between_zero_and(limit: Integer, number: Integer) -> Bool {
  claim result == (0 <= number.value() <= limit.value())

  number.compare(Integer.from_int(0)) >= 0 and number.compare(limit) <= 0
}

// The edge is on the paper.
pub fn Paper.covers(self, point: Point) -> Bool {
  claim result
    == (0 <= point.x.value() <= @width * point.w.value()
      and 0 <= point.y.value() <= @height * point.w.value())

  is_between_zero_and(point.w.mul_int(@width), point.x)
    and is_between_zero_and(point.w.mul_int(@height), point.y)
}

pub spec fn Paper.covers_given_points(self) -> Bool {
  every item in @given {
    if item is :point(point) { @covers(point) }
  }
}

// The point (x/w, y/w), for claims that some point exists. It needn't be in lowest terms.
pub spec data Place { x: Int, y: Int, w: Int }

pub spec fn place_of(point: Point) -> Place {
  Place { x: point.x.value(), y: point.y.value(), w: point.w.value() }
}

// The place is on both the paper and the line.
pub spec fn Paper.meets_at(self, line: Line, place: Place) -> Bool {
  place.w > 0
    and 0 <= place.x <= @width * place.w
    and 0 <= place.y <= @height * place.w
    and line.a.value() * place.x + line.b.value() * place.y + line.c.value() * place.w == 0
}

pub spec fn are_apart(p: Place, q: Place) -> Bool {
  p.x * q.w != q.x * p.w or p.y * q.w != q.y * p.w
}

pub spec fn Paper.has_two_points_of(self, line: Line) -> Bool {
  any p: Place {
    any q: Place {
      @meets_at(line, p) and @meets_at(line, q) and are_apart(p, q)
    }
  }
}

spec fn Paper.is_corner(self, place: Place) -> Bool {
  (place.x == 0 or place.x == @width * place.w) and (place.y == 0 or place.y == @height * place.w)
}

// The part of a line that's on the paper.
pub type Overlap = nothing | corner | segment

pub fn Paper.overlap(self, line: Line) -> Overlap {
  claim (result is :segment) == @has_two_points_of(line)
  claim (result is :nothing) == not any place: Place { @meets_at(line, place) }
  claim every place: Place {
    if result is :corner and @meets_at(line, place) { @is_corner(place) }
  }

  sides = [
    line.side_of(Point.whole(0, 0)),
    line.side_of(Point.whole(@width, 0)),
    line.side_of(Point.whole(0, @height)),
    line.side_of(Point.whole(@width, @height)),
  ]

  // Unless it passes between two corners, the line can meet only the edge.
  overlap: Overlap = match sides.count(side => side == 0) {
    _ if sides.has(1) and sides.has(-1) => :segment
    0 => :nothing
    1 => :corner
    else => :segment
  }

  // Only the two corners that are furthest to each side matter.
  prove overlap == @overlap_by_offsets(line)
  proof corners_decide(self, line)
  overlap
}

// Returns true for the given figure and for the grid's points.
pub fn Paper.has(self, item: Item) -> Bool {
  claim result
    == (@given.has(item) or (item is :point(point) and point.w.value() == 1 and @covers(point)))

  @given.has(item) or (item is :point(point) and point.w.to_int() == 1 and @covers(point))
}

// A grid point is known from the start, however its coordinates were written or worked out.
pub proof fn has_every_grid_point(paper: Paper, point: Point, x: Int, y: Int) {
  require 0 <= x <= paper.width, point.x.value() == x * point.w.value()
  require 0 <= y <= paper.height, point.y.value() == y * point.w.value()
  claim paper.has(:point(point))

  geometry.whole_point_has_no_fraction(point, x, y)
}
