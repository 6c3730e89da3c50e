// A sheet of graph paper with the given figure on it: all that's available before the first step.
import big { Integer }
import ./geometry { Line, Point }

// The search starts from every pair of grid points. 60 squares fill a page of 5 mm paper.
pub const max_squares = 60

pub type Squares = Int where 1 <= it <= max_squares

// Something that can be given, made or asked for.
pub type Item = point(Point) | line(Line)

pub fn Item.kind(self) -> Str {
  if self is :point(_) { "point" } else { "line" }
}

pub fn Item.exact_text(self) -> Text {
  match self {
    :point(point) => point.coordinates()
    :line(line) => line.equation()
  }
}

// The corners are (0, 0) and (width, height).
pub data Paper { width: Squares, height: Squares, given: Set<Item> = Set() }

fn is_between_zero_and(limit: Integer, number: Integer) -> Bool {
  claim result == (0 <= number.value() <= limit.value())

  number.compare(Integer.from_int(0)) >= 0 and number.compare(limit) <= 0
}

// The edge is on the paper.
pub fn Paper.covers(self, point: Point) -> Bool {
  claim result
    == (0 <= point.x.value() <= @width * point.w.value()
      and 0 <= point.y.value() <= @height * point.w.value())

  is_between_zero_and(point.w.mul_int(@width), point.x)
    and is_between_zero_and(point.w.mul_int(@height), point.y)
}

// The part of a line that's on the paper.
pub type Overlap = nothing | corner | segment

pub fn Paper.overlap(self, line: Line) -> Overlap {
  sides = [
    line.side_of(Point.whole(0, 0)),
    line.side_of(Point.whole(@width, 0)),
    line.side_of(Point.whole(0, @height)),
    line.side_of(Point.whole(@width, @height)),
  ]
  if sides.has(1) and sides.has(-1) { return :segment }

  // No two corners are on opposite sides, so the line can meet only the edge.
  match sides.count(side => side == 0) {
    0 => :nothing
    1 => :corner
    else => :segment
  }
}

// Returns true for the given figure and for the grid's points.
pub fn Paper.has(self, item: Item) -> Bool {
  claim result
    == (@given.has(item) or (item is :point(point) and point.w.value() == 1 and @covers(point)))

  @given.has(item) or (item is :point(point) and point.w.to_int() == 1 and @covers(point))
}

// A grid point is known from the start, however its coordinates were written or worked out.
pub proof fn has_every_grid_point(paper: Paper, point: Point, x: Int, y: Int) {
  require 0 <= x <= paper.width, point.x.value() == x * point.w.value()
  require 0 <= y <= paper.height, point.y.value() == y * point.w.value()
  claim paper.has(:point(point))

  geometry.whole_point_has_no_fraction(point, x, y)
}
