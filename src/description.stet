// Reads the words that describe a point or a line, and works it out. The paper plays no part here.
import ./construction { Refusal }
import ./geometry { Line, Point }
import ./notation { Names, Statement }
import ./paper { Item }

pub fn read(edit statement: Statement, names: Names) -> Item {
  if statement.eat_opening("line", names) {
    p = statement.point(names)
    :line(joined(p, statement.point(names), statement))
  } else if statement.eat_opening("parallel", names) {
    (line, point) = read_line_and_point(edit statement, names)
    :line(line.parallel_through(point))
  } else if statement.eat_opening("perpendicular", names) {
    if statement.eat("bisector") { return :line(read_bisector(edit statement, names)) }
    (line, point) = read_line_and_point(edit statement, names)
    :line(line.perpendicular_through(point))
  } else {
    :point(read_point(edit statement, names))
  }
}

fn read_point(edit statement: Statement, names: Names) -> Point {
  if statement.eat_opening("midpoint", names) {
    p = point_after("of", edit statement, names)
    geometry.midpoint(p, statement.point(names))
  } else if statement.eat_opening("cross", names) {
    l = statement.line(names)
    crossed(l, statement.line(names), statement, names)
  } else if statement.eat_opening("foot", names) {
    point = point_after("of", edit statement, names)
    line_after("on", edit statement, names).foot_of(point)
  } else if statement.eat_opening("reflection", names) {
    point = point_after("of", edit statement, names)
    line_after("in", edit statement, names).reflection_of(point)
  } else if statement.eat_opening("quarter", names) {
    statement.keyword("turn")
    point = point_after("of", edit statement, names)
    geometry.quarter_turn(point, point_after("about", edit statement, names))
  } else if statement.eat_opening("centroid", names) {
    read_center(geometry.centroid, edit statement, names)
  } else if statement.eat_opening("orthocenter", names) {
    read_center(geometry.orthocenter, edit statement, names)
  } else if statement.eat_opening("circumcenter", names) {
    read_center(geometry.circumcenter, edit statement, names)
  } else {
    read_plain_point(edit statement, names)
  }
}

// Reads `A`, `(4/3, 1)` or `2/5 from A to B`.
pub fn read_plain_point(edit statement: Statement, names: Names) -> Point {
  if not statement.is_at_number() { return statement.point(names) }
  share = statement.fraction()
  start = point_after("from", edit statement, names)
  geometry.point_along(start, point_after("to", edit statement, names), share)
}

// Reads `of A B C`.
fn read_center(
  center: fn(Point, Point, Point) -> Point?,
  edit statement: Statement,
  names: Names,
) -> Point {
  p = point_after("of", edit statement, names)
  q = statement.point(names)
  r = statement.point(names)
  center(p, q, r) else fail statement.mistake("the three points are on one line")
}

// Reads `of A B`.
fn read_bisector(edit statement: Statement, names: Names) -> Line {
  p = point_after("of", edit statement, names)
  q = statement.point(names)
  geometry.bisector(p, q) else fail statement.mistake("a segment needs two different ends")
}

// Reads `to AB through C`.
fn read_line_and_point(edit statement: Statement, names: Names) -> (Line, Point) {
  line = line_after("to", edit statement, names)
  (line, point_after("through", edit statement, names))
}

fn point_after(keyword: Str, edit statement: Statement, names: Names) -> Point {
  statement.keyword(keyword)
  statement.point(names)
}

fn line_after(keyword: Str, edit statement: Statement, names: Names) -> Line {
  statement.keyword(keyword)
  statement.line(names)
}

pub fn joined(p: Point, q: Point, statement: Statement) -> Line {
  geometry.line_through(p, q) else fail statement.mistake("a line needs two different points")
}

fn crossed(l: Line, m: Line, statement: Statement, names: Names) -> Point {
  geometry.crossing(l, m) else {
    refusal: Refusal = if l == m { :same_line } else { :parallel }
    fail statement.mistake(notation.explain(refusal, names))
  }
}
