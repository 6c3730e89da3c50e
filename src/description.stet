// Reads the words that describe a point or a line, and works it out. The paper plays no part here.
import ./construction { Refusal }
import ./geometry { Line, Point }
import ./notation { Names, Statement }
import ./paper { Item }

// The words that can begin a description. A mistake lists them in this order.
type Opening =
  | line
  | parallel
  | perpendicular
  | midpoint
  | cross
  | foot
  | reflection
  | quarter
  | centroid
  | orthocenter
  | circumcenter

pub fn read(edit statement: Statement, names: Names) -> Item {
  for opening in Opening.all {
    if statement.eat_opening(opening.name, names) {
      return read_after(opening, edit statement, names)
    }
  }

  if statement.word_before_more() is some(word) and not names.has(word) {
    words = Opening.all.map(opening => opening.name).join(", ")
    fail statement.mistake(
      "{word} isn't a description, which begins with a point, a number or one of these words: {words}"
    )
  }

  :point(read_plain_point(edit statement, names))
}

fn read_after(opening: Opening, edit statement: Statement, names: Names) -> Item {
  match opening {
    :line => {
      p = statement.point(names)
      :line(joined(p, statement.point(names), statement))
    }
    :parallel => {
      (line, point) = read_line_and_point(edit statement, names)
      :line(line.parallel_through(point))
    }
    :perpendicular => {
      if statement.eat("bisector") { return :line(read_bisector(edit statement, names)) }
      (line, point) = read_line_and_point(edit statement, names)
      :line(line.perpendicular_through(point))
    }
    :midpoint => {
      p = point_after("of", edit statement, names)
      :point(geometry.midpoint(p, statement.point(names)))
    }
    :cross => {
      l = statement.line(names)
      :point(crossed(l, statement.line(names), statement, names))
    }
    :foot => {
      point = point_after("of", edit statement, names)
      :point(line_after("on", edit statement, names).foot_of(point))
    }
    :reflection => {
      point = point_after("of", edit statement, names)
      :point(line_after("in", edit statement, names).reflection_of(point))
    }
    :quarter => {
      statement.keyword("turn")
      point = point_after("of", edit statement, names)
      :point(geometry.quarter_turn(point, point_after("about", edit statement, names)))
    }
    :centroid => :point(read_center(geometry.centroid, edit statement, names))
    :orthocenter => :point(read_center(geometry.orthocenter, edit statement, names))
    :circumcenter => :point(read_center(geometry.circumcenter, edit statement, names))
  }
}

// Reads `A`, `(4/3, 1)` or `2/5 from A to B`.
pub fn read_plain_point(edit statement: Statement, names: Names) -> Point {
  if not statement.is_at_number() { return statement.point(names) }
  share = statement.fraction()
  start = point_after("from", edit statement, names)
  geometry.point_along(start, point_after("to", edit statement, names), share)
}

// Reads `of A B C`.
fn read_center(
  center: fn(Point, Point, Point) -> Point?,
  edit statement: Statement,
  names: Names,
) -> Point {
  p = point_after("of", edit statement, names)
  q = statement.point(names)
  r = statement.point(names)
  center(p, q, r) else fail statement.mistake("the three points are on one line")
}

// Reads `of A B`.
fn read_bisector(edit statement: Statement, names: Names) -> Line {
  p = point_after("of", edit statement, names)
  q = statement.point(names)
  geometry.bisector(p, q) else fail statement.mistake("a segment needs two different ends")
}

// Reads `to AB through C`.
fn read_line_and_point(edit statement: Statement, names: Names) -> (Line, Point) {
  line = line_after("to", edit statement, names)
  (line, point_after("through", edit statement, names))
}

fn point_after(keyword: Str, edit statement: Statement, names: Names) -> Point {
  statement.keyword(keyword)
  statement.point(names)
}

fn line_after(keyword: Str, edit statement: Statement, names: Names) -> Line {
  statement.keyword(keyword)
  statement.line(names)
}

pub fn joined(p: Point, q: Point, statement: Statement) -> Line {
  geometry.line_through(p, q) else fail statement.mistake("a line needs two different points")
}

fn crossed(l: Line, m: Line, statement: Statement, names: Names) -> Point {
  geometry.crossing(l, m) else {
    refusal: Refusal = if l == m { :same_line } else { :parallel }
    fail statement.mistake(notation.explain(refusal, names))
  }
}
