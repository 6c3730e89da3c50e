// Reads the words that describe a point or a line, and works it out. The paper plays no part here.
import ./construction { Refusal }
import ./geometry { Line, Point }
import ./notation { Scope, Statement }
import ./paper { Item }

// The words that can begin a description. A mistake lists them in this order.
type Opening =
  | line
  | parallel
  | perpendicular
  | midpoint
  | cross
  | foot
  | reflection
  | quarter
  | centroid
  | orthocenter
  | circumcenter

pub fn read(edit statement: Statement, scope: Scope) -> Item {
  for opening in Opening.all {
    if statement.eat_opening(opening.name, scope) {
      return read_after(opening, edit statement, scope)
    }
  }

  if statement.word_before_more() is some(word) and not scope.has(word) {
    words = Opening.all.map(opening => opening.name).join(", ")
    fail statement.mistake(
      "{word} isn't a description, which begins with a point, a number or one of these words: {words}"
    )
  }

  :point(read_plain_point(edit statement, scope))
}

fn read_after(opening: Opening, edit statement: Statement, scope: Scope) -> Item {
  match opening {
    :line => {
      p = statement.point(scope)
      :line(joined(p, statement.point(scope), statement))
    }
    :parallel => {
      (line, point) = read_line_and_point(edit statement, scope)
      :line(line.parallel_through(point))
    }
    :perpendicular => {
      if statement.eat("bisector") { return :line(read_bisector(edit statement, scope)) }
      (line, point) = read_line_and_point(edit statement, scope)
      :line(line.perpendicular_through(point))
    }
    :midpoint => {
      p = point_after("of", edit statement, scope)
      :point(geometry.midpoint(p, statement.point(scope)))
    }
    :cross => {
      l = statement.line(scope)
      :point(crossed(l, statement.line(scope), statement))
    }
    :foot => {
      point = point_after("of", edit statement, scope)
      :point(line_after("on", edit statement, scope).foot_of(point))
    }
    :reflection => {
      point = point_after("of", edit statement, scope)
      :point(line_after("in", edit statement, scope).reflection_of(point))
    }
    :quarter => {
      statement.keyword("turn")
      point = point_after("of", edit statement, scope)
      :point(geometry.quarter_turn(point, point_after("about", edit statement, scope)))
    }
    :centroid => :point(read_center(geometry.centroid, edit statement, scope))
    :orthocenter => :point(read_center(geometry.orthocenter, edit statement, scope))
    :circumcenter => :point(read_center(geometry.circumcenter, edit statement, scope))
  }
}

// Reads `A`, `(4/3, 1)` or `2/5 from A to B`.
pub fn read_plain_point(edit statement: Statement, scope: Scope) -> Point {
  if not statement.is_at_number() { return statement.point(scope) }
  share = statement.fraction()
  start = point_after("from", edit statement, scope)
  geometry.point_along(start, point_after("to", edit statement, scope), share)
}

// Reads `of A B C`.
fn read_center(
  center: fn(Point, Point, Point) -> Point?,
  edit statement: Statement,
  scope: Scope,
) -> Point {
  p = point_after("of", edit statement, scope)
  q = statement.point(scope)
  r = statement.point(scope)
  center(p, q, r) else fail statement.mistake("the three points are on one line")
}

// Reads `of A B`.
fn read_bisector(edit statement: Statement, scope: Scope) -> Line {
  statement.keyword("of")
  (p, q) = read_segment(edit statement, scope)
  geometry.bisector(p, q) else panic("different ends have a bisector")
}

// Reads `A B`, and returns the ends.
pub fn read_segment(edit statement: Statement, scope: Scope) -> (Point, Point) {
  start = statement.point(scope)
  end = statement.point(scope)
  if start == end { fail statement.mistake("a segment needs two different ends") }
  (start, end)
}

// Reads `to AB through C`.
fn read_line_and_point(edit statement: Statement, scope: Scope) -> (Line, Point) {
  line = line_after("to", edit statement, scope)
  (line, point_after("through", edit statement, scope))
}

fn point_after(keyword: Str, edit statement: Statement, scope: Scope) -> Point {
  statement.keyword(keyword)
  statement.point(scope)
}

fn line_after(keyword: Str, edit statement: Statement, scope: Scope) -> Line {
  statement.keyword(keyword)
  statement.line(scope)
}

pub fn joined(p: Point, q: Point, statement: Statement) -> Line {
  geometry.line_through(p, q) else fail statement.mistake(notation.explain(:same_point))
}

fn crossed(l: Line, m: Line, statement: Statement) -> Point {
  geometry.crossing(l, m) else {
    refusal: Refusal = if l == m { :same_line } else { :parallel }
    fail statement.mistake(notation.explain(refusal))
  }
}
