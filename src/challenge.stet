// Reads a challenge: a grid, the given figure and the goals.
import big { Integer }
import ./construction
import ./geometry { Fraction, Line, Point }
import ./notation { Mistake, Names, Statement }
import ./paper { Item, Paper, Squares, max_squares }

// Each part is a goal to be stored, so a slip such as 3000000000 mustn't be taken at its word.
const max_parts = 1000

// `names` are those of the given figure. No goal is listed twice.
pub data Challenge { paper: Paper, names: Names, goals: List<Item> }

// Each line among the goals has two points on the paper.
spec fn are_lines_across(paper: Paper, goals: [Item]) -> Bool {
  every goal in goals {
    if goal is :line(line) { paper.has_two_points_of(line) }
  }
}

pub fn parse(text: Str) -> Challenge {
  claim if succeeds { are_lines_across(result.paper, result.goals) }
  claim if succeeds { result.paper.covers_given_points() }

  var statements = notation.statements(text)
  if statements.is_empty() {
    fail Mistake { line_number: none, message: "the challenge is empty" }
  }

  var challenge = read_grid(edit statements[0])
  for edit statement in statements[1..] {
    invariant are_lines_across(challenge.paper, challenge.goals)
    invariant challenge.paper.covers_given_points()

    if statement.eat("goal") {
      challenge.goals.append(challenge.read_goal(edit statement))
    } else {
      challenge.read_given(edit statement)
    }

    statement.end()
  }

  if challenge.goals.is_empty() {
    fail Mistake { line_number: none, message: "the challenge has no goal" }
  }

  challenge.goals = Set.of(challenge.goals).keys()
  challenge
}

fn read_grid(edit statement: Statement) -> Challenge {
  claim if succeeds {
    result.goals.is_empty() and result.paper.covers_given_points()
  }

  if not statement.eat("grid") {
    fail statement.mistake("a challenge begins with its grid, such as `grid 4 3`")
  }

  width: Squares = statement.count(1, max_squares, "squares")
  height: Squares = statement.count(1, max_squares, "squares")
  var challenge = Challenge { paper: Paper { width, height }, names: Names(), goals: [] }
  if statement.eat("ruled") {
    for x in 0..=width { challenge.give("x{x}", ruling((x, 0), (x, 1))) }

    for y in 0..=height {
      invariant challenge.paper.covers_given_points()

      challenge.give("y{y}", ruling((0, y), (1, y)))
    }
  }

  statement.end()
  challenge
}

fn ruling(from: (Int, Int), to: (Int, Int)) -> Item {
  claim result is :line(_)

  line = geometry.line_through(Point.whole(from.0, from.1), Point.whole(to.0, to.1))
  :line(line else panic("a ruling's ends are a square apart"))
}

fn Challenge.read_given(edit self, edit statement: Statement) {
  name = statement.new_name(@names)
  item: Item = if statement.eat("line") {
    p = @read_given_point(edit statement)
    :line(joined(p, @read_given_point(edit statement), statement))
  } else {
    @on_paper(statement.point(@names), statement)
  }

  @give(name, item)
}

fn Challenge.give(edit self, name: Str, item: Item) {
  @names.define(name, item)
  @paper.given.add(item)
}

fn Challenge.read_given_point(self, edit statement: Statement) -> Point {
  point = statement.point(@names)
  if not @paper.has(:point(point)) {
    fail statement.mistake("{point.coordinates()} is neither a grid point nor a given point")
  }

  point
}

fn Challenge.on_paper(self, point: Point, statement: Statement) -> Item {
  claim if succeeds { result == :point(point) and @paper.covers(point) }

  if not @paper.covers(point) {
    fail statement.mistake("{point.coordinates()} is off the paper")
  }

  :point(point)
}

// Nobody could draw a line that has fewer than two points on the paper.
fn Challenge.across_paper(self, line: Line, statement: Statement) -> Item {
  claim succeeds == @paper.has_two_points_of(line)

  fault = match @paper.overlap(line) {
    :segment => return :line(line)
    :corner => "only touches a corner of the paper"
    :nothing => "misses the paper"
  }

  fail statement.mistake("the line {line.equation()} {fault}")
}

fn joined(p: Point, q: Point, statement: Statement) -> Line {
  geometry.line_through(p, q) else fail statement.mistake("a line needs two different points")
}

fn Challenge.read_goal(self, edit statement: Statement) -> List<Item> {
  claim if succeeds { are_lines_across(@paper, result) }

  // A goal line that has been read is refused exactly when it lacks two points on the paper.
  claim every Challenge.read_goal_line(_, _) returned line {
    succeeds == @paper.has_two_points_of(line) and if succeeds { result == [Item.line(line)] }
  }

  // It's never refused if a student could draw it, whatever figure is given later.
  claim every Challenge.read_goal_line(_, _) returned line {
    if construction.is_ever_drawable(line, @paper) { succeeds }
  }

  if statement.eat("divide") {
    return @read_division(edit statement).map(point => @on_paper(point, statement))
  }

  if statement.eat("point") {
    return [@on_paper(@read_goal_point(edit statement), statement)]
  }

  line = @read_goal_line(edit statement)
  proof construction.drawable_line_has_two_points(line, @paper)
  [@across_paper(line, statement)]
}

// Reads `line A B`, `parallel to AB through C` or `perpendicular to AB through C`.
fn Challenge.read_goal_line(self, edit statement: Statement) -> Line {
  if statement.eat("line") {
    p = statement.point(@names)
    return joined(p, statement.point(@names), statement)
  }

  if statement.eat("parallel") {
    (line, point) = @read_line_and_point(edit statement)
    return line.parallel_through(point)
  }

  if statement.eat("perpendicular") {
    (line, point) = @read_line_and_point(edit statement)
    return line.perpendicular_through(point)
  }

  fail statement.mistake("expected `point`, `divide`, `line`, `parallel` or `perpendicular`")
}

// Reads `A B into 3`, and returns the points between the parts.
fn Challenge.read_division(self, edit statement: Statement) -> List<Point> {
  start = statement.point(@names)
  end = statement.point(@names)
  if start == end { fail statement.mistake("a segment needs two different ends") }
  statement.keyword("into")
  parts = statement.count(2, max_parts, "parts")
  List.filled_by(parts - 1, at => {
    share = Fraction { top: Integer.from_int(at + 1), bottom: Integer.from_int(parts) }
    geometry.point_along(start, end, share)
  })
}

// Reads `(4/3, 1)` or `2/5 from A to B`.
fn Challenge.read_goal_point(self, edit statement: Statement) -> Point {
  if not statement.is_at_number() { return statement.point(@names) }
  share = statement.fraction()
  statement.keyword("from")
  start = statement.point(@names)
  statement.keyword("to")
  geometry.point_along(start, statement.point(@names), share)
}

// Reads `to AB through C`.
fn Challenge.read_line_and_point(self, edit statement: Statement) -> (Line, Point) {
  statement.keyword("to")
  line = statement.line(@names)
  statement.keyword("through")
  (line, statement.point(@names))
}
