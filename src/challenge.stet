// Reads a challenge: a grid, the given figure and the goals.
import ./construction
import ./description
import ./geometry { Line, Point }
import ./notation { Mistake, Names, Statement }
import ./paper { Item, Paper, Squares, max_squares }

// Each part is a goal to be stored, so a slip such as 3000000000 mustn't be taken at its word.
const max_parts = 1000

// `names` are those of the given figure. No goal is listed twice.
pub data Challenge { paper: Paper, names: Names, goals: List<Item> }

// Each line among the goals has two points on the paper.
spec fn are_lines_across(paper: Paper, goals: [Item]) -> Bool {
  every goal in goals {
    if goal is :line(line) { paper.has_two_points_of(line) }
  }
}

pub fn parse(text: Str) -> Challenge {
  claim if succeeds { are_lines_across(result.paper, result.goals) }
  claim if succeeds { result.paper.covers_given_points() }

  var statements = notation.statements(text)
  if statements.is_empty() {
    fail Mistake { line_number: none, message: "the challenge is empty" }
  }

  var challenge = read_grid(edit statements[0])
  for edit statement in statements[1..] {
    invariant are_lines_across(challenge.paper, challenge.goals)
    invariant challenge.paper.covers_given_points()

    if statement.eat("goal") {
      challenge.goals.append(challenge.read_goal(edit statement))
    } else {
      challenge.read_given(edit statement)
    }

    statement.end()
  }

  if challenge.goals.is_empty() {
    fail Mistake { line_number: none, message: "the challenge has no goal" }
  }

  challenge.goals = Set.of(challenge.goals).keys()
  challenge
}

fn read_grid(edit statement: Statement) -> Challenge {
  claim if succeeds {
    result.goals.is_empty() and result.paper.covers_given_points()
  }

  if not statement.eat("grid") {
    fail statement.mistake("a challenge begins with its grid, such as `grid 4 3`")
  }

  width: Squares = statement.count(1, max_squares, "squares")
  height: Squares = statement.count(1, max_squares, "squares")
  var challenge = Challenge { paper: Paper { width, height }, names: Names(), goals: [] }
  if statement.eat("ruled") {
    for x in 0..=width { challenge.give("x{x}", ruling((x, 0), (x, 1))) }

    for y in 0..=height {
      invariant challenge.paper.covers_given_points()

      challenge.give("y{y}", ruling((0, y), (1, y)))
    }
  }

  statement.end()
  challenge
}

fn ruling(from: (Int, Int), to: (Int, Int)) -> Item {
  claim result is :line(_)

  line = geometry.line_through(Point.whole(from.0, from.1), Point.whole(to.0, to.1))
  :line(line else panic("a ruling's ends are a square apart"))
}

fn Challenge.read_given(edit self, edit statement: Statement) {
  name = statement.new_name(@names)
  item: Item = if statement.eat_opening("line", @names) {
    p = @read_given_point(edit statement)
    :line(description.joined(p, @read_given_point(edit statement), statement))
  } else {
    match description.read(edit statement, @names) {
      :point(point) => @on_paper(point, statement)
      :line(line) => @across_paper(line, statement)
    }
  }

  @give(name, item)
}

fn Challenge.give(edit self, name: Str, item: Item) {
  @names.define(name, item)
  @paper.given.add(item)
}

fn Challenge.read_given_point(self, edit statement: Statement) -> Point {
  point = statement.point(@names)
  if not @paper.has(:point(point)) {
    fail statement.mistake("{point.coordinates()} is neither a grid point nor a given point")
  }

  point
}

fn Challenge.on_paper(self, point: Point, statement: Statement) -> Item {
  claim if succeeds { result == :point(point) and @paper.covers(point) }

  if not @paper.covers(point) {
    fail statement.mistake("{point.coordinates()} is off the paper")
  }

  :point(point)
}

// Nobody could draw a line that has fewer than two points on the paper.
fn Challenge.across_paper(self, line: Line, statement: Statement) -> Item {
  claim succeeds == @paper.has_two_points_of(line)

  fault = match @paper.overlap(line) {
    :segment => return :line(line)
    :corner => "only touches a corner of the paper"
    :nothing => "misses the paper"
  }

  fail statement.mistake("the line {line.equation()} {fault}")
}

fn Challenge.read_goal(self, edit statement: Statement) -> List<Item> {
  claim if succeeds { are_lines_across(@paper, result) }

  // A goal line that has been read is refused exactly when it lacks two points on the paper.
  claim every description.read(_, _) returned item {
    if item is :line(line) {
      succeeds == @paper.has_two_points_of(line) and if succeeds { result == [Item.line(line)] }
    }
  }

  // It's never refused if a student could draw it, whatever figure is given later.
  claim every description.read(_, _) returned item {
    if item is :line(line) and construction.is_ever_drawable(line, @paper) { succeeds }
  }

  if statement.eat_opening("divide", @names) {
    return @read_division(edit statement).map(point => @on_paper(point, statement))
  }

  if statement.eat_opening("point", @names) {
    return [@on_paper(description.read_plain_point(edit statement, @names), statement)]
  }

  match description.read(edit statement, @names) {
    :point(point) => [@on_paper(point, statement)]
    :line(line) => {
      proof construction.drawable_line_has_two_points(line, @paper)
      [@across_paper(line, statement)]
    }
  }
}

// Reads `A B into 3`, and returns the points between the parts.
fn Challenge.read_division(self, edit statement: Statement) -> List<Point> {
  start = statement.point(@names)
  end = statement.point(@names)
  if start == end { fail statement.mistake("a segment needs two different ends") }
  statement.keyword("into")
  parts = statement.count(2, max_parts, "parts")
  List.filled_by(
    parts - 1,
    at => geometry.point_along(start, end, geometry.fraction(at + 1, parts)),
  )
}
