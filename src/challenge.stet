// Reads a challenge: a grid, the given figure and the goals.
import ./construction
import ./description
import ./geometry { Line, Point }
import ./notation { Mistake, Names, Statement }
import ./paper { Item, Paper, Squares, max_squares }

// Each part is a goal to be stored, so a slip such as 3000000000 mustn't be taken at its word.
const max_parts = 1000

pub data Challenge {
  paper: Paper,
  names: Names,                 // of the given figure
  goals: List<Item>,            // none is listed twice
  goal_names: Names = Names(),  // for reports, since a step can't refer to a goal
  rows: List<Row> = [],         // in the order of the file
}

// A student starts with what's `given`. The other two only put a name to something, or ask for it.
pub type Role = given | let | goal

// A point or a line that a statement speaks of. Only a goal may have no name.
pub data Row { role: Role, name: Text?, item: Item }

// Each line among the goals has two points on the paper.
spec fn are_lines_across(paper: Paper, goals: [Item]) -> Bool {
  every goal in goals {
    if goal is :line(line) { paper.has_two_points_of(line) }
  }
}

pub fn parse(text: Str) -> Challenge {
  claim if succeeds { are_lines_across(result.paper, result.goals) }
  claim if succeeds { result.paper.covers_given_points() }

  var statements = notation.statements(text)
  if statements.is_empty() {
    fail Mistake { line_number: none, message: "the challenge is empty" }
  }

  var challenge = read_grid(edit statements[0])

  // Later statements may use every name, but a student may only use `challenge.names`.
  var scope = copy challenge.names
  for edit statement in statements[1..] {
    invariant are_lines_across(challenge.paper, challenge.goals)
    invariant challenge.paper.covers_given_points()

    for row in take challenge.read_rows(edit statement, scope) {
      if row.name is some(name) { scope.define_unlabeled(name, row.item) }
      challenge.add(row)
    }

    statement.end()
  }

  if challenge.goals.is_empty() {
    fail Mistake { line_number: none, message: "the challenge has no goal" }
  }

  challenge.goals = Set.of(challenge.goals).keys()
  challenge
}

fn read_grid(edit statement: Statement) -> Challenge {
  claim if succeeds {
    result.goals.is_empty() and result.paper.covers_given_points()
  }

  if not statement.eat("grid") {
    fail statement.mistake("a challenge begins with its grid, such as `grid 4 3`")
  }

  width: Squares = statement.count(1, max_squares, "squares")
  height: Squares = statement.count(1, max_squares, "squares")
  var challenge = Challenge { paper: Paper { width, height }, names: Names(), goals: [] }
  if statement.eat("ruled") {
    for x in 0..=width { challenge.give("x{x}", ruling((x, 0), (x, 1))) }

    for y in 0..=height {
      invariant challenge.paper.covers_given_points()

      challenge.give("y{y}", ruling((0, y), (1, y)))
    }
  }

  statement.end()
  challenge
}

fn ruling(from: (Int, Int), to: (Int, Int)) -> Item {
  claim result is :line(_)

  line = geometry.line_through(Point.whole(from.0, from.1), Point.whole(to.0, to.1))
  :line(line else panic("a ruling's ends are a square apart"))
}

// Only `goal divide` has more than one row.
fn Challenge.read_rows(self, edit statement: Statement, scope: Names) -> List<Row> {
  role = read_role(edit statement)
  if role is :goal and not statement.is_at_definition() {
    return @read_unnamed_goal(edit statement, scope).map(item => Row { role, name: none, item })
  }

  name = statement.new_name(scope)
  if name == "goal" {
    fail statement.mistake("nothing in a challenge can be called goal")
  }

  item = match role {
    :given => @read_given(edit statement, scope)
    :let => description.read(edit statement, scope)
    :goal => @read_on_paper(edit statement, scope)
  }

  [Row { role, name, item }]
}

fn read_role(edit statement: Statement) -> Role {
  // `let = (1, 2)` gives a point that's called let.
  if statement.is_at_definition() { return :given }
  if statement.eat("goal") { :goal } else if statement.eat("let") { :let } else { :given }
}

fn Challenge.add(edit self, take row: Row) {
  match row.role {
    :given => @give(row.name else panic("only a goal may have no name"), row.item)
    :let => {}
    :goal => {
      @goals.push(row.item)
      if row.name is some(name) { @goal_names.define(name, row.item) }
    }
  }

  @rows.push(row)
}

fn Challenge.read_given(self, edit statement: Statement, scope: Names) -> Item {
  if not statement.eat_opening("line", scope) { return @read_on_paper(edit statement, scope) }
  p = @read_given_point(edit statement, scope)
  :line(description.joined(p, @read_given_point(edit statement, scope), statement))
}

fn Challenge.give(edit self, name: Str, item: Item) {
  @names.define(name, item)
  @paper.given.add(item)
}

fn Challenge.read_given_point(self, edit statement: Statement, scope: Names) -> Point {
  point = statement.point(scope)
  if not @paper.has(:point(point)) {
    fail statement.mistake("{point.coordinates()} is neither a grid point nor a given point")
  }

  point
}

fn Challenge.on_paper(self, point: Point, statement: Statement) -> Item {
  claim if succeeds { result == :point(point) and @paper.covers(point) }

  if not @paper.covers(point) {
    fail statement.mistake("{point.coordinates()} is off the paper")
  }

  :point(point)
}

// Nobody could draw a line that has fewer than two points on the paper.
fn Challenge.across_paper(self, line: Line, statement: Statement) -> Item {
  claim succeeds == @paper.has_two_points_of(line)

  fault = match @paper.overlap(line) {
    :segment => return :line(line)
    :corner => "only touches a corner of the paper"
    :nothing => "misses the paper"
  }

  fail statement.mistake("the line {line.equation()} {fault}")
}

// Reads a description of something to be given or asked for.
fn Challenge.read_on_paper(self, edit statement: Statement, scope: Names) -> Item {
  claim if succeeds { are_lines_across(@paper, [result]) }

  // A line that has been read is refused exactly when it lacks two points on the paper.
  claim every description.read(_, _) returned item {
    if item is :line(line) {
      succeeds == @paper.has_two_points_of(line) and if succeeds { result == item }
    }
  }

  // It's never refused if a student could draw it, whatever figure is given later.
  claim every description.read(_, _) returned item {
    if item is :line(line) and construction.is_ever_drawable(line, @paper) { succeeds }
  }

  match description.read(edit statement, scope) {
    :point(point) => @on_paper(point, statement)
    :line(line) => {
      proof construction.drawable_line_has_two_points(line, @paper)
      @across_paper(line, statement)
    }
  }
}

fn Challenge.read_unnamed_goal(self, edit statement: Statement, scope: Names) -> List<Item> {
  claim if succeeds { are_lines_across(@paper, result) }

  if statement.eat_opening("divide", scope) {
    return read_division(edit statement, scope).map(point => @on_paper(point, statement))
  }

  if statement.eat_opening("point", scope) {
    return [@on_paper(description.read_plain_point(edit statement, scope), statement)]
  }

  [@read_on_paper(edit statement, scope)]
}

// Reads `A B into 3`, and returns the points between the parts.
fn read_division(edit statement: Statement, scope: Names) -> List<Point> {
  start = statement.point(scope)
  end = statement.point(scope)
  if start == end { fail statement.mistake("a segment needs two different ends") }
  statement.keyword("into")
  parts = statement.count(2, max_parts, "parts")
  List.filled_by(
    parts - 1,
    at => geometry.point_along(start, end, geometry.fraction(at + 1, parts)),
  )
}
