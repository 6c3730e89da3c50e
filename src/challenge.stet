// Reads a challenge: a grid, the given figure and the goals.
import ./construction
import ./description
import ./geometry { Line, Point }
import ./notation { Mistake, Names, Scope, Statement }
import ./paper { Item, Paper, Squares, max_squares }

// Each part is a goal to be stored, so a slip such as 3000000000 mustn't be taken at its word.
const max_parts = 1000

pub data Challenge {
  paper: Paper,
  names: Names,                 // of the given figure
  goals: List<Item>,            // none is listed twice
  goal_names: Names = Names(),  // for reports, since a step can't refer to a goal
  rows: List<Row> = [],         // in the order of the file
}

// A student starts with what's `given`. The other two only put a name to something, or ask for it.
pub type Role = given | let | goal

// A point or a line that a statement speaks of. Only a goal may have no name.
pub data Row { role: Role, name: Text?, item: Item }

// Each line among the goals has two points on the paper.
spec fn are_lines_across(paper: Paper, goals: [Item]) -> Bool {
  every goal in goals {
    if goal is :line(line) { paper.has_two_points_of(line) }
  }
}

// All that's on the paper was printed there, or is in a row that gives it.
spec fn Challenge.gives_only_givens(self, printed: Set<Item>) -> Bool {
  every item in @paper.given {
    printed.has(item) or any row in @rows { row.role is :given and row.item == item }
  }
}

// A step can use the name of each row that's given, and of no other row.
spec fn Challenge.names_only_givens(self) -> Bool {
  every row in @rows {
    if row.name is some(name) { @names.has(name) == (row.role is :given) }
  }
}

// `scope` has every name so far, so a new name can't be one that a student already has.
spec fn Challenge.is_named_within(self, scope: Scope) -> Bool {
  (every name: Text {
    if @names.has(name) { scope.has(name) }
  })
    and every row in @rows {
      if row.name is some(name) { scope.has(name) }
    }
}

// What keeps the given points and the goal lines on the paper when the row is added.
spec fn is_well_placed(row: Row, paper: Paper) -> Bool {
  match row.item {
    :point(point) => row.role is :let or paper.covers(point)
    :line(line) => row.role is not :goal or paper.has_two_points_of(line)
  }
}

pub fn parse(text: Str) -> Challenge {
  claim if succeeds { are_lines_across(result.paper, result.goals) }
  claim if succeeds { result.paper.covers_given_points() }

  // Naming something by `let` or `goal` never makes it available.
  claim every read_grid(_) returned grid {
    if succeeds {
      result.gives_only_givens(grid.paper.given) and result.names_only_givens()
    }
  }

  var statements = notation.statements(text)
  if statements.is_empty() {
    fail Mistake { line_number: none, message: "the challenge is empty" }
  }

  var challenge = read_grid(edit statements[0])

  // Later statements may use every name, but a student may only use `challenge.names`.
  var scope = copy challenge.names.scope
  for edit statement in statements[1..] {
    invariant challenge.names_only_givens() and challenge.is_named_within(scope)

    challenge.add_all(challenge.read_rows(edit statement, scope), edit scope)
    statement.end()
  }

  if challenge.goals.is_empty() {
    fail Mistake { line_number: none, message: "the challenge has no goal" }
  }

  challenge.goals = Set.of(challenge.goals).keys()
  challenge
}

fn read_grid(edit statement: Statement) -> Challenge {
  claim if succeeds {
    result.goals.is_empty() and result.rows.is_empty() and result.paper.covers_given_points()
  }

  if not statement.eat("grid") {
    fail statement.mistake("a challenge begins with its grid, such as `grid 4 3`")
  }

  width: Squares = statement.count(1, max_squares, "squares")
  height: Squares = statement.count(1, max_squares, "squares")
  var challenge = Challenge { paper: Paper { width, height }, names: Names(), goals: [] }
  if statement.eat("ruled") {
    for x in 0..=width { challenge.give("x{x}", ruling((x, 0), (x, 1))) }

    for y in 0..=height {
      invariant challenge.paper.covers_given_points()

      challenge.give("y{y}", ruling((0, y), (1, y)))
    }
  }

  statement.end()
  challenge
}

fn ruling(from: (Int, Int), to: (Int, Int)) -> Item {
  claim result is :line(_)

  line = geometry.line_through(Point.whole(from.0, from.1), Point.whole(to.0, to.1))
  :line(line else panic("a ruling's ends are a square apart"))
}

// Only `goal divide` has more than one row.
fn Challenge.read_rows(self, edit statement: Statement, scope: Scope) -> List<Row> {
  claim if succeeds {
    every row in result { is_well_placed(row, @paper) }
  }

  role = read_role(edit statement)
  if role is :goal and not statement.is_at_definition() {
    return @read_unnamed_goal(edit statement, scope).map(item => Row { role, name: none, item })
  }

  name = statement.new_name(scope)
  if name == "goal" {
    fail statement.mistake("nothing in a challenge can be called goal")
  }

  item = match role {
    :given => @read_given(edit statement, scope)
    :let => description.read(edit statement, scope)
    :goal => @read_accepted(edit statement, scope)
  }

  [Row { role, name, item }]
}

fn read_role(edit statement: Statement) -> Role {
  // `let = (1, 2)` gives a point that's called let.
  if statement.is_at_definition() { return :given }
  if statement.eat("goal") { :goal } else if statement.eat("let") { :let } else { :given }
}

fn Challenge.add_all(edit self, take rows: List<Row>, edit scope: Scope) {
  proved require every row in rows { is_well_placed(row, @paper) }
  proved require are_lines_across(@paper, @goals) and @paper.covers_given_points()
  claim @rows == old @rows + old rows
  claim are_lines_across(@paper, @goals) and @paper.covers_given_points()
  claim every printed: Set<Item> {
    if (old self).gives_only_givens(printed) { @gives_only_givens(printed) }
  }

  claim if (old self).names_only_givens() and (old self).is_named_within(old scope) {
    @names_only_givens() and @is_named_within(scope)
  }

  for row in take rows {
    invariant @paper.width == old @paper.width and @paper.height == old @paper.height
    invariant are_lines_across(old @paper, @goals) and @paper.covers_given_points()
    invariant every printed: Set<Item> {
      if (old self).gives_only_givens(printed) { @gives_only_givens(printed) }
    }

    invariant if (old self).names_only_givens() and (old self).is_named_within(old scope) {
      @names_only_givens() and @is_named_within(scope)
    }

    if row.name is some(name) { scope.define(name, row.item) }
    match row.role {
      :given => @give(row.name else panic("only a goal may have no name"), row.item)
      :let => {}
      :goal => {
        @goals.push(row.item)
        if row.name is some(name) { @goal_names.define(name, row.item) }
      }
    }

    @rows.push(row)
  }
}

fn Challenge.give(edit self, name: Str, item: Item) {
  @names.define(name, item)
  @paper.given.add(item)
}

// A given `line P Q` isn't left to `description.read`, which takes any points and returns only the
// line. Here each point has to be known already, and is refused as soon as it's read, so that the
// first mistake is the one reported. Two known points put the line on the paper.
fn Challenge.read_given(self, edit statement: Statement, scope: Scope) -> Item {
  claim if succeeds and result is :point(point) { @paper.covers(point) }

  if not statement.eat_opening("line", scope) { return @read_accepted(edit statement, scope) }
  p = @read_given_point(edit statement, scope)
  :line(description.joined(p, @read_given_point(edit statement, scope), statement))
}

fn Challenge.read_given_point(self, edit statement: Statement, scope: Scope) -> Point {
  point = statement.point(scope)
  if not @paper.has(:point(point)) {
    fail statement.mistake("{point.coordinates()} is neither a grid point nor a given point")
  }

  point
}

// A point that's given or asked for has to be on the paper.
fn Challenge.accept_point(self, point: Point, statement: Statement) -> Item {
  claim if succeeds { result == :point(point) and @paper.covers(point) }

  if not @paper.covers(point) {
    fail statement.mistake("{point.coordinates()} is off the paper")
  }

  :point(point)
}

// Nobody could draw a line that has fewer than two points on the paper.
fn Challenge.accept_line(self, line: Line, statement: Statement) -> Item {
  claim succeeds == @paper.has_two_points_of(line)

  fault = match @paper.overlap(line) {
    :segment => return :line(line)
    :corner => "only touches a corner of the paper"
    :nothing => "misses the paper"
  }

  fail statement.mistake("the line {line.equation()} {fault}")
}

// Reads a description of something to be given or asked for, and accepts it or fails.
fn Challenge.read_accepted(self, edit statement: Statement, scope: Scope) -> Item {
  claim if succeeds { are_lines_across(@paper, [result]) }
  claim if succeeds and result is :point(point) { @paper.covers(point) }

  // A line that has been read is refused exactly when it lacks two points on the paper.
  claim every description.read(_, _) returned item {
    if item is :line(line) {
      succeeds == @paper.has_two_points_of(line) and if succeeds { result == item }
    }
  }

  // It's never refused if a student could draw it, whatever figure is given later.
  claim every description.read(_, _) returned item {
    if item is :line(line) and construction.is_ever_drawable(line, @paper) { succeeds }
  }

  match description.read(edit statement, scope) {
    :point(point) => @accept_point(point, statement)
    :line(line) => {
      proof construction.drawable_line_has_two_points(line, @paper)
      @accept_line(line, statement)
    }
  }
}

fn Challenge.read_unnamed_goal(self, edit statement: Statement, scope: Scope) -> List<Item> {
  claim if succeeds { are_lines_across(@paper, result) }
  claim if succeeds {
    every goal in result {
      if goal is :point(point) { @paper.covers(point) }
    }
  }

  if statement.eat_opening("divide", scope) {
    return read_division(edit statement, scope).map(point => @accept_point(point, statement))
  }

  if statement.eat_opening("point", scope) {
    return [@accept_point(description.read_plain_point(edit statement, scope), statement)]
  }

  [@read_accepted(edit statement, scope)]
}

// Reads `A B into 3`, and returns the points between the parts.
fn read_division(edit statement: Statement, scope: Scope) -> List<Point> {
  (start, end) = description.read_segment(edit statement, scope)
  statement.keyword("into")
  parts = statement.count(2, max_parts, "parts")
  List.filled_by(
    parts - 1,
    at => geometry.point_along(start, end, geometry.fraction(at + 1, parts)),
  )
}
