import ./challenge
import ./helpers { at, joining }

fn board_for(text: Str) -> Board {
  task = challenge.parse(text)
  Board(Construction(task.paper), task.goals, 1_000_000)
}

fn line(p: Point, q: Point) -> Triple { Triple.of(:line(joining(p, q))) else panic("it fits") }

fn needed_for(text: Str) -> Int {
  var board = board_for("grid 4 3\nA = (0, 1)\nB = (4, 2)\n{text}")
  board.lines_needed()
}

test "a line that can serve several goals is counted once" {
  expect needed_for("goal point A") == 0
  expect needed_for("goal divide A B into 2") == 2
  expect needed_for("goal divide A B into 5") == 5
  expect needed_for("goal divide A B into 5\ngoal line A B") == 5
  expect needed_for("AB = line A B\ngoal divide A B into 5") == 4
  expect needed_for("AB = line A B\nl = line (2, 0) (2, 1)\ngoal divide A B into 2") == 0
}

test "two goals may share a line that's too large to hold" {
  expect needed_for("goal point (1/1000003, 1/1000033)\ngoal point (999999/1000037, 2/1000039)")
    <= 3
}

test "a crossing opens new lines, and rewinding closes them" {
  var board = board_for("grid 2 1\ngoal point (3/4, 1/2)")
  board.join_points()
  expect board.joins.size == 11
  expect board.aimed.is_empty()

  before = copy board
  start = board.snapshot()
  for (p, q) in [(at(0, 0), at(1, 1)), (at(0, 1), at(1, 0)), (at(1, 0), at(1, 1))] {
    board.draw(line(p, q))
    board.mark_crossings()
  }

  board.draw(line(at(0, 0), at(2, 1)))
  board.mark_crossings()
  board.join_points()
  middle = line(at(1, 1, 2), at(2, 1, 2))
  expect board.joins.has(middle) and board.aimed.has(middle)
  board.draw(middle)
  expect board.lines_needed() == 1
  expect board.lines_since(start).last() == (at(1, 1, 2), at(2, 1, 2))

  board.rewind(start)
  expect board == Board { ..before, effort_left: board.effort_left }
}

test "work stops when the effort is spent" {
  var board = board_for("grid 60 60\ngoal point (1/2, 1/2)")
  expect board.join_points() fails :out_of_effort
}
