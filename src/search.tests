import random
import ./challenge { Challenge }
import ./helpers { at, joining }
import ./paper { Paper }

const plenty = 100_000_000

fn findings_for(text: Str, effort: Int = plenty, max_lines: Int? = none) -> Findings {
  task = challenge.parse(text)
  search(Construction(task.paper), task.goals, effort, max_lines)
}

fn Findings.lines(self) -> Int? {
  if @outcome is :found(work, _) { work.line_count() } else { none }
}

const seventh = "grid 2 2\ngoal point (1/7, 3/7)"

test "a goal that's already met takes no lines" {
  expect findings_for("grid 1 1\ngoal point (1, 1)").lines() == 0
  expect findings_for(
    "grid 1 1\nl = line (0, 0) (1, 1)\nm = line (0, 1) (1, 0)\ngoal point (1/2, 1/2)"
  ).lines() == 0
}

test "one square yields its center and nothing else" {
  expect findings_for("grid 1 1\ngoal point (1/2, 1/2)").lines() == 2
  expect findings_for("grid 1 1\ngoal point (1/2, 0)").outcome is :impossible
}

test "a limit on lines rules out just that many" {
  fewest = findings_for(seventh).lines() else panic("it's found")
  expect findings_for(seventh, max_lines: fewest).lines() == fewest
  expect findings_for(seventh, max_lines: fewest - 1)
    is Findings { outcome: :none_within_limit, .. }
  expect findings_for(seventh, max_lines: fewest - 1).at_least == fewest
  expect findings_for(seventh, max_lines: 0).outcome is :none_within_limit
}

test "a search that runs out of effort never overstates what it ruled out" (effort: u16) {
  fewest = findings_for(seventh).at_least
  findings = findings_for(seventh, effort)
  expect findings.at_least <= fewest
  expect findings.lines() == fewest or findings.outcome is :stopped(:out_of_effort)
}

test "nothing is ruled out if a number was too large to search" {
  huge = "1/100000000000000000000000"
  expect findings_for("grid 2 2\ngoal point ({huge}, 0)").outcome is :stopped(:numbers_too_large)

  // Lines through A might help, and the search can't see A.
  figure = "grid 1 1\nA = ({huge}, 1/3)\n"
  expect findings_for(figure + "goal point (1/2, 0)")
    is Findings { outcome: :stopped(:numbers_too_large), at_least: 0 }
  findings = findings_for(figure + "goal point (1/2, 1/2)")
  expect findings.lines() == 2 and findings.at_least == 0
}

// The figure fits the search, and so does all that it meets until it tries ways with `lines` lines.
fn expect_gap_at(lines: Int, text: Str) {
  expect findings_for(text, max_lines: lines - 1) is Findings { outcome: :none_within_limit, .. }
  findings = findings_for(text, max_lines: lines)
  expect findings.outcome is :stopped(:numbers_too_large) and findings.at_least == lines
}

test "nothing more is ruled out once a line through two points is too large" {
  text = """
    grid 2 1
    A = (1/1000003, 1/1000033)
    B = (999999/1000037, 2/1000039)
    goal line (1/2, 1/2) (2, 0)
    """
  expect_gap_at(2, text)

  // A way with one more line is still found, but nothing shows that it's the shortest.
  findings = findings_for(text)
  expect findings.lines() == 3 and findings.at_least == 2
}

test "nothing more is ruled out once a crossing is too large" {
  text = """
    grid 1 1
    A = (4000000000000000000/4600000000000000001, 3000000000000000001/4600000000000000001)
    l = line (0, 0) A
    goal line (1/2, 1/2) (1, 1/3)
    """
  expect_gap_at(2, text)
}

test "nothing more is ruled out once a line toward a goal is too large" {
  expect_gap_at(4, "grid 2 1\ngoal point (1/2000000000000000003, 7/2000000000000000003)")
}

test "a way through a line that's too large isn't ruled out" {
  // The goal is on the line AB, whose equation needs 80 bits.
  (a, b) = (at(700_000_000_001, 3, 1_000_000_000_039), at(5, 900_000_000_007, 1_000_000_000_061))
  goal = at(700_000_000_006, 900_000_000_010, 2_000_000_000_100)
  given = joining(at(0, 0), goal)
  paper = Paper { width: 1, height: 1, given: Set.of([Item.point(a), :point(b), :line(given)]) }
  var by_hand = Construction(paper)
  expect by_hand.mark(by_hand.draw(a, b), given) == goal

  findings = search(Construction(paper), [:point(goal)], plenty, 1)
  expect findings.outcome is :stopped(:numbers_too_large) and findings.at_least <= 1
}

// A plain model, written from the rules: it tries every line through every two known points.

fn known_points(paper: Paper, lines: [Line]) -> List<Point> {
  var points = Set<Point>()
  for x in 0..=paper.width {
    for y in 0..=paper.height { points.add(at(x, y)) }
  }

  for item in paper.given {
    if item is :point(point) { points.add(point) }
  }

  for i, l in lines {
    for m in lines[..i] {
      if geometry.crossing(l, m) is some(point) and paper.covers(point) { points.add(point) }
    }
  }

  points.keys()
}

fn drawable(points: [Point], lines: [Line]) -> List<Line> {
  var found = Set<Line>()
  for i, p in points {
    for q in points[..i] { found.add(joining(p, q)) }
  }

  found.keys().filter(line => not lines.has(line))
}

fn can_reach(paper: Paper, lines: List<Line>, goals: [Item], lines_left: Int) -> Bool {
  points = known_points(paper, lines)
  is_met = goals.all(goal => match goal {
    :point(point) => points.has(point)
    :line(line) => lines.has(line)
  })

  is_met
    or (lines_left > 0
      and drawable(points, lines)
        .any(line => can_reach(paper, lines + [line], goals, lines_left - 1)))
}

// Draws random lines on a small sheet, and sets some of what they make as the goals. So the goals
// can be reached, and often share lines.
fn random_challenge(
  seed: u64,
  width: Int,
  height: Int,
  line_count: Int,
) -> (Paper, List<Line>, List<Item>) {
  var rng = random.new(seed), paper = Paper { width, height }, lines = List<Line>()
  if rng.below(3) == 0 {
    paper.given.add(:point(at(1 + rng.below(4), rng.below(6), 5)))
  }

  given_count = rng.below(3)
  for _ in 0..given_count + line_count {
    // Lines through the latest points come last, and make for deeper goals.
    choices = drawable(known_points(paper, lines), lines)
    lines.push(choices[max(rng.below(choices.size), rng.below(choices.size))])
  }

  given = copy lines[..given_count]
  for line in given { paper.given.add(:line(line)) }
  points = known_points(paper, lines)
  goals = List.filled_by(1 + rng.below(3), _ => {
    if rng.below(4) == 0 {
      Item.line(lines[lines.size - 1 - rng.below(line_count)])
    } else {
      Item.point(points[points.size - 1 - rng.below(4)])
    }
  })

  (paper, given, goals)
}

fn expect_as_model(seed: u64, width: Int, height: Int, line_count: Int) {
  (paper, given, goals) = random_challenge(seed, width, height, line_count)
  findings = search(Construction(paper), goals, plenty)
  fewest = findings.lines() else panic("the goals can be reached")
  expect fewest == findings.at_least and fewest <= line_count
  expect fewest == 0 or not can_reach(paper, given, goals, fewest - 1)
}

test "the plain model finds nothing shorter" {
  set_time_limit(120s)
  for seed in 0..200 { expect_as_model(u64(seed), 2, 1, 5) }
  for seed in 0..100 { expect_as_model(u64(seed), 2, 2, 4) }
  for seed in 0..60 { expect_as_model(u64(seed), 3, 2, 3) }
}
