import random
import ./challenge { Challenge }
import ./helpers { at, joining, plenty }
import ./model { can_reach, every_line, fewest_lines }
import ./paper { Paper }
import ./samples { Sample, random_sample }

fn findings_for(text: Str, effort: Int = plenty, max_lines: Int? = none) -> Findings {
  task = challenge.parse(text)
  search(Construction(task.paper), task.goals, effort, max_lines)
}

fn Findings.lines(self) -> Int? {
  if @outcome is :found(work) { work.line_count() } else { none }
}

const seventh = "grid 2 2\ngoal point (1/7, 3/7)"

test "a goal that's already met takes no lines" {
  expect findings_for("grid 1 1\ngoal point (1, 1)").lines() == 0
  expect findings_for(
    "grid 1 1\nl = line (0, 0) (1, 1)\nm = line (0, 1) (1, 0)\ngoal point (1/2, 1/2)"
  ).lines() == 0
}

test "one square yields its center and nothing else" {
  expect findings_for("grid 1 1\ngoal point (1/2, 1/2)").lines() == 2
  expect findings_for("grid 1 1\ngoal point (1/2, 0)").outcome is :impossible
}

test "a limit on lines rules out just that many" {
  fewest = findings_for(seventh).lines() else panic("it's found")
  expect findings_for(seventh, max_lines: fewest).lines() == fewest
  expect findings_for(seventh, max_lines: fewest - 1)
    is Findings { outcome: :none_within_limit, .. }
  expect findings_for(seventh, max_lines: fewest - 1).at_least == fewest
  expect findings_for(seventh, max_lines: 0).outcome is :none_within_limit
}

test "a search that finds nothing still says how much effort is left" {
  (text, max_lines) =
    each((seventh, 2), ("grid 1 1\nA = (1/100000000000000000000000, 1/3)\ngoal point (1/2, 0)", 9))
  findings = findings_for(text, plenty, max_lines)
  spent = plenty - findings.effort_left
  expect findings.lines() is none
  expect findings_for(text, spent, max_lines).outcome is not :stopped(:out_of_effort)
  expect findings_for(text, spent - 1, max_lines).outcome is :stopped(:out_of_effort)
}

test "a search that runs out of effort never overstates what it ruled out" (effort: u16) {
  fewest = findings_for(seventh).at_least
  findings = findings_for(seventh, effort)
  expect findings.at_least <= fewest
  expect findings.lines() == fewest or findings.outcome is :stopped(:out_of_effort)
}

test "nothing is ruled out if a number was too large to search" {
  huge = "1/100000000000000000000000"
  expect findings_for("grid 2 2\ngoal point ({huge}, 0)").outcome is :stopped(:numbers_too_large)

  // Lines through A might help, and the search can't see A.
  figure = "grid 1 1\nA = ({huge}, 1/3)\n"
  expect findings_for(figure + "goal point (1/2, 0)")
    is Findings { outcome: :stopped(:numbers_too_large), at_least: 0, .. }
  findings = findings_for(figure + "goal point (1/2, 1/2)")
  expect findings.lines() == 2 and findings.at_least == 0
}

// The figure fits the search, and so does all that it meets until it tries ways with `lines` lines.
fn expect_gap_at(lines: Int, text: Str) {
  expect findings_for(text, max_lines: lines - 1) is Findings { outcome: :none_within_limit, .. }
  findings = findings_for(text, max_lines: lines)
  expect findings.outcome is :stopped(:numbers_too_large) and findings.at_least == lines
}

test "nothing more is ruled out once a line through two points is too large" {
  text = """
    grid 2 1
    A = (1/1000003, 1/1000033)
    B = (999999/1000037, 2/1000039)
    goal line (1/2, 1/2) (2, 0)
    """
  expect_gap_at(2, text)

  // A way with one more line is still found, but nothing shows that it's the shortest.
  findings = findings_for(text)
  expect findings.lines() == 3 and findings.at_least == 2
}

test "nothing more is ruled out once a crossing is too large" {
  text = """
    grid 1 1
    A = (4000000000000000000/4600000000000000001, 3000000000000000001/4600000000000000001)
    l = line (0, 0) A
    goal line (1/2, 1/2) (1, 1/3)
    """
  expect_gap_at(2, text)
}

test "nothing more is ruled out once a line toward a goal is too large" {
  expect_gap_at(4, "grid 2 1\ngoal point (1/2000000000000000003, 7/2000000000000000003)")
}

test "a way through a line that's too large isn't ruled out" {
  // The goal is on the line AB, whose equation needs 80 bits.
  (a, b) = (at(700_000_000_001, 3, 1_000_000_000_039), at(5, 900_000_000_007, 1_000_000_000_061))
  goal = at(700_000_000_006, 900_000_000_010, 2_000_000_000_100)
  given = joining(at(0, 0), goal)
  paper = Paper { width: 1, height: 1, given: Set.of([Item.point(a), :point(b), :line(given)]) }
  var by_hand = Construction(paper)
  expect by_hand.mark(by_hand.draw(a, b), given) == goal

  findings = search(Construction(paper), [:point(goal)], plenty, 1)
  expect findings.outcome is :stopped(:numbers_too_large) and findings.at_least <= 1
}

fn expect_as_model(seed: u64, width: Int, height: Int, line_count: Int) {
  Sample { paper, given, goals, .. } = random_sample(seed, width, height, line_count)
  findings = search(Construction(paper), goals, plenty)
  fewest = findings.lines() else panic("the goals can be reached")
  expect fewest == findings.at_least and fewest <= line_count
  expect fewest == 0 or not can_reach(paper, given, goals, fewest - 1)
}

test "the plain model finds nothing shorter" {
  set_time_limit(120s)
  for seed in 0..200 { expect_as_model(u64(seed), 2, 1, 5) }
  for seed in 0..100 { expect_as_model(u64(seed), 2, 2, 4) }
  for seed in 0..60 { expect_as_model(u64(seed), 3, 2, 3) }
}

// One square has six lines and five points, so most goals on it can't be reached.
test "a goal can't be reached just when drawing every line doesn't make it" {
  blank = Paper { width: 1, height: 1 }
  lines = every_line(blank, [], 6) else panic("the lines run out")
  wishes: List<Item> = [
    :point(at(1, 1)),
    :point(at(1, 1, 2)),
    :point(at(1, 0, 2)),
    :point(at(1, 1, 3)),
    :line(joining(at(0, 0), at(1, 0))),
    :line(joining(at(0, 1), at(1, 0))),
    :line(joining(at(0, 0), at(2, 1))),
    :line(joining(at(0, 2), at(1, 2))),
  ]

  for bits in 0..1 << 7 {
    given = lines.filter(line => (bits >> (lines.find(line) else panic("it's listed"))) % 2 == 1)
    var paper = Paper { ..blank, given: Set.of(given.map(line => Item.line(line))) }
    if bits >> 6 == 1 { paper.given.add(:point(at(1, 1, 2))) }
    for i, first in wishes {
      for second in wishes[..i + 1] {
        goals = [first, second]
        findings = search(Construction(paper), goals, plenty)
        if can_reach(paper, lines, goals, 0) {
          expect findings.lines() == fewest_lines(paper, given, goals)
        } else {
          expect findings.outcome is :impossible
        }
      }
    }
  }
}

// These goals are chosen blindly, so many are out of reach of four lines, or of any number.
test "where the lines never run out, only as much is ruled out as in the plain model" {
  set_time_limit(120s)
  var found = 0, ruled_out = 0
  for seed in 0..120 {
    var rng = random.new(u64(seed)), paper = Paper { width: 1, height: 1 + seed % 2 }
    if paper.height == 1 {
      paper.given.add(:point(at(1 + rng.below(2), rng.below(4), 3)))
    }

    expect every_line(paper, [], 20) is none

    goals = List.filled_by(1 + rng.below(2), _ => {
      w = 2 + rng.below(4)
      point = at(rng.below(w + 1), rng.below(w * paper.height + 1), w)
      if rng.below(3) > 0 {
        Item.point(point)
      } else {
        Item.line(joining(at(rng.below(3) - 1, -1), point))
      }
    })

    findings = search(Construction(paper), goals, plenty, 4)
    if findings.lines() is some(count) {
      expect count == findings.at_least and count == fewest_lines(paper, [], goals)
      found += 1
    } else {
      expect findings is Findings { outcome: :none_within_limit, at_least: 5, .. }
      expect not can_reach(paper, [], goals, 4)
      ruled_out += 1
    }
  }

  expect found >= 20 and ruled_out >= 20
}
