// A plain model, written from the rules: it tries every line through every two known points.
import random
import ./construction { Construction }
import ./geometry { Line, Point }
import ./helpers { at, joining }
import ./paper { Item, Paper }

pub fn known_points(paper: Paper, lines: [Line]) -> List<Point> {
  var points = Set<Point>()
  for x in 0..=paper.width {
    for y in 0..=paper.height { points.add(at(x, y)) }
  }

  for item in paper.given {
    if item is :point(point) { points.add(point) }
  }

  for i, l in lines {
    for m in lines[..i] {
      if geometry.crossing(l, m) is some(point) and paper.covers(point) { points.add(point) }
    }
  }

  points.keys()
}

fn drawable(points: [Point], lines: [Line]) -> List<Line> {
  var found = Set<Line>()
  for i, p in points {
    for q in points[..i] { found.add(joining(p, q)) }
  }

  found.keys().filter(line => not lines.has(line))
}

pub fn can_reach(paper: Paper, lines: List<Line>, goals: [Item], lines_left: Int) -> Bool {
  points = known_points(paper, lines)
  is_met = goals.all(goal => match goal {
    :point(point) => points.has(point)
    :line(line) => lines.has(line)
  })

  is_met
    or (lines_left > 0
      and drawable(points, lines)
        .any(line => can_reach(paper, lines + [line], goals, lines_left - 1)))
}

// Returns the fewest further lines that reach the goals, which have to be within reach.
pub fn fewest_lines(paper: Paper, lines: List<Line>, goals: [Item]) -> Int {
  var count = 0
  while not can_reach(paper, lines, goals, count) { count += 1 }
  count
}

// Draws every line that can be drawn, round after round. Returns them all once a round adds none,
// or none if there come to be more than `most`.
pub fn every_line(paper: Paper, take lines: List<Line>, most: Int) -> List<Line>? {
  while lines.size <= most {
    more = drawable(known_points(paper, lines), lines)
    if more.is_empty() { return lines }
    lines.append(more)
  }

  none
}

// The `given` lines are on the paper, and those of `route` lead from there to the goals.
pub data Sample { paper: Paper, given: List<Line>, route: List<Line>, goals: List<Item> }

// Draws random lines on a small sheet, and sets some of what they make as the goals. So the goals
// can be reached, and often share lines.
pub fn random_sample(seed: u64, width: Int, height: Int, line_count: Int) -> Sample {
  var rng = random.new(seed), paper = Paper { width, height }, lines = List<Line>()
  if rng.below(3) == 0 {
    paper.given.add(:point(at(1 + rng.below(4), rng.below(6), 5)))
  }

  given_count = rng.below(3)
  for _ in 0..given_count + line_count {
    // Lines through the latest points come last, and make for deeper goals.
    choices = drawable(known_points(paper, lines), lines)
    lines.push(choices[max(rng.below(choices.size), rng.below(choices.size))])
  }

  given = copy lines[..given_count]
  for line in given { paper.given.add(:line(line)) }
  points = known_points(paper, lines)
  goals = List.filled_by(1 + rng.below(3), _ => {
    if rng.below(4) == 0 {
      Item.line(lines[lines.size - 1 - rng.below(line_count)])
    } else {
      Item.point(points[points.size - 1 - rng.below(4)])
    }
  })

  Sample { paper, given, route: copy lines[given_count..], goals }
}

// Plays a student who draws the first `count` lines of the route, and marks every crossing before
// each. So there are marks that aren't needed, and the last line's crossings aren't marked.
pub fn Sample.begun(self, count: Int) -> Construction {
  var work = Construction(@paper), lines = @given
  for line in @route[..count] {
    mark_all(edit work, lines)
    [p, q, ..] = known_points(@paper, lines).filter(point => line.contains(point))
      else panic("it was drawable")
    lines.push(work.draw(p, q))
  }

  work
}

pub fn Sample.finished(self) -> Construction {
  var work = @begun(@route.size)
  mark_all(edit work, @given + @route)
  work
}

fn mark_all(edit work: Construction, lines: [Line]) {
  for i, l in lines {
    for m in lines[..i] {
      _ = work.mark(l, m) catch :parallel | :off_paper(_) { continue }
    }
  }
}
