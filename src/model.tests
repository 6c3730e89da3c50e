// A plain model, written from the rules: it tries every line through every two known points.
import ./geometry { Line, Point }
import ./helpers { at, joining }
import ./paper { Item, Paper }

pub fn known_points(paper: Paper, lines: [Line]) -> List<Point> {
  var points = Set<Point>()
  for x in 0..=paper.width {
    for y in 0..=paper.height { points.add(at(x, y)) }
  }

  for item in paper.given {
    if item is :point(point) { points.add(point) }
  }

  for i, l in lines {
    for m in lines[..i] {
      if geometry.crossing(l, m) is some(point) and paper.covers(point) { points.add(point) }
    }
  }

  points.keys()
}

pub fn drawable(points: [Point], lines: [Line]) -> List<Line> {
  var found = Set<Line>()
  for i, p in points {
    for q in points[..i] { found.add(joining(p, q)) }
  }

  found.keys().filter(line => not lines.has(line))
}

pub fn can_reach(paper: Paper, lines: List<Line>, goals: [Item], lines_left: Int) -> Bool {
  points = known_points(paper, lines)
  is_met = goals.all(goal => match goal {
    :point(point) => points.has(point)
    :line(line) => lines.has(line)
  })

  is_met
    or (lines_left > 0
      and drawable(points, lines)
        .any(line => can_reach(paper, lines + [line], goals, lines_left - 1)))
}

// Returns the fewest further lines that reach the goals, which have to be within reach.
pub fn fewest_lines(paper: Paper, lines: List<Line>, goals: [Item]) -> Int {
  var count = 0
  while not can_reach(paper, lines, goals, count) { count += 1 }
  count
}

// Draws every line that can be drawn, round after round. Returns them all once a round adds none,
// or none if there come to be more than `most`.
pub fn every_line(paper: Paper, take lines: List<Line>, most: Int) -> List<Line>? {
  while lines.size <= most {
    more = drawable(known_points(paper, lines), lines)
    if more.is_empty() { return lines }
    lines.append(more)
  }

  none
}
