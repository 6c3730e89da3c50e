// What a board without gaps always has on it.
part of board

// Nothing that the search will look for is missing, as far as the sheet has been brought up to
// date.
pub spec fn Sheet.is_sound(self) -> Bool {
  opaque

  @crossed <= @lines.size
    and @joined <= @points.size
    and are_different(@goal_lines)
    and (every at in 0..@crossed { @has_crossings(at, at) })
    and (every at in 0..@joined { @has_joins(at, at) })
    and (every at in 0..@points.size { @sights_goals(at) })
    and every target in @targets { target.lacking + lines_through(target.point, @lines) <= 2 }
}

spec fn are_different(triples: [Triple]) -> Bool {
  every j in 0..triples.size {
    every i in 0..j { triples[i] != triples[j] }
  }
}

pub spec fn Sheet.is_crossed(self) -> Bool { @crossed == @lines.size }

pub spec fn Sheet.is_joined(self) -> Bool { @joined == @points.size }

// Wherever the line at `at` crosses one of the first `count` lines on the paper, there's a point.
spec fn Sheet.has_crossings(self, at: Int, count: Int) -> Bool {
  0 <= count <= at < @lines.size and every i in 0..count {
    any point: Triple {
      point.is_cross_of(@lines[at], @lines[i]) and (@points.has(point) or not @covers(point))
    }
  }
}

spec fn Sheet.covers(self, point: Triple) -> Bool {
  point.w > 0 and 0 <= point.x <= @width * point.w and 0 <= point.y <= @height * point.w
}

// The point at `at` has been joined to the first `count` points.
spec fn Sheet.has_joins(self, at: Int, count: Int) -> Bool {
  0 <= count <= at < @points.size and every i in 0..count {
    any line in @joins { line.is_cross_of(@points[at], @points[i]) }
  }
}

// Each line through the point at `at` that would serve a goal has been sighted from there.
spec fn Sheet.sights_goals(self, at: Int) -> Bool {
  (every target in @targets { @sights_target(at, target) })
    and every line in @goal_lines { @sights_line(at, line) }
}

spec fn Sheet.sights_target(self, at: Int, target: ExactTarget) -> Bool {
  0 <= at < @points.size
    and (target.lacking <= 0 or any line: Triple {
      line.is_cross_of(@points[at], target.point) and @is_sighted(line, at)
    })
}

spec fn Sheet.sights_line(self, at: Int, line: Triple) -> Bool {
  0 <= at < @points.size and (not meet(line, @points[at]) or @is_sighted(line, at))
}

spec fn Sheet.is_sighted(self, line: Triple, at: Int) -> Bool {
  @aimed.has(line) or any entry in @sightings { entry.key == line and entry.value == at }
}

// This is the `earlier` sheet, with no more lines drawn but with more worked out from them.
pub spec fn Sheet.fills_in(self, earlier: Sheet) -> Bool {
  @width == earlier.width
    and @height == earlier.height
    and @goal_lines == earlier.goal_lines
    and @targets == earlier.targets
    and @lines == earlier.lines
    and earlier.points.is_prefix_of(@points)
    and earlier.joins.is_prefix_of(@joins)
    and earlier.sightings.is_prefix_of(@sightings)
    and earlier.aimed.is_prefix_of(@aimed)
}

// Unless it has noted a gap, the board has filled in the `earlier` one and left nothing out.
pub spec fn Board.follows(self, earlier: Board) -> Bool {
  @sheet().fills_in(earlier.sheet())
    and (@has_gaps
      or (not earlier.has_gaps and (@sheet().is_sound() or not earlier.sheet().is_sound())))
}

spec fn is_among(item: Item, triples: [Triple]) -> Bool {
  any triple in triples { triple.stands_for(item) }
}

spec fn Sheet.holds(self, item: Item) -> Bool {
  is_among(item, if item is :line(_) { @lines } else { @points })
}

// All that's available in `work` is on the sheet.
pub spec fn Sheet.shows(self, work: Construction) -> Bool {
  @width == work.paper.width and @height == work.paper.height and every item: Item {
    if is_available(item, work.paper, work.steps) { @holds(item) }
  }
}

spec fn has_grid(points: [Triple], width: Int, rows: Int) -> Bool {
  every y in 0..rows {
    every x in 0..width + 1 { has_grid_point(points, x, y) }
  }
}

spec fn has_grid_point(points: [Triple], x: Int, y: Int) -> Bool {
  any point in points { point.x == x and point.y == y and point.w == 1 }
}

proof fn shows_all(sheet: Sheet, work: Construction) {
  require sheet.width == work.paper.width, sheet.height == work.paper.height
  claim if (every item in work.items() { sheet.holds(item) })
      and has_grid(sheet.points, sheet.width, sheet.height + 1) {
    sheet.shows(work)
  }

  if has_grid(sheet.points, sheet.width, sheet.height + 1) {
    prove every point: Point {
      if point.w.value() == 1 and work.paper.covers(point) { sheet.holds(:point(point)) }
    } by {
      prove has_grid_point(sheet.points, point.x.value(), point.y.value())
    }
  }
}

proof fn drawing_is_sound(sheet: Sheet, line: Triple) {
  claim if sheet.is_sound() { sheet.with_line(line).is_sound() }
}

proof fn filling_in_is_sound(earlier: Sheet, sheet: Sheet) {
  claim if earlier.is_sound()
      and sheet.fills_in(earlier)
      and sheet.crossed <= sheet.lines.size
      and sheet.joined <= sheet.points.size
      and (every at in earlier.crossed..sheet.crossed { sheet.has_crossings(at, at) })
      and (every at in earlier.joined..sheet.joined { sheet.has_joins(at, at) })
      and (every at in earlier.points.size..sheet.points.size { sheet.sights_goals(at) }) {
    sheet.is_sound()
  }
}
