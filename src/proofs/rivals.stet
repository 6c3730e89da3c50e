// Every construction that obeys the rules and reaches the goals is a way to finish from the board.
part of board

// Each of the sheet's goals is one of these, and none of its targets is there from the start.
pub spec fn Sheet.aims_at(self, start: Construction, goals: [Item]) -> Bool {
  (every line in @goal_lines {
    any goal in goals { goal is :line(_) and line.stands_for(goal) }
  }) and every target in @targets { is_wanted(target.point, start, goals) }
}

spec fn is_wanted(point: Triple, start: Construction, goals: [Item]) -> Bool {
  any goal in goals {
    goal is :point(_) and point.stands_for(goal) and not start.paper.has(goal)
  }
}

// Returns the lines that these steps draw, and that aren't on the sheet.
spec fn Sheet.undrawn(self, steps: [Step]) -> [Line] {
  claim every j in 0..result.size {
    every i in 0..j { result[i] != result[j] }
  }

  claim every line in result {
    not @holds(:line(line)) and any step in steps { step.made() == :line(line) }
  }

  claim every step in steps {
    if step is :draw(line, _, _) { @holds(:line(line)) or result.has(line) }
  }

  last = steps.last() else return []
  earlier = @undrawn(steps[..steps.size - 1])
  if last is :draw(line, _, _) and not @holds(:line(line)) and not earlier.has(line) {
    earlier + [line]
  } else {
    earlier
  }
}

proof fn few_are_undrawn(sheet: Sheet, first: [Step], steps: [Step]) {
  require first.is_prefix_of(steps), every step in first { sheet.holds(step.made()) }
  decreases steps.size
  claim sheet.undrawn(steps).size
    <= steps.count(step => step.made() is :line(_)) - first.count(step => step.made() is :line(_))

  if steps.size > first.size {
    few_are_undrawn(sheet, first, steps[..steps.size - 1])
  } else {
    prove sheet.undrawn(steps).is_empty()
  }
}

// Two different lines pass through a point that's marked, and each is drawn or left to do.
proof fn two_lines_are_coming(sheet: Sheet, todo: [Line], point: Triple, l: Line, m: Line) {
  require l != m, passes_through(l, point), passes_through(m, point)
  require sheet.holds(:line(l)) or todo.has(l), sheet.holds(:line(m)) or todo.has(m)
  claim lines_through(point, sheet.lines) + count_through(point, todo) >= 2

  prove if sheet.holds(:line(l)) or sheet.holds(:line(m)) { lines_through(point, sheet.lines) >= 1 }
}

proof fn a_target_is_met(sheet: Sheet, way: Way, point: Triple, goal: Point) {
  require sheet.is_part_of(way), point.stands_for(:point(goal))
  require any step in way.work.steps { step.made() == :point(goal) }
  claim lines_through(point, sheet.lines) + count_through(point, way.todo) >= 2

  if way.work.steps.find_where(step => step.made() == :point(goal)) is some(at)
      and way.work.steps[at] is :mark(_, l, m) {
    prove is_available(:line(l), way.work.paper, way.work.steps)
      and is_available(:line(m), way.work.paper, way.work.steps)
    two_lines_are_coming(sheet, way.todo, point, l, m)
  }
}

pub proof fn a_rival_is_a_way(
  sheet: Sheet,
  start: Construction,
  goals: [Item],
  rival: Construction,
) {
  require sheet.is_sound(),
    sheet.shows(start),
    sheet.aims_at(start, goals),
    solves(rival, start.paper, goals)
  claim sheet.can_finish(:joins, 0, further_lines(rival, start))
  claim sheet.can_finish(:joins, 0, none)

  way = Way { work: rival, todo: sheet.undrawn(rival.steps) }
  if start.steps.is_prefix_of(rival.steps) {
    few_are_undrawn(sheet, start.steps, rival.steps)
  } else {
    few_are_undrawn(sheet, [], rival.steps)
  }

  prove sheet.is_part_of(way)
  prove every target in sheet.targets {
    target.lacking <= count_through(target.point, way.todo)
  } by {
    if goals.first_where(
      goal => goal is :point(_) and target.point.stands_for(goal) and not start.paper.has(goal)
    ) is some(:point(goal)) {
      a_target_is_met(sheet, way, target.point, goal)
    }
  }

  prove sheet.is_met_by(way.todo)
  prove sheet.finishes(way, :joins, 0, further_lines(rival, start))
  prove sheet.finishes(way, :joins, 0, none)
}
