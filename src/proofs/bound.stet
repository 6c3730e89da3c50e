// Why `lines_needed` never counts too many.
part of board

// A construction that reaches the goals, and those of its lines that aren't on the board yet.
pub spec data Way { work: Construction, todo: List<Line> }

spec fn passes_through(line: Line, point: Triple) -> Bool {
  line.a.value() * point.x + line.b.value() * point.y + line.c.value() * point.w == 0
}

spec fn count_through(point: Triple, lines: [Line]) -> Int {
  lines.count(line => passes_through(line, point))
}

// These are different lines, none is drawn yet, and drawing them all would meet every goal.
spec fn Sheet.is_met_by(self, todo: [Line]) -> Bool {
  (every j in 0..todo.size {
    every i in 0..j { todo[i] != todo[j] }
  })
    and (every line in todo { not @holds(:line(line)) })
    and (every goal in @goal_lines {
      @lines.has(goal) or any line in todo { goal.stands_for(:line(line)) }
    })
    and every target in @targets { target.lacking <= count_through(target.point, todo) }
}

// No fewer than `count` further lines would meet every goal.
pub spec fn Sheet.needs(self, count: Int) -> Bool {
  every way: Way {
    if @is_met_by(way.todo) { count <= way.todo.size }
  }
}

// The line is a goal, or passes through one of the first `at` targets that isn't met yet.
spec fn Sheet.serves(self, line: Line, at: Int) -> Bool {
  is_among(:line(line), @goal_lines) or any i, target in @targets {
    i < at and target.lacking > 0 and passes_through(line, target.point)
  }
}

spec fn Sheet.count_serving(self, todo: [Line], at: Int) -> Int {
  todo.count(line => @serves(line, at))
}

// The same as `needs`, for the goal lines and the first `at` targets.
spec fn Sheet.needs_before(self, at: Int, count: Int) -> Bool {
  every way: Way {
    if @is_met_by(way.todo) { count <= @count_serving(way.todo, at) }
  }
}

// The line could be drawn through the target at `at`, and may have been counted already.
spec fn Sheet.is_shared(self, line: Line, at: Int) -> Bool {
  0 <= at < @targets.size
    and passes_through(line, @targets[at].point)
    and not @holds(:line(line))
    and @serves(line, at)
}

spec fn Sheet.shares_at_most(self, at: Int, count: Int) -> Bool {
  count == 2
    or (0 <= count <= 1 and every l: Line {
      every m: Line {
        if @is_shared(l, at) and @is_shared(m, at) { count == 1 and l == m }
      }
    })
}

proof fn goal_lines_are_needed(sheet: Sheet, todo: [Line], count: Int) {
  require sheet.is_met_by(todo),
    are_different(sheet.goal_lines),
    0 <= count <= sheet.goal_lines.size
  decreases count
  claim sheet.goal_lines[..count].count(goal => not sheet.lines.has(goal))
    <= todo.count(line => is_among(:line(line), sheet.goal_lines[..count]))

  if count > 0 {
    goal_lines_are_needed(sheet, todo, count - 1)
    prove every line in todo {
      if sheet.goal_lines[count - 1].stands_for(:line(line)) {
        not is_among(:line(line), sheet.goal_lines[..count - 1])
      }
    }
  }
}

proof fn counting_begins(sheet: Sheet) {
  claim if sheet.is_sound() {
    sheet.needs_before(0, sheet.goal_lines.count(goal => not sheet.lines.has(goal)))
  }

  if sheet.is_sound() {
    prove every way: Way {
      if sheet.is_met_by(way.todo) {
        sheet.goal_lines.count(goal => not sheet.lines.has(goal))
          <= sheet.count_serving(way.todo, 0)
      }
    } by {
      goal_lines_are_needed(sheet, way.todo, sheet.goal_lines.size)
    }
  }
}

proof fn serving_adds_up(sheet: Sheet, todo: [Line], at: Int) {
  require 0 <= at < sheet.targets.size, sheet.targets[at].lacking > 0
  require every line in todo { not sheet.holds(:line(line)) }
  claim sheet.count_serving(todo, at + 1) + todo.count(line => sheet.is_shared(line, at))
    == sheet.count_serving(todo, at) + count_through(sheet.targets[at].point, todo)
}

proof fn few_are_shared(sheet: Sheet, todo: [Line], at: Int, shared: Int) {
  require sheet.shares_at_most(at, shared),
    shared < 2,
    every j in 0..todo.size {
      every i in 0..j { todo[i] != todo[j] }
    }

  decreases todo.size
  claim todo.count(line => sheet.is_shared(line, at)) <= shared

  if todo.size > 0 {
    rest = todo[..todo.size - 1]
    few_are_shared(sheet, rest, at, shared)
  }
}

proof fn counting_goes_on(sheet: Sheet, at: Int, needed: Int) {
  require 0 <= at < sheet.targets.size

  claim if sheet.needs_before(at, needed) { sheet.needs_before(at + 1, needed) }
}

proof fn a_target_adds(sheet: Sheet, at: Int, needed: Int, shared: Int) {
  require 0 <= at < sheet.targets.size, sheet.shares_at_most(at, shared)

  spec more = sheet.targets[at].lacking - shared
  claim if sheet.is_sound() and sheet.needs_before(at, needed) and more > 0 {
    sheet.needs_before(at + 1, needed + more)
  }

  if sheet.is_sound() and sheet.needs_before(at, needed) and more > 0 {
    prove every way: Way {
      if sheet.is_met_by(way.todo) { needed + more <= sheet.count_serving(way.todo, at + 1) }
    } by {
      serving_adds_up(sheet, way.todo, at)
      few_are_shared(sheet, way.todo, at, shared)
    }
  }
}

// A triple that's made from two points is any line that passes through both.
proof fn is_their_line(join: Triple, a: Triple, b: Triple, line: Line) {
  about join.is_cross_of(a, b), passes_through(line, a)

  require join.is_cross_of(a, b), passes_through(line, a), passes_through(line, b)

  claim join.stands_for(:line(line))

  triple.is_the_only_line(join, a, b, line)
}

proof fn meets_as_its_line(point: Triple) {
  claim every triple: Triple {
    every line: Line {
      if triple.stands_for(:line(line)) { meet(triple, point) == passes_through(line, point) }
    }
  }
}
