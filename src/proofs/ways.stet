// Why the search, which tries each set of lines in just one order, misses no way to the goals.
//
// It chooses from `joins`, or from `aimed` once it's aiming. Take any way to finish. While that has
// a line left, one of its lines is among the choices. The search comes to the earliest of those,
// and the rest of the way is then a way to finish that passes over all the choices so far.
part of board

// The list that the search takes its next line from.
pub type Source = joins | aimed

spec fn Sheet.choices(self, source: Source) -> [Triple] {
  if source is :aimed { @aimed } else { @joins }
}

// There's a way to finish with at most `most` lines, which uses no choice before `first`. With
// `:aimed`, each of its lines is essential too.
pub spec fn Sheet.can_finish(self, source: Source, first: Int, most: Int?) -> Bool {
  opaque

  0 <= first <= @choices(source).size and any way: Way { @finishes(way, source, first, most) }
}

spec fn Sheet.finishes(self, way: Way, source: Source, first: Int, most: Int?) -> Bool {
  @is_part_of(way)
    and @is_met_by(way.todo)
    and (if most is some(count) { way.todo.size <= count })
    and (if source is :aimed {
      every line in way.todo { @is_essential(line, way.todo) }
    })
    and every at, choice in @choices(source) {
      if at < first {
        every line in way.todo { not choice.stands_for(:line(line)) }
      }
    }
}

// The sheet has the way's paper on it, and all of its lines but those that are left to do.
spec fn Sheet.is_part_of(self, way: Way) -> Bool {
  @width == way.work.paper.width
    and @height == way.work.paper.height
    and (every item: Item {
      if way.work.paper.has(item) { @holds(item) }
    })
    and (every step in way.work.steps {
      if step is :draw(line, _, _) { @holds(:line(line)) or way.todo.has(line) }
    })
    and every line in way.todo {
      any step in way.work.steps { step.made() == :line(line) }
    }
}

// Some goal wouldn't be met without this line.
spec fn Sheet.is_essential(self, line: Line, todo: [Line]) -> Bool {
  is_among(:line(line), @goal_lines) or any target in @targets {
    passes_through(line, target.point) and count_through(target.point, todo) <= target.lacking
  }
}

spec fn one_fewer(most: Int?) -> Int? {
  if most is some(count) { count - 1 } else { none }
}

// Working out crossings and joins loses no way.
pub proof fn filling_in_keeps_ways(
  earlier: Sheet,
  sheet: Sheet,
  source: Source,
  first: Int,
  most: Int?,
) {
  require sheet.fills_in(earlier)
  claim if earlier.can_finish(source, first, most) { sheet.can_finish(source, first, most) }
}

// A way either passes over the choice at `at`, or goes on from it with one line fewer.
pub proof fn a_way_takes_or_leaves(sheet: Sheet, source: Source, at: Int, most: Int?) {
  require 0 <= at < sheet.choices(source).size

  spec choice = sheet.choices(source)[at]
  spec goes_on = sheet.can_finish(source, at + 1, most)
    or (not sheet.lines.has(choice)
      and sheet.with_line(choice).can_finish(source, at + 1, one_fewer(most)))
  claim if sheet.can_finish(source, at, most) { goes_on }

  prove every way: Way {
    if sheet.finishes(way, source, at, most) { goes_on }
  } by {
    if way.todo.find_where(line => choice.stands_for(:line(line))) is some(k) {
      taking_a_line(sheet, way, source, at, most, k)
    } else {
      prove sheet.finishes(way, source, at + 1, most)
    }
  }
}

proof fn taking_a_line(sheet: Sheet, way: Way, source: Source, at: Int, most: Int?, k: Int) {
  require 0 <= at < sheet.choices(source).size, 0 <= k < way.todo.size

  spec choice = sheet.choices(source)[at]

  require choice.stands_for(:line(way.todo[k])), sheet.finishes(way, source, at, most)

  claim not sheet.lines.has(choice)
  claim sheet.with_line(choice).can_finish(source, at + 1, one_fewer(most))

  after = sheet.with_line(choice)
  rest = Way { work: way.work, todo: way.todo.without(k) }
  leaving_out(way.todo, k)
  prove not sheet.lines.has(choice)
  prove every line in rest.todo { not choice.stands_for(:line(line)) }
  prove every i, target in sheet.targets {
    count_through(target.point, rest.todo) - after.targets[i].lacking
      == count_through(target.point, way.todo) - target.lacking
  } by {
    meets_as_its_line(target.point)
  }

  prove after.is_part_of(rest)
  prove after.is_met_by(rest.todo)
  prove if source is :aimed {
    every line in rest.todo { after.is_essential(line, rest.todo) }
  }

  prove after.finishes(rest, source, at + 1, one_fewer(most))
}

proof fn leaving_out(todo: [Line], k: Int) {
  require 0 <= k < todo.size,
    every j in 0..todo.size {
      every i in 0..j { todo[i] != todo[j] }
    }

  spec rest = todo.without(k)
  claim every j in 0..rest.size {
    every i in 0..j { rest[i] != rest[j] }
  }

  claim every line in rest { todo.has(line) and line != todo[k] }
  claim every line in todo { rest.has(line) or line == todo[k] }
  claim every point: Triple {
    count_through(point, rest) == count_through(point, todo) - Int(passes_through(todo[k], point))
  }
}

// With no line to spare, each is essential, or the goals would be met with fewer than are needed.
pub proof fn a_way_with_no_spare_line_aims(sheet: Sheet, needed: Int, first: Int, most: Int) {
  require most <= needed
  claim if sheet.needs(needed) and sheet.can_finish(:joins, first, most) {
    sheet.can_finish(:aimed, 0, most)
  }

  prove every way: Way {
    if sheet.needs(needed) and sheet.finishes(way, :joins, first, most) {
      sheet.finishes(way, :aimed, 0, most)
    }
  } by {
    prove every k, line in way.todo { sheet.is_essential(line, way.todo) } by {
      rest = Way { work: way.work, todo: way.todo.without(k) }
      prove if not sheet.is_essential(line, way.todo) { sheet.is_met_by(rest.todo) }
    }
  }
}

// A way can't pass over every choice.
pub proof fn a_way_takes_some_choice(
  earlier: Sheet,
  sheet: Sheet,
  needed: Int,
  source: Source,
  most: Int?,
) {
  require sheet.fills_in(earlier)
  require needed > 0,
    sheet.is_crossed(),
    source is :aimed or sheet.is_joined(),
    sheet.sights_each_line_once()

  spec end = sheet.choices(source).size
  claim if sheet.is_sound() and earlier.needs(needed) { not sheet.can_finish(source, end, most) }

  if sheet.is_sound() and earlier.needs(needed) {
    prove every way: Way {
      if sheet.finishes(way, source, end, most) { way.todo.is_empty() }
    } by {
      steps_are_held_until_a_line(sheet, way, way.work.steps.size)
      prove every line in way.todo { not sheet.can_draw(line) } by {
        if sheet.can_draw(line) { is_a_choice(sheet, line, way.todo) }
      }
    }
  }
}

spec fn Sheet.can_draw(self, line: Line) -> Bool {
  any j in 0..@points.size {
    any i in 0..j {
      passes_through(line, @points[i]) and passes_through(line, @points[j])
    }
  }
}

// The way's steps are all on the sheet, up to the first line that's left, which can be drawn.
proof fn steps_are_held_until_a_line(sheet: Sheet, way: Way, count: Int) {
  require sheet.is_sound(),
    sheet.is_crossed(),
    sheet.is_part_of(way),
    0 <= count <= way.work.steps.size
  decreases count
  claim (any line in way.todo { sheet.can_draw(line) })
    or every step in way.work.steps[..count] { sheet.holds(step.made()) }

  if count > 0 {
    steps_are_held_until_a_line(sheet, way, count - 1)
    earlier = way.work.steps[..count - 1]
    if every step in earlier { sheet.holds(step.made()) } {
      prove every item: Item {
        if is_available(item, way.work.paper, earlier) { sheet.holds(item) }
      }

      match way.work.steps[count - 1] {
        :draw(line, p, q) => two_points_give_a_line(sheet, p, q, line)
        :mark(point, l, m) => two_lines_give_a_point(sheet, l, m, point, way.work.paper)
      }
    }
  }
}

proof fn two_points_give_a_line(sheet: Sheet, p: Point, q: Point, line: Line) {
  require sheet.holds(:point(p)),
    sheet.holds(:point(q)),
    not same_place(p, q),
    lies_on(p, line),
    lies_on(q, line)
  claim sheet.can_draw(line)
}

proof fn two_lines_give_a_point(sheet: Sheet, l: Line, m: Line, point: Point, paper: Paper) {
  require sheet.is_sound(),
    sheet.is_crossed(),
    sheet.width == paper.width,
    sheet.height == paper.height
  require sheet.holds(:line(l)), sheet.holds(:line(m)), not are_parallel(l, m)
  require lies_on(point, l), lies_on(point, m), paper.covers(point)
  claim sheet.holds(:point(point))

  if sheet.lines.find_where(a => a.stands_for(:line(l))) is some(i)
      and sheet.lines.find_where(b => b.stands_for(:line(m))) is some(j) {
    triple.crosses_exactly(sheet.lines[i], sheet.lines[j], l, m, point)
    triple.crosses_exactly(sheet.lines[j], sheet.lines[i], m, l, point)
    prove i != j and sheet.has_crossings(max(i, j), max(i, j))
  }
}

proof fn is_a_choice(sheet: Sheet, line: Line, todo: [Line]) {
  require sheet.is_sound(), sheet.can_draw(line), todo.has(line), sheet.sights_each_line_once()
  claim if sheet.is_joined() { is_among(:line(line), sheet.joins) }
  claim if sheet.is_essential(line, todo) { is_among(:line(line), sheet.aimed) }

  prove every j in 0..sheet.points.size {
    every i in 0..j {
      if passes_through(line, sheet.points[i]) and passes_through(line, sheet.points[j]) {
        (if sheet.is_joined() { is_among(:line(line), sheet.joins) })
          and if sheet.is_essential(line, todo) { is_among(:line(line), sheet.aimed) }
      }
    }
  } by {
    if sheet.is_joined() { is_joined_there(sheet, line, i, j) }
    if sheet.is_essential(line, todo) {
      is_sighted_there(sheet, line, todo, i)
      is_sighted_there(sheet, line, todo, j)
    }
  }
}

proof fn is_joined_there(sheet: Sheet, line: Line, i: Int, j: Int) {
  require sheet.is_sound(), sheet.is_joined(), 0 <= i < j < sheet.points.size
  require passes_through(line, sheet.points[i]), passes_through(line, sheet.points[j])
  claim is_among(:line(line), sheet.joins)
}

proof fn is_sighted_there(sheet: Sheet, line: Line, todo: [Line], at: Int) {
  require sheet.is_sound(),
    todo.has(line),
    sheet.is_essential(line, todo),
    0 <= at < sheet.points.size
  require passes_through(line, sheet.points[at])
  claim any sighting: Triple {
    sighting.stands_for(:line(line)) and sheet.is_sighted(sighting, at)
  }

  meets_as_its_line(sheet.points[at])
}

pub proof fn can_be_rewound(before: Sheet, line: Triple, sheet: Sheet) {
  require not before.lines.has(line), sheet.fills_in(before.with_line(line))
  claim sheet.extends(before)
}
