// The rules of the game. Only this module can add a step to a Construction, so a student's
// attempt, a trimmed one and one that the search found all obey them.
import ./geometry { Line, Point, are_parallel, lies_on, same_place }
import ./paper { Item, Paper }

pub type Step =
  | draw(Line, Point, Point)  // a line, and the points that it's drawn through
  | mark(Point, Line, Line)   // a point, and the lines that cross there

pub type Refusal = unavailable(Item) | same_point | same_line | parallel | off_paper(Point)

pub fn Step.made(self) -> Item {
  match self {
    :draw(line, _, _) => :line(line)
    :mark(point, _, _) => :point(point)
  }
}

pub fn Step.inputs(self) -> (Item, Item) {
  match self {
    :draw(_, p, q) => (:point(p), :point(q))
    :mark(_, l, m) => (:line(l), :line(m))
  }
}

pub spec fn is_available(item: Item, paper: Paper, steps: [Step]) -> Bool {
  paper.has(item) or any step in steps { step.made() == item }
}

spec fn is_legal(step: Step, paper: Paper, earlier: [Step]) -> Bool {
  match step {
    :draw(line, p, q) => is_available(:point(p), paper, earlier)
      and is_available(:point(q), paper, earlier)
      and not same_place(p, q)
      and lies_on(p, line)
      and lies_on(q, line)
    :mark(point, l, m) => is_available(:line(l), paper, earlier)
      and is_available(:line(m), paper, earlier)
      and not are_parallel(l, m)
      and lies_on(point, l)
      and lies_on(point, m)
      and paper.covers(point)
  }
}

// A step that makes what was already available is allowed, but isn't kept in `steps`.
pub type Construction { pub readonly paper: Paper, pub readonly steps: List<Step>, made: Set<Item> }
  claim every at, step in @steps { is_legal(step, @paper, @steps[..at]) }
  claim every at, step in @steps { not is_available(step.made(), @paper, @steps[..at]) }
  claim every item: Item {
    @made.has(item) == any step in @steps { step.made() == item }
  }
  // Nothing that has been made is lost.
  claim every method {
    (old @steps).is_prefix_of(@steps) and identical(@paper, old @paper)
  }

pub fn Construction.new(take paper: Paper) -> Construction {
  claim result.steps.is_empty() and identical(result.paper, old paper)

  Construction { paper, steps: [], made: Set() }
}

pub fn Construction.has(self, item: Item) -> Bool {
  claim result == is_available(item, @paper, @steps)

  @paper.has(item) or @made.has(item)
}

// Returns a position in `steps`, which grows together with `made`.
pub fn Construction.step_that_made(self, item: Item) -> Int? { @made.position(item) }

// Returns true if every goal has been made exactly, or was there from the start.
pub fn Construction.reaches(self, goals: [Item]) -> Bool {
  claim result == every goal in goals { is_available(goal, @paper, @steps) }

  goals.all(goal => @has(goal))
}

pub spec fn solves(work: Construction, paper: Paper, goals: [Item]) -> Bool {
  work.reaches(goals) and identical(work.paper, paper)
}

// `work` goes on from `start`, on the same paper, and reaches the goals.
pub spec fn completes(work: Construction, start: Construction, goals: [Item]) -> Bool {
  solves(work, start.paper, goals) and start.steps.is_prefix_of(work.steps)
}

// Each goal is available, or is a point on the paper where two available lines cross.
pub spec fn needs_no_line(start: Construction, goals: [Item]) -> Bool {
  every goal in goals {
    start.has(goal)
      or (goal is :point(point) and start.paper.covers(point) and is_crossing(point, start))
  }
}

spec fn is_crossing(point: Point, work: Construction) -> Bool {
  any l: Line {
    any m: Line {
      l != m
        and work.has(:line(l))
        and work.has(:line(m))
        and lies_on(point, l)
        and lies_on(point, m)
    }
  }
}

// The lines that `work` draws after those of `start`, or all of its lines if it starts over.
pub spec fn further_lines(work: Construction, start: Construction) -> Int {
  work.line_count() - if start.steps.is_prefix_of(work.steps) { start.line_count() } else { 0 }
}

// On a sheet of this size, with some figure on it, some legal steps let a student draw the line.
pub spec fn is_ever_drawable(line: Line, sheet: Paper) -> Bool {
  any work: Construction {
    any p: Point {
      any q: Point {
        work.is_on(sheet) and is_legal(:draw(line, p, q), work.paper, work.steps)
      }
    }
  }
}

spec fn Construction.is_on(self, sheet: Paper) -> Bool {
  @paper.width == sheet.width and @paper.height == sheet.height and @paper.covers_given_points()
}

// Every point that's available is on the paper, so a line that can be drawn has two there.
pub proof fn drawable_line_has_two_points(line: Line, sheet: Paper) {
  claim if is_ever_drawable(line, sheet) { sheet.has_two_points_of(line) }

  prove every work: Construction {
    every p: Point {
      every q: Point {
        if work.is_on(sheet) and is_legal(:draw(line, p, q), work.paper, work.steps) {
          sheet.has_two_points_of(line)
        }
      }
    }
  } by {
    prove sheet.covers(p)
    prove sheet.covers(q)
    paper.two_points(sheet, line, paper.place_of(p), paper.place_of(q))
  }
}

// Lists the given figure, and then what the steps made. The grid's points are left out.
pub fn Construction.items(self) -> List<Item> {
  claim every item: Item {
    result.has(item) == (@paper.given.has(item) or any step in @steps { step.made() == item })
  }

  @paper.given.keys() + @made.keys()
}

pub fn Construction.lines(self) -> List<Line> {
  claim every line: Line { result.has(line) == @has(:line(line)) }

  @items().filter_map(item => if item is :line(line) { line } else { none })
}

// This is the length by which constructions are compared.
pub fn Construction.line_count(self) -> Size {
  claim result == @steps.count(step => step.made() is :line(_))

  @steps.count(step => step is :draw(_, _, _))
}

fn Construction.add(edit self, take step: Step) {
  proved require is_legal(step, @paper, @steps)
  claim @steps
    == if (old self).has((old step).made()) { old @steps } else { old @steps + [old step] }
  claim identical(@paper, old @paper)

  if @has(step.made()) { return }
  @made.add(step.made())
  @steps.push(step)
}

pub fn Construction.draw(edit self, p: Point, q: Point) -> Line {
  claim succeeds
    == ((old self).has(:point(p)) and (old self).has(:point(q)) and not same_place(p, q))
  claim if succeeds {
    @has(:line(result)) and lies_on(p, result) and lies_on(q, result)
  }

  claim every step in @steps[(old @steps).size..] { succeeds and step == :draw(result, p, q) }

  // An exact hit always counts, however the goal was written.
  claim every goal: Line {
    if succeeds and lies_on(p, goal) and lies_on(q, goal) { @has(:line(goal)) }
  }

  if not @has(:point(p)) { fail Refusal.unavailable(:point(p)) }
  if not @has(:point(q)) { fail Refusal.unavailable(:point(q)) }
  line = geometry.line_through(p, q) else fail Refusal.same_point
  prove every goal: Line {
    if lies_on(p, goal) and lies_on(q, goal) { goal == line }
  } by {
    geometry.one_line_through_two_points(p, q, goal, line)
  }

  @add(:draw(line, p, q))
  line
}

pub fn Construction.mark(edit self, l: Line, m: Line) -> Point {
  claim if are_parallel(l, m) { fails }
  claim succeeds
    == ((old self).has(:line(l))
      and (old self).has(:line(m))
      and geometry.crossing(l, m) is some(point)
      and @paper.covers(point))
  claim if succeeds {
    @has(:point(result)) and lies_on(result, l) and lies_on(result, m)
  }

  claim every step in @steps[(old @steps).size..] { succeeds and step == :mark(result, l, m) }

  // An exact hit always counts, however the goal was written.
  claim every goal: Point {
    if (old self).has(:line(l))
        and (old self).has(:line(m))
        and not are_parallel(l, m)
        and lies_on(goal, l)
        and lies_on(goal, m)
        and @paper.covers(goal) {
      succeeds and @has(:point(goal))
    }
  }

  if not @has(:line(l)) { fail Refusal.unavailable(:line(l)) }
  if not @has(:line(m)) { fail Refusal.unavailable(:line(m)) }
  if l == m { fail Refusal.same_line }
  point = geometry.crossing(l, m) else fail Refusal.parallel
  prove every goal: Point {
    if lies_on(goal, l) and lies_on(goal, m) { goal == point }
  } by {
    geometry.one_point_on_two_lines(l, m, goal, point)
  }

  if not @paper.covers(point) { fail Refusal.off_paper(point) }
  @add(:mark(point, l, m))
  point
}

// Takes a step that was legal in another construction.
pub fn Construction.redo(edit self, step: Step) {
  claim every each in @steps { (old @steps).has(each) or each == step }

  made: Item = match step {
    :draw(_, p, q) => :line(@draw(p, q))
    :mark(_, l, m) => :point(@mark(l, m))
  }

  if made != step.made() { panic("a step always makes the same thing") }
}

// Each step but those in `taken` makes a goal, or something that another step uses.
pub spec fn wastes_nothing(steps: [Step], goals: [Item], taken: [Step]) -> Bool {
  every step in steps {
    taken.has(step) or goals.has(step.made()) or any user in steps { is_input(step.made(), user) }
  }
}

spec fn is_input(item: Item, step: Step) -> Bool {
  step.inputs().0 == item or step.inputs().1 == item
}

// Returns the goals, and all that went into the steps that made them.
fn Construction.needed_for(self, goals: [Item]) -> Set<Item> {
  claim every goal in goals { result.has(goal) }
  claim every step in @steps {
    if result.has(step.made()) { result.has(step.inputs().0) and result.has(step.inputs().1) }
  }

  claim every item: Item {
    if result.has(item) {
      goals.has(item) or any step in @steps { result.has(step.made()) and is_input(item, step) }
    }
  }

  var needed = Set.of(goals)
  for at, step in reverse @steps {
    invariant every i in at..@steps.size {
      if needed.has(@steps[i].made()) {
        needed.has(@steps[i].inputs().0) and needed.has(@steps[i].inputs().1)
      }
    }

    invariant every item: Item {
      if needed.has(item) {
        goals.has(item) or any user in @steps { needed.has(user.made()) and is_input(item, user) }
      }
    }

    if not needed.has(step.made()) { continue }
    needed.add(step.inputs().0)
    needed.add(step.inputs().1)
  }

  needed
}

// The earlier steps matter to a step only by making its inputs available.
proof fn stays_legal(step: Step, paper: Paper, earlier: [Step], others: [Step]) {
  require is_legal(step, paper, earlier)
  require is_available(step.inputs().0, paper, others), is_available(step.inputs().1, paper, others)
  claim is_legal(step, paper, others)
}

// Returns the construction without the steps that contributed nothing to the goals.
pub fn Construction.trimmed(self, goals: [Item]) -> Construction {
  claim identical(result.paper, @paper)
  claim every step in result.steps { @steps.has(step) }
  claim every goal in goals {
    if @has(goal) { result.has(goal) }
  }

  claim wastes_nothing(result.steps, goals, [])

  @trimmed_after(Construction(@paper), goals)
}

// Like `trimmed`, but keeps all of `start`, which this construction goes on from.
pub fn Construction.trimmed_after(self, start: Construction, goals: [Item]) -> Construction {
  proved require identical(start.paper, @paper) and start.steps.is_prefix_of(@steps)
  claim identical(result.paper, @paper) and start.steps.is_prefix_of(result.steps)
  claim every step in result.steps { @steps.has(step) }
  claim every goal in goals {
    if @has(goal) { result.has(goal) }
  }

  claim wastes_nothing(result.steps, goals, start.steps)

  needed = @needed_for(goals)
  var kept = start
  for at, step in @steps {
    invariant identical(kept.paper, @paper) and start.steps.is_prefix_of(kept.steps)
    invariant every each in kept.steps {
      start.steps.has(each) or (@steps[..at].has(each) and needed.has(each.made()))
    }

    invariant every i in 0..at {
      if needed.has(@steps[i].made()) { kept.steps.has(@steps[i]) }
    }

    invariant every i in 0..at {
      if needed.has(@steps[i].made()) { is_available(@steps[i].made(), @paper, kept.steps) }
    }

    if at < start.steps.size or not needed.has(step.made()) { continue }
    prove is_legal(step, @paper, @steps[..at])
    prove is_available(step.inputs().0, @paper, @steps[..at])
    prove is_available(step.inputs().1, @paper, @steps[..at])
    prove is_available(step.inputs().0, @paper, kept.steps)
    prove is_available(step.inputs().1, @paper, kept.steps)
    proof stays_legal(step, @paper, @steps[..at], kept.steps)
    prove not is_available(step.made(), @paper, @steps[..at])
    prove not is_available(step.made(), @paper, kept.steps)
    kept.add(step)
  }

  kept
}
