// Replays a student's file, one step at a time.
import ./challenge { Challenge }
import ./construction { Construction, Refusal, Step, wastes_nothing }
import ./notation { Names, Statement }
import ./paper { Item }
import ./swaps { Outline }

// A step as the student wrote it.
pub data Entry {
  line_number: Int,
  name: Text,
  source: Text,
  step: Step,
  uses: List<Text>,  // the names of its inputs
  is_new: Bool,      // false if what it made was already available
}

// `names` has the challenge's names and the student's.
pub data Attempt { construction: Construction, names: Names, entries: List<Entry> }

// A step that can be read, but breaks the rules.
pub data IllegalStep { line_number: Int, reason: Text }

pub fn Attempt.new(challenge: Challenge) -> Attempt {
  // A student starts with the given figure and its names, and nothing else.
  claim identical(result.names, challenge.names)
  claim identical(result.construction.paper, challenge.paper)
    and result.construction.steps.is_empty()

  Attempt { construction: Construction(challenge.paper), names: challenge.names, entries: [] }
}

// Stops at the first Mistake or IllegalStep.
pub fn replay(challenge: Challenge, text: Str) -> Attempt {
  claim if succeeds { identical(result.construction.paper, challenge.paper) }

  // No step is passed over, however long the file is, and whether or not it's legal.
  claim if succeeds { result.entries.size == notation.statements(text).size }

  var attempt = Attempt(challenge)
  attempt.play_all(text)
  attempt
}

// Goes on as if the text had been added to the student's file.
pub fn Attempt.play_all(edit self, text: Str) {
  claim identical(@construction.paper, old @construction.paper)
  claim if succeeds {
    @entries.size == old @entries.size + notation.statements(text).size
  }

  var statements = notation.statements(text)
  for edit statement in statements { @play(edit statement) }
}

fn Attempt.play(edit self, edit statement: Statement) {
  claim if succeeds {
    @entries.size == old @entries.size + 1 and Attempt.make returned _
  }

  line_number = statement.line_number
  name = statement.new_name(@names)
  steps_before = @construction.steps.size
  step = @make(edit statement) catch Refusal(refusal) {
    fail IllegalStep { line_number, reason: notation.explain(refusal, @names) }
  }

  // A point that's written by its coordinates comes from the first step that made it.
  uses = [step.inputs().0, step.inputs().1].filter_map(input => {
    statement.names_used.first_where(used => @names.find(used) == input) else @first_maker(input)
  })

  @names.define(name, step.made())
  is_new = @construction.steps.size > steps_before
  @entries.push(Entry { line_number, name, source: statement.text(), step, uses, is_new })
}

fn Attempt.make(edit self, edit statement: Statement) -> Step {
  claim if succeeds { Construction.draw returned _ or Construction.mark returned _ }

  if statement.eat("line") {
    p = statement.point(@names)
    q = statement.point(@names)
    statement.end()
    return :draw(@construction.draw(p, q), p, q)
  }

  if not statement.eat("cross") { fail statement.mistake("expected `line` or `cross`") }
  l = statement.line(@names)
  m = statement.line(@names)
  statement.end()
  :mark(@construction.mark(l, m), l, m)
}

// Returns the name of the first step that made the item, or none if it was there from the start.
fn Attempt.first_maker(self, item: Item) -> Text? {
  if @construction.paper.has(item) { none } else { @names.label(item) }
}

// Returns the student's construction without the steps that contributed nothing. Where several
// steps make the same thing, no swap of the kept one for another would save a line.
pub fn Attempt.trimmed(self, goals: [Item]) -> Construction {
  require @construction.reaches(goals)
  claim identical(result.paper, @construction.paper)
  claim every goal in goals { result.has(goal) }
  claim every step in result.steps {
    @construction.steps.has(step) or any entry in @entries { entry.step == step }
  }

  claim wastes_nothing(result.steps, goals, [])
  claim result.line_count() <= @construction.trimmed(goals).line_count()

  // Swapping changes nothing unless it saves a line.
  claim every Attempt.shorter_route(_, _) returned route {
    identical(result, route) or result.line_count() < route.line_count()
  }

  route = @shorter_route(goals)
  if @entries.all(entry => entry.is_new) { return route }
  swapped = @with_swaps(route, goals).trimmed(goals)
  if swapped.line_count() < route.line_count() { swapped } else { route }
}

// Keeps the first step that made each thing, unless it's shorter to keep those that are named.
fn Attempt.shorter_route(self, goals: [Item]) -> Construction {
  first = @construction.trimmed(goals)
  named = @named_route(goals).trimmed(goals)
  is_shorter = (named.line_count(), named.steps.size) < (first.line_count(), first.steps.size)
  if is_shorter { named } else { first }
}

// Replays just the steps that first made the goals, the steps that those name, and so on.
fn Attempt.named_route(self, goals: [Item]) -> Construction {
  var wanted = Set.of(goals.filter_map(goal => @first_maker(goal))), positions = List<Size>()
  for at, entry in reverse @entries {
    if not wanted.has(entry.name) { continue }
    wanted.extend(entry.uses)
    positions.push(at)
  }

  @replay_only(positions.reversed(), goals)
}

fn Attempt.with_swaps(self, route: Construction, goals: [Item]) -> Construction {
  var positions = Map<Text, Size>(), outlines = List<Outline>(), goal_steps = List<Size>()
  wanted = Set.of(goals)
  for at, entry in @entries {
    made = entry.step.made()
    first = @first_maker(made)
    if first is not none { positions[entry.name] = at }
    if entry.is_new and wanted.has(made) { goal_steps.push(at) }
    outlines.push(Outline {
      item: if first is some(name) { positions[name] } else { at },
      is_line: made is :line(_),
      named: entry.uses.filter_map(name => positions.get(name)),
    })
  }

  @replay_only(swaps.settle(outlines, @positions_of(route), goal_steps), goals)
}

// Of entries that are just alike, it takes the first that comes after the steps that it needs.
fn Attempt.positions_of(self, route: Construction) -> List<Size> {
  steps = Set.of(route.steps)
  var unplaced = Set.of(route.steps.map(step => step.made())), positions = List<Size>()
  for at, entry in @entries {
    if not steps.has(entry.step) { continue }
    if unplaced.has(entry.step.inputs().0) or unplaced.has(entry.step.inputs().1) { continue }
    if unplaced.swap_remove(entry.step.made()) { positions.push(at) }
  }

  positions
}

// Takes the entries at these positions again, under the rules.
fn Attempt.replay_only(self, positions: [Size], goals: [Item]) -> Construction {
  claim identical(result.paper, @construction.paper) and result.reaches(goals)
  claim every step in result.steps {
    any entry in @entries { entry.step == step }
  }

  var work = Construction(@construction.paper)
  for at in positions {
    work.redo(@entries[at].step) catch _ { panic("a step follows those that it needs") }
  }

  if not work.reaches(goals) { panic("the steps that made the goals are among them") }
  work
}

// Returns the names of the entries that `kept` has. Of two that are just alike, it's the first.
pub fn Attempt.names_kept_in(self, kept: Construction) -> Set<Text> {
  var unnamed = Set.of(kept.steps), names = Set<Text>()
  for entry in @entries {
    if unnamed.swap_remove(entry.step) { names.add(entry.name) }
  }

  names
}
