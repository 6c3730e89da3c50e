// Replays a student's file, one step at a time.
import ./challenge { Challenge }
import ./construction { Construction, Refusal, Step, wastes_nothing }
import ./notation { Names, Statement }
import ./paper { Item }

// A step as the student wrote it.
pub data Entry {
  line_number: Int,
  name: Text,
  source: Text,
  step: Step,
  uses: List<Text>,  // the names of its inputs
  is_new: Bool,      // false if what it made was already available
}

// `names` has the challenge's names and the student's.
pub data Attempt { construction: Construction, names: Names, entries: List<Entry> }

// A step that can be read, but breaks the rules.
pub data IllegalStep { line_number: Int, reason: Text }

pub fn Attempt.new(challenge: Challenge) -> Attempt {
  // A student starts with the given figure and its names, and nothing else.
  claim identical(result.names, challenge.names)
  claim identical(result.construction.paper, challenge.paper)
    and result.construction.steps.is_empty()

  Attempt { construction: Construction(challenge.paper), names: challenge.names, entries: [] }
}

// Stops at the first Mistake or IllegalStep.
pub fn replay(challenge: Challenge, text: Str) -> Attempt {
  claim if succeeds { identical(result.construction.paper, challenge.paper) }

  // No step is passed over, however long the file is, and whether or not it's legal.
  claim if succeeds { result.entries.size == notation.statements(text).size }

  var attempt = Attempt(challenge)
  attempt.play_all(text)
  attempt
}

// Goes on as if the text had been added to the student's file.
pub fn Attempt.play_all(edit self, text: Str) {
  claim identical(@construction.paper, old @construction.paper)
  claim if succeeds {
    @entries.size == old @entries.size + notation.statements(text).size
  }

  var statements = notation.statements(text)
  for edit statement in statements { @play(edit statement) }
}

fn Attempt.play(edit self, edit statement: Statement) {
  claim if succeeds {
    @entries.size == old @entries.size + 1 and Attempt.make returned _
  }

  line_number = statement.line_number
  name = statement.new_name(@names)
  steps_before = @construction.steps.size
  step = @make(edit statement) catch Refusal(refusal) {
    fail IllegalStep { line_number, reason: notation.explain(refusal, @names) }
  }

  // A point that's written by its coordinates comes from the first step that made it.
  uses = [step.inputs().0, step.inputs().1].filter_map(input => {
    statement.names_used.first_where(used => @names.find(used) == input) else @first_maker(input)
  })

  @names.define(name, step.made())
  is_new = @construction.steps.size > steps_before
  @entries.push(Entry { line_number, name, source: statement.text(), step, uses, is_new })
}

fn Attempt.make(edit self, edit statement: Statement) -> Step {
  claim if succeeds { Construction.draw returned _ or Construction.mark returned _ }

  if statement.eat("line") {
    p = statement.point(@names)
    q = statement.point(@names)
    statement.end()
    return :draw(@construction.draw(p, q), p, q)
  }

  if not statement.eat("cross") { fail statement.mistake("expected `line` or `cross`") }
  l = statement.line(@names)
  m = statement.line(@names)
  statement.end()
  :mark(@construction.mark(l, m), l, m)
}

// Returns the name of the first step that made the item, or none if it was there from the start.
fn Attempt.first_maker(self, item: Item) -> Text? {
  if @construction.paper.has(item) { none } else { @names.label(item) }
}

// Returns the student's construction without the steps that contributed nothing.
//
// Where something was made twice, one of the two can go. It's the repeat, unless it's shorter to
// keep the one that later steps name.
pub fn Attempt.trimmed(self, goals: [Item]) -> Construction {
  require @construction.reaches(goals)
  claim identical(result.paper, @construction.paper)
  claim every goal in goals { result.has(goal) }
  claim every step in result.steps {
    @construction.steps.has(step) or any entry in @entries { entry.step == step }
  }

  claim wastes_nothing(result.steps, goals, [])
  claim result.line_count() <= @construction.trimmed(goals).line_count()

  first = @construction.trimmed(goals)
  named = @named_route(goals).trimmed(goals)
  is_shorter = (named.line_count(), named.steps.size) < (first.line_count(), first.steps.size)
  if is_shorter { named } else { first }
}

// Replays just the steps that first made the goals, the steps that those name, and so on.
fn Attempt.named_route(self, goals: [Item]) -> Construction {
  claim identical(result.paper, @construction.paper) and result.reaches(goals)
  claim every step in result.steps {
    any entry in @entries { entry.step == step }
  }

  var wanted = Set.of(goals.filter_map(goal => @first_maker(goal)))
  for entry in reverse @entries {
    if wanted.has(entry.name) { wanted.extend(entry.uses) }
  }

  var work = Construction(@construction.paper)
  for entry in @entries {
    if not wanted.has(entry.name) { continue }
    work.redo(entry.step) catch _ { panic("a step follows those that it names") }
  }

  if not work.reaches(goals) { panic("the steps that made the goals are among them") }
  work
}

// Returns the names of the entries that `kept` has. Of two that are just alike, it's the first.
pub fn Attempt.names_kept_in(self, kept: Construction) -> Set<Text> {
  var unnamed = Set.of(kept.steps), names = Set<Text>()
  for entry in @entries {
    if unnamed.swap_remove(entry.step) { names.add(entry.name) }
  }

  names
}
