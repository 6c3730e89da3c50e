// Replays a student's file, one step at a time.
import ./challenge { Challenge }
import ./construction { Construction, Refusal, Step }
import ./notation { Names, Statement }
import ./paper { Item }

// A step as the student wrote it.
pub data Entry {
  line_number: Int,
  name: Text,
  source: Text,
  step: Step,
  uses: List<Size>,  // the positions of the entries that its inputs come from
  is_new: Bool,      // false if what it made was already available
}

pub data Attempt {
  construction: Construction,
  names: Names,  // the challenge's and the student's
  entries: List<Entry> = [],
  new_entries: List<Size> = [],  // the position of the entry for each of the construction's steps
}

// A step that can be read, but breaks the rules.
pub data IllegalStep { line_number: Int, reason: Text }

pub fn Attempt.new(challenge: Challenge) -> Attempt {
  // A student starts with the given figure and its names, and nothing else.
  claim identical(result.names, challenge.names)
  claim identical(result.construction.paper, challenge.paper)
    and result.construction.steps.is_empty()

  Attempt { construction: Construction(challenge.paper), names: challenge.names }
}

// Stops at the first Mistake or IllegalStep.
pub fn replay(challenge: Challenge, text: Str) -> Attempt {
  claim if succeeds { identical(result.construction.paper, challenge.paper) }

  // No step is passed over, however long the file is, and whether or not it's legal.
  claim if succeeds { result.entries.size == notation.statements(text).size }

  var attempt = Attempt(challenge)
  attempt.play_all(text)
  attempt
}

// Goes on as if the text had been added to the student's file.
pub fn Attempt.play_all(edit self, text: Str) {
  claim identical(@construction.paper, old @construction.paper)
  claim if succeeds {
    @entries.size == old @entries.size + notation.statements(text).size
  }

  var statements = notation.statements(text)
  for edit statement in statements { @play(edit statement) }
}

fn Attempt.play(edit self, edit statement: Statement) {
  claim if succeeds {
    @entries.size == old @entries.size + 1 and Attempt.make returned _
  }

  line_number = statement.line_number
  name = statement.new_name(@names.scope)
  steps_before = @construction.steps.size
  step = @make(edit statement) catch Refusal(refusal) {
    fail IllegalStep { line_number, reason: notation.explain(refusal) }
  }

  // The scope has the challenge's names, and then one for each entry.
  given_count = @names.scope.count() - @entries.size
  named = statement.names_used.filter_map(used => Size.of(used - given_count))

  // A point that's written by its coordinates comes from the first step that made it.
  uses = [step.inputs().0, step.inputs().1].filter_map(input => {
    named.first_where(at => @entries[at].step.made() == input) else @first_maker(input)
  })

  is_new = @construction.steps.size > steps_before
  if is_new { @new_entries.push(@entries.size) }
  @names.define(name, step.made())
  @entries.push(Entry { line_number, name, source: statement.text(), step, uses, is_new })
}

fn Attempt.make(edit self, edit statement: Statement) -> Step {
  claim if succeeds { Construction.draw returned _ or Construction.mark returned _ }

  if statement.eat("line") {
    p = statement.point(@names.scope)
    q = statement.point(@names.scope)
    statement.end()
    return :draw(@construction.draw(p, q), p, q)
  }

  if not statement.eat("cross") { fail statement.mistake("expected `line` or `cross`") }
  l = statement.line(@names.scope)
  m = statement.line(@names.scope)
  statement.end()
  :mark(@construction.mark(l, m), l, m)
}

// Returns the position of the first entry that made the item, or none if it was there from the
// start.
pub fn Attempt.first_maker(self, item: Item) -> Size? {
  @construction.step_that_made(item).map(step => @new_entries[step])
}
