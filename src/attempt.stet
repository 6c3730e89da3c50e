// Replays a student's file, one step at a time.
import ./challenge { Challenge }
import ./construction { Construction, Refusal }
import ./notation { Names, Statement }
import ./paper { Item }

// A step as the student wrote it. It isn't new if what it made was already available.
pub data Entry { line_number: Int, name: Text, source: Text, made: Item, is_new: Bool }

// `names` has the challenge's names and the student's.
pub data Attempt { construction: Construction, names: Names, entries: List<Entry> }

// A step that can be read, but breaks the rules.
pub data IllegalStep { line_number: Int, reason: Text }

pub fn Attempt.new(challenge: Challenge) -> Attempt {
  Attempt { construction: Construction(challenge.paper), names: challenge.names, entries: [] }
}

// Stops at the first Mistake or IllegalStep.
pub fn replay(challenge: Challenge, text: Str) -> Attempt {
  claim if succeeds { identical(result.construction.paper, challenge.paper) }

  var attempt = Attempt(challenge)
  var statements = notation.statements(text)
  for edit statement in statements { attempt.play(edit statement) }
  attempt
}

fn Attempt.play(edit self, edit statement: Statement) {
  line_number = statement.line_number
  name = statement.new_name(@names)
  steps_before = @construction.steps.size
  made = @make(edit statement) catch Refusal(refusal) {
    fail IllegalStep { line_number, reason: explain(refusal, @names) }
  }

  @names.define(name, made)
  is_new = @construction.steps.size > steps_before
  @entries.push(Entry { line_number, name, source: statement.text(), made, is_new })
}

fn Attempt.make(edit self, edit statement: Statement) -> Item {
  if statement.eat("line") {
    p = statement.point(@names)
    q = statement.point(@names)
    statement.end()
    return :line(@construction.draw(p, q))
  }

  if not statement.eat("cross") { fail statement.mistake("expected `line` or `cross`") }
  l = statement.line(@names)
  m = statement.line(@names)
  statement.end()
  :point(@construction.mark(l, m))
}

fn explain(refusal: Refusal, names: Names) -> Text {
  match refusal {
    :unavailable(item) =>
      "{names.describe(item)} isn't a grid point, a given point or one that has been marked"
    :same_point => "a line needs two different points"
    :same_line => "the two lines are the same line, so they mark no point"
    :parallel => "the two lines are parallel, so they never cross"
    :off_paper(point) => "the lines cross at {point.coordinates()}, which is off the paper"
  }
}
