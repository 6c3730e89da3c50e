// What each command says. Nothing here reads or prints.
import printf
import ./attempt { Attempt }
import ./board { Stop }
import ./challenge { Challenge }
import ./construction { Construction, Step, needs_no_line, wastes_nothing }
import ./solver { Answer, Doubt, is_justified }
import ./transcript
import ./trimming { positions_of, trim }

pub data Report { text: Text, is_success: Bool }

// Lists the figure, for the setter to plot.
pub fn show(challenge: Challenge) -> Report {
  var text = ""
  for row in challenge.rows {
    label = if row.name is some(name) { " {name}" } else { "" }
    is_known = row.role is :goal and challenge.paper.has(row.item)
    remark = if is_known { ", known from the start" } else { "" }
    text.add("{row.role.name}{label}: {row.item.exact_text()}{remark}\n")
  }

  Report { text, is_success: true }
}

pub fn check(challenge: Challenge, attempt: Attempt) -> Report {
  claim result.is_success == attempt.construction.reaches(challenge.goals)

  if not attempt.construction.reaches(challenge.goals) {
    text = replay_table(attempt, _ => "") + missing_goals(challenge, attempt)
    return Report { text, is_success: false }
  }

  kept = trim(attempt, challenge.goals)
  kept_positions = Set.of(positions_of(kept, attempt, :for_report))
  var text = replay_table(attempt, at => {
    if kept_positions.has(at) {
      ""
    } else if attempt.entries[at].is_new {
      "not needed"
    } else {
      "nothing new"
    }
  })

  text.add("Goal reached with {lines(kept.line_count())}")
  removed = attempt.entries.size - kept.steps.size
  if removed > 0 {
    text.add(", after removing {removed.with_noun("step", "steps")} that contributed nothing")
  }

  if removed > 0 and not kept.steps.is_empty() {
    text.add(":\n\n{in_students_names(kept, challenge, attempt)}")
  } else {
    text.add(".\n")
  }

  Report { text, is_success: true }
}

// The text is a file of steps, with the verdict in comments.
pub fn solve(challenge: Challenge, effort: Int) -> Report {
  // What's printed is a justified answer's verdict, and its steps.
  claim any answer: Answer {
    is_justified(answer, Construction(challenge.paper), challenge.goals)
      and if answer.construction() is some(work) {
        result.is_success
          and result.text
            == verdict(answer) + transcript.write(work.steps, challenge.names, challenge.goal_names)
      } else {
        not result.is_success and result.text == verdict(answer)
      }
  }

  // Nobody is told that a goal can't be reached if some student could reach it.
  claim every rival: Construction {
    if identical(rival.paper, challenge.paper) and rival.reaches(challenge.goals) {
      not result.text.starts_with("# The goal can't be reached")
    }
  }

  claim if needs_no_line(Construction(challenge.paper), challenge.goals) {
    result.is_success and result.text.starts_with("# Shortest")
  }

  (answer, _) = solver.solve(Construction(challenge.paper), challenge.goals, effort)
  work = answer.construction() else return Report { text: verdict(answer), is_success: false }
  Report {
    text: verdict(answer) + transcript.write(work.steps, challenge.names, challenge.goal_names),
    is_success: true,
  }
}

// Like `solve`, but goes on from the student's steps by the way that `hint` finds.
pub fn finish(challenge: Challenge, take attempt: Attempt, effort: Int) -> Report {
  spec paper = old attempt.construction.paper
  spec has_steps = not (old attempt).entries.is_empty()
  claim if not has_steps { result == solve(challenge, effort) }

  // It succeeds just when a hint does.
  claim if hint(challenge, old attempt, effort) returns next {
    not has_steps or result.is_success == next.is_success
  }

  // What's printed is a verdict that's justified from a blank sheet, and steps that waste nothing.
  claim if has_steps {
    any answer: Answer {
      is_justified(answer, Construction(paper), challenge.goals)
        and if answer.construction() is some(work) {
          result.is_success
            and wastes_nothing(work.steps, challenge.goals, [])
            and any named: Attempt {
              result.text == verdict(answer) + in_students_names(work, challenge, named)
            }
        } else {
          not result.is_success and result.text == verdict(answer)
        }
    }
  }

  // However badly the steps begin, nobody is told that a goal can't be reached if it can.
  claim every rival: Construction {
    if identical(paper, challenge.paper)
        and identical(rival.paper, paper)
        and rival.reaches(challenge.goals) {
      not result.text.starts_with("# The goal can't be reached")
    }
  }

  if attempt.entries.is_empty() { return solve(challenge, effort) }

  start = attempt.construction
  (way, effort_left) = solver.solve(start, challenge.goals, effort)
  work = way.construction()
    else return Report { text: verdict(way.for_blank_sheet(start)), is_success: false }

  finished = with_steps(attempt, work.steps[start.steps.size..], challenge)
  kept = trim(finished, challenge.goals)
  answer = solver.assess_finished(kept, start, way, challenge.goals, effort_left)
  Report { text: verdict(answer) + in_students_names(kept, challenge, finished), is_success: true }
}

// Adds steps to an attempt just as pasting in a hint would, so they get the names that it gives.
fn with_steps(take attempt: Attempt, steps: [Step], challenge: Challenge) -> Attempt {
  claim identical(result.construction.paper, old attempt.construction.paper)

  attempt.play_all(transcript.write(steps, attempt.names, challenge.goal_names)) catch _ {
    panic("steps that the search found can be read back")
  }

  attempt
}

pub fn shorten(challenge: Challenge, attempt: Attempt, effort: Int) -> Report {
  claim result.is_success == attempt.construction.reaches(challenge.goals)

  // What's printed is a justified answer's verdict, and steps of just that answer's length.
  claim if result.is_success {
    spec kept = trim(attempt, challenge.goals)
    any answer: Answer {
      is_justified(answer, Construction(kept.paper), challenge.goals)
        and answer.construction() is some(best)
        and best.line_count() <= kept.line_count()
        and result.text
          == comparison(kept, best)
            + verdict(answer)
            + if best.line_count() < kept.line_count() {
              transcript.write(best.steps, challenge.names, challenge.goal_names)
            } else {
              in_students_names(kept, challenge, attempt)
            }
    }
  }

  if not attempt.construction.reaches(challenge.goals) {
    return Report { text: missing_goals(challenge, attempt), is_success: false }
  }

  kept = trim(attempt, challenge.goals)
  answer = solver.shorten(kept, challenge.goals, effort)
  best = answer.construction() else panic("the student's construction is one answer")
  steps = if best.line_count() < kept.line_count() {
    transcript.write(best.steps, challenge.names, challenge.goal_names)
  } else {
    in_students_names(kept, challenge, attempt)
  }

  Report { text: comparison(kept, best) + verdict(answer) + steps, is_success: true }
}

fn comparison(kept: Construction, best: Construction) -> Text {
  finding = if best.line_count() < kept.line_count() { "A shorter" } else { "No shorter" }
  "# Your construction needs {lines(kept.line_count())}. {finding} one was found.\n"
}

// Gives away the next line of the best way to finish, and any crossings to mark before it. The text
// can be added to the student's file.
pub fn hint(challenge: Challenge, attempt: Attempt, effort: Int) -> Report {
  // What's printed is about a justified answer that goes on from the student's own steps.
  spec drawn = attempt.construction.line_count()
  claim if not attempt.construction.reaches(challenge.goals) {
    any answer: Answer {
      is_justified(answer, attempt.construction, challenge.goals)
        and if answer.construction() is some(work) {
          result.is_success
            and result.text
              == outlook(answer, work.line_count() - drawn) + transcript.write(
                next_steps(attempt.construction, work),
                attempt.names,
                challenge.goal_names,
              )
        } else {
          not result.is_success and result.text == verdict(answer, drawn)
        }
    }
  }

  claim if needs_no_line(attempt.construction, challenge.goals) { result.is_success }

  start = attempt.construction
  if start.reaches(challenge.goals) {
    return Report { text: "# The goal has been reached.\n", is_success: true }
  }

  (answer, _) = solver.solve(start, challenge.goals, effort)
  work = answer.construction()
    else return Report { text: verdict(answer, start.line_count()), is_success: false }

  steps = transcript.write(next_steps(start, work), attempt.names, challenge.goal_names)
  Report { text: outlook(answer, work.line_count() - start.line_count()) + steps, is_success: true }
}

// Returns the steps of `work` that follow those of `start`, as far as the first line.
fn next_steps(start: Construction, work: Construction) -> [Step] {
  require start.steps.size <= work.steps.size
  claim result.is_prefix_of(work.steps[start.steps.size..])
  claim result.is_empty() == (work.steps.size == start.steps.size)

  rest = work.steps[start.steps.size..]
  if rest.find_where(step => step is :draw(_, _, _)) is some(at) { rest[..at + 1] } else { rest }
}

// `more` is the number of lines that the answer has yet to draw.
fn outlook(answer: Answer, more: Int) -> Text {
  claim result.ends_with("and no fewer. Next:\n") == (answer is :shortest(_) and more != 0)

  if more == 0 {
    "# No more lines are needed. Next:\n"
  } else if answer is :shortest(_) {
    "# You can finish with {more_lines(more)}, and no fewer. Next:\n"
  } else {
    "# You can finish with {more_lines(more)}, or perhaps fewer. Next:\n"
  }
}

// `drawn` is the number of lines that the search had to start from.
fn verdict(answer: Answer, drawn: Int = 0) -> Text {
  claim result.starts_with("# Shortest") == (answer is :shortest(_))
  claim result.starts_with("# This way has") == (answer is :beaten(_, _))
  claim result.starts_with("# The goal can't be reached") == (answer is :impossible)

  match answer {
    :shortest(work) => "# Shortest, with {lines(work.line_count())}: every shorter construction has been ruled out.\n"
    :perhaps_shortest(work, doubt) => "# The best found has {lines(work.line_count())}, but a shorter one may exist.\n{explain(doubt, drawn)}"
    :beaten(work, needed) => "# This way has {lines(work.line_count())}, but starting over gives a shorter one.\n# {lower_bound(needed, drawn)}Run shorten on the steps below to see the shorter one.\n"
    :impossible => "# The goal can't be reached on this paper.\n"
    :unknown(doubt) => "# No way to the goal was found, but one may exist.\n{explain(doubt, drawn)}"
  }
}

fn explain(doubt: Doubt, drawn: Int) -> Text {
  "# {lower_bound(doubt.at_least, drawn)}{stop_reason(doubt.stop)}\n"
}

fn lower_bound(at_least: Int, drawn: Int) -> Text {
  needed = at_least - drawn
  if needed == 0 { return "" }
  amount = if drawn == 0 { lines(needed) } else { more_lines(needed) }
  "It takes at least {amount}. "
}

table stop_reason(stop: Stop) -> Str {
  :out_of_effort     => "The search used up its effort, which --effort raises."
  :out_of_memory     => "The search met more points and lines than it can hold."
  :numbers_too_large => "Some fractions were too large for the search."
}

fn lines(count: Int) -> Text { count.with_noun("line", "lines") }

fn more_lines(count: Int) -> Text { count.with_noun("more line", "more lines") }

// Writes the steps that were kept of an attempt. The names of the others are gone with them.
fn in_students_names(kept: Construction, challenge: Challenge, attempt: Attempt) -> Text {
  var names = challenge.names
  for at in positions_of(kept, attempt, :for_report) {
    names.define(attempt.entries[at].name, attempt.entries[at].step.made())
  }

  transcript.write(kept.steps, names, challenge.goal_names)
}

// Lists each step beside the exact point or line that it made, and the remark for its position.
fn replay_table(attempt: Attempt, remark: fn(Size) -> Text) -> Text {
  if attempt.entries.is_empty() { return "" }
  var rows = List<List<Text>>()
  for at, entry in attempt.entries {
    source = printf.replace_control_chars(entry.source.replace("\t", " "))
    rows.push(["{entry.line_number}", source, entry.step.made().exact_text(), remark(at)])
  }

  widths = List.filled_by(3, column => column_width(rows, column))
  var text = ""
  for row in rows {
    cells = [
      row[0].pad_start(widths[0]),
      row[1].pad_end(widths[1]),
      row[2].pad_end(widths[2]),
      row[3],
    ]
    text.add("{cells.join("  ").trim_end()}\n")
  }

  text + "\n"
}

// A cell that's wider than a terminal sticks out, so that the other rows needn't be as long.
fn column_width(rows: [List<Text>], column: Size) -> Size {
  rows.map(row => row[column].char_count()).filter(width => width <= 80).max() else 0
}

fn missing_goals(challenge: Challenge, attempt: Attempt) -> Text {
  var text = "Goal not reached. Still missing:\n"
  for goal in challenge.goals {
    if attempt.construction.has(goal) { continue }
    label = if challenge.goal_names.label(goal) is some(name) { "{name}: " } else { "" }
    text.add("  the {goal.kind()} {label}{goal.exact_text()}\n")
  }

  text
}
