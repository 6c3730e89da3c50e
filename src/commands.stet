// What each command says. Nothing here reads or prints.
import unicode
import ./attempt { Attempt }
import ./challenge { Challenge }

pub data Report { text: Text, is_success: Bool }

pub fn check(challenge: Challenge, attempt: Attempt) -> Report {
  claim result.is_success == attempt.construction.reaches(challenge.goals)

  var text = replay_table(attempt)
  if not attempt.construction.reaches(challenge.goals) {
    return Report { text: text + missing_goals(challenge, attempt), is_success: false }
  }

  text.add("Goal reached with {lines(attempt.construction.line_count())}.\n")
  Report { text, is_success: true }
}

fn lines(count: Int) -> Text { count.with_noun("line", "lines") }

// Lists each step beside the exact point or line that it made.
fn replay_table(attempt: Attempt) -> Text {
  if attempt.entries.is_empty() { return "" }
  rows = attempt.entries.map(entry => {
    cells: List<Text> = [
      "{entry.line_number}",
      entry.source.replace("\t", " "),
      entry.made.exact_text(),
    ]
    cells
  })

  unicode.format_table(rows, [:right]) + "\n"
}

fn missing_goals(challenge: Challenge, attempt: Attempt) -> Text {
  var text = "Goal not reached. Still missing:\n"
  for goal in challenge.goals {
    if not attempt.construction.has(goal) { text.add("  the {goal.kind()} {goal.exact_text()}\n") }
  }

  text
}
