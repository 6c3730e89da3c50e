// What each command says. Nothing here reads or prints.
import unicode
import ./attempt { Attempt, Entry }
import ./challenge { Challenge }
import ./construction { Construction }
import ./transcript

pub data Report { text: Text, is_success: Bool }

pub fn check(challenge: Challenge, attempt: Attempt) -> Report {
  claim result.is_success == attempt.construction.reaches(challenge.goals)

  work = attempt.construction
  if not work.reaches(challenge.goals) {
    text = replay_table(attempt, _ => "") + missing_goals(challenge, attempt)
    return Report { text, is_success: false }
  }

  kept = work.trimmed(challenge.goals)
  var text = replay_table(attempt, entry => {
    if not entry.is_new { "nothing new" } else if kept.has(entry.made) { "" } else { "not needed" }
  })

  text.add("Goal reached with {lines(kept.line_count())}")
  removed = attempt.entries.size - kept.steps.size
  if removed > 0 {
    text.add(", after removing {removed.with_noun("step", "steps")} that contributed nothing")
  }

  if removed > 0 and not kept.steps.is_empty() {
    text.add(":\n\n{in_students_names(kept, challenge, attempt)}")
  } else {
    text.add(".\n")
  }

  Report { text, is_success: true }
}

fn lines(count: Int) -> Text { count.with_noun("line", "lines") }

// Writes the steps that were kept of an attempt. The names of the others are gone with them.
fn in_students_names(kept: Construction, challenge: Challenge, attempt: Attempt) -> Text {
  var names = challenge.names
  for entry in attempt.entries {
    if entry.is_new and kept.has(entry.made) { names.define(entry.name, entry.made) }
  }

  transcript.write(kept.steps, names)
}

// Lists each step beside the exact point or line that it made, and a remark.
fn replay_table(attempt: Attempt, remark: fn(Entry) -> Text) -> Text {
  if attempt.entries.is_empty() { return "" }
  var rows = List<List<Text>>()
  for entry in attempt.entries {
    source = entry.source.replace("\t", " ")
    rows.push(["{entry.line_number}", source, entry.made.exact_text(), remark(entry)])
  }

  unicode.format_table(rows, [:right]) + "\n"
}

fn missing_goals(challenge: Challenge, attempt: Attempt) -> Text {
  var text = "Goal not reached. Still missing:\n"
  for goal in challenge.goals {
    if not attempt.construction.has(goal) { text.add("  the {goal.kind()} {goal.exact_text()}\n") }
  }

  text
}
