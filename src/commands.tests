// Whatever a command prints as steps is read back, and held to the rules and to the plain model.
import ./model { Sample, fewest_lines, random_sample }
import ./notation { Names }

const plenty = 100_000_000

// The names are those that a transcript would like for itself, each on the other kind of item.
fn as_challenge(sample: Sample) -> Challenge {
  var names = Names()
  for at, item in sample.paper.given.keys() {
    names.define(if item is :line(_) { "P{at + 1}" } else { "l{at + 1}" }, item)
  }

  Challenge { paper: sample.paper, names, goals: sample.goals }
}

// Returns the number of lines in a file of steps, which has to be legal and reach the goal.
fn lines_in(task: Challenge, steps: Str) -> Int {
  work = attempt.replay(task, steps).construction
  expect work.reaches(task.goals)
  work.line_count()
}

fn shortest(count: Int) -> Text {
  "# Shortest, with {count.with_noun("line", "lines")}: every shorter construction has been ruled out.\n"
}

test "solve and shorten print steps of just the length that they call shortest" {
  set_time_limit(120s)
  for seed in 0..100 {
    sample = random_sample(u64(1000 + seed), 2, 1, 4)
    task = as_challenge(sample)
    fewest = fewest_lines(sample.paper, sample.given, sample.goals)
    solution = solve(task, plenty).text
    expect solution.starts_with(shortest(fewest)) and lines_in(task, solution) == fewest

    student = attempt.replay(task, transcript.write(sample.finished().steps, task.names))
    shortened = shorten(task, student, plenty).text
    expect shortened.contains(shortest(fewest)) and lines_in(task, shortened) == fewest

    // With no effort, the student's own steps come back, and nothing is ruled out.
    unchanged = shorten(task, student, 0).text
    count = lines_in(task, unchanged)
    expect unchanged.starts_with("# Your construction needs {count} line")
    expect unchanged.contains("No shorter one") and unchanged.contains("# Shortest") == (count == 0)
  }
}

test "hints count down from the plain model's number of lines, and lead to the goal" {
  set_time_limit(120s)
  for seed in 0..100 {
    sample = random_sample(u64(2000 + seed), 2, 1, 6)
    task = as_challenge(sample)
    var steps = transcript.write(sample.begun(3).steps, task.names)
    fewest = fewest_lines(sample.paper, sample.given + sample.route[..3], sample.goals)
    for more in reverse 1..=fewest {
      text = hint(task, attempt.replay(task, steps), plenty).text
      amount = more.with_noun("more line", "more lines")
      expect text.starts_with("# You can finish with {amount}, and no fewer. Next:\n")
      expect text.count(" = line ") == 1
      steps.add(text)
    }

    steps.add(hint(task, attempt.replay(task, steps), plenty).text)
    expect lines_in(task, steps) == 3 + fewest
  }
}

test "the steps that check keeps pass the check, with nothing more to remove" (seed: u64) {
  sample = random_sample(seed, 2, 2, 5)
  task = as_challenge(sample)
  student = attempt.replay(task, transcript.write(sample.finished().steps, task.names))
  report = check(task, student)
  expect report.is_success
  (_, some(kept)) = report.text.cut_text("contributed nothing:\n\n") else return

  again = attempt.replay(task, kept)
  expect again.entries.size == student.entries.size - report.text.count("not needed")
  expect check(task, again).text.ends_with("\nGoal reached with {lines(lines_in(task, kept))}.\n")
}
