// Whatever a command prints as steps is read back, and held to the rules and to the plain model.
import ./challenge
import ./helpers { plenty }
import ./model { fewest_lines }
import ./notation { Names }
import ./samples { random_sample }
import ./search
import ./students { repetitive_steps }

// Returns the number of lines in a file of steps, which has to be legal and reach the goal.
fn lines_in(task: Challenge, steps: Str) -> Int {
  work = attempt.replay(task, steps).construction
  expect work.reaches(task.goals)
  work.line_count()
}

fn shortest(count: Int) -> Text {
  "# Shortest, with {count.with_noun("line", "lines")}: every shorter construction has been ruled out.\n"
}

test "solve and shorten print steps of just the length that they call shortest" {
  set_time_limit(120s)
  for seed in 0..100 {
    sample = random_sample(u64(1000 + seed), 2, 1, 4)
    task = sample.as_challenge()
    fewest = fewest_lines(sample.paper, sample.given, sample.goals)
    solution = solve(task, plenty).text
    expect solution.starts_with(shortest(fewest)) and lines_in(task, solution) == fewest

    student =
      attempt.replay(task, transcript.write(students.finished(sample).steps, task.names, Names()))
    shortened = shorten(task, student, plenty).text
    expect shortened.contains(shortest(fewest)) and lines_in(task, shortened) == fewest

    // With no effort, the student's own steps come back, and nothing is ruled out.
    unchanged = shorten(task, student, 0).text
    count = lines_in(task, unchanged)
    expect unchanged.starts_with("# Your construction needs {count} line")
    expect unchanged.contains("No shorter one") and unchanged.contains("# Shortest") == (count == 0)
  }
}

test "hints count down from the plain model's number of lines, and lead to the goal" {
  set_time_limit(120s)
  for seed in 0..100 {
    sample = random_sample(u64(2000 + seed), 2, 1, 6)
    task = sample.as_challenge()
    var steps = transcript.write(students.begun(sample, 3).steps, task.names, Names())
    fewest = fewest_lines(sample.paper, sample.given + sample.route[..3], sample.goals)
    for more in reverse 1..=fewest {
      text = hint(task, attempt.replay(task, steps), plenty).text
      amount = more.with_noun("more line", "more lines")
      expect text.starts_with("# You can finish with {amount}, and no fewer. Next:\n")
      expect text.count(" = line ") == 1
      steps.add(text)
    }

    steps.add(hint(task, attempt.replay(task, steps), plenty).text)
    expect lines_in(task, steps) == 3 + fewest
  }
}

test "the steps that check keeps pass the check, with nothing more to remove" (seed: u64) {
  sample = random_sample(seed, 2, 2, 5)
  task = sample.as_challenge()
  student =
    attempt.replay(task, transcript.write(students.finished(sample).steps, task.names, Names()))
  report = check(task, student)
  expect report.is_success
  (_, some(kept)) = report.text.cut_text("contributed nothing:\n\n") else return

  again = attempt.replay(task, kept)
  expect again.entries.size == student.entries.size - report.text.count("not needed")
  expect check(task, again).text.ends_with("\nGoal reached with {lines(lines_in(task, kept))}.\n")
}

// Deletes each step that the file can do without, from the last to the first.
fn trimmed_by_hand(task: Challenge, take steps: List<Text>) -> Text {
  for at in reverse 0..steps.size {
    shorter = steps[..at] + steps[at + 1..]
    rest = attempt.replay(task, shorter.join("\n")) catch _ { continue }
    if rest.construction.reaches(task.goals) { steps = shorter }
  }

  steps.join("\n")
}

test "a student who deletes unused steps by hand ends with no fewer lines than check does" {
  set_time_limit(120s)
  for seed in 0..500 {
    sample = random_sample(u64(3000 + seed), 2, 1, 8)
    task = sample.as_challenge()
    steps = repetitive_steps(sample, u64(seed))
    student = attempt.replay(task, steps.join("\n"))
    if Construction(task.paper).reaches(task.goals) { continue }

    (table_text, some(kept)) = check(task, student).text.cut_text("contributed nothing:\n\n")
      else panic("some steps are kept, and every line was drawn twice")
    count = lines_in(task, kept)
    expect count <= lines_in(task, trimmed_by_hand(task, steps))
    expect count <= student.construction.trimmed(task.goals).line_count()

    // The verdict and the remarks are about the same steps.
    expect table_text.contains("\nGoal reached with {lines(count)},")
    unremarked = table_text.lines().filter(row => row.contains(" = ") and not row.contains(" not"))
    expect unremarked.map(row => row.words().get(1)) == kept.lines().map(row => row.words().first())
  }
}

// What one step of a file has too much of.
type Excess = letters | spaces | digits_written | digits_made

test "however long one step is, each short step adds only a short row" (excess: Excess, size: u8) {
  long = 1000 + Int(size)
  zeros = "0".repeat(long)
  task =
    challenge.parse("grid 2 2\nA = (1/1{zeros}, 2)\ngoal line (0, 0) {each("(1, 2)", "(2, 1)")}")
  first = match excess {
    :letters => "{"w".repeat(long)} = line (0, 0) (1, 1)\n"
    :spaces => "w = line (0, 0){" ".repeat(long)}(1, 1)\n"
    :digits_written => "w = line (0, 0) (1{zeros}/1{zeros}, 1)\n"
    :digits_made => "w = line (0, 0) A\n"
  }

  sizes = [1, 21].map(count => {
    rest = List.filled_by(count, at => "l{at} = line (0, 0) (1, 2)\n").join("")
    check(task, attempt.replay(task, first + rest)).text.size
  })

  expect sizes[1] - sizes[0] <= 20 * 100
}

// Names the goals as a transcript would like to name its own steps.
fn with_named_goals(task: Challenge) -> Challenge {
  var goal_names = Names()
  for at, goal in task.goals {
    goal_names.define("{if at == 1 { "l" } else { "P" }}{at + 4}", goal)
  }

  Challenge { ..task, goal_names }
}

test "naming the goals changes only the names in a solution" (seed: u64) {
  plain = random_sample(seed, 2, 1, 4).as_challenge()
  task = with_named_goals(plain)
  named = attempt.replay(task, solve(task, plenty).text)
  expect named.construction.steps
    == attempt.replay(plain, solve(plain, plenty).text).construction.steps

  for entry in named.entries {
    if task.goal_names.label(entry.step.made()) is some(name) {
      expect entry.name == name
    } else {
      expect not task.goal_names.has(entry.name)
    }
  }
}

test "the search crosses a given line that passes through no known point" {
  task = challenge.parse(
    "grid 2 1\nd = line (0, 0) (2, 1)\np = parallel to d through (0, 1/7)\nlet x1 = line (1, 0) (1, 1)\ngoal X = cross p x1"
  )
  expect solve(task, plenty).text == shortest(1) + "l1 = line (1, 0) (1, 1)\nX = cross p l1\n"
}

// Returns the number that follows these words in a report.
fn number_after(words: Str, text: Str) -> Int? { (try text.cut_text(words).1).cut(' ').0.to_int() }

fn steps_in(text: Str) -> List<Str> { text.lines().filter(line => not line.starts_with("#")) }

// The report is a file of steps that check leaves alone, and its verdict is true of a challenge
// that takes `fewest` lines.
fn expect_finished(task: Challenge, text: Str, fewest: Int) {
  count = lines_in(task, text)
  expect check(task, attempt.replay(task, text)).text
    .ends_with("Goal reached with {lines(count)}.\n")
  if text.starts_with("# Shortest") {
    expect text.starts_with(shortest(fewest)) and count == fewest
  } else if text.contains("starting over") {
    expect text.starts_with("# This way has {lines(count)}, but") and count > fewest
  } else {
    expect text.starts_with("# The best found has {lines(count)}, but")
  }
}

// The report has the hint's next steps, and just as many new lines as the hint said.
fn expect_as_hinted(student: Attempt, text: Str, next: Str) {
  added = steps_in(text).filter(step => not student.names.has(step.cut(' ').0))
  expect added.count(step => step.contains(" = line "))
    == (number_after("finish with ", next) else 0)
  for at, step in steps_in(next) { expect added[at].cut(' ').0 == step.cut(' ').0 }
}

test "solve finishes whatever a hint can, by the hint's way, and its verdict holds of a blank sheet" {
  set_time_limit(120s)
  var detours = 0, failures = 0
  for seed in 0..150 {
    sample = random_sample(u64(4000 + seed), 2, 1, 5)
    task = with_named_goals(sample.as_challenge())
    fewest = number_after("# Shortest, with ", solve(task, plenty).text) else panic("it's found")
    steps = repetitive_steps(sample, u64(seed))
    for quarters in 1..=4 {
      student = attempt.replay(task, steps[..steps.size * quarters / 4].join("\n"))
      for effort in [0, 300, 3000, plenty] {
        (next, report) = (hint(task, student, effort), finish(task, student, effort))
        expect report.is_success == next.is_success
        if number_after("at least ", report.text) is some(needed) { expect 1 <= needed <= fewest }
        if not report.is_success {
          expect report.text.starts_with("# No way to the goal was found")
          failures += 1
          continue
        }

        expect_finished(task, report.text, fewest)
        expect_as_hinted(student, report.text, next.text)
        if effort == plenty and not report.text.starts_with("# Shortest") {
          expect report.text.contains("at least {lines(fewest)}. Run shorten")
          detours += 1
        }
      }
    }
  }

  expect detours >= 10 and failures >= 10
}

test "solve keeps just the steps that check does, if they reach the goal" (seed: u64) {
  sample = random_sample(seed, 2, 1, 8)
  task = sample.as_challenge()
  student = attempt.replay(task, repetitive_steps(sample, seed).join("\n"))
  kept = check(task, student).text.cut_text("contributed nothing:\n\n").1 else ""
  report = finish(task, student, 0)
  expect report.is_success
  expect steps_in(report.text) == kept.lines()
}

test "finishing comes first, and the verdict has only the effort that's left" {
  task =
    challenge.parse("grid 4 3\nA = (0, 0)\nB = (4, 1)\nAB = line A B\ngoal foot of (1, 3) on AB")
  student = attempt.replay(task, "u = line (0, 0) (0, 3)")
  finishing = plenty - solver.solve(student.construction, task.goals, plenty).1
  comparing = plenty - search.search(Construction(task.paper), task.goals, plenty, 2).effort_left

  expect not finish(task, student, finishing - 1).is_success
  doubtful = "# The best found has 3 lines, but a shorter one may exist.\n# It takes at least 2 lines. The search used up"
  expect finish(task, student, finishing).text.starts_with(doubtful)
  expect finish(task, student, finishing + comparing - 1).text.starts_with(doubtful)
  expect finish(task, student, finishing + comparing).text.starts_with(shortest(3))
}

test "solve either doubts or knows of a shorter way, and if it knows, its advice shows one" {
  set_time_limit(120s)
  var detours = 0
  for seed in 0..100 {
    sample = random_sample(u64(5000 + seed), 2, 1, 6)
    task = sample.as_challenge()
    steps = repetitive_steps(sample, u64(seed))
    student = attempt.replay(task, steps[..steps.size * (3 + seed % 2) / 4].join("\n"))
    for effort in [300, 3000, plenty] {
      text = finish(task, student, effort).text
      knows = text.lower_ascii().contains("starting over")
      expect Int(text.starts_with("# Shortest")) + Int(text.contains("may exist")) + Int(knows) == 1
      if not knows { continue }

      expect text.contains("Run shorten on the steps below")
      expect lines_in(task, shorten(task, attempt.replay(task, text), effort).text)
        < lines_in(task, text)
      detours += 1
    }
  }

  expect detours >= 10
}
