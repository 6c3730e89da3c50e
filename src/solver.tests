import ./challenge
import ./helpers { at, plenty }
import ./model { can_reach, fewest_lines }
import ./samples { random_sample }
import ./students

fn answer_for(text: Str, effort: Int) -> Answer {
  task = challenge.parse(text)
  solve(Construction(task.paper), task.goals, effort).0
}

// Taken one by one, these goals need more lines than they do together.
const pair = "grid 2 2\ngoal point (1/5, 3/5)\ngoal point (2/7, 6/7)"

test "goals that are too hard together are solved one by one" {
  text = "grid 2 2\ngoal point (1/7, 3/7)\ngoal point (10/11, 3/11)\ngoal point (20/13, 9/13)"
  expect answer_for(text, 1_000_000) is :perhaps_shortest(_, Doubt { stop: :out_of_effort, .. })
}

test "a construction that's made one goal at a time is improved on" {
  task = challenge.parse(pair)
  start = Construction(task.paper)
  (separate, _) = one_by_one(start, task.goals, 1_000_000) else panic("it's found")
  :shortest(together) = answer_for(pair, 1_000_000) else panic("it's found")
  expect together.line_count() < separate.line_count()
}

// Returns what a search finds, and the effort that it takes.
fn found_with_effort(start: Construction, goals: [Item]) -> (Construction, Int) {
  findings = search.search(start, goals, 1_000_000)
  :found(work) = findings.outcome else panic("it's found")
  (work, 1_000_000 - findings.effort_left)
}

test "the searches for one answer share one effort" {
  task = challenge.parse(pair)
  start = Construction(task.paper)
  (halfway, first) = found_with_effort(start, task.goals[..1])
  (_, second) = found_with_effort(halfway, task.goals[1..])
  expect one_by_one(start, task.goals, first + second) is not none
  expect one_by_one(start, task.goals, first + second - 1) is none

  // A quarter is set aside for the goals one by one.
  (_, together) = found_with_effort(start, task.goals)
  expect answer_for(pair, together * 4 / 3 + 1) is :shortest(_)
  expect answer_for(pair, together * 4 / 3 - 2) is not :shortest(_)
}

test "the effort that's left is all that the searches didn't spend" {
  task = challenge.parse(pair)
  start = Construction(task.paper)
  (halfway, first) = found_with_effort(start, task.goals[..1])
  (_, second) = found_with_effort(halfway, task.goals[1..])
  (_, together) = found_with_effort(start, task.goals)
  expect solve(start, task.goals[..1], 1_000_000).1 == 1_000_000 - first
  expect solve(start, task.goals, 1_000_000).1 == 1_000_000 - first - second - together
}

// Whatever the effort, an answer says nothing that's untrue of a challenge that takes `fewest`
// lines.
fn expect_true(answer: Answer, fewest: Int) {
  match answer {
    :shortest(work) => expect work.line_count() == fewest
    :perhaps_shortest(work, doubt) => expect doubt.at_least <= fewest <= work.line_count()
    :beaten(work, at_least) => expect at_least <= fewest < work.line_count()
    :unknown(doubt) => expect doubt.at_least <= fewest
    :impossible => panic("it isn't impossible")
  }
}

test "at no effort is a longer construction called shortest" {
  fewest = answer_for(pair, 1_000_000).construction()?.line_count() else panic("it's found")
  var has_doubted = false, effort = 1
  while effort < 1_000_000 {
    answer = answer_for(pair, effort)
    expect_true(answer, fewest)
    expect answer is not :beaten(_, _)
    if answer is :perhaps_shortest(_, _) { has_doubted = true }
    effort += 1 + effort / 8
  }

  expect has_doubted
}

test "beating a student doesn't make a construction the shortest" {
  task = challenge.parse(pair)
  fewest = answer_for(pair, 1_000_000).construction()?.line_count() else panic("it's found")
  var known =
    one_by_one(Construction(task.paper), task.goals, 1_000_000)?.0 else panic("it's found")
  _ = known.draw(at(1, 3, 5), at(2, 2))

  var has_fallen_short = false, effort = 1
  while effort < 1_000_000 {
    answer = shorten(known, task.goals, effort)
    expect_true(answer, fewest)
    if answer.construction() is some(work) and fewest < work.line_count() < known.line_count() {
      has_fallen_short = true
    }

    effort += 1 + effort / 8
  }

  expect has_fallen_short
}

const efforts = [0, 30, 100, 300, 1000, 3000, 10_000, 30_000]

test "finishing a student's steps takes as many lines as in the plain model" {
  set_time_limit(120s)
  for seed in 0..150 {
    sample = random_sample(u64(seed), 2, 1 + seed % 2, 6)
    drawn = 3 + seed % 3
    start = students.begun(sample, drawn)
    fewest = drawn + fewest_lines(sample.paper, sample.given + sample.route[..drawn], sample.goals)
    expect solve(start, sample.goals, plenty).0 is :shortest(work) and work.line_count() == fewest
    for effort in efforts { expect_true(solve(start, sample.goals, effort).0, fewest) }
  }
}

test "shortening a student's steps ends at as many lines as in the plain model" {
  set_time_limit(120s)
  for seed in 0..100 {
    sample = random_sample(u64(seed), 2, 1, 4)
    known = students.finished(sample)
    fewest = fewest_lines(sample.paper, sample.given, sample.goals)
    expect shorten(known, sample.goals, plenty) is :shortest(work) and work.line_count() == fewest
    for effort in efforts { expect_true(shorten(known, sample.goals, effort), fewest) }
  }
}

test "comparing steps with starting over keeps them, and says just what the plain model does of them" {
  set_time_limit(120s)
  for seed in 0..100 {
    sample = random_sample(u64(seed), 2, 1, 4)
    work = students.finished(sample).trimmed(sample.goals)
    fewest = fewest_lines(sample.paper, sample.given, sample.goals)
    answer = compare_with_starting_over(work, 0, sample.goals, plenty)
    expect answer.at_least() == fewest
    expect if work.line_count() == fewest {
      answer is :shortest(_)
    } else {
      answer is :beaten(_, _)
    }

    for effort in efforts {
      needed = seed % (fewest + 1)
      compared = compare_with_starting_over(work, needed, sample.goals, effort)
      expect compared.construction()?.steps == work.steps and compared.at_least() >= needed
      expect_true(compared, fewest)
    }
  }
}

test "with no effort at all, there's an answer just when the plain model needs no further line" {
  var marked = 0
  for seed in 0..200 {
    sample = random_sample(u64(seed), 2, 2, 4)
    drawn = 3 + seed % 2
    start = students.begun(sample, drawn)
    answer = solve(start, sample.goals, 0).0
    if not can_reach(sample.paper, sample.given + sample.route[..drawn], sample.goals, 0) {
      expect answer is :unknown(_)
      continue
    }

    // The steps are those that the search finds on a figure this small.
    :shortest(work) = answer else panic("no line is needed")
    expect work.steps == found_with_effort(start, sample.goals).0.steps
    if work.steps.size > start.steps.size { marked += 1 }
  }

  expect marked >= 50
}
