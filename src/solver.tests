import ./challenge

fn answer_for(text: Str, effort: Int) -> Answer {
  task = challenge.parse(text)
  solve(Construction(task.paper), task.goals, effort)
}

// Taken one by one, these goals need more lines than they do together.
const pair = "grid 2 2\ngoal point (1/5, 3/5)\ngoal point (2/7, 6/7)"

test "goals that are too hard together are solved one by one" {
  text = "grid 2 2\ngoal point (1/7, 3/7)\ngoal point (10/11, 3/11)\ngoal point (20/13, 9/13)"
  expect answer_for(text, 1_000_000) is :perhaps_shortest(_, Doubt { stop: :out_of_effort, .. })
}

test "a construction that's made one goal at a time is improved on" {
  task = challenge.parse(pair)
  start = Construction(task.paper)
  separate = one_by_one(start, task.goals, 1_000_000) else panic("it's found")
  :shortest(together) = answer_for(pair, 1_000_000) else panic("it's found")
  expect together.line_count() < separate.line_count()
}

test "at no effort is a longer construction called shortest" {
  fewest = answer_for(pair, 1_000_000).construction()?.line_count() else panic("it's found")
  var has_doubted = false, effort = 1
  while effort < 1_000_000 {
    match answer_for(pair, effort) {
      :shortest(work) => expect work.line_count() == fewest
      :perhaps_shortest(work, doubt) => {
        expect doubt.at_least <= fewest <= work.line_count()
        has_doubted = true
      }
      :unknown(doubt) => expect doubt.at_least <= fewest
      :impossible => panic("it isn't impossible")
    }

    effort += 1 + effort / 8
  }

  expect has_doubted
}
