// What trimming keeps is held to a plain model of a swap, which replays its steps under the rules.
import ./samples { random_sample }
import ./students { restless_steps }

// Replays the entries at these positions, and returns none if that breaks a rule.
fn Attempt.only(self, positions: [Int]) -> Construction? {
  var work = Construction(@construction.paper)
  for at in positions.sorted() {
    work.redo(@entries[at].step) catch _ { return none }
  }

  work
}

// Finds the kept steps in the file, each as early as it's legal.
fn Attempt.places_of(self, kept: Construction) -> List<Int> {
  var work = Construction(@construction.paper), places = List<Int>()
  for at, entry in @entries {
    if not kept.steps.has(entry.step) or work.has(entry.step.made()) { continue }
    work.redo(entry.step) catch _ { continue }
    places.push(at)
  }

  expect places.size == kept.steps.size
  places
}

fn Attempt.made_at(self, at: Int) -> Item { @entries[at].step.made() }

fn Attempt.inputs_at(self, at: Int) -> List<Item> {
  [@entries[at].step.inputs().0, @entries[at].step.inputs().1].filter(
    input => not @construction.paper.has(input)
  )
}

// Returns the step, and all that it needs beyond `rest`, from the steps named or else the first.
fn Attempt.with_needs(self, at: Int, rest: [Int], by_name: Bool) -> List<Int> {
  var steps: List<Int> = [at]
  for input in @inputs_at(at) {
    if rest.any(kept => kept < at and @made_at(kept) == input) { continue }
    source = if by_name {
      @entries[at].uses.first_where(used => @made_at(used) == input)
    } else {
      @entries.find_where(entry => entry.step.made() == input)
    }

    steps.append(@with_needs(source else panic("the step was legal"), rest, by_name))
  }

  steps
}

// Deletes the steps that nothing uses, from the last to the first.
fn Attempt.still_used(self, positions: [Int], goals: [Item]) -> List<Int> {
  var used = List<Int>()
  for at in reverse positions {
    if goals.has(@made_at(at)) or used.any(user => @inputs_at(user).has(@made_at(at))) {
      used.push(at)
    }
  }

  used
}

// Returns the number of lines after each swap that can be made.
fn Attempt.lines_after_swaps(self, kept: Construction, goals: [Item]) -> List<Int> {
  places = @places_of(kept)
  var counts = List<Int>()
  for other in 0..@entries.size {
    item = @made_at(other)
    if places.has(other) or goals.has(item) or not places.any(at => @made_at(at) == item) {
      continue
    }

    rest = places.filter(at => @made_at(at) != item)
    for (others, by_name) in [(rest, false), (rest, true), (@still_used(rest, goals), true)] {
      work = @only(others + @with_needs(other, others, by_name)) else continue
      if rest.any(at => at < other and @inputs_at(at).has(item)) { continue }
      counts.push(work.trimmed(goals).line_count())
    }
  }

  counts
}

fn expect_no_saving(seed: u64) -> Int {
  sample = random_sample(seed, 2, 1 + Int(seed % 2), 10)
  student = attempt.replay(sample.as_challenge(), restless_steps(sample, seed).join("\n"))
  kept = trim(student, sample.goals)
  counts = student.lines_after_swaps(kept, sample.goals)
  for count in counts { expect count >= kept.line_count() }

  // A goal comes from the first step that made it.
  for step in student.construction.steps {
    if sample.goals.has(step.made()) { expect kept.steps.has(step) }
  }

  counts.size
}

test "no single swap would save a line of what's kept" {
  set_time_limit(120s)
  var swaps_tried = 0
  for seed in 0..400 { swaps_tried += expect_no_saving(u64(seed)) }
  expect swaps_tried >= 4000
}

test "nor would one in any other file" (seed: u64) { _ = expect_no_saving(seed) }
