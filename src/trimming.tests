// What trimming keeps is held to a plain model of a swap, which replays its steps under the rules.
import random
import ./challenge { Challenge }
import ./geometry
import ./model { Sample, random_sample }
import ./notation { Names }

// Plays a student who follows the route and marks every crossing, and who keeps going back to make
// something again, from whatever is at hand and by any of its names.
type Student { rng: random.Rng, attempt: Attempt, names: Map<Item, List<Text>> = Map() }

fn Student.make(edit self, item: Item) {
  var inputs = @names.keys().filter(input => match (item, input) {
    (:line(line), :point(point)) | (:point(point), :line(line)) => line.contains(point)
    else => false
  })

  // A first way is often the longest, since it goes through the latest two.
  if @names.has(item) or @rng.below(3) == 0 { @rng.shuffle(edit inputs) }
  operands = inputs.last_items(2).map(input => @spell(input)).join(" ")
  name = "s{@attempt.entries.size}"
  @attempt.play_all("{name} = {if item is :line(_) { "line" } else { "cross" }} {operands}")
  @names.get_or_insert(item, []).push(name)
}

fn Student.spell(edit self, item: Item) -> Text {
  choices = @names.get(item) else panic("it's known")
  choices[max(@rng.below(choices.size), @rng.below(choices.size))]
}

fn restless_attempt(sample: Sample, seed: u64) -> Attempt {
  task = Challenge { paper: sample.paper, names: Names(), goals: sample.goals }
  var student = Student { rng: random.new(seed), attempt: Attempt(task) }
  for point in model.known_points(sample.paper, []) {
    student.names[:point(point)] = [point.coordinates()]
  }

  for at, line in sample.given {
    student.attempt.names.define("g{at}", :line(line))
    student.names[:line(line)] = ["g{at}"]
  }

  lines = sample.given + sample.route
  for at, line in lines {
    if at >= sample.given.size { student.make(:line(line)) }
    for other in lines[..at] {
      if geometry.crossing(line, other) is some(point) and sample.paper.covers(point) {
        student.make(:point(point))
      }
    }

    for _ in 0..student.rng.below(5) {
      if student.rng.choice(student.attempt.construction.steps) is some(step) {
        student.make(step.made())
      }
    }
  }

  student.attempt
}

// Replays the entries at these positions, and returns none if that breaks a rule.
fn Attempt.only(self, positions: [Int]) -> Construction? {
  var work = Construction(@construction.paper)
  for at in positions.sorted() {
    work.redo(@entries[at].step) catch _ { return none }
  }

  work
}

// Finds the kept steps in the file, each as early as it's legal.
fn Attempt.places_of(self, kept: Construction) -> List<Int> {
  var work = Construction(@construction.paper), places = List<Int>()
  for at, entry in @entries {
    if not kept.steps.has(entry.step) or work.has(entry.step.made()) { continue }
    work.redo(entry.step) catch _ { continue }
    places.push(at)
  }

  expect places.size == kept.steps.size
  places
}

fn Attempt.made_at(self, at: Int) -> Item { @entries[at].step.made() }

fn Attempt.inputs_at(self, at: Int) -> List<Item> {
  [@entries[at].step.inputs().0, @entries[at].step.inputs().1].filter(
    input => not @construction.paper.has(input)
  )
}

// Returns the step, and all that it needs beyond `rest`, from the steps named or else the first.
fn Attempt.with_needs(self, at: Int, rest: [Int], by_name: Bool) -> List<Int> {
  var steps: List<Int> = [at]
  for input in @inputs_at(at) {
    if rest.any(kept => kept < at and @made_at(kept) == input) { continue }
    source = if by_name {
      @entries[at].uses.first_where(used => @made_at(used) == input)
    } else {
      @entries.find_where(entry => entry.step.made() == input)
    }

    steps.append(@with_needs(source else panic("the step was legal"), rest, by_name))
  }

  steps
}

// Deletes the steps that nothing uses, from the last to the first.
fn Attempt.still_used(self, positions: [Int], goals: [Item]) -> List<Int> {
  var used = List<Int>()
  for at in reverse positions {
    if goals.has(@made_at(at)) or used.any(user => @inputs_at(user).has(@made_at(at))) {
      used.push(at)
    }
  }

  used
}

// Returns the number of lines after each swap that can be made.
fn Attempt.lines_after_swaps(self, kept: Construction, goals: [Item]) -> List<Int> {
  places = @places_of(kept)
  var counts = List<Int>()
  for other in 0..@entries.size {
    item = @made_at(other)
    if places.has(other) or goals.has(item) or not places.any(at => @made_at(at) == item) {
      continue
    }

    rest = places.filter(at => @made_at(at) != item)
    for (others, by_name) in [(rest, false), (rest, true), (@still_used(rest, goals), true)] {
      work = @only(others + @with_needs(other, others, by_name)) else continue
      if rest.any(at => at < other and @inputs_at(at).has(item)) { continue }
      counts.push(work.trimmed(goals).line_count())
    }
  }

  counts
}

fn expect_no_saving(seed: u64) -> Int {
  sample = random_sample(seed, 2, 1 + Int(seed % 2), 10)
  student = restless_attempt(sample, seed)
  kept = trim(student, sample.goals)
  counts = student.lines_after_swaps(kept, sample.goals)
  for count in counts { expect count >= kept.line_count() }

  // A goal comes from the first step that made it.
  for step in student.construction.steps {
    if sample.goals.has(step.made()) { expect kept.steps.has(step) }
  }

  counts.size
}

test "no single swap would save a line of what's kept" {
  set_time_limit(120s)
  var swaps_tried = 0
  for seed in 0..400 { swaps_tried += expect_no_saving(u64(seed)) }
  expect swaps_tried >= 4000
}

test "nor would one in any other file" (seed: u64) { _ = expect_no_saving(seed) }
