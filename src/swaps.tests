import random

fn line(item: Size, named: List<Size> = []) -> Outline { Outline { item, is_line: true, named } }

fn point(item: Size, named: List<Size>) -> Outline { Outline { item, is_line: false, named } }

// Two lines and their crossing.
const dead_end: List<Outline> = [line(0), line(1), point(2, [0, 1])]

test "a repeat has to come before every kept step that uses it" {
  in_time = dead_end + [line(3, [2]), line(3), line(5), point(6, [3, 5])]
  expect settle(in_time, [0, 1, 2, 3, 5, 6], [6]) == [4, 5, 6]

  too_late = dead_end + [line(3, [2]), line(4), point(5, [3, 4]), line(3), point(7, [6, 4])]
  expect settle(too_late, [0, 1, 2, 3, 4, 5, 7], [5, 7]) == [0, 1, 2, 3, 4, 5, 7]
  expect settle(too_late, [0, 1, 2, 3, 4, 7], [7]) == [4, 6, 7]
}

test "a goal keeps its step" {
  expect settle(dead_end + [line(3, [2]), line(3)], [0, 1, 2, 3], [3]) == [0, 1, 2, 3]
}

test "a crossing that's marked again brings along the line that was drawn again for it" {
  steps =
    dead_end + [line(3, [2]), line(4), point(5, [3, 4]), line(3), point(5, [6, 4]), line(8, [5])]
  expect settle(steps, [0, 1, 2, 3, 4, 5, 8], [8]) == [4, 6, 7, 8]
}

test "the other step may get what it needs from a step that's neither first nor named" {
  steps = dead_end
    + [line(3, [2]), line(3), line(5, [2]), line(6), point(7, [5, 6]), point(7, [3, 6])]
    + [line(9, [7])]
  expect settle(steps, [0, 1, 2, 5, 6, 7, 9], [9]) == [4, 6, 8, 9]
}

test "a dead end that two repeats share stays, since neither swap saves a line alone" {
  steps = dead_end + [line(3, [2]), line(4, [2]), line(3), line(4), point(7, [3, 4])]
  expect settle(steps, [0, 1, 2, 3, 4, 7], [7]) == [0, 1, 2, 3, 4, 7]
}

test "if the other step leads back to two makers of one line, the later goes with all that it needs" {
  twice = [line(3), line(3, [2]), line(5), point(6, [3, 5]), line(7), point(8, [4, 7])]
  steps = dead_end + twice + [line(9), line(9, [6, 8]), point(11, [9, 5])]
  var selection = Selection(steps, [5, 9, 11], [11])
  selection.swap(10, :named)
  expect selection.kept() == [3, 5, 6, 7, 8, 10, 11]
}

// Half of the steps are repeats, so they tangle far more than on paper.
fn tangle(seed: u64) -> List<Outline> {
  var rng = random.new(seed), steps = List<Outline>()
  for at in 0..24 {
    item = if at > 3 and rng.below(2) == 0 { steps[rng.below(at)].item } else { at }
    is_line = if item < at { steps[item].is_line } else { at < 2 or rng.below(2) == 0 }
    var named = List<Size>()
    for _ in 0..min(at, 6) {
      source = max(rng.below(at), rng.below(at))
      if named.size < 2 and steps[source].is_line != is_line { named.push(source) }
    }

    steps.push(Outline { item, is_line, named })
  }

  steps
}

// Lists every way to make the items that are wanted with steps before `end`, and no step to spare.
fn every_way(steps: [Outline], end: Size, wanted: List<Size>) -> List<List<Size>> {
  if wanted.is_empty() { return [[]] }
  if end == 0 { return [] }
  (at, step) = (end - 1, steps[end - 1])
  var ways = every_way(steps, at, wanted)
  if wanted.has(step.item) {
    inputs = step.named.map(source => steps[source].item)
    for way in every_way(steps, at, wanted.filter(item => item != step.item) + inputs) {
      if way.all(earlier => steps[earlier].item != step.item) { ways.push(way + [at]) }
    }
  }

  ways
}

test "from any way to the goal, swaps lead to another with fewer lines, or change nothing" {
  var savings = 0
  for seed in 0..1000 {
    steps = tangle(u64(seed))
    goal = steps.map(step => step.item).max() else panic("there are steps")
    ways = every_way(steps, goal + 1, [goal])
    for way in ways {
      settled = settle(steps, way, [goal])
      if settled == way { continue }
      expect ways.has(settled)
      expect settled.count(at => steps[at].is_line) < way.count(at => steps[at].is_line)
      savings += 1
    }
  }

  expect savings >= 1000
}
