// Removes the steps of an attempt that contributed nothing. `trim` has the stages, in order.
//
// A stage picks entries by their positions in the student's file. Its choice is then replayed into
// a Construction, so that the rules judge it, and a slip in the picking can't give a wrong answer.
import ./attempt { Attempt }
import ./construction { Construction, wastes_nothing }
import ./paper { Item }
import ./swaps { Outline }

pub fn trim(attempt: Attempt, goals: [Item]) -> Construction {
  require attempt.construction.reaches(goals)
  claim identical(result.paper, attempt.construction.paper)
  claim every goal in goals { result.has(goal) }
  claim every step in result.steps {
    attempt.construction.steps.has(step) or any entry in attempt.entries { entry.step == step }
  }

  claim wastes_nothing(result.steps, goals, [])
  claim result.line_count() <= attempt.construction.trimmed(goals).line_count()

  // Swapping changes nothing unless it saves a line.
  claim every shorter(_, _) returned route {
    identical(result, route) or result.line_count() < route.line_count()
  }

  // 1. Take the first step that made each thing that the goals need.
  first = attempt.construction.trimmed(goals)

  // 2. Take the steps that the student named instead, if that's shorter.
  named = replay_only(attempt, named_steps(attempt, goals), goals).trimmed(goals)
  route = shorter(first, named)

  // 3. If anything was made twice, swap repeats in, one at a time, while that saves a line.
  if attempt.entries.all(entry => entry.is_new) { return route }
  swapped = replay_only(attempt, swapped_steps(attempt, route, goals), goals).trimmed(goals)
  if swapped.line_count() < route.line_count() { swapped } else { route }
}

// Lines count before steps, and a tie goes to the first.
fn shorter(take first: Construction, take second: Construction) -> Construction {
  is_shorter = (second.line_count(), second.steps.size) < (first.line_count(), first.steps.size)
  if is_shorter { second } else { first }
}

// Picks the steps that first made the goals, the steps that those name, and so on.
fn named_steps(attempt: Attempt, goals: [Item]) -> List<Size> {
  var wanted = Set.of(goal_steps(attempt, goals))
  for at, entry in reverse attempt.entries {
    if wanted.has(at) { wanted.extend(entry.uses) }
  }

  wanted.keys().sorted()
}

// Picks the steps that are left of `route` once no swap saves a line.
fn swapped_steps(attempt: Attempt, route: Construction, goals: [Item]) -> List<Size> {
  // What was there from the start has no first maker, and no step is needed for it.
  firsts = attempt.entries.map(entry => attempt.first_maker(entry.step.made()))
  var outlines = List<Outline>()
  for at, entry in attempt.entries {
    outlines.push(Outline {
      item: firsts[at] else at,
      is_line: entry.step is :draw(_, _, _),
      named: entry.uses.filter(source => firsts[source] is not none),
    })
  }

  swaps.settle(outlines, positions_of(route, attempt, :for_replay), goal_steps(attempt, goals))
}

// A goal comes from the first step that made it.
fn goal_steps(attempt: Attempt, goals: [Item]) -> List<Size> {
  goals.filter_map(goal => attempt.first_maker(goal))
}

// Takes the entries at these positions again, under the rules.
fn replay_only(attempt: Attempt, positions: [Size], goals: [Item]) -> Construction {
  claim identical(result.paper, attempt.construction.paper) and result.reaches(goals)
  claim every step in result.steps {
    any entry in attempt.entries { entry.step == step }
  }

  var work = Construction(attempt.construction.paper)
  for at in positions {
    work.redo(attempt.entries[at].step) catch _ { panic("a step follows those that it needs") }
  }

  if not work.reaches(goals) { panic("the steps that made the goals are among them") }
  work
}

// Several entries may be just alike, making the same thing from the same inputs. The first of them
// can come before the kept step that makes one of those inputs, if it used a repeat that's gone. So
// which of them stands for a kept step depends on what it's wanted for.
pub type Purpose =
  | for_report  // the first, since it only lends its name, and the steps keep their own order
  // the first that follows its inputs, since the entries are taken in the file's order
  | for_replay

// Finds the kept steps among the entries, and returns their positions in the file's order.
pub fn positions_of(kept: Construction, attempt: Attempt, purpose: Purpose) -> List<Size> {
  var unplaced = Map.of(kept.steps, step => (step.made(), step)), positions = List<Size>()
  for at, entry in attempt.entries {
    if unplaced.get(entry.step.made()) != entry.step { continue }
    if purpose is :for_replay
        and (unplaced.has(entry.step.inputs().0) or unplaced.has(entry.step.inputs().1)) {
      continue
    }

    _ = unplaced.swap_remove(entry.step.made())
    positions.push(at)
  }

  positions
}
