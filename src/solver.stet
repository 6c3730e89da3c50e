// Decides what may be said of a construction's length, from what the search has ruled out.
import ./board { Stop }
import ./construction { Construction, completes, needs_no_line, wastes_nothing }
import ./paper { Item }
import ./search { Findings, is_out_of_reach, takes_at_least }

// Why a search left the question open. Every construction has `at_least` this many lines.
pub data Doubt { at_least: Int, stop: Stop }

pub type Answer =
  | shortest(Construction)
  | perhaps_shortest(Construction, Doubt)
  | beaten(Construction, Int)  // a shorter one is known, and every one has at least this many lines
  | impossible
  | unknown(Doubt)

pub fn Answer.construction(self) -> read Construction? {
  match self {
    :shortest(work) | :perhaps_shortest(work, _) | :beaten(work, _) => work
    :impossible | :unknown(_) => none
  }
}

// Returns the number of lines that the answer has shown to be needed.
pub fn Answer.at_least(self) -> Int {
  match self {
    :shortest(work) => work.line_count()
    :perhaps_shortest(_, doubt) | :unknown(doubt) => doubt.at_least
    :beaten(_, count) => count
    :impossible => 0
  }
}

// All that the answer says about finishing `start` is true, of every construction that there is.
pub spec fn is_justified(answer: Answer, start: Construction, goals: [Item]) -> Bool {
  match answer {
    :shortest(work) =>
      completes(work, start, goals) and takes_at_least(work.line_count(), start, goals)
    :perhaps_shortest(work, doubt) =>
      completes(work, start, goals) and takes_at_least(doubt.at_least, start, goals)
    :beaten(work, count) => completes(work, start, goals)
      and takes_at_least(count, start, goals)
      and any rival: Construction {
        completes(rival, start, goals) and rival.line_count() < work.line_count()
      }
    :impossible => is_out_of_reach(start, goals)
    :unknown(doubt) => takes_at_least(doubt.at_least, start, goals)
  }
}

// Extends `start` to the goals with as few lines as can be found. Counts include its own lines.
// Also returns the effort that's left.
pub fn solve(start: Construction, goals: [Item], effort: Int) -> (Answer, Int) {
  claim is_justified(result.0, start, goals)

  // Nobody is asked to draw a line for nothing, even by an answer that may not be the shortest.
  claim if result.0.construction() is some(work) { wastes_nothing(work.steps, goals, start.steps) }

  // It never gives up, or draws a line, if none is needed.
  claim if needs_no_line(start, goals) {
    result.0 is :shortest(work) and work.line_count() == start.line_count()
  }

  if start.reaches(goals) { return (:shortest(start), effort) }
  find_best(start, goals, none, effort)
}

// Restates an answer that has no way on from `start`, so that it's true of a blank sheet too. The
// lines that were drawn may all be of no use, so they don't count as needed.
pub fn Answer.for_blank_sheet(self, start: Construction) -> Answer {
  require @construction() is none
  claim result.construction() is none
  claim every goals: List<Item> {
    if is_justified(self, start, goals) { is_justified(result, Construction(start.paper), goals) }
  }

  if self is :unknown(doubt) {
    :unknown(Doubt { ..doubt, at_least: doubt.at_least - start.line_count() })
  } else {
    self
  }
}

// Looks for a construction with fewer lines than `known`, and answers with `known` if it finds
// none.
pub fn shorten(known: Construction, goals: [Item], effort: Int) -> Answer {
  require known.reaches(goals)
  claim result.construction() is some(work)
    and work.reaches(goals)
    and identical(work.paper, known.paper)
    and work.line_count() <= known.line_count()
  claim is_justified(result, Construction(known.paper), goals)
  claim if result.construction() is some(work) and work.line_count() < known.line_count() {
    wastes_nothing(work.steps, goals, [])
  }

  // No student can ever beat a construction that was called shortest.
  claim every rival: Construction {
    if result is :shortest(work) and identical(rival.paper, known.paper) and rival.reaches(goals) {
      work.line_count() <= rival.line_count()
    }
  }

  find_best(Construction(known.paper), goals, known, effort).0
}

// Says how `kept` stands among all the constructions on its sheet. It's what trimming left of
// `way`, which went on from a student's steps in `start`.
pub fn assess_finished(
  kept: Construction,
  start: Construction,
  way: Answer,
  goals: [Item],
  effort: Int,
) -> Answer {
  require kept.reaches(goals)
  proved require identical(kept.paper, start.paper) and is_justified(way, start, goals)
  claim result.construction() is some(work) and identical(work, kept)
  claim is_justified(result, Construction(kept.paper), goals)

  compare_with_starting_over(kept, bound_without_search(kept, start, way, goals), goals, effort)
}

// Returns a number of lines that a blank sheet is known to need, before it has been searched.
fn bound_without_search(
  kept: Construction,
  start: Construction,
  way: Answer,
  goals: [Item],
) -> Int {
  proved require identical(kept.paper, start.paper) and is_justified(way, start, goals)
  claim takes_at_least(result, Construction(kept.paper), goals)

  // The student's lines may all be of no use, but a blank sheet needs at least the further ones.
  if way.construction()?.line_count() != start.line_count() {
    return way.at_least() - start.line_count()
  }

  // There are no further ones, so nothing was searched. Marking works on a figure of any size, and
  // whether it's enough is all that there is to know about a construction of one line.
  if kept.line_count() != 1 { return 0 }
  blank = Construction(kept.paper)
  if search.by_marking(blank, goals) is not none { return 0 }
  proof search.some_line_is_needed(blank, goals)
  1
}

// Like `shorten`, but the answer is about `work` even if there's a shorter one. Every construction
// is already known to have at least `needed` lines.
fn compare_with_starting_over(
  work: Construction,
  needed: Int,
  goals: [Item],
  effort: Int,
) -> Answer {
  require work.reaches(goals)
  proved require takes_at_least(needed, Construction(work.paper), goals)
  claim result.construction() is some(same) and identical(same, work)
  claim is_justified(result, Construction(work.paper), goals)

  if work.line_count() <= needed { return :shortest(work) }
  answer = shorten(work, goals, effort)
  at_least = max(needed, answer.at_least())
  if answer.construction() is some(best) and best.line_count() < work.line_count() {
    :beaten(work, at_least)
  } else if answer is :perhaps_shortest(_, doubt) {
    :perhaps_shortest(work, Doubt { ..doubt, at_least })
  } else {
    :shortest(work)
  }
}

// Finds the best way on from `start` that the effort allows, which is `known` unless one is
// shorter.
fn find_best(
  start: Construction,
  goals: [Item],
  known: Construction?,
  effort: Int,
) -> (Answer, Int) {
  proved require if known is some(work) { completes(work, start, goals) }
  claim is_justified(result.0, start, goals)
  claim if known is some(work) {
    result.0.construction() is some(best) and best.line_count() <= work.line_count()
  }

  claim if result.0.construction() is some(best) {
    wastes_nothing(best.steps, goals, start.steps)
      or (known is some(work) and best.line_count() == work.line_count())
  }

  claim if needs_no_line(start, goals) {
    result.0 is :shortest(work) and work.line_count() == start.line_count()
  }

  // A search could give up on a large figure before it noticed that there's nothing to draw.
  if search.by_marking(start, goals) is some(work) { return (:shortest(work), effort) }

  // Goals that are too hard together are often easy one by one, which gives a length to beat.
  has_several = goals.count(goal => not start.has(goal)) > 1
  set_aside = if has_several { effort / 4 } else { 0 }
  separate = if has_several { one_by_one(start, goals, set_aside) } else { none }
  best = shorter(known, separate?.0)

  drawn = start.line_count()
  max_lines = best.map(work => work.line_count() - drawn - 1)
  findings = search.search(start, goals, effort - set_aside, max_lines)
  (answer_from_findings(findings, best, drawn), findings.effort_left + (separate?.1 else 0))
}

// A tie goes to the first.
fn shorter(first: Construction?, second: Construction?) -> Construction? {
  one = first else return second
  if second is some(other) and other.line_count() < one.line_count() { second } else { first }
}

// Reaches each goal in turn, by the fewest lines from where the last one left off. Also returns the
// effort that's left.
fn one_by_one(start: Construction, goals: [Item], effort: Int) -> (Construction, Int)? {
  claim if result is some((work, _)) { completes(work, start, goals) }
  claim if result is some((work, _)) { wastes_nothing(work.steps, goals, start.steps) }

  var work = start, effort_left = effort
  for goal in goals {
    if work.has(goal) { continue }
    findings = search.search(work, [goal], effort_left)
    :found(further) = findings.outcome else return none
    (work, effort_left) = (further, findings.effort_left)
  }

  if not work.reaches(goals) { panic("a search keeps the steps that it starts from") }
  (work, effort_left)
}

// The findings are of a search for something shorter than `known`, from `drawn` lines.
fn answer_from_findings(findings: Findings, known: Construction?, drawn: Size) -> Answer {
  claim if result is :shortest(work) { work.line_count() <= drawn + findings.at_least }
  claim if result is :impossible { findings.outcome is :impossible }
  claim if result is :perhaps_shortest(work, doubt) {
    doubt.at_least == drawn + findings.at_least < work.line_count()
  }

  claim if result is :unknown(doubt) { doubt.at_least == drawn + findings.at_least }

  // A search that wasn't stopped leaves a doubt only if it had to pass over large numbers.
  stop = if findings.outcome is :stopped(reason) { reason } else { Stop.numbers_too_large }
  doubt = Doubt { at_least: drawn + findings.at_least, stop }
  found: Construction? = if findings.outcome is :found(work) { work } else { none }
  best = shorter(known, found) else {
    return if findings.outcome is :impossible { :impossible } else { :unknown(doubt) }
  }

  if best.line_count() <= doubt.at_least { :shortest(best) } else { :perhaps_shortest(best, doubt) }
}
