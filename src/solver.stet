// Decides what may be said of a construction's length, from what the search has ruled out.
import ./board { Stop }
import ./construction { Construction }
import ./paper { Item }
import ./search { Findings }

// Why a search left the question open. Every construction has `at_least` this many lines.
pub data Doubt { at_least: Int, stop: Stop }

pub type Answer =
  | shortest(Construction)
  | perhaps_shortest(Construction, Doubt)
  | impossible
  | unknown(Doubt)

pub fn Answer.construction(self) -> read Construction? {
  match self {
    :shortest(work) | :perhaps_shortest(work, _) => work
    :impossible | :unknown(_) => none
  }
}

// Extends `start` to the goals with as few lines as can be found. Counts include its own lines.
pub fn solve(start: Construction, goals: [Item], effort: Int) -> Answer {
  claim if result.construction() is some(work) {
    work.reaches(goals) and identical(work.paper, start.paper)
  }

  judge(start.line_count(), search.search(start, goals, effort))
}

// `drawn` is the number of lines that the search started from.
fn judge(drawn: Size, findings: Findings) -> Answer {
  claim if result is :shortest(work) { work.line_count() <= drawn + findings.at_least }
  claim if result is :impossible { findings.outcome is :impossible }

  // A search that wasn't stopped leaves a doubt only if it had to pass over large numbers.
  stop = if findings.outcome is :stopped(reason) { reason } else { Stop.numbers_too_large }
  doubt = Doubt { at_least: drawn + findings.at_least, stop }
  :found(best) = findings.outcome else {
    return if findings.outcome is :impossible { :impossible } else { :unknown(doubt) }
  }

  if best.line_count() <= doubt.at_least { :shortest(best) } else { :perhaps_shortest(best, doubt) }
}
