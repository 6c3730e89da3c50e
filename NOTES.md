# Notes

## Open questions about the spec
- **Do the paper's printed lines count as drawn?** The spec speaks only of lines that are drawn
  through known points. So the grid's points are known from the start, and its lines aren't,
  unless the challenge says `ruled`.
- **May lines cross off the paper?** A student couldn't mark that point, so it's refused. The edge
  is on the paper. "Shortest" means shortest on this sheet.
- **What makes a construction shorter?** Fewer lines drawn. Marking a crossing is free, and so is
  the given figure.
- **If a student makes a goal twice, which way counts?** The first, even if the second is shorter.
  The alternative is to search among the student's own steps, and `shorten` already searches.
- **Should a goal line that misses the paper be refused?** It's accepted, and the search spends its
  effort and says that a way "may exist". A goal point that's off the paper is refused as a mistake.
- **Should `check` give up on enormous fractions?** It has no limit. Steps that are chosen for it can
  double the digits every six steps, so 110 steps take a second, and 170 would take days. That
  matters only if files from strangers are checked unattended.
- **Should `--effort` bound time?** It counts operations, and one on long fractions takes up to 15
  times as long. Charging more for those would make the search give up sooner on such challenges.

## Rules that must always hold
1. Every line passes through two different points that were already available.
2. A new point is exactly where two available lines cross. Parallel lines never yield a point.
3. A near miss never counts as success, and an exact hit always does.
4. Removing the steps that contributed nothing never breaks a construction.
5. A hint or a solution obeys the same rules as a student, and leads to the goal.
6. A construction is called shortest only when all shorter ones have been ruled out. Likewise,
   "can't be reached", "and no fewer" and "at least" are said only when they're true.

## Other rules that a user would notice
- A grid has 1 to 60 squares each way, and `divide` takes 2 to 1,000 parts.
- Given points and goal points have to be on the paper. A given line passes through two grid points
  or given points, and runs across the whole sheet, so a given segment never needs extending.
- Numbers are whole or fractions, of any length. A decimal such as 0.333 is refused.
- A name begins with an ASCII letter, may go on with letters, digits, `_` and `'`, and is defined once.
  Nothing in a challenge can be called `goal`.
- A line of a file ends with LF or CR LF.
- A goal point counts only once it's marked. Lines that merely cross there aren't enough.
- Replay stops at the first illegal step, and the attempt fails even if the goal had been reached.
- Making a point or a line again is legal, and the repeat is removed as "nothing new". But if it's
  shorter to keep just the steps that the goal's steps name, directly or through others, those are
  kept instead, repeats or not. A goal, or a point that's written by its coordinates, comes from the
  first step that made it.
- In `check`'s table, a step or a result of over 80 characters sticks out of its column.
- Steps are removed only from an attempt that reaches the goal. Trimming follows the lines that the
  student named for each crossing. Finding another route is `shorten`'s job.
- A hint treats the lines that the student has drawn as free, so it may not lead to a construction
  that's shortest from a blank sheet.
- The search holds at most 5 million points and lines, whose numbers in lowest terms are at most
  2^62. Beyond either, it rules out nothing further. It goes on looking without the numbers that are
  too large, so it may then stop for effort or memory, and give only that reason. More effort could
  find a way, but wouldn't rule out more. `check` has neither limit.
- The same files and effort give the same answer on every machine.
