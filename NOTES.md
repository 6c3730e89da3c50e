# Notes

## Open questions about the spec
None.

## Rules that must always hold
1. Every line passes through two different points that were already available.
2. A new point is exactly where two available lines cross. Parallel lines never yield a point.
3. A near miss never counts as success, and an exact hit always does.
4. Removing the steps that contributed nothing never breaks a construction.
5. A hint or a solution obeys the same rules as a student, and leads to the goal.
6. A construction is called shortest only when all shorter ones have been ruled out. Likewise,
   "can't be reached", "and no fewer" and "at least" are said only when they're true. What `solve`
   says is true of every construction on the sheet, whether or not it goes on from the steps given.
7. A goal line is refused exactly when it has fewer than two points on the paper, however narrowly
   and however long its fractions are.
8. No goal line that a student could draw is ever refused.
9. Every description means exactly what its words say, however long the fractions are.
10. Naming something by `let` or `goal` never makes it available to a student, a hint or a solution.
11. A challenge that was accepted before there were descriptions gets the same answers, even if it
    uses one of their words, or `let`, as a name. Where a later rule differs, that comes first.
12. Every construction that `solve` prints passes `check`, with nothing left to remove.
13. `solve` prints a construction whenever `hint` finds a way with the same files and effort.
14. A file means the same whichever line endings it has. A line ends at LF, CR LF or a lone CR, and
    nowhere else.
15. What's kept of a student's steps never has more lines than the first steps or the named ones
    would (see below), and no single swap would save one.
16. `hint` and `solve` never give up when no further line is needed.

## Other rules that a user would notice
- A grid has 1 to 60 squares each way, and `divide` takes 2 to 1,000 parts.
- The grid's points are known from the start. The paper's printed lines count as drawn only with
  `ruled`.
- The edge is on the paper. A crossing off the paper is refused, and "shortest" means shortest on
  this sheet.
- Length is the number of lines drawn. Marking a crossing is free, and so is the given figure.
- Given points and goal points have to be on the paper. What `let` names may lie anywhere.
- A given `line P Q` needs grid points, or points that were given earlier, under whatever name.
  Every given line runs across the whole sheet, so a given segment never needs extending.
- A given line or a goal line that "misses the paper" or "only touches a corner of the paper" is a
  mistake in the challenge. One along an edge is accepted, and so is one that cuts off a corner,
  however small the piece. The points that describe it may lie off the paper.
- These are mistakes even in a `let` that nothing uses: `cross` of parallel lines or of a line with
  itself, any center of three points on one line (as they are if two are the same), and a bisector
  or a `line` of one point twice. The midpoint of one point twice is that point.
- Descriptions don't nest, and a line's name alone isn't one. `goal point` and `goal divide` take
  only what they always did, and can't be given a name.
- A word that's the whole of a description is a name, if something has that name. So with a point
  called `midpoint`, `M = midpoint` is that point, and `M = midpoint of A B` is still a midpoint.
- Where a description is expected, an unknown word with more after it "isn't a description". Alone,
  or after `goal point` or `goal divide`, it's a missing name.
- One mistake refuses the whole challenge, in every command. Of several, the first is reported.
- Numbers are whole or fractions, of any length. A decimal such as 0.333 is refused.
- A name begins with an ASCII letter, may go on with letters, digits, `_` and `'`, and is defined
  once, whether by a given, a `let` or a `goal`. Nothing in a challenge can be called `goal`.
- Names from `let` and `goal` are unknown in a student's steps. A student may give one to any step,
  and only what that step makes counts.
- A goal's name is the first that a `goal NAME =` gave it, so `goal H` alone gives it none. A
  missing goal is listed once, under that name. In steps that the search finds it gets that name, or
  an automatic one if the steps that a hint or `solve` continues have taken it, even with a step
  that's then left out. Automatic names skip every name that a `goal` gave, but not those from
  `let`.
- `show` has a row each time that a goal is asked for. A goal that's one of the lines of `ruled`
  is "known from the start". A crossing of given lines isn't, unless it's a grid point or given.
- A goal point counts only once it's marked. Lines that merely cross there aren't enough.
- Replay stops at the first illegal step, and the attempt fails even if the goal had been reached.
- If a student makes a goal twice, the first way counts, even if the second is shorter.
- Making a point or a line again is legal, and the repeat is removed as "nothing new". But if it's
  shorter to keep just the steps that the goal's steps name, directly or through others, those are
  kept instead, repeats or not. A goal, or a point that's written by its coordinates, comes from the
  first step that made it.
- From there, repeats are swapped in one at a time, for as long as that saves a line. What the other
  step needs comes from kept steps that are before it. For the rest it tries the first steps, the
  named ones and the cheapest, and also the named ones in place of what only the old step needed.
  Any other mix counts as several swaps.
- Of two steps that make the same thing from the same inputs, a report uses the first one's name.
- In `check`'s table, a step or a result of over 80 characters sticks out of its column.
- Steps are removed only from an attempt that reaches the goal. Trimming follows the lines that the
  student named for each crossing. Finding another route is `shorten`'s job.
- A hint treats the lines that the student has drawn as free, so it may not lead to a construction
  that's shortest from a blank sheet.
- `solve` with steps takes the whole way that the first hint has in mind. It then looks for a
  shorter construction as `shorten` does, with the effort that's left. If there's one, it says so,
  but still prints the one that goes on from the steps.
- When the steps need no further line, `solve` prints the same steps on a figure of any size. If
  they come to one line, or none would do, the verdict is the same too. Otherwise the verdict takes
  a search, which may stop, so rule 6 can leave it at "a shorter one may exist".
- If `solve` finds no way on from the steps, it doesn't start over. Its "at least" is then the
  hint's number of further lines, since the lines that were drawn may all be of no use.
- The search holds at most 5 million points and lines, whose numbers in lowest terms are at most
  2^62. Beyond either, it rules out nothing further. It goes on looking without the numbers that are
  too large, so it may then stop for effort or memory, and give only that reason. More effort could
  find a way, but wouldn't rule out more. `check` has neither limit, and nor does marking the goals
  when no line is needed.
- `check` has no limit on the size of fractions. Steps that are chosen for it can double the digits
  every six steps, so 110 steps take a second, and 170 would take days. Nor is there a limit for
  descriptions, where a chain of centers can multiply the digits at each statement.
- `--effort` counts operations, and doesn't bound time.
- The same files and effort give the same answer on every machine.
