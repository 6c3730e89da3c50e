# Notes

## Rules that must always hold
1. Every line passes through two different points that were already available.
2. A new point is exactly where two available lines cross. Parallel lines never yield a point.
3. A near miss never counts as success, and an exact hit always does.
4. Trimming never breaks a construction. What it keeps never has more lines than the first steps or
   the named ones would, and no single swap would save one (see "Trimming").
5. A hint or a solution obeys the same rules as a student, and leads to the goal. Every construction
   that `solve` prints passes `check`, with nothing left to remove.
6. A construction is called shortest only when all shorter ones have been ruled out. Likewise,
   "can't be reached", "and no fewer" and "at least" are said only when they're true. What `solve`
   says is true of every construction on the sheet, whether or not it goes on from the steps given.
7. `hint` and `solve` never give up when no further line is needed, and `solve` prints a
   construction whenever `hint` finds a way with the same files and effort.
8. A goal line is refused exactly when it has fewer than two points on the paper, however narrowly
   and however long its fractions are. So one that a student could draw is never refused.
9. Every description means exactly what its words say, however long the fractions are.
10. Naming something by `let` or `goal` never makes it available to a student, a hint or a solution.
11. A file means the same whichever line endings it has. A line ends at LF, CR LF or a lone CR, and
    nowhere else.

## Other rules that a user would notice

### Challenges
- A grid has 1 to 60 squares each way, and `divide` takes 2 to 1,000 parts.
- Numbers are whole or fractions, of any length. A decimal such as 0.333 is refused.
- The points of a given `line P Q` have to be given before it, under whatever name, unless they're
  grid points. Every given line runs across the whole sheet, so a segment never needs extending.
- These are mistakes even in a `let` that nothing uses: `cross` of parallel lines or of a line with
  itself, any center of three points on one line (as they are if two are the same), and a bisector
  or a `line` of one point twice. The midpoint of one point twice is that point.
- Descriptions don't nest, and a line's name alone isn't one. `goal point` takes only `P` or
  `2/5 from P to Q`, and `goal divide` takes two different points. Neither can be given a name.
- Where a description is expected, an unknown word with more after it "isn't a description". Alone,
  or after `goal point` or `goal divide`, it's a missing name.
- One mistake refuses the whole challenge, in every command. Of several, the first is reported.
- `show` has a row each time that a goal is asked for. A goal that's one of the lines of `ruled`
  is "known from the start". A crossing of given lines isn't, unless it's a grid point or given.

### Names
- A name begins with an ASCII letter, may go on with letters, digits, `_` and `'`, and is defined
  once, whether by a given, a `let` or a `goal`.
- The words of descriptions can be names, and so can `let`, `point` and `divide`, but nothing in a
  challenge can be called `goal`. A word that's the whole of a description is a name, if something
  has that name. So with a point called `midpoint`, `M = midpoint` is that point, and
  `M = midpoint of A B` is still a midpoint.
- A student may give a name from `let` or `goal` to any step, and only what that step makes counts.
- A goal's name is the first that a `goal NAME =` gave it, so `goal H` alone gives it none. A
  missing goal is listed once, under that name. In steps that the search finds it gets that name, or
  an automatic one if the steps that a hint or `solve` continues have taken it, even with a step
  that's then left out. Automatic names skip every name that a `goal` gave, but not those from
  `let`.

### Steps
- A crossing off the paper is refused, so "shortest" means shortest on this sheet.
- A goal point counts only once it's marked. Lines that merely cross there aren't enough.
- Replay stops at the first illegal step, and the attempt fails even if the goal had been reached.
- In `check`'s table, a step or a result of over 80 characters sticks out of its column.

### Trimming
- Steps are removed only from an attempt that reaches the goal. Trimming follows the lines that the
  student named for each crossing. Finding another route is `shorten`'s job.
- Making a point or a line again is legal, and a repeat that's removed is marked "nothing new".
  Which of the steps that make one thing is kept is settled in this order:
  1. The *first steps* are the first to make each thing that the goals need.
  2. The *named steps* are those that the goals' steps name, directly or through others, repeats or
     not. A point that's written by its coordinates comes from the first step that made it. The
     named steps are kept instead if they have fewer lines, or as many lines and fewer steps.
  3. Repeats are then *swapped* in one at a time, as README.md says. What the other step needs comes
     from kept steps that are before it. For the rest it tries the first steps, the named ones and
     the cheapest, and also the named ones in place of what only the old step needed. Any other mix
     counts as several swaps.
  4. Of two steps that make the same thing from the same inputs, a report uses the first one's name.

### The search
- A hint treats the lines that the student has drawn as free, so it may not lead to a construction
  that's shortest from a blank sheet.
- When the steps need no further line, `solve` prints the same steps on a figure of any size. If
  they come to one line, or none would do, the verdict is the same too. Otherwise the verdict takes
  a search, which may stop, so rule 6 can leave it at "a shorter one may exist".
- If `solve` finds no way on from the steps, it doesn't start over. Its "at least" is then the
  hint's number of further lines, since the lines that were drawn may all be of no use.
- The search holds at most 5 million points and lines, whose numbers in lowest terms are at most
  2^62. Beyond either, it rules out nothing further. It goes on looking without the numbers that are
  too large, so it may then stop for effort or memory, and give only that reason. More effort could
  find a way, but wouldn't rule out more.
- The same files and effort give the same answer on every machine.

### Long fractions
- Only the search limits the size of fractions. Steps that are chosen for it can double the digits
  every six steps, so `check` takes a second on 110 of them, and would take days on 170. In a
  challenge, a chain of centers can multiply the digits at each statement.
