# Notes

## Open questions about the spec
- **Do the paper's printed lines count as drawn?** The spec speaks only of lines that are drawn
  through known points. So the grid's points are known from the start, and its lines aren't,
  unless the challenge says `ruled`.
- **May lines cross off the paper?** A student couldn't mark that point, so it's refused. The edge
  is on the paper. "Shortest" means shortest on this sheet.
- **What makes a construction shorter?** Fewer lines drawn. Marking a crossing is free, and so is
  the given figure.

## Rules that must always hold
1. Every line passes through two different points that were already available.
2. A new point is exactly where two available lines cross. Parallel lines never yield a point.
3. A near miss never counts as success, and an exact hit always does.
4. Removing the steps that contributed nothing never breaks a construction.
5. A hint or a solution obeys the same rules as a student, and leads to the goal.
6. A construction is called shortest only when all shorter ones have been ruled out.
