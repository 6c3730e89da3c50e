# Reviews

The owner has since decided cases 1 to 4 and 6 of the first review, and case 1 of the second. They
have been mended. The other cases stay as they are.

## 2027-01-09, after `solve` learned to take steps

**No bug found.**

Tried:
- About 4,000 random challenges with steps, replayed by a separate model in exact fractions. They
  had repeats, clashing names and fractions of up to 20 digits. Every solution was legal, had the
  length that it stated, and passed `check` with nothing to remove. `solve` agreed with `hint` on
  success, names and further lines. No "at least" exceeded a known construction, and on the smallest
  grids, bounds of up to three lines were confirmed by brute force.
- Following hints to the end on 319 triangle challenges. Each hint counted down, and none led to a
  dead end.
- Odd text and files: a byte order mark, CR LF, control characters, keywords as names, mixed
  numbers, a folder, the challenge as its own steps, closed input and a full disk.
- Large inputs: the 60 by 60 grid, 1,000 parts, 200,000 steps, 50,000 given points, and a solution
  of 39,999 lines at `--effort 8000`. None panicked.

### For the owner to decide
Each was seen, and follows from a rule or a limit that README.md or NOTES.md gives.

1. **`solve` can bring back a dead end that the student had left.** Take `grid 4 3`, with
   `goal (1/2, 1/2)` and `goal (3/2, 3/2)`, and these steps, in which `long` and `direct` are the
   same line:

       a = line (2, 3) (3, 2)
       b = line (1, 3) (4, 2)
       X = cross a b
       long = line (0, 0) X
       direct = line (0, 0) (1, 1)
       c = line (0, 1) (1, 0)
       P = cross direct c

   `solve` adds one line, and crosses it with `long`, as a hint would. So it keeps `a`, `b`, `X` and
   `long`, drops `direct`, rewrites P as `cross long c`, and prints 5 lines. With `direct` it would
   be 3, which is the shortest. The verdict does say that a shorter one exists. Should new steps use
   the cheaper of two names?
2. **That verdict is confusing.** It says "a shorter one may exist", and then "Starting over does
   give a shorter one, which shorten finds". And `shorten` with the same two files answers "Goal not
   reached", since it needs the steps that `solve` printed. Should it be reworded?
3. **The open question in NOTES.md also arises at the default effort.** With 8,000 random given
   lines on `grid 60 60` and `goal (1, 1)`, `hint` says that the goal has been reached, and `solve`
   finds no way. Given one useless step, it says "Shortest, with 0 lines".
4. **A goal whose numbers pass 2^62 gets no hint, however easy it is.** On `grid 4 4`, give
   `A = (1/1000003, 1/1000033)`, `B = (4, 1/1000037)`, `C = (1/1000039, 4)`, `AB = line A B` and
   `m = line C (3, 0)`, and ask for `goal cross AB m`. `hint` finds no way, and says that fractions
   were too large. `X = cross AB m` alone passes `check`.
5. **Fractions slow the search sooner than README.md suggests.** On `grid 3 3`, with the sides given
   and the centroid as the goal, corners at (2956/1009, 938/1009), (2422/1009, 419/1009) and
   (1301/1009, 126/1009) take `solve` 13 s. Denominators of 100003 take 22 s. Small fractions took
   7 s to use up the same effort.
6. **A lone CR doesn't end a comment, and there's no warning.** A goal after `# and` and a CR is
   lost, so `check` says "Goal reached" without it. A file of steps with only CRs, which begins with
   a comment, counts as empty.
7. **Descriptions have no limit on digits.** On a chain of 20 orthocenters and circumcenters, each
   made from the last two and a point with small coordinates, `show` takes 29 s and prints 3 MB.
   With 18 it takes 2 s.

## 2027-01-09, a second review, of what the first left out

**No bug found.**

Tried:
- 12,000 random challenges through `show`, against textbook formulas in exact fractions. They used
  every description and role, keywords as names, leading zeros, `-0`, and numbers on both sides of
  2^32, 2^62, 2^64 and 2^128. Every value was right, and so was each refusal's reason and line.
- 1,800 files of steps, full of repeats, through `check` and `shorten`. What was kept was legal,
  matched the table's remarks, and was never longer than deleting unused steps by hand.
- The same files on builds from before descriptions, and from before `solve` took steps. `check`,
  `hint`, `shorten` and plain `solve` gave the same answers, byte for byte.
- 25,000 damaged files: cut short, with lines doubled, or with stray symbols and Unicode spaces.
  None panicked, and each refusal was one line on standard error.
- Following hints to the end on 10,000 challenges with two to four goals, at efforts from 1 to 100.
  Each hint counted down, and none left the student without a way.
- The command line: the ends of `--effort`, empty and non-UTF-8 paths, links, pipes as files, and
  each command piped into the next.
- Time and memory at the default effort, on grids from 1 by 1 to 60 by 60, ruled or not, with up to
  3,600 goals. The most was 9 s, on a busy machine, and 280 MB.

### For the owner to decide
Each was seen, and follows from a rule or a limit that README.md or NOTES.md gives. The first
review's seven still stand, since the code hasn't changed.

1. **`check` can keep a dead end that no step of the student's uses.** Take `grid 4 3`, with
   `goal (1/2, 1/2)` and `goal (7/2, 1/2)`, and these steps, in which `long` and `direct` are one
   line, and so are `d` and `again`:

       a = line (2, 3) (3, 2)
       b = line (1, 3) (4, 2)
       X = cross a b
       long = line (0, 0) X
       direct = line (0, 0) (1, 1)
       c = line (0, 1) (1, 0)
       P = cross direct c
       d = line (4, 0) (3, 1)
       e = line (1, 2) (2, 3)
       f = line (0, 3) (3, 2)
       Y = cross e f
       again = line (4, 0) Y
       g = line (3, 0) (4, 1)
       Q = cross again g

   Nothing names `long`, yet `check` keeps the first four steps, drops `direct`, and says "Goal
   reached with 6 lines". Delete those four, and it says 4 lines. By NOTES.md, either all the first
   steps are kept or all the named ones, and here those tie. Should each repeat be weighed by itself?
2. **Adding an easy goal can lose the whole answer.** On `grid 20 20`, with the ticket's triangle
   and its sides given, `solve` reaches `goal circumcenter of A B C` in 4 lines. Add
   `goal line (0, 0) (0, 1)` or `goal midpoint of A B`, each of which takes one line, and it finds no
   way, and says that the effort ran out. With the added line, `--effort 400` finds 5 lines in 3 s.
   Should more of the effort go to finding some way, before ruling out shorter ones?
3. **One slip after the goal hides all the work before it.** On `grid 4 3`, mark `goal (1/2, 1/2)`
   with `a = line (0, 0) (1, 1)`, `b = line (0, 1) (1, 0)` and `P = cross a b`. Then add
   `c = line (0, 3) (4, 2)` and `Q = cross b c`. `check` prints only that line 5 crosses off the
   paper. Should it also show the legal steps, and say that they had reached the goal?
4. **`hint CHALLENGE STEPS >> STEPS` spoils the file if a step is illegal.** Every other answer from
   `hint` can be appended, but "The step on line 3 breaks the rules" goes to standard output, and
   isn't a comment. Once the step is mended, `check` refuses the file with "expected `=` after The".
