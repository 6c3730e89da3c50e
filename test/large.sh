#!/bin/sh
# Runs the largest grid, a long file and very long fractions through the built program.
set -eu
. "$(dirname "$0")/expect.sh"

# A solution of some 60 lines on the largest grid passes the check.
printf 'grid 60 60\ngoal divide (0, 0) (60, 59) into 61\n' > many
expect 0 'Shortest, with 61 lines' solve many
mv out solution
expect 0 'Goal reached with 61 lines.' check many solution
expect 0 'No shorter one was found' shorten many solution

# So does one that's finished from its first 20 steps.
head -n 21 solution > begun
expect 0 'Shortest, with 61 lines' solve many begun
mv out solution
expect 0 'Goal reached with 61 lines.' check many solution

# An orthocenter that solve can't find alone is within reach once an altitude is drawn.
cat > altitudes <<END
grid 8 8
A = (1/2, 1)
B = (7, 4/3)
C = (7/2, 6)
AB = line A B
BC = line B C
CA = line C A
goal H = orthocenter of A B C
END
printf 'a = line (6, 0) (4, 1)\nb = line (3, 0) (5, 3)\nP = cross a b\nh = line C P\n' > altitude
expect 0 'with 5 lines' solve altitudes altitude
mv out solution
expect 0 'Goal reached with 5 lines.' check altitudes solution

# A search that can't finish stops by itself, and says so.
printf 'grid 60 60 ruled\ngoal divide (0, 0) (60, 59) into 1000\n' > most
expect 1 'No way to the goal was found, but one may exist' hint most
printf 'grid 60 60\ngoal divide (1/1009, 1/1013) (60, 1/1019) into 1000\n' > crowded
expect 1 'The search met more points and lines than it can hold' solve crowded

# Among 8,000 given lines, 500 crossings and a grid point need no search.
awk 'BEGIN {
  print "grid 60 60\nd = line (0, 1) (60, 58)\ngoal (1, 1)"
  for (i = 0; i < 8000; i++)
    printf "l%d = line (%d, 0) (%d, %d)\n", i, i % 61, int(i / 61) % 61, 60 - int(i / 3721)
  for (i = 7500; i < 8000; i++) printf "goal cross d l%d\n", i
}' > crossings
expect 0 'No more lines are needed' hint crossings --effort 1
expect 0 'Shortest, with 0 lines' solve crossings --effort 1
mv out solution
expect 0 'Goal reached with 0 lines.' check crossings solution

# On the largest grid, the 100,000th decimal place decides whether a goal line meets the paper.
zeros=$(printf '%099999d' 0)
nines=$(echo "$zeros" | tr 0 9)
printf 'grid 60 60\ngoal line (59%s9/1%s0, 60) (61, 59)\n' "$nines" "$zeros" > inside
printf 'grid 60 60\ngoal line (60%s1/1%s0, 60) (61, 59)\n' "$zeros" "$zeros" > outside
expect 1 'Goal not reached' check inside /dev/null
expect 2 'misses the paper' solve outside
if [ -s out ] || ! grep -q '^ruler: outside:2: .* misses the paper$' err; then
  echo "solve outside: expected only a refusal of line 2, but got: $(head -c 500 out err)"
  exit 1
fi

# 100,000 steps that lead nowhere are removed.
printf 'grid 60 60\ngoal line (0, 0) (60, 59)\n' > diagonal
awk 'BEGIN {
  for (i = 0; i < 100000; i++)
    printf "l%d = line (%d, 0) (%d, %d)\n", i, i % 61, int(i / 61) % 60, 1 + int(i / 3660)
  print "last = line (0, 0) (60, 59)"
}' > long
expect 0 'Goal reached with 1 line, after removing 100,000 steps' check diagonal long
expect 0 'Shortest, with 1 line' shorten diagonal long
expect 0 'Shortest, with 1 line' solve diagonal long

# Each round takes (x, 1) up to (x/2, 2) and back down to (x/4, 1), by lines to (0, 3) and (0, 0).
# After 200 rounds, x is 1/2^400.
awk 'BEGIN {
  print "P0 = cross x1 y1"
  for (i = 0; i < 200; i++) {
    printf "a%d = line P%d (0, 3)\nQ%d = cross a%d y2\n", i, i, i, i
    printf "b%d = line Q%d (0, 0)\nP%d = cross b%d y1\n", i, i, i + 1, i
  }
}' > deep
# This is 2^400 without its last digit, which is 6.
power=258224987808690858965591917200301187432970579282922351283065
power=${power}935654064762201684119462964535328013783143590317197274749337
printf 'grid 1 3 ruled\ngoal point (1/%s6, 1)\n' "$power" > exact
printf 'grid 1 3 ruled\ngoal point (1/%s7, 1)\n' "$power" > near
expect 0 'Goal reached with 400 lines' check exact deep
expect 1 'Goal not reached' check near deep
expect 0 'but a shorter one may exist' shorten exact deep
expect 0 'The best found has 400 lines' solve exact deep

# The same steps with each one written twice, and then 100,000 more of the last line in time to be
# swapped in, have nothing to save.
awk '{
  print
  $1 = $1 "_"
  print
  if ($1 == "b199_") for (i = 0; i < 100000; i++) printf "c%d = line Q199 (0, 0)\n", i
}' deep > twice
expect 0 'Goal reached with 400 lines, after removing 100,802 steps' check exact twice

# Each description is exact with 2,000-digit fractions, so two ways to one point agree.
sevens=$(printf '%02000d' 0 | tr 0 7)
cat > triangle <<END
grid 60 60
A = (1/${sevens}1, 1/${sevens}3)
B = (60, 1/${sevens}7)
C = (1/${sevens}9, 60)
AB = line A B
G = centroid of A B C
let H = orthocenter of A B C
let O = circumcenter of A B C
goal Euler = 1/3 from O to H
let F = foot of C on AB
let R = reflection of C in AB
goal Back = 2 from R to F
let S = quarter turn of B about A
let T = quarter turn of S about A
let m = perpendicular bisector of T B
goal Middle = cross m AB
END
expect 0 'Goal reached with 0 lines' check triangle /dev/null
expect 0 'known from the start' show triangle

# 100,000 names, each of which uses the one before, are shown and stay out of a solution.
awk 'BEGIN {
  print "grid 2 2\nlet P0 = (1/2, 1/2)"
  for (i = 1; i <= 100000; i++) printf "let P%d = quarter turn of P%d about (1, 1)\n", i, i - 1
  print "goal M = P100000"
}' > turns
expect 0 'goal M: (1/2, 1/2)' show turns
expect 0 'M = cross l1 l2' solve turns
