// Which steps `check` keeps, and which it removes.
import server/scenarios { CommandResult, run_command, write_file }
import ../main { dead_end, past_dead_end, with_tool }

const two_centers = "grid 4 3\ngoal (1/2, 1/2)\ngoal (7/2, 1/2)\n"

test "check removes dead ends and repeats, and mends the steps that used a repeat" with scenarios {
  with_tool(() => {
    steps = """
      top = line (0, 2) B
      up = line (1, 0) (1, 3)
      C = cross up top
      D = cross up AB
      again = line B A
      b = line C (2, 0)
      P = cross b again
      e = line (2, 3) (3, 1)
      Q = cross e AB
      """
    stdout = """
      1  top = line (0, 2) B      y = 2        not needed
      2  up = line (1, 0) (1, 3)  x = 1        not needed
      3  C = cross up top         (1, 2)       nothing new
      4  D = cross up AB          (1, 5/4)     not needed
      5  again = line B A         x - 4y = -4  nothing new
      6  b = line C (2, 0)        2x + y = 4
      7  P = cross b again        (4/3, 4/3)
      8  e = line (2, 3) (3, 1)   2x + y = 7
      9  Q = cross e AB           (8/3, 5/3)

      Goal reached with 2 lines, after removing 5 steps that contributed nothing:

      b = line (1, 2) (2, 0)
      P = cross b AB
      e = line (2, 3) (3, 1)
      Q = cross e AB

      """
    expect run_command("check thirds -", input: steps) == CommandResult { stdout }
  })
}

test "a dead end is removed even if it made a line that the student then drew again"
    with scenarios {
  with_tool(() => {
    steps = """
      u = line (1, 1) (2, 1)
      v = line (0, 0) (3, 2)
      M = cross u v
      dead = line M (2, 0)
      b = line (1, 2) (2, 0)
      P = cross b AB
      e = line (2, 3) (3, 1)
      Q = cross e AB
      """
    stdout = """
      1  u = line (1, 1) (2, 1)  y = 1        not needed
      2  v = line (0, 0) (3, 2)  2x - 3y = 0  not needed
      3  M = cross u v           (3/2, 1)     not needed
      4  dead = line M (2, 0)    2x + y = 4   not needed
      5  b = line (1, 2) (2, 0)  2x + y = 4
      6  P = cross b AB          (4/3, 4/3)
      7  e = line (2, 3) (3, 1)  2x + y = 7
      8  Q = cross e AB          (8/3, 5/3)

      Goal reached with 2 lines, after removing 4 steps that contributed nothing:

      b = line (1, 2) (2, 0)
      P = cross b AB
      e = line (2, 3) (3, 1)
      Q = cross e AB

      """
    expect run_command("check thirds -", input: steps) == CommandResult { stdout }
    expect run_command("shorten thirds -", input: steps).stdout
      .starts_with("# Your construction needs 2 lines. No shorter one was found.\n# Shortest")
  })
}

test "if a goal is made twice, the first way counts, though the second is shorter" with scenarios {
  with_tool(() => {
    write_file("center", "grid 2 2\ngoal point (1/2, 1/2)\n")
    first_way = """
      a = line (0, 0) (2, 1)
      b = line (0, 1) (2, 0)
      P = cross a b
      c = line (1, 0) (2, 1)
      d = line (1, 1) (2, 0)
      Q = cross c d
      e = line P Q
      f = line (0, 0) (1, 1)
      M = cross e f

      """
    report = """
       1  a = line (0, 0) (2, 1)  x - 2y = 0
       2  b = line (0, 1) (2, 0)  x + 2y = 2
       3  P = cross a b           (1, 1/2)
       4  c = line (1, 0) (2, 1)  x - y = 1
       5  d = line (1, 1) (2, 0)  x + y = 2
       6  Q = cross c d           (3/2, 1/2)
       7  e = line P Q            2y = 1
       8  f = line (0, 0) (1, 1)  x - y = 0
       9  M = cross e f           (1/2, 1/2)
      10  g = line (0, 1) (1, 0)  x + y = 1   not needed
      11  N = cross f g           (1/2, 1/2)  nothing new

      Goal reached with 6 lines, after removing 2 steps that contributed nothing:
      """
    steps = "{first_way}g = line (0, 1) (1, 0)\nN = cross f g\n"
    expect run_command("check center -", input: steps)
      == CommandResult { stdout: "{report}\n\n{first_way}" }
  })
}

test "check keeps the first of one repeated line, and the second of another" with scenarios {
  with_tool(() => {
    write_file("task", two_centers)
    rest = """
      d = line (4, 0) (3, 1)
      e = line (1, 2) (2, 3)
      f = line (0, 3) (3, 2)
      Y = cross e f
      again = line (4, 0) Y
      g = line (3, 0) (4, 1)
      Q = cross again g

      """
    stdout = """
       1  a = line (2, 3) (3, 2)       x + y = 5    not needed
       2  b = line (1, 3) (4, 2)       x + 3y = 10  not needed
       3  X = cross a b                (5/2, 5/2)   not needed
       4  long = line (0, 0) X         x - y = 0    not needed
       5  direct = line (0, 0) (1, 1)  x - y = 0
       6  c = line (0, 1) (1, 0)       x + y = 1
       7  P = cross direct c           (1/2, 1/2)
       8  d = line (4, 0) (3, 1)       x + y = 4
       9  e = line (1, 2) (2, 3)       x - y = -1   not needed
      10  f = line (0, 3) (3, 2)       x + 3y = 9   not needed
      11  Y = cross e f                (3/2, 5/2)   not needed
      12  again = line (4, 0) Y        x + y = 4    nothing new
      13  g = line (3, 0) (4, 1)       x - y = 3
      14  Q = cross again g            (7/2, 1/2)

      Goal reached with 4 lines, after removing 8 steps that contributed nothing:

      direct = line (0, 0) (1, 1)
      c = line (0, 1) (1, 0)
      P = cross direct c
      d = line (4, 0) (3, 1)
      g = line (3, 0) (4, 1)
      Q = cross d g

      """
    expect run_command("check task -", input: past_dead_end + rest) == CommandResult { stdout }
    expect run_command("shorten task -", input: past_dead_end + rest).stdout
      .starts_with("# Your construction needs 4 lines.")
  })
}

test "a repeat is kept though no step names it, unless it comes too late" with scenarios {
  with_tool(() => {
    write_file("task", two_centers)
    steps = dead_end + """
      direct = line (0, 0) (1, 1)
      c = line (0, 1) (1, 0)
      P = cross long c
      e = line (1, 2) (2, 3)
      f = line (0, 3) (3, 2)
      Y = cross e f
      far = line (4, 0) Y
      g = line (3, 0) (4, 1)
      Q = cross far g
      late = line (4, 0) (3, 1)

      """
    stdout = """
       1  a = line (2, 3) (3, 2)       x + y = 5    not needed
       2  b = line (1, 3) (4, 2)       x + 3y = 10  not needed
       3  X = cross a b                (5/2, 5/2)   not needed
       4  long = line (0, 0) X         x - y = 0    not needed
       5  direct = line (0, 0) (1, 1)  x - y = 0
       6  c = line (0, 1) (1, 0)       x + y = 1
       7  P = cross long c             (1/2, 1/2)
       8  e = line (1, 2) (2, 3)       x - y = -1
       9  f = line (0, 3) (3, 2)       x + 3y = 9
      10  Y = cross e f                (3/2, 5/2)
      11  far = line (4, 0) Y          x + y = 4
      12  g = line (3, 0) (4, 1)       x - y = 3
      13  Q = cross far g              (7/2, 1/2)
      14  late = line (4, 0) (3, 1)    x + y = 4    nothing new

      Goal reached with 6 lines, after removing 5 steps that contributed nothing:

      direct = line (0, 0) (1, 1)
      c = line (0, 1) (1, 0)
      P = cross direct c
      e = line (1, 2) (2, 3)
      f = line (0, 3) (3, 2)
      Y = cross e f
      far = line (4, 0) Y
      g = line (3, 0) (4, 1)
      Q = cross far g

      """
    expect run_command("check task -", input: steps) == CommandResult { stdout }
  })
}

test "of two steps that are just alike, the first gives the name, even if it comes too early"
    with scenarios {
  with_tool(() => {
    write_file("task", "grid 4 3\ngoal line (1/2, 1/2) (4, 1)\n")
    steps = dead_end + """
      c = line (0, 1) (1, 0)
      P = cross long c
      direct = line (0, 0) (1, 1)
      Q = cross direct c
      m = line Q (4, 1)

      """
    stdout = """
      1  a = line (2, 3) (3, 2)       x + y = 5    not needed
      2  b = line (1, 3) (4, 2)       x + 3y = 10  not needed
      3  X = cross a b                (5/2, 5/2)   not needed
      4  long = line (0, 0) X         x - y = 0    not needed
      5  c = line (0, 1) (1, 0)       x + y = 1
      6  P = cross long c             (1/2, 1/2)
      7  direct = line (0, 0) (1, 1)  x - y = 0
      8  Q = cross direct c           (1/2, 1/2)   nothing new
      9  m = line Q (4, 1)            x - 7y = -3

      Goal reached with 3 lines, after removing 5 steps that contributed nothing:

      c = line (0, 1) (1, 0)
      direct = line (0, 0) (1, 1)
      P = cross direct c
      m = line P (4, 1)

      """
    expect run_command("check task -", input: steps) == CommandResult { stdout }
  })
}
