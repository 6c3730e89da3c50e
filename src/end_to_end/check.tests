// How `check` judges the steps, and lays out its table.
import server/scenarios { CommandResult, run_command, write_file }
import ../main { answer, thirds, with_tool }

const readme: Str = embed "../../README.md"

test "the README's example runs as shown" with scenarios {
  with_tool(() => {
    report = run_command("check thirds answer")
    expect report.exit_code == 0
    for block in [thirds, answer, report.stdout[..]] {
      expect readme.replace("\n    ", "\n").contains("\n\n{block}\n")
    }
  })
}

test "check replays the steps and accepts an exact answer" with scenarios {
  with_tool(() => {
    steps = "b = line (1, 2) (2, 0)\nP = cross b AB\n\ne = line (2, 3) (3, 1)\nQ = cross e AB"
    stdout = """
      1  b = line (1, 2) (2, 0)  2x + y = 4
      2  P = cross b AB          (4/3, 4/3)
      4  e = line (2, 3) (3, 1)  2x + y = 7
      5  Q = cross e AB          (8/3, 5/3)

      Goal reached with 2 lines.

      """
    expect run_command("check thirds -", input: steps) == CommandResult { stdout }
  })
}

test "check refuses a near miss, and a crossing that isn't marked" with scenarios {
  with_tool(() => {
    steps = "b = line (1, 0) (2, 3)\nP = cross b AB\ne = line (2, 3) (3, 1)"
    stdout = """
      1  b = line (1, 0) (2, 3)  3x - y = 3
      2  P = cross b AB          (16/11, 15/11)
      3  e = line (2, 3) (3, 1)  2x + y = 7

      Goal not reached. Still missing:
        the point (4/3, 4/3)
        the point (8/3, 5/3)

      """
    expect run_command("check thirds -", input: steps) == CommandResult { exit_code: 1, stdout }
  })
}

test "a third isn't 333/1000, and a crossing on a printed line has to be marked" with scenarios {
  with_tool(() => {
    write_file("task", "grid 3 2 ruled\ngoal N = (1, 333/1000)\ngoal (2, 2/3)\n")
    stdout = """
      1  d = line (0, 0) (3, 1)  x - 3y = 0
      2  P = cross d x1          (1, 1/3)

      Goal not reached. Still missing:
        the point N: (1, 333/1000)
        the point (2, 2/3)

      """
    expect run_command("check task -", input: "d = line (0, 0) (3, 1)\nP = cross d x1\n")
      == CommandResult { exit_code: 1, stdout }
  })
}

test "a line that only nearly passes through the goal's points is refused" with scenarios {
  with_tool(() => {
    write_file(
      "tilted",
      "grid 1 1\ngoal line (0, 0) (1, 100000000000000000001/100000000000000000000)",
    )
    stdout = """
      1  l = line (0, 0) (1, 1)  x - y = 0

      Goal not reached. Still missing:
        the line 100000000000000000001x - 100000000000000000000y = 0

      """
    expect run_command("check tilted -", input: "l = line (0, 0) (1, 1)")
      == CommandResult { exit_code: 1, stdout }
  })
}

test "an exact hit counts, however long the fractions that it's written in" with scenarios {
  with_tool(() => {
    zeros = "0".repeat(each(0, 18, 19, 40))
    write_file("scaled", "grid 2 1\ngoal point (2{zeros}/3{zeros}, 7{zeros}/21{zeros})")
    steps = "l = line (0, -0) (6{zeros}/3{zeros}, 1)\nm = line (0, 1) (1, 0)\nP = cross l m"
    expect run_command("check scaled -", input: steps).exit_code == 0
  })
}

table Foul  | steps: Str                               | reason: Str {
  guess     | "l = line (1/3, 4/3) A"                  | "(1/3, 4/3) isn't a grid point, a given point or one that has been marked"
  one_point | "l = line A (0, 1)"                      | "a line needs two different points"
  one_line  | "l = line B A\nX = cross l AB"           | "the two lines are the same line, so they mark no point"
  parallel  | "l = line (0, 0) (4, 1)\nX = cross l AB" | "the two lines are parallel, so they never cross"
  off_paper | "l = line (0, 0) (1, 0)\nX = cross l AB" | "the lines cross at (-4, 0), which is off the paper"
}

test "an illegal step fails an answer that had reached the goal" with scenarios {
  foul = each(Foul.all)
  with_tool(() => {
    steps = concat([answer, foul.steps])
    stdout = "The step on line {steps.split('\n').count()} breaks the rules: {foul.reason}.\n"
    expect run_command("check thirds -", input: steps) == CommandResult { exit_code: 1, stdout }
  })
}

test "the student's own parallel lines can't be crossed, even after the goal" with scenarios {
  with_tool(() => {
    write_file("task", "grid 4 3\ngoal (1/2, 1/2)\n")
    steps = """
      a = line (0, 0) (1, 1)
      b = line (0, 1) (1, 0)
      P = cross a b
      c = line (1, 0) (2, 1)
      Q = cross a c

      """
    stdout =
      "The step on line 5 breaks the rules: the two lines are parallel, so they never cross.\n"
    expect run_command("check task -", input: steps) == CommandResult { exit_code: 1, stdout }
  })
}

test "a very long step doesn't push the other rows aside" with scenarios {
  with_tool(() => {
    zeros = "0".repeat(1000)
    write_file("diagonal", "grid 1 1\ngoal line (0, 0) (1, 1)")
    steps = "l = line (0, 0) (1{zeros}/1{zeros}, 1)\nm = line (0, 1) (1, 0)\nP = cross l m"
    rows = """
      1  l = line (0, 0) (1{zeros}/1{zeros}, 1)  x - y = 0
      2  m = line (0, 1) (1, 0)  x + y = 1   not needed
      3  P = cross l m           (1/2, 1/2)  not needed

      """
    expect run_command("check diagonal -", input: steps).stdout.starts_with(rows)
  })
}

test "a control character in a step doesn't reach the terminal" with scenarios {
  with_tool(() => {
    expect run_command("check thirds -", input: "l = line\tA\u{c}(1, 0)").stdout
      .starts_with("1  l = line A\u{FFFD}(1, 0)  x + y = 1\n")
  })
}
