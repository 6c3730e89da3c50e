// Which challenges are accepted, and what their names mean, whatever the command.
import server/scenarios { CommandResult, run_command, write_file }
import ../main { corners, refused, triangle, with_tool }

test "every command refuses a goal line that can't be drawn on the paper" with scenarios {
  command = each(
    "check task -",
    "hint task",
    "hint task -",
    "shorten task -",
    "solve task",
    "solve task -",
    "show task",
  )
  (task, message) = each(
    (
      "{corners}BC = line B C\ngoal parallel to BC through A\n",
      "task:6: the line 2x + 3y = 0 only touches a corner of the paper",
    ),
    ("grid 3 3\ngoal line (10, 0) (0, 10)\n", "task:2: the line x + y = 10 misses the paper"),
    (
      "grid 4 3\nd = line (0, 0) (4, 3)\ngoal point (2, 3/2)\ngoal perpendicular to d through (4, 3)\n",
      "task:4: the line 4x + 3y = 25 only touches a corner of the paper",
    ),
    (
      "grid 1 1\ngoal line (0, 1000000000000000000000001/1000000000000000000000000) (1, 2)\n",
      "task:2: the line 999999999999999999999999x - 1000000000000000000000000y = -1000000000000000000000001 misses the paper",
    ),
  )
  with_tool(() => {
    write_file("task", task)
    expect run_command(command, input: "l = line (0, 0) (1, 1)\n") == refused(message)
  })
}

test "a goal line that cuts off a corner is accepted, however small the piece" with scenarios {
  with_tool(() => {
    huge = "1{"0".repeat(24)}"
    write_file("sliver", "grid 1 1\ngoal line (0, 1/{huge}) (1/{huge}, 0)\n")
    stdout = "Goal not reached. Still missing:\n  the line {huge}x + {huge}y = 1\n"
    expect run_command("check sliver -", input: "") == CommandResult { exit_code: 1, stdout }
  })
}

test "a goal line along an edge, or from a corner inward, can be drawn" with scenarios {
  with_tool(() => {
    write_file("edge", "grid 4 3\ngoal line (-2, 3) (9, 3)\ngoal line (-1, -1) (0, 0)\n")
    stdout = """
      1  t = line (0, 3) (4, 3)  y = 3
      2  d = line (0, 0) (1, 1)  x - y = 0

      Goal reached with 2 lines.

      """
    expect run_command("check edge -", input: "t = line (0, 3) (4, 3)\nd = line (0, 0) (1, 1)\n")
      == CommandResult { stdout }
  })
}

test "every command refuses the center of three points on one line" with scenarios {
  command = each("check task -", "hint task", "shorten task -", "solve task", "show task")
  with_tool(() => {
    write_file(
      "task",
      "grid 4 3\nlet Far = (8, 6)\nlet G = centroid of (0, 0) (4/3, 1) Far\ngoal point (1/2, 1/2)\n",
    )
    expect run_command(command, input: "") == refused("task:3: the three points are on one line")
  })
}

test "a given line can't pass through a point that let only names" with scenarios {
  with_tool(() => {
    write_file(
      "task",
      "grid 4 3\nA = (0, 0)\nB = (4, 1)\nlet M = midpoint of A B\nm = line (1, 3) M\ngoal M\n",
    )
    expect run_command("show task")
      == refused("task:5: (2, 1/2) is neither a grid point nor a given point")
  })
}

test "a word that's no description isn't reported as a missing name" with scenarios {
  (goal, word) = each(
    ("goal incenter of A B C", "incenter"),
    ("goal circumcentre of A B C", "circumcentre"),
    ("goal T = divide A B into 3", "divide"),
  )
  with_tool(() => {
    write_file("task", "{corners}{goal}\n")
    words = "line, parallel, perpendicular, midpoint, cross, foot, reflection, quarter, centroid, orthocenter, circumcenter"
    expect run_command("show task") == refused(
      "task:5: {word} isn't a description, which begins with a point, a number or one of these words: {words}"
    )
  })
}

test "a challenge may use the words of descriptions as names" with scenarios {
  with_tool(() => {
    task = """
      grid 2 1
      let = (1/2, 0)
      cross = (2, 1/2)
      midpoint = cross
      foot = line let midpoint
      goal point 1/3 from let to cross
      """
    write_file("task", task)
    stdout = """
      1  x = line (1, 0) (1, 1)  x = 1
      2  of = cross foot x       (1, 1/6)

      Goal reached with 1 line.

      """
    expect run_command("check task -", input: "x = line (1, 0) (1, 1)\nof = cross foot x\n")
      == CommandResult { stdout }
  })
}

test "a student can't use what let or goal names" with scenarios {
  command = each("check task -", "hint task -", "shorten task -")
  with_tool(() => {
    write_file("task", triangle + "let h = perpendicular to AB through C\ngoal F = cross h AB\n")
    expect run_command(command, input: "F = cross h AB\n")
      == refused("-:1: nothing is called h yet")
    expect run_command(command, input: "h = line C F\n") == refused("-:1: nothing is called F yet")

    write_file("task", triangle + "let F = foot of C on AB\ngoal h = line C F\n")
    stdout = "The step on line 1 breaks the rules: (28/17, 7/17) isn't a grid point, a given point or one that has been marked.\n"
    expect run_command(command, input: "h = line C (28/17, 7/17)\n")
      == CommandResult { exit_code: 1, stdout }
  })
}

test "a missing goal is listed once, by its first name, whatever the student calls a step"
    with scenarios {
  with_tool(() => {
    goals = """
      goal point (28/17, 7/17)
      goal h = perpendicular to AB through C
      goal F = cross h AB
      goal G = foot of C on AB
      goal midpoint of A B
      """
    write_file("task", triangle + goals)
    stdout = """
      1  h = line C (2, 0)  3x + y = 6
      2  F = cross h AB     (24/13, 6/13)

      Goal not reached. Still missing:
        the point F: (28/17, 7/17)
        the line h: 4x + y = 7
        the point (2, 1/2)

      """
    expect run_command("check task -", input: "h = line C (2, 0)\nF = cross h AB\n")
      == CommandResult { exit_code: 1, stdout }
  })
}
