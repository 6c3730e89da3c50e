// `solve` from a blank sheet.
import server/scenarios { CommandResult, run_command, write_file }
import ../main { hard, long_fractions, no_lines, triangle, with_tool }

test "solve prints a shortest construction, which check accepts" with scenarios {
  with_tool(() => {
    stdout = """
      # Shortest, with 2 lines: every shorter construction has been ruled out.
      l1 = line (0, 0) (1, 1)
      P1 = cross AB l1
      l2 = line (1, 0) (2, 1)
      P2 = cross AB l2

      """
    expect run_command("solve thirds") == CommandResult { stdout }
    expect run_command("check thirds -", input: stdout).stdout.ends_with("with 2 lines.\n")
  })
}

test "solve tells an impossible goal from one that it gave up on" with scenarios {
  with_tool(() => {
    write_file("square", "grid 1 1\ngoal point (1/2, 0)")
    expect run_command("solve square")
      == CommandResult { exit_code: 1, stdout: "# The goal can't be reached on this paper.\n" }

    write_file("hard", hard)
    stdout = """
      # No way to the goal was found, but one may exist.
      # It takes at least 5 lines. The search used up its effort, which --effort raises.

      """
    expect run_command("solve hard --effort 1") == CommandResult { exit_code: 1, stdout }
  })
}

test "solve doesn't say shortest if it couldn't search through a given point" with scenarios {
  with_tool(() => {
    write_file("huge", "grid 1 1\nl1 = (1/100000000000000000000000, 0)\ngoal line (0, 0) (1, 1)")
    stdout = """
      # The best found has 1 line, but a shorter one may exist.
      # Some fractions were too large for the search.
      l2 = line (0, 0) (1, 1)

      """
    expect run_command("solve huge") == CommandResult { stdout }
  })
}

test "no line is drawn for nothing beside a given line that's too large to search" with scenarios {
  with_tool(() => {
    // AB passes through the center.
    figure = """
      grid 1 1
      A = (0, 1/100000000000000000000)
      B = (1, 99999999999999999999/100000000000000000000)
      AB = line A B
      """
    write_file("huge", "{figure}\ngoal point (1/2, 1/2)")
    stdout = """
      # The best found has 1 line, but a shorter one may exist.
      # Some fractions were too large for the search.
      l1 = line (1, 0) (0, 1)
      P1 = cross AB l1

      """
    expect run_command("solve huge") == CommandResult { stdout }
    expect run_command("hint huge -", input: "l = line (0, 1) (1, 0)")
      == CommandResult { stdout: "# No more lines are needed. Next:\nP1 = cross AB l\n" }
  })
}

test "given lines that cross at the goal need no search, however long the fractions"
    with scenarios {
  with_tool(() => {
    figure = long_fractions + "m = line C (3, 0)\n"
    write_file("task", figure + "goal cross AB m\n")
    expect run_command("hint task")
      == CommandResult { stdout: "# No more lines are needed. Next:\nP1 = cross AB m\n" }

    write_file("task", figure + "goal (1, 1)\ngoal X = cross AB m\ngoal line A B\n")
    stdout = no_lines + "X = cross AB m\n"
    expect run_command("solve task --effort 1") == CommandResult { stdout }
    expect run_command("solve task -", input: "l = line A C") == CommandResult { stdout }
  })
}

test "a goal that's known from the start needs no search, however large the figure" with scenarios {
  with_tool(() => {
    lines = List.filled_by(2000, at => "l{at} = line ({at % 50}, 0) ({at / 50}, 60)\n")
    write_file("task", "grid 60 60\n{lines.join("")}goal (1, 1)\n")
    expect run_command("solve task --effort 1") == CommandResult { stdout: no_lines }
  })
}

test "solve calls a goal by its name, and pays no heed to a let's" with scenarios {
  with_tool(() => {
    write_file("task", triangle + "let l1 = perpendicular to AB through C\ngoal P1 = cross l1 AB\n")
    stdout = """
      # Shortest, with 3 lines: every shorter construction has been ruled out.
      l1 = line A (0, 1)
      l2 = line B (1, 2)
      P2 = cross l1 l2
      l3 = line (2, 0) P2
      P1 = cross AB l3

      """
    expect run_command("solve task") == CommandResult { stdout }
  })
}

test "automatic names skip a goal's second name, and that of a goal that needs no step"
    with scenarios {
  with_tool(() => {
    write_file("task", "grid 1 1\ngoal l1 = (0, 0)\ngoal M = (1/2, 1/2)\ngoal l3 = M\n")
    stdout = """
      # Shortest, with 2 lines: every shorter construction has been ruled out.
      l2 = line (1, 0) (0, 1)
      l4 = line (0, 0) (1, 1)
      M = cross l2 l4

      """
    expect run_command("solve task") == CommandResult { stdout }
  })
}
