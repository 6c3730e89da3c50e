// What `hint` gives away, and what it says of the rest.
import server/scenarios { CommandResult, run_command, write_file }
import ../main { hard, named_thirds, three, with_tool }

test "hints give one line at a time, and build on the student's steps" with scenarios {
  with_tool(() => {
    expect run_command("hint thirds").stdout
      == "# You can finish with 2 more lines, and no fewer. Next:\nl1 = line (0, 0) (1, 1)\n"

    var steps = "l1 = line (1, 2) (2, 0)\n"
    for stdout in [
      "# You can finish with 1 more line, and no fewer. Next:\nP1 = cross AB l1\nl2 = line (1, 0) (2, 1)\n",
      "# No more lines are needed. Next:\nP2 = cross AB l2\n",
      "# The goal has been reached.\n",
    ] {
      expect run_command("hint thirds -", input: steps) == CommandResult { stdout }
      steps.add(stdout)
    }
  })
}

test "a hint marks a crossing on the student's line before it draws the next" with scenarios {
  with_tool(() => {
    stdout = """
      # You can finish with 1 more line, and no fewer. Next:
      P1 = cross AB b
      l1 = line (1, 0) (2, 1)

      """
    expect run_command("hint thirds -", input: "b = line (1, 2) (2, 0)\n")
      == CommandResult { stdout }
  })
}

test "following the hints leads to the goal, even if the search can't finish" with scenarios {
  with_tool(() => {
    write_file("three", three)
    var steps = ""
    for _ in 0..15 {
      steps.add(run_command("hint three - --effort 1", input: steps).stdout)
    }

    expect steps.starts_with("# You can finish with 13 more lines, or perhaps fewer. Next:\n")
    expect run_command("check three -", input: steps).exit_code == 0
  })
}

test "a hint that isn't found says what was ruled out" with scenarios {
  with_tool(() => {
    write_file("hard", hard)
    stdout = """
      # No way to the goal was found, but one may exist.
      # It takes at least 5 more lines. The search used up its effort, which --effort raises.

      """
    expect run_command("hint hard - --effort 1", input: "l = line (0, 0) (1, 0)")
      == CommandResult { exit_code: 1, stdout }

    steps = "l = line (0, 0) (1, 0)\nm = line (0, 0) (0, 1)"
    expect run_command("hint hard - --effort 1", input: steps).stdout.contains("least 4 more lines")
  })
}

test "a hint calls a goal by its name, unless the student has taken it" with scenarios {
  with_tool(() => {
    write_file("task", named_thirds)
    stdout = "# No more lines are needed. Next:\nP1 = cross AB M\nN = cross AB e\n"
    expect run_command("hint task -", input: "M = line (1, 2) (2, 0)\ne = line (2, 3) (3, 1)\n")
      == CommandResult { stdout }
  })
}
