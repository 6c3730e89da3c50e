// `solve` with a student's steps: first the steps that it prints, and then its verdicts.
import server/scenarios { CommandResult, run_command, write_file }
import ../main {
  detour, hard, long_fractions, named_thirds, no_lines, past_dead_end, refused, three, triangle,
  with_tool,
}

const foot: Text = triangle + "goal F = foot of C on AB\n"

const detour_verdict = """
  # This way has 4 lines, but starting over gives a shorter one.
  # It takes at least 2 lines. Run shorten on the steps below to see the shorter one.

  """

// Returns the detour's steps without the comment above them.
fn detour_steps() -> Text { detour.cut('\n').1 else panic("it has several lines") }

test "solve goes on from the steps that it's given" with scenarios {
  with_tool(() => {
    stdout = """
      # Shortest, with 2 lines: every shorter construction has been ruled out.
      b = line (1, 2) (2, 0)
      P = cross b AB
      l1 = line (1, 0) (2, 1)
      P1 = cross AB l1

      """
    expect run_command("solve thirds -", input: "b = line (1, 2) (2, 0)\nP = cross b AB\n")
      == CommandResult { stdout }
  })
}

test "solve writes the given steps as check does, and counts their lines" with scenarios {
  with_tool(() => {
    write_file("task", foot)
    write_file("begun", "# Start with the left edge.\nu = line (0, 0) (0, 3)\n")
    stdout = """
      # Shortest, with 3 lines: every shorter construction has been ruled out.
      u = line A (0, 3)
      l1 = line B (1, 2)
      P1 = cross u l1
      l2 = line (2, 0) P1
      F = cross AB l2

      """
    expect run_command("solve task begun --effort 10") == CommandResult { stdout }
  })
}

test "solve leaves out steps that led nowhere, but doesn't reuse their names" with scenarios {
  with_tool(() => {
    write_file("task", named_thirds)
    steps = "M = line (0, 3) (4, 3)\nl1 = line (0, 0) (4, 0)\nb = line (1, 2) (2, 0)\n"
    stdout = """
      # Shortest, with 2 lines: every shorter construction has been ruled out.
      b = line (1, 2) (2, 0)
      P1 = cross AB b
      l2 = line (1, 0) (2, 1)
      N = cross AB l2

      """
    expect run_command("solve task -", input: steps) == CommandResult { stdout }
  })
}

test "solve adds nothing to steps that reach the goal" with scenarios {
  with_tool(() => {
    steps = """
      b = line (1, 2) (2, 0)
      x = line (0, 0) (4, 3)
      X = cross x AB
      P = cross b AB
      e = line (2, 3) (3, 1)
      Q = cross e AB
      """
    stdout = """
      # Shortest, with 2 lines: every shorter construction has been ruled out.
      b = line (1, 2) (2, 0)
      P = cross b AB
      e = line (2, 3) (3, 1)
      Q = cross e AB

      """
    expect run_command("solve thirds -", input: steps) == CommandResult { stdout }
  })
}

test "solve doesn't bring back a dead end that the student had left" with scenarios {
  with_tool(() => {
    write_file("task", "grid 4 3\ngoal (1/2, 1/2)\ngoal (3/2, 3/2)\n")
    stdout = """
      # Shortest, with 3 lines: every shorter construction has been ruled out.
      direct = line (0, 0) (1, 1)
      c = line (0, 1) (1, 0)
      P = cross direct c
      l1 = line (3, 0) (2, 1)
      P1 = cross direct l1

      """
    expect run_command("solve task -", input: past_dead_end) == CommandResult { stdout }
  })
}

test "a file with no step in it changes nothing that solve says" with scenarios {
  with_tool(() => {
    write_file("task", foot)
    stdout = """
      # Shortest, with 3 lines: every shorter construction has been ruled out.
      l1 = line A (0, 1)
      l2 = line B (1, 2)
      P1 = cross l1 l2
      l3 = line (2, 0) P1
      F = cross AB l3

      """
    expect run_command("solve task -", input: "# Nothing yet.\n") == CommandResult { stdout }

    write_file("three", three)
    expect run_command("solve three - --effort 1", input: "")
      == run_command("solve three --effort 1")
  })
}

test "solve doesn't call a detour shortest, though nothing finishes it sooner" with scenarios {
  with_tool(() => {
    expect run_command("solve thirds detour")
      == CommandResult { stdout: detour_verdict + detour_steps() }
  })
}

test "after a detour, solve says that there's a shorter way, and how to see it" with scenarios {
  with_tool(() => {
    steps = detour_steps().trim_suffix("Q = cross d AB\n")
    stdout = detour_verdict + steps + "P1 = cross AB d\n"
    expect run_command("solve thirds -", input: steps) == CommandResult { stdout }
    expect run_command("shorten thirds -", input: stdout).stdout
      .starts_with("# Your construction needs 4 lines. A shorter one was found.\n")
  })
}

test "solve knows of a way with no line on a figure of any size, and shorten shows it"
    with scenarios {
  with_tool(() => {
    // A is too large for the search, and l and m cross at the goal.
    task = """
      grid 2 1
      A = (1/100000000000000000000000, 0)
      l = line (0, 0) (2, 1)
      m = line (0, 1) (2, 0)
      goal X = (1, 1/2)
      """
    write_file("task", task)
    steps = "x = line (1, 0) (1, 1)\nX = cross l x\n"
    stdout = """
      # This way has 1 line, but starting over gives a shorter one.
      # Run shorten on the steps below to see the shorter one.
      {steps}
      """
    expect run_command("solve task -", input: steps) == CommandResult { stdout }
    expect run_command("shorten task -", input: stdout).stdout
      .ends_with(no_lines + "X = cross l m\n")
  })
}

test "a student's one line is called shortest, however long the fractions" with scenarios {
  with_tool(() => {
    write_file(
      "task",
      long_fractions + "m = line C (3, 0)\nlet n = line C (2, 0)\ngoal X = cross AB n\n",
    )
    line = "n = line C (2, 0)\n"
    verdict = "# Shortest, with 1 line: every shorter construction has been ruled out.\n"
    expect run_command("solve task -", input: line + each("", "X = cross AB n"))
      == CommandResult { stdout: "{verdict}{line}X = cross AB n\n" }
  })
}

test "a student's one line is called shortest at the least effort" with scenarios {
  with_tool(() => {
    write_file("task", long_fractions + "let n = line C (2, 0)\ngoal X = cross AB n\n")
    stdout = """
      # Shortest, with 1 line: every shorter construction has been ruled out.
      k = line C (2, 0)
      X = cross AB k

      """
    expect run_command("solve task - --effort 1", input: "k = line C (2, 0)\n")
      == CommandResult { stdout }
  })
}

test "solve finds no way on from steps, and doesn't count their lines as needed" with scenarios {
  with_tool(() => {
    write_file("square", "grid 1 1\ngoal point (1/3, 1/3)\n")
    expect run_command("solve square -", input: "d = line (0, 0) (1, 1)\n")
      == CommandResult { exit_code: 1, stdout: "# The goal can't be reached on this paper.\n" }

    write_file("hard", hard)
    stdout = """
      # No way to the goal was found, but one may exist.
      # It takes at least 4 lines. The search used up its effort, which --effort raises.

      """
    steps = "l = line (0, 0) (1, 0)\nm = line (0, 0) (0, 1)"
    expect run_command("solve hard - --effort 1", input: steps)
      == CommandResult { exit_code: 1, stdout }
  })
}

test "solve answers an illegal step, or a file it can't understand, as hint does" with scenarios {
  with_tool(() => {
    write_file("task", foot)
    stdout = "The step on line 1 breaks the rules: (28/17, 7/17) isn't a grid point, a given point or one that has been marked.\n"
    expect run_command("solve task -", input: "h = line C (28/17, 7/17)\n")
      == CommandResult { exit_code: 1, stdout }
    expect run_command("solve task -", input: "l = line C F")
      == refused("-:1: nothing is called F yet")
    expect run_command("solve task x") == refused("x: no such file or folder")
  })
}
