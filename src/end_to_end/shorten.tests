// What `shorten` finds, and whose names it uses.
import server/scenarios { CommandResult, run_command, write_file }
import ../main { named_thirds, three, with_tool }

test "shorten certifies a shortest answer in the student's own names" with scenarios {
  with_tool(() => {
    stdout = """
      # Your construction needs 2 lines. No shorter one was found.
      # Shortest, with 2 lines: every shorter construction has been ruled out.
      b = line (1, 2) (2, 0)
      P = cross b AB
      e = line (2, 3) (3, 1)
      R = cross e AB

      """
    expect run_command("shorten thirds answer") == CommandResult { stdout }
  })
}

test "shorten trims the steps first, and calls a given line by its given name" with scenarios {
  with_tool(() => {
    steps = """
      x = line (0, 0) (4, 3)
      b = line (1, 2) (2, 0)
      BA = line B A
      P = cross b BA
      e = line (2, 3) (3, 1)
      Q = cross e AB

      """
    stdout = """
      # Your construction needs 2 lines. No shorter one was found.
      # Shortest, with 2 lines: every shorter construction has been ruled out.
      b = line (1, 2) (2, 0)
      P = cross b AB
      e = line (2, 3) (3, 1)
      Q = cross e AB

      """
    expect run_command("shorten thirds -", input: steps) == CommandResult { stdout }
  })
}

test "shorten beats a detour that trimming can't remove" with scenarios {
  with_tool(() => {
    stdout = """
      # Your construction needs 4 lines. A shorter one was found.
      # Shortest, with 2 lines: every shorter construction has been ruled out.
      l1 = line (0, 0) (1, 1)
      P1 = cross AB l1
      l2 = line (1, 0) (2, 1)
      P2 = cross AB l2

      """
    expect run_command("shorten thirds detour") == CommandResult { stdout }
  })
}

test "shorten says how far it got with the effort that it was given" with scenarios {
  with_tool(() => {
    write_file("three", three)
    steps = run_command("solve three --effort 1").stdout
    verdict = """
      # Your construction needs 13 lines. No shorter one was found.
      # The best found has 13 lines, but a shorter one may exist.
      # It takes at least 8 lines. The search used up its effort, which --effort raises.
      """
    expect run_command("shorten three - --effort 1", input: steps).stdout.starts_with(verdict)
  })
}

test "shorten needs an answer that reaches the goal" with scenarios {
  with_tool(() => {
    stdout = "Goal not reached. Still missing:\n  the point (8/3, 5/3)\n"
    expect run_command("shorten thirds -", input: "a = line (0, 0) (1, 1)\nP = cross a AB")
      == CommandResult { exit_code: 1, stdout }
  })
}

test "shorten calls the goals by their names only in steps that it found" with scenarios {
  with_tool(() => {
    write_file("task", named_thirds)
    expect run_command("shorten task answer") == run_command("shorten thirds answer")

    // The detour has an M of its own, which goes with its steps.
    expect run_command("shorten task detour").stdout
      .ends_with("\nM = cross AB l1\nl2 = line (1, 0) (2, 1)\nN = cross AB l2\n")
  })
}
