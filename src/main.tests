// These tests run the real main on a simulated machine.
import tasks
import server/scenarios { CommandResult, run_command, start_command, write_file }

const thirds: Str = embed "../examples/thirds.challenge"
const answer: Str = embed "../examples/thirds.steps"
const detour: Str = embed "../examples/thirds-detour.steps"

const named_thirds: Text =
  thirds.replace("goal divide A B into 3", "goal M = 1/3 from A to B\ngoal N = midpoint of M B")

const corners = "grid 4 3\nA = (0, 0)\nB = (4, 1)\nC = (1, 3)\n"
const triangle: Text = corners + "AB = line A B\n"
const foot: Text = triangle + "goal F = foot of C on AB\n"
const two_centers = "grid 4 3\ngoal (1/2, 1/2)\ngoal (7/2, 1/2)\n"

// No way to this goal is found at the least effort.
const hard = "grid 6 6\ngoal point (100/97, 200/101)"

// These goals are easy one by one, and too hard together.
const three = "grid 2 2\ngoal point (1/7, 3/7)\ngoal point (10/11, 3/11)\ngoal point (20/13, 9/13)"

// Where a line through C crosses AB, the numbers are too large for the search.
const long_fractions = """
  grid 4 4
  A = (1/1000003, 1/1000033)
  B = (4, 1/1000037)
  C = (1/1000039, 4)
  AB = line A B

  """

// It takes four steps to draw `long`, which passes through (0, 0) and (1, 1).
const dead_end = """
  a = line (2, 3) (3, 2)
  b = line (1, 3) (4, 2)
  X = cross a b
  long = line (0, 0) X

  """

// `direct` is the same line as `long`, and needs no other step.
const past_dead_end: Text =
  dead_end + "direct = line (0, 0) (1, 1)\nc = line (0, 1) (1, 0)\nP = cross direct c\n"

const detour_verdict = """
  # This way has 4 lines, but starting over gives a shorter one.
  # It takes at least 2 lines. Run shorten on the steps below to see the shorter one.

  """

const no_lines = "# Shortest, with 0 lines: every shorter construction has been ruled out.\n"

// Returns the detour's steps without the comment above them.
fn detour_steps() -> Text { detour.cut('\n').1 else panic("it has several lines") }

fn refused(message: Str) -> CommandResult {
  CommandResult { exit_code: 2, stderr: "ruler: {message}\n" }
}

fn with_tool(scene: fn()) {
  scenarios.run(main, autostart: false, () => {
    write_file("thirds", thirds)
    write_file("answer", answer)
    write_file("detour", detour)
    scene()
  })
}

test "check replays the steps and accepts an exact answer" with scenarios {
  with_tool(() => {
    steps = "b = line (1, 2) (2, 0)\nP = cross b AB\n\ne = line (2, 3) (3, 1)\nQ = cross e AB"
    stdout = """
      1  b = line (1, 2) (2, 0)  2x + y = 4
      2  P = cross b AB          (4/3, 4/3)
      4  e = line (2, 3) (3, 1)  2x + y = 7
      5  Q = cross e AB          (8/3, 5/3)

      Goal reached with 2 lines.

      """
    expect run_command("check thirds -", input: steps) == CommandResult { stdout }
  })
}

test "check removes dead ends and repeats, and mends the steps that used a repeat" with scenarios {
  with_tool(() => {
    steps = """
      top = line (0, 2) B
      up = line (1, 0) (1, 3)
      C = cross up top
      D = cross up AB
      again = line B A
      b = line C (2, 0)
      P = cross b again
      e = line (2, 3) (3, 1)
      Q = cross e AB
      """
    stdout = """
      1  top = line (0, 2) B      y = 2        not needed
      2  up = line (1, 0) (1, 3)  x = 1        not needed
      3  C = cross up top         (1, 2)       nothing new
      4  D = cross up AB          (1, 5/4)     not needed
      5  again = line B A         x - 4y = -4  nothing new
      6  b = line C (2, 0)        2x + y = 4
      7  P = cross b again        (4/3, 4/3)
      8  e = line (2, 3) (3, 1)   2x + y = 7
      9  Q = cross e AB           (8/3, 5/3)

      Goal reached with 2 lines, after removing 5 steps that contributed nothing:

      b = line (1, 2) (2, 0)
      P = cross b AB
      e = line (2, 3) (3, 1)
      Q = cross e AB

      """
    expect run_command("check thirds -", input: steps) == CommandResult { stdout }
  })
}

test "a dead end is removed even if it made a line that the student then drew again"
    with scenarios {
  with_tool(() => {
    steps = """
      u = line (1, 1) (2, 1)
      v = line (0, 0) (3, 2)
      M = cross u v
      dead = line M (2, 0)
      b = line (1, 2) (2, 0)
      P = cross b AB
      e = line (2, 3) (3, 1)
      Q = cross e AB
      """
    stdout = """
      1  u = line (1, 1) (2, 1)  y = 1        not needed
      2  v = line (0, 0) (3, 2)  2x - 3y = 0  not needed
      3  M = cross u v           (3/2, 1)     not needed
      4  dead = line M (2, 0)    2x + y = 4   not needed
      5  b = line (1, 2) (2, 0)  2x + y = 4
      6  P = cross b AB          (4/3, 4/3)
      7  e = line (2, 3) (3, 1)  2x + y = 7
      8  Q = cross e AB          (8/3, 5/3)

      Goal reached with 2 lines, after removing 4 steps that contributed nothing:

      b = line (1, 2) (2, 0)
      P = cross b AB
      e = line (2, 3) (3, 1)
      Q = cross e AB

      """
    expect run_command("check thirds -", input: steps) == CommandResult { stdout }
    expect run_command("shorten thirds -", input: steps).stdout
      .starts_with("# Your construction needs 2 lines. No shorter one was found.\n# Shortest")
  })
}

test "if a goal is made twice, the first way counts, though the second is shorter" with scenarios {
  with_tool(() => {
    write_file("center", "grid 2 2\ngoal point (1/2, 1/2)\n")
    first_way = """
      a = line (0, 0) (2, 1)
      b = line (0, 1) (2, 0)
      P = cross a b
      c = line (1, 0) (2, 1)
      d = line (1, 1) (2, 0)
      Q = cross c d
      e = line P Q
      f = line (0, 0) (1, 1)
      M = cross e f

      """
    report = """
       1  a = line (0, 0) (2, 1)  x - 2y = 0
       2  b = line (0, 1) (2, 0)  x + 2y = 2
       3  P = cross a b           (1, 1/2)
       4  c = line (1, 0) (2, 1)  x - y = 1
       5  d = line (1, 1) (2, 0)  x + y = 2
       6  Q = cross c d           (3/2, 1/2)
       7  e = line P Q            2y = 1
       8  f = line (0, 0) (1, 1)  x - y = 0
       9  M = cross e f           (1/2, 1/2)
      10  g = line (0, 1) (1, 0)  x + y = 1   not needed
      11  N = cross f g           (1/2, 1/2)  nothing new

      Goal reached with 6 lines, after removing 2 steps that contributed nothing:
      """
    steps = "{first_way}g = line (0, 1) (1, 0)\nN = cross f g\n"
    expect run_command("check center -", input: steps)
      == CommandResult { stdout: "{report}\n\n{first_way}" }
  })
}

test "check refuses a near miss, and a crossing that isn't marked" with scenarios {
  with_tool(() => {
    steps = "b = line (1, 0) (2, 3)\nP = cross b AB\ne = line (2, 3) (3, 1)"
    stdout = """
      1  b = line (1, 0) (2, 3)  3x - y = 3
      2  P = cross b AB          (16/11, 15/11)
      3  e = line (2, 3) (3, 1)  2x + y = 7

      Goal not reached. Still missing:
        the point (4/3, 4/3)
        the point (8/3, 5/3)

      """
    expect run_command("check thirds -", input: steps) == CommandResult { exit_code: 1, stdout }
  })
}

test "a line that only nearly passes through the goal's points is refused" with scenarios {
  with_tool(() => {
    write_file(
      "tilted",
      "grid 1 1\ngoal line (0, 0) (1, 100000000000000000001/100000000000000000000)",
    )
    stdout = """
      1  l = line (0, 0) (1, 1)  x - y = 0

      Goal not reached. Still missing:
        the line 100000000000000000001x - 100000000000000000000y = 0

      """
    expect run_command("check tilted -", input: "l = line (0, 0) (1, 1)")
      == CommandResult { exit_code: 1, stdout }
  })
}

test "a very long step doesn't push the other rows aside" with scenarios {
  with_tool(() => {
    zeros = "0".repeat(1000)
    write_file("diagonal", "grid 1 1\ngoal line (0, 0) (1, 1)")
    steps = "l = line (0, 0) (1{zeros}/1{zeros}, 1)\nm = line (0, 1) (1, 0)\nP = cross l m"
    rows = """
      1  l = line (0, 0) (1{zeros}/1{zeros}, 1)  x - y = 0
      2  m = line (0, 1) (1, 0)  x + y = 1   not needed
      3  P = cross l m           (1/2, 1/2)  not needed

      """
    expect run_command("check diagonal -", input: steps).stdout.starts_with(rows)
  })
}

test "a control character in a step doesn't reach the terminal" with scenarios {
  with_tool(() => {
    expect run_command("check thirds -", input: "l = line\tA\u{c}(1, 0)").stdout
      .starts_with("1  l = line A\u{FFFD}(1, 0)  x + y = 1\n")
  })
}

test "an exact hit counts, however long the fractions that it's written in" with scenarios {
  with_tool(() => {
    zeros = "0".repeat(each(0, 18, 19, 40))
    write_file("scaled", "grid 2 1\ngoal point (2{zeros}/3{zeros}, 7{zeros}/21{zeros})")
    steps = "l = line (0, -0) (6{zeros}/3{zeros}, 1)\nm = line (0, 1) (1, 0)\nP = cross l m"
    expect run_command("check scaled -", input: steps).exit_code == 0
  })
}

table Foul  | steps: Str                               | reason: Str {
  guess     | "l = line (1/3, 4/3) A"                  | "(1/3, 4/3) isn't a grid point, a given point or one that has been marked"
  one_point | "l = line A (0, 1)"                      | "a line needs two different points"
  one_line  | "l = line B A\nX = cross l AB"           | "the two lines are the same line, so they mark no point"
  parallel  | "l = line (0, 0) (4, 1)\nX = cross l AB" | "the two lines are parallel, so they never cross"
  off_paper | "l = line (0, 0) (1, 0)\nX = cross l AB" | "the lines cross at (-4, 0), which is off the paper"
}

test "an illegal step fails an answer that had reached the goal" with scenarios {
  foul = each(Foul.all)
  with_tool(() => {
    steps = concat([answer, foul.steps])
    stdout = "The step on line {steps.split('\n').count()} breaks the rules: {foul.reason}.\n"
    expect run_command("check thirds -", input: steps) == CommandResult { exit_code: 1, stdout }
  })
}

test "solve prints a shortest construction, which check accepts" with scenarios {
  with_tool(() => {
    stdout = """
      # Shortest, with 2 lines: every shorter construction has been ruled out.
      l1 = line (0, 0) (1, 1)
      P1 = cross AB l1
      l2 = line (1, 0) (2, 1)
      P2 = cross AB l2

      """
    expect run_command("solve thirds") == CommandResult { stdout }
    expect run_command("check thirds -", input: stdout).stdout.ends_with("with 2 lines.\n")
  })
}

test "solve tells an impossible goal from one that it gave up on" with scenarios {
  with_tool(() => {
    write_file("square", "grid 1 1\ngoal point (1/2, 0)")
    expect run_command("solve square")
      == CommandResult { exit_code: 1, stdout: "# The goal can't be reached on this paper.\n" }

    write_file("hard", hard)
    stdout = """
      # No way to the goal was found, but one may exist.
      # It takes at least 5 lines. The search used up its effort, which --effort raises.

      """
    expect run_command("solve hard --effort 1") == CommandResult { exit_code: 1, stdout }
  })
}

test "solve doesn't say shortest if it couldn't search through a given point" with scenarios {
  with_tool(() => {
    write_file("huge", "grid 1 1\nl1 = (1/100000000000000000000000, 0)\ngoal line (0, 0) (1, 1)")
    stdout = """
      # The best found has 1 line, but a shorter one may exist.
      # Some fractions were too large for the search.
      l2 = line (0, 0) (1, 1)

      """
    expect run_command("solve huge") == CommandResult { stdout }
  })
}

test "no line is drawn for nothing beside a given line that's too large to search" with scenarios {
  with_tool(() => {
    // AB passes through the center.
    figure = """
      grid 1 1
      A = (0, 1/100000000000000000000)
      B = (1, 99999999999999999999/100000000000000000000)
      AB = line A B
      """
    write_file("huge", "{figure}\ngoal point (1/2, 1/2)")
    stdout = """
      # The best found has 1 line, but a shorter one may exist.
      # Some fractions were too large for the search.
      l1 = line (1, 0) (0, 1)
      P1 = cross AB l1

      """
    expect run_command("solve huge") == CommandResult { stdout }
    expect run_command("hint huge -", input: "l = line (0, 1) (1, 0)")
      == CommandResult { stdout: "# No more lines are needed. Next:\nP1 = cross AB l\n" }
  })
}

test "shorten certifies a shortest answer in the student's own names" with scenarios {
  with_tool(() => {
    stdout = """
      # Your construction needs 2 lines. No shorter one was found.
      # Shortest, with 2 lines: every shorter construction has been ruled out.
      b = line (1, 2) (2, 0)
      P = cross b AB
      e = line (2, 3) (3, 1)
      R = cross e AB

      """
    expect run_command("shorten thirds answer") == CommandResult { stdout }
  })
}

test "shorten beats a detour that trimming can't remove" with scenarios {
  with_tool(() => {
    stdout = """
      # Your construction needs 4 lines. A shorter one was found.
      # Shortest, with 2 lines: every shorter construction has been ruled out.
      l1 = line (0, 0) (1, 1)
      P1 = cross AB l1
      l2 = line (1, 0) (2, 1)
      P2 = cross AB l2

      """
    expect run_command("shorten thirds detour") == CommandResult { stdout }
  })
}

test "shorten says how far it got with the effort that it was given" with scenarios {
  with_tool(() => {
    write_file("three", three)
    steps = run_command("solve three --effort 1").stdout
    verdict = """
      # Your construction needs 13 lines. No shorter one was found.
      # The best found has 13 lines, but a shorter one may exist.
      # It takes at least 8 lines. The search used up its effort, which --effort raises.
      """
    expect run_command("shorten three - --effort 1", input: steps).stdout.starts_with(verdict)
  })
}

test "shorten needs an answer that reaches the goal" with scenarios {
  with_tool(() => {
    stdout = "Goal not reached. Still missing:\n  the point (8/3, 5/3)\n"
    expect run_command("shorten thirds -", input: "a = line (0, 0) (1, 1)\nP = cross a AB")
      == CommandResult { exit_code: 1, stdout }
  })
}

test "hints give one line at a time, and build on the student's steps" with scenarios {
  with_tool(() => {
    expect run_command("hint thirds").stdout
      == "# You can finish with 2 more lines, and no fewer. Next:\nl1 = line (0, 0) (1, 1)\n"

    var steps = "l1 = line (1, 2) (2, 0)\n"
    for stdout in [
      "# You can finish with 1 more line, and no fewer. Next:\nP1 = cross AB l1\nl2 = line (1, 0) (2, 1)\n",
      "# No more lines are needed. Next:\nP2 = cross AB l2\n",
      "# The goal has been reached.\n",
    ] {
      expect run_command("hint thirds -", input: steps) == CommandResult { stdout }
      steps.add(stdout)
    }
  })
}

test "following the hints leads to the goal, even if the search can't finish" with scenarios {
  with_tool(() => {
    write_file("three", three)
    var steps = ""
    for _ in 0..15 {
      steps.add(run_command("hint three - --effort 1", input: steps).stdout)
    }

    expect steps.starts_with("# You can finish with 13 more lines, or perhaps fewer. Next:\n")
    expect run_command("check three -", input: steps).exit_code == 0
  })
}

test "a hint that isn't found says what was ruled out" with scenarios {
  with_tool(() => {
    write_file("hard", hard)
    stdout = """
      # No way to the goal was found, but one may exist.
      # It takes at least 5 more lines. The search used up its effort, which --effort raises.

      """
    expect run_command("hint hard - --effort 1", input: "l = line (0, 0) (1, 0)")
      == CommandResult { exit_code: 1, stdout }

    steps = "l = line (0, 0) (1, 0)\nm = line (0, 0) (0, 1)"
    expect run_command("hint hard - --effort 1", input: steps).stdout.contains("least 4 more lines")
  })
}

test "a file that can't be read or understood exits with 2" with scenarios {
  with_tool(() => {
    write_file("empty", "")
    write_file("binary", [u8(255)])
    expect run_command("check x answer") == refused("x: no such file or folder")
    expect run_command("check empty answer") == refused("empty: the challenge is empty")
    expect run_command("check thirds binary") == refused("binary: it isn't UTF-8 text")
    expect run_command("check thirds thirds") == refused("thirds:2: expected `=` after grid")
    expect run_command("check thirds -", input: "P = (4/3, 4/3)")
      == refused("-:1: expected `line` or `cross`")
    expect run_command("check thirds -", input: "l = line A (1, 0) B")
      == refused("-:1: expected the end of the line, but found `B`")
    expect run_command("check thirds -", input: "l = line A (1, 0)\nP = cross l AB l")
      == refused("-:2: expected the end of the line, but found `l`")
    expect run_command("check thirds -", input: "P = cross A AB")
      == refused("-:1: A is a point, and a line is needed here")
    expect run_command("check thirds").exit_code == 2
  })
}

test "every command refuses a goal line that can't be drawn on the paper" with scenarios {
  command = each(
    "check task -",
    "hint task",
    "hint task -",
    "shorten task -",
    "solve task",
    "solve task -",
    "show task",
  )
  (task, message) = each(
    (
      "{corners}BC = line B C\ngoal parallel to BC through A\n",
      "task:6: the line 2x + 3y = 0 only touches a corner of the paper",
    ),
    ("grid 3 3\ngoal line (10, 0) (0, 10)\n", "task:2: the line x + y = 10 misses the paper"),
    (
      "grid 4 3\nd = line (0, 0) (4, 3)\ngoal point (2, 3/2)\ngoal perpendicular to d through (4, 3)\n",
      "task:4: the line 4x + 3y = 25 only touches a corner of the paper",
    ),
    (
      "grid 1 1\ngoal line (0, 1000000000000000000000001/1000000000000000000000000) (1, 2)\n",
      "task:2: the line 999999999999999999999999x - 1000000000000000000000000y = -1000000000000000000000001 misses the paper",
    ),
  )
  with_tool(() => {
    write_file("task", task)
    expect run_command(command, input: "l = line (0, 0) (1, 1)\n") == refused(message)
  })
}

test "a goal line that cuts off a corner is accepted, however small the piece" with scenarios {
  with_tool(() => {
    huge = "1{"0".repeat(24)}"
    write_file("sliver", "grid 1 1\ngoal line (0, 1/{huge}) (1/{huge}, 0)\n")
    stdout = "Goal not reached. Still missing:\n  the line {huge}x + {huge}y = 1\n"
    expect run_command("check sliver -", input: "") == CommandResult { exit_code: 1, stdout }
  })
}

test "a goal line along an edge, or from a corner inward, can be drawn" with scenarios {
  with_tool(() => {
    write_file("edge", "grid 4 3\ngoal line (-2, 3) (9, 3)\ngoal line (-1, -1) (0, 0)\n")
    stdout = """
      1  t = line (0, 3) (4, 3)  y = 3
      2  d = line (0, 0) (1, 1)  x - y = 0

      Goal reached with 2 lines.

      """
    expect run_command("check edge -", input: "t = line (0, 3) (4, 3)\nd = line (0, 0) (1, 1)\n")
      == CommandResult { stdout }
  })
}

// Changes one byte of a valid file, or cuts the file off there.
fn damaged(file: [u8], position: u16, new_byte: u8?) -> Text {
  var bytes = copy file
  index = Int(position) % bytes.size
  if new_byte is some(byte) { bytes[index] = byte } else { bytes.truncate(index) }
  bytes.utf8_lossy()
}

test "a damaged file causes no panic or hang" (in_steps: Bool, position: u16, new_byte: u8?) {
  _ = tasks.isolated(limits: tasks.Limits { cpu: :total(1s), memory: 1 << 28 }, () => {
    task_text = if in_steps { copy thirds } else { damaged(thirds, position, new_byte) }
    steps = if in_steps { damaged(answer, position, new_byte) } else { copy answer }
    task = challenge.parse(task_text) catch _ { return false }
    work = attempt.replay(task, steps) catch _ { return false }
    commands.check(task, work).is_success
  })
}

test "a reader that goes away ends the tool with 141" with scenarios {
  with_tool(() => {
    process = start_command("check thirds answer")
    process.close_output()
    expect process.wait_for_exit(1m) == 141
  })
}

test "a challenge may use the words of descriptions as names" with scenarios {
  with_tool(() => {
    task = """
      grid 2 1
      let = (1/2, 0)
      cross = (2, 1/2)
      midpoint = cross
      foot = line let midpoint
      goal point 1/3 from let to cross
      """
    write_file("task", task)
    stdout = """
      1  x = line (1, 0) (1, 1)  x = 1
      2  of = cross foot x       (1, 1/6)

      Goal reached with 1 line.

      """
    expect run_command("check task -", input: "x = line (1, 0) (1, 1)\nof = cross foot x\n")
      == CommandResult { stdout }
  })
}

test "a student can't use what let or goal names" with scenarios {
  command = each("check task -", "hint task -", "shorten task -")
  with_tool(() => {
    write_file("task", triangle + "let h = perpendicular to AB through C\ngoal F = cross h AB\n")
    expect run_command(command, input: "F = cross h AB\n")
      == refused("-:1: nothing is called h yet")
    expect run_command(command, input: "h = line C F\n") == refused("-:1: nothing is called F yet")

    write_file("task", triangle + "let F = foot of C on AB\ngoal h = line C F\n")
    stdout = "The step on line 1 breaks the rules: (28/17, 7/17) isn't a grid point, a given point or one that has been marked.\n"
    expect run_command(command, input: "h = line C (28/17, 7/17)\n")
      == CommandResult { exit_code: 1, stdout }
  })
}

test "every command refuses the center of three points on one line" with scenarios {
  command = each("check task -", "hint task", "shorten task -", "solve task", "show task")
  with_tool(() => {
    write_file(
      "task",
      "grid 4 3\nlet Far = (8, 6)\nlet G = centroid of (0, 0) (4/3, 1) Far\ngoal point (1/2, 1/2)\n",
    )
    expect run_command(command, input: "") == refused("task:3: the three points are on one line")
  })
}

test "a missing goal is listed once, by its first name, whatever the student calls a step"
    with scenarios {
  with_tool(() => {
    goals = """
      goal point (28/17, 7/17)
      goal h = perpendicular to AB through C
      goal F = cross h AB
      goal G = foot of C on AB
      goal midpoint of A B
      """
    write_file("task", triangle + goals)
    stdout = """
      1  h = line C (2, 0)  3x + y = 6
      2  F = cross h AB     (24/13, 6/13)

      Goal not reached. Still missing:
        the point F: (28/17, 7/17)
        the line h: 4x + y = 7
        the point (2, 1/2)

      """
    expect run_command("check task -", input: "h = line C (2, 0)\nF = cross h AB\n")
      == CommandResult { exit_code: 1, stdout }
  })
}

test "solve calls a goal by its name, and pays no heed to a let's" with scenarios {
  with_tool(() => {
    write_file("task", triangle + "let l1 = perpendicular to AB through C\ngoal P1 = cross l1 AB\n")
    stdout = """
      # Shortest, with 3 lines: every shorter construction has been ruled out.
      l1 = line A (0, 1)
      l2 = line B (1, 2)
      P2 = cross l1 l2
      l3 = line (2, 0) P2
      P1 = cross AB l3

      """
    expect run_command("solve task") == CommandResult { stdout }
  })
}

test "automatic names skip a goal's second name, and that of a goal that needs no step"
    with scenarios {
  with_tool(() => {
    write_file("task", "grid 1 1\ngoal l1 = (0, 0)\ngoal M = (1/2, 1/2)\ngoal l3 = M\n")
    stdout = """
      # Shortest, with 2 lines: every shorter construction has been ruled out.
      l2 = line (1, 0) (0, 1)
      l4 = line (0, 0) (1, 1)
      M = cross l2 l4

      """
    expect run_command("solve task") == CommandResult { stdout }
  })
}

test "a hint calls a goal by its name, unless the student has taken it" with scenarios {
  with_tool(() => {
    write_file("task", named_thirds)
    stdout = "# No more lines are needed. Next:\nP1 = cross AB M\nN = cross AB e\n"
    expect run_command("hint task -", input: "M = line (1, 2) (2, 0)\ne = line (2, 3) (3, 1)\n")
      == CommandResult { stdout }
  })
}

test "shorten calls the goals by their names only in steps that it found" with scenarios {
  with_tool(() => {
    write_file("task", named_thirds)
    expect run_command("shorten task answer") == run_command("shorten thirds answer")

    // The detour has an M of its own, which goes with its steps.
    expect run_command("shorten task detour").stdout
      .ends_with("\nM = cross AB l1\nl2 = line (1, 0) (2, 1)\nN = cross AB l2\n")
  })
}

test "show lists each definition and each goal" with scenarios {
  with_tool(() => {
    task = """
      grid 6 5 ruled
      A = (0, 0)
      B = (6, 1)
      C = (2, 4)
      AB = line A B
      F = foot of C on AB
      let h = perpendicular to AB through C
      let R = reflection of C in AB
      let S = quarter turn of C about B
      p = parallel to AB through C
      goal H = orthocenter of A B C
      goal O = circumcenter of A B C
      goal centroid of A B C
      goal b = perpendicular bisector of A C
      goal midpoint of A C
      goal divide B C into 3
      goal point 3/4 from R to C
      goal X = cross p x0
      Y = X
      """
    write_file("task", task)
    stdout = """
      given A: (0, 0)
      given B: (6, 1)
      given C: (2, 4)
      given AB: x - 6y = 0
      given F: (96/37, 16/37)
      let h: 6x + y = 16
      let R: (118/37, -116/37)
      let S: (3, -3)
      given p: x - 6y = -22
      goal H: (24/11, 32/11)
      goal O: (32/11, 23/22)
      goal: (8/3, 5/3)
      goal b: x + 2y = 5
      goal: (1, 2), known from the start
      goal: (14/3, 2)
      goal: (10/3, 3)
      goal: (85/37, 82/37)
      goal X: (0, 11/3), known from the start
      given Y: (0, 11/3)

      """
    expect run_command("show task") == CommandResult { stdout }
  })
}

test "show repeats a repeated goal, and marks only those that are known from the start"
    with scenarios {
  with_tool(() => {
    task = """
      grid 2 1 ruled
      let M = (1/2, 1/2)
      let Far = (3, 0)
      goal M
      goal N = M
      goal line (0, 0) Far
      d = line (0, 0) (2, 1)
      goal cross d x1
      """
    write_file("task", task)
    stdout = """
      let M: (1/2, 1/2)
      let Far: (3, 0)
      goal: (1/2, 1/2)
      goal N: (1/2, 1/2)
      goal: y = 0, known from the start
      given d: x - 2y = 0
      goal: (1, 1/2)

      """
    expect run_command("show task") == CommandResult { stdout }
  })
}

test "solve goes on from the steps that it's given" with scenarios {
  with_tool(() => {
    stdout = """
      # Shortest, with 2 lines: every shorter construction has been ruled out.
      b = line (1, 2) (2, 0)
      P = cross b AB
      l1 = line (1, 0) (2, 1)
      P1 = cross AB l1

      """
    expect run_command("solve thirds -", input: "b = line (1, 2) (2, 0)\nP = cross b AB\n")
      == CommandResult { stdout }
  })
}

test "solve writes the given steps as check does, and counts their lines" with scenarios {
  with_tool(() => {
    write_file("task", foot)
    write_file("begun", "# Start with the left edge.\nu = line (0, 0) (0, 3)\n")
    stdout = """
      # Shortest, with 3 lines: every shorter construction has been ruled out.
      u = line A (0, 3)
      l1 = line B (1, 2)
      P1 = cross u l1
      l2 = line (2, 0) P1
      F = cross AB l2

      """
    expect run_command("solve task begun --effort 10") == CommandResult { stdout }
  })
}

test "solve leaves out steps that led nowhere, but doesn't reuse their names" with scenarios {
  with_tool(() => {
    write_file("task", named_thirds)
    steps = "M = line (0, 3) (4, 3)\nl1 = line (0, 0) (4, 0)\nb = line (1, 2) (2, 0)\n"
    stdout = """
      # Shortest, with 2 lines: every shorter construction has been ruled out.
      b = line (1, 2) (2, 0)
      P1 = cross AB b
      l2 = line (1, 0) (2, 1)
      N = cross AB l2

      """
    expect run_command("solve task -", input: steps) == CommandResult { stdout }
  })
}

test "solve adds nothing to steps that reach the goal" with scenarios {
  with_tool(() => {
    steps = """
      b = line (1, 2) (2, 0)
      x = line (0, 0) (4, 3)
      X = cross x AB
      P = cross b AB
      e = line (2, 3) (3, 1)
      Q = cross e AB
      """
    stdout = """
      # Shortest, with 2 lines: every shorter construction has been ruled out.
      b = line (1, 2) (2, 0)
      P = cross b AB
      e = line (2, 3) (3, 1)
      Q = cross e AB

      """
    expect run_command("solve thirds -", input: steps) == CommandResult { stdout }
  })
}

test "a file with no step in it changes nothing that solve says" with scenarios {
  with_tool(() => {
    write_file("task", foot)
    stdout = """
      # Shortest, with 3 lines: every shorter construction has been ruled out.
      l1 = line A (0, 1)
      l2 = line B (1, 2)
      P1 = cross l1 l2
      l3 = line (2, 0) P1
      F = cross AB l3

      """
    expect run_command("solve task -", input: "# Nothing yet.\n") == CommandResult { stdout }

    write_file("three", three)
    expect run_command("solve three - --effort 1", input: "")
      == run_command("solve three --effort 1")
  })
}

test "solve doesn't call a detour shortest, though nothing finishes it sooner" with scenarios {
  with_tool(() => {
    expect run_command("solve thirds detour")
      == CommandResult { stdout: detour_verdict + detour_steps() }
  })
}

test "solve finds no way on from steps, and doesn't count their lines as needed" with scenarios {
  with_tool(() => {
    write_file("square", "grid 1 1\ngoal point (1/3, 1/3)\n")
    expect run_command("solve square -", input: "d = line (0, 0) (1, 1)\n")
      == CommandResult { exit_code: 1, stdout: "# The goal can't be reached on this paper.\n" }

    write_file("hard", hard)
    stdout = """
      # No way to the goal was found, but one may exist.
      # It takes at least 4 lines. The search used up its effort, which --effort raises.

      """
    steps = "l = line (0, 0) (1, 0)\nm = line (0, 0) (0, 1)"
    expect run_command("solve hard - --effort 1", input: steps)
      == CommandResult { exit_code: 1, stdout }
  })
}

test "solve answers an illegal step, or a file it can't understand, as hint does" with scenarios {
  with_tool(() => {
    write_file("task", foot)
    stdout = "The step on line 1 breaks the rules: (28/17, 7/17) isn't a grid point, a given point or one that has been marked.\n"
    expect run_command("solve task -", input: "h = line C (28/17, 7/17)\n")
      == CommandResult { exit_code: 1, stdout }
    expect run_command("solve task -", input: "l = line C F")
      == refused("-:1: nothing is called F yet")
    expect run_command("solve task x") == refused("x: no such file or folder")
  })
}

test "a lone CR ends a comment, so the goal or the step after it isn't lost" with scenarios {
  with_tool(() => {
    write_file("task", "grid 4 3\ngoal (1/2, 1/2) # and\rgoal (3/2, 3/2)\n")
    steps = each(
      "# My steps\r# go here\na = line (0, 0) (1, 1)\r\nb = line (0, 1) (1, 0)\nP = cross a b\r",
      "# My steps\r\ra = line (0, 0) (1, 1)\rb = line (0, 1) (1, 0)\rP = cross a b",
    )
    stdout = """
      3  a = line (0, 0) (1, 1)  x - y = 0
      4  b = line (0, 1) (1, 0)  x + y = 1
      5  P = cross a b           (1/2, 1/2)

      Goal not reached. Still missing:
        the point (3/2, 3/2)

      """
    expect run_command("check task -", input: steps) == CommandResult { exit_code: 1, stdout }
  })
}

test "check keeps the first of one repeated line, and the second of another" with scenarios {
  with_tool(() => {
    write_file("task", two_centers)
    rest = """
      d = line (4, 0) (3, 1)
      e = line (1, 2) (2, 3)
      f = line (0, 3) (3, 2)
      Y = cross e f
      again = line (4, 0) Y
      g = line (3, 0) (4, 1)
      Q = cross again g

      """
    stdout = """
       1  a = line (2, 3) (3, 2)       x + y = 5    not needed
       2  b = line (1, 3) (4, 2)       x + 3y = 10  not needed
       3  X = cross a b                (5/2, 5/2)   not needed
       4  long = line (0, 0) X         x - y = 0    not needed
       5  direct = line (0, 0) (1, 1)  x - y = 0
       6  c = line (0, 1) (1, 0)       x + y = 1
       7  P = cross direct c           (1/2, 1/2)
       8  d = line (4, 0) (3, 1)       x + y = 4
       9  e = line (1, 2) (2, 3)       x - y = -1   not needed
      10  f = line (0, 3) (3, 2)       x + 3y = 9   not needed
      11  Y = cross e f                (3/2, 5/2)   not needed
      12  again = line (4, 0) Y        x + y = 4    nothing new
      13  g = line (3, 0) (4, 1)       x - y = 3
      14  Q = cross again g            (7/2, 1/2)

      Goal reached with 4 lines, after removing 8 steps that contributed nothing:

      direct = line (0, 0) (1, 1)
      c = line (0, 1) (1, 0)
      P = cross direct c
      d = line (4, 0) (3, 1)
      g = line (3, 0) (4, 1)
      Q = cross d g

      """
    expect run_command("check task -", input: past_dead_end + rest) == CommandResult { stdout }
    expect run_command("shorten task -", input: past_dead_end + rest).stdout
      .starts_with("# Your construction needs 4 lines.")
  })
}

test "a repeat is kept though no step names it, unless it comes too late" with scenarios {
  with_tool(() => {
    write_file("task", two_centers)
    steps = dead_end + """
      direct = line (0, 0) (1, 1)
      c = line (0, 1) (1, 0)
      P = cross long c
      e = line (1, 2) (2, 3)
      f = line (0, 3) (3, 2)
      Y = cross e f
      far = line (4, 0) Y
      g = line (3, 0) (4, 1)
      Q = cross far g
      late = line (4, 0) (3, 1)

      """
    stdout = """
       1  a = line (2, 3) (3, 2)       x + y = 5    not needed
       2  b = line (1, 3) (4, 2)       x + 3y = 10  not needed
       3  X = cross a b                (5/2, 5/2)   not needed
       4  long = line (0, 0) X         x - y = 0    not needed
       5  direct = line (0, 0) (1, 1)  x - y = 0
       6  c = line (0, 1) (1, 0)       x + y = 1
       7  P = cross long c             (1/2, 1/2)
       8  e = line (1, 2) (2, 3)       x - y = -1
       9  f = line (0, 3) (3, 2)       x + 3y = 9
      10  Y = cross e f                (3/2, 5/2)
      11  far = line (4, 0) Y          x + y = 4
      12  g = line (3, 0) (4, 1)       x - y = 3
      13  Q = cross far g              (7/2, 1/2)
      14  late = line (4, 0) (3, 1)    x + y = 4    nothing new

      Goal reached with 6 lines, after removing 5 steps that contributed nothing:

      direct = line (0, 0) (1, 1)
      c = line (0, 1) (1, 0)
      P = cross direct c
      e = line (1, 2) (2, 3)
      f = line (0, 3) (3, 2)
      Y = cross e f
      far = line (4, 0) Y
      g = line (3, 0) (4, 1)
      Q = cross far g

      """
    expect run_command("check task -", input: steps) == CommandResult { stdout }
  })
}

test "solve doesn't bring back a dead end that the student had left" with scenarios {
  with_tool(() => {
    write_file("task", "grid 4 3\ngoal (1/2, 1/2)\ngoal (3/2, 3/2)\n")
    stdout = """
      # Shortest, with 3 lines: every shorter construction has been ruled out.
      direct = line (0, 0) (1, 1)
      c = line (0, 1) (1, 0)
      P = cross direct c
      l1 = line (3, 0) (2, 1)
      P1 = cross direct l1

      """
    expect run_command("solve task -", input: past_dead_end) == CommandResult { stdout }
  })
}

test "given lines that cross at the goal need no search, however long the fractions"
    with scenarios {
  with_tool(() => {
    figure = long_fractions + "m = line C (3, 0)\n"
    write_file("task", figure + "goal cross AB m\n")
    expect run_command("hint task")
      == CommandResult { stdout: "# No more lines are needed. Next:\nP1 = cross AB m\n" }

    write_file("task", figure + "goal (1, 1)\ngoal X = cross AB m\ngoal line A B\n")
    stdout = no_lines + "X = cross AB m\n"
    expect run_command("solve task --effort 1") == CommandResult { stdout }
    expect run_command("solve task -", input: "l = line A C") == CommandResult { stdout }
  })
}

test "a goal that's known from the start needs no search, however large the figure" with scenarios {
  with_tool(() => {
    lines = List.filled_by(2000, at => "l{at} = line ({at % 50}, 0) ({at / 50}, 60)\n")
    write_file("task", "grid 60 60\n{lines.join("")}goal (1, 1)\n")
    expect run_command("solve task --effort 1") == CommandResult { stdout: no_lines }
  })
}

test "a student's one line is called shortest, however long the fractions" with scenarios {
  with_tool(() => {
    write_file(
      "task",
      long_fractions + "m = line C (3, 0)\nlet n = line C (2, 0)\ngoal X = cross AB n\n",
    )
    line = "n = line C (2, 0)\n"
    verdict = "# Shortest, with 1 line: every shorter construction has been ruled out.\n"
    expect run_command("solve task -", input: line + each("", "X = cross AB n"))
      == CommandResult { stdout: "{verdict}{line}X = cross AB n\n" }
  })
}

test "after a detour, solve says that there's a shorter way, and how to see it" with scenarios {
  with_tool(() => {
    steps = detour_steps().trim_suffix("Q = cross d AB\n")
    stdout = detour_verdict + steps + "P1 = cross AB d\n"
    expect run_command("solve thirds -", input: steps) == CommandResult { stdout }
    expect run_command("shorten thirds -", input: stdout).stdout
      .starts_with("# Your construction needs 4 lines. A shorter one was found.\n")
  })
}

test "solve knows of a way with no line on a figure of any size, and shorten shows it"
    with scenarios {
  with_tool(() => {
    // A is too large for the search, and l and m cross at the goal.
    task = """
      grid 2 1
      A = (1/100000000000000000000000, 0)
      l = line (0, 0) (2, 1)
      m = line (0, 1) (2, 0)
      goal X = (1, 1/2)
      """
    write_file("task", task)
    steps = "x = line (1, 0) (1, 1)\nX = cross l x\n"
    stdout = """
      # This way has 1 line, but starting over gives a shorter one.
      # Run shorten on the steps below to see the shorter one.
      {steps}
      """
    expect run_command("solve task -", input: steps) == CommandResult { stdout }
    expect run_command("shorten task -", input: stdout).stdout
      .ends_with(no_lines + "X = cross l m\n")
  })
}

test "a word that's no description isn't reported as a missing name" with scenarios {
  (goal, word) = each(
    ("goal incenter of A B C", "incenter"),
    ("goal circumcentre of A B C", "circumcentre"),
    ("goal T = divide A B into 3", "divide"),
  )
  with_tool(() => {
    write_file("task", "{corners}{goal}\n")
    words = "line, parallel, perpendicular, midpoint, cross, foot, reflection, quarter, centroid, orthocenter, circumcenter"
    expect run_command("show task") == refused(
      "task:5: {word} isn't a description, which begins with a point, a number or one of these words: {words}"
    )
  })
}

test "of two steps that are just alike, the first gives the name, even if it comes too early"
    with scenarios {
  with_tool(() => {
    write_file("task", "grid 4 3\ngoal line (1/2, 1/2) (4, 1)\n")
    steps = dead_end + """
      c = line (0, 1) (1, 0)
      P = cross long c
      direct = line (0, 0) (1, 1)
      Q = cross direct c
      m = line Q (4, 1)

      """
    stdout = """
      1  a = line (2, 3) (3, 2)       x + y = 5    not needed
      2  b = line (1, 3) (4, 2)       x + 3y = 10  not needed
      3  X = cross a b                (5/2, 5/2)   not needed
      4  long = line (0, 0) X         x - y = 0    not needed
      5  c = line (0, 1) (1, 0)       x + y = 1
      6  P = cross long c             (1/2, 1/2)
      7  direct = line (0, 0) (1, 1)  x - y = 0
      8  Q = cross direct c           (1/2, 1/2)   nothing new
      9  m = line Q (4, 1)            x - 7y = -3

      Goal reached with 3 lines, after removing 5 steps that contributed nothing:

      c = line (0, 1) (1, 0)
      direct = line (0, 0) (1, 1)
      P = cross direct c
      m = line P (4, 1)

      """
    expect run_command("check task -", input: steps) == CommandResult { stdout }
  })
}

test "shorten trims the steps first, and calls a given line by its given name" with scenarios {
  with_tool(() => {
    steps = """
      x = line (0, 0) (4, 3)
      b = line (1, 2) (2, 0)
      BA = line B A
      P = cross b BA
      e = line (2, 3) (3, 1)
      Q = cross e AB

      """
    stdout = """
      # Your construction needs 2 lines. No shorter one was found.
      # Shortest, with 2 lines: every shorter construction has been ruled out.
      b = line (1, 2) (2, 0)
      P = cross b AB
      e = line (2, 3) (3, 1)
      Q = cross e AB

      """
    expect run_command("shorten thirds -", input: steps) == CommandResult { stdout }
  })
}

test "a hint marks a crossing on the student's line before it draws the next" with scenarios {
  with_tool(() => {
    stdout = """
      # You can finish with 1 more line, and no fewer. Next:
      P1 = cross AB b
      l1 = line (1, 0) (2, 1)

      """
    expect run_command("hint thirds -", input: "b = line (1, 2) (2, 0)\n")
      == CommandResult { stdout }
  })
}

test "a student's one line is called shortest at the least effort" with scenarios {
  with_tool(() => {
    write_file("task", long_fractions + "let n = line C (2, 0)\ngoal X = cross AB n\n")
    stdout = """
      # Shortest, with 1 line: every shorter construction has been ruled out.
      k = line C (2, 0)
      X = cross AB k

      """
    expect run_command("solve task - --effort 1", input: "k = line C (2, 0)\n")
      == CommandResult { stdout }
  })
}

test "a third isn't 333/1000, and a crossing on a printed line has to be marked" with scenarios {
  with_tool(() => {
    write_file("task", "grid 3 2 ruled\ngoal N = (1, 333/1000)\ngoal (2, 2/3)\n")
    stdout = """
      1  d = line (0, 0) (3, 1)  x - 3y = 0
      2  P = cross d x1          (1, 1/3)

      Goal not reached. Still missing:
        the point N: (1, 333/1000)
        the point (2, 2/3)

      """
    expect run_command("check task -", input: "d = line (0, 0) (3, 1)\nP = cross d x1\n")
      == CommandResult { exit_code: 1, stdout }
  })
}

test "the student's own parallel lines can't be crossed, even after the goal" with scenarios {
  with_tool(() => {
    write_file("task", "grid 4 3\ngoal (1/2, 1/2)\n")
    steps = """
      a = line (0, 0) (1, 1)
      b = line (0, 1) (1, 0)
      P = cross a b
      c = line (1, 0) (2, 1)
      Q = cross a c

      """
    stdout =
      "The step on line 5 breaks the rules: the two lines are parallel, so they never cross.\n"
    expect run_command("check task -", input: steps) == CommandResult { exit_code: 1, stdout }
  })
}

test "a given line can't pass through a point that let only names" with scenarios {
  with_tool(() => {
    write_file(
      "task",
      "grid 4 3\nA = (0, 0)\nB = (4, 1)\nlet M = midpoint of A B\nm = line (1, 3) M\ngoal M\n",
    )
    expect run_command("show task")
      == refused("task:5: (2, 1/2) is neither a grid point nor a given point")
  })
}
