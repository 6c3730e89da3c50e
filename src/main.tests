// Runs the real main on a simulated machine. The tests here are of reading files and writing
// output. Those of each command are in end_to_end/, and share these fixtures.
import tasks
import server/scenarios { CommandResult, run_command, start_command, write_file }

pub const thirds: Str = embed "../examples/thirds.challenge"
pub const answer: Str = embed "../examples/thirds.steps"
pub const detour: Str = embed "../examples/thirds-detour.steps"

pub const named_thirds: Text =
  thirds.replace("goal divide A B into 3", "goal M = 1/3 from A to B\ngoal N = midpoint of M B")

pub const corners = "grid 4 3\nA = (0, 0)\nB = (4, 1)\nC = (1, 3)\n"
pub const triangle: Text = corners + "AB = line A B\n"

// No way to this goal is found at the least effort.
pub const hard = "grid 6 6\ngoal point (100/97, 200/101)"

// These goals are easy one by one, and too hard together.
pub const three =
  "grid 2 2\ngoal point (1/7, 3/7)\ngoal point (10/11, 3/11)\ngoal point (20/13, 9/13)"

// Where a line through C crosses AB, the numbers are too large for the search.
pub const long_fractions = """
  grid 4 4
  A = (1/1000003, 1/1000033)
  B = (4, 1/1000037)
  C = (1/1000039, 4)
  AB = line A B

  """

// It takes four steps to draw `long`, which passes through (0, 0) and (1, 1).
pub const dead_end = """
  a = line (2, 3) (3, 2)
  b = line (1, 3) (4, 2)
  X = cross a b
  long = line (0, 0) X

  """

// `direct` is the same line as `long`, and needs no other step.
pub const past_dead_end: Text =
  dead_end + "direct = line (0, 0) (1, 1)\nc = line (0, 1) (1, 0)\nP = cross direct c\n"

pub const no_lines = "# Shortest, with 0 lines: every shorter construction has been ruled out.\n"

pub fn refused(message: Str) -> CommandResult {
  CommandResult { exit_code: 2, stderr: "ruler: {message}\n" }
}

pub fn with_tool(scene: fn()) {
  scenarios.run(main, autostart: false, () => {
    write_file("thirds", thirds)
    write_file("answer", answer)
    write_file("detour", detour)
    scene()
  })
}

test "a file that can't be read or understood exits with 2" with scenarios {
  with_tool(() => {
    write_file("empty", "")
    write_file("binary", [u8(255)])
    expect run_command("check x answer") == refused("x: no such file or folder")
    expect run_command("check empty answer") == refused("empty: the challenge is empty")
    expect run_command("check thirds binary") == refused("binary: it isn't UTF-8 text")
    expect run_command("check thirds thirds") == refused("thirds:2: expected `=` after grid")
    expect run_command("check thirds -", input: "P = (4/3, 4/3)")
      == refused("-:1: expected `line` or `cross`")
    expect run_command("check thirds -", input: "l = line A (1, 0) B")
      == refused("-:1: expected the end of the line, but found `B`")
    expect run_command("check thirds -", input: "l = line A (1, 0)\nP = cross l AB l")
      == refused("-:2: expected the end of the line, but found `l`")
    expect run_command("check thirds -", input: "P = cross A AB")
      == refused("-:1: A is a point, and a line is needed here")
    expect run_command("check thirds").exit_code == 2
  })
}

test "a lone CR ends a comment, so the goal or the step after it isn't lost" with scenarios {
  with_tool(() => {
    write_file("task", "grid 4 3\ngoal (1/2, 1/2) # and\rgoal (3/2, 3/2)\n")
    steps = each(
      "# My steps\r# go here\na = line (0, 0) (1, 1)\r\nb = line (0, 1) (1, 0)\nP = cross a b\r",
      "# My steps\r\ra = line (0, 0) (1, 1)\rb = line (0, 1) (1, 0)\rP = cross a b",
    )
    stdout = """
      3  a = line (0, 0) (1, 1)  x - y = 0
      4  b = line (0, 1) (1, 0)  x + y = 1
      5  P = cross a b           (1/2, 1/2)

      Goal not reached. Still missing:
        the point (3/2, 3/2)

      """
    expect run_command("check task -", input: steps) == CommandResult { exit_code: 1, stdout }
  })
}

// Changes one byte of a valid file, or cuts the file off there.
fn damaged(file: [u8], position: u16, new_byte: u8?) -> Text {
  var bytes = copy file
  index = Int(position) % bytes.size
  if new_byte is some(byte) { bytes[index] = byte } else { bytes.truncate(index) }
  bytes.utf8_lossy()
}

test "a damaged file causes no panic or hang" (in_steps: Bool, position: u16, new_byte: u8?) {
  _ = tasks.isolated(limits: tasks.Limits { cpu: :total(1s), memory: 1 << 28 }, () => {
    task_text = if in_steps { copy thirds } else { damaged(thirds, position, new_byte) }
    steps = if in_steps { damaged(answer, position, new_byte) } else { copy answer }
    task = challenge.parse(task_text) catch _ { return false }
    work = attempt.replay(task, steps) catch _ { return false }
    commands.check(task, work).is_success
  })
}

test "a reader that goes away ends the tool with 141" with scenarios {
  with_tool(() => {
    process = start_command("check thirds answer")
    process.close_output()
    expect process.wait_for_exit(1m) == 141
  })
}
