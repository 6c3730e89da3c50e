// The command line: reads the files, runs a command and chooses the exit code.
import cli
import io
import system
import ./attempt { Attempt, IllegalStep }
import ./challenge { Challenge }
import ./commands { Report }
import ./notation { Mistake }

// Checks and solves graph paper challenges that allow only an unmarked ruler.
type Command =
  | check(challenge: cli.File, steps: cli.FileOrDash)           // replay a student's steps
  | hint(challenge: cli.File, steps: cli.FileOrDash?, Bound)    // suggest the next line
  | shorten(challenge: cli.File, steps: cli.FileOrDash, Bound)  // look for a shorter construction
  | solve(challenge: cli.File, steps: cli.FileOrDash?, Bound)   // find or finish a construction
  | show(challenge: cli.File)                                   // list the figure and the goals

// How much the search may do, in millions of operations.
type Effort = Int where 1 <= it <= Int.max_value() / 1_000_000

data Bound {
  effort: Effort = 100,  // how hard to search, in millions of operations
}

Command is cli.Cli
Bound is cli.Cli { effort as "--effort N" }

fn Bound.operations(self) -> Int { @effort * 1_000_000 }

// A file that can't be read or understood.
type BadInput { message: Text }

fn bad_input(file_name: Str, mistake: Mistake) -> BadInput {
  place = if mistake.line_number is some(number) { "{file_name}:{number}" } else { "{file_name}" }
  BadInput { message: "{place}: {mistake.message}" }
}

fn read_text(file_name: Str, path: Path?) -> Text {
  bytes = io.reader_or_stdin(path).read_all() catch e { fail BadInput { message: e.unquoted() } }
  bytes.into_text() else fail BadInput { message: "{file_name}: it isn't UTF-8 text" }
}

fn read_challenge(file: cli.File) -> Challenge {
  text = read_text(file.text(), file.path())
  challenge.parse(text) catch mistake { fail bad_input(file.text(), mistake) }
}

fn read_attempt(task: Challenge, file: cli.FileOrDash) -> Attempt {
  text = read_text(file.text(), file.path())
  attempt.replay(task, text) catch Mistake(mistake) { fail bad_input(file.text(), mistake) }
}

fn run(command: Command) -> Report {
  // The report is that of the command that was asked for.
  claim if succeeds {
    match command {
      :check(_, _) => commands.check returned result
      :hint(_, _, _) => commands.hint returned result
      :shorten(_, _, _) => commands.shorten returned result
      :solve(_, none, _) => commands.solve returned result
      :solve(_, some(_), _) => commands.finish returned result
      :show(_) => commands.show returned result
    }
  }

  // A hint is about the student's own steps, if there are any.
  claim before commands.hint(_, so_far, _) {
    command is :hint(_, none, _) or read_attempt returned so_far
  }

  // So is a construction that's finished.
  claim before commands.finish(_, so_far, _) { read_attempt returned so_far }

  match command {
    :check(challenge_file, steps_file) => {
      task = read_challenge(challenge_file)
      commands.check(task, read_attempt(task, steps_file))
    }
    :hint(challenge_file, steps_file, bound) => {
      task = read_challenge(challenge_file)
      so_far = if steps_file is some(file) { read_attempt(task, file) } else { Attempt(task) }
      commands.hint(task, so_far, bound.operations())
    }
    :shorten(challenge_file, steps_file, bound) => {
      task = read_challenge(challenge_file)
      commands.shorten(task, read_attempt(task, steps_file), bound.operations())
    }
    :solve(challenge_file, none, bound) =>
      commands.solve(read_challenge(challenge_file), bound.operations())
    :solve(challenge_file, some(steps_file), bound) => {
      task = read_challenge(challenge_file)
      commands.finish(task, read_attempt(task, steps_file), bound.operations())
    }
    :show(challenge_file) => commands.show(read_challenge(challenge_file))
  }
}

fn main() -> u8 {
  // Unless output was lost, a command's report is all that's printed, and it sets the exit code.
  claim every run(_) returned report {
    result == 3 or (io.printed() == report.text and result == if report.is_success { 0 } else { 1 })
  }

  // An illegal step, or a file that can't be understood, is never a success.
  claim if run called and result == 0 { run returned _ }

  command = cli.read<Command>("ruler") catch e { return cli.report(e) }
  report = run(command) catch e {
    match e {
      BadInput(bad) => return io.report(2, "ruler: {system.unquoted_line(bad.message)}")
      IllegalStep(step) => Report {
        text: "The step on line {step.line_number} breaks the rules: {step.reason}.\n",
        is_success: false,
      }
    }
  }

  io.with_stdout(add => add(report.text)) catch e {
    return io.report(3, "ruler: the output is incomplete: {e}")
  }

  if report.is_success { 0 } else { 1 }
}
