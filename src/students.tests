// Students who follow a sample's route, each with wasteful habits of their own.
import random
import ./construction { Construction }
import ./geometry { Line }
import ./model { known_points }
import ./paper { Item }
import ./samples { Sample }

// Plays a thorough student, who draws the first `count` lines of the route, and marks every
// crossing before each. So there are marks that aren't needed, and the last line's crossings aren't
// marked.
pub fn begun(sample: Sample, count: Int) -> Construction {
  var work = Construction(sample.paper), lines = sample.given
  for line in sample.route[..count] {
    mark_all(edit work, lines)
    [p, q, ..] = known_points(sample.paper, lines).filter(point => line.contains(point))
      else panic("it was drawable")
    lines.push(work.draw(p, q))
  }

  work
}

pub fn finished(sample: Sample) -> Construction {
  var work = begun(sample, sample.route.size)
  mark_all(edit work, sample.given + sample.route)
  work
}

fn mark_all(edit work: Construction, lines: [Line]) {
  for i, l in lines {
    for m in lines[..i] {
      _ = work.mark(l, m) catch :parallel | :off_paper(_) { continue }
    }
  }
}

// Writes a file of steps for `Sample.as_challenge`, and knows every way to refer to each item in
// it.
type Student { rng: random.Rng, steps: List<Text> = [], spellings: Map<Item, List<Text>> = Map() }

fn Student.new(sample: Sample, seed: u64) -> Student {
  var student = Student { rng: random.new(seed) }
  for point in known_points(sample.paper, []) { student.know(:point(point), point.coordinates()) }
  names = sample.as_challenge().names
  for item in sample.paper.given { student.know(item, names.describe(item)) }
  student
}

fn Student.know(edit self, item: Item, spelling: Str) {
  @spellings.get_or_insert(item, []).push(spelling)
}

// Later spellings are likelier.
fn Student.spell(edit self, item: Item) -> Text {
  choices = @spellings.get(item) else panic("it's known")
  choices[max(@rng.below(choices.size), @rng.below(choices.size))]
}

// Lists the known points on a line, or the known lines through a point, with the latest last.
fn Student.inputs_for(self, item: Item) -> List<Item> {
  @spellings.keys().filter(input => match (item, input) {
    (:line(line), :point(point)) | (:point(point), :line(line)) => line.contains(point)
    else => false
  })
}

fn Student.write(edit self, made: Item, first: Item, second: Item) {
  name = "s{@steps.size}"
  operands = [@spell(first), @spell(second)].join(" ")
  @steps.push("{name} = {if made is :line(_) { "line" } else { "cross" }} {operands}")
  @know(made, name)
}

// Plays a student who draws each line through its latest two points, and again through any two.
// Then they mark each of its crossings, even those that are known, and may use the coordinates
// later.
pub fn repetitive_steps(sample: Sample, seed: u64) -> List<Text> {
  var student = Student(sample, seed)
  lines = sample.given + sample.route
  if sample.given is [l, m] { student.mark_crossing(l, m, sample) }
  for at in sample.given.size..lines.size {
    line = Item.line(lines[at])
    var points = student.inputs_for(line)
    student.write(line, points[points.size - 1], points[points.size - 2])
    student.rng.shuffle(edit points)
    student.write(line, points[0], points[1])

    for other in lines[..at] { student.mark_crossing(lines[at], other, sample) }
  }

  student.steps
}

fn Student.mark_crossing(edit self, l: Line, m: Line, sample: Sample) {
  if geometry.crossing(l, m) is some(point) and sample.paper.covers(point) {
    @write(:point(point), :line(l), :line(m))
    @know(:point(point), point.coordinates())
  }
}

// Plays a student who marks every crossing, and keeps going back to make something again, from
// whatever is at hand.
pub fn restless_steps(sample: Sample, seed: u64) -> List<Text> {
  var student = Student(sample, seed)
  known_at_first = student.spellings.size
  lines = sample.given + sample.route
  for at, line in lines {
    if at >= sample.given.size { student.make_anyhow(:line(line)) }
    for other in lines[..at] {
      if geometry.crossing(line, other) is some(point) and sample.paper.covers(point) {
        student.make_anyhow(:point(point))
      }
    }

    made = student.spellings.keys()[known_at_first..]
    for _ in 0..student.rng.below(5) {
      if student.rng.choice(made) is some(item) { student.make_anyhow(item) }
    }
  }

  student.steps
}

fn Student.make_anyhow(edit self, item: Item) {
  var inputs = @inputs_for(item)

  // A first way is often the longest, since it goes through the latest two.
  if @spellings.has(item) or @rng.below(3) == 0 { @rng.shuffle(edit inputs) }
  @write(item, inputs[inputs.size - 2], inputs[inputs.size - 1])
}
