// Draws random challenges, each with a route to its goals.
import random
import ./challenge { Challenge }
import ./geometry { Line }
import ./helpers { at }
import ./model { drawable, known_points }
import ./notation { Names }
import ./paper { Item, Paper }

// The `given` lines are on the paper, and those of `route` lead from there to the goals.
pub data Sample { paper: Paper, given: List<Line>, route: List<Line>, goals: List<Item> }

// Draws random lines on a small sheet, and sets some of what they make as the goals. So the goals
// can be reached, and often share lines.
pub fn random_sample(seed: u64, width: Int, height: Int, line_count: Int) -> Sample {
  var rng = random.new(seed), paper = Paper { width, height }, lines = List<Line>()
  if rng.below(3) == 0 {
    paper.given.add(:point(at(1 + rng.below(4), rng.below(6), 5)))
  }

  given_count = rng.below(3)
  for _ in 0..given_count + line_count {
    // Lines through the latest points come last, and make for deeper goals.
    choices = drawable(known_points(paper, lines), lines)
    lines.push(choices[max(rng.below(choices.size), rng.below(choices.size))])
  }

  given = copy lines[..given_count]
  for line in given { paper.given.add(:line(line)) }
  points = known_points(paper, lines)
  goals = List.filled_by(1 + rng.below(3), _ => {
    if rng.below(4) == 0 {
      Item.line(lines[lines.size - 1 - rng.below(line_count)])
    } else {
      Item.point(points[points.size - 1 - rng.below(4)])
    }
  })

  Sample { paper, given, route: copy lines[given_count..], goals }
}

// The names are those that a transcript would like for itself, each on the other kind of item.
pub fn Sample.as_challenge(self) -> Challenge {
  var names = Names()
  for at, item in @paper.given.keys() {
    names.define(if item is :line(_) { "P{at + 1}" } else { "l{at + 1}" }, item)
  }

  Challenge { paper: @paper, names, goals: @goals }
}
