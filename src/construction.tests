import ./helpers { at, joining }

fn blank() -> Construction { Construction(Paper { width: 2, height: 2 }) }

test "a crossing is available only once it's marked" {
  var work = blank()
  rising = work.draw(at(0, 0), at(1, 1))
  falling = work.draw(at(0, 1), at(1, 0))
  expect work.draw(at(1, 1, 2), at(2, 1)) fails :unavailable(_)
  expect not work.reaches([:point(at(1, 1, 2))])

  expect work.mark(rising, falling) == at(1, 1, 2)
  expect work.reaches([:point(at(1, 1, 2))])
  _ = work.draw(at(1, 1, 2), at(2, 1))
  expect work.line_count() == 3
}

test "each kind of illegal step is refused" {
  var work = blank()
  low = work.draw(at(0, 0), at(2, 1))
  high = work.draw(at(0, 1), at(2, 2))
  top = work.draw(at(0, 2), at(2, 2))
  expect work.draw(at(1, 1), at(1, 1)) fails :same_point
  expect work.draw(at(0, 0), at(3, 0)) fails :unavailable(_)
  expect work.mark(low, low) fails :same_line
  expect work.mark(low, high) fails :parallel
  expect work.mark(low, top) fails :off_paper(_)
  expect work.mark(low, joining(at(0, 2), at(2, 0))) fails :unavailable(_)
  expect work.steps.size == 3
}

test "a step that makes nothing new isn't kept" {
  var work = blank()
  rising = work.draw(at(0, 0), at(1, 1))
  expect work.draw(at(2, 2), at(1, 1)) == rising
  falling = work.draw(at(0, 2), at(2, 0))
  expect work.mark(rising, falling) == at(1, 1)
  expect work.steps.size == 2
}

test "a near miss doesn't reach the goal" {
  var work = blank()
  _ = work.mark(work.draw(at(0, 0), at(1, 1)), work.draw(at(0, 1), at(1, 0)))
  half = 1 << 61
  expect not work.reaches([:point(at(half + 1, half, 2 * half))])
}

// Plays moves that are chosen by number from what's available, and passes over the illegal ones.
fn played(moves: [(Bool, u8, u8)]) -> Construction {
  var work = blank(), lines = List<Line>()
  var points = List.filled_by(9, i => at(i % 3, i / 3))
  for (is_mark, first, second) in moves {
    if is_mark and not lines.is_empty() {
      (l, m) = (lines[Int(first) % lines.size], lines[Int(second) % lines.size])
      points.insert(0, work.mark(l, m) catch _ { continue })
    } else {
      (p, q) = (points[Int(first) % points.size], points[Int(second) % points.size])
      lines.push(work.draw(p, q) catch _ { continue })
    }
  }

  work
}

// Returns true if the steps, less the one at `skipped`, are legal and reach the goals.
fn works_without(steps: [Step], skipped: Int, goals: [Item]) -> Bool {
  var work = blank()
  for i, step in steps {
    if i == skipped { continue }
    match step {
      :draw(_, p, q) => _ = work.draw(p, q) catch _ { return false }
      :mark(_, l, m) => _ = work.mark(l, m) catch _ { return false }
    }
  }

  work.reaches(goals)
}

test "every step that trimming keeps is needed" (moves: List<(Bool, u8, u8)>, picks: [u8; 2]) {
  work = played(moves)
  if work.steps.is_empty() { return }
  goals = picks.map(pick => work.steps[work.steps.size - 1 - Int(pick) % work.steps.size].made())
  steps = work.trimmed(goals).steps
  expect works_without(steps, -1, goals)
  for skipped in 0..steps.size { expect not works_without(steps, skipped, goals) }
}
