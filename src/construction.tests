import ./helpers { at, joining }

fn blank() -> Construction { Construction(Paper { width: 2, height: 2 }) }

test "a crossing is available only once it's marked" {
  var work = blank()
  rising = work.draw(at(0, 0), at(1, 1))
  falling = work.draw(at(0, 1), at(1, 0))
  expect work.draw(at(1, 1, 2), at(2, 1)) fails :unavailable(_)
  expect not work.reaches([:point(at(1, 1, 2))])

  expect work.mark(rising, falling) == at(1, 1, 2)
  expect work.reaches([:point(at(1, 1, 2))])
  _ = work.draw(at(1, 1, 2), at(2, 1))
  expect work.line_count() == 3
}

test "each kind of illegal step is refused" {
  var work = blank()
  low = work.draw(at(0, 0), at(2, 1))
  high = work.draw(at(0, 1), at(2, 2))
  top = work.draw(at(0, 2), at(2, 2))
  expect work.draw(at(1, 1), at(1, 1)) fails :same_point
  expect work.draw(at(0, 0), at(3, 0)) fails :unavailable(_)
  expect work.mark(low, low) fails :same_line
  expect work.mark(low, high) fails :parallel
  expect work.mark(low, top) fails :off_paper(_)
  expect work.mark(low, joining(at(0, 2), at(2, 0))) fails :unavailable(_)
  expect work.steps.size == 3
}

test "a step that makes nothing new isn't kept" {
  var work = blank()
  rising = work.draw(at(0, 0), at(1, 1))
  expect work.draw(at(2, 2), at(1, 1)) == rising
  falling = work.draw(at(0, 2), at(2, 0))
  expect work.mark(rising, falling) == at(1, 1)
  expect work.steps.size == 2
}

test "a near miss doesn't reach the goal" {
  var work = blank()
  _ = work.mark(work.draw(at(0, 0), at(1, 1)), work.draw(at(0, 1), at(1, 0)))
  half = 1 << 61
  expect not work.reaches([:point(at(half + 1, half, 2 * half))])
}
