import ./geometry
import ./helpers { at, joining }

const sheet = Paper { width: 4, height: 3 }

expect sheet.overlap(joining(at(0, 0), at(4, 3))) == :segment
expect sheet.overlap(joining(at(-1, -1), at(0, 0))) == :segment
expect sheet.overlap(joining(at(-2, 3), at(9, 3))) == :segment
expect sheet.overlap(joining(at(0, 0), at(3, -2))) == :corner
expect sheet.overlap(joining(at(10, 0), at(0, 10))) == :nothing
expect sheet.overlap(joining(at(5, 0), at(5, 1))) == :nothing

// A plain model: a line comes onto the paper and leaves it where it crosses the edges.
fn points_on_edges(paper: Paper, line: Line) -> Set<Point> {
  corners = [at(0, 0), at(paper.width, 0), at(paper.width, paper.height), at(0, paper.height)]
  var points = Set<Point>()
  for i, corner in corners {
    edge = joining(corner, corners[(i + 1) % 4])
    if geometry.crossing(line, edge) is some(point) and paper.covers(point) { points.add(point) }
  }

  points
}

test "the overlap agrees with crossing the edges, for lines on and around the paper" {
  paper = Paper { width: each(1, 2, max_squares), height: each(1, 3, max_squares) }

  // These are in halves of a square.
  var points = List<Point>()
  for x in [-2, -1, 0, 1, 2 * paper.width, 2 * paper.width + 1] {
    for y in [-2, -1, 0, 1, 2 * paper.height, 2 * paper.height + 1] { points.push(at(x, y, 2)) }
  }

  for i, p in points {
    for q in points[..i] {
      line = joining(p, q)
      expected: Overlap = match points_on_edges(paper, line).size {
        0 => :nothing
        1 => :corner
        else => :segment
      }

      expect paper.overlap(line) == expected
    }
  }
}
