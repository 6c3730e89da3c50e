// The paper as the search sees it: lines can be taken back, and every crossing counts as marked.
import ./construction { Construction, Step, further_lines, is_available, solves }
import ./geometry { Line, Point, are_parallel, lies_on, same_place }
import ./paper { Item, Paper, Squares }
import ./triple { Triple }

part proofs/sheet, proofs/upkeep, proofs/bound, proofs/ways, proofs/rivals

// Why a search ended without an answer.
pub type Stop = out_of_effort | out_of_memory | numbers_too_large

// The most points and lines that are held at once. The largest grid has 3.2 million lines.
const max_held = 5_000_000

// A goal point, and how many more lines have to pass through it. It's met at 0 or below.
type Target { point: Triple, lacking: Int }

// The Sets only grow at the end, so a position in one stays valid until the board is rewound.
pub type Board {
  width: Squares,
  height: Squares,
  targets: List<Target> = [],
  goal_lines: List<Triple> = [],
  points: Set<Triple> = Set(),
  lines: Set<Triple> = Set(),
  crossed: Size = 0,  // `points` has the crossings of this many lines.

  // Every line through two of the first `joined` points.
  pub readonly joins: Set<Triple> = Set(),
  joined: Size = 0,

  // Each line that would serve a goal and has a known point on it, with that point's position.
  sightings: Map<Triple, Size> = Map(),

  // The sightings that have a second point, and so can be drawn.
  pub readonly aimed: Set<Triple> = Set(),

  pub readonly effort_left: Int,

  // True once a point or a line has been left out for its size. Nothing can be ruled out after
  // that.
  pub readonly has_gaps: Bool = false,
}
  // A gap is never forgotten, even when the line that led to it is taken back.
  claim every method {
    if old @has_gaps { @has_gaps }
  }

// The sizes of a board's parts.
pub type Snapshot {
  points: Size,
  lines: Size,
  crossed: Size,
  joins: Size,
  joined: Size,
  sightings: Size,
  aimed: Size,
  pub readonly sheet: ProofOnly<Sheet>,
}
  claim @points == @sheet.points.size and @lines == @sheet.lines.size
  claim @joins == @sheet.joins.size and @aimed == @sheet.aimed.size
  claim @sightings == @sheet.sightings.size
  claim @crossed == @sheet.crossed and @joined == @sheet.joined

// One unit of effort is about one operation on a point and a line.
pub fn Board.new(start: Construction, goals: [Item], effort: Int) -> Board {
  require goals.all(goal => goal is not :point(point) or start.paper.covers(point))
  claim if succeeds and not result.has_gaps {
    result.sheet().is_sound()
      and result.sheet().shows(start)
      and result.sheet().aims_at(start, goals)
  }

  var board = Board { width: start.paper.width, height: start.paper.height, effort_left: effort }
  board.set_goals(start, goals)

  // Lines come first, so that a target which they already meet is never sighted from itself.
  points = board.draw_figure(start.items())
  board.add_points(grid_points(board.width, board.height) + points)
  board.mark_crossings()
  proof shows_all(board.sheet(), start)
  board
}

fn Board.set_goals(edit self, start: Construction, goals: [Item]) {
  proved require @targets.is_empty() and @goal_lines.is_empty()
  claim every target in @targets { target.lacking == 2 }
  claim are_different(@goal_lines) and @sheet().aims_at(start, goals)

  wanted = Set.of(goals).keys()
  for at, goal in wanted {
    invariant are_different(@goal_lines)
      and every target in @targets { is_wanted(target.point, start, goals) }
    invariant every triple in @goal_lines {
      any done in wanted[..at] { done is :line(_) and triple.stands_for(done) }
    }

    if start.has(goal) { continue }
    triple = Triple.of(goal) else fail Stop.numbers_too_large
    match goal {
      :point(_) => @targets.push(Target { point: triple, lacking: 2 })
      :line(_) => @goal_lines.push(triple)
    }
  }
}

// Draws the lines among `items`, and returns the points.
fn Board.draw_figure(edit self, items: [Item]) -> List<Triple> {
  claim @targets.map(target => target.point) == (old @targets).map(target => target.point)
  claim if succeeds and (old self).sheet().is_sound() { @sheet().is_sound() }
  claim if succeeds and not @has_gaps {
    every item in items {
      is_among(item, if item is :line(_) { @sheet().lines } else { result })
    }
  }

  var points = List<Triple>()
  for at, item in items {
    invariant @has_gaps or every done in items[..at] {
      is_among(done, if done is :line(_) { @sheet().lines } else { points })
    }

    triple = @noting_gap(Triple.of(item)) else continue
    if item is :line(_) { @draw(triple) } else { points.push(triple) }
  }

  points
}

fn grid_points(width: Squares, height: Squares) -> List<Triple> {
  claim has_grid(result, width, height + 1)

  var points = List<Triple>()
  for y in 0..height + 1 {
    for x in 0..width + 1 { points.push(Triple.grid_point(x, y)) }
  }

  points
}

fn Board.add_points(edit self, points: [Triple]) {
  claim if succeeds {
    @follows(old self) and every point in points { @sheet().points.has(point) }
  }

  for point in points { @add_point(point) }
}

fn Board.spend(edit self, effort: Int) {
  if effort > @effort_left { fail Stop.out_of_effort }
  if @points.size + @joins.size + @sightings.size > max_held { fail Stop.out_of_memory }
  @effort_left -= effort
}

fn Board.noting_gap(edit self, triple: Triple?) -> Triple? {
  if triple is none { @has_gaps = true }
  triple
}

pub fn Board.is_drawn(self, line: Triple) -> Bool {
  claim result == @sheet().lines.has(line)

  @lines.has(line)
}

// The new line's crossings aren't points until `mark_crossings` is called.
pub fn Board.draw(edit self, line: Triple) {
  claim if succeeds { @sheet() == (old self).sheet().with_line(line) }
  claim if succeeds and (old self).sheet().is_sound() { @sheet().is_sound() }

  proof drawing_is_sound(@sheet(), line)
  @spend(1 + @targets.size)
  @lines.add(line)
  for edit target in @targets {
    if line.touches(target.point) { target.lacking -= 1 }
  }
}

// Brings `points` up to date. It's left until they're needed, since most lines lead nowhere.
pub fn Board.mark_crossings(edit self) {
  claim if succeeds { @follows(old self) and @sheet().is_crossed() }
  claim @joined == old @joined

  for at in @crossed..@lines.size {
    invariant @follows(old self)
    invariant @has_gaps or every j in @crossed..at { @sheet().has_crossings(j, j) }

    @spend(at)
    spec before = self
    for earlier in 0..at {
      invariant @follows(before)
      invariant @has_gaps or @sheet().has_crossings(at, earlier)

      point = @noting_gap(@lines.key_at(at).cross(@lines.key_at(earlier))) else continue
      if point.is_within(@width, @height) { @add_point(point) }
    }
  }

  spec marked = @sheet()
  @crossed = @lines.size
  proof filling_in_is_sound(marked, @sheet())
}

fn Board.add_point(edit self, point: Triple) {
  claim if succeeds { @follows(old self) and @sheet().points.has(point) }

  spec was = @sheet()
  position = @points.size
  if not @points.add(point) { return }
  @spend(1 + @targets.size + @goal_lines.size)
  for at in 0..@targets.size {
    invariant was.sightings.is_prefix_of(@sheet().sightings)
      and was.aimed.is_prefix_of(@sheet().aimed)
    invariant @has_gaps or not old @has_gaps
    invariant @has_gaps or every i in 0..at { @sheet().sights_target(position, was.targets[i]) }

    if @targets[at].lacking <= 0 { continue }
    if @noting_gap(point.cross(@targets[at].point)) is some(line) { @sight(line, position) }
  }

  spec before = @sheet()
  for at in 0..@goal_lines.size {
    invariant before.sightings.is_prefix_of(@sheet().sightings)
      and before.aimed.is_prefix_of(@sheet().aimed)
    invariant every i in 0..at { @sheet().sights_line(position, @goal_lines[i]) }

    if @goal_lines[at].touches(point) { @sight(@goal_lines[at], position) }
  }

  prove @has_gaps or @sheet().sights_goals(position)
  proof filling_in_is_sound(was, @sheet())
}

fn Board.sight(edit self, line: Triple, position: Size) {
  claim @sheet().is_sighted(line, position)
  claim (old self).sheet().sightings.is_prefix_of(@sheet().sightings)
  claim (old self).sheet().aimed.is_prefix_of(@sheet().aimed)

  if @sightings.get_or_insert(line, position) != position { @aimed.add(line) }
}

// Brings `joins` up to date. It's slow, so it's left until they're needed.
pub fn Board.join_points(edit self) {
  claim if succeeds { @follows(old self) and @sheet().is_joined() }

  for at in @joined..@points.size {
    invariant (old self).sheet().joins.is_prefix_of(@sheet().joins)
    invariant @has_gaps
      or (not old @has_gaps and every j in @joined..at { @sheet().has_joins(j, j) })

    @spend(at)
    spec before = self
    for earlier in 0..at {
      invariant before.sheet().joins.is_prefix_of(@sheet().joins)
      invariant @has_gaps or (not before.has_gaps and @sheet().has_joins(at, earlier))

      line = @noting_gap(@points.key_at(at).cross(@points.key_at(earlier))) else continue
      @joins.add(line)
    }
  }

  @joined = @points.size
  proof filling_in_is_sound((old self).sheet(), @sheet())
}

// Returns a number of further lines that any solution has to draw, which is 0 only if every goal is
// met. Each goal line counts, and so does each line that a target lacks, unless it might be one
// that has been counted already. So every line that's counted serves a goal that isn't met yet.
pub fn Board.lines_needed(edit self) -> Int {
  claim if succeeds {
    result >= 0 and (@sheet().needs(result) or not @sheet().is_sound())
  }

  claim @sheet() == (old self).sheet() and @has_gaps == old @has_gaps

  spec sheet = @sheet()
  @spend(@goal_lines.size)
  var needed = @goal_lines.count(line => not @lines.has(line))
  proof counting_begins(sheet)
  for at in 0..@targets.size {
    invariant needed >= 0 and (sheet.needs_before(at, needed) or not sheet.is_sound())

    proof counting_goes_on(sheet, at, needed)
    if @targets[at].lacking <= 0 { continue }
    @spend(at + @goal_lines.size)
    shared = @shared_lines(at)
    proof a_target_adds(sheet, at, needed, shared)
    needed += max(@targets[at].lacking - shared, 0)
  }

  needed
}

// Counts the undrawn lines through a target that also serve a goal line or an earlier target. It
// stops at 2, since no target lacks more.
fn Board.shared_lines(self, at: Size) -> Int {
  claim @sheet().shares_at_most(at, result)

  spec sheet = @sheet()
  point = @targets[at].point
  proof meets_as_its_line(point)
  var first: Triple? = none
  for i, line in @goal_lines {
    invariant every l: Line {
      if passes_through(l, point)
          and not sheet.holds(:line(l))
          and is_among(:line(l), @goal_lines[..i]) {
        first is some(triple) and triple.stands_for(:line(l))
      }
    }

    if not line.touches(point) or @lines.has(line) { continue }
    if first is not none { return 2 }
    first = line
  }

  for i, other in @targets[..at] {
    invariant every l: Line {
      if passes_through(l, point) and not sheet.holds(:line(l)) and sheet.serves(l, i) {
        first is some(triple) and triple.stands_for(:line(l))
      }
    }

    if other.lacking <= 0 { continue }
    line = point.cross(other.point) else return 2  // Counting too many is safe.
    if @lines.has(line) or first == line { continue }
    if first is not none { return 2 }
    first = line
  }

  if first is none { 0 } else { 1 }
}

pub fn Board.snapshot(self) -> Snapshot {
  claim result.sheet == @sheet()

  Snapshot {
    points: @points.size,
    lines: @lines.size,
    crossed: @crossed,
    joins: @joins.size,
    joined: @joined,
    sightings: @sightings.size,
    aimed: @aimed.size,
    sheet: proof_only(@sheet()),
  }
}

pub fn Board.rewind(edit self, to: Snapshot) {
  claim if (old self).sheet().extends(to.sheet) { @sheet() == to.sheet }
  claim @has_gaps == old @has_gaps

  spec was = @sheet()
  for at in to.lines..@lines.size {
    invariant @targets.size == was.targets.size
    invariant if to.lines <= was.lines.size {
      every i, target in @targets {
        target.point == was.targets[i].point
          and target.lacking
            == was.targets[i].lacking + lines_through(target.point, was.lines[to.lines..at])
      }
    }

    line = @lines.key_at(at)
    for edit target in @targets {
      if line.touches(target.point) { target.lacking += 1 }
    }
  }

  prove if was.extends(to.sheet) {
    every i, target in @targets { target.lacking == to.sheet.targets[i].lacking }
  } by {
    prove was.lines == to.sheet.lines + was.lines[to.lines..]
  }

  truncate(edit @points, to.points)
  truncate(edit @lines, to.lines)
  truncate(edit @joins, to.joins)
  truncate(edit @aimed, to.aimed)
  while @sightings.size > to.sightings {
    invariant @sightings.entry_list().is_prefix_of(was.sightings)

    @sightings.swap_remove(@sightings.key_at(@sightings.size - 1))
  }

  @crossed = to.crossed
  @joined = to.joined
}

fn truncate(edit set: Set<Triple>, size: Size) {
  claim set.keys().is_prefix_of((old set).keys()) and set.size == min(size, old set.size)

  while set.size > size { set.swap_remove(set.key_at(set.size - 1)) }
}

// Returns two points on each line that was drawn after `start`.
pub fn Board.lines_since(self, start: Snapshot) -> List<(Point, Point)> {
  List.filled_by(@lines.size - start.lines, at => @first_points_on(@lines.key_at(start.lines + at)))
}

// These are the first two to have been known, so they were known before the line was drawn.
fn Board.first_points_on(self, line: Triple) -> (Point, Point) {
  var first: Point? = none
  for point in @points {
    if not line.touches(point) { continue }
    if first is some(earlier) { return (earlier, point.to_point()) }
    first = point.to_point()
  }

  panic("a line joins two known points")
}
