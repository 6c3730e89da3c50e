// Looks for the fewest further lines that reach the goals, by trying every way with one line, then
// with two, and so on. What it finds is replayed under the rules before anyone sees it.
import ./board { Board, Sheet, Stop }
import ./construction {
  Construction, completes, further_lines, needs_no_line, solves, wastes_nothing,
}
import ./geometry { Line, Point, are_parallel, lies_on }
import ./paper { Item }

part proofs/search

pub type Outcome =
  | found(Construction)  // the start with steps that reach the goals
  | none_within_limit    // every way with up to `max_lines` has been ruled out
  | impossible           // every way has been ruled out, however long
  | stopped(Stop)

// Every way with fewer than `at_least` further lines has been ruled out, whatever the outcome.
pub data Findings { outcome: Outcome, at_least: Int, effort_left: Int }

// Every construction that goes on from `start` to the goals has at least `count` lines in all, and
// one that starts over saves no more than the lines of `start`.
pub spec fn takes_at_least(count: Int, start: Construction, goals: [Item]) -> Bool {
  every rival: Construction {
    if solves(rival, start.paper, goals) {
      further_lines(rival, start) >= count - start.line_count()
    }
  }
}

// No construction on this paper reaches the goals, whether or not it goes on from `start`.
pub spec fn is_out_of_reach(start: Construction, goals: [Item]) -> Bool {
  every rival: Construction { not solves(rival, start.paper, goals) }
}

pub fn search(start: Construction, goals: [Item], effort: Int, max_lines: Int? = none) -> Findings {
  claim if result.outcome is :found(work) { completes(work, start, goals) }
  claim if result.outcome is :found(work) { wastes_nothing(work.steps, goals, start.steps) }

  // Nothing is missed, whatever the effort. src/proofs/ways.stet has the heart of the argument.
  claim takes_at_least(start.line_count() + result.at_least, start, goals)
  claim if result.outcome is :impossible { is_out_of_reach(start, goals) }

  first_board = Board(start, goals, effort) catch stop {
    return Findings { outcome: :stopped(stop), at_least: 0, effort_left: 0 }
  }

  var explorer = Explorer { board: first_board }, at_least = 0
  {
    beginning = explorer.board.snapshot()
    var limit = explorer.board.lines_needed()
    spec first = explorer.board
    proof too_few(first.sheet(), first.sheet(), start, goals, limit)
    loop {
      invariant explorer.board.follows(first) and explorer.has_hit_limit

      // `at_least` is always true, and `limit` is too until there's a gap.
      invariant takes_at_least(start.line_count() + at_least, start, goals)
      invariant explorer.board.has_gaps or takes_at_least(start.line_count() + limit, start, goals)

      if not explorer.board.has_gaps { at_least = limit }
      if max_lines is some(most) and limit > most { break }

      explorer.has_hit_limit = false
      spec sheet = explorer.board.sheet()
      if explorer.explore(limit, 0) {
        work = replay(start, explorer.board.lines_since(beginning), goals)
        return Findings { outcome: :found(work), at_least, effort_left: explorer.board.effort_left }
      }

      proof too_few(first.sheet(), sheet, start, goals, limit + 1)
      proof none_at_all(first.sheet(), sheet, start, goals)
      if not explorer.has_hit_limit { break }
      limit += 1
    }

    if explorer.board.has_gaps { fail Stop.numbers_too_large }
    Findings {
      outcome: if explorer.has_hit_limit { :none_within_limit } else { :impossible },
      at_least,
      effort_left: explorer.board.effort_left,
    }
  } catch stop {
    Findings { outcome: :stopped(stop), at_least, effort_left: explorer.board.effort_left }
  }
}

// If a whole pass never hits its limit, a higher limit would find nothing more.
type Explorer { board: Board, has_hit_limit: Bool = true }

// Returns true, with the lines left on the board, if `lines_left` more of them can meet the goals.
//
// Each set of lines is tried in just one order, which is that of `joins`, from the position `first`
// on. That loses nothing: a line only ever adds points, so any set can be drawn by always taking
// its earliest line in `joins`, and the lines that this opens up are added at the end.
fn Explorer.explore(edit self, lines_left: Int, first: Size) -> Bool {
  spec was = (old @board).sheet()
  claim if succeeds and not result { @board.follows(old @board) }

  // If it finds no way, there's none that short, and none at all unless it has hit its limit.
  claim if succeeds and not result and not @board.has_gaps and was.is_sound() {
    not was.can_finish(:joins, first, lines_left)
      and (@has_hit_limit or not was.can_finish(:joins, first, none))
  }

  claim @has_hit_limit or not old @has_hit_limit

  needed = @board.lines_needed()
  if needed == 0 { return true }
  if needed >= lines_left {
    @has_hit_limit = true
    proof board.a_way_with_no_spare_line_aims(was, needed, first, lines_left)
    return @aim(lines_left, 0)
  }

  @board.mark_crossings()
  @board.join_points()
  before = @board.snapshot()
  spec sheet = @board.sheet()
  proof board.filling_in_keeps_ways(was, sheet, :joins, first, lines_left)
  proof board.filling_in_keeps_ways(was, sheet, :joins, first, none)
  for at in first..@board.joins.size {
    invariant @board.sheet() == sheet
      and @board.follows(old @board)
      and (@has_hit_limit or not old @has_hit_limit)
    invariant if not @board.has_gaps and was.is_sound() {
      (if was.can_finish(:joins, first, lines_left) { sheet.can_finish(:joins, at, lines_left) })
        and if was.can_finish(:joins, first, none) {
          @has_hit_limit or sheet.can_finish(:joins, at, none)
        }
    }

    proof board.a_way_takes_or_leaves(sheet, :joins, at, lines_left)
    proof board.a_way_takes_or_leaves(sheet, :joins, at, none)
    line = @board.joins.key_at(at)
    if @board.is_drawn(line) { continue }
    @board.draw(line)
    if @explore(lines_left - 1, at + 1) { return true }
    proof board.can_be_rewound(sheet, line, @board.sheet())
    @board.rewind(before)
  }

  proof board.a_way_takes_some_choice(was, sheet, needed, :joins, lines_left)
  proof board.a_way_takes_some_choice(was, sheet, needed, :joins, none)
  false
}

// Like `explore`, once there's no line to spare. Each has to serve a goal, so only `aimed` is
// tried.
fn Explorer.aim(edit self, lines_left: Int, first: Size) -> Bool {
  spec was = (old @board).sheet()
  claim if succeeds and not result { @board.follows(old @board) }
  claim if succeeds and not result and not @board.has_gaps and was.is_sound() {
    not was.can_finish(:aimed, first, lines_left)
  }

  claim @has_hit_limit == old @has_hit_limit

  needed = @board.lines_needed()
  if needed == 0 { return true }
  if needed > lines_left { return false }

  @board.mark_crossings()
  before = @board.snapshot()
  spec sheet = @board.sheet()
  proof board.filling_in_keeps_ways(was, sheet, :aimed, first, lines_left)
  for at in first..@board.aimed.size {
    invariant @board.sheet() == sheet
      and @board.follows(old @board)
      and @has_hit_limit == old @has_hit_limit
    invariant if not @board.has_gaps
        and was.is_sound()
        and was.can_finish(:aimed, first, lines_left) {
      sheet.can_finish(:aimed, at, lines_left)
    }

    proof board.a_way_takes_or_leaves(sheet, :aimed, at, lines_left)
    line = @board.aimed.key_at(at)
    if @board.is_drawn(line) { continue }
    @board.draw(line)
    if @aim(lines_left - 1, at + 1) { return true }
    proof board.can_be_rewound(sheet, line, @board.sheet())
    @board.rewind(before)
  }

  proof board.a_way_takes_some_choice(was, sheet, needed, :aimed, lines_left)
  false
}

// Draws a line through each pair of points, and marks those points and the goals as they're needed.
fn replay(start: Construction, pairs: [(Point, Point)], goals: [Item]) -> Construction {
  claim completes(result, start, goals)
  claim wastes_nothing(result.steps, goals, start.steps)

  var work = start
  {
    for (p, q) in pairs {
      mark_if_new(edit work, p)
      mark_if_new(edit work, q)
      _ = work.draw(p, q)
    }

    for goal in goals {
      if goal is :point(point) { mark_if_new(edit work, point) }
    }
  } catch _ {
    panic("the search proposed an illegal step")
  }

  // A crossing may have been marked with a line that was too large for the board, which leaves one
  // of the search's own lines unused.
  kept = work.trimmed_after(start, goals)
  if not kept.reaches(goals) { panic("the search missed a goal") }
  kept
}

fn mark_if_new(edit work: Construction, point: Point) {
  if work.has(:point(point)) { return }
  (l, m) = first_two_through(point, work.lines())
    else panic("the search used a point where no lines cross")
  _ = work.mark(l, m)
}

// Reaches the goals just by marking them, if it can. Unlike the board, this has no limits.
pub fn by_marking(start: Construction, goals: [Item]) -> Construction? {
  claim if needs_no_line(start, goals) { result is not none }
  claim if result is some(work) {
    completes(work, start, goals)
      and wastes_nothing(work.steps, goals, start.steps)
      and work.line_count() == start.line_count()
  }

  lines = start.lines()
  var work = start
  for at, goal in goals {
    invariant identical(work.paper, start.paper) and start.steps.is_prefix_of(work.steps)
    invariant every done in goals[..at] { work.has(done) }
    invariant every step in work.steps[start.steps.size..] {
      step is :mark(_, _, _) and goals.has(step.made())
    }

    if work.has(goal) { continue }
    :point(point) = goal else return none
    if not start.paper.covers(point) { return none }
    (l, m) = try first_two_through(point, lines)
    _ = work.mark(l, m) catch _ { panic("two lines through a point on the paper cross there") }
  }

  if not work.reaches(goals) { panic("each goal has been marked") }
  work
}

fn first_two_through(point: Point, lines: [Line]) -> (Line, Line)? {
  claim if result is some((l, m)) {
    lines.has(l)
      and lines.has(m)
      and not are_parallel(l, m)
      and lies_on(point, l)
      and lies_on(point, m)
  }

  claim every l in lines {
    every m in lines {
      if l != m and lies_on(point, l) and lies_on(point, m) { result is not none }
    }
  }

  at = try lines.find_where(line => line.contains(point))
  (l, m) =
    (lines[at], try lines[at..].first_where(line => line.contains(point) and line != lines[at]))
  prove not are_parallel(l, m) by {
    if are_parallel(l, m) { geometry.one_parallel_through_a_point(point, l, m) }
  }

  (l, m)
}
