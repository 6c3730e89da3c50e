// What a pass over the board shows about every construction.
part of search

proof fn no_line_is_lost(start: Construction, goals: [Item]) {
  claim takes_at_least(start.line_count(), start, goals)

  prove every rival: Construction {
    if completes(rival, start, goals) { rival.line_count() >= start.line_count() }
  } by {
    prove rival.steps == start.steps + rival.steps[start.steps.size..]
  }
}

spec fn is_set_up(sheet: Sheet, start: Construction, goals: [Item]) -> Bool {
  sheet.is_sound() and sheet.shows(start) and sheet.aims_at(start, goals)
}

// `first` is the sheet as it was set up, and `sheet` is where a pass began.
proof fn too_few(first: Sheet, sheet: Sheet, start: Construction, goals: [Item], count: Int) {
  require sheet.fills_in(first)

  spec is_ruled_out = is_set_up(first, start, goals)
    and (first.needs(count) or not sheet.can_finish(false, 0, count - 1))
  claim if is_ruled_out { takes_at_least(start.line_count() + count, start, goals) }

  prove every rival: Construction {
    if is_ruled_out and completes(rival, start, goals) {
      rival.line_count() >= start.line_count() + count
    }
  } by {
    more = rival.line_count() - start.line_count()
    board.a_rival_is_a_way(first, start, goals, rival)
    board.a_way_is_long_enough(first, count, false, 0, more)
    board.filling_in_keeps_ways(first, sheet, false, 0, more)
    board.more_lines_would_do(sheet, more, count - 1)
  }
}

proof fn none_at_all(first: Sheet, sheet: Sheet, start: Construction, goals: [Item]) {
  require sheet.fills_in(first)

  spec is_ruled_out = is_set_up(first, start, goals) and not sheet.can_finish(false, 0, none)
  claim if is_ruled_out { is_out_of_reach(start, goals) }

  board.filling_in_keeps_ways(first, sheet, false, 0, none)
  prove every rival: Construction {
    if is_ruled_out and completes(rival, start, goals) { false }
  } by {
    board.a_rival_is_a_way(first, start, goals, rival)
  }
}
