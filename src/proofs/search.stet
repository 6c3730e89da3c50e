// What a pass over the board shows about every construction.
part of search

spec fn is_set_up(sheet: Sheet, start: Construction, goals: [Item]) -> Bool {
  sheet.is_sound() and sheet.shows(start) and sheet.aims_at(start, goals)
}

// `first` is the sheet as it was set up, and `sheet` is where a pass began.
proof fn too_few(first: Sheet, sheet: Sheet, start: Construction, goals: [Item], count: Int) {
  require sheet.fills_in(first)

  spec is_ruled_out = is_set_up(first, start, goals)
    and (first.needs(count) or not sheet.can_finish(:joins, 0, count - 1))
  claim if is_ruled_out { takes_at_least(start.line_count() + count, start, goals) }

  prove every rival: Construction {
    if is_ruled_out and solves(rival, start.paper, goals) { further_lines(rival, start) >= count }
  } by {
    board.a_rival_is_a_way(first, start, goals, rival)
  }
}

proof fn none_at_all(first: Sheet, sheet: Sheet, start: Construction, goals: [Item]) {
  require sheet.fills_in(first)

  spec is_ruled_out = is_set_up(first, start, goals) and not sheet.can_finish(:joins, 0, none)
  claim if is_ruled_out { is_out_of_reach(start, goals) }

  prove every rival: Construction {
    if is_ruled_out and solves(rival, start.paper, goals) { false }
  } by {
    board.a_rival_is_a_way(first, start, goals, rival)
  }
}

// A construction with no line of its own can only have marked crossings of the given lines.
pub proof fn some_line_is_needed(blank: Construction, goals: [Item]) {
  require blank.steps.is_empty(), not needs_no_line(blank, goals)
  claim takes_at_least(1, blank, goals)

  prove every rival: Construction {
    if solves(rival, blank.paper, goals) and rival.line_count() == 0 { false }
  } by {
    prove every step in rival.steps { step.made() is not :line(_) }
    prove every goal in goals { needs_no_line(blank, [goal]) } by {
      if rival.steps.find_where(step => step.made() == goal) is some(at)
          and rival.steps[at] is :mark(point, l, m) {
        prove blank.has(:line(l)) and blank.has(:line(m)) and l != m
      }
    }
  }
}
