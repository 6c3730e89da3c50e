// The board as proofs see it: its parts as lists, without its effort or its gaps.
part of board

pub spec data Sheet {
  width: Int,
  height: Int,
  targets: List<ExactTarget>,
  goal_lines: List<Triple>,
  points: List<Triple>,
  lines: List<Triple>,
  crossed: Int,
  joins: List<Triple>,
  joined: Int,
  sightings: List<MapEntry<Triple, Size>>,
  aimed: List<Triple>,
}

// A Target, with no limit on its number.
pub spec data ExactTarget { point: Triple, lacking: Int }

pub spec fn Sheet.sights_each_line_once(self) -> Bool {
  every a in @sightings {
    every b in @sightings {
      if a.key == b.key { a.value == b.value }
    }
  }
}

pub spec fn Board.sheet(self) -> Sheet {
  claim result.sights_each_line_once()

  Sheet {
    width: @width,
    height: @height,
    targets: @targets.map(target => ExactTarget { point: target.point, lacking: target.lacking }),
    goal_lines: @goal_lines,
    points: @points.keys(),
    lines: @lines.keys(),
    crossed: @crossed,
    joins: @joins.keys(),
    joined: @joined,
    sightings: @sightings.entry_list(),
    aimed: @aimed.keys(),
  }
}

spec fn lines_through(point: Triple, lines: [Triple]) -> Int {
  lines.count(line => meet(line, point))
}

spec fn meet(a: Triple, b: Triple) -> Bool { a.x * b.x + a.y * b.y + a.w * b.w == 0 }

pub spec fn Sheet.with_line(self, line: Triple) -> Sheet {
  Sheet {
    ..self,
    lines: if @lines.has(line) { @lines } else { @lines + [line] },
    targets: @targets.map(target => ExactTarget {
      point: target.point,
      lacking: target.lacking - Int(meet(line, target.point)),
    }),
  }
}

// This is the `earlier` sheet, with more at the ends of its lists.
pub spec fn Sheet.extends(self, earlier: Sheet) -> Bool {
  @width == earlier.width
    and @height == earlier.height
    and @goal_lines == earlier.goal_lines
    and earlier.points.is_prefix_of(@points)
    and earlier.lines.is_prefix_of(@lines)
    and earlier.joins.is_prefix_of(@joins)
    and earlier.sightings.is_prefix_of(@sightings)
    and earlier.aimed.is_prefix_of(@aimed)
    and @targets.size == earlier.targets.size
    and every i, target in @targets {
      target.point == earlier.targets[i].point
        and target.lacking + lines_through(target.point, @lines)
          == earlier.targets[i].lacking + lines_through(target.point, earlier.lines)
    }
}
