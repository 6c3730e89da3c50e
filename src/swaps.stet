// The last stage of `trimming.trim`, which saves lines by swapping a kept step for another that
// makes the same point or line. There's no geometry here. A step is known by its position in the
// student's file, and an item by the position of the first step that made it.

// `named` has the steps that this one names, less those whose items were there from the start.
pub data Outline { item: Size, is_line: Bool, named: List<Size> }

// Where the step that's swapped in gets an input, if no earlier step that's kept makes it.
type Plan =
  | first     // from the first step that made it
  | named     // from the step that's named
  | cheapest  // from the step with the fewest lines behind it
  | afresh    // like `named`, once all that only the old step needed has been removed

// Returns the steps to keep instead of `kept`, once no swap saves a line. Each goal keeps its step.
pub fn settle(steps: [Outline], kept: [Size], goals: [Size]) -> List<Size> {
  var selection = Selection(steps, kept, goals), lines_before = Int.max_value()
  while selection.lines < lines_before {
    lines_before = selection.lines
    copies = selection.copies()

    // A swap frees earlier steps, so going backward lets one pass clear a whole dead end.
    for item in reverse 0..steps.size {
      if selection.best_swap(item, copies) is some((other, plan)) { selection.swap(other, plan) }
    }
  }

  selection.kept()
}

// The steps that make an item and those that use it, in the file's order.
type Slot {
  makers: List<Size> = [],
  users: List<Size> = [],
  kept: Size? = none,
  demand: Int = 0,  // the users that are kept, and one more for a goal
}

// Between swaps, an item is kept just if it's in demand, by a step that's before all its kept
// users.
type Selection {
  steps: [Outline],
  slots: List<Slot>,
  goals: Set<Size>,
  cheapest: List<List<Size>>,  // for each step, the cheapest earlier makers of its inputs
  lines: Int = 0,
  changes: List<(Size, Size?)> = [],  // each item that this swap has changed, and what was kept
  loose: List<Size> = [],             // items that may no longer be in demand
}

fn Selection.new(steps: [Outline], kept: [Size], goals: [Size]) -> Selection {
  var slots = List.filled(steps.size, Slot {})
  for at, step in steps {
    slots[step.item].makers.push(at)
    for source in step.named { slots[steps[source].item].users.push(at) }
  }

  for goal in goals { slots[goal].demand += 1 }
  var selection = Selection {
    steps,
    slots,
    goals: Set.of(goals),
    cheapest: cheapest_sources(steps),
  }

  for at in kept { selection.set(steps[at].item, at) }
  selection
}

// A line is counted once for each path that leads to it, so a cost is only a guide. It's a float
// because it can double with every step.
fn cheapest_sources(steps: [Outline]) -> List<List<Size>> {
  var best = List.filled_by(steps.size, at => at), costs = List<F64>(), sources = List<List<Size>>()
  for at, step in steps {
    sources.push(step.named.map(source => best[steps[source].item]))
    costs.push(F64(Int(step.is_line)) + sources[at].sum(source => costs[source]))
    if costs[at] < costs[best[step.item]] { best[step.item] = at }
  }

  sources
}

fn Selection.kept(self) -> List<Size> { @slots.filter_map(slot => slot.kept).sorted() }

// Says of each step whether it has the same inputs as the one that's kept for its item, and so on
// back through the steps that it names.
fn Selection.copies(self) -> List<Bool> {
  var copies = List<Bool>()
  for at, step in @steps {
    is_alike = @slots[step.item].kept is some(kept) and @inputs(kept) == @inputs(at)
    copies.push(is_alike and step.named.all(source => copies[source]))
  }

  copies
}

fn Selection.inputs(self, at: Size) -> List<Size> {
  @steps[at].named.map(source => @steps[source].item).sorted()
}

// Tries every swap for an item, and takes each back. A tie goes to the earlier step.
fn Selection.best_swap(edit self, item: Size, copies: [Bool]) -> (Size, Plan)? {
  kept = try @slots[item].kept
  if @goals.has(item) { return none }
  first_user = @slots[item].users.first_where(user => @slots[@steps[user].item].kept == user)
    else panic("what's kept is a goal, or is used")

  var best: (Size, Plan)? = none, fewest = @lines
  for other in @slots[item].makers.filter(at => at != kept and at < first_user) {
    for plan in Plan.all {
      // This would rebuild all that it removed, which is slow at every link of a long chain.
      if plan is :afresh and copies[other] { continue }
      @swap(other, plan)
      if @lines < fewest { (best, fewest) = ((other, plan), @lines) }
      while @changes.pop() is some((changed, was)) { @set(changed, was) }
    }
  }

  best
}

fn Selection.swap(edit self, other: Size, plan: Plan) {
  @changes.clear()
  @change(@steps[other].item, none)
  if plan is :afresh { @sweep() }

  // Where two steps make one item, the earlier serves the users of both.
  for at in @needs(other, plan) {
    if not @is_kept_before(@steps[at].item, at) { @change(@steps[at].item, at) }
  }

  @sweep()
}

fn Selection.is_kept_before(self, item: Size, at: Size) -> Bool {
  @slots[item].kept is some(kept) and kept < at
}

// Returns the step, and those that it needs besides the ones that are kept.
fn Selection.needs(self, step: Size, plan: Plan) -> Set<Size> {
  var needed = Set.of([step]), done = 0
  while done < needed.size {
    at = needed.key_at(done)
    done += 1
    for input, named in @steps[at].named {
      item = @steps[named].item
      if @is_kept_before(item, at) { continue }
      needed.add(match plan {
        :first => item
        :named | :afresh => named
        :cheapest => @cheapest[at][input]
      })
    }
  }

  needed
}

// Removes what's no longer in demand, and then what only that needed.
fn Selection.sweep(edit self) {
  while @loose.pop() is some(item) {
    if @slots[item].demand == 0 and @slots[item].kept is not none { @change(item, none) }
  }
}

fn Selection.change(edit self, item: Size, kept: Size?) {
  was = @slots[item].kept
  @changes.push((item, was))
  @set(item, kept)
  if kept is not none { @loose.push(item) }
  if was is some(at) {
    for source in @steps[at].named { @loose.push(@steps[source].item) }
  }
}

fn Selection.set(edit self, item: Size, kept: Size?) {
  if @slots[item].kept is some(at) { @count(at, -1) }
  if kept is some(at) { @count(at, 1) }
  @slots[item].kept = kept
}

fn Selection.count(edit self, at: Size, change: Int) {
  if @steps[at].is_line { @lines += change }
  for source in @steps[at].named { @slots[@steps[source].item].demand += change }
}
