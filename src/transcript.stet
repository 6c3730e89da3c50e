// Writes steps in the notation of a student's file, so that whatever is printed can be checked.
import ./construction { Step }
import ./notation { Names }
import ./paper { Item }

// A step whose item has no label in `names` is given one that isn't taken.
pub fn write(steps: [Step], take names: Names, goal_names: Names) -> Text {
  var text = ""
  for step in steps {
    made = step.made()
    if names.label(made) is none { names.define(unused_name(made, names, goal_names), made) }
    action = match step {
      :draw(_, p, q) => "line {names.describe(:point(p))} {names.describe(:point(q))}"
      :mark(_, l, m) => "cross {names.describe(:line(l))} {names.describe(:line(m))}"
    }

    text.add("{names.describe(made)} = {action}\n")
  }

  text
}

// A goal gets its own name if that's free, and nothing else gets a goal's name.
fn unused_name(item: Item, names: Names, goal_names: Names) -> Text {
  if goal_names.label(item) is some(name) and not names.has(name) { return name }
  letter = if item is :point(_) { "P" } else { "l" }
  var number = 1
  while names.has("{letter}{number}") or goal_names.has("{letter}{number}") { number += 1 }
  "{letter}{number}"
}
