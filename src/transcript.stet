// Writes steps in the notation of a student's file, so that whatever is printed can be checked.
import ./construction { Step }
import ./notation { Names }
import ./paper { Item }

// A step whose item has no label in `names` is given one that isn't taken.
pub fn write(steps: [Step], take names: Names) -> Text {
  var text = ""
  for step in steps {
    made = step.made()
    if names.label(made) is none { names.define(unused_name(made, names), made) }
    action = match step {
      :draw(_, p, q) => "line {names.describe(:point(p))} {names.describe(:point(q))}"
      :mark(_, l, m) => "cross {names.describe(:line(l))} {names.describe(:line(m))}"
    }

    text.add("{names.describe(made)} = {action}\n")
  }

  text
}

fn unused_name(item: Item, names: Names) -> Text {
  letter = if item is :point(_) { "P" } else { "l" }
  var number = 1
  while names.find("{letter}{number}") is not none { number += 1 }
  "{letter}{number}"
}
