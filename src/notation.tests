import ./helpers { at, joining }

pub fn item_named(name: Str, names: Names) -> Item? { names.scope.items.get(name) }

fn read_point(text: Str) -> Point {
  var scope = Scope()
  scope.define("A'", :point(at(1, 2)))
  scope.define("l", :line(joining(at(0, 0), at(1, 1))))
  var statement = copy statements(text)[0]
  point = statement.point(scope)
  statement.end()
  point
}

fn complaint(text: Str) -> Text {
  _ = read_point(text) catch e { return e.message }
  "none"
}

expect read_point("A'") == at(1, 2)
expect read_point(" ( 2/4 , -3 ) # a comment") == at(1, -6, 2)
expect statements("\n# a comment\r\na\n \nb").map(each => each.line_number) == [3, 5]

test "a point's coordinates read back as the same point" (x: Int, y: Int, w: Int) {
  if w != 0 { expect read_point(at(x, y, w).coordinates()) == at(x, y, w) }
}

test "a point that can't be read says why" {
  expect complaint("B") == "nothing is called B yet"
  expect complaint("l") == "l is a line, and a point is needed here"
  expect complaint("3") == "expected a point, such as A or (2, 1)"
  expect complaint("(0.333, 1)") == "expected a whole number or a fraction, such as 2 or 4/3"
  expect complaint("(1/0, 1)") == "a fraction can't have 0 below the bar"
  expect complaint("(1 2)") == "expected `,` between the coordinates"
  expect complaint("(1, 2") == "expected `)` after the coordinates"
  expect complaint("(1, 2) x") == "expected the end of the line, but found `x`"
}

test "an item is described by its first name" {
  var names = Names()
  expect names.describe(:point(at(1, 2))) == "(1, 2)"
  for name in ["A", "B"] { names.define(name, :point(at(1, 2))) }
  expect names.describe(:point(at(1, 2))) == "A"
}

table Ending | text: Str {
  lf         | "\n"
  cr_lf      | "\r\n"
  cr         | "\r"
}

// Some programs end a line at each of these too.
const other_breaks = "\u{b}x\u{c}x\u{1c}x\u{85}x\u{2028}x\u{2029}x"

table Content | text: Str            | statement: Str? {
  empty       | ""                   | none
  blank       | " \t"                | none
  comment     | "# a {other_breaks}" | none
  bare        | "a b"                | "a b"
  commented   | " a # b"             | "a"
  odd         | "a {other_breaks}"   | "a {other_breaks}"
}

test "a file has the same statements on the same lines, whichever line endings it has" (
  lines: List<(Content, Ending)>,
  last: Content,
  has_byte_order_mark: Bool,
) {
  var text = if has_byte_order_mark { "\u{feff}" } else { "" }
  for (content, ending) in lines {
    text.add(content.text)

    // An LF right after a CR would be part of the same ending.
    text.add(if text.ends_with("\r") and ending is :lf { "\r\n" } else { ending.text })
  }

  text.add(last.text)
  var expected = List<(Int, Text)>()
  for index, content in lines.map(line => line.0) + [last] {
    if content.statement is some(statement) { expected.push((index + 1, statement)) }
  }

  expect statements(text).map(each => (each.line_number, copy each.text())) == expected
}
