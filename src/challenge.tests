import big { Integer }
import ./notation { item_named }

const figure = "grid 4 3\nA = (0, 0)\nB = (4, 1)\nC = (1/2, 2)\nAB = line A B\n"

fn goals_of(goals: Str) -> Text {
  parse(figure + goals).goals.map(goal => Names().describe(goal)).join("; ")
}

fn complaint(text: Str) -> Text {
  _ = parse(text) catch e { return "{e.line_number else 0}: {e.message}" }
  "none"
}

test "each kind of goal" {
  expect goals_of("goal point (2/4, 1)") == "(1/2, 1)"
  expect goals_of("goal point 2/5 from B to C") == "(13/5, 7/5)"
  expect goals_of("goal point -1/7 from C to (4, 2)") == "(0, 2)"
  expect goals_of("goal divide A B into 3") == "(4/3, 1/3); (8/3, 2/3)"
  expect goals_of("goal line C (0, 1/2)") == "6x - 2y = -1"
  expect goals_of("goal parallel to AB through C") == "2x - 8y = -15"
  expect goals_of("goal perpendicular to AB through C") == "4x + y = 4"
}

test "a goal that's asked for twice counts once" {
  expect goals_of("goal divide A B into 2\ngoal point (2, 1/2)") == "(2, 1/2)"
}

test "the given figure is available" {
  challenge = parse(figure + "goal point C")
  expect ["C", "AB"].all(
    name => item_named(name, challenge.names) is some(item) and challenge.paper.has(item)
  )
}

test "the paper's printed lines are given only if it's ruled" {
  expect parse("grid 2 1\ngoal point (1/2, 0)").paper.given.is_empty()
  ruled = parse("grid 2 1 ruled\ngoal point (1/2, 0)")
  given = ruled.paper.given.map(item => "{ruled.names.describe(item)}: {item.exact_text()}")
  expect given.join(", ") == "x0: x = 0, x1: x = 1, x2: x = 2, y0: y = 0, y1: y = 1"
}

test "a challenge that makes no sense says why" {
  expect complaint("# nothing") == "0: the challenge is empty"
  expect complaint(figure) == "0: the challenge has no goal"
  expect complaint("A = (0, 0)") == "1: a challenge begins with its grid, such as `grid 4 3`"
  expect complaint("grid 0 3") == "1: expected a number of squares from 1 to 60"
  expect complaint("grid 3 61") == "1: expected a number of squares from 1 to 60"
  expect complaint(figure + "A = (1, 1)") == "6: the name A is already taken"
  expect complaint(figure + "D = (5, 1)") == "6: (5, 1) is off the paper"
  expect complaint(figure + "l = line A (0, 0)") == "6: a line needs two different points"
  expect complaint(figure + "l = line A (1/3, 0)")
    == "6: (1/3, 0) is neither a grid point nor a given point"
  expect complaint(figure + "l = line (1/3, 0) A")
    == "6: (1/3, 0) is neither a grid point nor a given point"
  expect complaint(figure + "goal divide A (10, 0) into 2") == "6: (5, 0) is off the paper"
  expect complaint(figure + "goal point A B") == "6: expected the end of the line, but found `B`"
  expect complaint("grid 4 3 rule") == "1: expected the end of the line, but found `rule`"
  expect complaint(figure + "goal point 2 from A to B") == "6: (8, 2) is off the paper"
  expect complaint(figure + "goal divide A A into 2") == "6: a segment needs two different ends"
  expect complaint(figure + "goal divide A B into 1")
    == "6: expected a number of parts from 2 to 1000"
  expect complaint(figure + "goal divide A B 3") == "6: expected `into`"
  expect complaint(figure + "goal circle A B").starts_with("6: circle isn't a description")
}

test "each kind of goal line is refused if it misses the paper or only touches a corner" {
  expect complaint(figure + "goal line (10, 0) (0, 10)")
    == "6: the line x + y = 10 misses the paper"
  expect complaint(figure + "goal line A (3, -2)")
    == "6: the line 2x + 3y = 0 only touches a corner of the paper"
  expect complaint(figure + "goal parallel to AB through (0, 4)")
    == "6: the line x - 4y = -16 misses the paper"
  expect complaint(figure + "goal parallel to AB through (8, 1)")
    == "6: the line x - 4y = 4 only touches a corner of the paper"
  expect complaint(figure + "goal perpendicular to AB through (5, 0)")
    == "6: the line 4x + y = 20 misses the paper"
  expect complaint(figure + "goal perpendicular to AB through A")
    == "6: the line 4x + y = 0 only touches a corner of the paper"
}

test "a goal line may run along an edge, and be described by points that are off the paper" {
  expect goals_of("goal line (-1, 0) (5, 0)\ngoal line (-2, 3) (9, 3)") == "y = 0; y = 3"
  expect goals_of("goal line (0, 4) (0, 5)\ngoal line (4, -1) (4, -2)") == "x = 0; x = 4"
  expect goals_of("goal parallel to AB through (8, 3)") == "x - 4y = -4"
  expect goals_of("goal perpendicular to AB through (2, -4)") == "4x + y = 4"
}

test "a hair decides whether a goal line is refused, at each corner of each sheet" {
  (width, height) = (each(1, 4, 60), each(1, 3, 60))
  (x, y) = (each(0, width), each(0, height))
  scale = Integer.from_int(10).pow(each(1, 18, 19, 400))

  // The goal slopes so as to cut off the corner (x, y), and passes just inside, on or outside it.
  kind = if (x == 0) == (y == 0) { "perpendicular" } else { "parallel" }
  inward = if x == 0 { 1 } else { -1 }
  [inside, touching, outside] = [inward, 0, -inward].map(hair => {
    point = "({scale.mul_int(x).add_int(hair)}/{scale}, {y})"
    complaint("grid {width} {height}\nd = line (0, 0) (1, 1)\ngoal {kind} to d through {point}")
  }) else panic("there are three")

  expect inside == "none"
  expect touching.ends_with(" only touches a corner of the paper")
  expect outside.ends_with(" misses the paper")
}

test "one bad goal line refuses the challenge, and the first mistake is the one reported" {
  (good, missing) = ("goal point C\n", "goal line (5, 0) (5, 1)\n")
  expect complaint(figure + good + missing + good) == "7: the line x = 5 misses the paper"
  expect complaint(figure + missing + "D = (5, 1)") == "6: the line x = 5 misses the paper"
  expect complaint(figure + "D = (5, 1)\n" + missing) == "6: (5, 1) is off the paper"
  expect complaint(figure + missing + "goal line A (1, -1)") == "6: the line x = 5 misses the paper"
  expect complaint(figure + "goal line (5, 0) (5, 1) A") == "6: the line x = 5 misses the paper"
}

// Returns the point or line that `X = WORDS` gives.
fn given_by(words: Str) -> Text {
  challenge = parse(figure + "X = {words}\ngoal A")
  item = item_named("X", challenge.names) else panic("X was defined")
  expect challenge.paper.has(item)
  item.exact_text()
}

test "a description can be given, named or asked for" {
  (words, value) = each(
    ("C", "(1/2, 2)"),
    ("(2/4, 1)", "(1/2, 1)"),
    ("2/5 from B to C", "(13/5, 7/5)"),
    ("midpoint of C (1, 1)", "(3/4, 3/2)"),
    ("midpoint of C C", "(1/2, 2)"),
    ("foot of C on AB", "(16/17, 4/17)"),
    ("reflection of (2, 0) in AB", "(30/17, 16/17)"),
    ("quarter turn of (1, 0) about A", "(0, 1)"),
    ("quarter turn of (1, 1) about C", "(3/2, 5/2)"),
    ("centroid of A B C", "(3/2, 1)"),
    ("orthocenter of A (4, 0) (1, 3)", "(1, 1)"),
    ("circumcenter of A (4, 0) (1, 3)", "(2, 1)"),
    ("perpendicular bisector of A B", "8x + 2y = 17"),
    ("line C B", "2x + 7y = 15"),
    ("parallel to AB through C", "2x - 8y = -15"),
    ("perpendicular to AB through (2, -4)", "4x + y = 4"),
  )
  expect given_by(words) == value
  expect goals_of("goal {words}") == value
  expect goals_of("goal X = {words}") == value
  if value.starts_with("(") { expect goals_of("let X = {words}\ngoal X") == value }
}

test "a description gives that thing alone" {
  challenge = parse(figure + "p = parallel to AB through (1/3, 1)\ngoal A")
  expect challenge.paper.given.map(item => challenge.names.describe(item)).join(" ") == "A B C AB p"
}

test "what's given or asked for has to be on the paper" {
  opening = each("X = ", "goal ", "goal X = ")
  (words, message) = each(
    ("midpoint of B (5, 1)", "(9/2, 1) is off the paper"),
    ("circumcenter of A (2, 1) (4, 0)", "(2, -3/2) is off the paper"),
    ("perpendicular bisector of B (6, 1)", "the line x = 5 misses the paper"),
    ("parallel to AB through (0, 4)", "the line x - 4y = -16 misses the paper"),
    ("perpendicular to AB through A", "the line 4x + y = 0 only touches a corner of the paper"),
  )
  expect complaint(figure + opening + words) == "6: {message}"
  expect complaint(figure + "let X = {words}\ngoal A") == "none"
}

test "only lines that aren't parallel can be crossed" {
  lines = "p = parallel to AB through C\nq = line C (4, 3)\nBA = line B A\n"
  expect goals_of(lines + "goal cross p q") == "(1/2, 2)"
  expect complaint(figure + lines + "X = cross p AB")
    == "9: the two lines are parallel, so they never cross"
  expect complaint(figure + lines + "goal cross AB {each("AB", "BA")}")
    == "9: the two lines are the same line, so they mark no point"
}

test "a description that can't be read says why" {
  expect complaint(figure + "goal AB") == "6: AB is a line, and a point is needed here"
  expect complaint(figure + "X = midpoint A B") == "6: expected `of`"
  expect complaint(figure + "X = foot of C in AB") == "6: expected `on`"
  expect complaint(figure + "X = reflection of C on AB") == "6: expected `in`"
  expect complaint(figure + "X = quarter of C about A") == "6: expected `turn`"
  expect complaint(figure + "X = cross AB C") == "6: C is a point, and a line is needed here"
  expect complaint(figure + "X = midpoint of A X") == "6: nothing is called X yet"
  expect complaint(figure + "goal point") == "6: expected a point, such as A or (2, 1)"
}

const keywords = "let point divide into from to of on in about through line parallel perpendicular bisector midpoint cross foot reflection quarter turn centroid orthocenter circumcenter show"

test "a word of the notation can be a point's name" {
  word = each(keywords.words().list())
  named = "{word} = (1/3, 1)\n"
  expect goals_of("{each("let", "goal")} {named}goal {word}") == "(1/3, 1)"
  for use in ["X = {word}\ngoal point X", "goal point {word}", "goal {word} # alone"] {
    expect goals_of(named + use) == "(1/3, 1)"
  }

  expect goals_of(named + "l = line {word} A\ngoal parallel to l through {word}") == "3x - y = 0"
  expect goals_of(named + "goal point 1/2 from {word} to {word}") == "(1/3, 1)"
  expect goals_of(named + "goal divide {word} A into 2") == "(1/6, 1/2)"
  expect goals_of(named + "goal midpoint of {word} A") == "(1/6, 1/2)"
}

test "a word of the notation can be a line's name" {
  word = each(keywords.words().list())
  named = "{word} = line (1, 0) (1, 1)\n"
  expect goals_of(named + "goal perpendicular to {word} through C") == "y = 2"
  expect goals_of(named + "goal cross {word} AB") == "(1, 1/4)"
}

test "later statements may use all three kinds of name" {
  role = each("", "let ", "goal ")
  named = "{role}M = midpoint of A B\n{role}m = perpendicular to AB through M\n"
  expect goals_of(named + "goal point 1/2 from A to M").ends_with("(1, 1/4)")
  expect goals_of(named + "goal divide M B into 2").ends_with("(3, 3/4)")
  expect goals_of(named + "goal line M C").ends_with("2x + 2y = 5")
  expect goals_of(named + "goal parallel to m through C").ends_with("4x + y = 4")
  expect goals_of(named + "N = reflection of A in m\ngoal N").ends_with("(4, 1)")
}

test "let and goal give nothing" {
  role = each("let", "goal")
  challenge = parse(figure + "{role} M = midpoint of A B\n{role} m = line M C\ngoal A")
  expect challenge.paper == parse(figure + "goal A").paper
  expect item_named("M", challenge.names) is none and item_named("m", challenge.names) is none
}

test "a given line needs grid points or given points, whatever they're called" {
  role = each("let", "goal")
  expect complaint(figure + "{role} M = midpoint of A B\nl = line C M")
    == "7: (2, 1/2) is neither a grid point nor a given point"
  expect complaint(figure + "{role} D = C\n{role} E = (1, 1)\nl = line D E\ngoal A") == "none"
}

test "a given line's first point is refused before its second is read" {
  expect complaint(figure + "l = line (1/3, 0) {each("Z", "AB", "(1/3, 0)", "")}")
    == "6: (1/3, 0) is neither a grid point nor a given point"
}

test "each name is defined once, and none is goal" {
  (first, second) = (each("", "let ", "goal "), each("", "let ", "goal "))
  expect complaint(figure + "{first}X = A\n{second}X = A") == "7: the name X is already taken"
  expect complaint("grid 1 1 ruled\n{first}x0 = (0, 0)") == "2: the name x0 is already taken"
  expect complaint(figure + "{first}goal = A") == "6: nothing in a challenge can be called goal"
}

test "a description that means nothing is refused, even in a let that nothing uses" {
  (words, message) = each(
    ("cross AB p", "the two lines are parallel, so they never cross"),
    ("cross p p", "the two lines are the same line, so they mark no point"),
    ("centroid of A B (8, 2)", "the three points are on one line"),
    ("orthocenter of A C C", "the three points are on one line"),
    ("circumcenter of C C C", "the three points are on one line"),
    ("perpendicular bisector of C (2/4, 2)", "a segment needs two different ends"),
    ("line C C", "a line needs two different points"),
  )
  lines = "let p = parallel to AB through (0, 9)\n{each("", "let ", "goal ")}X = {words}\ngoal A"
  expect complaint(figure + lines) == "7: {message}"
}

test "only a description can be named" {
  expect complaint(figure + "let midpoint of A B") == "6: expected `=` after midpoint"
  expect complaint(figure + "goal X = divide A B into 3")
    .starts_with("6: divide isn't a description")
  expect complaint(figure + "let X = A") == "0: the challenge has no goal"
}

const openings = "line parallel perpendicular midpoint cross foot reflection quarter centroid orthocenter circumcenter"

test "wherever a description goes, a word is listed just if it can begin one" {
  place = each("X = ", "let X = ", "goal X = ", "goal ")
  word = each((keywords + " incenter Midpoint lines Z'").words().map(each => copy each))
  if openings.words().has(word) or (place == "goal " and word is "point" | "divide") {
    expect not complaint("{figure}{place}{word} of A B C").contains("isn't a description")
    return
  }

  for more in [" of A B C", " A", "(1, 2)", " 3 # and", "-point"] {
    message = complaint("{figure}{place}{word}{more}")
    expect message.starts_with("6: {word} isn't a description")
    expect message.ends_with(": {openings.replace(" ", ", ")}")
  }

  for nothing in ["", " \t", " # of A B C"] {
    expect complaint("{figure}{place}{word}{nothing}") == "6: nothing is called {word} yet"
  }
}

test "a name is still a name where no description goes, or once it's defined" {
  expect complaint(figure + "goal line Z A") == "6: nothing is called Z yet"
  expect complaint(figure + "goal midpoint of Z A") == "6: nothing is called Z yet"
  expect complaint(figure + "goal point midpoint of A B") == "6: nothing is called midpoint yet"
  expect complaint(figure + "goal divide Z A into 2") == "6: nothing is called Z yet"
  expect complaint(figure + "goal A B") == "6: expected the end of the line, but found `B`"
  expect complaint(figure + "let Z = A\ngoal Z B")
    == "7: expected the end of the line, but found `B`"
}
