// What challenge files and construction files share: one statement on a line, names and points.
import big { Integer }
import scan
import ./construction { Refusal }
import ./geometry { Fraction, Line, Point }
import ./paper { Item }

part proofs/notation

// Something in a file that can't be understood, as opposed to a step that breaks the rules.
pub data Mistake { line_number: Int?, message: Text }

// The names that a statement may use, in the order of their definitions, and what each stands for.
pub type Scope { items: Map<Text, Item> }

pub fn Scope.new() -> Scope { Scope { items: Map() } }

pub fn Scope.define(edit self, name: Str, item: Item) {
  require not @items.has(name)

  @items[name] = item
}

pub fn Scope.has(self, name: Str) -> Bool { @items.has(name) }

pub fn Scope.count(self) -> Size { @items.size }

// Names for printing too. An item may have several, and the first is its label.
pub type Names { pub readonly scope: Scope, labels: Map<Item, Text> }

pub fn Names.new() -> Names { Names { scope: Scope(), labels: Map() } }

pub fn Names.define(edit self, name: Str, item: Item) {
  @scope.define(name, item)
  if not @labels.has(item) { @labels[item] = name }
}

pub fn Names.has(self, name: Str) -> Bool { @scope.has(name) }

pub fn Names.label(self, item: Item) -> Text? { @labels.get(item) }

// Returns the item's label, or else its coordinates or equation.
pub fn Names.describe(self, item: Item) -> Text { @label(item) else item.exact_text() }

// What's unavailable has no name, since a step can only name what was given or made.
pub fn explain(refusal: Refusal) -> Text {
  match refusal {
    :unavailable(item) =>
      "{item.exact_text()} isn't a grid point, a given point or one that has been marked"
    :same_point => "a line needs two different points"
    :same_line => "the two lines are the same line, so they mark no point"
    :parallel => "the two lines are parallel, so they never cross"
    :off_paper(point) => "the lines cross at {point.coordinates()}, which is off the paper"
  }
}

const digits = ascii_set("0123456789")
const name_bytes = ascii_set_where(c => c is 'a'..='z' | 'A'..='Z' | '0'..='9' | '_' | '\'')

// One line of a file, which is read from left to right.
pub type Statement {
  pub readonly line_number: Int,
  scanner: scan.Scanner,
  pub readonly names_used: List<Int> = [],  // the position in the scope of each that has been read
}

// All that lies between one CR or LF and the next, after any byte order mark, less what's empty.
spec fn written_lines(text: [u8]) -> List<List<u8>> {
  between_breaks(if text.starts_with("\u{feff}") { text[3..] } else { text })
}

spec fn between_breaks(text: [u8]) -> List<List<u8>> {
  text.parts('\n').flat_map(piece => piece.parts('\r')).filter(line => line.size > 0)
}

spec fn has_statement(line: [u8]) -> Bool { not line.cut('#').0.trim().is_empty() }

// A line ends with LF, CR LF or a lone CR. `Str.lines` only knows the first two.
fn lines_of(text: Str) -> List<Str> {
  claim every line in result { not line.has('\n') and not line.has('\r') }

  // No line is lost, cut short or joined to another.
  claim result.filter(line => line.size > 0) == written_lines(text)

  long_lines = text.lines()
  lines = long_lines.flat_map(line => line.split('\r').list())
  proof flat_map_same(
    long_lines,
    line => line.split('\r').list(),
    long_lines,
    line => line.parts('\r'),
  )
  proof lines_keep_all(text)
  lines
}

// Leaves out comments and blank lines.
pub fn statements(text: Str) -> List<Statement> {
  // No statement is passed over.
  claim result.size == written_lines(text).count(line => has_statement(line))

  lines = lines_of(text)
  proof empty_lines_say_nothing(lines)
  var found = List<Statement>()
  for at, line in lines {
    invariant found.size == lines[..at].count(each => has_statement(each))

    content = line.cut('#').0.trim()
    if content.is_empty() { continue }
    found.push(Statement { line_number: at + 1, scanner: scan.new(content) })
  }

  found
}

pub fn Statement.text(self) -> Str { @scanner.text }

pub fn Statement.mistake(self, message: Str) -> Mistake {
  Mistake { line_number: @line_number, message }
}

pub fn Statement.eat(edit self, keyword: Str) -> Bool { @scanner.eat_keyword(keyword, name_bytes) }

// Reads a keyword where a point's name could stand instead. No such word is reserved, so it's left
// unread if it's a name and nothing follows it.
pub fn Statement.eat_opening(edit self, keyword: Str, scope: Scope) -> Bool {
  var ahead = copy @scanner
  if not ahead.eat_keyword(keyword, name_bytes) { return false }
  if ahead.skip_to_token() is none and scope.has(keyword) { return false }
  @scanner = ahead
  true
}

pub fn Statement.keyword(edit self, keyword: Str) {
  if not @eat(keyword) { fail @mistake("expected `{keyword}`") }
}

pub fn Statement.end(edit self) {
  if @scanner.skip_to_token() is not none {
    fail @mistake("expected the end of the line, but found `{@scanner.rest}`")
  }
}

fn Statement.name(edit self) -> Text? {
  first = try @scanner.skip_to_token()
  if first.is_letter() { @scanner.eat_word(name_bytes) } else { none }
}

// Returns the word that comes next, without reading it, unless it's the last thing on the line.
pub fn Statement.word_before_more(self) -> Text? {
  var ahead = copy self
  word = try ahead.name()
  if ahead.scanner.skip_to_token() is none { none } else { word }
}

// Returns true if `NAME =` comes next.
pub fn Statement.is_at_definition(self) -> Bool {
  var ahead = copy @scanner
  not ahead.eat_word(name_bytes).is_empty() and ahead.eat_token("=")
}

// Reads the `NAME =` that begins a definition.
pub fn Statement.new_name(edit self, scope: Scope) -> Text {
  name = @name() else fail @mistake("expected a name, which begins with a letter")
  if not @scanner.eat_token("=") { fail @mistake("expected `=` after {name}") }
  if scope.has(name) { fail @mistake("the name {name} is already taken") }
  name
}

// Reads a whole number from `low` to `high`. `what` says what it counts.
pub fn Statement.count(edit self, low: Int, high: Int, what: Str) -> Int {
  if @scanner.eat_word(digits).to_int() is some(count) and low <= count <= high { return count }
  fail @mistake("expected a number of {what} from {low} to {high}")
}

pub fn Statement.is_at_number(edit self) -> Bool {
  @scanner.skip_to_token() is some('0'..='9' | '-')
}

fn Statement.natural(edit self) -> Integer {
  word = @scanner.eat_word(digits)
  if word.is_empty() or @scanner.peek() == '.' {
    fail @mistake("expected a whole number or a fraction, such as 2 or 4/3")
  }

  Integer.parse_decimal(word, max_digits: word.size) else panic("digits make a number")
}

pub fn Statement.fraction(edit self) -> Fraction {
  top = if @scanner.eat_token("-") { @natural().neg() } else { @natural() }
  bottom = if @scanner.eat_token("/") { @natural() } else { Integer.from_int(1) }
  if bottom.is_zero() { fail @mistake("a fraction can't have 0 below the bar") }
  Fraction { top, bottom }
}

fn Statement.named_item(edit self, scope: Scope, expected: Str) -> (Text, Item) {
  name = @name() else fail @mistake("expected {expected}")
  at = scope.items.position(name) else fail @mistake("nothing is called {name} yet")
  @names_used.push(at)
  (name, scope.items.value_at(at))
}

// Reads a point's name or its coordinates.
pub fn Statement.point(edit self, scope: Scope) -> Point {
  if not @scanner.eat_token("(") {
    (name, item) = @named_item(scope, "a point, such as A or (2, 1)")
    :point(point) = item else fail @mistake("{name} is a line, and a point is needed here")
    return point
  }

  x = @fraction()
  if not @scanner.eat_token(",") { fail @mistake("expected `,` between the coordinates") }
  y = @fraction()
  if not @scanner.eat_token(")") { fail @mistake("expected `)` after the coordinates") }
  Point.at(x, y)
}

// Reads a line's name.
pub fn Statement.line(edit self, scope: Scope) -> Line {
  (name, item) = @named_item(scope, "the name of a line")
  :line(line) = item else fail @mistake("{name} is a point, and a line is needed here")
  line
}
