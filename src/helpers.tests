// Shorthand that several modules' tests share.
import big { Integer }
import ./geometry { Line, Point }

// The effort that the command line gives by default, which is enough for any small figure.
pub const plenty = 100_000_000

// Returns the point (x/w, y/w).
pub fn at(x: Int, y: Int, w: Int = 1) -> Point {
  Point.of(Integer.from_int(x), Integer.from_int(y), Integer.from_int(w)) else panic("w is 0")
}

pub fn joining(p: Point, q: Point) -> Line {
  geometry.line_through(p, q) else panic("the points are the same")
}
