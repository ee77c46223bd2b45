// Exact distances. Floats can't tell two long borders apart when both are far away, so a distance
// is kept as its square, which is a fraction.
part distance_proofs

import ./bounds { Bounds }
import ./edges { Edge }
import ./grid { Point }

// The square is whole + remainder / denominator. As a single fraction, comparing two would
// overflow.
pub data Distance { whole: i128, remainder: Int = 0, denominator: Int = 1 }
  where whole >= 0 and 0 <= remainder < denominator

spec fn Distance.numerator(self) -> Int { @whole * @denominator + @remainder }

pub fn Distance.is_less_than(self, other: Distance) -> Bool {
  claim result == (@numerator() * other.denominator < other.numerator() * @denominator)

  if @whole != other.whole { return @whole < other.whole }
  i128(@remainder) * other.denominator < i128(other.remainder) * @denominator
}

// Whether the distance is less than this many halves of a thousandth.
spec fn Distance.is_under(self, halves: Int) -> Bool {
  halves > 0 and 2_000 * 2_000 * @numerator() < halves * halves * @denominator
}

// The nearest whole number of thousandths.
pub fn Distance.thousandths(self) -> Int {
  claim @is_under(2 * result + 1) and not @is_under(2 * result - 1)

  squared_halves = @whole * 4_000_000 + i128(@remainder) * 4_000_000 / @denominator
  var count = Int(@whole).isqrt() * 1_000
  while square(2 * count + 1) <= squared_halves { count += 1 }
  count
}

// The square of the distance to the nearest point of the bounds.
pub spec fn squared_gap(point: Point, bounds: Bounds) -> Int {
  gap(point.x, bounds.left, bounds.right) * gap(point.x, bounds.left, bounds.right)
    + gap(point.y, bounds.bottom, bounds.top) * gap(point.y, bounds.bottom, bounds.top)
}

spec fn gap(at: Int, low: Int, high: Int) -> Int {
  claim result >= 0

  max(max(low - at, at - high), 0)
}

pub fn to_bounds(point: Point, bounds: Bounds) -> Distance {
  claim result.whole == squared_gap(point, bounds) and result.remainder == 0

  dx = max(max(bounds.left - point.x, point.x - bounds.right), 0)
  dy = max(max(bounds.bottom - point.y, point.y - bounds.top), 0)
  Distance { whole: square(dx) + square(dy) }
}

pub fn to_edge(point: Point, edge: Edge) -> Distance {
  claim never panics

  along = dot(edge.start, edge.end, point)
  squared_length = dot(edge.start, edge.end, edge.end)
  if along <= 0 {
    return Distance { whole: dot(point, edge.start, edge.start) }
  }

  if along >= squared_length { return Distance { whole: dot(point, edge.end, edge.end) } }

  // The point is beside the edge, at the height of a parallelogram whose area is its `side`.
  fraction(square(edge.side(point)), squared_length)
}

fn square(number: Int) -> i128 {
  claim result >= 0 and result == number * number

  i128(number) * number
}

fn fraction(numerator: i128, denominator: Int) -> Distance {
  require numerator >= 0, denominator > 0

  claim result.numerator() == numerator and result.denominator == denominator

  Distance { whole: numerator / denominator, remainder: Int(numerator % denominator), denominator }
}

// The dot product of the ways from `origin` to `a` and to `b`.
fn dot(origin: Point, a: Point, b: Point) -> Int {
  (a.x - origin.x) * (b.x - origin.x) + (a.y - origin.y) * (b.y - origin.y)
}
