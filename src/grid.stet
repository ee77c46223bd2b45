// The integer grid that zones and addresses are on.
must not panic

import bytes { Bytes }

// At this size, the product of two differences of coordinates fits in an Int, and so does the sum
// of two such products. That keeps the geometry exact.
pub const max_coordinate = 1_000_000_000

pub type Coordinate = Int where -max_coordinate <= it <= max_coordinate

pub data Point { x: Coordinate, y: Coordinate }

pub Point is Bytes

// Points are in order from west to east, and then from south to north.
pub Point is Ordered

pub Point is Shown {
  fn text(self) -> Text { "{@x} {@y}" }
}

// A number that sorts as the points do.
pub fn Point.rank(self) -> Int { @x * (2 * max_coordinate + 1) + @y }

// Positive if `point` is to the left of the line from `from` to `to`, negative if it's to the
// right, and 0 if it's on that line. Its size is twice the area of the triangle that they make.
pub fn side(from: Point, to: Point, point: Point) -> Int {
  (to.x - from.x) * (point.y - from.y) - (to.y - from.y) * (point.x - from.x)
}

pub proof fn rank_keeps_order(a: Point, b: Point) { claim (a.rank() < b.rank()) == (a < b) }
