// The integer grid that zones and addresses are on.
must not panic

import bytes { Bytes }

// At this size, the product of two differences of coordinates fits in an Int, and so does the sum
// of two such products. That keeps the geometry exact.
pub const max_coordinate = 1_000_000_000

pub type Coordinate = Int where -max_coordinate <= it <= max_coordinate

pub data Point { x: Coordinate, y: Coordinate }

pub Point is Bytes

pub Point is Shown {
  fn text(self) -> Text { "{@x} {@y}" }
}
