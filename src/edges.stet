// One straight piece of a border.
must not panic

import ./grid { Coordinate, Point }

// An edge starts at whichever of its ends comes first, so two zones that share one describe it the
// same way. "Above" is to the left on the way from its start to its end, which for an upright edge
// is the west.
pub data Edge {
  start: Point,
  end: Point,
  has_inside_above: Bool,
  owner: Size,  // the position of its shape, among those that are being compared
}

// The edge of a ring that goes from `from` to `to`, with the inside on its left.
pub fn Edge.of_ring(from: Point, to: Point, owner: Size) -> Edge {
  claim result.start == min(from, to) and result.end == max(from, to)

  if from < to {
    Edge { start: from, end: to, has_inside_above: true, owner }
  } else {
    Edge { start: to, end: from, has_inside_above: false, owner }
  }
}

// Positive if the point is above the edge's line, negative if it's below, and 0 if it's on it.
pub fn Edge.side(self, point: Point) -> Int { grid.side(@start, @end, point) }

// Whether each edge passes from one side of the other to the other side. Touching isn't crossing.
pub fn Edge.crosses(self, other: Edge) -> Bool { @separates(other) and other.separates(self) }

// Where two edges that cross meet, or none if that's between the points of the grid.
pub fn Edge.crossing_point(self, other: Edge) -> Point? {
  from = i128(other.side(@start))
  change = from - other.side(@end)
  if change == 0 { return none }
  x = try Coordinate.of(@start.x + from * (@end.x - @start.x) / change)
  y = try Coordinate.of(@start.y + from * (@end.y - @start.y) / change)
  point = Point { x, y }
  if @side(point) == 0 and other.side(point) == 0 { point } else { none }
}

fn Edge.separates(self, other: Edge) -> Bool {
  @side(other.start).sign() * @side(other.end).sign() < 0
}

// Whether the point is on the edge, which includes its ends.
pub fn Edge.has(self, point: Point) -> Bool {
  claim if @start < @end {
    result
      == (@side(point) == 0
        and is_between(@start.x, point.x, @end.x)
        and is_between(@start.y, point.y, @end.y))
  }

  @start <= point <= @end and @side(point) == 0
}

spec fn is_between(a: Int, middle: Int, b: Int) -> Bool { min(a, b) <= middle <= max(a, b) }

// Whether the edge is met by going down from the point. Of two edges that join right under it, just
// one counts if they go on in the same direction.
pub fn Edge.passes_under(self, point: Point) -> Bool {
  @start.x <= point.x < @end.x and @side(point) > 0
}
