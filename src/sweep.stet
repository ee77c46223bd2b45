// Moves a line across the map from west to east, and keeps the edges that it cuts in order from the
// bottom up. Edges can only cross after they've been neighbors in that order, so nothing here
// compares every pair of them.
//
// The line leans very slightly, so that it meets the points of one x from south to north. That's
// the order of Points, and it means that an upright edge needs no special case.
import ./column { BlockSize, Column }
import ./edges { Edge }
import ./grid { Point }

// What the line finds at one point.
pub data Stop {
  point: Point,
  below: Edge?,          // the nearest edge that passes under the point
  above: Edge?,          // and over it
  arriving: List<Edge>,  // the edges that end at the point, or pass through it, from the bottom up
  leaving: List<Edge>,   // the edges that start at it, or pass through it, from the bottom up
}

// Visits each point that's an end of an edge or one of `extra`, once and in order. The stops are
// right until two edges cross at any other point.
pub fn sweep<E>(
  take edges: List<Edge>,
  extra: [Point],
  visit: fn(Stop) fails E,
  block_size: BlockSize = 128,
) fails E {
  var points = edges.map(edge => edge.start) + edges.map(edge => edge.end) + extra
  points.sort_by_int(point => point.rank())
  points.dedup()
  edges.sort_by_int(edge => edge.start.rank())

  var column = Column(block_size), started = 0
  for point in points {
    column.splice(point, (below, arriving, above) => {
      var leaving = arriving.filter(edge => edge.end != point)
      while started < edges.size and edges[started].start == point {
        leaving.push(edges[started])
        started += 1
      }

      leaving.sort_with((a, b) => leaves_below(a, b))
      visit(Stop { point, below, above, arriving, leaving })
      leaving
    })
  }
}

// Orders two edges that leave the same point. Where they run together, the shape below ends before
// the shape above begins, so sharing a border isn't overlapping.
fn leaves_below(a: Edge, b: Edge) -> Bool {
  side = a.side(b.end)
  side > 0 or (side == 0 and b.has_inside_above and not a.has_inside_above)
}

// Returns the lowest two edges that are neighbors after this stop and pass the test.
fn Stop.find_neighbors(self, test: fn(Edge, Edge) -> Bool) -> (Edge, Edge)? {
  var previous = @below
  for edge in @leaving {
    if previous is some(lower) and test(lower, edge) { return (lower, edge) }
    previous = edge
  }

  lower = try previous
  upper = try @above
  if test(lower, upper) { (lower, upper) } else { none }
}

pub fn Stop.has_crossing(self) -> Bool {
  @find_neighbors((lower, upper) => lower.crosses(upper)) is not none
}

// Going up the line, edges have to take turns to enter and leave an inside. Returns two that don't,
// or that cross anywhere but at one of `pinches`. Those have to be points that the sweep stops at.
pub fn Stop.clash(self, pinches: Set<Point>) -> (Edge, Edge)? {
  @find_neighbors((lower, upper) => {
    lower.has_inside_above == upper.has_inside_above
      or (lower.crosses(upper)
        and not (lower.crossing_point(upper) is some(point) and pinches.has(point)))
  })
}

// Whether the lowest edge of all leaves an inside that nothing has entered.
pub fn Stop.is_inside_out(self) -> Bool {
  @below is none and @leaving.first() is some(lowest) and not lowest.has_inside_above
}
