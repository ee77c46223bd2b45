// Shows that `to_edge` gives the least distance to any point of the edge.
part of distances

// The square of the distance to the point that's part / whole of the way along the edge, times
// whole squared.
spec fn scaled_square(point: Point, edge: Edge, part: Int, whole: Int) -> Int {
  dx = (edge.start.x - point.x) * whole + (edge.end.x - edge.start.x) * part
  dy = (edge.start.y - point.y) * whole + (edge.end.y - edge.start.y) * part
  dx * dx + dy * dy
}

// No point of an edge is nearer than `to_edge` says.
pub proof fn no_point_is_nearer(point: Point, edge: Edge, part: Int, whole: Int) {
  require 0 <= part <= whole

  spec distance = to_edge(point, edge)

  claim distance.numerator() * whole * whole
    <= scaled_square(point, edge, part, whole) * distance.denominator

  to_edge_cases(point, edge)
  expand(point, edge, part, whole)
  along = dot(edge.start, edge.end, point)
  length = dot(edge.start, edge.end, edge.end)
  to_start = dot(point, edge.start, edge.start)
  parabola(to_start, along, length, edge.side(point), part, whole)
}

// And one of its points is just that near.
pub proof fn a_point_is_as_near(point: Point, edge: Edge) {
  require edge.start != edge.end

  spec distance = to_edge(point, edge)
  spec whole = dot(edge.start, edge.end, edge.end)
  spec part = max(0, min(dot(edge.start, edge.end, point), whole))

  claim whole > 0
  claim distance.numerator() * whole * whole
    == scaled_square(point, edge, part, whole) * distance.denominator

  expand(point, edge, part, whole)
  to_start = dot(point, edge.start, edge.start)
  along = dot(edge.start, edge.end, point)
  lowest_point(to_start, along, whole, edge.side(point), distance.numerator(), distance.denominator)
}

proof fn to_edge_cases(point: Point, edge: Edge) {
  spec distance = to_edge(point, edge)
  spec along = dot(edge.start, edge.end, point)
  spec length = dot(edge.start, edge.end, edge.end)
  spec to_start = dot(point, edge.start, edge.start)

  claim length >= 0 and to_start * length == along * along + edge.side(point) * edge.side(point)
  claim is_least(
    to_start,
    along,
    length,
    edge.side(point),
    distance.numerator(),
    distance.denominator,
  )
}

// The three cases of `to_edge`, as plain algebra.
spec fn is_least(
  to_start: Int,
  along: Int,
  length: Int,
  area: Int,
  numerator: Int,
  denominator: Int,
) -> Bool {
  if along <= 0 {
    numerator == to_start and denominator == 1
  } else if along >= length {
    numerator == to_start - 2 * along + length and denominator == 1
  } else {
    numerator == area * area and denominator == length
  }
}

proof fn expand(point: Point, edge: Edge, part: Int, whole: Int) {
  claim scaled_square(point, edge, part, whole) == height(
    dot(point, edge.start, edge.start),
    dot(edge.start, edge.end, point),
    dot(edge.start, edge.end, edge.end),
    part,
    whole,
  )
}

spec fn height(to_start: Int, along: Int, length: Int, part: Int, whole: Int) -> Int {
  to_start * whole * whole - 2 * along * part * whole + length * part * part
}

// Along an edge, the squared distance is a parabola, so it's least at an end or at the vertex.
proof fn parabola(to_start: Int, along: Int, length: Int, area: Int, part: Int, whole: Int) {
  require 0 <= part <= whole, length >= 0, to_start * length == along * along + area * area

  spec value = height(to_start, along, length, part, whole)
  spec gap = along * whole - length * part

  claim if along <= 0 { to_start * whole * whole <= value }
  claim if along >= length { (to_start - 2 * along + length) * whole * whole <= value }
  claim area * area * whole * whole <= value * length

  // This step covers a point that's beside the edge.
  prove value * length == area * area * whole * whole + gap * gap

  // This one covers a point that's past the end.
  prove value - (to_start - 2 * along + length) * whole * whole
    == (whole - part) * (2 * along * whole - length * (whole + part))
}

proof fn lowest_point(
  to_start: Int,
  along: Int,
  length: Int,
  area: Int,
  numerator: Int,
  denominator: Int,
) {
  require length > 0, to_start * length == along * along + area * area
  require is_least(to_start, along, length, area, numerator, denominator)

  claim numerator * length * length
    == height(to_start, along, length, max(0, min(along, length)), length) * denominator
}

// No edge inside some bounds is nearer than they are, so a search may skip bounds that are too far.
pub proof fn bounds_are_no_further(point: Point, bounds: Bounds, edge: Edge) {
  require bounds.has(edge.start), bounds.has(edge.end)

  claim squared_gap(point, bounds) <= to_edge(point, edge).whole

  distance = to_edge(point, edge)
  gap_x = gap(point.x, bounds.left, bounds.right)
  gap_y = gap(point.y, bounds.bottom, bounds.top)
  if edge.start == edge.end {
    stays_clear(point.x, edge.start.x, edge.end.x, bounds.left, bounds.right, 0, 1)
    stays_clear(point.y, edge.start.y, edge.end.y, bounds.bottom, bounds.top, 0, 1)
  } else {
    whole = dot(edge.start, edge.end, edge.end)
    part = max(0, min(dot(edge.start, edge.end, point), whole))
    a_point_is_as_near(point, edge)
    stays_clear(point.x, edge.start.x, edge.end.x, bounds.left, bounds.right, part, whole)
    stays_clear(point.y, edge.start.y, edge.end.y, bounds.bottom, bounds.top, part, whole)
    scales_down(
      squared_gap(point, bounds),
      scaled_square(point, edge, part, whole),
      whole,
      distance,
    )
  }
}

// Along one axis, no point from `start` to `end` is nearer than the range that has them both.
proof fn stays_clear(at: Int, start: Int, end: Int, low: Int, high: Int, part: Int, whole: Int) {
  require low <= start <= high, low <= end <= high, 0 <= part <= whole

  spec offset = (start - at) * whole + (end - start) * part
  spec least = gap(at, low, high)

  claim least * least * whole * whole <= offset * offset

  if at < low { square_keeps_order(least * whole, offset) }
  if at > high { square_keeps_order(least * whole, -offset) }
}

proof fn square_keeps_order(a: Int, b: Int) {
  require 0 <= a <= b

  claim a * a <= b * b
}

proof fn scales_down(least: Int, scaled: Int, whole: Int, distance: Distance) {
  require whole > 0, least * whole * whole <= scaled
  require distance.numerator() * whole * whole == scaled * distance.denominator

  claim least <= distance.whole
}

pub proof fn larger_bounds_are_no_further(point: Point, outer: Bounds, inner: Bounds) {
  require outer.encloses(inner)

  claim squared_gap(point, outer) <= squared_gap(point, inner)
}
