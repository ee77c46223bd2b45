// A zone's shape. Only `Shape.new` makes a new one, so every Shape has passed its checks.
import server/store
import ./bounds { Bounds }
import ./edges { Edge }
import ./grid { Point }
import ./refusal { Limit, Refusal }
import ./sweep { sweep }

// The corners of a closed outline. The last is joined to the first.
pub type Ring = List<Point>

// The first ring is the outline, and goes counterclockwise. The rest are holes, and go clockwise.
// So the inside is always on the left.
pub type Shape { pub readonly rings: List<Ring>, pub readonly bounds: Bounds }
  claim @bounds.is_on_grid()
  claim every ring in @rings {
    every corner in ring { @bounds.has(corner) }
  }

pub Shape is store.Row

pub data SavedShape { rings: List<Ring>, bounds: Bounds }

// The store's reader leaves a list with room for up to twice its items. That's given back, or a map
// would need more memory after a restart than it did when it was accepted.
pub Shape is StandIn {
  fn stand_in(self) -> SavedShape { SavedShape { rings: @rings, bounds: @bounds } }

  fn from_stand_in(take saved: SavedShape) -> Shape? {
    var rings = take saved.rings
    rings.shrink_to_fit()
    for edit ring in rings { ring.shrink_to_fit() }

    bounds = saved.bounds
    if not bounds.is_on_grid() { return none }
    if not rings.all(ring => ring.all(corner => bounds.has(corner))) { return none }
    Shape { rings, bounds }
  }
}

// As DRAW takes it.
pub Shape is Shown {
  fn text(self) -> Text {
    @rings.map(ring => ring.map(corner => "{corner}").join(" ")).join(" HOLE ")
  }
}

// The rings may go either way round, and may repeat a corner straight away or at the end. No ring
// may touch itself. A hole may touch the outline or another hole, but only at single points.
pub fn Shape.new(outline: [Point], holes: [Ring]) -> Shape {
  var rings =
    [simple_ring(outline, is_hole: false)] + holes.map(hole => simple_ring(hole, is_hole: true))
  shape = Shape { rings, bounds: Bounds.around(rings.flat_map(ring => ring)) }
  if not holes.is_empty() { check_holes(shape) }
  shape
}

// A shape that the server has worked out, in the one form that it gives them. No ring has a corner
// where it goes straight on, each starts at its least corner, and the holes are sorted.
pub fn Shape.tidy(outline: [Point], holes: [Ring]) -> Shape {
  tidy_outline = tidy_ring(outline, is_hole: false)
  tidy_holes = holes.map(hole => tidy_ring(hole, is_hole: true)).sorted()
  Limit.zone_corners.check(tidy_outline.size + tidy_holes.sum(hole => hole.size))
  Shape(tidy_outline, tidy_holes)
}

pub fn Shape.corners(self) -> Int { @rings.sum(ring => ring.size) }

// Whether the edge joins a corner of one of the rings to the next.
pub spec fn Shape.has_edge(self, edge: Edge, owner: Size) -> Bool {
  any ring in @rings {
    any i in 0..ring.size {
      edge == Edge.of_ring(ring[i], ring[(i + 1) % ring.size], owner)
    }
  }
}

pub fn Shape.edges(self, owner: Size) -> List<Edge> {
  claim every edge: Edge { result.has(edge) == @has_edge(edge, owner) }

  @rings.flat_map(ring => ring_edges(ring, owner))
}

// Whether the point is inside the shape or on its border. A hole's rim is part of the border.
pub fn Shape.covers(self, point: Point) -> Bool {
  claim never panics
  claim if result { @bounds.has(point) }
  claim every edge: Edge {
    if @has_edge(edge, 0) and edge.has(point) { result }
  }

  if not @bounds.has(point) { return false }
  var is_inside = false
  for ring in @rings {
    for i in 0..ring.size {
      edge = ring_edge(ring, i, 0)
      if edge.has(point) { return true }
      if edge.passes_under(point) { is_inside = not is_inside }
    }
  }

  is_inside
}

fn ring_edge(ring: [Point], i: Size, owner: Size) -> Edge {
  Edge.of_ring(ring[i], ring[(i + 1) % ring.size], owner)
}

pub fn ring_edges(ring: [Point], owner: Size) -> List<Edge> {
  List.filled_by(ring.size, i => ring_edge(ring, i, owner))
}

fn without_repeats(corners: [Point]) -> Ring {
  var ring = copy corners
  ring.dedup()
  if ring.first() == ring.last() { _ = ring.pop() }
  ring
}

fn tidy_ring(corners: [Point], is_hole: Bool) -> Ring {
  all = without_repeats(corners)
  var ring = Ring()
  for i, corner in all {
    // The tip of a spike isn't between its neighbors, so it stays, and is refused as a crossing.
    shortcut = Edge.of_ring(all[(i + all.size - 1) % all.size], all[(i + 1) % all.size], 0)
    if not shortcut.has(corner) { ring.push(corner) }
  }

  if is_clockwise(ring) != is_hole { ring.reverse() }
  least = ring.find_min_by(corner => corner.rank()) else fail Refusal.short
  ring[least..] + ring[..least]
}

fn simple_ring(corners: [Point], is_hole: Bool) -> Ring {
  var ring = without_repeats(corners)
  if ring.size < 3 { fail Refusal.short }

  // A ring that never meets itself has just one way into each corner and one way out.
  sweep(ring_edges(ring, 0), [], stop => {
    if stop.arriving.size + stop.leaving.size != 2 or stop.has_crossing() { fail Refusal.crossing }
  })

  if is_clockwise(ring) != is_hole { ring[1..].reverse() }
  ring
}

pub fn is_clockwise(ring: [Point]) -> Bool {
  var doubled_area: i128 = 0
  for i in 2..ring.size { doubled_area += grid.side(ring[0], ring[i - 1], ring[i]) }
  doubled_area < 0
}

fn check_holes(shape: Shape) {
  pinches = Set<Point>()  // One shape's rings may not cross anywhere.
  sweep(shape.edges(0), [], stop => {
    if stop.is_inside_out() or stop.clash(pinches) is not none { fail Refusal.hole }
  })
}
