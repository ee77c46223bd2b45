// Puts a path in place of a straight stretch of border.
import ./bounds { Bounds, Region }
import ./edges { Edge }
import ./grid { Point }
import ./shapes { Shape }

// The straight way from a path's first point to its last.
pub data Stretch { from: Point, to: Point } where from != to

pub fn Stretch.of_path(path: [Point]) -> Stretch {
  Stretch { from: path[0], to: path[path.size - 1] }
}

// The box around a long, slanted stretch may hold most of the map, so it's searched in pieces.
const max_pieces = 256

// A region that has every point of the grid that's on the stretch.
pub fn Stretch.region(self) -> Region {
  claim result.has(@from)

  (dx, dy) = (@to.x - @from.x, @to.y - @from.y)
  steps = dx.abs().gcd(dy.abs())  // from one such point to the next
  per_piece = steps.ceil_div(max_pieces)
  pieces = List.filled_by(steps.ceil_div(per_piece), i => {
    ends = [i * per_piece + 1, min((i + 1) * per_piece, steps)]
    Bounds.around(ends.map(n => Point { x: @from.x + dx / steps * n, y: @from.y + dy / steps * n }))
  })

  Region.covering([Bounds.of_point(@from)] + pieces)
}

fn Stretch.is_on(self, edge: Edge) -> Bool { edge.has(@from) and edge.has(@to) }

// Whether both ends are on one edge of the shape's outline or of a hole.
pub spec fn Stretch.is_part_of(self, shape: Shape) -> Bool {
  any edge: Edge { shape.has_edge(edge, 0) and @is_on(edge) }
}

// Whether the shape has a corner on the stretch, strictly between its ends.
pub fn Stretch.passes_corner_of(self, shape: Shape) -> Bool {
  line = Edge.of_ring(@from, @to, 0)
  shape.rings.any(
    ring => ring.any(corner => line.has(corner) and corner != @from and corner != @to)
  )
}

// The shape with the path in place of the stretch, or none if no edge of it has the stretch.
pub fn Stretch.bend(self, shape: Shape, path: [Point]) -> Shape? {
  claim if succeeds { (result is not none) == @is_part_of(shape) }

  for number, ring in shape.rings {
    at = shapes.ring_edges(ring, 0).find_where(edge => @is_on(edge)) else continue
    is_same_way = (ring[at] < ring[(at + 1) % ring.size]) == (@from < @to)
    detour = if is_same_way { copy path } else { path.reversed() }
    var rings = copy shape.rings
    rings[number] = ring[..at + 1] + detour + ring[at + 1..]
    return Shape.tidy(rings[0], rings[1..])
  }

  none
}
