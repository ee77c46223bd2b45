// Cuts a shape in two along a path.
import ./edges { Edge }
import ./grid { Point }
import ./layout { Zone }
import ./refusal { Refusal }
import ./shapes { Ring, Shape }
import ./sweep { sweep }

// The owners of edges in a sweep.
const of_shape = 0
const of_path = 1

// Returns the ground on the path's left, and then the rest. The path's ends have to differ, and it
// mustn't repeat a point straight away.
pub fn split(shape: Shape, path: [Point]) -> (Shape, Shape) {
  (start, end) = (path[0], path[path.size - 1])
  outline = starting_at(starting_at(shape.rings[0], end), start)
  check_is_inside(shape, path)

  // The outline goes round the path's right to its end, and back round its left.
  end_at = outline.find(end) else panic("the path's end was made a corner")
  left = path + outline[end_at..]
  right = outline[..end_at] + path.reversed()
  (left_holes, right_holes) = divide_holes(shape.rings[1..], left, [start, end])
  (Shape.tidy(left, left_holes), Shape.tidy(right, right_holes))
}

// The same ring from a point on it, which becomes a corner if it wasn't one.
fn starting_at(ring: [Point], point: Point) -> Ring {
  if ring.find(point) is some(at) { return ring[at..] + ring[..at] }
  before = shapes.ring_edges(ring, 0).find_where(edge => edge.has(point)) else fail Refusal.path
  [point] + ring[before + 1..] + ring[..before + 1]
}

// Fails unless all of the path but its ends is strictly inside the shape, and it never meets
// itself.
fn check_is_inside(shape: Shape, path: [Point]) {
  // The path is swept both ways, as a hole with no width. So it clashes wherever it's outside.
  var edges = shape.edges(of_shape)
  for i in 1..path.size {
    edges.push(Edge.of_ring(path[i - 1], path[i], of_path))
    edges.push(Edge.of_ring(path[i], path[i - 1], of_path))
  }

  pinches = Set<Point>()  // Nothing may cross anywhere.
  sweep(edges, [], stop => {
    if stop.is_inside_out() or stop.clash(pinches) is not none { fail Refusal.path }

    // One step of the path meets at an end. Anywhere else along it two do, and nothing else may.
    here = stop.arriving + stop.leaving
    steps = here.count(edge => edge.owner == of_path) / 2
    is_end = stop.point == path[0] or stop.point == path[path.size - 1]
    is_clear = if is_end { steps == 1 } else { steps == 0 or here.size == 4 }
    if not is_clear { fail Refusal.path }
  })
}

// Returns the holes that are within the left outline, and then the others.
fn divide_holes(holes: [Ring], left: [Point], ends: [Point]) -> (List<Ring>, List<Ring>) {
  if holes.is_empty() { return ([], []) }

  // A hole can only touch the path at its ends, so any other corner is on just one side.
  marked = holes
    .map(
      hole => (
        hole.first_where(corner => not ends.has(corner)) else panic("a ring has three corners"),
        hole,
      )
    )
    .sorted_by(((corner, _)) => corner)
  side = Zone { name: "left", shape: Frozen.of(Shape(left, [])) }
  var inside = List<Ring>(), outside = List<Ring>()
  for i, holder in layout.holders([side], marked.map(((corner, _)) => corner)) {
    if holder is none { outside.push(marked[i].1) } else { inside.push(marked[i].1) }
  }

  (inside, outside)
}
