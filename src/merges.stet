// Joins two shapes into one. Its border is what's left of theirs, without the stretches that they
// share.
import ./edges { Edge }
import ./grid { Point }
import ./refusal { Refusal }
import ./shapes { Ring, Shape }
import ./sweep { sweep }

// The new border is made of pieces, each of which runs along an edge between two stops of the
// sweep.
type PieceId = Int

// A piece that meets a stop. Going round with the inside on the left, it leads there or away.
data Spoke { piece: PieceId, leads_in: Bool }

// Where a piece leads, and which one goes on from there.
data Link { corner: Point, next: PieceId }

// The shapes mustn't overlap.
pub fn join(a: Shape, b: Shape) -> Shape {
  var rings = follow(link_pieces(a.edges(0) + b.edges(1)))
  outline_at =
    rings.find_where(ring => not shapes.is_clockwise(ring)) else panic("one ring is the outline")
  outline = rings.swap_remove(outline_at)
  Shape.tidy(outline, rings)
}

fn link_pieces(take edges: List<Edge>) -> Map<PieceId, Link> {
  var links = Map<PieceId, Link>(), pieces = 0, is_any_shared = false

  // the pieces that the sweep is on, by their edges' ends
  var open = Map<(Point, Point), PieceId>()
  sweep(edges, [], stop => {
    leaving = unshared(stop.leaving)
    if leaving.size < stop.leaving.size { is_any_shared = true }

    var spokes = List<Spoke>()  // counterclockwise
    for edge in reverse unshared(stop.arriving) {
      piece = open.swap_remove((edge.start, edge.end)) else panic("it left an earlier stop")
      spokes.push(Spoke { piece, leads_in: edge.has_inside_above })
    }

    for edge in leaving {
      open[(edge.start, edge.end)] = pieces
      spokes.push(Spoke { piece: pieces, leads_in: not edge.has_inside_above })
      pieces += 1
    }

    // Where rings touch, the sharpest right turn keeps to one patch of outside ground. So each
    // patch gets a ring of its own, and no ring touches itself.
    for i, spoke in spokes {
      if spoke.leads_in {
        links[spoke.piece] = Link { corner: stop.point, next: spokes[(i + 1) % spokes.size].piece }
      }
    }
  })

  if not is_any_shared { fail Refusal.apart }
  links
}

// Of the edges on one side of a stop, in order, those that don't run along a neighbor.
fn unshared(edges: [Edge]) -> List<Edge> {
  var kept = List<Edge>()
  for edge in edges {
    if kept.last() is some(last) and last.side(edge.start) == 0 and last.side(edge.end) == 0 {
      _ = kept.pop()
    } else {
      kept.push(edge)
    }
  }

  kept
}

fn follow(take links: Map<PieceId, Link>) -> List<Ring> {
  var rings = List<Ring>()
  while not links.is_empty() {
    var ring = Ring(), piece = links.key_at(0)
    while links.swap_remove(piece) is some(link) {
      ring.push(link.corner)
      piece = link.next
    }

    rings.push(ring)
  }

  rings
}
