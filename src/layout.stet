// Questions about several zones together.
import ./edges { Edge }
import ./grid { Point }
import ./names { Name }
import ./refusal { Refusal }
import ./shapes { Shape }
import ./sweep { sweep }

pub data Zone { name: Name, shape: Frozen<Shape> }

// The zone that a point belongs to. A shared border goes to the name that comes first.
pub fn holder(zones: [Zone], point: Point) -> Name? {
  zones.filter(zone => zone.shape.covers(point)).min_by(zone => zone.name[..])?.name
}

// Fails with the names of two zones whose interiors overlap, if there are any.
pub fn check_no_overlap(zones: [Zone]) {
  sweep(all_edges(zones), stop => {
    // Each shape's own edges take turns and don't cross, so a clash is between two zones.
    if stop.clash() is some((lower, upper)) {
      (a, b) = (zones[lower.owner].name, zones[upper.owner].name)
      fail if a < b { Refusal.overlap(a, b) } else { Refusal.overlap(b, a) }
    }
  })
}

fn all_edges(zones: [Zone]) -> List<Edge> {
  var edges = List<Edge>()
  for position, zone in zones { edges.append(zone.shape.edges(position)) }
  edges
}
