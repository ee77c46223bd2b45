// Questions about several zones together.
import ./edges { Edge }
import ./grid { Point }
import ./names { Name }
import ./refusal { Refusal }
import ./shapes { Shape }
import ./sweep { Stop, sweep }

pub data Zone { name: Name, shape: Frozen<Shape> }

pub spec fn have_distinct_names(zones: [Zone]) -> Bool {
  every i in 0..zones.size {
    every j in 0..i { zones[i].name != zones[j].name }
  }
}

// Whether the point belongs to this zone, or to none if no zone covers it. A shared border goes to
// the name that comes first.
pub spec fn is_holder(zones: [Zone], point: Point, holder: Name?) -> Bool {
  (holder is none or any zone in zones { holder == zone.name and zone.shape.covers(point) })
    and every zone in zones {
      if zone.shape.covers(point) { holder is some(name) and name <= zone.name }
    }
}

// What `holders` is meant to return. That it does is only tested.
pub spec fn are_holders(zones: [Zone], points: [Point], found: [Name?]) -> Bool {
  found.size == points.size and every i in 0..points.size { is_holder(zones, points[i], found[i]) }
}

pub fn holder(zones: [Zone], point: Point) -> Name? {
  claim is_holder(zones, point, result)

  zones.filter(zone => zone.shape.covers(point)).min_by(zone => zone.name[..])?.name
}

// The `holder` of each point. It takes one sweep, so it's fast even if the zones have many corners.
// The zones mustn't overlap.
pub fn holders(zones: [Zone], points: [Point]) -> List<Name?> {
  require points.is_sorted()

  by_name = zones.sorted_by(zone => zone.name[..])
  var found = List<Name?>()
  sweep(all_edges(by_name), points, stop => {
    if points.get(found.size) != stop.point { return }
    name = first_owner(stop).map(owner => by_name[owner].name)
    while points.get(found.size) == stop.point { found.push(name) }
  })

  found
}

// The position of the first zone that covers a stop's point.
fn first_owner(stop: Stop) -> Size? {
  on_border = (stop.arriving + stop.leaving).map(edge => edge.owner).min()
  if on_border is not none { return on_border }
  below = try stop.below
  if below.has_inside_above { below.owner } else { none }
}

// Fails with the names of two zones whose interiors overlap, if there are any.
pub fn check_no_overlap(zones: [Zone]) {
  // Where two of a zone's rings touch, it has no width, so another can cross it without
  // overlapping. That's always at a corner of one of them, which may be the outline.
  var pinches = Set<Point>()
  for zone in zones {
    if zone.shape.rings.size == 1 { continue }
    for ring in zone.shape.rings { pinches.extend(ring) }
  }

  sweep(all_edges(zones), [], stop => {
    // Each shape's own edges take turns and don't cross, so a clash is between two zones.
    if stop.clash(pinches) is some((lower, upper)) {
      (a, b) = (zones[lower.owner].name, zones[upper.owner].name)
      fail if a < b { Refusal.overlap(a, b) } else { Refusal.overlap(b, a) }
    }
  })
}

// Whether some list that has both zones passes `check_no_overlap`.
pub spec fn pass_together(a: Zone, b: Zone) -> Bool {
  any zones: List<Zone> {
    zones.has(a) and zones.has(b) and check_no_overlap(zones) returns _
  }
}

fn all_edges(zones: [Zone]) -> List<Edge> {
  var edges = List<Edge>()
  for position, zone in zones { edges.append(zone.shape.edges(position)) }
  edges
}
