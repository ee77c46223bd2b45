// Finds the piece of a border that's nearest to a point.
import ./distances { Distance }
import ./edges { Edge }
import ./grid { Point }
import ./layout { Zone }
import ./names { Name }

pub data Border { zone: Name, edge: Edge, distance: Distance }

// Of a zone's edges that are equally near, it's the first.
pub fn nearest_of(zone: Zone, point: Point) -> Border {
  claim result.zone == zone.name and result.distance == distances.to_edge(point, result.edge)
  claim zone.shape.edges(0).has(result.edge)
  claim every edge in zone.shape.edges(0) {
    not distances.to_edge(point, edge).is_less_than(result.distance)
  }

  edges = zone.shape.edges(0)
  var nearest = edges[0], least = distances.to_edge(point, nearest)
  for at, edge in edges {
    invariant every earlier in edges[..at] {
      not distances.to_edge(point, earlier).is_less_than(least)
    }

    distance = distances.to_edge(point, edge)
    if distance.is_less_than(least) {
      nearest = edge
      least = distance
    }
  }

  Border { zone: zone.name, edge: nearest, distance: least }
}

// A tie goes to the name that comes first, as a shared border does.
pub fn Border.beats(self, other: Border) -> Bool {
  @distance.is_less_than(other.distance)
    or (not other.distance.is_less_than(@distance) and @zone < other.zone)
}
