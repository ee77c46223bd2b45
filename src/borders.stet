// Finds the piece of a border that's nearest to a point.
import ./distances { Distance }
import ./edges { Edge }
import ./grid { Point }
import ./layout { Zone }
import ./names { Name }

pub data Border { zone: Name, edge: Edge, distance: Distance }

// Whether it's an edge of this zone, with its distance from the point.
pub spec fn Border.is_of(self, zone: Zone, point: Point) -> Bool {
  @zone == zone.name
    and zone.shape.has_edge(@edge, 0)
    and @distance == distances.to_edge(point, @edge)
}

// Whether no edge of this zone should be chosen in its place.
pub spec fn Border.rules_out(self, zone: Zone, point: Point) -> Bool {
  every edge: Edge {
    if zone.shape.has_edge(edge, 0) { @is_as_good_as(zone.name, distances.to_edge(point, edge)) }
  }
}

// Of a zone's edges that are equally near, it's the first.
pub fn nearest_of(zone: Zone, point: Point) -> Border {
  claim result.is_of(zone, point) and result.rules_out(zone, point)

  edges = zone.shape.edges(0)
  var nearest = edges[0], least = distances.to_edge(point, nearest)
  for at, edge in edges {
    invariant every earlier in edges[..at] {
      not distances.to_edge(point, earlier).is_less_than(least)
    }

    distance = distances.to_edge(point, edge)
    if distance.is_less_than(least) {
      nearest = edge
      least = distance
    }
  }

  Border { zone: zone.name, edge: nearest, distance: least }
}

// Whether it's nearer than a border of this zone at this distance, or ties and doesn't sort later.
pub spec fn Border.is_as_good_as(self, zone: Name, distance: Distance) -> Bool {
  not distance.is_less_than(@distance) and (@distance.is_less_than(distance) or @zone <= zone)
}

// A tie goes to the name that comes first, as a shared border does.
pub fn Border.beats(self, other: Border) -> Bool {
  claim result == not other.is_as_good_as(@zone, @distance)

  @distance.is_less_than(other.distance)
    or (not other.distance.is_less_than(@distance) and @zone < other.zone)
}
