import random
import ./model { Rings }

fn shape_of(rings: Rings) -> Frozen<Shape> {
  Frozen.of(Shape(rings[0], rings[1..]) catch _ { panic("not a valid shape") })
}

// The width of the maps below, before they're moved to straddle the index's largest cells.
const width = 14

// Names the shapes z0, z1 and so on.
fn committed(map: [Rings]) -> Zones {
  var zones = Zones(), draft = Draft(0)
  for i, rings in map { draft.draw("z{i}", shape_of(rings), is_on_map: false) }
  zones.commit(draft)
  zones
}

fn centered(rings: Rings) -> Rings {
  rings.map(ring => ring.map(p => Point { x: p.x - width / 2, y: p.y - width / 2 }))
}

fn random_map(edit rng: random.Rng) -> List<Rings> {
  model.random_map(edit rng, width, 60).map(rings => centered(rings))
}

fn all_points() -> List<Point> {
  List.filled_by(19 * 19, i => Point { x: i % 19 - 9, y: i / 19 - 9 })
}

test "every point of a random map is in the zone that the model says" {
  var rng = random.new(4)
  for _ in 0..15 {
    map = random_map(edit rng)
    zones = committed(map)
    for point in all_points() {
      expect (point, zones.holder(point).map(name => "{name}")) == (point, model.holder(map, point))
    }
  }
}

test "a commit finds any zone that the new shape overlaps" {
  var rng = random.new(5)
  for _ in 0..10 {
    map = random_map(edit rng)
    zones = committed(map)
    for _ in 0..60 {
      rings = centered(model.random_shape(edit rng, width))
      var draft = Draft(zones.revision), changed = copy zones
      draft.draw("new", shape_of(rings), is_on_map: false)
      if map.any(other => model.do_overlap(other, rings)) {
        expect changed.commit(draft) fails :overlap("new", _)
      } else {
        changed.commit(draft)
      }
    }
  }
}

test "every point of a random map has the nearest border that the model says" {
  var rng = random.new(6)
  for _ in 0..10 {
    map = random_map(edit rng)
    zones = committed(map)
    for point in all_points() + [Point { x: 500, y: 3 }, Point { x: -70, y: -90 }] {
      border = zones.nearest_border(point) else panic("the map isn't empty")
      (name, distance) = model.nearest(map, point)
      expect (point, "{border.zone}") == (point, name)
      expect (border.distance.to_float() - distance).abs() < 1e-9
      expect (model.distance_to_segment(border.edge.start, border.edge.end, point) - distance).abs()
        < 1e-9
    }
  }
}

test "of two borders that a float can't tell apart, the nearer wins" {
  // The point is 999,999,990 from z1. Its distance from z0 is more by 0.0000000005.
  zones = committed([
    model.rings_of("999999990 1 1000000000 1 1000000000 9"),
    model.rings_of("-999999990 0 -1000000000 1 -1000000000 9"),
  ])
  expect zones.nearest_border(Point { x: 0, y: 0 })?.zone == "z1"
}

test "the nearest border is found from the far corner of the grid" {
  zones = committed([
    model.rings_of("-1000000000 -1000000000 1000000000 -1000000000 -1000000000 1000000000"),
  ])
  border = zones.nearest_border(Point { x: 1_000_000_000, y: 1_000_000_000 })
  expect border?.distance.whole == some(i128(2_000_000_000_000_000_000))
}
