import random
import ./model { Rings }
import ./shapes { shape_of }
import ./wide

fn as_float(distance: Distance) -> F64 {
  (F64(distance.whole) + F64(distance.remainder) / F64(distance.denominator)).sqrt()
}

// The width of the maps below, before they're moved to straddle the index's largest cells.
const width = 14

// Names the shapes z0, z1 and so on.
fn committed(map: [Rings]) -> Zones {
  var zones = Zones(), draft = Draft(0)
  for i, rings in map { draft.draw("z{i}", shape_of(rings), is_on_map: false) }
  zones.commit(draft)
  zones
}

fn centered(rings: Rings) -> Rings {
  rings.map(ring => ring.map(p => Point { x: p.x - width / 2, y: p.y - width / 2 }))
}

fn random_map(edit rng: random.Rng) -> List<Rings> {
  model.random_map(edit rng, width, 60).map(rings => centered(rings))
}

fn all_points() -> List<Point> {
  List.filled_by(19 * 19, i => Point { x: i % 19 - 9, y: i / 19 - 9 })
}

test "every point of a random map is in the zone that the model says" {
  var rng = random.new(4)
  for _ in 0..15 {
    map = random_map(edit rng)
    zones = committed(map)
    for point in all_points() {
      expect (point, zones.holder(point).map(name => "{name}")) == (point, model.holder(map, point))
    }
  }
}

test "a commit finds any zone that the new shape overlaps" {
  var rng = random.new(5)
  for _ in 0..10 {
    map = random_map(edit rng)
    zones = committed(map)
    for _ in 0..60 {
      rings = centered(model.random_shape(edit rng, width))
      var draft = Draft(zones.revision), changed = copy zones
      draft.draw("new", shape_of(rings), is_on_map: false)
      if map.any(other => model.do_overlap(other, rings)) {
        expect changed.commit(draft) fails :overlap("new", _)
      } else {
        changed.commit(draft)
      }
    }
  }
}

test "every point of a random map has the nearest border that the model says" {
  var rng = random.new(6)
  for _ in 0..10 {
    map = random_map(edit rng)
    zones = committed(map)
    for point in all_points() + [Point { x: 500, y: 3 }, Point { x: -70, y: -90 }] {
      border = zones.nearest_border(point) else panic("the map isn't empty")
      (name, distance) = model.nearest(map, point)
      expect (point, "{border.zone}") == (point, name)
      expect (as_float(border.distance) - distance).abs() < 1e-9
      expect (model.distance_to_segment(border.edge.start, border.edge.end, point) - distance).abs()
        < 1e-9
    }
  }
}

test "of two borders that a float can't tell apart, the nearer wins" {
  // The point is 999,999,990 from z1. Its distance from z0 is more by 0.0000000005.
  zones = committed([
    model.rings_of("999999990 1 1000000000 1 1000000000 9"),
    model.rings_of("-999999990 0 -1000000000 1 -1000000000 9"),
  ])
  expect zones.nearest_border(Point { x: 0, y: 0 })?.zone == "z1"
}

test "the nearest border is found from the far corner of the grid" {
  zones = committed([
    model.rings_of("-1000000000 -1000000000 1000000000 -1000000000 -1000000000 1000000000"),
  ])
  border = zones.nearest_border(Point { x: 1_000_000_000, y: 1_000_000_000 })
  expect border?.distance.whole == some(i128(2_000_000_000_000_000_000))
}

test "a zone whose corners share a cell is in the index once" {
  zones = committed([model.rings_of("0 0 1 0 0 1"), model.rings_of("3 0 5 0 3 1")])
  expect zones.rows.all_by(it => it.cell).keys().sorted() == ["z0", "z1", "z1"]
}

// ## Huge zones among tiny ones

test "anywhere on the grid, a point is in the zone that the model says" {
  var rng = random.new(10), held = 0
  for _ in 0..20 {
    map = wide.random_map(edit rng, 60)
    zones = committed(map)
    for _ in 0..200 {
      point = wide.random_point(edit rng, map)
      expected = wide.holder(map, point)
      expect (point, zones.holder(point).map(name => "{name}")) == (point, expected)
      if expected is not none { held += 1 }
    }
  }

  expect 1_000 < held < 3_500
}

test "anywhere on the grid, the nearest border is exactly the model's" {
  var rng = random.new(11)
  for _ in 0..15 {
    map = wide.random_map(edit rng, 50)
    zones = committed(map)
    for _ in 0..80 {
      point = wide.random_point(edit rng, map)
      Border { zone, edge, distance } =
        zones.nearest_border(point) else panic("the map isn't empty")
      (number, least) = wide.nearest(map, point)
      expect (point, "{zone}") == (point, "z{number}")
      expect model.segments(map[number])
        .any(((a, b)) => (min(a, b), max(a, b)) == (edge.start, edge.end))
      expect wide.distance((edge.start, edge.end), point).compare(least) == 0

      over = distance.whole * distance.denominator + distance.remainder
      expect wide.Squared { over, under: distance.denominator }.compare(least) == 0
      expect (as_float(distance) - (F64(least.over) / F64(least.under)).sqrt()).abs() < 1e-5
    }
  }
}

test "anywhere on the grid, a commit is refused just if a new shape overlaps a zone" {
  var rng = random.new(12), accepted = 0
  for _ in 0..15 {
    map = wide.random_map(edit rng, 50)
    zones = committed(map)
    for _ in 0..100 {
      // One or two shapes are drawn, each as a new zone or in place of one.
      var draft = Draft(zones.revision)
      var wanted = map + List.filled(10, Rings())
      var drawn = List<Int>()
      for _ in 0..1 + rng.below(2) {
        i = rng.below(wanted.size)
        wanted[i] = wide.random_shape(edit rng, map)
        draft.draw("z{i}", shape_of(wanted[i]), is_on_map: i < map.size)
        drawn.push(i)
      }

      var overlaps = List<Text>()
      for i in drawn {
        for j, other in wanted {
          if i != j and wide.do_overlap(wanted[i], other) {
            overlaps.push("ERR overlap {["z{i}", "z{j}"].sorted().join(" ")}")
          }
        }
      }

      if overlaps.is_empty() {
        expect verdict(zones, draft) == "OK"
        accepted += 1
      } else {
        expect overlaps.has(verdict(zones, draft))
      }
    }
  }

  expect 200 < accepted < 1_300
}

fn verdict(zones: Zones, draft: Draft) -> Text {
  var changed = copy zones
  changed.commit(draft) catch refusal { return refusal.reply() }
  "OK"
}
