import random
import ./model { Rings, rings_of }
import ./shapes { shape_of }
import ./wide

// Names the shapes z0, z1 and so on.
fn zones_of(shapes: [Rings]) -> List<Zone> {
  List.filled_by(shapes.size, i => Zone { name: "z{i}", shape: shape_of(shapes[i]) })
}

fn verdict(shapes: [Rings]) -> Text {
  check_no_overlap(zones_of(shapes)) catch refusal { return refusal.reply() }
  "OK"
}

const ring_road = "0 0 10 0 10 10 0 10, 4 4 6 4 6 6 4 6"

test "zones may touch, share a border or fill a hole" {
  other = each(
    "10 0 20 0 20 10 10 10",
    "10 2 20 2 20 3 10 3",
    "10 10 20 10 20 20",
    "5 10 6 11 4 11",
    "4 4 6 4 6 6 4 6",
    "4 4 6 5 5 6",
  )
  expect verdict([rings_of(ring_road), rings_of(other)]) == "OK"
}

test "zones overlap even if no edges cross" {
  other = each(
    ring_road,
    "0 0 10 0 10 10 0 10",
    "1 1 2 1 1 2",
    "-1 -1 30 -1 -1 30",
    "0 0 10 0 4 4",
    "4 4 6 4 7 5 6 6 4 6",
  )
  expect verdict([rings_of(ring_road), rings_of(other)]) == "ERR overlap z0 z1"
}

// Each zone's hole cuts it in two at (5, 0) and (5, 10), and the outlines cross just there.
const pinched = "0 0 10 0 10 10 0 10, 5 0 8 5 5 10 2 5"
const threaded = "5 -5 5 15 -5 15 -5 -5, 5 0 4 5 5 10 -1 11 -1 -1"

// A turn, a flip or a shear changes the order in which the sweep meets things, and no verdict.
fn skewed(text: Str, by: [Int; 4]) -> Rings {
  rings_of(text).map(ring => {
    ring.map(p => Point { x: by[0] * p.x + by[1] * p.y, y: by[2] * p.x + by[3] * p.y })
  })
}

test "outlines may cross where holes pinch both zones to a point" {
  by = [each(-1, 0, 1), each(-1, 0, 2), each(-1, 0, 1), each(-2, 0, 1)]
  if by[0] * by[3] == by[1] * by[2] { return }

  map = [skewed(pinched, by), skewed(threaded, by)]
  expect not model.do_overlap(map[0], map[1])
  expect verdict(map) == "OK"

  points = List.filled_by(61 * 61, i => Point { x: i / 61 - 30, y: i % 61 - 30 })
  expect holders(zones_of(map), points).map(name => names.or_dash(name))
    == points.map(point => model.holder(map, point) else "-")
}

// These cross at (0, 0) and (0, 20), where each outline has a notch that touches a side of its
// hole.
const notched = "0 0 4 -1 12 -1 12 21 4 21 0 20 -4 21 -12 21 -12 -1 -4 -1, -10 0 10 0 10 20 -10 20"
const linked = "0 0 1 4 1 16 0 20 1 24 1 31 -21 31 -21 -11 1 -11 1 -4, 0 -10 0 30 -20 30 -20 -10"

test "holes' rims may cross where notches pinch both zones to a point" {
  map = [rings_of(notched), rings_of(linked)]
  expect not model.do_overlap(map[0], map[1])
  expect verdict(map) == "OK"
}

test "zones that are pinched by random holes are refused just when the model finds an overlap" {
  var rng = random.new(15), accepted = 0, refused = 0
  for _ in 0..1_500 {
    // One corner of a hole moves a little, which may be one of the two that pinch.
    var map = [rings_of(pinched), rings_of(threaded)]
    edit hole = map[rng.below(2)][1]
    edit corner = hole[rng.below(hole.size)]
    corner.x += rng.below(7) - 3
    corner.y += rng.below(5) - 2
    if not map.all(rings => model.is_simple(rings[1]) and model.holes_fit(rings)) { continue }

    if model.do_overlap(map[0], map[1]) {
      expect (map, verdict(map)) == (map, "ERR overlap z0 z1")
      refused += 1
    } else {
      expect (map, verdict(map)) == (map, "OK")
      accepted += 1
    }
  }

  expect accepted > 100 and refused > 100
}

// How far the outline and the hole bend away from a pinch. One of them may go straight through it.
fn random_bend(edit rng: random.Rng) -> (Int, Int) { [(1, 0), (0, 1), (1, 1)][rng.below(3)] }

fn without_straight_corners(ring: [Point]) -> List<Point> {
  List
    .filled_by(ring.size, i => i)
    .filter(i => {
      grid.side(ring[(i + ring.size - 1) % ring.size], ring[i], ring[(i + 1) % ring.size]) != 0
    })
    .map(i => ring[i])
}

// Two zones that pass through each other like links of a chain, at (0, 0) and (0, 20).
fn random_links(edit rng: random.Rng, by: [Int; 4]) -> List<Rings> {
  var bends = List<(Int, Int)>()
  for _ in 0..5 { bends.push(random_bend(edit rng)) }
  [a, b, c, d, e] = bends else panic("there are five")
  [
    "-12 {-a.0} 0 0 12 {-a.0} 12 {20 + b.0} 0 20 -12 {20 + b.0},"
      + "-10 {a.1} 0 0 10 {a.1} 10 {20 - b.1} 0 20 -10 {20 - b.1}",
    "{c.0} -12 0 0 {d.0} 10 0 20 {e.0} 32 -22 32 -22 -12,"
      + "{-c.1} -10 0 0 {-d.1} 10 0 20 {-e.1} 30 -20 30 -20 -10",
  ].map(text => skewed(text, by).map(ring => without_straight_corners(ring)))
}

test "whichever rings have the corner at a pinch, zones are refused just if they share ground" {
  var rng = random.new(17), accepted = 0, refused = 0
  for _ in 0..600 {
    by = [rng.below(3) - 1, rng.below(3) - 1, rng.below(3) - 1, rng.below(3) - 1]
    if by[0] * by[3] == by[1] * by[2] { continue }
    var map = random_links(edit rng, by)
    if rng.below(3) == 0 {
      (dx, dy) = (rng.below(3) - 1, rng.below(3) - 1)
      map[1] = map[1].map(ring => ring.map(p => Point { x: p.x + dx, y: p.y + dy }))
    }

    if model.do_overlap(map[0], map[1]) {
      expect (map, verdict(map)) == (map, "ERR overlap z0 z1")
      refused += 1
    } else {
      expect (map, verdict(map)) == (map, "OK")
      points = List.filled_by(49, i => Point { x: i / 7 - 3, y: i % 7 - 3 })
      expect holders(zones_of(map), points).map(name => names.or_dash(name))
        == points.map(point => model.holder(map, point) else "-")
      accepted += 1
    }
  }

  expect accepted > 200 and refused > 50
}

test "the thinnest sliver is an overlap, at the ends of the grid" {
  lower = rings_of("-1000000000 -1000000000 1000000000 -1000000000 1000000000 999999999")
  touching = rings_of("-1000000000 -1000000000 1000000000 999999999 0 1000000000")
  sliver = rings_of("-999999999 -999999999 999999999 999999998 0 1000000000")
  clear = rings_of("-999999999 -999999999 999999999 999999999 0 1000000000")
  expect verdict([lower, touching]) == "OK" and verdict([lower, clear]) == "OK"
  expect verdict([lower, sliver]) == "ERR overlap z0 z1"
}

test "a random shape on a random map is refused just when the model finds an overlap" {
  var rng = random.new(3), accepted = 0
  for _ in 0..300 {
    map = model.random_map(edit rng, 6, 8)
    expect (map, verdict(map)) == (map, "OK")
    for _ in 0..10 {
      shapes = map + [model.random_shape(edit rng, 6)]
      overlaps = List
        .filled_by(map.size, i => i)
        .filter(i => model.do_overlap(map[i], shapes[map.size]))
        .map(i => "ERR overlap z{i} z{map.size}")
      if overlaps.is_empty() {
        expect (shapes, verdict(shapes)) == (shapes, "OK")
        accepted += 1
      } else {
        expect overlaps.has(verdict(shapes))
      }
    }
  }

  expect accepted > 300
}

// The proof that a preview is exact supposes this.
test "one sweep gives each point the zone that a lookup does, anywhere on the grid" {
  var rng = random.new(16), held = 0
  for round in 0..300 {
    map = if round % 2 == 0 {
      wide.random_map(edit rng, round % 40)
    } else {
      model.random_map(edit rng, 8, 20)
    }

    var zones = zones_of(map), points = map.flat_map(rings => rings.flat_map(ring => ring))
    for _ in 0..100 { points.push(wide.random_point(edit rng, map)) }
    points.sort()
    rng.shuffle(edit zones)

    found = holders(zones, points)
    expect (map, found) == (map, points.map(point => holder(zones, point)))
    held += found.count(name => name is not none)
  }

  expect held > 20_000
}
