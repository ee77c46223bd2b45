// Maps that mix huge zones with tiny ones anywhere on the grid, and slow geometry that's exact for
// them. Like the model for small maps, it shares no code with the server's.
import big
import random
import ./grid { Point, max_coordinate }
import ./model { Rings, Segment }

// ## Geometry

// A point with its coordinates doubled, so that it may be halfway between two points of the grid.
type Doubled = (Int, Int)

fn doubled(p: Point) -> Doubled { (2 * p.x, 2 * p.y) }

// Positive if the way from `a` through `b` to `c` turns left.
fn turn(a: Point, b: Point, c: Doubled) -> i128 {
  i128(b.x - a.x) * (c.1 - 2 * a.y) - i128(b.y - a.y) * (c.0 - 2 * a.x)
}

fn is_on(segment: Segment, p: Point) -> Bool {
  (a, b) = segment
  min(a, b) <= p and p <= max(a, b) and turn(a, b, doubled(p)) == 0
}

fn straddles(s: Segment, t: Segment) -> Bool {
  (from, to) = (turn(s.0, s.1, doubled(t.0)), turn(s.0, s.1, doubled(t.1)))
  min(from, to) < 0 and max(from, to) > 0
}

// Whether the inside is just above the point.
fn is_under_inside(sides: [Segment], p: Doubled) -> Bool {
  over = sides.count(((a, b)) => {
    (west, east) = (min(a, b), max(a, b))
    2 * west.x <= p.0 < 2 * east.x and turn(west, east, p) < 0
  })

  over % 2 == 1
}

// Cuts the sides at each corner that's on them.
fn pieces(sides: [Segment], corners: [Point]) -> List<Segment> {
  sides.flat_map(side => {
    var cuts = corners.filter(corner => is_on(side, corner)).sorted()
    cuts.dedup()
    List.filled_by(cuts.size - 1, i => (cuts[i], cuts[i + 1]))
  })
}

fn is_west_or_south_of(a: Rings, b: Rings) -> Bool {
  a[0].all(p => b[0].all(q => p.x < q.x)) or a[0].all(p => b[0].all(q => p.y < q.y))
}

// Unless two pieces cross, any shared ground is just above the middle of some piece.
pub fn do_overlap(a: Rings, b: Rings) -> Bool {
  if a.is_empty() or b.is_empty() { return false }
  if is_west_or_south_of(a, b) or is_west_or_south_of(b, a) { return false }

  corners = (a + b).flat_map(ring => ring)
  (of_a, of_b) = (pieces(model.segments(a), corners), pieces(model.segments(b), corners))
  of_a.any(s => of_b.any(t => straddles(s, t) and straddles(t, s)))
    or (of_a + of_b).any(((p, q)) => {
      middle = (p.x + q.x, p.y + q.y)
      p.x != q.x and is_under_inside(of_a, middle) and is_under_inside(of_b, middle)
    })
}

fn covers(rings: Rings, p: Point) -> Bool {
  sides = model.segments(rings)
  sides.any(side => is_on(side, p)) or is_under_inside(sides, doubled(p))
}

// The shapes are named z0, z1 and so on.
pub fn holder(map: [Rings], p: Point) -> Text? {
  var names = List<Text>()
  for i, rings in map {
    if covers(rings, p) { names.push("z{i}") }
  }

  names.sorted().first()
}

// The square of a distance, as a fraction.
pub data Squared { over: i128, under: i128 }

// Negative if this is the smaller.
pub fn Squared.compare(self, other: Squared) -> Int {
  product(@over, other.under).compare(product(other.over, @under))
}

fn product(a: i128, b: i128) -> big.Integer {
  big.Integer.from_i128(a).mul(big.Integer.from_i128(b))
}

fn squared_length(a: Point, b: Point) -> i128 {
  i128(a.x - b.x) * (a.x - b.x) + i128(a.y - b.y) * (a.y - b.y)
}

pub fn distance(segment: Segment, p: Point) -> Squared {
  (a, b) = segment
  (to_a, to_b, length) = (squared_length(p, a), squared_length(p, b), squared_length(a, b))

  // If the triangle that they make is obtuse at an end, that end is the nearest point.
  if max(to_a, to_b) >= min(to_a, to_b) + length {
    return Squared { over: min(to_a, to_b), under: 1 }
  }

  area = turn(a, b, doubled(p)) / 2
  Squared { over: area * area, under: length }
}

// The number of the zone with the nearest border, and how far that is.
pub fn nearest(map: [Rings], p: Point) -> (Size, Squared) {
  var best: (Size, Squared)? = none
  for i in List.filled_by(map.size, i => i).sorted_by(i => "z{i}") {
    for side in model.segments(map[i]) {
      found = distance(side, p)
      if best.map(((_, least)) => found.compare(least) < 0) else true { best = (i, found) }
    }
  }

  best else panic("the map is empty")
}

// ## Random maps

fn on_grid(number: Int) -> Int { number.clamp(-max_coordinate, max_coordinate) }

// It's as likely to have one count of digits as another.
fn random_length(edit rng: random.Rng, bits: Int) -> Int { 1 + rng.below(1 << rng.below(bits + 1)) }

// Many are at an end of the grid, or at a multiple of a power of two, where the index's cells meet.
fn random_coordinate(edit rng: random.Rng) -> Int {
  anywhere = rng.below(2 * max_coordinate + 1) - max_coordinate
  step = 1 << rng.below(31)
  on_grid([anywhere, anywhere / step * step, anywhere.sign() * max_coordinate][rng.below(3)])
}

// A point that's often on one of the map's corners or edges, or next to it.
pub fn random_point(edit rng: random.Rng, map: [Rings]) -> Point {
  sides = map.flat_map(rings => model.segments(rings))
  if sides.is_empty() or rng.below(10) == 0 {
    x = random_coordinate(edit rng)
    return Point { x, y: random_coordinate(edit rng) }
  }

  (a, b) = sides[rng.below(sides.size)]
  steps = (b.x - a.x).gcd(b.y - a.y)
  step = if rng.below(2) == 0 { 0 } else { rng.below(steps) }
  reach = [0, 1, 1, random_length(edit rng, 30)][rng.below(4)]
  x = on_grid(a.x + (b.x - a.x) / steps * step + rng.below(2 * reach + 1) - reach)
  Point { x, y: on_grid(a.y + (b.y - a.y) / steps * step + rng.below(2 * reach + 1) - reach) }
}

// A valid shape from 1 to 2,000,000,000 across, with a corner at a `random_point`. Some are
// slivers.
pub fn random_shape(edit rng: random.Rng, map: [Rings]) -> Rings {
  loop {
    small = model.random_shape(edit rng, 4)
    wide = if rng.below(3) == 0 { 1 } else { random_length(edit rng, 30) }
    tall = if rng.below(4) == 0 { random_length(edit rng, 30) } else { wide }
    pin = small[0][0]
    at = random_point(edit rng, map)
    rings = small.map(ring => {
      ring.map(p => (at.x + (p.x - pin.x) * wide, at.y + (p.y - pin.y) * tall))
    })

    if rings[0].all(((x, y)) => x == on_grid(x) and y == on_grid(y)) {
      return rings.map(ring => ring.map(((x, y)) => Point { x, y }))
    }
  }
}

// Zones that don't overlap, though many touch.
pub fn random_map(edit rng: random.Rng, size: Int) -> List<Rings> {
  var map = List<Rings>()
  while map.size < size {
    shape = random_shape(edit rng, map)
    if not map.any(other => do_overlap(shape, other)) { map.push(shape) }
  }

  map
}

test "on small maps, the two models agree" {
  var rng = random.new(9)
  for _ in 0..1_000 {
    a = model.random_shape(edit rng, 5)
    b = model.random_shape(edit rng, 5)
    point = model.random_ring(edit rng, 1, 5)[0]
    expect (a, b, do_overlap(a, b)) == (a, b, model.do_overlap(a, b))
    expect holder([a, b], point) == model.holder([a, b], point)
    expect "z{nearest([a, b], point).0}" == model.nearest([a, b], point).0
  }
}
