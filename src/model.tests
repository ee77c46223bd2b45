// Slow, plain geometry for the tests to compare with. It shares no code with the server's, and is
// only meant for small coordinates, where floats are exact enough.
import random
import ./grid { Point }

pub type Rings = List<List<Point>>
pub type Segment = (Point, Point)

// Reads rings as in "0 0 9 0 0 9, 1 1 2 1 1 2".
pub fn rings_of(text: Str) -> Rings {
  text.split(',').map(ring => {
    numbers = ring.words().map(word => word.to_int() else panic("not a number"))
    numbers.chunks(2).map(pair => Point { x: pair[0], y: pair[1] })
  })
}

// On a grid this small, corners and edges often coincide.
pub fn random_ring(edit rng: random.Rng, corners: Int, width: Int) -> List<Point> {
  var ring = List<Point>()
  for _ in 0..corners {
    ring.push(Point { x: rng.below(width + 1), y: rng.below(width + 1) })
  }

  ring
}

pub fn segments(rings: [List<Point>]) -> List<Segment> {
  rings.flat_map(ring => List.filled_by(ring.size, i => (ring[i], ring[(i + 1) % ring.size])))
}

fn turn(a: Point, b: Point, c: Point) -> Int {
  (a.x * (b.y - c.y) + b.x * (c.y - a.y) + c.x * (a.y - b.y)).sign()
}

fn is_on(segment: Segment, p: Point) -> Bool {
  (a, b) = segment
  turn(a, b, p) == 0 and (a.x - p.x) * (b.x - p.x) + (a.y - p.y) * (b.y - p.y) <= 0
}

fn ends_touching(s: Segment, t: Segment) -> Set<Point> {
  Set.of([s.0, s.1, t.0, t.1].filter(p => is_on(s, p) and is_on(t, p)))
}

fn do_cross(s: Segment, t: Segment) -> Bool {
  turn(s.0, s.1, t.0) * turn(s.0, s.1, t.1) < 0 and turn(t.0, t.1, s.0) * turn(t.0, t.1, s.1) < 0
}

// The ring mustn't repeat a corner straight away.
pub fn is_simple(ring: List<Point>) -> Bool {
  sides = segments([ring])
  for i in 0..sides.size {
    for j in 0..i {
      shared = if i - j == 1 or i - j == sides.size - 1 { 1 } else { 0 }
      if do_cross(sides[i], sides[j]) or ends_touching(sides[i], sides[j]).size != shared {
        return false
      }
    }
  }

  true
}

// Where an upright line at x cuts the segments.
fn cuts(sides: [Segment], x: F64) -> List<F64> {
  sides
    .filter(((a, b)) => (F64(a.x) < x) != (F64(b.x) < x))
    .map(((a, b)) => F64(a.y) + (x - F64(a.x)) * F64(b.y - a.y) / F64(b.x - a.x))
}

fn is_inside(rings: [List<Point>], x: F64, y: F64) -> Bool {
  cuts(segments(rings), x).count(cut => cut > y) % 2 == 1
}

fn midpoints(values: [F64]) -> List<F64> {
  sorted = values.sorted_by(value => value)
  var found = List<F64>()
  for i in 1..sorted.size {
    if sorted[i] - sorted[i - 1] > 1e-9 { found.push((sorted[i] + sorted[i - 1]) / 2.0) }
  }

  found
}

// At least one point in each of the pieces that the rings cut the plane into.
fn samples(rings: [List<Point>]) -> List<(F64, F64)> {
  sides = segments(rings)
  var xs = sides.map(((a, _)) => F64(a.x))
  for (a, b) in sides {
    for (c, d) in sides {
      if not do_cross((a, b), (c, d)) { continue }
      along = F64((c.x - a.x) * (d.y - c.y) - (c.y - a.y) * (d.x - c.x))
        / F64((b.x - a.x) * (d.y - c.y) - (b.y - a.y) * (d.x - c.x))
      xs.push(F64(a.x) + along * F64(b.x - a.x))
    }
  }

  midpoints(xs).flat_map(x => midpoints(cuts(sides, x)).map(y => (x, y)))
}

// Whether simple rings make an outline and its holes.
pub fn holes_fit(rings: Rings) -> Bool {
  sides = segments(rings)
  for i in 0..sides.size {
    if sides[..i].any(side => ends_touching(side, sides[i]).size > 1) { return false }
  }

  samples(rings).all(((x, y)) => {
    holes_here = rings[1..].count(hole => is_inside([hole], x, y))
    holes_here == 0 or (holes_here == 1 and is_inside(rings[..1], x, y))
  })
}

pub fn do_overlap(a: Rings, b: Rings) -> Bool {
  samples(a + b).any(((x, y)) => is_inside(a, x, y) and is_inside(b, x, y))
}

// A valid shape somewhere on a grid of this width. Some have a hole.
pub fn random_shape(edit rng: random.Rng, width: Int) -> Rings {
  loop {
    size = 1 + rng.below(width)
    corners = 3 + rng.below(3)
    var rings: Rings = [random_ring(edit rng, corners, size)]
    if size >= 3 and rng.below(3) == 0 {
      rings = rings_of("0 0 {size} 0 {size} {size} 0 {size}") + rings
    }

    if rings.all(ring => Set.of(ring).size == ring.size and is_simple(ring)) and holes_fit(rings) {
      dx = rng.below(width - size + 1)
      dy = rng.below(width - size + 1)
      return rings.map(ring => ring.map(p => Point { x: p.x + dx, y: p.y + dy }))
    }
  }
}

// Zones that don't overlap, though many touch.
pub fn random_map(edit rng: random.Rng, width: Int, tries: Int) -> List<Rings> {
  var map = List<Rings>()
  for _ in 0..tries {
    shape = random_shape(edit rng, width)
    if not map.any(other => do_overlap(shape, other)) { map.push(shape) }
  }

  map
}

pub fn covers(rings: Rings, p: Point) -> Bool {
  segments(rings).any(side => is_on(side, p)) or is_inside(rings, F64(p.x), F64(p.y))
}

// The shapes are named z0, z1 and so on.
pub fn holder(map: [Rings], p: Point) -> Text? {
  var names = List<Text>()
  for i, rings in map {
    if covers(rings, p) { names.push("z{i}") }
  }

  names.sorted().first()
}

pub fn distance_to_segment(a: Point, b: Point, p: Point) -> F64 {
  (dx, dy) = (F64(b.x - a.x), F64(b.y - a.y))
  along = ((F64(p.x - a.x) * dx + F64(p.y - a.y) * dy) / (dx * dx + dy * dy)).clamp(0.0, 1.0)
  ((F64(a.x - p.x) + along * dx).powi(2) + (F64(a.y - p.y) + along * dy).powi(2)).sqrt()
}

// The name of the zone with the nearest border, and how far that is.
pub fn nearest(map: [Rings], p: Point) -> (Text, F64) {
  var found = List<(Text, F64)>()
  for i, rings in map {
    for (a, b) in segments(rings) { found.push(("z{i}", distance_to_segment(a, b, p))) }
  }

  (_, least) = found.min_by(entry => entry.1) else panic("the map is empty")
  found.filter(entry => entry.1 < least + 1e-9).sorted_by(entry => entry.0[..])[0]
}

// ## Editing borders

fn steps(path: [Point]) -> List<Segment> {
  List.filled_by(path.size - 1, i => (path[i], path[i + 1]))
}

// The path mustn't repeat a point straight away.
pub fn can_cut(rings: Rings, path: [Point]) -> Bool {
  ends = Set.of([path[0], path[path.size - 1]])
  if not ends.all(end => segments(rings[..1]).any(side => is_on(side, end))) { return false }

  all = steps(path)
  for i, step in all {
    for side in segments(rings) {
      touching = ends_touching(step, side)
      if do_cross(step, side) or touching.size > 1 or not ends.has_all(touching) { return false }
    }

    for j, earlier in all[..i] {
      shared = if i - j == 1 { 1 } else { 0 }
      if do_cross(step, earlier) or ends_touching(step, earlier).size != shared { return false }
    }

    if not is_inside(rings, F64(step.0.x + step.1.x) / 2.0, F64(step.0.y + step.1.y) / 2.0) {
      return false
    }
  }

  true
}

pub fn share_border(a: Rings, b: Rings) -> Bool {
  segments(a).any(s => segments(b).any(t => ends_touching(s, t).size > 1))
}

pub fn has_corner_between(rings: Rings, a: Point, b: Point) -> Bool {
  segments(rings).any(((p, _)) => is_on((a, b), p) and p != a and p != b)
}

// The rings with the path put into each side that has both its ends, or none if no side has.
pub fn bent(rings: Rings, path: [Point]) -> Rings? {
  (a, b) = (path[0], path[path.size - 1])
  if not segments(rings).any(side => is_on(side, a) and is_on(side, b)) { return none }
  rings.map(ring => {
    var corners = List<Point>()
    for side in segments([ring]) {
      corners.push(side.0)
      if not (is_on(side, a) and is_on(side, b)) { continue }
      if is_on((side.0, b), a) { corners.extend(path) } else { corners.extend(path.reversed()) }
    }

    segments([corners]).filter(((p, q)) => p != q).map(((p, _)) => p)
  })
}

// Whether all the ground that's in any of the shapes before is in one of those after.
pub fn leaves_no_gap(before: [Rings], after: [Rings]) -> Bool {
  samples((before + after).flat_map(rings => rings)).all(((x, y)) => {
    after.any(rings => is_inside(rings, x, y)) or not before.any(rings => is_inside(rings, x, y))
  })
}

// Whether the shape has the ground that's just to the left of the way from a to b.
pub fn is_on_left(rings: Rings, a: Point, b: Point) -> Bool {
  (dx, dy) = (F64(b.x - a.x), F64(b.y - a.y))
  is_inside(rings, F64(a.x) + 0.4321 * dx - 1e-7 * dy, F64(a.y) + 0.4321 * dy + 1e-7 * dx)
}

// Whether each piece of the whole's ground is in just one of the parts, and they have no other.
pub fn is_made_of(whole: Rings, parts: [Rings]) -> Bool {
  samples(whole + parts.flat_map(part => part)).all(((x, y)) => {
    parts.count(part => is_inside(part, x, y)) == if is_inside(whole, x, y) { 1 } else { 0 }
  })
}

// Whether it's a valid shape, in the form that a new one has to have.
pub fn is_tidy(rings: Rings) -> Bool {
  for ring in rings {
    if not is_simple(ring) or ring.any(p => (p.x, p.y) < (ring[0].x, ring[0].y)) { return false }
    for i in 0..ring.size {
      if turn(ring[i], ring[(i + 1) % ring.size], ring[(i + 2) % ring.size]) == 0 { return false }
    }
  }

  holes_fit(rings)
    and rings.all(ring => is_on_left(rings, ring[0], ring[1]))
    and rings[1..].map(hole => hole.map(p => (p.x, p.y))).is_sorted()
}

// A valid shape with up to a few holes, which often touch the outline and each other.
pub fn random_holed_shape(edit rng: random.Rng, width: Int) -> Rings {
  var rings = random_shape(edit rng, width)
  if rng.below(2) == 0 {
    rings = rings_of("0 0 2 0 {width} 0 {width} {width} 0 {width}")
  }

  for _ in 0..rng.below(12) {
    hole = random_shape(edit rng, width)[0]
    if holes_fit(rings + [hole]) { rings.push(hole) }
  }

  rings
}

// Spreads a grid of this width or less over the whole range of coordinates, which changes no
// answer.
pub fn spread(rings: [List<Point>], width: Int = 8) -> Rings {
  limit = 1_000_000_000
  step = 2 * limit / width
  rings.map(ring => ring.map(p => Point { x: p.x * step - limit, y: p.y * step - limit }))
}
