import bytes
import codec
import random
import ./layout { Zone }
import ./model { Rings, rings_of }

// For any test that needs the server's form of rings that it knows to be valid.
pub fn shape_of(rings: Rings) -> Frozen<Shape> {
  Frozen.of(Shape(rings[0], rings[1..]) catch _ { panic("not a valid shape") })
}

fn verdict(rings: Rings) -> Text {
  _ = Shape(rings[0], rings[1..]) catch refusal { return refusal.reply() }
  "OK"
}

const square = "0 0 10 0 10 10 0 10"

test "a ring that crosses or touches itself is refused" {
  ring = each(
    "0 0 4 4 4 0 0 4",          // a bow tie
    "0 0 2 2 4 4 4 0 2 2 0 4",  // one that crosses at a corner
    "0 0 4 0 4 4 2 0 0 4",      // a corner on another edge
    "0 0 4 0 4 4 4 8 4 6 0 4",  // a spike
    "0 0 1 1 2 2",              // no area
    "0 0 4 0 0 4 0 0 4 0 0 4",  // twice round
  )
  expect verdict(rings_of(ring)) == "ERR crossing"
  expect verdict(rings_of("-9 -9 20 -9 20 20 -9 20, {ring}")) == "ERR crossing"
}

test "a ring needs three different corners" {
  expect verdict(rings_of(each("", "1 1", "0 0 1 1", "0 0 1 1 1 1 0 0"))) == "ERR short"
}

test "repeated corners are dropped, and rings are turned to have the inside on their left" {
  rings = rings_of("0 0 0 9 0 9 9 0 0 0, 1 1 2 1 1 2")
  expect shape_of(rings).rings == rings_of("0 0 9 0 0 9, 1 1 1 2 2 1")
}

test "a hole has to be inside the outline, and clear of the other holes" {
  holes = each(
    "11 1 12 1 11 2",     // beside it
    "1 -5 2 -5 1 -4",     // below it
    "5 5 15 5 5 6",       // across it
    "-1 -1 30 -1 -1 30",  // around it
    "0 0 5 0 5 5",        // along it
    square,
    "1 1 8 1 1 8, 2 2 3 2 2 3",  // in another hole
    "1 1 8 1 1 8, 8 1 8 8 1 8",  // along another hole
  )
  expect verdict(rings_of("{square}, {holes}")) == "ERR hole"
}

test "a hole may touch another ring at a point" {
  expect verdict(rings_of("{square}, 0 0 5 4 4 5, 5 4 10 5 6 6")) == "OK"
}

test "a shape is saved in the bytes that every earlier build used" {
  rings = rings_of("0 0 9 0 0 9, 1 1 1 2 2 1")
  shape = Shape(rings[0], rings[1..])
  var row = List<u8>()
  bytes.write_row(shape, edit row)
  expect codec.hex(row)
    == "82f13a5e9762a3028badf8b2000009000009a3028badf8b2010101020201848d2506552c7b3afe00090900"
  expect bytes.read_row<Shape>(row) == shape
}

test "a tidy shape has no straight corners, starts each ring at its least, and sorts its holes" {
  rings = rings_of("5 0 0 0 0 9 9 9 9 9 9 0 7 0, 6 6 8 6 7 7 6 8, 4 1 4 2 1 1, 2 4 1 4 1 1")
  expect Shape.tidy(rings[0], rings[1..]).rings
    == rings_of("0 0 9 0 9 9 0 9, 1 1 1 4 2 4, 1 1 4 2 4 1, 6 6 6 8 8 6")
}

test "tidying doesn't hide a spike" {
  ring = each("0 0 4 0 4 8 4 4 0 4", "0 0 4 0 4 4 6 6 4 4 0 4")
  expect Shape.tidy(rings_of(ring)[0], []) fails :crossing
}

fn model_verdict(rings: Rings) -> Text {
  if not rings.all(ring => model.is_simple(ring)) { return "ERR crossing" }
  if model.holes_fit(rings) { "OK" } else { "ERR hole" }
}

fn has_repeat(ring: [Point]) -> Bool { ring_edges(ring, 0).any(edge => edge.start == edge.end) }

test "random outlines get the model's verdict" {
  var rng = random.new(1), accepted = 0
  for _ in 0..20_000 {
    corners = 3 + rng.below(6)
    rings: Rings = [model.random_ring(edit rng, corners, 4)]
    if has_repeat(rings[0]) { continue }
    expected = if model.is_simple(rings[0]) { "OK" } else { "ERR crossing" }
    expect (rings, verdict(rings), verdict(model.spread(rings, 4))) == (rings, expected, expected)
    if expected == "OK" { accepted += 1 }
  }

  expect accepted > 2_000
}

test "an outline that grows a corner at a time gets the model's verdict, and has the model's inside" {
  var rng = random.new(17), corners = 0
  for _ in 0..20 {
    var ring = rings_of("8 8 12 8 10 12")[0]
    for _ in 0..400 {
      // The new corner is near an old one, so that the ring winds about.
      var grown = copy ring
      at = rng.below(ring.size)
      x = (ring[at].x + rng.below(9) - 4).clamp(0, 20)
      grown.insert(at, Point { x, y: (ring[at].y + rng.below(9) - 4).clamp(0, 20) })
      if has_repeat(grown) { continue }
      expected = if model.is_simple(grown) { "OK" } else { "ERR crossing" }
      expect (grown, verdict([grown]), verdict(model.spread([grown], 20)))
        == (grown, expected, expected)
      if expected == "OK" { ring = grown }
    }

    points = List.filled_by(21 * 21, i => Point { x: i / 21, y: i % 21 })
    inside = points.map(point => model.covers([ring], point))
    for outline in [ring, ring.reversed()] {
      zone = Zone { name: "z", shape: shape_of([outline]) }
      expect points.map(point => zone.shape.covers(point)) == inside
      expect layout.holders([zone], points).map(name => name is not none) == inside
    }

    corners += ring.size
  }

  expect corners > 20 * 40
}

test "random holes get the model's verdict" {
  var rng = random.new(2), accepted = 0
  for _ in 0..15_000 {
    var rings =
      rings_of(["0 0 5 0 5 5 0 5", "0 0 5 0 5 5 3 3 0 5", "0 2 3 0 5 3 2 5"][rng.below(3)])
    for _ in 0..1 + rng.below(2) { rings.push(model.random_ring(edit rng, 3, 5)) }
    if rings.any(ring => has_repeat(ring)) { continue }
    expected = model_verdict(rings)
    expect (rings, verdict(rings), verdict(model.spread(rings, 5))) == (rings, expected, expected)
    if expected == "OK" { accepted += 1 }
  }

  expect accepted > 1_000
}
