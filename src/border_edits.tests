import random
import ./model { Rings, rings_of }
import ./shapes { shape_of }

// Names the shapes z0, z1 and so on. The first two are committed, and the rest are in the draft.
fn bent_map(map: [Rings], path: [Point]) -> List<Rings?> {
  var zones = Zones(), draft = Draft(0)
  for i, rings in map {
    draft.draw("z{i}", shape_of(rings), is_on_map: false)
    if i == 1 {
      zones.commit(draft)
      draft = Draft(zones.revision)
    }
  }

  edited = BorderEdit.bend(path).apply(zones, draft)
  List.filled_by(map.size, i => zones.shape_in(edited, "z{i}")?.rings)
}

// Two zones that share some border, and sometimes a third that may overlap them.
fn random_neighbors(edit rng: random.Rng) -> List<Rings> {
  loop {
    a = model.random_holed_shape(edit rng, 6)
    b: Rings = if a.size > 1 and rng.below(30) == 0 {
      [a[1]]
    } else {
      model.random_shape(edit rng, 6)
    }

    if not model.share_border(a, b) or model.do_overlap(a, b) { continue }
    return if rng.below(2) == 0 { [a, b] } else { [a, b, model.random_shape(edit rng, 6)] }
  }
}

fn model_refusal(map: [Rings], path: [Point]) -> Refusal? {
  bent = map.filter_map(rings => model.bent(rings, path))
  (from, to) = (path[0], path[path.size - 1])
  if from == to or bent.is_empty() or map.any(rings => model.has_corner_between(rings, from, to)) {
    return :path
  }

  for rings in bent {
    if not rings.all(ring => model.is_simple(ring)) { return :crossing }
    if not model.holes_fit(rings) { return :hole }
  }

  none
}

test "a random bend changes the zones that the model says, and opens no gap between them" {
  set_time_limit(120s)

  var rng = random.new(23), shared = 0, refusals = Set<Text>()
  points = List.filled_by(49, i => Point { x: i / 7, y: i % 7 })
  for _ in 0..200 {
    map = random_neighbors(edit rng)
    edges = shape_of(map[1]).edges(0)
    for _ in 0..30 {
      edge = edges[rng.below(edges.size)]
      ends = if rng.below(10) == 0 { copy points } else { points.filter(point => edge.has(point)) }
      size = 2 + rng.below(4)
      var path = model.random_ring(edit rng, size, 8)
      for end in [0, size - 1] { path[end] = ends[rng.below(ends.size)] }

      (wide_map, wide_path) = (map.map(rings => model.spread(rings)), model.spread([path])[0])
      if model_refusal(map, path) is some(expected) {
        expect bent_map(map, path) fails refusal and refusal == expected
        expect bent_map(wide_map, wide_path) fails refusal and refusal == expected
        refusals.add(expected.reply())
        continue
      }

      after = bent_map(map, path).map(rings => rings else panic("a bend drops no zone"))
      expect bent_map(wide_map, wide_path) == after.map(rings => some(model.spread(rings)))
      for i, rings in after {
        if model.bent(map[i], path) is some(expected) {
          expect model.is_made_of(rings, [expected]) and model.is_tidy(rings)
        } else {
          expect rings == shape_of(map[i]).rings
        }
      }

      if map[..2].all(rings => model.bent(rings, path) is not none) {
        expect model.leaves_no_gap(map[..2], after[..2])
        shared += 1
      }
    }
  }

  expect shared > 200 and refusals.size == 3
}

// A path from (10, 0) to (10, 1,000,000), with this many corners between those.
fn zigzag(corners: Size) -> List<Point> {
  [Point { x: 10, y: 0 }]
    + List.filled_by(corners, i => Point { x: 12 + i % 2, y: i + 1 })
    + [Point { x: 10, y: 1_000_000 }]
}

test "a new shape is held to the limit on corners" {
  west = rings_of("0 0 10 0 10 1000000 0 1000000")
  expect bent_map([west], zigzag(99_997)) fails :limit(:zone_corners)
}
