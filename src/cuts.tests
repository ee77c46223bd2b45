import random
import ./model { Rings, rings_of }
import ./shapes { shape_of }

fn halves(rings: Rings, path: [Point]) -> (Rings, Rings) {
  (left, right) = split(shape_of(rings), path)
  (left.rings, right.rings)
}

test "a path may touch nothing on its way" {
  path = each(
    "2 0 2 9",              // It stops short.
    "4 4 0 0",              // It starts on a hole.
    "0 0 10 0",             // along the outline
    "2 0 5 -3 8 0",         // outside it
    "2 0 0 5 2 10",         // touching it
    "5 0 5 10",             // through a hole
    "4 0 4 10",             // along one
    "0 8 8 0",              // by one's corner
    "1 0 3 3 1 3 3 0",      // across itself
    "2 0 2 5 2 3 0 3",      // back along itself
    "2 0 3 2 2 2 2 0 0 2",  // back through its start
  )
  expect halves(rings_of("0 0 10 0 10 10 0 10, 4 4 6 4 6 6 4 6"), rings_of(path)[0]) fails :path
}

test "a path may start between two holes that touch the outline there" {
  expect halves(rings_of("0 0 9 0 9 9 0 9, 0 0 4 1 4 2, 0 0 2 4 1 4"), rings_of("0 0 9 9")[0])
    == (rings_of("0 0 9 9 0 9, 0 0 1 4 2 4"), rings_of("0 0 9 0 9 9, 0 0 4 2 4 1"))
}

test "a random cut is refused just if the model refuses it, and otherwise keeps all the ground" {
  set_time_limit(120s)

  var rng = random.new(20), accepted = 0, with_holes_on_both_sides = 0
  points = List.filled_by(81, i => Point { x: i / 9, y: i % 9 })
  for _ in 0..250 {
    rings = model.random_holed_shape(edit rng, 8)
    on_outline = points.filter(point => shapes.ring_edges(rings[0], 0).any(edge => edge.has(point)))
    for _ in 0..40 {
      size = 2 + rng.below(4)
      var path = model.random_ring(edit rng, size, 8)
      for end in [0, size - 1] {
        if rng.below(10) > 0 { path[end] = on_outline[rng.below(on_outline.size)] }
      }

      path.dedup()
      if path.first() == path.last() { continue }
      (wide_rings, wide_path) = (model.spread(rings), model.spread([path])[0])
      if not model.can_cut(rings, path) {
        expect halves(rings, path) fails :path
        expect halves(wide_rings, wide_path) fails :path
        continue
      }

      (left, right) = halves(rings, path)
      expect model.is_made_of(rings, [left, right]) and model.is_tidy(left) and model.is_tidy(right)
      for i in 1..path.size {
        expect model.is_on_left(left, path[i - 1], path[i])
          and model.is_on_left(right, path[i], path[i - 1])
      }

      expect halves(wide_rings, wide_path) == (model.spread(left), model.spread(right))
      accepted += 1
      if left.size > 1 and right.size > 1 { with_holes_on_both_sides += 1 }
    }
  }

  expect accepted > 500 and with_holes_on_both_sides > 20
}
