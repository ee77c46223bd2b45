import random
import ./model { Rings, rings_of }
import ./shapes { shape_of }

fn joined(a: Rings, b: Rings) -> Rings { join(shape_of(a), shape_of(b)).rings }

test "a hole that's filled goes, and one that's partly filled shrinks or divides" {
  (filling, holes) = each(
    ("2 2 8 2 8 8 2 8", ""),
    ("2 2 5 2 5 8 2 8", ", 5 2 5 8 8 8 8 2"),
    ("4 2 6 2 6 8 4 8", ", 2 2 2 8 4 8 4 2, 6 2 6 8 8 8 8 2"),
    ("4 2 6 2 5 8", ", 2 2 2 8 5 8 4 2, 5 8 8 8 8 2 6 2"),
  )
  (town, pond) = (rings_of("0 0 9 0 9 9 0 9, 2 2 8 2 8 8 2 8"), rings_of(filling))
  expect joined(town, pond) == rings_of("0 0 9 0 9 9 0 9{holes}")
  expect joined(pond, town) == joined(town, pond)
}

test "ground that's closed off at a single point becomes a hole" {
  expect joined(rings_of("0 0 9 0 9 3 0 3"), rings_of("0 3 2 3 4 5 6 3 6 7 0 7"))
    == rings_of("0 0 9 0 9 3 6 3 6 7 0 7, 2 3 4 5 6 3")
}

test "zones whose outlines cross where both are pinched can be joined" {
  pinched = rings_of("0 0 10 0 10 10 0 10, 5 0 8 5 5 10 2 5")
  threaded = rings_of("5 -5 5 15 -5 15 -5 -5, 5 0 2 5 5 10 -1 11 -1 -1")
  expect joined(pinched, threaded) == rings_of(
    "-5 -5 5 -5 5 0 10 0 10 10 5 10 5 15 -5 15, -1 -1 -1 11 5 10 0 10 0 0 5 0, 5 0 5 10 8 5"
  )
}

// Returns none if the model says that they're apart.
fn joined_as_model_says(a: Rings, b: Rings) -> Rings? {
  if not model.share_border(a, b) {
    expect joined(a, b) fails :apart
    return none
  }

  whole = joined(a, b)
  expect model.is_made_of(whole, [a, b]) and model.is_tidy(whole)
  expect joined(model.spread(b), model.spread(a)) == model.spread(whole)
  whole
}

test "random zones are joined just if they share some border, and keep all their ground" {
  set_time_limit(120s)

  var rng = random.new(21), accepted = 0
  for _ in 0..10_000 {
    a = model.random_holed_shape(edit rng, 4)
    b = model.random_shape(edit rng, 4)
    if not model.do_overlap(a, b) and joined_as_model_says(a, b) is not none { accepted += 1 }
  }

  expect accepted > 200
}

test "a zone that takes in small tiles in any order, enclosing and filling holes, ends as one square" {
  set_time_limit(120s)

  var rng = random.new(22), holes = 0
  for _ in 0..15 {
    var tiles = List<Rings>()
    for i in 0..25 {
      (x, y, slant) = (i / 5, i % 5, rng.below(2))
      tiles.push(rings_of("{x} {y} {x + 1} {y} {x + slant} {y + 1}"))
      tiles.push(rings_of("{x} {y + 1} {x + 1} {y + 1} {x + 1 - slant} {y}"))
    }

    var whole = tiles.remove(rng.below(tiles.size))
    while not tiles.is_empty() {
      at = rng.below(tiles.size)
      whole = joined_as_model_says(whole, tiles[at]) else continue
      _ = tiles.remove(at)
      holes += whole.size - 1
    }

    expect whole == rings_of("0 0 5 0 5 5 0 5")
  }

  expect holes > 200
}
