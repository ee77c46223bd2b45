import random
import ./addresses { Address }
import ./grid { Point }
import ./model { Rings }
import ./previews { Move }
import ./shapes { Shape }

fn draw(edit draft: Draft, state: State, name: Str, rings: Rings) {
  draft.draw(name, Frozen.of(Shape(rings[0], rings[1..])), is_on_map: state.zones.has(name))
}

// Redraws, adds or drops a few zones, in `map` too. A dropped zone is left there with no rings.
fn random_draft(edit rng: random.Rng, state: State, edit map: List<Rings>) -> Draft {
  var draft = Draft(state.zones.revision)
  for _ in 0..1 + rng.below(6) {
    i = rng.below(map.size)
    rings = model.random_shape(edit rng, 10)
    others = map[..i] + map[i + 1..]
    if not others.any(other => model.do_overlap(other, rings)) {
      draw(edit draft, state, "z{i}", rings)
      map[i] = rings
    } else if not map[i].is_empty() and rng.below(4) == 0 {
      draft.drop("z{i}", is_on_map: state.zones.has("z{i}"))
      map[i] = []
    }
  }

  draft
}

test "through many random sessions, each preview lists just what its commit changes" {
  // There are two addresses at every point.
  all = List.filled_by(2 * 121, i => Address {
    name: "a{i}",
    point: Point { x: i % 11, y: i / 11 % 11 },
  })

  var rng = random.new(7), state = State {}, map = List.filled(16, Rings()), moved = 0
  state.addresses.register(all)
  for _ in 0..200 {
    before = all.map(address => model.holder(map, address.point))
    draft = random_draft(edit rng, state, edit map)
    preview = state.preview(draft)
    state.zones.commit(draft)

    expect state.zones.corners == map.sum(rings => rings.sum(ring => ring.size))

    var expected = List<Move>()
    for i, address in all {
      after = model.holder(map, address.point)
      expect state.zones.holder(address.point) == after
      if before[i] != after { expected.push(Move { address, from: before[i], to: after }) }
    }

    expect preview.moves.sorted_by(move => move.address.name[..])
      == expected.sorted_by(move => move.address.name[..])
    moved += expected.size
  }

  expect moved > 2_000
}
