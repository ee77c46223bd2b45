import random
import ./addresses { Address }
import ./bounds { Bounds }
import ./grid { Point }
import ./model { Rings }
import ./previews { Move }
import ./shapes { shape_of }
import ./wide

fn draw(edit draft: Draft, state: State, name: Str, rings: Rings) {
  draft.draw(name, shape_of(rings), is_on_map: state.zones.has(name))
}

// Redraws, adds or drops a few zones, in `map` too. A dropped zone is left there with no rings.
fn random_draft(edit rng: random.Rng, state: State, edit map: List<Rings>) -> Draft {
  var draft = Draft(state.zones.revision)
  for _ in 0..1 + rng.below(6) {
    i = rng.below(map.size)
    rings = model.random_shape(edit rng, 10)
    others = map[..i] + map[i + 1..]
    if not others.any(other => model.do_overlap(other, rings)) {
      draw(edit draft, state, "z{i}", rings)
      map[i] = rings
    } else if not map[i].is_empty() and rng.below(4) == 0 {
      draft.drop("z{i}", is_on_map: state.zones.has("z{i}"))
      map[i] = []
    }
  }

  draft
}

// As README.md has it: the stranded, then the lost and the gained, each by name.
fn in_listing_order(moves: [Move]) -> List<Move> {
  by_name = moves.sorted_by(move => move.address.name[..])
  by_name.filter(move => move.to is none)
    + by_name.filter(move => move.from is not none and move.to is not none)
    + by_name.filter(move => move.from is none)
}

test "through many random sessions, each preview lists just what its commit changes" {
  set_time_limit(120s)

  // There are two addresses at every point.
  all = List.filled_by(2 * 121, i => Address {
    name: "a{i}",
    point: Point { x: i % 11, y: i / 11 % 11 },
  })

  var rng = random.new(7), state = State {}, map = List.filled(16, Rings()), moved = 0
  state.addresses.register(all)
  for _ in 0..200 {
    before = all.map(address => model.holder(map, address.point))
    draft = random_draft(edit rng, state, edit map)
    preview = state.preview(draft)
    state.zones.commit(draft)

    expect state.zones.corners == map.sum(rings => rings.sum(ring => ring.size))

    var expected = List<Move>()
    for i, address in all {
      after = model.holder(map, address.point)
      expect state.zones.holder(address.point) == after
      if before[i] != after { expected.push(Move { address, from: before[i], to: after }) }
    }

    expect preview.moves == in_listing_order(expected)
    moved += expected.size
  }

  expect moved > 2_000
}

// ## Huge zones among tiny ones

// The server's state, beside the same map and addresses as plain lists.
type World {
  state: State = State {},
  map: List<Rings>,  // Zone zN is at position N, and has no rings if it isn't on the map.
  addresses: List<Address>,
}

// A draft, beside what it does to the zones at these positions of the plain map.
data ModeledDraft { draft: Draft, shapes: Map<Size, Rings> }

fn random_world(edit rng: random.Rng) -> World {
  map = wide.random_map(edit rng, 30)
  var state = State {}, draft = Draft(0), addresses = List<Address>()
  for i, rings in map { draw(edit draft, state, "z{i}", rings) }
  for i in 0..150 {
    addresses.push(Address { name: "a{i}", point: wide.random_point(edit rng, map) })
  }

  state.zones.commit(draft)
  state.addresses.register(addresses)
  World { state, map, addresses }
}

// Redraws, adds or drops up to four zones.
fn World.random_draft(self, edit rng: random.Rng) -> ModeledDraft {
  var draft = Draft(@state.zones.revision), map = copy @map, shapes = Map<Size, Rings>()
  for _ in 0..1 + rng.below(4) {
    i = rng.below(map.size)
    rings = wide.random_shape(edit rng, @map)
    if not (map[..i] + map[i + 1..]).any(other => wide.do_overlap(other, rings)) {
      draw(edit draft, @state, "z{i}", rings)
      map[i] = rings
    } else if not map[i].is_empty() and rng.below(4) == 0 {
      draft.drop("z{i}", is_on_map: @state.zones.has("z{i}"))
      map[i] = []
    } else {
      continue
    }

    shapes[i] = map[i]
  }

  ModeledDraft { draft, shapes }
}

fn ModeledDraft.applied_to(self, map: [Rings]) -> List<Rings> {
  List.filled_by(map.size, i => @shapes.get(i) else map[i])
}

fn World.expected_moves(self, modeled: ModeledDraft) -> List<Move> {
  redrawn = modeled.applied_to(@map)
  in_listing_order(@addresses.filter_map(address => {
    (from, to) = (wide.holder(@map, address.point), wide.holder(redrawn, address.point))
    if from == to { none } else { Move { address, from, to } }
  }))
}

test "anywhere on the grid, each preview lists just what its commit changes" {
  set_time_limit(120s)

  var rng = random.new(13), moved = 0
  for _ in 0..15 {
    var world = random_world(edit rng)
    for _ in 0..15 {
      modeled = world.random_draft(edit rng)
      preview = world.state.preview(modeled.draft)
      expect preview.moves == world.expected_moves(modeled)

      world.state.commit_previewed(modeled.draft, preview)
      world.map = modeled.applied_to(world.map)
      for move in preview.moves {
        expect world.state.zones.holder(move.address.point) == move.to
      }

      moved += preview.moves.size
    }
  }

  expect moved > 500
}

// Moves, renames or removes an address, often one that the preview lists.
fn World.change_an_address(edit self, edit rng: random.Rng, shown: Preview) {
  listed = rng.choice(shown.moves)?.address.name
  at = @addresses.find_where(address => listed == address.name) else rng.below(@addresses.size)
  var address = @addresses.remove(at)
  @state.addresses.unregister(address.name)
  match rng.below(5) {
    0 => return
    1 => address.name = "{address.name}x"
    2 => address.point.x -= address.point.x.sign()
    3 => address.point = wide.random_point(edit rng, @map)
    else => {}  // It's registered again as it was.
  }

  @state.addresses.register([address])
  @addresses.push(address)
}

// Commits another session's draft, unless that would clash with `mine`.
fn World.redraw_around(edit self, edit rng: random.Rng, mine: ModeledDraft) {
  theirs = @random_draft(edit rng)
  clashes = theirs.shapes.any((i, rings) => {
    mine.shapes.any((j, other) => i == j or wide.do_overlap(rings, other))
  })

  if clashes { return }
  @state.zones.commit(theirs.draft)
  @map = theirs.applied_to(@map)
}

test "after any change, a previewed commit is stale just if it would move other addresses" {
  set_time_limit(120s)

  var rng = random.new(14), stale = 0, accepted = 0
  for _ in 0..6 {
    var world = random_world(edit rng)
    for _ in 0..25 {
      mine = world.random_draft(edit rng)
      shown = world.state.preview(mine.draft)
      if rng.below(2) == 0 {
        world.change_an_address(edit rng, shown)
      } else {
        world.redraw_around(edit rng, mine)
      }

      if world.expected_moves(mine) == shown.moves {
        world.state.commit_previewed(mine.draft, shown)
        world.map = mine.applied_to(world.map)
        accepted += 1
      } else {
        expect world.state.commit_previewed(mine.draft, shown) fails :stale
        stale += 1
      }

      for i, rings in world.map {
        expect world.state.zones.shape_of("z{i}")?.bounds == bounds_of(rings)
      }
    }
  }

  expect stale > 20 and accepted > 20
}

fn bounds_of(rings: Rings) -> Bounds? { Bounds.around(try rings.first()) }
