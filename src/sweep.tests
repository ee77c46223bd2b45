import random
import ./model
import ./shapes { shape_of }

fn stops(edges: [Edge], extra: [Point], block_size: BlockSize) -> List<Stop> {
  var found = List<Stop>()
  sweep(edges, extra, stop => found.push(stop), block_size)
  found
}

// The other tests' maps all fit in one block.
test "the size of the blocks makes no difference" {
  var rng = random.new(8)
  for _ in 0..40 {
    var edges = List<Edge>()
    for owner, rings in model.random_map(edit rng, 12, 40) {
      edges.append(shape_of(rings).edges(owner))
    }

    extra = model.random_ring(edit rng, 30, 12)
    for block_size in [2, 3, 5] {
      expect stops(edges, extra, block_size) == stops(edges, extra, 1_000)
    }
  }
}
