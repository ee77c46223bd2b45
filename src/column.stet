// The edges that the sweep line cuts, from the bottom up. There can be millions, so they're kept in
// short blocks, and adding one doesn't move all that are above it.
import ./edges { Edge }
import ./grid { Point }

pub type BlockSize = Int where it >= 2

pub type Column {
  block_size: BlockSize,
  blocks: List<List<Edge>> = [],  // None is empty.
}

pub fn Column.new(block_size: BlockSize) -> Column { Column { block_size } }

// Calls `replace` with the edges that touch the point, and their neighbors below and above. The
// edges that it returns take the place of those that touch.
pub fn Column.splice<E>(
  edit self,
  point: Point,
  replace: fn(Edge?, [Edge], Edge?) -> List<Edge> fails E,
) fails E {
  index = @gather(point)
  under_block = @blocks.get(index - 1)?.last()
  edit block = @blocks[index]
  first = block.partition_point(edge => edge.side(point) > 0)
  var end = first
  while block.get(end)?.side(point) == 0 { end += 1 }

  edges = replace(block.get(first - 1) else under_block, block[first..end], block.get(end))

  // Most corners swap one edge for another, which moves nothing.
  for offset, edge in edges {
    if first + offset < end {
      block[first + offset] = edge
    } else {
      block.insert(first + offset, edge)
    }
  }

  if first + edges.size < end { block.remove_range(first + edges.size, end) }
  @resize(index)
}

// Returns the index of a block that has all the edges that touch the point and the next one above,
// joining blocks if it has to.
fn Column.gather(edit self, point: Point) -> Size {
  if @blocks.is_empty() {
    @blocks.push([])
    return 0
  }

  index = @blocks[..@blocks.size - 1].partition_point(block => top(block).side(point) > 0)
  while index + 1 < @blocks.size and top(@blocks[index]).side(point) == 0 {
    next = @blocks.remove(index + 1)
    @blocks[index].append(next)
  }

  index
}

fn top(block: [Edge]) -> Edge { block[block.size - 1] }

fn Column.resize(edit self, index: Size) {
  while @blocks[index].size > @block_size {
    upper = @blocks[index].split_off(@blocks[index].size - @block_size / 2)
    @blocks.insert(index + 1, upper)
  }

  if @blocks[index].is_empty() { _ = @blocks.remove(index) }
}
