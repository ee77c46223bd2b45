// A quadtree that can be kept in a sorted index. The grid is a square that's cut into four, again
// and again, and a zone is filed under the few cells of about its own size that it lies in.
part cell_proofs

import ./bounds { Bounds }
import ./grid { Point }

pub type Cell {
  left: Int,
  bottom: Int,
  width: Int,
  first: Int,  // The grid's points are numbered so that each cell's are in one run, from this.
}
  claim is_power_of_two(@width)
  claim -(1 << 30) <= @left and @left + @width <= 1 << 30
  claim -(1 << 30) <= @bottom and @bottom + @width <= 1 << 30
  claim 0 <= @first and @first + @width * @width <= 1 << 62

spec fn is_power_of_two(n: Int) -> Bool {
  claim if result { n >= 1 }

  n == 1 or (n > 1 and n % 2 == 0 and is_power_of_two(n / 2))
}

// A cell's key comes just before those of all the cells inside it.
pub type CellKey = (Int, Int)

pub const root = Cell { left: -(1 << 30), bottom: -(1 << 30), width: 1 << 31, first: 0 }

pub fn Cell.key(self) -> CellKey { (@first, -@width) }

// The keys from `key()` through this one are the cell's own and those of the cells inside it.
pub fn Cell.last_key(self) -> CellKey { (@first + @width * @width - 1, -1) }

pub fn Cell.bounds(self) -> Bounds {
  Bounds { left: @left, bottom: @bottom, right: @left + @width - 1, top: @bottom + @width - 1 }
}

// Whether going down the tree from this cell can lead to `other`, which may be the same cell.
pub spec fn Cell.holds(self, other: Cell) -> Bool {
  decreases @width

  self == other or (@width > 1 and any i in 0..4 { @child(i).holds(other) })
}

pub fn Cell.children(self) -> List<Cell> {
  claim every other: Cell {
    if @holds(other) and other != self {
      any child in result { child.holds(other) }
    }
  }

  if @width == 1 { return [] }
  [@child(0), @child(1), @child(2), @child(3)]
}

// They're numbered from west to east, and then from south to north.
fn Cell.child(self, i: Int) -> Cell {
  require @width > 1, 0 <= i < 4

  claim never panics

  width = @width / 2
  Cell {
    left: @left + i % 2 * width,
    bottom: @bottom + i / 2 * width,
    width,
    first: @first + i * width * width,
  }
}

// The child that has the point (x, y).
fn Cell.child_at(self, x: Int, y: Int) -> Cell {
  require @width > 1

  claim never panics
  claim if root.holds(self) { root.holds(result) }
  claim 2 * result.width == @width
  claim result.left == if x < @left + result.width { @left } else { @left + result.width }
  claim result.bottom == if y < @bottom + result.width { @bottom } else { @bottom + result.width }

  half = @width / 2
  i = (if x >= @left + half { 1 } else { 0 }) + (if y >= @bottom + half { 2 } else { 0 })
  proof if root.holds(self) { holds_child(root, self, i) }
  @child(i)
}

// The keys of the cells that the four corners of the bounds are in, some of which may be the same.
// Those cells are no smaller than the bounds, so they cover all of it.
pub fn covering(bounds: Bounds) -> [CellKey; 4] {
  claim never panics
  claim terminates
  claim every point: Point {
    if bounds.is_on_grid() and bounds.has(point) {
      any cell: Cell {
        root.holds(cell) and cell.bounds().has(point) and result.has(cell.key())
      }
    }
  }

  Bounds { left, bottom, right, top } = bounds
  extent = max(max(i128(right) - left, i128(top) - bottom), 0)
  var cells = [root; 4]
  while cells[0].width / 2 > extent {
    decreases cells[0].width
    invariant every cell in cells { root.holds(cell) and cell.width == cells[0].width }
    invariant if bounds.is_on_grid() { are_a_block(bounds, cells) }

    cells = [
      cells[0].child_at(left, bottom),
      cells[1].child_at(right, bottom),
      cells[2].child_at(left, top),
      cells[3].child_at(right, top),
    ]
  }

  [cells[0].key(), cells[1].key(), cells[2].key(), cells[3].key()]
}
