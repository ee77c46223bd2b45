// A quadtree that can be kept in a sorted index. The grid is a square that's cut into four, again
// and again, and a zone is filed under the few cells of about its own size that it lies in.
import ./bounds { Bounds }

pub type Cell {
  left: Int,
  bottom: Int,
  width: Int,  // a power of two
  first: Int,  // The grid's points are numbered so that each cell's are in one run, from this.
}

// A cell's key comes just before those of all the cells inside it.
pub type CellKey = (Int, Int)

pub const root = Cell { left: -(1 << 30), bottom: -(1 << 30), width: 1 << 31, first: 0 }

pub fn Cell.key(self) -> CellKey { (@first, -@width) }

// The keys from `key()` through this one are the cell's own and those of the cells inside it.
pub fn Cell.last_key(self) -> CellKey { (@first + @width * @width - 1, -1) }

pub fn Cell.bounds(self) -> Bounds {
  Bounds { left: @left, bottom: @bottom, right: @left + @width - 1, top: @bottom + @width - 1 }
}

pub fn Cell.children(self) -> List<Cell> {
  if @width == 1 { return [] }
  width = @width / 2
  List.filled_by(4, i => Cell {
    left: @left + i % 2 * width,
    bottom: @bottom + i / 2 * width,
    width,
    first: @first + i * width * width,
  })
}

// At most four cells that cover the bounds between them.
pub fn covering(bounds: Bounds) -> List<Cell> {
  extent = max(bounds.right - bounds.left, bounds.top - bounds.bottom)
  var cells: List<Cell> = [root]
  while cells[0].width / 2 > extent {
    cells = cells.flat_map(cell => cell.children()).filter(cell => cell.bounds().meets(bounds))
  }

  cells
}
