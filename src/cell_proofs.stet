// Shows that a search down the tree, or through a range of keys, can't miss a cell.
part of cells

// Whether these are one cell, two side by side or four in a square, and have the bounds' corners.
spec fn are_a_block(bounds: Bounds, cells: [Cell; 4]) -> Bool {
  [south_west, south_east, north_west, north_east] = cells
  width = south_west.width
  south_east.width == width
    and north_west.width == width
    and north_east.width == width
    and south_west.left == north_west.left
    and south_east.left == north_east.left
    and south_west.bottom == south_east.bottom
    and north_west.bottom == north_east.bottom
    and (south_east.left == south_west.left or south_east.left == south_west.left + width)
    and (north_west.bottom == south_west.bottom or north_west.bottom == south_west.bottom + width)
    and south_west.left <= bounds.left < south_west.left + width
    and south_west.bottom <= bounds.bottom < south_west.bottom + width
    and north_east.left <= bounds.right < north_east.left + width
    and north_east.bottom <= bounds.top < north_east.bottom + width
}

proof fn holds_child(outer: Cell, cell: Cell, i: Int) {
  require outer.holds(cell), cell.width > 1, 0 <= i < 4

  claim outer.holds(cell.child(i))
  decreases outer.width

  if outer != cell {
    prove every j in 0..4 {
      if outer.child(j).holds(cell) { outer.child(j).holds(cell.child(i)) }
    } by {
      holds_child(outer.child(j), cell, i)
    }
  }
}

spec fn Cell.encloses(self, other: Cell) -> Bool {
  @bounds().encloses(other.bounds())
    and @key() <= other.key()
    and other.key() <= @last_key()
    and other.last_key() <= @last_key()
}

pub proof fn holding_encloses(outer: Cell, inner: Cell) {
  require outer.holds(inner)

  about outer.holds(inner)
  claim outer.encloses(inner)

  decreases outer.width

  if outer != inner {
    prove every j in 0..4 {
      if outer.child(j).holds(inner) { outer.child(j).encloses(inner) }
    } by {
      holding_encloses(outer.child(j), inner)
    }
  }
}
