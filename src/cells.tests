// Every cell that meets the bounds, of the smallest size that's larger than they are.
fn covering_cells(bounds: Bounds) -> List<Cell> {
  extent = max(bounds.right - bounds.left, bounds.top - bounds.bottom)
  var cells: List<Cell> = [root]
  while cells[0].width / 2 > extent {
    cells = cells.flat_map(cell => cell.children()).filter(cell => cell.bounds().meets(bounds))
  }

  cells
}

test "at most four cells cover any bounds, and their keys are in the root's range" (
  a: Point,
  b: Point,
) {
  bounds = Bounds.around([a, b])
  cells = covering_cells(bounds).filter(cell => covering(bounds).has(cell.key()))
  expect cells.size <= 4
  for corner in [a, b, Point { x: a.x, y: b.y }, Point { x: b.x, y: a.y }] {
    expect cells.count(cell => cell.bounds().has(corner)) == 1
  }

  expect cells.all(cell => root.key() <= cell.key() <= cell.last_key() <= root.last_key())
}

type Halvings = Int where 0 <= it <= 31

// A proof would allow larger cells, which would only make every search slow.
test "a zone is filed under just those cells" (a: Point, b: Point, shrink: Halvings) {
  near = Point { x: a.x + (b.x - a.x) / (1 << shrink), y: a.y + (b.y - a.y) / (1 << shrink) }
  bounds = Bounds.around([a, near])
  expect Set.of(covering(bounds)) == Set.of(covering_cells(bounds).map(cell => cell.key()))
}
