import ./grid { Point }

test "at most four cells cover any bounds, and their keys are in the root's range" (
  a: Point,
  b: Point,
) {
  cells = covering(Bounds.around([a, b]))
  expect cells.size <= 4
  for corner in [a, b, Point { x: a.x, y: b.y }, Point { x: b.x, y: a.y }] {
    expect cells.count(cell => cell.bounds().has(corner)) == 1
  }

  expect cells.all(cell => root.key() <= cell.key() <= cell.last_key() <= root.last_key())
}
