type Step = Int where -30_000 <= it <= 30_000

test "two edges through a point of the grid cross just there" (
  middle: Point,
  a: [Step; 2],
  b: [Step; 2],
) {
  if a[0] * b[1] == a[1] * b[0] { return }
  center = Point { x: middle.x / 2, y: middle.y / 2 }
  at = [(a, -16_000), (a, 7), (b, -3), (b, 16_000)].map(((step, count)) => Point {
    x: center.x + step[0] * count,
    y: center.y + step[1] * count,
  })

  expect Edge.of_ring(at[0], at[1], 0).crossing_point(Edge.of_ring(at[2], at[3], 0)) == center
}

test "edges that cross between the points of the grid have no crossing point" {
  rising = Edge.of_ring(Point { x: 0, y: 0 }, Point { x: 3, y: 3 }, 0)
  expect rising.crossing_point(Edge.of_ring(Point { x: 0, y: 3 }, Point { x: 3, y: 0 }, 0)) is none
}
