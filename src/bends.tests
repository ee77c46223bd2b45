test "a stretch's region has all of its points, and little else" {
  steps = each(1, 2, 255, 256, 257, 513, 1_000)
  (dx, dy) = each((1, 0), (0, -1), (1, 1), (-3, 2), (-1, -7))
  region =
    Stretch { from: Point { x: 0, y: 0 }, to: Point { x: dx * steps, y: dy * steps } }.region()
  for n in -1..=steps + 1 {
    expect region.meets(Bounds.of_point(Point { x: dx * n, y: dy * n })) == (0 <= n <= steps)
  }

  if dx * dy != 0 {
    expect not region.meets(Bounds.of_point(Point { x: dx * steps, y: 0 }))
  }
}
