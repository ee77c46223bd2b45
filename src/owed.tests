test "once 10,000 names are owed, a new one is owed as a dash" {
  var owed = Owed()
  for i in reverse 0..10_000 { owed.add("z{i}") }
  owed.add("z5")
  expect owed.check_none() fails :incomplete(some("z0"))

  owed.settle("z0")
  owed.add("b")
  expect owed.check_none() fails :incomplete(some("b"))

  owed.add("a")
  for i in 0..10_000 { owed.settle("z{i}") }
  for name in ["a", "b"] { owed.settle(name) }
  expect owed.check_none() fails :incomplete(none)
}

test "the name that's reported is the first in byte order" {
  var owed = Owed()
  for name in ["a", "Z9", "Z10", "9", "Z1"] { owed.add(name) }
  for name in ["9", "Z1", "Z10", "Z9", "a"] {
    expect owed.check_none() fails :incomplete(first) and first == name
    owed.settle(name)
  }

  owed.check_none()
}
