test "an edit with no valid name owes a dash" {
  word: List<u8> = each([], ['-'], ['a', 0xff], List.filled(65, 'a'))
  line = concat(["{each("DRAW", "DROP")} ", word])
  expect for_refusing(protocol.classify(line)) == :dash
}

test "once 10,000 names are owed, a new one is owed as a dash" {
  var owed = Owed()
  for i in reverse 0..10_000 { owed.add(:zone("z{i}")) }
  owed.add(:zone("z5"))
  expect owed.check_none() fails :incomplete(:zone("z0"))

  owed.settle(:zone("z0"))
  owed.add(:zone("b"))
  expect owed.check_none() fails :incomplete(:zone("b"))

  owed.add(:zone("a"))
  for i in 0..10_000 { owed.settle(:zone("z{i}")) }
  for name in ["a", "b"] { owed.settle(:zone(name)) }
  expect owed.check_none() fails :incomplete(:dash)
}

test "the name that's reported is the first in byte order" {
  var owed = Owed()
  for name in ["a", "Z9", "Z10", "9", "Z1"] { owed.add(:zone(name)) }
  for name in ["9", "Z1", "Z10", "Z9", "a"] {
    expect owed.check_none() fails :incomplete(:zone(first)) and first == name
    owed.settle(:zone(name))
  }

  owed.check_none()
}
