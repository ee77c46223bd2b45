test "the last 100,000 drops are remembered, and only a session older than the rest is in doubt" {
  var drops = Drops()
  drops.record(["old", "again", "older"], 1)
  for i in 0..99_997 { drops.record(["z{i}"], 2 + i / 10_000) }
  drops.record(["again"], 20)
  expect drops.may_have_dropped("old", 0) and not drops.may_have_dropped("old", 1)
  expect not drops.may_have_dropped("never", 0)

  for name in ["a", "b"] {
    drops.record([name], 21)
    expect drops.latest.size() == 100_000
    expect ["old", "older", "never"].all(other => drops.may_have_dropped(other, 0))
    expect not drops.may_have_dropped("never", 1)
  }

  expect drops.may_have_dropped("z0", 1) and drops.may_have_dropped("again", 19)
  drops.record(["c"], 22)
  expect drops.may_have_dropped("never", 1) and not drops.may_have_dropped("never", 2)
}
