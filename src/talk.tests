test "work that's stopped is only refused if it can't have saved anything" {
  reason = each(tasks.StopReason.all)
  report = tasks.StopReport {
    reason,
    had_side_effect: false,
    out_of_shared_memory: false,
    code: none,
    in_change: false,
    progress: 0,
  }

  expect reply_to_stop(report) == if reason is :panic { "ERR internal" } else { "ERR unavailable" }
  expect reply_to_stop(tasks.StopReport { ..report, had_side_effect: true }) == "ERR uncertain"
}
