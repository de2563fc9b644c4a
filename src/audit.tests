import ./samples { history_of, round_robin }

test "grants add up over the patterns, and the longest wait in any of them is kept" {
  busy = Pattern.script("busy", history_of(3, [[0, 1, 2], [1, 2], [2]]))
  quiet = Pattern.script("quiet", history_of(3, [[], [1]]))
  :passed(summary) = run(Model.load(round_robin, 3), [busy, quiet]) else panic("it failed")
  expect summary.patterns == 2 and summary.cycles == 5
  expect summary.services.map(service => service.grants) == [1, 2, 1]
  expect summary.services.map(service => service.longest_wait) == [0, 1, 2]
}
