import ./samples { history_of }

test "each cut counts and removes its own parts" {
  bus = Bus(3)
  history = history_of(3, [[0, 2], [], [0, 1, 2]])
  expect Cut.all.map(cut => cut.count(bus, history)) == [3, 3, 5]
  expect Cut.cycles.apply(bus, history, 0, 2) == history_of(3, [[0, 1, 2]])
  expect Cut.losing_requests.apply(bus, history, 0, 2) == history_of(3, [[0], [], [1, 2]])
  expect Cut.requests.apply(bus, history, 0, 2) == history_of(3, [[], [], [0, 1, 2]])
}
