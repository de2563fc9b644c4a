import ./samples { history_of }

test "each cut counts and removes its own parts" {
  history = history_of(3, [[0, 2], [], [0, 1, 2]])
  expect Cut.all.map(cut => cut.count(history)) == [3, 3, 5]
  expect Cut.cycles.apply(history, 0, 2) == history_of(3, [[0, 1, 2]])
  expect Cut.losing_requests.apply(history, 0, 2) == history_of(3, [[0], [], [1, 2]])
  expect Cut.requests.apply(history, 0, 2) == history_of(3, [[], [], [0, 1, 2]])
}
