import ./reference { Reference }

test "a history has the size that was asked for, and its seed repeats it" (seed: Int, cycles: u8) {
  history = generate(Bus(3), cycles, seed, 1)
  expect history.size == cycles and history.all(requests => requests.size == 3)
  expect generate(Bus(3), cycles, seed, 1) == history
}

expect generate(Bus(4), 100, 1, 1) != generate(Bus(4), 100, 2, 1)
expect generate(Bus(4), 100, 1, 1) != generate(Bus(4), 100, 1, 2)

test "even on a wide bus, there are idle runs, and runs with the longest wait" {
  histories = List.filled_by(50, run => generate(Bus(32), 200, 1, run))
  expect histories.any(history => history.count(requests => not requests.has(true)) > 100)
  expect histories.any(history => {
    var reference = Reference.new(Bus(32))
    for requests in history { _ = reference.step(requests) }
    reference.records.any(record => record.longest_wait == 31)
  })
}
