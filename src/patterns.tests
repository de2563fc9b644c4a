import ./bus { Burst }
import ./samples { history_of }

expect BuiltIn.all_hold.history(Bus(2)) == history_of(2, [[0, 1], [0, 1], [0, 1], [0, 1]])
expect BuiltIn.each_alone.history(Bus(2)) == history_of(2, [[0], [0], [1], [1]])
expect BuiltIn.idle_gaps.history(Bus(2)) == history_of(2, [[0], [], [0, 1], [1], [], [0, 1]])
expect built_ins(10).has(:built_in(:every_case)) and not built_ins(11).has(:built_in(:every_case))

test "two long idle stretches follow a grant to the first requester, and one to the last" {
  idle = List.filled(1024, List<Int>())
  expect BuiltIn.long_idle.history(Bus(3))
    == history_of(3, [[0]] + idle + [[0, 1, 2], [2]] + idle + [[0, 1, 2]])
}

test "every set of requests follows every grantee" {
  requesters = each(1, 2, 5)
  history = BuiltIn.every_case.history(Bus(requesters))
  pairs = Set.of(history.chunks(2).map(pair => (pair[0].find(true), copy pair[1])))
  expect history.chunks(2).all(pair => pair[0].count(is_asserted => is_asserted) == 1)
  expect pairs.size == requesters * 2.pow(requesters)
}

test "bursts only lengthen the scripts in which all hold, and in which two come back to back" {
  (burst, cycles) = each((Burst.at_most(4), 4), (Burst.at_most(256), 256), (Burst.unlimited, 256))
  bus = Bus { requesters: 3, burst, first: 1 }
  expect BuiltIn.all_hold.history(bus) == List.filled(6 * cycles, List.filled(3, true))
  expect BuiltIn.back_to_back.history(bus)
    == history_of(3, List.filled(cycles + 1, [0]) + List.filled(cycles, [0, 1, 2]))

  for kind in BuiltIn.all {
    if kind is not :all_hold | :back_to_back { expect kind.history(bus) == kind.history(Bus(3)) }
  }
}
