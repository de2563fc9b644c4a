import ./bus { Burst }
import ./samples { history_of }

expect BuiltIn.all_hold.history(Bus(2)) == history_of(2, [[0, 1], [0, 1], [0, 1], [0, 1]])
expect BuiltIn.each_alone.history(Bus(2)) == history_of(2, [[0], [0], [1], [1]])
expect BuiltIn.idle_gaps.history(Bus(2)) == history_of(2, [[0], [], [0, 1], [1], [], [0, 1]])
expect built_ins(10).has(:built_in(:every_case)) and not built_ins(11).has(:built_in(:every_case))

test "every set of requests follows every grantee" {
  requesters = each(1, 2, 5)
  history = BuiltIn.every_case.history(Bus(requesters))
  pairs = Set.of(history.chunks(2).map(pair => (pair[0].find(true), copy pair[1])))
  expect history.chunks(2).all(pair => pair[0].count(is_asserted => is_asserted) == 1)
  expect pairs.size == requesters * 2.pow(requesters)
}

test "bursts only lengthen the script in which all hold" {
  (burst, cycles) =
    each((Burst.at_most(4), 24), (Burst.at_most(256), 1536), (Burst.unlimited, 1536))
  bus = Bus { requesters: 3, burst, first: 1 }
  expect BuiltIn.all_hold.history(bus) == List.filled(cycles, List.filled(3, true))
  for kind in BuiltIn.all {
    if kind != :all_hold { expect kind.history(bus) == kind.history(Bus(3)) }
  }
}
