import ./bus { Burst }
import ./samples { history_of }

fn Reference.waits(self) -> List<Size> { @records.map(record => record.wait) }

test "when all assert at once, the last one waits for exactly N-1 grants" {
  var reference = Reference.new(Bus(4))
  for requester in 0..4 { expect reference.step([true; 4]) == requester }
  expect reference.records[3] == Record { grants: 1, wait: 0, longest_wait: 3 }
  expect reference.waits() == [3, 2, 1, 0]
}

test "an idle cycle leaves the pointer where it was" {
  var reference = Reference.new(Bus(3))
  expect reference.step([false, true, false]) == 1
  expect reference.step([false, false, false]) is none
  expect reference.step([true, true, true]) == 2
}

test "withdrawing ends a wait, which is still on record" {
  var reference = Reference.new(Bus(3))
  expect reference.step([true, true, true]) == 0
  expect reference.step([true, true, false]) == 1
  expect reference.records[2] == Record { grants: 0, wait: 0, longest_wait: 1 }
}

test "a requester that's alone on the bus never waits" {
  var reference = Reference.new(Bus(1))
  for _ in 0..3 { expect reference.step([true]) == 0 }
  expect reference.records == [Record { grants: 3 }]
}

test "after reset, the ring starts at whoever is first in line" {
  first = each(0..3)
  var reference = Reference.new(Bus { requesters: 3, first })
  expect reference.step([false; 3]) is none
  for place in 0..3 { expect reference.step([true; 3]) == (first + place) % 3 }
}

// The rule's grants on a bus of three, and its records at the end.
fn follow(burst: Burst, cycles: List<List<Int>>) -> (List<Size?>, List<Record>) {
  var reference = Reference.new(Bus { requesters: 3, burst })
  grants = history_of(3, cycles).map(requests => reference.step(requests))
  (grants, reference.records)
}

test "a burst ends when it runs out or is given up, with no idle cycle before the next" {
  (grants, records) = follow(:at_most(2), [[0, 1], [0, 1], [0, 1], [0, 2], [0, 2], [0, 2]])
  expect grants == [0, 0, 1, 2, 2, 0]
  expect records.map(record => record.grants) == [2, 1, 1]
  expect records.map(record => record.longest_wait) == [2, 1, 1]  // 2 waits in the last cycle.
}

test "choosing the same requester again is a new grant, with a whole burst of its own" {
  (grants, records) = follow(:at_most(2), [[0], [0], [0], [0, 1], [0, 1]])
  expect grants == [0, 0, 0, 0, 1] and records[0].grants == 2
}

expect follow(:at_most(3), [[0], [], [0, 1]]).0 == [0, none, 1]

test "a wait includes a burst that was already under way" {
  (_, records) = follow(:unlimited, [[0], [0, 2], [0, 1, 2], [1, 2], [1, 2], [2]])
  expect records.map(record => record.longest_wait) == [0, 1, 2]
}

test "an unlimited burst is one grant, however long it lasts" {
  (grants, records) = follow(:unlimited, List.filled(1000, [0, 1]))
  expect grants.all(grant => grant == 0) and records[0].grants == 1 and records[1].wait == 1
}

test "the latency delays the grants that are due, but not the decisions" {
  bus = Bus { requesters: 3, latency: 2 }
  history = history_of(3, [[0, 1], [0, 1], [], [2]])
  expect decisions(bus, history) == [0, 1, none, 2]
  expect grants_due(bus, history) == [none, none, 0, 1]
}
