fn Reference.waits(self) -> List<Size> { @records.map(record => record.wait) }

test "when all assert at once, the last one waits for exactly N-1 grants" {
  var reference = Reference.new(Bus(4))
  for requester in 0..4 { expect reference.step([true; 4]) == requester }
  expect reference.records[3] == Record { grants: 1, wait: 0, longest_wait: 3 }
  expect reference.waits() == [3, 2, 1, 0]
}

test "an idle cycle leaves the pointer where it was" {
  var reference = Reference.new(Bus(3))
  expect reference.step([false, true, false]) == 1
  expect reference.step([false, false, false]) is none
  expect reference.step([true, true, true]) == 2
}

test "withdrawing ends a wait, which is still on record" {
  var reference = Reference.new(Bus(3))
  expect reference.step([true, true, true]) == 0
  expect reference.step([true, true, false]) == 1
  expect reference.records[2] == Record { grants: 0, wait: 0, longest_wait: 1 }
}

test "a requester that's alone on the bus never waits" {
  var reference = Reference.new(Bus(1))
  for _ in 0..3 { expect reference.step([true]) == 0 }
  expect reference.records == [Record { grants: 3 }]
}

test "after reset, the ring starts at whoever is first in line" {
  first = each(0..3)
  var reference = Reference.new(Bus { requesters: 3, first })
  expect reference.step([false; 3]) is none
  for place in 0..3 { expect reference.step([true; 3]) == (first + place) % 3 }
}
