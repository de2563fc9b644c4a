expect next_grant(0, [true, true, true]) == 1
expect next_grant(0, [true, false, true]) == 2
expect next_grant(2, [false, true, true]) == 1
expect next_grant(1, [false, true, false]) == 1
expect next_grant(1, [false, false, false]) is none
expect next_grant(0, [true]) == 0

test "it matches a walk round the ring" (first: Bool, rest: List<Bool>, start: u8) {
  requests = [first] + rest
  previous = Int(start) % requests.size
  ring = List.filled_by(requests.size, step => (previous + 1 + step) % requests.size)
  expect next_grant(previous, requests) == ring.first_where(requester => requests[requester])
}
