// The round-robin rule that a model is held to. Requesters are numbered from 0, and one cycle's
// requests are a flag for each of them.
import ./bus { Bus }

// How many requesters lie strictly between two, going round a ring of `size`. A requester comes
// last after itself, with all of the others in between.
pub spec fn between(from: Int, to: Int, size: Int) -> Int {
  if to > from { to - from - 1 } else { to - from - 1 + size }
}

// Returns the first asserting requester after the previous grantee, in ring order.
pub fn next_grant(previous: Size, requests: [Bool]) -> Size? {
  require previous < requests.size

  // Nobody is granted without asking, and the bus is idle only if nobody asks.
  claim if result is some(grantee) { grantee < requests.size and requests[grantee] }
  claim if result is none {
    every other in 0..requests.size { not requests[other] }
  }

  // No asserting requester is passed over.
  claim if result is some(grantee) {
    every other in 0..requests.size {
      if requests[other] {
        between(previous, grantee, requests.size) <= between(previous, other, requests.size)
      }
    }
  }

  claim never panics
  claim terminates

  for requester in previous + 1..requests.size {
    if requests[requester] { return requester }
  }

  for requester in 0..=previous {
    if requests[requester] { return requester }
  }

  none
}

// The rule starts as if it had just granted the requester before the one that's first in line.
pub fn previous_at_reset(bus: Bus) -> Size {
  claim result < bus.requesters and between(result, bus.first, bus.requesters) == 0

  if bus.first == 0 { bus.requesters - 1 } else { bus.first - 1 }
}

// The rule's previous grantee as a cycle of `history` begins. Cycle 0 is the first after reset.
pub spec fn previous_at(cycle: Int, history: [List<Bool>], bus: Bus) -> Int {
  if not 0 < cycle <= history.size { return previous_at_reset(bus) }
  previous = previous_at(cycle - 1, history, bus)
  rule_grant(previous, history[cycle - 1]) else previous
}

spec fn rule_grant(previous: Int, requests: List<Bool>) -> Size? {
  if 0 <= previous < requests.size { next_grant(previous, requests) } else { none }
}

// The rule's grant in a cycle of `history`.
pub spec fn grant_in(cycle: Int, history: [List<Bool>], bus: Bus) -> Size? {
  if not 0 <= cycle < history.size { return none }
  rule_grant(previous_at(cycle, history, bus), history[cycle])
}

// So cutting a history short changes none of the grants that are left.
pub proof fn later_cycles_are_ignored(cycle: Int, kept: Int, history: [List<Bool>], bus: Bus) {
  require 0 <= cycle < kept <= history.size
  claim previous_at(cycle, history[..kept], bus) == previous_at(cycle, history, bus)
  claim grant_in(cycle, history[..kept], bus) == grant_in(cycle, history, bus)

  if cycle > 0 { later_cycles_are_ignored(cycle - 1, kept, history, bus) }
}

// How many grants a requester gets in the first `cycles` of `history`.
pub spec fn grants_to(requester: Int, cycles: Int, history: [List<Bool>], bus: Bus) -> Int {
  range_list(0, cycles).count(cycle => grant_in(cycle, history, bus) == requester)
}

// For how many of those cycles, counting back from the last, it has asked without being granted.
// Each of them had a grant to another, since the bus is only idle if nobody asks.
pub spec fn wait_after(requester: Int, cycles: Int, history: [List<Bool>], bus: Bus) -> Int {
  if not 0 < cycles <= history.size { return 0 }
  is_asserted = history[cycles - 1].get(requester) == true
  if not is_asserted or grant_in(cycles - 1, history, bus) == requester { return 0 }
  1 + wait_after(requester, cycles - 1, history, bus)
}

// The longest that its wait has been, after any of those cycles.
pub spec fn longest_wait(requester: Int, cycles: Int, history: [List<Bool>], bus: Bus) -> Int {
  if cycles <= 0 { return 0 }
  earlier = longest_wait(requester, cycles - 1, history, bus)
  max(earlier, wait_after(requester, cycles, history, bus))
}

// How many cycles of `history` go by before the rule first grants `requester`, or all of them if it
// never does.
pub spec fn cycles_until_granted(requester: Size, previous: Size, history: [List<Bool>]) -> Int {
  if history.size == 0 or previous >= history[0].size { return history.size }
  grant = next_grant(previous, history[0])
  if grant == requester { return 0 }
  1 + cycles_until_granted(requester, grant else previous, history[1..])
}

// Whoever was granted last, and whatever the others do, a requester that holds its request sees at
// most N-1 cycles go by without its grant. A cycle has at most one grant.
pub proof fn nobody_starves(requester: Size, previous: Size, size: Size, history: [List<Bool>]) {
  require requester < size, previous < size
  require every requests in history { requests.size == size and requests[requester] }

  claim cycles_until_granted(requester, previous, history) <= between(previous, requester, size)
  claim cycles_until_granted(requester, previous, history) <= size - 1

  if history.size > 0 and next_grant(previous, history[0]) is some(grantee) {
    nobody_starves(requester, grantee, size, history[1..])
  }
}
