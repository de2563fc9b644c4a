// The round-robin rule that a model is held to. Requesters are numbered from 0, and one cycle's
// requests are a flag for each of them.
import ./bus { Burst, Bus, max_burst }

// How many requesters lie strictly between two, going round a ring of `size`. A requester comes
// last after itself, with all of the others in between.
pub spec fn between(from: Int, to: Int, size: Int) -> Int {
  if to > from { to - from - 1 } else { to - from - 1 + size }
}

// Returns the first asserting requester after the previous grantee, in ring order.
pub fn next_grant(previous: Size, requests: [Bool]) -> Size? {
  require previous < requests.size

  // Nobody is granted without asking, and the bus is idle only if nobody asks.
  claim if result is some(grantee) { grantee < requests.size and requests[grantee] }
  claim if result is none {
    every other in 0..requests.size { not requests[other] }
  }

  // No asserting requester is passed over.
  claim if result is some(grantee) {
    every other in 0..requests.size {
      if requests[other] {
        between(previous, grantee, requests.size) <= between(previous, other, requests.size)
      }
    }
  }

  claim never panics
  claim terminates

  for requester in previous + 1..requests.size {
    if requests[requester] { return requester }
  }

  for requester in 0..=previous {
    if requests[requester] { return requester }
  }

  none
}

// The rule's state between two cycles: the latest grantee, and for how many cycles in a row that
// grant has lasted. That's 0 if the bus has gone idle since.
pub data Turn { previous: Size, beats: Beats }

// An unlimited burst is only counted this far, since nothing depends on the rest.
type Beats = Int where 0 <= it <= max_burst

// The rule starts as if it had once granted the requester before the one that's first in line.
pub fn Turn.at_reset(bus: Bus) -> Turn {
  claim result.previous < bus.requesters and result.beats == 0
  claim between(result.previous, bus.first, bus.requesters) == 0

  Turn { previous: if bus.first == 0 { bus.requesters - 1 } else { bus.first - 1 }, beats: 0 }
}

// Who had the bus in the cycle that led to this state.
pub fn Turn.grantee(self) -> Size? {
  if @beats > 0 { @previous } else { none }
}

// Whether that cycle began a grant.
pub fn Turn.is_new_grant(self) -> Bool { @beats == 1 }

// Decides one cycle.
pub fn Turn.next(self, burst: Burst, requests: [Bool]) -> Turn {
  require @previous < requests.size

  // A grantee keeps the bus while it asserts, until it has had its burst. Any other cycle goes to
  // the next in the ring, as a new grant.
  claim {
    has_had_burst = burst is :at_most(cycles) and @beats >= cycles
    if @grantee() is some(grantee) and requests[grantee] and not has_had_burst {
      result.grantee() == grantee
        and not result.is_new_grant()
        and (burst is :unlimited or result.beats == @beats + 1)
    } else {
      result.grantee() == next_grant(@previous, requests)
        and result.is_new_grant() == (result.grantee() is not none)
    }
  }

  // Nobody has the bus without asking, and no cycle is left idle while somebody asks.
  claim if result.grantee() is some(grantee) { grantee < requests.size and requests[grantee] }
  claim if result.grantee() is none { result.previous == @previous and not requests.has(true) }

  claim never panics
  claim terminates

  has_cycles_left = burst is :unlimited or @beats < burst.nominal_cycles()
  if @beats > 0 and requests[@previous] and has_cycles_left {
    return Turn { previous: @previous, beats: min(@beats + 1, max_burst) }
  }

  grantee = next_grant(@previous, requests) else return Turn { previous: @previous, beats: 0 }
  Turn { previous: grantee, beats: 1 }
}

// The rule's state after the first `cycles` of `history`.
pub spec fn turn_after(cycles: Int, history: [List<Bool>], bus: Bus) -> Turn {
  claim if every requests in history { requests.size == bus.requesters } {
    result.previous < bus.requesters
  }

  claim result.beats <= bus.burst.nominal_cycles()

  if not 0 < cycles <= history.size { return Turn.at_reset(bus) }
  turn = turn_after(cycles - 1, history, bus)
  requests = history[cycles - 1]
  if turn.previous < requests.size { turn.next(bus.burst, requests) } else { turn }
}

// What the rule decides in a cycle of `history`. Cycle 0 is the first after reset.
pub spec fn decision_in(cycle: Int, history: [List<Bool>], bus: Bus) -> Size? {
  turn_after(cycle + 1, history, bus).grantee()
}

// The grant that's due from a model in that cycle.
pub spec fn grant_in(cycle: Int, history: [List<Bool>], bus: Bus) -> Size? {
  if cycle < bus.latency { none } else { decision_in(cycle - bus.latency, history, bus) }
}

// So cutting a history short changes none of the grants that are left.
pub proof fn later_cycles_are_ignored(cycles: Int, kept: Int, history: [List<Bool>], bus: Bus) {
  require cycles <= kept, 0 <= kept <= history.size
  claim turn_after(cycles, history[..kept], bus) == turn_after(cycles, history, bus)

  if cycles > 0 { later_cycles_are_ignored(cycles - 1, kept, history, bus) }
}

// How many grants a requester gets in the first `cycles` of `history`. A burst is one grant.
pub spec fn grants_to(requester: Int, cycles: Int, history: [List<Bool>], bus: Bus) -> Int {
  range_list(0, cycles).count(cycle => {
    turn = turn_after(cycle + 1, history, bus)
    turn.is_new_grant() and turn.grantee() == requester
  })
}

// How many grants to others it has sat through, since it began to ask without being granted. The
// first cycle of a wait has one, whether that's new or under way, since somebody is asking.
pub spec fn wait_after(requester: Int, cycles: Int, history: [List<Bool>], bus: Bus) -> Int {
  if not 0 < cycles <= history.size { return 0 }
  turn = turn_after(cycles, history, bus)
  if history[cycles - 1].get(requester) != true or turn.grantee() == requester { return 0 }
  earlier = wait_after(requester, cycles - 1, history, bus)
  if earlier == 0 or turn.is_new_grant() { earlier + 1 } else { earlier }
}

// The longest that its wait has been, after any of those cycles.
pub spec fn longest_wait(requester: Int, cycles: Int, history: [List<Bool>], bus: Bus) -> Int {
  if cycles <= 0 { return 0 }
  earlier = longest_wait(requester, cycles - 1, history, bus)
  max(earlier, wait_after(requester, cycles, history, bus))
}

// The most cycles that can still go to others, if bursts have a limit: the rest of the one that's
// under way, and a whole one for each requester that's ahead.
spec fn cycles_ahead(requester: Int, turn: Turn, bus: Bus) -> Int {
  limit = bus.burst.nominal_cycles()
  is_others = turn.beats > 0 and turn.previous != requester
  rest = if is_others { limit - turn.beats } else { 0 }
  rest + between(turn.previous, requester, bus.requesters) * limit
}

// Whatever came before, and whatever the others do, a requester that holds its request sees at most
// N-1 whole bursts go by without its grant.
pub proof fn nobody_starves(requester: Size, from: Int, to: Int, history: [List<Bool>], bus: Bus) {
  require bus.burst is :at_most(_), requester < bus.requesters, 0 <= from <= to <= history.size
  require every requests in history { requests.size == bus.requesters }
  require every cycle in from..to {
    history[cycle][requester] and decision_in(cycle, history, bus) != requester
  }

  decreases to - from
  claim to - from <= cycles_ahead(requester, turn_after(from, history, bus), bus)
  claim to - from <= (bus.requesters - 1) * bus.burst.nominal_cycles()

  if from < to { nobody_starves(requester, from + 1, to, history, bus) }
}

// So a requester that asserts from cycle `from` on is due its grant from a model within the number
// of cycles that a pass prints. A grant that was decided before it asked doesn't count.
pub proof fn waits_are_as_printed(
  requester: Size,
  from: Int,
  to: Int,
  history: [List<Bool>],
  bus: Bus,
) {
  require requester < bus.requesters, 0 <= from <= to <= history.size
  require every requests in history { requests.size == bus.requesters }
  require every cycle in from..to { history[cycle][requester] }
  require every cycle in from + bus.latency..to { grant_in(cycle, history, bus) != requester }
  claim if bus.max_wait_cycles() is some(printed) { to - from <= printed }

  if bus.burst is :at_most(_) and from <= to - bus.latency {
    nobody_starves(requester, from, to - bus.latency, history, bus)
  }
}
