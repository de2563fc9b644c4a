// What the rule does from reset, while everybody asserts, and after an idle stretch.
part of patterns

spec fn all_assert(history: [List<Bool>], cycles: Int, requesters: Int) -> Bool {
  cycles <= history.size and every cycle in 0..cycles {
    history[cycle].size == requesters and every is_asserted in history[cycle] { is_asserted }
  }
}

proof fn for_first_burst(cycles: Int, history: [List<Bool>], bus: Bus) {
  require 1 <= cycles <= bus.burst.nominal_cycles(), all_assert(history, cycles, bus.requesters)

  turn = turn_after(cycles, history, bus)
  claim turn.previous == bus.first and turn.beats == cycles

  if cycles > 1 { for_first_burst(cycles - 1, history, bus) }
}

// The first grantee only loses the bus if that was its whole burst.
proof fn after_first_burst(cycles: Int, history: [List<Bool>], bus: Bus) {
  require 1 <= cycles <= bus.burst.nominal_cycles(), all_assert(history, cycles + 1, bus.requesters)
  require bus.requesters >= 2

  has_run_out = bus.burst is :at_most(limit) and limit == cycles
  claim (turn_after(cycles + 1, history, bus).grantee() != bus.first) == has_run_out

  for_first_burst(cycles, history, bus)
}

proof fn timings_differ(history: [List<Bool>], audited: Bus, other: Bus) {
  require audited.requesters == other.requesters, audited.requesters >= 2, audited != other
  require history.size > audited.burst.nominal_cycles() + audited.latency
  require all_assert(history, audited.burst.nominal_cycles() + 1, audited.requesters)
  claim any cycle in 0..history.size {
    grant_in(cycle, history, audited) != grant_in(cycle, history, other)
  }

  shorter = min(audited.burst.nominal_cycles(), other.burst.nominal_cycles())
  for_first_burst(1, history, audited)
  after_first_burst(shorter, history, audited)
  after_first_burst(shorter, history, other)

  // The prover can find this cycle by itself, but it's why they differ. It's the earlier of their
  // first grants, or else the one in which the shorter burst has run out.
  telling = if audited.latency != other.latency or audited.first != other.first {
    min(audited.latency, other.latency)
  } else {
    audited.latency + shorter
  }

  prove grant_in(telling, history, audited) != grant_in(telling, history, other)
}

proof fn idling_keeps_the_place(from: Int, to: Int, history: [List<Bool>], bus: Bus) {
  require from <= to, are_idle(history, from, to)
  require every requests in history { requests.size == bus.requesters }
  decreases to - from

  turn = turn_after(to, history, bus)
  claim turn.previous == turn_after(from, history, bus).previous
  claim from == to or turn.grantee() is none

  if from < to { idling_keeps_the_place(from, to - 1, history, bus) }
}

proof fn ring_goes_on(requester: Size, from: Int, history: [List<Bool>], bus: Bus) {
  require requester < bus.requesters, is_idle_after(requester, from, history)
  require every requests in history { requests.size == bus.requesters }

  next = if requester == bus.requesters - 1 { 0 } else { requester + 1 }
  claim decision_in(from + 1025, history, bus) == next

  idling_keeps_the_place(from + 1, from + 1025, history, bus)
  prove history[from + 1025][next]
}
