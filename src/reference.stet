// Follows the rule from cycle to cycle, and records how long each requester has been waiting.
import ./bus { Bus }
import ./rule { Turn, between, grant_in, grants_to, longest_wait, turn_after, wait_after }

// A wait is the number of grants that go to others while a requester holds its request. It ends
// when the requester is granted or withdraws. A burst is one grant, even if it was under way.
pub data Record { grants: Size = 0, wait: Size = 0, longest_wait: Size = 0 }

pub type Reference {
  pub readonly bus: Bus,
  pub readonly turn: Turn,
  pub readonly records: List<Record>,
}
  claim @turn.previous < @records.size

  // Nobody has ever waited for more than N-1 grants.
  claim every record in @records { record.wait <= record.longest_wait <= @records.size - 1 }

  // That's because each grant that a requester waits for brings the pointer closer to it.
  claim every requester, record in @records {
    record.wait + between(@turn.previous, requester, @records.size) <= @records.size - 1
  }

// The state after reset.
pub fn Reference.new(bus: Bus) -> Reference {
  claim result.bus == bus and result.turn == Turn.at_reset(bus)
  claim result.records.size == bus.requesters
  claim every record in result.records { record == Record {} }

  Reference { bus, turn: Turn.at_reset(bus), records: List.filled(bus.requesters, Record {}) }
}

// Runs one cycle, and returns the rule's decision.
pub fn Reference.step(edit self, requests: [Bool]) -> Size? {
  require requests.size == @records.size

  claim @turn == (old @turn).next(@bus.burst, requests) and result == @turn.grantee()
  claim @bus == old @bus and @records.size == requests.size
  claim every requester, record in @records {
    earlier = (old @records)[requester]
    is_granted = result == requester
    wait = earlier.wait + (if @turn.is_new_grant() or earlier.wait == 0 { 1 } else { 0 })
    record.grants == earlier.grants + (if is_granted and @turn.is_new_grant() { 1 } else { 0 })
      and record.wait == (if requests[requester] and not is_granted { wait } else { 0 })
      and record.longest_wait == max(earlier.longest_wait, record.wait)
  }

  turn = @turn.next(@bus.burst, requests)
  grant = turn.grantee()
  for requester, edit record in @records {
    is_granted = grant == requester
    if is_granted and turn.is_new_grant() { record.grants += 1 }
    wait = if turn.is_new_grant() { record.wait + 1 } else { max(record.wait, 1) }
    record.wait = if requests[requester] and not is_granted { wait } else { 0 }
    record.longest_wait = max(record.longest_wait, record.wait)
  }

  @turn = turn
  grant
}

// Returns the grant that's due in a cycle, if it's called for each in turn. The rule is run as many
// cycles late as the latency, so that no decision has to be stored.
pub fn Reference.grant_due(edit self, cycle: Size, history: [List<Bool>]) -> Size? {
  @step(try history.get(cycle - @bus.latency))
}

// Returns the grant that's due in each cycle, and the rule's records of those decisions.
pub fn follow_rule(bus: Bus, history: [List<Bool>]) -> (List<Size?>, Reference) {
  require every requests in history { requests.size == bus.requesters }

  claim result.0.size == history.size
    and every cycle, grant in result.0 { grant == grant_in(cycle, history, bus) }

  claim {
    decided = max(history.size - bus.latency, 0)
    result.1.records.size == bus.requesters and every requester, record in result.1.records {
      record.grants == grants_to(requester, decided, history, bus)
        and record.longest_wait == longest_wait(requester, decided, history, bus)
    }
  }

  var reference = Reference.new(bus), due = List<Size?>()
  due.reserve(history.size)
  for cycle in 0..history.size {
    spec decided = max(cycle - bus.latency, 0)

    invariant reference.bus == bus and reference.turn == turn_after(decided, history, bus)
    invariant every requester, record in reference.records {
      record.grants == grants_to(requester, decided, history, bus)
        and record.wait == wait_after(requester, decided, history, bus)
        and record.longest_wait == longest_wait(requester, decided, history, bus)
    }

    due.push(reference.grant_due(cycle, history))
  }

  (due, reference)
}

// The grant that's due from a model in each cycle, which was decided the latency's cycles earlier.
pub fn grants_due(bus: Bus, history: [List<Bool>]) -> List<Size?> {
  claim result.size == history.size
    and every cycle, grant in result { grant == grant_in(cycle, history, bus) }

  follow_rule(bus, history).0
}

// What the rule decides in each cycle, whenever that falls due.
pub fn decisions(bus: Bus, history: [List<Bool>]) -> List<Size?> {
  claim result.size == history.size

  grants_due(Bus { ..bus, latency: 0 }, history)
}
