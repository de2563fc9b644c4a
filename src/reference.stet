// Follows the rule from cycle to cycle, and records how long each requester has been waiting.
import ./bus { Bus }
import ./rule { between, next_grant, previous_at_reset }

// A wait is the number of grants that go to others while a requester holds its request. It ends
// when the requester is granted or withdraws.
pub data Record { grants: Size = 0, wait: Size = 0, longest_wait: Size = 0 }

pub type Reference { pub readonly previous: Size, pub readonly records: List<Record> }
  claim @previous < @records.size

  // Nobody has ever waited for more than N-1 grants.
  claim every record in @records { record.wait <= record.longest_wait <= @records.size - 1 }

  // That's because each grant that a requester waits for brings the pointer closer to it.
  claim every requester, record in @records {
    record.wait + between(@previous, requester, @records.size) <= @records.size - 1
  }

// The state after reset.
pub fn Reference.new(bus: Bus) -> Reference {
  claim result.previous == previous_at_reset(bus) and result.records.size == bus.requesters
  claim every record in result.records { record == Record {} }

  Reference { previous: previous_at_reset(bus), records: List.filled(bus.requesters, Record {}) }
}

// Runs one cycle, and returns the rule's grant.
pub fn Reference.step(edit self, requests: [Bool]) -> Size? {
  require requests.size == @records.size

  claim result == next_grant(old @previous, requests)
  claim @previous == (result else old @previous)
  claim @records.size == requests.size
  claim every requester, record in @records {
    earlier = (old @records)[requester]
    is_granted = result == requester
    record.grants == earlier.grants + (if is_granted { 1 } else { 0 })
      and record.wait == (if requests[requester] and not is_granted { earlier.wait + 1 } else { 0 })
      and record.longest_wait == max(earlier.longest_wait, record.wait)
  }

  grant = next_grant(@previous, requests)
  for requester, edit record in @records {
    is_granted = grant == requester
    if is_granted { record.grants += 1 }
    record.wait = if requests[requester] and not is_granted { record.wait + 1 } else { 0 }
    record.longest_wait = max(record.longest_wait, record.wait)
  }

  @previous = grant else @previous
  grant
}
