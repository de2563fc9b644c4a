// Why counting through the numbers reaches every history of a length, and skips no length.
part of shrink

spec fn has_shape(history: [List<Bool>], length: Int, requesters: Int) -> Bool {
  history.size == length and every requests in history { requests.size == requesters }
}

// Reads a history's requests as the bits of a number, lowest first, from this one of them on.
spec fn number_of(history: [List<Bool>], cycle: Int, requester: Int) -> Int {
  decreases (history.size - cycle, (history.get(cycle)?.size else 0) - requester)
  claim result >= 0

  if not 0 <= cycle < history.size { return 0 }
  if not 0 <= requester < history[cycle].size { return number_of(history, cycle + 1, 0) }
  Int(history[cycle][requester]) + 2 * number_of(history, cycle, requester + 1)
}

spec fn has_number(history: [List<Bool>], number: Int, length: Int, requesters: Int) -> Bool {
  has_shape(history, length, requesters) and number_of(history, 0, 0) == number
}

// Like `is_ruled_out`, but for the histories of one length whose numbers are below `count`.
spec fn were_tried_below(count: Int, length: Int, bus: Bus, disagreement: Disagreement) -> Bool {
  every other: Finding {
    if other.disagreement == disagreement
        and other.bus == bus
        and other.history.size == length
        and number_of(other.history, 0, 0) < count {
      was_tried_in_vain(other.history, disagreement)
    }
  }
}

proof fn all_are_numbered(length: Int, requesters: Int) {
  require length >= 1, requesters >= 0
  claim every other: Finding {
    if has_shape(other.history, length, requesters) {
      number_of(other.history, 0, 0) < Int(2).power(requesters * length)
    }
  } by {
    number_is_in_range(other.history, 0, 0, requesters)
  }
}

proof fn number_is_in_range(history: [List<Bool>], cycle: Int, requester: Int, requesters: Int) {
  require has_shape(history, history.size, requesters),
    0 <= cycle < history.size,
    0 <= requester <= requesters
  decreases (history.size - cycle, requesters - requester)
  claim number_of(history, cycle, requester)
    < Int(2).power(requesters * (history.size - cycle) - requester)

  if requester < requesters {
    number_is_in_range(history, cycle, requester + 1, requesters)
  } else if cycle + 1 < history.size {
    number_is_in_range(history, cycle + 1, 0, requesters)
  }
}

// What it would cost to replay every history of this length.
spec fn effort_for_all(requesters: Int, length: Int) -> Int {
  Int(2).power(requesters * length) * (effort_to_start + length)
}

proof fn longer_costs_more(requesters: Int, length: Int) {
  require requesters >= 0, length >= 0
  claim effort_for_all(requesters, length) <= effort_for_all(requesters, length + 1)

  power_grows_with_exponent(2, requesters * length, requesters * (length + 1))
}
