// Ways to make a request history smaller. Each numbers the parts that it can remove, so that the
// shrinker can try removing a long stretch of them at once.
import ./bus { Bus }
import ./reference { decisions }
import ./replay { History }

pub type Cut =
  | cycles
  // Removing these changes none of the rule's grants, which frees more cycles to be removed.
  | losing_requests
  | requests

pub fn Cut.count(self, bus: Bus, history: History) -> Size {
  if self is :cycles { history.size } else { @requests_in(bus, history).size }
}

// Returns the history without its parts `from..to`.
pub fn Cut.apply(self, bus: Bus, history: History, from: Size, to: Size) -> History {
  claim result.size <= history.size

  var smaller = copy history
  if self is :cycles {
    smaller.remove_range(from, to)
  } else {
    for (cycle, requester) in @requests_in(bus, history)[from..to] {
      smaller[cycle][requester] = false
    }
  }

  smaller
}

// The cycle and the requester of each request that this cut can remove.
fn Cut.requests_in(self, bus: Bus, history: History) -> List<(Size, Size)> {
  var places = List<(Size, Size)>()
  for cycle, grant in decisions(bus, history) {
    for requester, is_asserted in history[cycle] {
      if is_asserted and (self is :requests or grant != requester) {
        places.push((cycle, requester))
      }
    }
  }

  places
}
