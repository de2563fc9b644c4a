// The bus that a model is audited for: its width, and the timing that the rule follows on it.

pub type Requesters = Int where 1 <= it <= 1 << 56  // That is any Size but 0.

// How many cycles after the rule's decision it's due from the model.
pub type Latency = Int where 0 <= it <= 16

pub const max_burst = 256
pub type BurstCycles = Int where 1 <= it <= max_burst

// For how long a grantee may keep the bus.
pub type Burst = at_most(BurstCycles) | unlimited

pub Burst is Shown {
  fn text(self) -> Text {
    match self {
      :at_most(cycles) => "{cycles}"
      :unlimited => "unlimited"
    }
  }
}

pub Burst is FromText {
  misfit = "must be a number from 1 to 256, or unlimited"

  fn read(text: Str) -> Burst? {
    if text == "unlimited" { return :unlimited }
    :at_most(try BurstCycles.of(try text.to_int()))
  }
}

// Patterns need a length to aim for, so they count an unlimited burst as the longest limited one.
pub fn Burst.nominal_cycles(self) -> BurstCycles {
  match self {
    :at_most(cycles) => cycles
    :unlimited => max_burst
  }
}

pub data Bus {
  requesters: Requesters,
  latency: Latency = 0,
  burst: Burst = :at_most(1),
  first: Size = 0,  // This requester is first in line after reset.
} where first < requesters

// A bus with the default timing.
pub fn Bus.new(requesters: Requesters) -> Bus { Bus { requesters } }

pub fn Bus.has_default_timing(self) -> Bool { self == Bus(@requesters) }

// The most cycles that a requester waits for, or none if a grantee may keep the bus for ever.
pub fn Bus.max_wait_cycles(self) -> Int? {
  :at_most(cycles) = @burst else return none
  (@requesters - 1) * cycles + @latency
}

// The requests of a cycle in which nobody asserts.
pub fn idle_cycle(requesters: Size) -> List<Bool> { List.filled(requesters, false) }

// The requests of a cycle in which just this requester asserts, or nobody if it's none.
pub fn alone(requester: Size?, requesters: Size) -> List<Bool> {
  List.filled_by(requesters, other => requester == other)
}
