// The bus that a model is audited for: its width, and the timing that the rule follows on it.

pub type Requesters = Int where 1 <= it <= 1 << 56  // That is any Size but 0.

pub data Bus {
  requesters: Requesters,
  first: Size = 0,  // This requester is first in line after reset.
} where first < requesters

// A bus with the default timing.
pub fn Bus.new(requesters: Requesters) -> Bus { Bus { requesters } }
