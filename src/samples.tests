// Models and request histories for the tests.
import glue { Paused }
import ./bus { Bus, Requesters }
import ./model { Model, Simulator }
import ./replay { History }

pub const round_robin: [u8] = embed "../models/round_robin.py"
pub const fixed_priority: [u8] = embed "../models/fixed_priority.py"
pub const parks_when_idle: [u8] = embed "../models/parks_when_idle.py"
pub const counter_overflow: [u8] = embed "../models/counter_overflow.py"

// The source of a correct model that runs one more Python statement before it returns. That can
// read `requests`, `self.cycle` (from 1) and `self.past` (earlier grants), and can set `grant`.
pub fn source_with(flaw: Str) -> Text {
  """
    class Arbiter:
        def __init__(self, n):
            self.previous, self.cycle, self.past = n - 1, 0, []

        def step(self, requests):
            self.cycle += 1
            ring = [(self.previous + 1 + i) % len(requests) for i in range(len(requests))]
            grant = turn = next((i for i in ring if requests[i]), None)
            {flaw}
            self.previous = self.previous if turn is None else turn
            self.past.append(grant)
            return grant
    """
}

pub fn model_with(flaw: Str, requesters: Requesters) -> Model {
  Model.load(source_with(flaw), Bus(requesters))
}

// The source of a model that's right for this bus's timing. It runs `flaw` before it returns, which
// can read `requests`, `self.owner` and `self.beats`, and can set `grant` and `self.pointer`.
pub fn timed_source(bus: Bus, flaw: Str = "pass") -> Text {
  burst = if bus.burst is :at_most(cycles) { "{cycles}" } else { "float('inf')" }
  """
    class Arbiter:
        def __init__(self, n):
            self.n, self.pointer, self.owner, self.beats = n, {bus.first}, None, 0
            self.pipeline = [None] * {bus.latency}

        def step(self, requests):
            if self.owner is None or not requests[self.owner] or self.beats >= {burst}:
                ring = [(self.pointer + i) % self.n for i in range(self.n)]
                self.owner, self.beats = next((i for i in ring if requests[i]), None), 0
                if self.owner is not None:
                    self.pointer = (self.owner + 1) % self.n
            self.beats += 1
            self.pipeline.append(self.owner)
            grant = self.pipeline.pop(0)
            {flaw}
            return grant
    """
}

pub fn timed_model(bus: Bus, flaw: Str = "pass") -> Model {
  Model.load(timed_source(bus, flaw), bus)
}

// A flaw for a timed model, which moves its pointer after this many idle cycles in a row.
pub fn parks_after(cycles: Int, on: Int) -> Text {
  "self.idle = 0 if any(requests) else vars(self).get('idle', 0) + 1; "
    + "self.pointer = {on} if self.idle == {cycles} else self.pointer"
}

// Another, which adds this many cycles to a burst that comes straight after the grantee's own.
pub fn second_burst_is_off_by(cycles: Int) -> Text {
  "self.beats -= {cycles} * (self.beats == 1 and vars(self).get('last') == self.owner); "
    + "self.last = self.owner"
}

// Stands in for Python in the next replay. Its model gives these grants, and hangs if it's asked
// for another.
pub fn fake_next_replay(grants: [Size?]) {
  Simulator.run.answer_next(:next(Paused.made_up(), none))
  for grant in grants {
    Simulator.run_next.answer_next(:next(Paused.made_up(), :granted(grant)))
  }

  Simulator.run_next.answer_next(:canceled)
}

// Builds a history from the requesters that assert in each cycle.
pub fn history_of(requesters: Requesters, cycles: List<List<Int>>) -> History {
  cycles.map(asserting => List.filled_by(requesters, requester => asserting.has(requester)))
}
