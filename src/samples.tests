// Models and request histories for the tests.
import glue { Paused }
import ./bus { Bus, Requesters }
import ./model { Model, Simulator }
import ./replay { Finding, History }

pub const round_robin: [u8] = embed "../models/round_robin.py"
pub const fixed_priority: [u8] = embed "../models/fixed_priority.py"
pub const parks_when_idle: [u8] = embed "../models/parks_when_idle.py"
pub const counter_overflow: [u8] = embed "../models/counter_overflow.py"

// The source of a model that's right for this bus's timing, but runs one more line of Python, its
// ninth, before it returns. That can set `grant` and `self.pointer`, and can read:
// - `requests`, and `self.cycle`, which counts from 1
// - `self.owner`, who has the bus by this cycle's decision, and `self.beats`, for how long so far
// - `self.past`, the grants that it has given
pub fn source_for(bus: Bus, flaw: Str = "pass") -> Text {
  burst = if bus.burst is :at_most(cycles) { "{cycles}" } else { "float('inf')" }
  """
    class Arbiter:
        def __init__(self, n):
            self.n, self.pointer, self.owner, self.beats = n, {bus.first}, None, 0
            self.cycle, self.past, self.pipeline = 0, [], [None] * {bus.latency}

        def step(self, requests):
            self.cycle += 1
            grant = self.grant_due(requests)
            {flaw}
            self.past.append(grant)
            return grant

        def grant_due(self, requests):
            if self.owner is None or not requests[self.owner] or self.beats >= {burst}:
                ring = [(self.pointer + i) % self.n for i in range(self.n)]
                self.owner, self.beats = next((i for i in ring if requests[i]), None), 0
                if self.owner is not None:
                    self.pointer = (self.owner + 1) % self.n
            self.beats += 1
            self.pipeline.append(self.owner)
            return self.pipeline.pop(0)
    """
}

pub fn model_for(bus: Bus, flaw: Str = "pass") -> Model { Model.load(source_for(bus, flaw), bus) }

// A flaw that moves the pointer after this many idle cycles in a row.
pub fn parks_after(cycles: Int, on: Int) -> Text {
  "self.idle = 0 if any(requests) else vars(self).get('idle', 0) + 1; "
    + "self.pointer = {on} if self.idle == {cycles} else self.pointer"
}

// Another, which adds this many cycles to a burst that comes straight after the grantee's own.
pub fn second_burst_is_off_by(cycles: Int) -> Text {
  "self.beats -= {cycles} * (self.beats == 1 and vars(self).get('last') == self.owner); "
    + "self.last = self.owner"
}

// Another, which gives this grant in every cycle once it has seen more than this many requests.
pub fn tires_after(requests: Int, grant: Str) -> Text {
  "self.seen = vars(self).get('seen', 0) + sum(requests); "
    + "grant = {grant} if self.seen > {requests} else grant"
}

// Stands in for Python in the next replay. Its model gives these grants, and hangs if it's asked
// for another.
pub fn fake_next_replay(grants: [Size?]) {
  Simulator.run.answer_next(:next(Paused.made_up(), none))
  for grant in grants {
    Simulator.run_next.answer_next(:next(Paused.made_up(), :granted(grant)))
  }

  Simulator.run_next.answer_next(:canceled)
}

pub fn finding_in(model: Model, history: History) -> Finding {
  :disagreed(finding) = replay.run(model, history) else panic("the model agreed")
  finding
}

// Builds a history from the requesters that assert in each cycle.
pub fn history_of(requesters: Requesters, cycles: List<List<Int>>) -> History {
  cycles.map(asserting => List.filled_by(requesters, requester => asserting.has(requester)))
}
