// Runs a designer's Python model of an arbiter, in a sandbox. model.py answers the port.
import ./bus { Bus }

// What a model did in place of giving a grant.
pub type Fault =
  | returned(value: Text)                   // something that's neither a requester nor None
  | raised(exception: Text, message: Text)  // `exception` is its type and its line in the model

// A model's compiled source.
pub foreign type Design

// One running copy of a model, which holds its pointer and request latches between cycles.
pub foreign type Arbiter

// The time limits are for a model that loops forever, as a scan for a request may on an idle bus.
pub port Simulator {
  Design.compile(source: [u8]) within 10s -> ok(Design) | failed(Fault)

  // Runs the source again from the top, so that not even its globals carry over.
  Design.reset(self, requesters: Size) within 10s -> ok(Arbiter) | failed(Fault)

  Arbiter.step(edit self, requests: [Bool]) within 10s -> ok(Int?) | failed(Fault)
    guarded claim if result is :ok(some(grantee)) { 0 <= grantee < requests.size }
}

// The Python is only told the bus's width, and not the timing that it's held to.
pub type Model { design: Design, pub readonly bus: Bus }

pub type ModelError = cannot_start(Fault) | hung_at_start

pub fn Model.load(source: [u8], bus: Bus) -> Model {
  claim if succeeds { result.bus == bus }

  match Design.compile(source) {
    :ok(design) => Model { design, bus }
    :failed(fault) => fail ModelError.cannot_start(fault)
    :timed_out => fail ModelError.hung_at_start
    :canceled | :malformed => panic("the call to Python broke")
  }
}

// Returns a fresh arbiter, which has seen no requests.
pub fn Model.reset(self) -> Arbiter {
  claim before Design.reset(_, requesters) { requesters == @bus.requesters }
  claim if succeeds { Design.reset.calls.size == 1 }

  match @design.reset(@bus.requesters) {
    :ok(arbiter) => arbiter
    :failed(fault) => fail ModelError.cannot_start(fault)
    :timed_out => fail ModelError.hung_at_start
    :canceled | :malformed => panic("the call to Python broke")
  }
}
