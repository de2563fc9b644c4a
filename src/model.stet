// Runs a designer's Python model of an arbiter, in a sandbox. model.py answers the port.
import glue
import ./bus { Bus }
import ./watchdog

// What a model did in place of giving a grant.
pub type Fault =
  | returned(value: Text)                   // something that's neither a requester nor None
  | raised(exception: Text, message: Text)  // `exception` is its type and its line in the model

pub type Answer = granted(Size?) | faulted(Fault)

// A model's compiled source.
pub foreign type Design

// One copy of a model, which holds its pointer and request latches between cycles. It has a handle
// of its own because a call that hangs holds up any later one on the same handle.
pub foreign type Arbiter

// A watchdog limits the time of these calls.
pub port Simulator {
  Design.compile(source: [u8]) within forever -> ok(Design) | failed(Fault)

  // Runs none of the model's code yet.
  Design.arbiter(self, requesters: Size) within forever -> Arbiter

  // Runs the source again from the top, so that not even its globals carry over, and steps the new
  // arbiter until `next` has no more requests. `next` gets each answer, after a none for the start.
  // Each call may run on another thread, so an arbiter's whole life has to be in one.
  Arbiter.run(take self, next: fn(Answer?) -> List<Bool>? fails glue.Stopped) within forever
    -> ok | failed(Fault)
}

// The Python is only told the bus's width, and not the timing that it's held to.
pub type Model { design: Design, pub readonly bus: Bus }

pub type ModelError = cannot_start(Fault) | hung_at_start

// The model didn't answer in time. Cycles are numbered from 1.
pub data Hung { cycle: Size, requests: List<Bool> }

// For how many cycles a model gave the grants that were due, and any other answer that came next.
pub data Score { right: Size = 0, wrong: Answer? = none }

// Whether it stays within these cycles, and its wrong answer is indeed wrong.
pub spec fn Score.fits(self, due: [Size?]) -> Bool {
  if @wrong is some(answer) {
    @right < due.size and answer != :granted(due[@right])
  } else {
    @right <= due.size
  }
}

pub fn Model.load(source: [u8], bus: Bus) -> Model {
  claim if succeeds { result.bus == bus }

  match watchdog.watch(_ => Design.compile(source)) {
    :ok(design) => Model { design, bus }
    :failed(fault) => fail ModelError.cannot_start(fault)
    :canceled | :timed_out => fail ModelError.hung_at_start
    :malformed => panic("the call to Python broke")
  }
}

// Its caller has to be watched.
fn Model.new_arbiter(self) -> Arbiter {
  match @design.arbiter(@bus.requesters) {
    :ok(arbiter) => arbiter
    :canceled | :timed_out => fail ModelError.hung_at_start
    :malformed => panic("the call to Python broke")
  }
}

// Steps a fresh arbiter through the history, for as long as it gives the grants that are due.
pub fn Model.step_through(self, history: [List<Bool>], due: [Size?]) -> Score {
  require due.size == history.size

  // It starts one fresh model, gives it the history's cycles in order, and then stops it.
  claim before Design.arbiter(_, requesters) { requesters == @bus.requesters }
  claim if succeeds { Design.arbiter.calls.size == 1 }
  claim if succeeds { Simulator.run_next.calls.size == receive.calls.size + 1 }
  claim if succeeds {
    every cycle, call in Simulator.run_next.calls {
      if cycle <= result.right { call.args.answer == history.get(cycle) }
    }
  }

  claim if succeeds {
    every cycle, call in Simulator.run_next.calls {
      if cycle > result.right { call.args.answer is none }
    }
  }

  // The score has all of its answers. The prover needs these apart, to find the loop's invariants.
  claim if succeeds {
    receive.calls.size == result.right + Int(result.wrong is not none)
  }

  claim if succeeds {
    every cycle, call in receive.calls {
      if cycle < result.right { call.result == :granted(due[cycle]) }
    }
  }

  claim if succeeds {
    every cycle, call in receive.calls {
      if cycle >= result.right { call.result == result.wrong }
    }
  }

  // It only stops early for a wrong one.
  claim if succeeds {
    result.fits(due) and (result.wrong is not none or result.right == history.size)
  }

  var score = Score {}, replies = 0
  outcome = watchdog.watch(progress => @new_arbiter().run(reply => {
    invariant if replies == 0 {
      score == Score {}
    } else {
      replies == 1 + score.right + Int(score.wrong is not none)
    }

    if (reply is none) != (replies == 0) or score.wrong is not none {
      panic("Python replied out of turn")
    }

    replies += 1
    progress.wake_all()
    if reply is some(given) {
      answer = receive(given, history[score.right])
      if answer == :granted(due[score.right]) { score.right += 1 } else { score.wrong = answer }
    }

    if score.wrong is none { history.get(score.right) } else { none }
  }))

  if replies > 0 and (score.wrong is not none or score.right == history.size) { return score }
  match outcome {
    :failed(fault) => fail ModelError.cannot_start(fault)
    :canceled | :timed_out if replies == 0 => fail ModelError.hung_at_start
    :canceled | :timed_out => fail Hung { cycle: score.right + 1, requests: history[score.right] }
    :ok | :malformed => panic("the call to Python broke")
  }
}

// Each answer from Python comes in through here.
pub fn receive(answer: Answer, requests: [Bool]) -> Answer {
  require if answer is :granted(some(grantee)) { grantee < requests.size } else { true }

  answer
}
