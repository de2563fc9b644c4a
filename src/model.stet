// Runs a designer's Python model of an arbiter, in a sandbox. model.py answers the port.
import glue
import ./bus { Bus }
import ./watchdog

// What a model did in place of giving a grant.
pub type Fault =
  | returned(value: Text)                   // something that's neither a requester nor None
  | raised(exception: Text, message: Text)  // `exception` is its type and its line in the model

pub type Answer = granted(Size?) | faulted(Fault)

// A model's compiled source.
pub foreign type Design

// One copy of a model, which holds its pointer and request latches between cycles. It has a handle
// of its own because a call that hangs holds up any later one on the same handle.
pub foreign type Arbiter

// A watchdog limits the time of these calls.
pub port Simulator {
  Design.compile(source: [u8]) within forever -> ok(Design) | failed(Fault)

  // Runs none of the model's code yet.
  Design.arbiter(self, requesters: Size) within forever -> Arbiter

  // Runs the source again from the top, so that not even its globals carry over, and steps the new
  // arbiter until `next` has no more requests. `next` gets each answer, after a none for the start.
  // Each call may run on another thread, so an arbiter's whole life has to be in one.
  Arbiter.run(take self, next: fn(Answer?) -> List<Bool>? fails glue.Stopped) within forever
    -> ok | failed(Fault)
}

// The Python is only told the bus's width, and not the timing that it's held to.
pub type Model { design: Design, pub readonly bus: Bus }

pub type ModelError = cannot_start(Fault) | hung_at_start

// The model didn't answer in time. Cycles are numbered from 1.
pub data Hung { cycle: Size, requests: List<Bool> }

// For how many cycles a model gave the grants that were due, and any other answer that came next.
pub data Score { right: Size = 0, wrong: Answer? = none }

// Whether it stays within these cycles, and its wrong answer is indeed wrong.
pub spec fn Score.fits(self, due: [Size?]) -> Bool {
  if @wrong is some(answer) {
    @right < due.size and answer != :granted(due[@right])
  } else {
    @right <= due.size
  }
}

pub fn Model.load(source: [u8], bus: Bus) -> Model {
  claim if succeeds { result.bus == bus }

  match watchdog.watch(_ => Design.compile(source)) {
    :ok(design) => Model { design, bus }
    :failed(fault) => fail ModelError.cannot_start(fault)
    :canceled | :timed_out => fail ModelError.hung_at_start
    :malformed => panic("the call to Python broke")
  }
}

// Whether Python has just given this answer. Its replies are the results of `run_next`, which
// `last` can't read, so this says that every reply is either followed by another call, or is this
// answer.
pub spec fn is_latest_reply(answer: Answer) -> Bool {
  Simulator.run_next called
    and after Simulator.run_next(_, _) returned step {
      Simulator.run_next called or (step is :next(_, some(given)) and given == answer)
    }
}

// Steps a fresh arbiter through the history, for as long as it gives the grants that are due.
pub fn Model.step_through(self, history: [List<Bool>], due: [Size?]) -> Score {
  require due.size == history.size

  // It starts one fresh model, gives it the history's cycles in order, and then stops it.
  claim before Design.arbiter(_, requesters) { requesters == @bus.requesters }
  claim if succeeds { Design.arbiter.calls.size == 1 }
  claim if succeeds { Simulator.run_next.calls.size == receive.calls.size + 1 }
  claim if succeeds {
    every cycle, call in Simulator.run_next.calls {
      if cycle <= result.right { call.args.answer == history.get(cycle) }
    }
  }

  claim if succeeds {
    every cycle, call in Simulator.run_next.calls {
      if cycle > result.right { call.args.answer is none }
    }
  }

  // Each answer that's judged is the model's own.
  claim before receive(answer, _) { is_latest_reply(answer) }

  // The score has all of its answers. The prover needs these apart, to find the loop's invariants.
  claim if succeeds {
    receive.calls.size == result.right + Int(result.wrong is not none)
  }

  claim if succeeds {
    every cycle, call in receive.calls {
      if cycle < result.right { call.result == :granted(due[cycle]) }
    }
  }

  claim if succeeds {
    every cycle, call in receive.calls {
      if cycle >= result.right { call.result == result.wrong }
    }
  }

  // It only stops early for a wrong one.
  claim if succeeds {
    result.fits(due) and (result.wrong is not none or result.right == history.size)
  }

  var progress = Progress {}
  outcome = @run_watched(reply => {
    progress.take_reply(reply, history, due)
    progress.next_requests(history)
  })

  // An invariant in a closure can't mention calls, so the prover takes this one from here.
  prove Simulator.run_next.calls.size == receive.calls.size + Int(progress.has_started)
  progress.final_score(outcome, history)
}

// Starts a fresh arbiter, and gives up on it if Python goes too long without a reply.
fn Model.run_watched(self, next: fn(Answer?) -> List<Bool>?) -> Simulator.run {
  watchdog.watch(sign_of_life => @new_arbiter().run(reply => {
    sign_of_life.wake_all()
    next(reply)
  }))
}

// Its caller has to be watched.
fn Model.new_arbiter(self) -> Arbiter {
  match @design.arbiter(@bus.requesters) {
    :ok(arbiter) => arbiter
    :canceled | :timed_out => fail ModelError.hung_at_start
    :malformed => panic("the call to Python broke")
  }
}

// How far a model has got through a history.
type Progress { has_started: Bool = false, score: Score = Score {} }
  claim @has_started or @score == Score {}

fn Progress.is_finished(self, history: [List<Bool>]) -> Bool {
  @has_started and (@score.wrong is not none or @score.right == history.size)
}

// Python replies once with no answer, when the model has started, and then once for each cycle.
fn Progress.take_reply(edit self, reply: Answer?, history: [List<Bool>], due: [Size?]) {
  if (reply is not none) != @has_started or @is_finished(history) {
    panic("Python replied out of turn")
  }

  @has_started = true
  if reply is some(answer) { @score.add(receive(answer, history[@score.right]), due) }
}

fn Progress.next_requests(self, history: [List<Bool>]) -> List<Bool>? {
  if @is_finished(history) { none } else { history[@score.right] }
}

// Fails with the reason if the call to Python ended before the model had finished.
fn Progress.final_score(self, outcome: Simulator.run, history: [List<Bool>]) -> Score {
  // The call goes on to free the model, whose `__del__` may hang. That takes back no answer.
  if @is_finished(history) { return @score }
  match outcome {
    :failed(fault) => fail ModelError.cannot_start(fault)
    :canceled | :timed_out if not @has_started => fail ModelError.hung_at_start
    :canceled | :timed_out => fail Hung { cycle: @score.right + 1, requests: history[@score.right] }
    :ok | :malformed => panic("the call to Python broke")
  }
}

fn Score.add(edit self, answer: Answer, due: [Size?]) {
  if answer == :granted(due[@right]) { @right += 1 } else { @wrong = answer }
}

// Each answer from Python comes in through here, to have its range checked. It's returned so that
// claims can list the answers in order: `receive.calls` has each call's result, but no arguments.
pub fn receive(answer: Answer, requests: [Bool]) -> Answer {
  require if answer is :granted(some(grantee)) { grantee < requests.size } else { true }
  claim result == answer

  answer
}
