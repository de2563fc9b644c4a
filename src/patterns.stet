// The request patterns that an audit tries. Each is run from reset.
part proofs/patterns

import ./bus { Bus, Requesters, alone, idle_cycle }
import ./replay { History, with_idle_end }
import ./rule { decision_in, grant_in, turn_after }
import ./traffic

pub type Pattern =
  | script(file: Text, History)
  | built_in(BuiltIn)
  | random(run: Int, seed: Int, cycles: Size)

pub table BuiltIn | title: Str {
  all_hold        | "all hold"
  each_alone      | "each alone"
  idle_gaps       | "idle gaps"
  every_case      | "every case"
  long_idle       | "long idle"
  back_to_back    | "back to back"
}

// `every_case` doubles in length with each requester, so a wider bus goes without it.
const max_requesters_for_every_case = 10

const long_idle_cycles = 1024

// An audit's patterns, in the order in which they're tried.
pub fn all(
  take scripts: List<Pattern>,
  bus: Bus,
  runs: Size,
  seed: Int,
  cycles: Size,
) -> List<Pattern> {
  claim result.size >= scripts.size and result[..scripts.size] == scripts
  claim result[scripts.size..] == built_ins(bus.requesters) + random_runs(runs, seed, cycles)
  claim every run in 1..=runs { result.has(:random(run, seed, cycles)) }

  scripts + built_ins(bus.requesters) + random_runs(runs, seed, cycles)
}

pub fn built_ins(requesters: Requesters) -> List<Pattern> {
  claim every kind: BuiltIn {
    result.has(:built_in(kind)) == (kind != :every_case or requesters <= 10)
  }

  BuiltIn.all
    .filter(kind => kind != :every_case or requesters <= max_requesters_for_every_case)
    .map(kind => Pattern.built_in(kind))
}

pub fn random_runs(runs: Size, seed: Int, cycles: Size) -> List<Pattern> {
  claim result.size == runs
    and every run in 1..=runs { result[run - 1] == :random(run, seed, cycles) }

  List.filled_by(runs, index => Pattern.random(index + 1, seed, cycles))
}

pub fn Pattern.title(self) -> Text {
  match self {
    :script(file, _) => "the script {file}"
    :built_in(kind) => "the built-in script \"{kind.title}\""
    :random(run, seed, _) => "random run {run} with seed {seed}"
  }
}

pub fn Pattern.own_cycles(self, bus: Bus) -> History {
  match self {
    :script(_, history) => history
    :built_in(kind) => kind.history(bus)
    :random(run, seed, cycles) => traffic.generate(bus, cycles, seed, run)
  }
}

// The pattern's own cycles are followed by idle ones, until its last decision has fallen due.
pub fn Pattern.history(self, bus: Bus) -> History {
  claim result == with_idle_end(@own_cycles(bus), bus)

  var history = @own_cycles(bus)
  history.grow_by(bus.latency, idle_cycle(bus.requesters))
  history
}

// Whether this requester asserts alone in cycle `from`, nobody in the next 1,024, and then
// everybody.
spec fn is_idle_after(requester: Int, from: Int, history: [List<Bool>]) -> Bool {
  0 <= from
    and from + 1025 < history.size
    and (every other, is_asserted in history[from] { is_asserted == (other == requester) })
    and are_idle(history, from + 1, from + 1025)
    and not history[from + 1025].has(false)
}

spec fn are_idle(history: [List<Bool>], from: Int, to: Int) -> Bool {
  0 <= from and to <= history.size and every cycle in from..to { not history[cycle].has(true) }
}

pub fn BuiltIn.history(self, bus: Bus) -> History {
  claim self is :long_idle | :back_to_back or result.size >= 2 * bus.requesters
  claim every requests in result { requests.size == bus.requesters }

  claim if self is :all_hold {
    result.size == 2 * bus.requesters * bus.burst.nominal_cycles() and every requests in result {
      every is_asserted in requests { is_asserted }
    }
  }

  claim if self is :long_idle {
    result.size == 2052
      and is_idle_after(0, 0, result)
      and is_idle_after(bus.requesters - 1, 1026, result)
  }

  requesters = bus.requesters
  burst = bus.burst.nominal_cycles()
  nobody = idle_cycle(requesters)
  everybody = List.filled(requesters, true)

  var history: History = []
  match self {
    // Two laps of the ring, in which everybody has the longest wait that's allowed.
    :all_hold => history.grow_by(2 * requesters * burst, everybody)
    :each_alone => for requester in 0..requesters {
      history.grow_by(2, alone(requester, requesters))
    }
    :idle_gaps => for requester in 0..requesters {
      history.append([alone(requester, requesters), nobody, everybody])
    }

    // Every set of requests, straight after a grant to each requester.
    :every_case => for requester in 0..requesters {
      for bits in 0..1 << requesters {
        asserting = List.filled_by(requesters, other => (bits >> other) % 2 == 1)
        history.append([alone(requester, requesters), asserting])
      }
    }

    // It's done twice, since a pointer may happen to park on the requester that's next anyway.
    :long_idle => for requester in [0, requesters - 1] {
      history.push(alone(requester, requesters))
      history.grow_by(long_idle_cycles, nobody)
      history.push(everybody)
    }

    // The others only ask once a second burst has begun, and until it has run out.
    :back_to_back => {
      history.grow_by(burst + 1, alone(0, requesters))
      history.grow_by(burst, everybody)
    }
  }

  history
}

// An arbiter that's right for another timing can't get through "all hold".
pub proof fn other_timings_are_caught(audited: Bus, other: Bus) {
  require audited.requesters == other.requesters, audited.requesters >= 2, audited != other

  claim if Pattern.built_in(:all_hold).history(audited) returns history {
    any cycle in 0..history.size {
      grant_in(cycle, history, audited) != grant_in(cycle, history, other)
    }
  }

  if Pattern.built_in(:all_hold).history(audited) returns tried {
    timings_differ(tried, audited, other)
  }
}

// An arbiter whose pointer is on a fixed requester after 1,024 idle cycles grants that one if it
// then asks. Whichever it is, "long idle" has it ask when the rule decides on another.
pub proof fn parking_is_caught(bus: Bus, parked_on: Size) {
  require bus.requesters >= 2, parked_on < bus.requesters

  claim if Pattern.built_in(:long_idle).history(bus) returns history {
    any cycle in 0..history.size - bus.latency {
      are_idle(history, cycle - 1024, cycle)
        and history[cycle][parked_on]
        and grant_in(cycle + bus.latency, history, bus) != parked_on
    }
  }

  if Pattern.built_in(:long_idle).history(bus) returns tried {
    if parked_on == 1 {
      ring_goes_on(bus.requesters - 1, 1026, tried, bus)
    } else {
      ring_goes_on(0, 0, tried, bus)
    }
  }
}
