// Steps a fresh model through a request history, and compares each answer with the rule's grant.
import ./bus { Bus, idle_cycle }
import ./model { Answer, Design, Model, Simulator, is_latest_reply, receive }
import ./reference { Reference, follow_rule }
import ./rule { grant_in, later_cycles_are_ignored, grants_to, longest_wait }

// Each cycle's requests, starting from reset.
pub type History = List<List<Bool>>

pub type Mistake =
  | no_grant
  | out_of_turn(grantee: Size)
  | not_requested(grantee: Size)
  | returned(value: Text)
  | raised(exception: Text)

// Two histories show the same disagreement if these are equal. It leaves out an exception's
// message, which may quote the cycle or the requests, and so change as the history shrinks.
pub data Disagreement { expected: Size?, mistake: Mistake }

// Names the mistake in an answer that wasn't the rule's. `requests` are those of the cycle in which
// the rule decided on `expected`.
pub fn Disagreement.new(requests: [Bool], expected: Size?, answer: Answer) -> Disagreement {
  claim result.expected == expected
  claim match result.mistake {
    :no_grant => answer == :granted(none)
    :out_of_turn(grantee) => answer == :granted(grantee) and requests.get(grantee) == true
    :not_requested(grantee) => answer == :granted(grantee) and requests.get(grantee) == false
    :returned(value) => answer is :faulted(:returned(given)) and given == value
    :raised(exception) => answer is :faulted(:raised(given, _)) and given == exception
  }

  mistake: Mistake = match answer {
    :granted(none) => :no_grant
    :granted(some(grantee)) if requests[grantee] => :out_of_turn(grantee)
    :granted(some(grantee)) => :not_requested(grantee)
    :faulted(:returned(value)) => :returned(value)
    :faulted(:raised(exception, _)) => :raised(exception)
  }

  Disagreement { expected, mistake }
}

// One cycle of a model's, in which the rule's answer to `requests` was due, and was `expected`.
pub data Trial { requests: List<Bool>, expected: Size?, answer: Answer }
  where if answer is :granted(some(grantee)) { grantee < requests.size } else { true }

// Says what "the same disagreement" means without naming a Mistake, so that merging two of those,
// or dropping what one holds, can't let the shrinker slip from one fault to another.
pub proof fn what_counts_as_the_same(a: Trial, b: Trial) {
  claim {
    is_same_mistake = match a.answer {
      :granted(none) | :faulted(:returned(_)) => b.answer == a.answer
      :granted(some(grantee)) =>
        b.answer == a.answer and b.requests.get(grantee) == a.requests.get(grantee)
      :faulted(:raised(exception, _)) =>
        b.answer is :faulted(:raised(other, _)) and other == exception
    }

    (Disagreement(b.requests, b.expected, b.answer)
        == Disagreement(a.requests, a.expected, a.answer))
      == (b.expected == a.expected and is_same_mistake)
  }
}

// A history on which a fresh model agreed with the rule until the last cycle, where it gave
// `answer`. Only `run` makes one.
pub type Finding {
  pub readonly bus: Bus,
  pub readonly history: History,
  pub readonly answer: Answer,
  pub readonly disagreement: Disagreement,
}
  claim @history.size >= 1
  claim every requests in @history { requests.size == @bus.requesters }
  claim @disagreement.expected == grant_in(@history.size - 1, @history, @bus)

pub type Outcome = agreed(Reference) | disagreed(Finding)

// Whether Python was sent this many of the history's cycles, in order, and then told to stop.
pub spec fn were_sent(history: [List<Bool>], cycles: Int) -> Bool {
  Simulator.run_next.calls.size == cycles + 1 and every cycle, call in Simulator.run_next.calls {
    call.args.answer == (if cycle < cycles { history.get(cycle) } else { none })
  }
}

// The requests that a cycle's grant answers. Nobody asserts before reset.
spec fn requests_behind(cycle: Int, history: [List<Bool>], bus: Bus) -> List<Bool> {
  history.get(cycle - bus.latency) else no_requests(bus)
}

spec fn no_requests(bus: Bus) -> List<Bool> { range_list(0, bus.requesters).map(_ => false) }

// Whether a fresh model has been given all of these cycles and then as many idle ones as the
// latency, and agreed throughout with the rule for this bus.
pub spec fn was_passed(cycles: [List<Bool>], bus: Bus) -> Bool {
  any run(model, tried) returned :agreed(_) {
    model.bus == bus and tried == with_idle_end(cycles, bus)
  }
}

pub spec fn with_idle_end(cycles: [List<Bool>], bus: Bus) -> List<List<Bool>> {
  cycles + range_list(0, bus.latency).map(_ => no_requests(bus))
}

// Stops at the first disagreement, since the model's pointer and the rule's may differ from then
// on.
pub fn run(model: Model, history: [List<Bool>]) -> Outcome {
  require every requests in history { requests.size == model.bus.requesters }

  // It starts one fresh model, and gives it the history's cycles in order.
  claim before Design.arbiter(_, requesters) { requesters == model.bus.requesters }
  claim if succeeds {
    Design.arbiter.calls.size == 1
      and receive.calls.size <= history.size
      and were_sent(history, receive.calls.size)
  }

  // The answers that the claims below speak of are the model's own.
  claim before receive(answer, _) { is_latest_reply(answer) }

  // A model only passes if it gave the rule's grant in every cycle.
  claim if succeeds and result is :agreed(_) {
    receive.calls.size == history.size and every cycle, call in receive.calls {
      call.result == :granted(grant_in(cycle, history, model.bus))
    }
  }

  // The records that it then returns are those of the decisions that fell due, for each requester.
  claim if succeeds and result is :agreed(reference) {
    decided = max(history.size - model.bus.latency, 0)
    reference.records.size == model.bus.requesters
      and every requester, record in reference.records {
        record.grants == grants_to(requester, decided, history, model.bus)
          and record.longest_wait == longest_wait(requester, decided, history, model.bus)
      }
  }

  // A finding holds just the cycles that were run, and the first answer that wasn't the rule's.
  claim if succeeds and result is :disagreed(finding) {
    finding.history == history[..receive.calls.size] and every cycle, call in receive.calls {
      expected = grant_in(cycle, history, model.bus)
      if cycle < finding.history.size - 1 {
        call.result == :granted(expected)
      } else {
        asked = requests_behind(cycle, history, model.bus)
        call.result == finding.answer
          and finding.answer != :granted(expected)
          and finding.disagreement == Disagreement(asked, expected, finding.answer)
      }
    }
  }

  claim if succeeds and result is :disagreed(finding) { finding.bus == model.bus }

  (due, reference) = follow_rule(model.bus, history)
  score = model.step_through(history, due)
  answer = score.wrong else return :agreed(reference)
  cycle = score.right
  asked = history.get(cycle - model.bus.latency) else idle_cycle(model.bus.requesters)
  disagreement = Disagreement(asked, due[cycle], answer)

  // The prover can find this by itself, but it's why the shortened history has the same grant due.
  proof later_cycles_are_ignored(cycle + 1 - model.bus.latency, cycle + 1, history, model.bus)
  :disagreed(Finding { bus: model.bus, history: history[..cycle + 1], answer, disagreement })
}
