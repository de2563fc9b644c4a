// Tries a model on each pattern in turn, until one shows a disagreement.
import ./model { Hung, Model, receive }
import ./patterns { Pattern }
import ./reference { Record }
import ./replay { Finding, Outcome }

// How one requester fared, over all of the patterns.
pub data Service { grants: Size = 0, longest_wait: Size = 0 }

pub data Summary { patterns: Size, cycles: Size, services: List<Service> }

pub type Verdict = passed(Summary) | failed(pattern: Text, Finding)

pub data HungIn { pattern: Text, hung: Hung }

// What a replay recorded of one requester.
spec fn record_in(outcome: Outcome?, requester: Int) -> Record {
  if outcome is :agreed(reference) {
    reference.records.get(requester) else Record {}
  } else {
    Record {}
  }
}

// Whether this adds up a requester's grants in all of the replays so far, and has its longest wait
// in any of them.
spec fn is_total(service: Service, requester: Int) -> Bool {
  replays = replay.run.calls
  service.grants == replays.sum(call => record_in(call.result, requester).grants)
    and (every call in replays {
      record_in(call.result, requester).longest_wait <= service.longest_wait
    })
    and (service.longest_wait == 0 or any call in replays {
      record_in(call.result, requester).longest_wait == service.longest_wait
    })
}

pub fn run(model: Model, patterns: [Pattern]) -> Verdict {
  // A model only passes if it agreed with the rule on every pattern.
  claim if succeeds and result is :passed(_) {
    replay.run.calls.size == patterns.size
      and every call in replay.run.calls { call.result is :agreed(_) }
  }

  claim if succeeds and result is :passed(_) {
    every pattern in patterns { replay.was_passed(pattern.own_cycles(model.bus), model.bus) }
  }

  // A model only fails on what a replay found.
  claim if succeeds and result is :failed(_, finding) {
    finding.bus == model.bus
      and any replay.run(_, _) returned :disagreed(found) { found == finding }
  }

  // Each replay is of the next pattern's whole history.
  claim before replay.run(_, history) {
    done = replay.run.calls.size
    done < patterns.size and history == patterns[done].history(model.bus)
  }

  // The summary counts what was run, and no wait in it is longer than N-1 grants.
  claim if succeeds and result is :passed(summary) {
    summary.patterns == replay.run.calls.size
      and summary.cycles == receive.calls.size
      and summary.services.size == model.bus.requesters
      and every requester, service in summary.services {
        is_total(service, requester) and service.longest_wait <= model.bus.requesters - 1
      }
  }

  var services = List.filled(model.bus.requesters, Service {}), cycles = 0
  for index, pattern in patterns {
    invariant every earlier in patterns[..index] {
      replay.was_passed(earlier.own_cycles(model.bus), model.bus)
    }

    invariant services.size == model.bus.requesters and cycles == receive.calls.size

    // The prover can find this by itself, but it's why the summary is right.
    invariant every requester, service in services {
      is_total(service, requester) and service.longest_wait <= model.bus.requesters - 1
    }

    history = pattern.history(model.bus)
    outcome = replay.run(model, history) catch Hung(hung) {
      fail HungIn { pattern: pattern.title(), hung }
    }

    match take outcome {
      :disagreed(finding) => return :failed(pattern.title(), finding)
      :agreed(reference) => for requester, record in reference.records {
        edit service = services[requester]
        service.grants += record.grants
        service.longest_wait = max(service.longest_wait, record.longest_wait)
      }
    }

    cycles += history.size
  }

  :passed(Summary { patterns: patterns.size, cycles, services })
}
