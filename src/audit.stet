// Tries a model on each pattern in turn, until one shows a disagreement.
import ./model { Model }
import ./patterns { Pattern }
import ./replay { Finding, Hung }

// How one requester fared, over all of the patterns.
pub data Service { grants: Size = 0, longest_wait: Size = 0 }

pub data Summary { patterns: Size, cycles: Size, services: List<Service> }

pub type Verdict = passed(Summary) | failed(pattern: Text, Finding)

pub data HungIn { pattern: Text, hung: Hung }

pub fn run(model: Model, patterns: [Pattern]) -> Verdict {
  // A model only passes if it agreed with the rule on every pattern.
  claim if succeeds and result is :passed(_) {
    replay.run.calls.size == patterns.size
      and every call in replay.run.calls { call.result is :agreed(_) }
  }

  // Each replay is of the next pattern's whole history.
  claim before replay.run(_, history) {
    done = replay.run.calls.size
    done < patterns.size and history == patterns[done].history(model.requesters)
  }

  var services = List.filled(model.requesters, Service {}), cycles = 0
  for pattern in patterns {
    history = pattern.history(model.requesters)
    outcome = replay.run(model, history) catch Hung(hung) {
      fail HungIn { pattern: pattern.title(), hung }
    }

    match take outcome {
      :disagreed(finding) => return :failed(pattern.title(), finding)
      :agreed(reference) => for requester, record in reference.records {
        edit service = services[requester]
        service.grants += record.grants
        service.longest_wait = max(service.longest_wait, record.longest_wait)
      }
    }

    cycles += history.size
  }

  :passed(Summary { patterns: patterns.size, cycles, services })
}
