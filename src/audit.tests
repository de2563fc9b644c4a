import ./bus { Bus }
import ./model { Simulator }
import ./samples { history_of, round_robin }

test "grants add up over the patterns, and the longest wait in any of them is kept" {
  busy = Pattern.script("busy", history_of(3, [[0, 1, 2], [1, 2], [2]]))
  quiet = Pattern.script("quiet", history_of(3, [[], [1]]))
  :passed(summary) = run(Model.load(round_robin, Bus(3)), [busy, quiet]) else panic("it failed")
  expect summary.patterns == 2 and summary.cycles == 5
  expect summary.services.map(service => service.grants) == [1, 2, 1]
  expect summary.services.map(service => service.longest_wait) == [0, 1, 2]
}

// Works out each requester's numbers with a queue, in which a grantee goes to the back along with
// all who were ahead of it.
fn plain_services(histories: List<List<[Bool; 3]>>) -> List<Service> {
  var services = List.filled(3, Service {})
  for history in histories {
    var queue: List<Int> = [0, 1, 2], waits = [0; 3]
    for requests in history {
      place = queue.find_where(requester => requests[requester])
      for position, requester in queue {
        waits[requester] = if requests[requester] and place != position {
          waits[requester] + 1
        } else {
          0
        }

        services[requester].longest_wait = max(services[requester].longest_wait, waits[requester])
      }

      if place is some(position) {
        services[queue[position]].grants += 1
        queue = queue[position + 1..] + queue[..position + 1]
      }
    }
  }

  services
}

test "the summary matches a plain count" (histories: List<List<[Bool; 3]>>) {
  scripts = histories.map(cycles => Pattern.script("s", cycles.map(requests => copy requests[..])))
  expect run(Model.load(round_robin, Bus(3)), scripts) == :passed(Summary {
    patterns: histories.size,
    cycles: histories.sum(history => history.size),
    services: plain_services(histories),
  })
}

test "a hang names its pattern and cycle" {
  scripts = [
    Pattern.script("a", history_of(2, [[0]])),
    Pattern.script("b", history_of(2, [[], [1]])),
  ]
  for reply in [Simulator.step.ok(0), :ok(none), :timed_out] { Simulator.step.answer_next(reply) }
  expect run(Model.load(round_robin, Bus(2)), scripts) fails HungIn {
    pattern: "the script b",
    hung: Hung { cycle: 2, requests: [false, true] },
  }
}
