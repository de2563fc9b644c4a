import ./bus { Burst, BurstCycles, Bus, Latency }
import ./samples {
  fake_next_replay, history_of, model_for, parks_after, round_robin, second_burst_is_off_by,
  source_for,
}

test "grants add up over the patterns, and the longest wait in any of them is kept" {
  busy = Pattern.script("busy", history_of(3, [[0, 1, 2], [1, 2], [2]]))
  quiet = Pattern.script("quiet", history_of(3, [[], [1]]))
  :passed(summary) = run(Model.load(round_robin, Bus(3)), [busy, quiet]) else panic("it failed")
  expect summary.patterns == 2 and summary.cycles == 5
  expect summary.services.map(service => service.grants) == [1, 2, 1]
  expect summary.services.map(service => service.longest_wait) == [0, 1, 2]
}

// Works out each requester's numbers with a queue, in which a grantee goes to the back along with
// all who were ahead of it.
fn services_by_queue(histories: List<List<[Bool; 3]>>) -> List<Service> {
  var services = List.filled(3, Service {})
  for history in histories {
    var queue: List<Int> = [0, 1, 2], waits = [0; 3]
    for requests in history {
      place = queue.find_where(requester => requests[requester])
      for position, requester in queue {
        waits[requester] = if requests[requester] and place != position {
          waits[requester] + 1
        } else {
          0
        }

        services[requester].longest_wait = max(services[requester].longest_wait, waits[requester])
      }

      if place is some(position) {
        services[queue[position]].grants += 1
        queue = queue[position + 1..] + queue[..position + 1]
      }
    }
  }

  services
}

test "the summary matches a plain count" (histories: List<List<[Bool; 3]>>) {
  scripts = histories.map(cycles => Pattern.script("s", cycles.map(requests => copy requests[..])))
  expect run(Model.load(round_robin, Bus(3)), scripts) == :passed(Summary {
    patterns: histories.size,
    cycles: histories.sum(history => history.size),
    services: services_by_queue(histories),
  })
}

test "a hang names its pattern and cycle" {
  scripts = [
    Pattern.script("a", history_of(2, [[0]])),
    Pattern.script("b", history_of(2, [[], [1]])),
  ]
  fake_next_replay([0])
  fake_next_replay([none])
  expect run(Model.load(round_robin, Bus(2)), scripts) fails HungIn {
    pattern: "the script b",
    hung: Hung { cycle: 2, requests: [false, true] },
  }
}

type Requester = Int where 0 <= it < 3
type Burst1To3 = Int where 1 <= it <= 3

// Lists the grants of a history, each as its requester and the cycles that it lasts for.
fn bursts_in(history: List<[Bool; 3]>, limit: Int?, first: Int) -> List<(Int, Int, Int)> {
  var grants = List<(Int, Int, Int)>(), next = first, from = 0
  while from < history.size {
    ring = [next, (next + 1) % 3, (next + 2) % 3]
    var to = from + 1
    if ring.first_where(requester => history[from][requester]) is some(grantee) {
      while to < history.size and history[to][grantee] and to - from != limit { to += 1 }
      grants.push((grantee, from, to))
      next = (grantee + 1) % 3
    }

    from = to
  }

  grants
}

// A wait is a stretch of cycles of asking in vain, and counts each grant that overlaps it.
fn service_by_bursts(requester: Int, history: List<[Bool; 3]>, limit: Int?, first: Int) -> Service {
  grants = bursts_in(history, limit, first)
  own = grants.filter(((grantee, _, _)) => grantee == requester)
  var longest_wait = 0, start = 0
  for cycle, requests in history {
    if not requests[requester] or own.any(((_, from, to)) => from <= cycle < to) {
      start = cycle + 1
    } else {
      longest_wait =
        max(longest_wait, grants.count(((_, from, to)) => from <= cycle and start < to))
    }
  }

  Service { grants: own.size, longest_wait }
}

test "under any timing, the summary matches a count of whole bursts that ignores the latency" (
  history: List<[Bool; 3]>,
  latency: Latency,
  limit: Burst1To3?,
  first: Requester,
) {
  burst: Burst = if limit is some(cycles) { :at_most(cycles) } else { :unlimited }
  script = Pattern.script("s", history.map(requests => copy requests[..]))
  expect run(model_for(Bus { requesters: 3, latency, burst, first }), [script]) == :passed(Summary {
    patterns: 1,
    cycles: history.size + latency,
    services: List.filled_by(3, requester => service_by_bursts(requester, history, limit, first)),
  })
}

test "an arbiter passes the built-in scripts under its own timing, and under no other" {
  var buses = List<Bus>()
  for latency in [0, 1, 16] {
    for burst in [Burst.at_most(1), :at_most(2), :at_most(255), :at_most(256), :unlimited] {
      for first in 0..2 { buses.push(Bus { requesters: 2, latency, burst, first }) }
    }
  }

  for own in buses {
    for audited in buses {
      verdict = run(Model.load(source_for(own), audited), patterns.built_ins(2))
      expect (verdict is :passed(_)) == (own == audited)
    }
  }
}

test "random runs find faults in long bursts that the built-in scripts miss" {
  flaw = each(
    // The pointer skips a requester after a burst that's given up one cycle short.
    "self.pointer += vars(self).get('had') == 255 and self.beats == 1; self.had = self.beats",
    // A burst that follows the grantee's own is cut short, once somebody else asks. That's only for
    // requesters other than 0, which "back to back" tries.
    "self.run = self.run + 1 if vars(self).get('last', -1) == self.owner else 1; "
      + "self.last = self.owner; self.beats += 256 * (self.run > 257 and sum(requests) > 1 and self.owner > 0)",
  )

  model = model_for(Bus { requesters: 4, burst: :at_most(256) }, flaw)
  expect run(model, patterns.built_ins(4)) is :passed(_)
  expect run(model, patterns.random_runs(100, 1, 1000)) is :failed(_, _)
}

type Width2To12 = Int where 2 <= it <= 12
type IdleCycles = Int where 1 <= it <= 1024

// The built-in scripts have to find these faults by themselves, so that the seed doesn't matter.
test "an arbiter that parks on any requester, after up to 1,024 idle cycles, never passes" (
  requesters: Width2To12,
  latency: Latency,
  burst: Burst,
  first: u8,
  parked_on: u8,
  idle: IdleCycles,
) {
  set_time_limit(120s)
  bus = Bus { requesters, latency, burst, first: Int(first) % requesters }
  model = model_for(bus, parks_after(idle, on: Int(parked_on) % requesters))
  expect run(model, patterns.built_ins(requesters)) is :failed(_, _)
}

test "an arbiter whose second burst in a row is too short never passes" (
  requesters: Width2To12,
  latency: Latency,
  cycles: BurstCycles,
  first: u8,
  missing: u8,
) {
  set_time_limit(120s)
  if cycles == 1 { return }  // No burst is shorter than that.
  bus = Bus { requesters, latency, burst: :at_most(cycles), first: Int(first) % requesters }
  model = model_for(bus, second_burst_is_off_by(-1 - Int(missing) % (cycles - 1)))
  expect run(model, patterns.built_ins(requesters)) is :failed(_, _)
}
