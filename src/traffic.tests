import ./bus { Burst, Latency }
import ./reference { Reference }

test "a history has the size that was asked for, and its seed repeats it" (seed: Int, cycles: u8) {
  history = generate(Bus(3), cycles, seed, 1)
  expect history.size == cycles and history.all(requests => requests.size == 3)
  expect generate(Bus(3), cycles, seed, 1) == history
}

expect generate(Bus(4), 100, 1, 1) != generate(Bus(4), 100, 2, 1)
expect generate(Bus(4), 100, 1, 1) != generate(Bus(4), 100, 1, 2)

test "even on a wide bus, there are idle runs, and runs with the longest wait" {
  histories = List.filled_by(50, run => generate(Bus(32), 200, 1, run))
  expect histories.any(history => history.count(requests => not requests.has(true)) > 100)
  expect histories.any(history => {
    var reference = Reference.new(Bus(32))
    for requests in history { _ = reference.step(requests) }
    reference.records.any(record => record.longest_wait == 31)
  })
}

test "the latency doesn't change a run" (latency: Latency, burst: Burst, seed: Int) {
  bus = Bus { requesters: 3, burst, first: 2 }
  expect generate(Bus { ..bus, latency }, 300, seed, 1) == generate(bus, 300, seed, 1)
}

// How a burst reached its end, or the 257th cycle of an unlimited one.
type BurstEnding = given_up_early | ran_out_alone | ran_out_against_others

fn endings(bus: Bus, history: History) -> Set<BurstEnding> {
  var seen = Set<BurstEnding>(), owner: Size? = none, beats = 0, reference = Reference.new(bus)
  for requests in history {
    if owner is some(grantee) {
      if beats < bus.burst.nominal_cycles() and not requests[grantee] { seen.add(:given_up_early) }
      if beats == bus.burst.nominal_cycles() and requests[grantee] {
        is_alone = requests.count(is_asserted => is_asserted) == 1
        seen.add(if is_alone { :ran_out_alone } else { :ran_out_against_others })
      }
    }

    owner = reference.step(requests)
    beats = if reference.turn.is_new_grant() { 1 } else { beats + 1 }
  }

  seen
}

test "bursts often run out, both alone and against others, and often end early" {
  burst = each(Burst.at_most(2), Burst.at_most(16), Burst.at_most(256), Burst.unlimited)
  bus = Bus { requesters: each(2, 4, 32), burst }
  runs = List.filled_by(100, run => endings(bus, generate(bus, 1000, 1, run + 1)))
  expect runs.count(seen => seen.has(:given_up_early)) >= 50
  expect runs.count(seen => seen.has(:ran_out_against_others)) >= 30
  expect runs.count(seen => seen.has(:ran_out_alone)) >= 5
}
