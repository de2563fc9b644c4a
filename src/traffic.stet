// Makes up random request histories.
import random
import ./bus { BurstCycles, Bus, idle_cycle }
import ./replay { History }
import ./rule { Turn }

// Each run has a character of its own, since some faults need a busy bus and others a quiet one.
// The fields are a requester's chances in each cycle.
data Habits {
  raise: F64,     // of asserting, if it wasn't
  hold: F64,      // of holding a request that wasn't granted
  reassert: F64,  // of asking again straight after its grant
  stir: F64,      // that anything changes at all, in the middle of a burst
}

fn Habits.draw(edit rng: random.Rng, bus: Bus) -> Habits {
  share = 1.0 / F64(bus.requesters)
  burst = bus.burst.nominal_cycles()
  Habits {
    raise: [share / 8.0, share / 2.0, share, 0.5, 0.9][rng.below(5)],
    hold: [1.0, 1.0, 0.9, 0.5][rng.below(4)],
    reassert: [0.0, 0.5, 0.9][rng.below(3)],

    // Without calm runs, everybody would be asserting by the end of every long burst.
    stir: if burst > 1 and rng.below(2) == 0 { 1.0 / F64(burst) } else { 1.0 },
  }
}

// For how many cycles a new grantee is sure to go on asserting. A chance in each cycle would hardly
// ever let a long burst run out, or end just before it does.
fn draw_length(edit rng: random.Rng, burst: BurstCycles) -> Int {
  if burst == 1 { return 1 }
  [burst, burst, burst - 1, 1, 1, 1 + rng.below(burst)][rng.below(6)]
}

// The same seed and run always give the same history. Requesters react to the rule's decisions at
// once, so that the latency changes nothing.
pub fn generate(bus: Bus, cycles: Size, seed: Int, run: Int) -> History {
  claim result.size == cycles and every requests in result { requests.size == bus.requesters }

  var rng = random.stream(seed, run), history: History = []
  habits = Habits.draw(edit rng, bus)

  var requests = idle_cycle(bus.requesters), turn = Turn.at_reset(bus), length = 0
  for _ in 0..cycles {
    turn = turn.next(bus.burst, requests)
    grant = turn.grantee()
    if turn.is_new_grant() { length = draw_length(edit rng, bus.burst.nominal_cycles()) }
    is_mid_burst = grant is not none and turn.beats < length
    if is_mid_burst and rng.float() >= habits.stir {
      history.push(requests)
      continue
    }

    for requester, edit is_asserted in requests {
      chance = if grant == requester {
        if is_mid_burst { 1.0 } else { habits.reassert }
      } else if is_asserted {
        habits.hold
      } else {
        habits.raise
      }

      is_asserted = rng.float() < chance
    }

    history.push(requests)
  }

  history
}
