// Makes up random request histories.
import random
import ./bus { Bus, Requesters }
import ./replay { History }
import ./rule { Turn }

// Each run has a character of its own, since some faults need a busy bus and others a quiet one.
// The fields are a requester's chances in each cycle.
data Habits {
  raise: F64,     // of asserting, if it wasn't
  hold: F64,      // of holding a request that wasn't granted
  reassert: F64,  // of asking again straight after its grant
}

fn Habits.draw(edit rng: random.Rng, requesters: Requesters) -> Habits {
  share = 1.0 / F64(requesters)
  Habits {
    raise: [share / 8.0, share / 2.0, share, 0.5, 0.9][rng.below(5)],
    hold: [1.0, 1.0, 0.9, 0.5][rng.below(4)],
    reassert: [0.0, 0.5, 0.9][rng.below(3)],
  }
}

// The same seed and run always give the same history. Requesters react to the rule's grants, which
// are also the model's for as long as a replay goes on.
pub fn generate(bus: Bus, cycles: Size, seed: Int, run: Int) -> History {
  claim result.size == cycles and every requests in result { requests.size == bus.requesters }

  var rng = random.stream(seed, run), history: History = []
  habits = Habits.draw(edit rng, bus.requesters)

  var requests = List.filled(bus.requesters, false), turn = Turn.at_reset(bus)
  for _ in 0..cycles {
    turn = turn.next(bus.burst, requests)
    grant = turn.grantee()
    for requester, edit is_asserted in requests {
      chance = if grant == requester {
        habits.reassert
      } else if is_asserted {
        habits.hold
      } else {
        habits.raise
      }

      is_asserted = rng.float() < chance
    }

    history.push(requests)
  }

  history
}
