import sim

type Tenths = Int where 0 <= it <= 3000

// One cycle of a model's, which needs the program to run for `tenths` of a second. It's stopped for
// each of the pauses, at even intervals. Returns whether it was allowed to finish.
fn finishes(tenths: Int, pauses: [Tenths]) -> Bool {
  for tenth in 0..tenths {
    for index, pause in pauses {
      if tenth == index * tenths / pauses.size { sim.block_core(100ms * pause) }
    }

    if tasks.sleep(100ms) is not :woke { return false }
  }

  true
}

type InTime = Int where 0 <= it <= 90

test "cycles that take under 10 seconds each are never given up on, however they're paused" (
  cycles: [(InTime, [Tenths; 4]); 3],
) {
  watch(
    progress => for (tenths, pauses) in cycles {
      expect finishes(tenths, pauses)
      progress.wake_all()
    }
  )
}

test "a cycle that takes 11 seconds is given up on, however it's paused" (pauses: [Tenths; 4]) {
  expect not watch(_ => finishes(110, pauses))
}

test "a cycle that ends just as a tick does isn't added to the next" {
  watch(
    progress => for tenths in [14, 87] {
      expect finishes(tenths, [])
      progress.wake_all()
    }
  )
}
