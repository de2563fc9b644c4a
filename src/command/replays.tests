// A saved report is a script, which shows its disagreement again.
import server/scenarios { CommandResult, run_command, write_file }
import ../bus { Burst, Bus, Latency }
import ../main { failure, refusal, with_tool }
import ../samples { source_for }

test "the report of each kind of mistake replays as a script" with scenarios {
  (flaw, mistake) = each(
    ("grant = None", "grants no one"),
    ("grant = 0", "grants 0, whose request isn't asserted"),
    ("grant = 4", "returns 4, which isn't a requester or None"),
    (`raise OSError("a\n3")`, "raises OSError at line 9.\n# The exception says: a\u{fffd}3"),
  )

  with_tool(() => {
    write_file("bad.py", source_for(Bus(4), flaw))
    write_file("a", "2\n")
    first = run_command("bad.py --script a")
    expect first.exit_code == 1
    expect first.stdout.starts_with("# FAIL: the rule grants 2, but the model {mistake}")

    write_file("a", first.stdout)
    expect run_command("bad.py --script a") == first
  })
}

// It wraps its pointer with a bit mask, so it's only right if N is a power of two.
const masks_its_pointer: Str = """
  class Arbiter:
      def __init__(self, n):
          self.n, self.p = n, 0

      def step(self, q):
          for k in range(self.n):
              r = (self.p + k) & (self.n - 1)
              if q[r]:
                  self.p = (r + 1) % self.n
                  return r
  """

test "a report that was found with -n still fails when it's replayed without" with scenarios {
  with_tool(() => {
    write_file("mask.py", masks_its_pointer)
    found = run_command("mask.py -n 3")
    write_file("found.txt", found.stdout)
    replayed = run_command("mask.py --script found.txt")
    expect replayed == failure("""
      # FAIL: the rule grants 1, but the model grants 0 out of turn.
      # Found in cycle 2 of the script found.txt.
      # Shrunk to 2 cycles, and confirmed on a fresh model.
      # No shorter history shows it.
      requesters 3
      0    # cycle 1: both grant 0
      0 1  # cycle 2: the rule grants 1, but the model grants 0 out of turn

      """)

    expect found
      == failure(replayed.stdout.replace("the script found.txt", `the built-in script "all hold"`))

    expect run_command("mask.py -n 3 --script found.txt") == replayed
    expect run_command("mask.py -n 4 --script found.txt")
      == refusal("found.txt gives a width of 3, but -n gives 4")
  })
}

type Width1To12 = Int where 1 <= it <= 12

test "a fault that only shows at one width is shown again by its report alone" (
  width: Width1To12,
  victim: u8,
) with scenarios {
  with_tool(() => {
    flaw = "if len(requests) == {width} and grant == {Int(victim) % width}: grant = None"
    write_file("bad.py", source_for(Bus(width), flaw))
    found = run_command("bad.py -n {width}")
    write_file("found", found.stdout)
    replayed = run_command("bad.py --script found")
    expect found.exit_code == 1 and replayed.exit_code == 1
    expect replayed.stdout.lines()[0] == found.stdout.lines()[0]
    expect replayed.stdout.lines()[1] == "# Found in cycle 1 of the script found."
  })
}

test "a report carries its timing, and is refused under another" with scenarios {
  with_tool(() => {
    write_file("long.py", source_for(Bus { requesters: 2, latency: 1, burst: :at_most(3) }))
    found = run_command("long.py -n 2 --latency 1 --burst 2")
    expect found == failure("""
      # FAIL: the rule grants 1, but the model grants 0 out of turn.
      # Found in cycle 4 of the built-in script "all hold".
      # Shrunk to 4 cycles, and confirmed on a fresh model.
      # No shorter history shows it.
      requesters 2
      latency 1
      burst 2
      first 0
      0    # cycle 1: both grant no one
      0    # cycle 2: both grant 0
      0 1  # cycle 3: both grant 0
      -    # cycle 4: the rule grants 1, but the model grants 0 out of turn

      """)

    write_file("found.txt", found.stdout)
    expect run_command("long.py --script found.txt")
      == failure(found.stdout.replace(`the built-in script "all hold"`, "the script found.txt"))

    expect run_command("long.py --burst 1 --script found.txt")
      == refusal("found.txt gives a burst of 2, but --burst gives 1")
  })
}

test "a fault that only shows under one timing is shown again by its report alone" (
  latency: Latency,
  burst: Burst,
  first: u8,
) with scenarios {
  with_tool(() => {
    bus = Bus { requesters: 3, latency, burst, first: Int(first) % 3 }
    write_file("bad.py", source_for(bus, "grant = None if grant == 1 else grant"))
    found = run_command(
      "bad.py -n 3 --latency {latency} --burst {burst} --first {bus.first} --effort 2000"
    )
    write_file("found", found.stdout)
    replayed = run_command("bad.py --script found --effort 0")
    expect found.exit_code == 1 and replayed.exit_code == 1
    expect found.stdout.starts_with("# FAIL: the rule grants 1, but the model grants no one.")
    expect replayed.stdout.lines().filter(line => not line.starts_with("#"))
      == found.stdout.lines().filter(line => not line.starts_with("#"))
  })
}

test "a long burst takes one line of a report, which replays" with scenarios {
  with_tool(() => {
    write_file("short.py", source_for(Bus { requesters: 2, burst: :at_most(255) }))
    write_file("full.txt", "0 x255\n0 1 x1000000\n")
    found = run_command("short.py -n 2 --burst 256 --effort 0 --script full.txt")
    expect found == CommandResult {
      exit_code: 1,
      stdout: """
        # FAIL: the rule grants 0, but the model grants 1 out of turn.
        # Found in cycle 256 of the script full.txt.
        # Shrunk to 256 cycles, and confirmed on a fresh model.
        # A shorter history may exist, since trying them all would take more than --effort allows.
        requesters 2
        latency 0
        burst 256
        first 0
        0 x255  # cycles 1 to 255: both grant 0
        0 1     # cycle 256: the rule grants 0, but the model grants 1 out of turn

        """,
    }

    write_file("full.txt", found.stdout)
    expect run_command("short.py --effort 0 --script full.txt") == found
  })
}
