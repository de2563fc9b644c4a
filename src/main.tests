// These tests run the real main on a simulated machine, with the real Python.
import server/scenarios { CommandResult, run_command, write_file }
import ./model { Simulator }
import ./samples {
  counter_overflow, fake_next_replay, fixed_priority, parks_after, parks_when_idle, round_robin,
  second_burst_is_off_by, source_with, timed_source,
}

fn with_tool(scene: fn()) {
  scenarios.run(main, autostart: false, () => {
    write_file("good.py", round_robin)
    write_file("unfair.py", fixed_priority)
    scene()
  })
}

fn refusal(message: Str) -> CommandResult {
  CommandResult { exit_code: 2, stderr: "bus-audit: {message}\n" }
}

// What an audit that shrinks gives, if this is its report.
fn failure(stdout: Str) -> CommandResult {
  [place] = stdout.lines().filter_map(line => line.strip_prefix("# Found in ")) else panic("where?")
  stderr = "# The model disagrees in {place} Shrinking now; --effort 0 skips that.\n"
  CommandResult { exit_code: 1, stdout, stderr }
}

test "a model that passes gets each requester's grants and longest wait" with scenarios {
  with_tool(() => {
    write_file("a", "0 1 2\n1 2\n2\n")
    write_file("b", "-\n1\n")
    expect run_command("good.py -n 3 --runs 0 --script a --script b") == CommandResult {
      stdout: """
        PASS: the model gave the rule's grant in 2,129 cycles of 8 patterns.
        A requester may wait for at most 2 other grants.

        requester  grants  longest wait
                0      26             2
                1      25             2
                2      23             2

        """,
    }
  })
}

test "a model that fails gets the shrunk history that shows it" with scenarios {
  with_tool(() => {
    write_file("a", "-\n0 1 3\n0 1 3\n2\n")
    expect run_command("unfair.py --script a") == failure("""
      # FAIL: the rule grants 1, but the model grants 0 out of turn.
      # Found in cycle 3 of the script a.
      # Shrunk to 2 cycles, and confirmed on a fresh model.
      # No shorter history shows it.
      requesters 4
      0    # cycle 1: both grant 0
      0 1  # cycle 2: the rule grants 1, but the model grants 0 out of turn

      """)
  })
}

test "the built-in scripts find a pointer that moves on an idle bus" with scenarios {
  with_tool(() => {
    write_file("parks.py", parks_when_idle)
    found = run_command("parks.py -n {each(2, 4, 64)}")
    expect found.exit_code == 1
    expect found.stdout.contains(`# Found in cycle 3 of the built-in script "idle gaps".`)
  })
}

test "random runs find a fault that the built-in scripts are too short for" with scenarios {
  with_tool(() => {
    write_file("counter.py", counter_overflow)
    expect run_command("counter.py -n 3 --runs 0").exit_code == 0

    found = run_command("counter.py -n 3 --seed 7 --effort 500")
    expect found.stdout.contains(
      "A shorter history may exist, since trying them all would take more"
    )
    expect found.exit_code == 1 and found.stdout.contains("of random run 1 with seed 7.")
    expect run_command("counter.py -n 3 --seed 7 --effort 500") == found
  })
}

test "a correct model passes on a bus of any width" with scenarios {
  requesters = each(1, 11, 70)
  with_tool(() => {
    passed = run_command("good.py -n {requesters} --runs 3 --cycles 50")
    (cycles, count) = if requesters == 1 { (2216, 9) } else { (2205 + 7 * requesters, 8) }
    expect passed.exit_code == 0
      and passed.stdout.contains("{cycles.with_commas()} cycles of {count} patterns")
  })
}

test "the report of each kind of mistake replays as a script" with scenarios {
  (flaw, mistake) = each(
    ("grant = None", "grants no one"),
    ("grant = 0", "grants 0, whose request isn't asserted"),
    ("grant = 4", "returns 4, which isn't a requester or None"),
    (`raise OSError("a\n3")`, "raises OSError at line 9.\n# The exception says: a\u{fffd}3"),
  )

  with_tool(() => {
    write_file("bad.py", source_with(flaw))
    write_file("a", "2\n")
    first = run_command("bad.py --script a")
    expect first.exit_code == 1
    expect first.stdout.starts_with("# FAIL: the rule grants 2, but the model {mistake}")

    write_file("a", first.stdout)
    expect run_command("bad.py --script a") == first
  })
}

// It wraps its pointer with a bit mask, so it's only right if N is a power of two.
const masks_its_pointer: Str = """
  class Arbiter:
      def __init__(self, n):
          self.n, self.p = n, 0

      def step(self, q):
          for k in range(self.n):
              r = (self.p + k) & (self.n - 1)
              if q[r]:
                  self.p = (r + 1) % self.n
                  return r
  """

test "a report that was found with -n still fails when it's replayed without" with scenarios {
  with_tool(() => {
    write_file("mask.py", masks_its_pointer)
    found = run_command("mask.py -n 3")
    write_file("found.txt", found.stdout)
    replayed = run_command("mask.py --script found.txt")
    expect replayed == failure("""
      # FAIL: the rule grants 1, but the model grants 0 out of turn.
      # Found in cycle 2 of the script found.txt.
      # Shrunk to 2 cycles, and confirmed on a fresh model.
      # No shorter history shows it.
      requesters 3
      0    # cycle 1: both grant 0
      0 1  # cycle 2: the rule grants 1, but the model grants 0 out of turn

      """)

    expect found
      == failure(replayed.stdout.replace("the script found.txt", `the built-in script "all hold"`))

    expect run_command("mask.py -n 3 --script found.txt") == replayed
    expect run_command("mask.py -n 4 --script found.txt")
      == refusal("found.txt gives a width of 3, but -n gives 4")
  })
}

type AnyWidth = Int where 1 <= it <= 12

test "a fault that only shows at one width is shown again by its report alone" (
  width: AnyWidth,
  victim: u8,
) with scenarios {
  with_tool(() => {
    flaw = "if len(requests) == {width} and grant == {Int(victim) % width}: grant = None"
    write_file("bad.py", source_with(flaw))
    found = run_command("bad.py -n {width}")
    write_file("found", found.stdout)
    replayed = run_command("bad.py --script found")
    expect found.exit_code == 1 and replayed.exit_code == 1
    expect replayed.stdout.lines()[0] == found.stdout.lines()[0]
    expect replayed.stdout.lines()[1] == "# Found in cycle 1 of the script found."
  })
}

test "a model that doesn't repeat itself still fails, and the report says so" with scenarios {
  with_tool(() => {
    write_file("a", "-\n1\n")
    fake_next_replay([none, none])
    expect run_command("good.py --script a") == failure("""
      # FAIL: the rule grants 1, but the model grants no one.
      # Found in cycle 2 of the script a.
      # The model didn't repeat itself on a replay, so this is the history as it was found.
      requesters 4
      -  # cycle 1: both grant no one
      1  # cycle 2: the rule grants 1, but the model grants no one

      """)
  })
}

test "bad input gets no verdict" with scenarios {
  with_tool(() => {
    write_file("wide", "0\n4\n")
    write_file("empty", "# nothing\n")
    write_file("broken.py", "class")
    expect run_command("x.py") == refusal("x.py: no such file or folder")
    expect run_command("good.py --script x") == refusal("x: no such file or folder")
    expect run_command("good.py --script empty") == refusal("empty has no cycles")
    expect run_command("good.py --script wide")
      == refusal(`wide, line 2: "4" isn't a requester from 0 to 3`)

    expect run_command("broken.py")
      == refusal("the model can't start: SyntaxError at line 1: invalid syntax")

    expect run_command("good.py -n 0").exit_code == 2
    expect run_command("good.py --cycles 0").exit_code == 2
    expect run_command("good.py --runs -1").exit_code == 2
  })
}

test "the whole audit runs at the width that any of its scripts gives" with scenarios {
  with_tool(() => {
    write_file("plain.txt", "0 5\n5\n")
    write_file(
      "six.txt",
      "# From the bench\r\n\r\n  requesters  6  # the main bus\r\n2 1\r\n-\r\n2 4\r\n",
    )
    expect run_command("good.py --runs 0 --script plain.txt --script six.txt") == CommandResult {
      stdout: """
        PASS: the model gave the rule's grant in 2,870 cycles of 8 patterns.
        A requester may wait for at most 5 other grants.

        requester  grants  longest wait
                0     138             5
                1     136             5
                2     134             5
                3     133             5
                4     133             5
                5     135             5

        """,
    }
  })
}

type Width = Int where 2 <= it <= 4

test "an audit has the one width that's given, or 4, and is refused if there are two" (
  option: Width?,
  widths: [Width?; 2],
) with scenarios {
  with_tool(() => {
    var command = "good.py --runs 0"
    if option is some(width) { command.add(" -n {width}") }
    for index, width in widths {
      script_text = if width is some(own) { "requesters {own}\n0 1\n" } else { "0 1\n" }
      write_file("s{index}", script_text)
      command.add(" --script s{index}")
    }

    given = Set.of([option, widths[0], widths[1]].filter_map(width => width)).keys()
    outcome = run_command(command)
    if given.size > 1 {
      expect outcome.exit_code == 2 and outcome.stdout == ""
    } else {
      expect outcome.exit_code == 0
      expect outcome.stdout.contains("at most {(given.first() else 4) - 1} other grant")
    }
  })
}

test "a width that's in conflict, or out of place, gets no verdict" with scenarios {
  with_tool(() => {
    write_file("three.txt", "requesters 3\n0 1\n")
    write_file("five.txt", "requesters 5\n0 1\n")
    write_file("plain.txt", "4\n")
    write_file("late.txt", "0 1\nrequesters 4\n2\n")
    write_file("again.txt", "requesters 3\nrequesters 3\n2\n")
    write_file("zero.txt", "requesters 03\n2\n")
    write_file("bare.txt", "requesters 3\n")
    expect run_command("good.py -n 4 --script three.txt")
      == refusal("three.txt gives a width of 3, but -n gives 4")

    expect run_command("good.py --script plain.txt --script three.txt --script five.txt")
      == refusal("five.txt gives a width of 5, but three.txt gives 3")

    expect run_command("good.py --script plain.txt --script three.txt")
      == refusal(`plain.txt, line 1: "4" isn't a requester from 0 to 2`)

    expect run_command("good.py --script late.txt")
      == refusal("late.txt, line 2: the width must come before the first cycle")

    expect run_command("good.py --script again.txt")
      == refusal("again.txt, line 2: the script has already given its width")

    expect run_command("good.py --script zero.txt")
      == refusal("zero.txt, line 1: the width must be one number from 1 up, without a leading zero")

    expect run_command("good.py --script bare.txt") == refusal("bare.txt has no cycles")
  })
}

test "a bit pattern isn't taken for a list of requesters" with scenarios {
  with_tool(() => {
    write_file("bits.txt", "0 1\n1 0 1 1\n")
    expect run_command("good.py --script bits.txt")
      == refusal("bits.txt, line 2: requester 1 is listed twice")
  })
}

test "lone carriage returns don't merge cycles" with scenarios {
  with_tool(() => {
    write_file("old.txt", each("0\r1\r2\r", "0 # first\r1\r2\r"))
    expect run_command("good.py --runs 0 --script old.txt")
      == refusal("old.txt, line 1: a carriage return has no line feed after it")
  })
}

test "a fault that only the last script shows, on a wider bus, isn't passed" with scenarios {
  with_tool(() => {
    write_file(
      "bad.py",
      source_with("grant = None if requests[10] and sum(requests) == 2 else grant"),
    )
    write_file("a", "0\n")
    write_file("b", "3 10\n")
    expect run_command("bad.py -n 11 --runs 0 --script a").exit_code == 0

    found = run_command("bad.py -n 11 --runs 0 --script a --script b")
    expect found.exit_code == 1 and found.stdout.contains("# Found in cycle 1 of the script b.")
  })
}

test "a model that swaps its step for a faulty one isn't passed" with scenarios {
  with_tool(() => {
    write_file("sleeps.py", source_with("if grant is None: self.step = lambda requests: None"))
    found = run_command("sleeps.py --runs 0")
    expect found.exit_code == 1
    expect found.stdout.starts_with("# FAIL: the rule grants 1, but the model grants no one.")
  })
}

test "a correct model that keeps count through its own log handler passes" with scenarios {
  monitor = """
    import logging
    class Monitor(logging.Handler):
        def emit(self, record): record.msg.past.append("logged")
    log = logging.getLogger("bus")
    log.addHandler(Monitor())

    """

  with_tool(() => {
    flaw = "log.error(self); assert self.past.count('logged') == self.cycle"
    write_file("logs.py", monitor + source_with(flaw))
    passed = run_command("logs.py --runs 0")
    expect passed.stdout.starts_with("PASS") and passed.exit_code == 0
  })
}

test "a model that hangs gets no verdict" with scenarios {
  with_tool(() => {
    Simulator.compile.answer_next(:canceled)
    expect run_command("good.py") == refusal("the model didn't start in time")

    fake_next_replay([0])
    place = `cycle 2 of the built-in script "all hold"`
    expect run_command("good.py -n 2")
      == refusal("the model didn't answer in time, in {place}, whose requests are: 0 1")
  })
}

test "a script's timing sets the whole audit, and any other is refused" with scenarios {
  with_tool(() => {
    write_file("slow.py", timed_source(Bus { requesters: 6, latency: 2, first: 5 }))
    write_file("a", "# The bench\nfirst 5\n0 5\n")
    write_file("b", "latency 2\nrequesters 6\nfirst 5\n1\n")
    write_file("c", "latency 0\n1\n")
    expect run_command("slow.py --runs 1 --script a --script b").exit_code == 0
    expect run_command("slow.py --script a --script b --script c")
      == refusal("c gives a latency of 0, but b gives 2")

    expect run_command("slow.py --script c --script a")
      == refusal(`a, line 2: "5" isn't a requester from 0 to 3`)
  })
}

test "a pass with latency counts the idle cycles, and gives the wait in cycles" with scenarios {
  with_tool(() => {
    write_file("registered.py", timed_source(Bus { requesters: 3, latency: 1 }))
    expect run_command("registered.py -n 3 --latency 1 --runs 0") == CommandResult {
      stdout: """
        PASS: the model gave the rule's grant in 2,130 cycles of 6 patterns.
        A requester may wait for at most 2 other grants.
        With latency 1, burst 1 and first 0, that's at most 3 cycles.

        requester  grants  longest wait
                0      25             2
                1      23             2
                2      22             2

        """,
    }
  })
}

test "options and scripts can each give a part of the timing" with scenarios {
  with_tool(() => {
    bus = Bus { requesters: 4, latency: 1, burst: :at_most(4), first: 2 }
    write_file("bursts.py", timed_source(bus))
    write_file("plain.txt", "1\n1\n1\n1\n1\n0 1 3\n0 3\n0\n")
    write_file("bench.txt", "first 2\nburst 4  # beats\nrequesters 4\n0 3\n0 3\n0\n-\n0\n")
    passed = run_command("bursts.py --latency 1 --runs 0 --script plain.txt --script bench.txt")
    expect passed == CommandResult {
      stdout: """
        PASS: the model gave the rule's grant in 2,262 cycles of 8 patterns.
        A requester may wait for at most 3 other grants.
        With latency 1, burst 4 and first 2, that's at most 13 cycles.

        requester  grants  longest wait
                0      28             3
                1      27             3
                2      23             3
                3      26             3

        """,
    }
  })
}

test "unlimited bursts have no bound in cycles" with scenarios {
  with_tool(() => {
    write_file("holds.py", timed_source(Bus { requesters: 3, burst: :unlimited }))
    write_file("late.txt", "0\n0 2\n0 1 2\n1 2\n1 2\n2\n")
    passed = run_command("holds.py -n 3 --burst unlimited --runs 0 --script late.txt")
    expect passed == CommandResult {
      stdout: """
        PASS: the model gave the rule's grant in 4,170 cycles of 7 patterns.
        A requester may wait for at most 2 other grants.
        With latency 0, burst unlimited and first 0, that depends on how long the others hold the bus.

        requester  grants  longest wait
                0      16             1
                1      12             1
                2      12             2

        """,
    }
  })
}

test "a report carries its timing, and is refused under another" with scenarios {
  with_tool(() => {
    write_file("long.py", timed_source(Bus { requesters: 2, latency: 1, burst: :at_most(3) }))
    found = run_command("long.py -n 2 --latency 1 --burst 2")
    expect found == failure("""
      # FAIL: the rule grants 1, but the model grants 0 out of turn.
      # Found in cycle 4 of the built-in script "all hold".
      # Shrunk to 4 cycles, and confirmed on a fresh model.
      # No shorter history shows it.
      requesters 2
      latency 1
      burst 2
      first 0
      0    # cycle 1: both grant no one
      0    # cycle 2: both grant 0
      0 1  # cycle 3: both grant 0
      -    # cycle 4: the rule grants 1, but the model grants 0 out of turn

      """)

    write_file("found.txt", found.stdout)
    expect run_command("long.py --script found.txt")
      == failure(found.stdout.replace(`the built-in script "all hold"`, "the script found.txt"))

    expect run_command("long.py --burst 1 --script found.txt")
      == refusal("found.txt gives a burst of 2, but --burst gives 1")
  })
}

test "a model that answers too soon has granted a request from before reset" with scenarios {
  mistake = "the rule grants no one, but the model grants 0, "
    + "whose request wasn't asserted 2 cycles earlier"

  with_tool(() => {
    expect run_command("good.py --latency 2 --first 3") == failure("""
      # FAIL: {mistake}.
      # Found in cycle 1 of the built-in script "all hold".
      # Shrunk to 1 cycle, and confirmed on a fresh model.
      # No shorter history shows it.
      requesters 4
      latency 2
      burst 1
      first 3
      0  # cycle 1: {mistake}

      """)
  })
}

test "a fault in an added idle cycle is reported with that cycle" with scenarios {
  with_tool(() => {
    gate = "grant = grant if grant is not None and requests[grant] else None"
    write_file("gated.py", timed_source(Bus { requesters: 4, latency: 1 }, gate))
    write_file("pulse.txt", "latency 1\n2\n")
    expect run_command("gated.py --script pulse.txt") == failure("""
      # FAIL: the rule grants 2, but the model grants no one.
      # Found in cycle 2 of the script pulse.txt.
      # Shrunk to 2 cycles, and confirmed on a fresh model.
      # No shorter history shows it.
      requesters 4
      latency 1
      burst 1
      first 0
      2  # cycle 1: both grant no one
      -  # cycle 2: the rule grants 2, but the model grants no one

      """)
  })
}

test "a timing option that's out of range is refused" with scenarios {
  with_tool(() => {
    option = each("latency 17", "latency -1", "burst 0", "burst 257", "burst x", "first -1")
    refused = run_command("good.py --{option}")
    expect refused.exit_code == 2 and refused.stdout == ""
    expect run_command("good.py --first 4") == refusal(`--first: "4" isn't a requester from 0 to 3`)
  })
}

test "a timing that's given at its defaults changes nothing" with scenarios {
  with_tool(() => {
    command = "{each("good.py", "unfair.py")} --runs 2"
    expect run_command("{command} --latency 0 --burst 1 --first 0") == run_command(command)
  })
}

test "a fault that only shows under one timing is shown again by its report alone" (
  latency: Latency,
  burst: Burst,
  first: u8,
) with scenarios {
  with_tool(() => {
    bus = Bus { requesters: 3, latency, burst, first: Int(first) % 3 }
    write_file("bad.py", timed_source(bus, "grant = None if grant == 1 else grant"))
    found = run_command(
      "bad.py -n 3 --latency {latency} --burst {burst} --first {bus.first} --effort 2000"
    )
    write_file("found", found.stdout)
    replayed = run_command("bad.py --script found --effort 0")
    expect found.exit_code == 1 and replayed.exit_code == 1
    expect found.stdout.starts_with("# FAIL: the rule grants 1, but the model grants no one.")
    expect replayed.stdout.lines().filter(line => not line.starts_with("#"))
      == found.stdout.lines().filter(line => not line.starts_with("#"))
  })
}

test "a pass counts each cycle of a line that has a count" with scenarios {
  with_tool(() => {
    write_file("bursts.py", timed_source(Bus { requesters: 3, burst: :at_most(4) }))
    write_file(
      "bench.txt",
      "requesters 3\nburst 4\n0 x9  # two bursts and a beat\n2 0   x6\n- x1000\n1 x1\n1 2 x12# both\n",
    )
    expect run_command("bursts.py --runs 0 --script bench.txt") == CommandResult {
      stdout: """
        PASS: the model gave the rule's grant in 3,176 cycles of 7 patterns.
        A requester may wait for at most 2 other grants.
        With latency 0, burst 4 and first 0, that's at most 8 cycles.

        requester  grants  longest wait
                0      20             2
                1      17             2
                2      17             2

        """,
    }
  })
}

test "a bad count gets no verdict, and its message counts lines and not cycles" with scenarios {
  (text, message) = each(
    ("0 x50\n1 x0\n", `line 2: "x0" isn't a count from x1 to x1000000`),
    ("0 1 x1000001\n", `line 1: "x1000001" isn't a count from x1 to x1000000`),
    ("# From the bench\n- x7\n0 x3 1\n", "line 3: a count must be the last word on its line"),
    ("0 x9\nx3\n", `line 2: a count must come after a cycle's requesters, or its "-"`),
    (
      "latency 1 x2\n0\n",
      "line 1: the latency must be one number from 0 to 16, without a leading zero",
    ),
  )

  with_tool(() => {
    write_file("a.txt", text)
    expect run_command("good.py --script a.txt") == refusal("a.txt, {message}")
  })
}

type Repeats = Int where 1 <= it <= 9

test "a script with counts gives the same verdict and output as one that's written out" (
  lines: [([Bool; 3], Repeats); 5],
  is_faulty: Bool,
) with scenarios {
  var folded = "", written_out = ""
  for (requests, count) in lines {
    folded.add("{script.format_cycle(requests)} x{count}\n")
    written_out.add("{script.format_cycle(requests)}\n".repeat(count))
  }

  with_tool(() => {
    flaw = if is_faulty { "grant = None if self.beats == 4 else grant" } else { "pass" }
    write_file("m.py", timed_source(Bus { requesters: 3, latency: 1, burst: :at_most(4) }, flaw))
    command = "m.py -n 3 --latency 1 --burst 4 --runs 0 --effort 300 --script a"
    write_file("a", written_out)
    expected = run_command(command)
    write_file("a", folded)
    expect run_command(command) == expected
    expect expected.exit_code == (if is_faulty { 1 } else { 0 })
  })
}

test "a long burst takes one line of a report, which replays" with scenarios {
  with_tool(() => {
    write_file("short.py", timed_source(Bus { requesters: 2, burst: :at_most(255) }))
    write_file("full.txt", "0 x255\n0 1 x1000000\n")
    found = run_command("short.py -n 2 --burst 256 --effort 0 --script full.txt")
    expect found == CommandResult {
      exit_code: 1,
      stdout: """
        # FAIL: the rule grants 0, but the model grants 1 out of turn.
        # Found in cycle 256 of the script full.txt.
        # Shrunk to 256 cycles, and confirmed on a fresh model.
        # A shorter history may exist, since trying them all would take more than --effort allows.
        requesters 2
        latency 0
        burst 256
        first 0
        0 x255  # cycles 1 to 255: both grant 0
        0 1     # cycle 256: the rule grants 0, but the model grants 1 out of turn

        """,
    }

    write_file("full.txt", found.stdout)
    expect run_command("short.py --effort 0 --script full.txt") == found
  })
}

test "a history is shrunk by its cycles, and then folded" with scenarios {
  with_tool(() => {
    write_file("sleeps.py", timed_source(Bus(2), parks_after(5, on: 0)))
    write_file("nap.txt", "0 x2\n- x8\n0 1 x3\n")
    expect run_command("sleeps.py -n 2 --script nap.txt") == failure("""
      # FAIL: the rule grants 1, but the model grants 0 out of turn.
      # Found in cycle 11 of the script nap.txt.
      # Shrunk to 7 cycles, and confirmed on a fresh model.
      # No shorter history shows it.
      requesters 2
      0     # cycle 1: both grant 0
      - x5  # cycles 2 to 6: both grant no one
      0 1   # cycle 7: the rule grants 1, but the model grants 0 out of turn

      """)
  })
}

test "counts and remarks have no commas, and pairs of cycles aren't folded" with scenarios {
  with_tool(() => {
    write_file("sleeps.py", timed_source(Bus(4), parks_after(1200, on: 0)))
    write_file("night.txt", "0 1 2 3 x4\n2 x2\n1 x3\n- x1200\n0 3\n")
    expect run_command("sleeps.py --effort 0 --script night.txt") == CommandResult {
      exit_code: 1,
      stdout: """
        # FAIL: the rule grants 3, but the model grants 0 out of turn.
        # Found in cycle 1,210 of the script night.txt.
        # Shrunk to 1,210 cycles, and confirmed on a fresh model.
        # A shorter history may exist, since trying them all would take more than --effort allows.
        requesters 4
        0 1 2 3  # cycle 1: both grant 0
        0 1 2 3  # cycle 2: both grant 1
        0 1 2 3  # cycle 3: both grant 2
        0 1 2 3  # cycle 4: both grant 3
        2        # cycle 5: both grant 2
        2        # cycle 6: both grant 2
        1 x3     # cycles 7 to 9: both grant 1
        - x1200  # cycles 10 to 1209: both grant no one
        0 3      # cycle 1210: the rule grants 3, but the model grants 0 out of turn

        """,
    }
  })
}

test "a script's line is split in a report where the grant that's due changes" with scenarios {
  with_tool(() => {
    write_file("piped.py", timed_source(Bus { requesters: 2, latency: 3, burst: :at_most(5) }))
    write_file("hold.txt", "requesters 2\nlatency 3\nburst 4\n0 1 x20\n")
    expect run_command("piped.py --effort 0 --script hold.txt") == CommandResult {
      exit_code: 1,
      stdout: """
        # FAIL: the rule grants 1, but the model grants 0 out of turn.
        # Found in cycle 8 of the script hold.txt.
        # Shrunk to 8 cycles, and confirmed on a fresh model.
        # A shorter history may exist, since trying them all would take more than --effort allows.
        # It would have more than 3 cycles.
        requesters 2
        latency 3
        burst 4
        first 0
        0 1 x3  # cycles 1 to 3: both grant no one
        0 1 x4  # cycles 4 to 7: both grant 0
        0 1     # cycle 8: the rule grants 1, but the model grants 0 out of turn

        """,
    }
  })
}

test "a pointer that parks on requester 1 after 1,024 idle cycles is found" with scenarios {
  with_tool(() => {
    write_file("sleeps.py", timed_source(Bus(4), parks_after(1024, on: 1)))
    expect run_command("sleeps.py --effort 0") == CommandResult {
      exit_code: 1,
      stdout: """
        # FAIL: the rule grants 0, but the model grants 1 out of turn.
        # Found in cycle 2,052 of the built-in script "long idle".
        # Shrunk to 2,052 cycles, and confirmed on a fresh model.
        # A shorter history may exist, since trying them all would take more than --effort allows.
        requesters 4
        0        # cycle 1: both grant 0
        - x1024  # cycles 2 to 1025: both grant no one
        0 1 2 3  # cycle 1026: both grant 1
        3        # cycle 1027: both grant 3
        - x1024  # cycles 1028 to 2051: both grant no one
        0 1 2 3  # cycle 2052: the rule grants 0, but the model grants 1 out of turn

        """,
    }
  })
}

test "a second burst in a row that's a cycle short is found" with scenarios {
  with_tool(() => {
    bus = Bus { requesters: 4, burst: :at_most(256) }
    write_file("again.py", timed_source(bus, second_burst_is_off_by(-1)))
    expect run_command("again.py --burst 256 --effort 0") == CommandResult {
      exit_code: 1,
      stdout: """
        # FAIL: the rule grants 0, but the model grants 1 out of turn.
        # Found in cycle 512 of the built-in script "back to back".
        # Shrunk to 512 cycles, and confirmed on a fresh model.
        # A shorter history may exist, since trying them all would take more than --effort allows.
        requesters 4
        latency 0
        burst 256
        first 0
        0 x257        # cycles 1 to 257: both grant 0
        0 1 2 3 x254  # cycles 258 to 511: both grant 0
        0 1 2 3       # cycle 512: the rule grants 0, but the model grants 1 out of turn

        """,
    }
  })
}

test "a bus of one gets the long idle stretches and the second burst too" with scenarios {
  with_tool(() => {
    write_file("single.py", timed_source(Bus { requesters: 1, burst: :at_most(3) }))
    expect run_command("single.py -n 1 --burst 3 --runs 0") == CommandResult {
      stdout: """
        PASS: the model gave the rule's grant in 2,074 cycles of 6 patterns.
        A requester may wait for at most 0 other grants.
        With latency 0, burst 3 and first 0, that's at most 0 cycles.

        requester  grants  longest wait
                0      13             0

        """,
    }
  })
}

test "a disagreement is announced in one line, whatever its script is called" with scenarios {
  with_tool(() => {
    write_file("a\u{1b}[31m", "- x1233\n0 1 x2\n")
    found = run_command("unfair.py --effort 1 --script a\u{1b}[31m")
    expect found == failure(found.stdout)
    expect found.stderr
      == "# The model disagrees in cycle 1,235 of the script a\u{fffd}[31m. "
        + "Shrinking now; --effort 0 skips that.\n"
  })
}
