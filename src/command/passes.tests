// What the command prints for a correct model.
import server/scenarios { CommandResult, run_command, write_file }
import ../bus { Bus }
import ../main { with_tool }
import ../samples { source_for }

test "a model that passes gets each requester's grants and longest wait" with scenarios {
  with_tool(() => {
    write_file("a", "0 1 2\n1 2\n2\n")
    write_file("b", "-\n1\n")
    expect run_command("good.py -n 3 --runs 0 --script a --script b") == CommandResult {
      stdout: """
        PASS: the model gave the rule's grant in 2,129 cycles of 8 patterns.
        A requester may wait for at most 2 other grants.

        requester  grants  longest wait
                0      26             2
                1      25             2
                2      23             2

        """,
    }
  })
}

test "a correct model passes on a bus of any width" with scenarios {
  requesters = each(1, 11, 70)
  with_tool(() => {
    passed = run_command("good.py -n {requesters} --runs 3 --cycles 50")
    (cycles, count) = if requesters == 1 { (2216, 9) } else { (2205 + 7 * requesters, 8) }
    expect passed.exit_code == 0
      and passed.stdout.contains("{cycles.with_commas()} cycles of {count} patterns")
  })
}

test "a correct model that keeps count through its own log handler passes" with scenarios {
  monitor = """
    import logging
    class Monitor(logging.Handler):
        def emit(self, record): record.msg.past.append("logged")
    log = logging.getLogger("bus")
    log.addHandler(Monitor())

    """

  with_tool(() => {
    flaw = "log.error(self); assert self.past.count('logged') == self.cycle"
    write_file("logs.py", monitor + source_for(Bus(4), flaw))
    passed = run_command("logs.py --runs 0")
    expect passed.stdout.starts_with("PASS") and passed.exit_code == 0
  })
}

test "a bus of one gets the long idle stretches and the second burst too" with scenarios {
  with_tool(() => {
    write_file("single.py", source_for(Bus { requesters: 1, burst: :at_most(3) }))
    expect run_command("single.py -n 1 --burst 3 --runs 0") == CommandResult {
      stdout: """
        PASS: the model gave the rule's grant in 2,074 cycles of 6 patterns.
        A requester may wait for at most 0 other grants.
        With latency 0, burst 3 and first 0, that's at most 0 cycles.

        requester  grants  longest wait
                0      13             0

        """,
    }
  })
}

test "a pass with latency counts the idle cycles, and gives the wait in cycles" with scenarios {
  with_tool(() => {
    write_file("registered.py", source_for(Bus { requesters: 3, latency: 1 }))
    expect run_command("registered.py -n 3 --latency 1 --runs 0") == CommandResult {
      stdout: """
        PASS: the model gave the rule's grant in 2,130 cycles of 6 patterns.
        A requester may wait for at most 2 other grants.
        With latency 1, burst 1 and first 0, that's at most 3 cycles.

        requester  grants  longest wait
                0      25             2
                1      23             2
                2      22             2

        """,
    }
  })
}

test "unlimited bursts have no bound in cycles" with scenarios {
  with_tool(() => {
    write_file("holds.py", source_for(Bus { requesters: 3, burst: :unlimited }))
    write_file("late.txt", "0\n0 2\n0 1 2\n1 2\n1 2\n2\n")
    passed = run_command("holds.py -n 3 --burst unlimited --runs 0 --script late.txt")
    expect passed == CommandResult {
      stdout: """
        PASS: the model gave the rule's grant in 4,170 cycles of 7 patterns.
        A requester may wait for at most 2 other grants.
        With latency 0, burst unlimited and first 0, that depends on how long the others hold the bus.

        requester  grants  longest wait
                0      16             1
                1      12             1
                2      12             2

        """,
    }
  })
}

test "a pass counts each cycle of a line that has a count" with scenarios {
  with_tool(() => {
    write_file("bursts.py", source_for(Bus { requesters: 3, burst: :at_most(4) }))
    write_file(
      "bench.txt",
      "requesters 3\nburst 4\n0 x9  # two bursts and a beat\n2 0   x6\n- x1000\n1 x1\n1 2 x12# both\n",
    )
    expect run_command("bursts.py --runs 0 --script bench.txt") == CommandResult {
      stdout: """
        PASS: the model gave the rule's grant in 3,176 cycles of 7 patterns.
        A requester may wait for at most 2 other grants.
        With latency 0, burst 4 and first 0, that's at most 8 cycles.

        requester  grants  longest wait
                0      20             2
                1      17             2
                2      17             2

        """,
    }
  })
}
