// Which of the command's patterns finds each kind of fault.
import server/scenarios { CommandResult, run_command, write_file }
import ../bus { Bus }
import ../main { with_tool }
import ../samples {
  counter_overflow, parks_after, parks_when_idle, second_burst_is_off_by, source_for,
}

test "the built-in scripts find a pointer that moves on an idle bus" with scenarios {
  with_tool(() => {
    write_file("parks.py", parks_when_idle)
    found = run_command("parks.py -n {each(2, 4, 64)}")
    expect found.exit_code == 1
    expect found.stdout.contains(`# Found in cycle 3 of the built-in script "idle gaps".`)
  })
}

test "a pointer that parks on requester 1 after 1,024 idle cycles is found" with scenarios {
  with_tool(() => {
    write_file("sleeps.py", source_for(Bus(4), parks_after(1024, on: 1)))
    expect run_command("sleeps.py --effort 0") == CommandResult {
      exit_code: 1,
      stdout: """
        # FAIL: the rule grants 0, but the model grants 1 out of turn.
        # Found in cycle 2,052 of the built-in script "long idle".
        # Shrunk to 2,052 cycles, and confirmed on a fresh model.
        # A shorter history may exist, since trying them all would take more than --effort allows.
        requesters 4
        0        # cycle 1: both grant 0
        - x1024  # cycles 2 to 1025: both grant no one
        0 1 2 3  # cycle 1026: both grant 1
        3        # cycle 1027: both grant 3
        - x1024  # cycles 1028 to 2051: both grant no one
        0 1 2 3  # cycle 2052: the rule grants 0, but the model grants 1 out of turn

        """,
    }
  })
}

test "a second burst in a row that's a cycle short is found" with scenarios {
  with_tool(() => {
    bus = Bus { requesters: 4, burst: :at_most(256) }
    write_file("again.py", source_for(bus, second_burst_is_off_by(-1)))
    expect run_command("again.py --burst 256 --effort 0") == CommandResult {
      exit_code: 1,
      stdout: """
        # FAIL: the rule grants 0, but the model grants 1 out of turn.
        # Found in cycle 512 of the built-in script "back to back".
        # Shrunk to 512 cycles, and confirmed on a fresh model.
        # A shorter history may exist, since trying them all would take more than --effort allows.
        requesters 4
        latency 0
        burst 256
        first 0
        0 x257        # cycles 1 to 257: both grant 0
        0 1 2 3 x254  # cycles 258 to 511: both grant 0
        0 1 2 3       # cycle 512: the rule grants 0, but the model grants 1 out of turn

        """,
    }
  })
}

test "random runs find a fault that the built-in scripts are too short for" with scenarios {
  with_tool(() => {
    write_file("counter.py", counter_overflow)
    expect run_command("counter.py -n 3 --runs 0").exit_code == 0

    found = run_command("counter.py -n 3 --seed 7 --effort 500")
    expect found.stdout.contains(
      "A shorter history may exist, since trying them all would take more"
    )
    expect found.exit_code == 1 and found.stdout.contains("of random run 1 with seed 7.")
    expect run_command("counter.py -n 3 --seed 7 --effort 500") == found
  })
}

test "a fault that only the last script shows, on a wider bus, isn't passed" with scenarios {
  with_tool(() => {
    write_file(
      "bad.py",
      source_for(Bus(11), "grant = None if requests[10] and sum(requests) == 2 else grant"),
    )
    write_file("a", "0\n")
    write_file("b", "3 10\n")
    expect run_command("bad.py -n 11 --runs 0 --script a").exit_code == 0

    found = run_command("bad.py -n 11 --runs 0 --script a --script b")
    expect found.exit_code == 1 and found.stdout.contains("# Found in cycle 1 of the script b.")
  })
}

test "a model that swaps its step for a faulty one isn't passed" with scenarios {
  with_tool(() => {
    write_file(
      "sleeps.py",
      source_for(Bus(4), "if grant is None: self.step = lambda requests: None"),
    )
    found = run_command("sleeps.py --runs 0")
    expect found.exit_code == 1
    expect found.stdout.starts_with("# FAIL: the rule grants 1, but the model grants no one.")
  })
}

test "one wrong grant, thousands of cycles into a script, is found" with scenarios {
  with_tool(() => {
    write_file("glitch.py", source_for(Bus(4), "if self.cycle == 5001: grant = 3"))
    write_file("quiet.txt", "- x6000\n")
    mistake = "the rule grants no one, but the model grants 3, whose request isn't asserted"
    expect run_command("glitch.py --effort 0 --script quiet.txt") == CommandResult {
      exit_code: 1,
      stdout: """
        # FAIL: {mistake}.
        # Found in cycle 5,001 of the script quiet.txt.
        # Shrunk to 5,001 cycles, and confirmed on a fresh model.
        # A shorter history may exist, since trying them all would take more than --effort allows.
        requesters 4
        - x5000  # cycles 1 to 5000: both grant no one
        -        # cycle 5001: {mistake}

        """,
    }
  })
}
