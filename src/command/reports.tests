// What the command prints for a faulty model.
import server/scenarios { CommandResult, run_command, write_file }
import ../bus { Bus }
import ../main { failure, with_tool }
import ../samples { fake_next_replay, parks_after, source_for, tires_after }

test "a model that fails gets the shrunk history that shows it" with scenarios {
  with_tool(() => {
    write_file("a", "-\n0 1 3\n0 1 3\n2\n")
    expect run_command("unfair.py --script a") == failure("""
      # FAIL: the rule grants 1, but the model grants 0 out of turn.
      # Found in cycle 3 of the script a.
      # Shrunk to 2 cycles, and confirmed on a fresh model.
      # No shorter history shows it.
      requesters 4
      0    # cycle 1: both grant 0
      0 1  # cycle 2: the rule grants 1, but the model grants 0 out of turn

      """)
  })
}

test "a disagreement is announced in one line, whatever its script is called" with scenarios {
  with_tool(() => {
    write_file("a\u{1b}[31m", "- x1233\n0 1 x2\n")
    found = run_command("unfair.py --effort 1 --script a\u{1b}[31m")
    expect found == failure(found.stdout)
    expect found.stderr
      == "# The model disagrees in cycle 1,235 of the script a\u{fffd}[31m. "
        + "Shrinking now; --effort 0 skips that.\n"
  })
}

test "a model that doesn't repeat itself still fails, and the report says so" with scenarios {
  with_tool(() => {
    write_file("a", "-\n1\n")
    fake_next_replay([none, none])
    expect run_command("good.py --script a") == failure("""
      # FAIL: the rule grants 1, but the model grants no one.
      # Found in cycle 2 of the script a.
      # The model didn't repeat itself on a replay, so this is the history as it was found.
      requesters 4
      -  # cycle 1: both grant no one
      1  # cycle 2: the rule grants 1, but the model grants no one

      """)
  })
}

test "a model that answers too soon has granted a request from before reset" with scenarios {
  mistake = "the rule grants no one, but the model grants 0, "
    + "whose request wasn't asserted 2 cycles earlier"

  with_tool(() => {
    expect run_command("good.py --latency 2 --first 3") == failure("""
      # FAIL: {mistake}.
      # Found in cycle 1 of the built-in script "all hold".
      # Shrunk to 1 cycle, and confirmed on a fresh model.
      # No shorter history shows it.
      requesters 4
      latency 2
      burst 1
      first 3
      0  # cycle 1: {mistake}

      """)
  })
}

test "a fault in an added idle cycle is reported with that cycle" with scenarios {
  with_tool(() => {
    gate = "grant = grant if grant is not None and requests[grant] else None"
    write_file("gated.py", source_for(Bus { requesters: 4, latency: 1 }, gate))
    write_file("pulse.txt", "latency 1\n2\n")
    expect run_command("gated.py --script pulse.txt") == failure("""
      # FAIL: the rule grants 2, but the model grants no one.
      # Found in cycle 2 of the script pulse.txt.
      # Shrunk to 2 cycles, and confirmed on a fresh model.
      # No shorter history shows it.
      requesters 4
      latency 1
      burst 1
      first 0
      2  # cycle 1: both grant no one
      -  # cycle 2: the rule grants 2, but the model grants no one

      """)
  })
}

test "a history is shrunk by its cycles, and then folded" with scenarios {
  with_tool(() => {
    write_file("sleeps.py", source_for(Bus(2), parks_after(5, on: 0)))
    write_file("nap.txt", "0 x2\n- x8\n0 1 x3\n")
    expect run_command("sleeps.py -n 2 --script nap.txt") == failure("""
      # FAIL: the rule grants 1, but the model grants 0 out of turn.
      # Found in cycle 11 of the script nap.txt.
      # Shrunk to 7 cycles, and confirmed on a fresh model.
      # No shorter history shows it.
      requesters 2
      0     # cycle 1: both grant 0
      - x5  # cycles 2 to 6: both grant no one
      0 1   # cycle 7: the rule grants 1, but the model grants 0 out of turn

      """)
  })
}

test "counts and remarks have no commas, and pairs of cycles aren't folded" with scenarios {
  with_tool(() => {
    write_file("sleeps.py", source_for(Bus(4), parks_after(1200, on: 0)))
    write_file("night.txt", "0 1 2 3 x4\n2 x2\n1 x3\n- x1200\n0 3\n")
    expect run_command("sleeps.py --effort 0 --script night.txt") == CommandResult {
      exit_code: 1,
      stdout: """
        # FAIL: the rule grants 3, but the model grants 0 out of turn.
        # Found in cycle 1,210 of the script night.txt.
        # Shrunk to 1,210 cycles, and confirmed on a fresh model.
        # A shorter history may exist, since trying them all would take more than --effort allows.
        requesters 4
        0 1 2 3  # cycle 1: both grant 0
        0 1 2 3  # cycle 2: both grant 1
        0 1 2 3  # cycle 3: both grant 2
        0 1 2 3  # cycle 4: both grant 3
        2        # cycle 5: both grant 2
        2        # cycle 6: both grant 2
        1 x3     # cycles 7 to 9: both grant 1
        - x1200  # cycles 10 to 1209: both grant no one
        0 3      # cycle 1210: the rule grants 3, but the model grants 0 out of turn

        """,
    }
  })
}

test "a script's line is split in a report where the grant that's due changes" with scenarios {
  with_tool(() => {
    write_file("piped.py", source_for(Bus { requesters: 2, latency: 3, burst: :at_most(5) }))
    write_file("hold.txt", "requesters 2\nlatency 3\nburst 4\n0 1 x20\n")
    expect run_command("piped.py --effort 0 --script hold.txt") == CommandResult {
      exit_code: 1,
      stdout: """
        # FAIL: the rule grants 1, but the model grants 0 out of turn.
        # Found in cycle 8 of the script hold.txt.
        # Shrunk to 8 cycles, and confirmed on a fresh model.
        # A shorter history may exist, since trying them all would take more than --effort allows.
        # It would have more than 3 cycles.
        requesters 2
        latency 3
        burst 4
        first 0
        0 1 x3  # cycles 1 to 3: both grant no one
        0 1 x4  # cycles 4 to 7: both grant 0
        0 1     # cycle 8: the rule grants 1, but the model grants 0 out of turn

        """,
    }
  })
}

test "an exception's message is the one from the shrunk history" with scenarios {
  with_tool(() => {
    flaw = `if grant == 2: raise ValueError(f"stalled in cycle {self.cycle}")`
    write_file("raises.py", source_for(Bus(4), flaw))
    expect run_command("raises.py") == failure("""
      # FAIL: the rule grants 2, but the model raises ValueError at line 9.
      # The exception says: stalled in cycle 1
      # Found in cycle 3 of the built-in script "all hold".
      # Shrunk to 1 cycle, and confirmed on a fresh model.
      # No shorter history shows it.
      requesters 4
      2  # cycle 1: the rule grants 2, but the model raises ValueError at line 9

      """)
  })
}

test "True isn't taken for requester 1" with scenarios {
  with_tool(() => {
    write_file("flag.py", source_for(Bus(2), "if grant == 1: grant = True"))
    mistake = "the rule grants 1, but the model returns True, which isn't a requester or None"
    expect run_command("flag.py -n 2") == failure("""
      # FAIL: {mistake}.
      # Found in cycle 2 of the built-in script "all hold".
      # Shrunk to 1 cycle, and confirmed on a fresh model.
      # No shorter history shows it.
      requesters 2
      1  # cycle 1: {mistake}

      """)
  })
}

test "a shorter history may have requests that the first one didn't" with scenarios {
  with_tool(() => {
    write_file("tires.py", source_for(Bus(4), tires_after(3, grant: "None")))
    write_file("four.txt", "0\n1 x2\n0\n")
    expect run_command("tires.py --script four.txt") == failure("""
      # FAIL: the rule grants 0, but the model grants no one.
      # Found in cycle 4 of the script four.txt.
      # Shrunk to 1 cycle, and confirmed on a fresh model.
      # No shorter history shows it.
      requesters 4
      0 1 2 3  # cycle 1: the rule grants 0, but the model grants no one

      """)
  })
}

test "a model that's only wrong the first time that it's started still fails" with scenarios {
  with_tool(() => {
    // Python may last from an earlier run of this test, so another model clears the count.
    write_file("clears.py", "import sys; sys.starts = 0\n" + source_for(Bus(2)))
    expect run_command("clears.py -n 2 --runs 0").exit_code == 0

    flaw = "if sys.starts == 1 and grant == 1: grant = None"
    write_file("once.py", "import sys; sys.starts += 1\n" + source_for(Bus(2), flaw))
    expect run_command("once.py -n 2") == failure("""
      # FAIL: the rule grants 1, but the model grants no one.
      # Found in cycle 2 of the built-in script "all hold".
      # The model didn't repeat itself on a replay, so this is the history as it was found.
      requesters 2
      0 1  # cycle 1: both grant 0
      0 1  # cycle 2: the rule grants 1, but the model grants no one

      """)
  })
}
