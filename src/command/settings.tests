// How options and scripts add up to one audit.
import server/scenarios { CommandResult, run_command, write_file }
import ../bus { Bus }
import ../main { refusal, with_tool }
import ../samples { source_for }
import ../script

test "the whole audit runs at the width that any of its scripts gives" with scenarios {
  with_tool(() => {
    write_file("plain.txt", "0 5\n5\n")
    write_file(
      "six.txt",
      "# From the bench\r\n\r\n  requesters  6  # the main bus\r\n2 1\r\n-\r\n2 4\r\n",
    )
    expect run_command("good.py --runs 0 --script plain.txt --script six.txt") == CommandResult {
      stdout: """
        PASS: the model gave the rule's grant in 2,870 cycles of 8 patterns.
        A requester may wait for at most 5 other grants.

        requester  grants  longest wait
                0     138             5
                1     136             5
                2     134             5
                3     133             5
                4     133             5
                5     135             5

        """,
    }
  })
}

type Width2To4 = Int where 2 <= it <= 4

test "an audit has the one width that's given, or 4, and is refused if there are two" (
  option: Width2To4?,
  widths: [Width2To4?; 2],
) with scenarios {
  with_tool(() => {
    var command = "good.py --runs 0"
    if option is some(width) { command.add(" -n {width}") }
    for index, width in widths {
      script_text = if width is some(own) { "requesters {own}\n0 1\n" } else { "0 1\n" }
      write_file("s{index}", script_text)
      command.add(" --script s{index}")
    }

    given = Set.of([option, widths[0], widths[1]].filter_map(width => width)).keys()
    outcome = run_command(command)
    if given.size > 1 {
      expect outcome.exit_code == 2 and outcome.stdout == ""
    } else {
      expect outcome.exit_code == 0
      expect outcome.stdout.contains("at most {(given.first() else 4) - 1} other grant")
    }
  })
}

test "a script's timing sets the whole audit, and any other is refused" with scenarios {
  with_tool(() => {
    write_file("slow.py", source_for(Bus { requesters: 6, latency: 2, first: 5 }))
    write_file("a", "# The bench\nfirst 5\n0 5\n")
    write_file("b", "latency 2\nrequesters 6\nfirst 5\n1\n")
    write_file("c", "latency 0\n1\n")
    expect run_command("slow.py --runs 1 --script a --script b").exit_code == 0
    expect run_command("slow.py --script a --script b --script c")
      == refusal("c gives a latency of 0, but b gives 2")

    expect run_command("slow.py --script c --script a")
      == refusal(`a, line 2: "5" isn't a requester from 0 to 3`)
  })
}

test "options and scripts can each give a part of the timing" with scenarios {
  with_tool(() => {
    bus = Bus { requesters: 4, latency: 1, burst: :at_most(4), first: 2 }
    write_file("bursts.py", source_for(bus))
    write_file("plain.txt", "1\n1\n1\n1\n1\n0 1 3\n0 3\n0\n")
    write_file("bench.txt", "first 2\nburst 4  # beats\nrequesters 4\n0 3\n0 3\n0\n-\n0\n")
    passed = run_command("bursts.py --latency 1 --runs 0 --script plain.txt --script bench.txt")
    expect passed == CommandResult {
      stdout: """
        PASS: the model gave the rule's grant in 2,262 cycles of 8 patterns.
        A requester may wait for at most 3 other grants.
        With latency 1, burst 4 and first 2, that's at most 13 cycles.

        requester  grants  longest wait
                0      28             3
                1      27             3
                2      23             3
                3      26             3

        """,
    }
  })
}

test "a timing that's given at its defaults changes nothing" with scenarios {
  with_tool(() => {
    command = "{each("good.py", "unfair.py")} --runs 2"
    expect run_command("{command} --latency 0 --burst 1 --first 0") == run_command(command)
  })
}

type Count1To9 = Int where 1 <= it <= 9

test "a script with counts gives the same verdict and output as one that's written out" (
  lines: [([Bool; 3], Count1To9); 5],
  is_faulty: Bool,
) with scenarios {
  var folded = "", written_out = ""
  for (requests, count) in lines {
    folded.add("{script.format_cycle(requests)} x{count}\n")
    written_out.add("{script.format_cycle(requests)}\n".repeat(count))
  }

  with_tool(() => {
    flaw = if is_faulty { "grant = None if self.beats == 4 else grant" } else { "pass" }
    write_file("m.py", source_for(Bus { requesters: 3, latency: 1, burst: :at_most(4) }, flaw))
    command = "m.py -n 3 --latency 1 --burst 4 --runs 0 --effort 300 --script a"
    write_file("a", written_out)
    expected = run_command(command)
    write_file("a", folded)
    expect run_command(command) == expected
    expect expected.exit_code == (if is_faulty { 1 } else { 0 })
  })
}

test "an option that's given twice takes its last value" with scenarios {
  with_tool(() => {
    expect run_command("good.py -n 3 -n 11 --runs 0") == CommandResult {
      stdout: """
        PASS: the model gave the rule's grant in 2,132 cycles of 5 patterns.
        A requester may wait for at most 10 other grants.

        requester  grants  longest wait
                0      10            10
                1       8            10
                2       6            10
                3       6            10
                4       6            10
                5       6            10
                6       6            10
                7       6            10
                8       6            10
                9       6            10
               10       7            10

        """,
    }
  })
}
