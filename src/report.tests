import ./bus { Bus, Latency }
import ./reference { Reference }
import ./samples { finding_in, history_of, model_for }
import ./shrink { Ending }

// The lines that follow "Shrunk to", in the report of a counterexample that has 4 cycles.
fn notes_for(ruled_out: Size, ending: Ending) -> List<Text> {
  model = model_for(Bus(2), "grant = None")
  finding = finding_in(model, history_of(2, [[], [], [], [1]]))
  text = failed("a test", finding, Shrunk { finding, ruled_out, ending })
  text.lines()[3..].filter(line => line.starts_with("#")).map(line => "{line}")
}

test "the report says how far the shorter histories were ruled out" {
  costly =
    "# A shorter history may exist, since trying them all would take more than --effort allows."
  hung = "# A shorter history may exist, since the model hung on a candidate."
  expect notes_for(0, :confirmed) == [costly]
  expect notes_for(1, :confirmed_after_hang) == [hung, "# It would have more than 1 cycle."]
  expect notes_for(2, :confirmed) == [costly, "# It would have more than 2 cycles."]
  expect notes_for(3, each(Ending.all)) == ["# No shorter history shows it."]
}

test "with latency, each remark gives what was due, and a request is judged that much earlier" {
  model = model_for(Bus { requesters: 2, latency: 1 }, "grant = 1 if requests[1] else grant")
  finding = finding_in(model, history_of(2, [[0], [], [1]]))
  expect remarks(finding).map(line => line.remark) == [
    "cycle 1: both grant no one",
    "cycle 2: both grant 0",
    "cycle 3: the rule grants no one, but the model grants 1, "
      + "whose request wasn't asserted 1 cycle earlier",
  ]
}

// The cycle lines in the report of a model that's right until the script's last cycle.
fn body_for(bus: Bus, cycles: Str) -> List<Text> {
  history = script.Script(cycles).history(bus)
  flaw = "assert self.cycle < {history.size}"
  finding = finding_in(model_for(bus, flaw), history)
  text = failed("a test", finding, none)
  expect script.Script(text).history(bus) == history
  text.lines()[3 + setting.listed_for(bus).size..].map(line => "{line.cut_text(", but").0}")
}

test "three cycles in a row are folded, but not two, and never the last" {
  expect body_for(Bus(2), "0 x2\n1 x3\n- x4") == [
    "0     # cycle 1: both grant 0",
    "0     # cycle 2: both grant 0",
    "1 x3  # cycles 3 to 5: both grant 1",
    "- x3  # cycles 6 to 8: both grant no one",
    "-     # cycle 9: the rule grants no one",
  ]

  expect body_for(Bus(2), "1 x3") == [
    "1  # cycle 1: both grant 1",
    "1  # cycle 2: both grant 1",
    "1  # cycle 3: the rule grants 1",
  ]
}

test "cycles with the same remark aren't folded together if their requests differ" {
  expect body_for(Bus { requesters: 2, burst: :unlimited }, "0 x3\n0 1\n0\n0 1 x5") == [
    "0 x3    # cycles 1 to 3: both grant 0",
    "0 1     # cycle 4: both grant 0",
    "0       # cycle 5: both grant 0",
    "0 1 x4  # cycles 6 to 9: both grant 0",
    "0 1     # cycle 10: the rule grants 0",
  ]
}

test "a stretch that's too long for one count goes on in another line" {
  cycles: List<List<Bool>> = List.filled(1_000_003, [true])
  due: List<Size?> = List.filled(1_000_003, 0)
  expect foldable(cycles, due) == 1_000_000
  expect foldable(cycles[1_000_000..], due[1_000_000..]) == 3
}

type Count1To7 = Int where 1 <= it <= 7

test "a report's remarks are those of its cycles, with each whole stretch of three or more folded" (
  stretches: [([Bool; 2], Count1To7); 6],
  latency: Latency,
  burst: Count1To7,
) {
  bus = Bus { requesters: 2, latency, burst: :at_most(burst) }
  text = stretches.map(((requests, count)) => "{script.format_cycle(requests)} x{count}").join("\n")
  history = script.Script(text).history(bus)

  // Each cycle's number, its line and the grant that's due, as an unfolded report would give them.
  var reference = Reference.new(bus), cycles = List<(Int, Text, Text)>()
  for index, requests in history {
    due = reference.grant_due(index, history)
    cycles.push((index + 1, script.format_cycle(requests), name_of(due)))
  }

  (last, last_line, last_due) = cycles.pop() else panic("no cycles")
  var expected = List<(Text, Text)>()
  for run in cycles.chunks_by(cycle => (cycle.1[..], cycle.2[..])) {
    (first, line, due) = run[0]
    if run.size >= 3 {
      span = "cycles {first} to {first + run.size - 1}"
      expected.push(("{line} x{run.size}", "{span}: both grant {due}"))
    } else {
      for cycle in run { expected.push((line, "cycle {cycle.0}: both grant {due}")) }
    }
  }

  expected.push((last_line, "cycle {last}: the rule grants {last_due}"))
  width = expected.map(line => line.0.size).max() else 0
  expect body_for(bus, text) == expected.map(line => "{line.0.pad_end(width)}  # {line.1}")
}

expect wait_in_cycles(Bus { requesters: 2, first: 1 })
  == "With latency 0, burst 1 and first 1, that's at most 1 cycle."

expect wait_in_cycles(Bus { requesters: 1, burst: :at_most(8) })
  == "With latency 0, burst 8 and first 0, that's at most 0 cycles."

expect wait_in_cycles(Bus { requesters: 1024, latency: 16, burst: :at_most(256), first: 1000 })
  == "With latency 16, burst 256 and first 1000, that's at most 261,904 cycles."
