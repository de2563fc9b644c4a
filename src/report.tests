import ./bus { Bus }
import ./replay
import ./samples { history_of, model_with, timed_model }

// The lines that follow "Shrunk to", in the report of a counterexample that has 4 cycles.
fn notes_for(ruled_out: Size, has_hung: Bool) -> List<Text> {
  model = model_with("grant = None", 2)
  :disagreed(finding) = replay.run(model, history_of(2, [[], [], [], [1]])) else panic("it agreed")
  text = failed("a test", finding, Shrunk { finding, ruled_out, has_hung })
  text.lines()[3..].filter(line => line.starts_with("#")).map(line => "{line}")
}

test "the report says how far the shorter histories were ruled out" {
  costly =
    "# A shorter history may exist, since trying them all would take more than --effort allows."
  hung = "# A shorter history may exist, since the model hung on a candidate."
  expect notes_for(0, false) == [costly]
  expect notes_for(1, true) == [hung, "# It would have more than 1 cycle."]
  expect notes_for(2, false) == [costly, "# It would have more than 2 cycles."]
  expect notes_for(3, each(false, true)) == ["# No shorter history shows it."]
}

test "with latency, each remark gives what was due, and a request is judged that much earlier" {
  model = timed_model(Bus { requesters: 2, latency: 1 }, "grant = 1 if requests[1] else grant")
  :disagreed(finding) = replay.run(model, history_of(2, [[0], [], [1]])) else panic("it agreed")
  expect remarks(finding) == [
    "cycle 1: both grant no one",
    "cycle 2: both grant 0",
    "cycle 3: the rule grants no one, but the model grants 1, "
      + "whose request wasn't asserted 1 cycle earlier",
  ]
}

expect wait_in_cycles(Bus { requesters: 2, first: 1 })
  == "With latency 0, burst 1 and first 1, that's at most 1 cycle."

expect wait_in_cycles(Bus { requesters: 1, burst: :at_most(8) })
  == "With latency 0, burst 8 and first 0, that's at most 0 cycles."

expect wait_in_cycles(Bus { requesters: 1024, latency: 16, burst: :at_most(256), first: 1000 })
  == "With latency 16, burst 256 and first 1000, that's at most 261,904 cycles."
