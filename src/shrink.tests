import ./model { Simulator }
import ./samples { counter_overflow, fixed_priority, history_of, model_with, parks_when_idle }
import ./traffic

const plenty = 200_000

fn finding_in(model: Model, history: History) -> Finding {
  :disagreed(finding) = replay.run(model, history) else panic("the model agreed")
  finding
}

fn shrink(model: Model, history: History, effort: Size = plenty) -> Shrunk {
  run(model, finding_in(model, history), effort) else panic("the model didn't repeat itself")
}

test "cycles and requests that don't matter are removed" {
  history = history_of(4, [[], [3], [2], [], [0, 1, 3], [0, 2]])
  expect shrink(Model.load(fixed_priority, 4), history).finding.history
    == history_of(4, [[2], [0, 3]])
}

test "an idle cycle that matters is kept" {
  history = history_of(4, [[0, 1, 2], [1, 2], [], [], [0, 1, 2, 3]])
  expect shrink(Model.load(parks_when_idle, 4), history).finding.history
    == history_of(4, [[1], [], [0, 2]])
}

test "a fault that takes 32 grants to one line shrinks to those and one more cycle" {
  set_time_limit(120s)
  model = Model.load(counter_overflow, 4)
  history = traffic.generate(4, 200, 1, each(1..6)) + List.filled(200, List.filled(4, true))
  expect shrink(model, history).finding.history.size == 33
}

test "it doesn't slip to another disagreement that has a shorter history" {
  model = model_with("grant = None if self.cycle == 3 or requests == [False, True] else grant", 2)
  shrunk = shrink(model, history_of(2, [[0, 1], [0, 1], [0, 1]]))
  expect shrunk.finding.disagreement.expected == 0
  expect shrunk.finding.history == history_of(2, [[], [], [0]])
}

test "when its effort runs out, it keeps what it has" {
  history = history_of(2, [[], [0], [0, 1]])
  shrunk = shrink(Model.load(fixed_priority, 2), history, effort: 0)
  expect shrunk.finding.history == history and shrunk.stop == :out_of_effort
}

test "when the model hangs on a candidate, it keeps what it has" {
  model = Model.load(fixed_priority, 2)
  original = finding_in(model, history_of(2, [[], [0], [0, 1]]))
  Simulator.step.answer_next(:timed_out)
  expect run(model, original, plenty) == Shrunk { finding: original, stop: :model_hung }
}

test "a model that doesn't repeat itself has no counterexample" {
  model = model_with("pass", 2)
  Simulator.step.answer_next(:ok(none))
  expect run(model, finding_in(model, history_of(2, [[0]])), plenty) is none
}
