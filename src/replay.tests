import tasks
import ./model { Hung }
import ./samples { fake_next_replay, finding_in, history_of, model_for, round_robin }
import ./traffic

fn finding(flaw: Str, cycles: List<List<Int>>) -> Finding {
  finding_in(model_for(Bus(3), flaw), history_of(3, cycles))
}

test "a correct model agrees on any history" (cycles: List<[Bool; 3]>) {
  history = cycles.map(requests => copy requests[..])
  :agreed(reference) = run(Model.load(round_robin, Bus(3)), history) else panic("it disagreed")
  expect reference.records.sum(record => record.grants)
    == history.count(requests => requests.has(true))
}

test "a finding ends at the first disagreement" {
  found = finding("grant = requests.index(True)", [[0], [1], [0, 2], [0, 1]])
  expect found.history == history_of(3, [[0], [1], [0, 2]])
  expect found.disagreement == Disagreement { expected: 2, mistake: :out_of_turn(0) }
}

type LongHistoryCycle = Int where 1 <= it <= 10_000

// The claims begin at the answers that Python gives, so this covers the Python that passes them on.
test "one wrong answer is found in any cycle of a long history" (
  cycle: LongHistoryCycle,
  seed: u8,
) {
  history = traffic.generate(Bus(3), 10_000, seed, 1)
  flaw = "if self.cycle == {cycle}: grant = 0 if grant is None else None"
  expect finding_in(model_for(Bus(3), flaw), history).history == history[..cycle]
}

test "each kind of mistake is told apart" {
  expect finding("grant = None", [[1]]).disagreement
    == Disagreement { expected: 1, mistake: :no_grant }

  expect finding("grant = 2", [[1]]).disagreement.mistake == :not_requested(2)
  expect finding("grant = 2", [[1, 2]]).disagreement.mistake == :out_of_turn(2)
  expect finding("grant = 3", [[1]]).disagreement.mistake == :returned("3")
  expect finding("1 / 0", [[1]]).disagreement.mistake == :raised("ZeroDivisionError at line 9")
  expect finding("grant = 0", [[]]).disagreement
    == Disagreement { expected: none, mistake: :not_requested(0) }
}

test "an exception's message isn't part of the disagreement" {
  flaw = "assert not requests[1], self.cycle"
  expect finding(flaw, [[1]]).disagreement == finding(flaw, [[0], [1]]).disagreement
}

test "a model that hangs doesn't pass" {
  fake_next_replay([])
  expect run(Model.load(round_robin, Bus(2)), history_of(2, [[1]])) fails Hung {
    cycle: 1,
    requests: [false, true],
  }
}

test "a decision is still due after its request is withdrawn" {
  bus = Bus { requesters: 3, latency: 2 }
  history = history_of(3, [[1], [], []])
  expect run(model_for(bus), history) is :agreed(_)

  gated = model_for(bus, "grant = grant if any(requests) else None")
  found = finding_in(gated, history)
  expect found.history == history
  expect found.disagreement == Disagreement { expected: 1, mistake: :no_grant }
}

test "a wrong grantee is judged by the cycle of the decision, and nobody asserts before reset" {
  (cycles, mistake): (List<List<Int>>, Mistake) = each(
    ([[0, 1], [2]], :out_of_turn(1)),
    ([[0], [1, 2]], :not_requested(1)),
    ([[1, 2]], :not_requested(1)),
  )

  model = model_for(Bus { requesters: 3, latency: 1 }, "grant = 1 if requests[2] else grant")
  found = finding_in(model, history_of(3, cycles))
  expect found.disagreement.mistake == mistake
}

// Calls can come to Python on any of its threads. That's rare in an audit, but sure to happen if
// several slow replays run at once. The model runs `start` as it starts, and `use` in each cycle.
fn agrees_on_busy_threads(start: Str, use: Str, lengths: [Int]) -> Bool {
  source = """
    import sqlite3, threading, time
    from contextvars import ContextVar
    class Arbiter:
        def __init__(self, requesters):
            {start}

        def step(self, requests):
            time.sleep(0.001)
            {use}
    """

  model = Model.load(source, Bus(1))
  outcomes = tasks.map(lengths, cycles => run(model, List.filled(cycles, [false])))
  outcomes.all(outcome => outcome is :agreed(_))
}

test "a correct model that keeps a database agrees with the rule" {
  start = "self.trace = sqlite3.connect(':memory:')"
  expect agrees_on_busy_threads(start, "self.trace.execute('select 1')", [20, 30, 40, 50])
}

// What a model may have that belongs to the thread on which it started.
table ThreadBound | start: Str                                       | use: Str {
  identity        | "self.id = threading.get_ident()"                | "assert self.id == threading.get_ident()"
  local           | "self.it = threading.local(); self.it.x = 0"     | "self.it.x"
  context         | "self.it = ContextVar('x'); self.it.set(0)"      | "self.it.get()"
  lock            | "self.it = threading.RLock(); self.it.acquire()" | "assert self.it.acquire(False)"
}

type Length = Int where 0 <= it <= 8

test "whatever a model ties to its thread is there in every cycle" (
  bound: ThreadBound,
  lengths: [Length; 4],
) {
  expect agrees_on_busy_threads(bound.start, bound.use, lengths.map(length => Int(length)))
}
