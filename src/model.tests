// These tests run the real Python, in its sandbox.
import glue { Paused }
import sim
import tasks
import ./samples { history_of, model_for, round_robin, source_for }

fn first_answer(flaw: Str) -> Answer {
  model_for(Bus(2), flaw).step_through([[true, true]], [none]).wrong else :granted(none)
}

// Whether a fresh arbiter gives these grants while everybody asserts.
fn Model.gives(self, grants: [Size?]) -> Bool {
  busy = List.filled(grants.size, List.filled(@bus.requesters, true))
  @step_through(busy, grants) == Score { right: grants.size }
}

test "each arbiter keeps its own pointer from cycle to cycle" {
  model = Model.load(round_robin, Bus(3))
  history = history_of(3, [[0, 1, 2], [], [0, 1, 2]])
  expect tasks.all(() => model.step_through(history, [0, none, 1]), () => model.gives([0]))
    == (Score { right: 3 }, true)
}

// Python's ways for an object to make the function `following` its `step` from now on.
const changes_of_state: List<Text> = [
  "self.step = following.__get__(self)",
  "self.__class__ = type('State', (), dict(step=following))",
  "Arbiter.step = following",
  "Arbiter.step = property(following.__get__)",
  "self.__class__ = type('Proxy', (), dict(__getattr__=lambda it, _: following.__get__(it)))",
]

test "each cycle is answered by the state that the model is in by then" (grants: [u8; 6]) {
  source = """
    def state(grants):
        def step(self, requests):
            following = state(grants[1:])
            {changes_of_state[each(0..changes_of_state.size)]}
            return grants[0]
        return step

    class Arbiter:
        def __init__(self, requesters): pass
        step = state({grants.map(grant => Int(grant))})
    """

  expect Model.load(source, Bus(256)).gives(grants.map(grant => some(Size(grant))))
}

test "a fresh arbiter doesn't see an earlier one's globals" {
  model =
    Model.load("seen = []\n" + source_for(Bus(2), "grant = len(seen); seen.append(0)"), Bus(2))
  for _ in 0..2 { expect model.gives([0, 1]) }
}

// Python that makes tables of 12 MB, and won't start if the earlier models' would fill 150 MB.
fn counts_its_tables(test_name: Str) -> Text {
  """
    import sys, weakref
    class Table(bytearray):
        __hash__ = object.__hash__

    def table():
        alive = vars(sys).setdefault("tables of {test_name}", weakref.WeakSet())
        assert len(alive) <= 12, "old tables fill memory"
        alive.add(made := Table(12_000_000))
        return made

    """
}

fn start_many_times(source: Str, starts: Size) {
  model = Model.load(source, Bus(2))
  for _ in 0..starts { expect model.gives([0]) }
}

test "old models' global tables don't pile up" {
  start_many_times(counts_its_tables("globals") + "ROM = table()\n" + source_for(Bus(2)), 104)
}

test "a model that fakes the clock can still be started again" {
  source = """
    import time
    class Arbiter:
        def __init__(self, requesters):
            vars(time).setdefault("real", time.monotonic)
            time.monotonic = None

        def step(self, requests):
            time.monotonic = time.real
            return 0
    """

  model = Model.load(source, Bus(2))
  expect model.gives([])  // This one leaves the clock faked.
  expect model.gives([0])
}

// Where a model can keep a table. The last three have the standard library refer to it.
table Place   | python: Str {
  global      | "ROM = table()"
  class_field | "Arbiter.rom = table()"
  object      | "Arbiter = lambda n, new=Arbiter: (it := new(n), setattr(it, 'rom', table()))[0]"
  ring        | "ring = [table()]; ring.append(ring); del ring"
  default     | "def look_up(rom=table()): pass"
  cache       | "import functools; rom = functools.cache(table); rom()"
  log_filter  | "import logging; logging.root.addFilter(lambda _, rom=table(): True)"
  type_hint   | "import typing; typing.Optional[type('Rom', (), dict(data=table()))]"
  hook        | "import code; code.interact = lambda rom=table(): None"
}

test "wherever a model keeps a table, only a few copies are ever alive" {
  set_time_limit(120s)
  place = each(Place.all)

  // These many other objects age a table into each of the collector's three generations.
  clutter = each(0, 1000, 20_000)
  rest = "\n{place.python}\nclutter = [[] for _ in range({clutter})]"
  start_many_times(counts_its_tables(place.name) + source_for(Bus(2)) + rest, 20)
}

table LogSetup   | python: Str {
  handler        | "log.addHandler(logging.NullHandler())"
  filter         | "log.addFilter(bool)"
  level          | "log.setLevel(logging.DEBUG)"
  no_propagation | "log.propagate = False"
  disabled       | "log.disabled = True"
  basic_config   | "logging.basicConfig()"
  all_disabled   | "logging.disable()"
  logger_class   | "logging.setLoggerClass(type('Own', (logging.Logger,), dict()))"
  record_factory | "logging.setLogRecordFactory(dict)"
}

test "a fresh arbiter finds logging as a new Python would" (setups: List<LogSetup>) {
  name = each("", "bus", "bus.arbiter")
  top = """
    import logging
    log = logging.getLogger("{name}")
    assert not (log.hasHandlers() or log.filters or log.disabled) and log.propagate
    assert log.isEnabledFor(logging.WARNING) and not log.isEnabledFor(logging.INFO)
    assert logging.getLoggerClass() is logging.Logger
    assert logging.getLogRecordFactory() is logging.LogRecord
    {setups.map(setup => "{setup.python}").join("\n")}

    """

  model = Model.load(top + source_for(Bus(2)), Bus(2))
  for _ in 0..2 { expect model.gives([0]) }
}

test "a model can be a dataclass" {
  source = """
    from __future__ import annotations
    from dataclasses import dataclass
    @dataclass
    class Arbiter:
        requesters: int
        def step(self, requests): return self.requesters - 1
    """

  expect Model.load(source, Bus(2)).gives([1])
}

test "an answer that isn't a requester or None is a fault" {
  for value in ["2", "-1", "True", "1.0"] {
    expect first_answer("grant = {value}") == :faulted(:returned(value))
  }

  expect first_answer("requests.append(True); grant = 2") == :faulted(:returned("2"))
  expect first_answer("grant = 10 ** 5000") == :faulted(:returned("a value of type int"))
  expect first_answer("grant = [0, 1]") == :faulted(:returned("a value of type list"))
  expect first_answer("grant = object()") == :faulted(:returned("a value of type object"))
}

test "an exception is a fault, which names its line" {
  expect first_answer("requests[2]")
    == :faulted(:raised("IndexError at line 9", "list index out of range"))

  expect first_answer("raise SystemExit(0)") == :faulted(:raised("SystemExit at line 9", "0"))
  expect first_answer(`raise OSError("\ud800")`) == :faulted(:raised("OSError at line 9", `\ud800`))
}

test "an exception whose message can't be had is still a fault" {
  broken = `type("Stall", (Exception,), dict(__str__=lambda self: 3))`
  expect first_answer("raise {broken}()") == :faulted(:raised("Stall at line 9", ""))
}

test "a grant is judged by its value, whatever its class overrides" {
  expect first_answer(`grant = type("Line", (int,), dict(__int__=lambda self: 99))(1)`)
    == :granted(1)
  expect first_answer(`grant = type("Line", (int,), dict(__lt__=lambda *_: True))(2)`)
    == :faulted(:returned("2"))

  // An address would differ on each replay, so the disagreement would never be the same.
  expect first_answer(`grant = type("Line", (int,), dict(__repr__=object.__repr__))(2)`)
    == :faulted(:returned("2"))

  expect first_answer(`grant = type("Level", (float,), dict(__repr__=lambda self: 1 / 0))(2)`)
    == :faulted(:returned("2.0"))

  expect first_answer(`grant = type("Wire", (), dict(__getattribute__=lambda *_: 1 / 0))()`)
    == :faulted(:returned("a value of type Wire"))
}

test "a model that can't start says why" {
  expect Model.load("\nclass", Bus(2)) fails :cannot_start(
    :raised("SyntaxError at line 2", "invalid syntax")
  )

  expect Model.load("", Bus(2)).gives([]) fails :cannot_start(:raised("AttributeError", _))
  expect Model.load("Arbiter = int", Bus(2)).gives([]) fails :cannot_start(
    :raised("AttributeError", _)
  )
  expect Model.load("import no_such_module", Bus(2)).gives([]) fails :cannot_start(
    :raised("ModuleNotFoundError at line 1", _)
  )
}

test "a model that hangs as it starts is given up on" {
  Simulator.run.answer_next(:canceled)
  expect Model.load(round_robin, Bus(2)).gives([]) fails :hung_at_start
}

test "a grant that's out of range can't get in, even if the glue lets it by" {
  sim.allow_panics(1)
  Simulator.run.answer_next(:next(Paused.made_up(), none))

  // A negative grant doesn't fit its type, so it arrives as :malformed.
  Simulator.run_next.answer_next(
    if each(true, false) { :next(Paused.made_up(), :granted(2)) } else { :malformed }
  )

  expect tasks.isolated(() => first_answer("pass") is :granted(_)) fails tasks.StopReport { .. }
}
