import ./model { Simulator }
import ./samples {
  counter_overflow, fake_next_replay, finding_in, fixed_priority, history_of, model_for,
  parks_when_idle, tires_after,
}
import ./traffic

const plenty = 200_000

fn shrink(model: Model, history: History, effort: Size = plenty) -> Shrunk {
  run(model, finding_in(model, history), effort) else panic("the model didn't repeat itself")
}

test "cycles and requests that don't matter are removed" {
  history = history_of(4, [[], [3], [2], [], [0, 1, 3], [0, 2]])
  expect shrink(Model.load(fixed_priority, Bus(4)), history).finding.history
    == history_of(4, [[2], [0, 3]])
}

test "an idle cycle that matters is kept" {
  history = history_of(4, [[0, 1, 2], [1, 2], [], [], [0, 1, 2, 3]])
  expect shrink(Model.load(parks_when_idle, Bus(4)), history).finding.history
    == history_of(4, [[1], [], [0, 2]])
}

test "a fault that takes 32 grants to one line shrinks to those and one more cycle" {
  set_time_limit(120s)
  model = Model.load(counter_overflow, Bus(4))
  history = traffic.generate(Bus(4), 200, 1, each(1..6)) + List.filled(200, List.filled(4, true))
  expect shrink(model, history).finding.history.size == 33
}

test "a spare lap of a counter is removed, whatever its length" {
  lap = each(7, 10, 13)
  model = model_for(Bus(32), "grant = None if self.cycle % {lap} == 0 and all(requests) else grant")
  history = List.filled(2 * lap - 1, List.filled(32, false)) + [List.filled(32, true)]
  expect shrink(model, history).finding.history.size == lap
}

test "a busy history, from which no cycle can go at first, shrinks with little effort" {
  model = model_for(Bus(128), "grant = 0 if grant == 127 and requests[0] else grant")
  shrunk = shrink(model, List.filled(128, List.filled(128, true)), effort: 10_000)
  expect shrunk.finding.history.size == 2
}

test "it doesn't slip to another disagreement that has a shorter history" {
  model =
    model_for(Bus(2), "grant = None if self.cycle == 3 or requests == [False, True] else grant")
  shrunk = shrink(model, history_of(2, [[0, 1], [0, 1], [0, 1]]))
  expect shrunk.finding.disagreement.expected == 0
  expect shrunk.finding.history == history_of(2, [[], [], [0]])
}

test "it finds a shorter history that no removal leads to" {
  model = model_for(Bus(4), tires_after(3, grant: "None"))
  shrunk = shrink(model, history_of(4, [[0], [1], [1], [0]]))
  expect shrunk.finding.history == history_of(4, [[0, 1, 2, 3]]) and shrunk.is_shortest()
}

test "on a wide bus it searches among the requesters involved, and doesn't claim the shortest" {
  // If both assert twice, the second grant is 50's. It takes a third cycle for it to be 7's.
  (victim, cycles) = each((50, 2), (7, 3))
  model = model_for(Bus(64), tires_after(3, grant: "None"))
  shrunk = shrink(model, history_of(64, [[7], [50], [50], [victim]]))
  expect shrunk.finding.history.size == cycles
    and shrunk.ruled_out == 0
    and not shrunk.is_shortest()
}

// A model for two requesters that folds them into a checksum, and drops its grant when that's 0.
data Checksum { factor: Residue, weight: Residue, start: Residue }
type Residue = Int where 0 <= it < 5

fn Checksum.model(self) -> Model {
  update =
    "(vars(self).get('sum', {@start}) * {@factor} + requests[0] + {@weight} * requests[1]) % 5"
  model_for(Bus(2), "self.sum = {update}; grant = grant if self.sum else None")
}

// Works out, without the shrinker or the Python, how soon it can first drop a grant to `victim`.
fn Checksum.fewest_cycles(self, victim: Int) -> Int {
  var states = Set.of([(Int(@start), 1)])
  for cycles in 1..=10 {
    var next = Set<(Int, Int)>()
    for (sum, previous) in states {
      for lines in [[0, 0], [0, 1], [1, 0], [1, 1]] {
        new_sum = (sum * @factor + lines[0] + @weight * lines[1]) % 5
        grant = [1 - previous, previous].first_where(requester => lines[requester] == 1)
        if new_sum == 0 and grant == victim { return cycles }
        if new_sum != 0 or grant is none { next.add((new_sum, grant else previous)) }
      }
    }

    states = next
  }

  panic("it never drops that grant")
}

test "the result is as short as any history can be" (checksum: Checksum, seed: u8) {
  model = checksum.model()
  :disagreed(original) = replay.run(model, traffic.generate(Bus(2), 60, seed, 1)) else return
  shrunk = run(model, original, plenty) else panic("the model didn't repeat itself")
  victim = original.disagreement.expected else panic("it dropped no grant")
  expect shrunk.is_shortest() and shrunk.finding.history.size == checksum.fewest_cycles(victim)
  expect finding_in(checksum.model(), shrunk.finding.history).disagreement == original.disagreement
}

// The longest of these costs more than `little` to replay just once.
type Padding = Int where 0 <= it <= 1500
const little = 1000

test "on a narrow bus, a short counterexample is found however far apart its cycles were" (
  padding: Padding,
) {
  model = model_for(Bus(2), "grant = None if grant == 1 and 0 in self.past[:1] else grant")
  history = history_of(2, [[0]]) + List.filled(padding, [false, false]) + history_of(2, [[1]])
  shrunk = shrink(model, history, effort: little)
  expect shrunk.finding.history == history_of(2, [[0], [1]]) and shrunk.is_shortest()
}

test "on a wide bus, whatever came before a fault is dropped" (padding: Padding, seed: u8) {
  model = model_for(Bus(16), "grant = None if grant == 15 else grant")
  others = traffic.generate(Bus(15), padding, seed, 1).map(requests => requests + [false])
  last = history_of(16, [[15]])
  expect shrink(model, others + last, effort: little).finding.history == last
}

test "when its effort runs out, it keeps what it has" {
  history = history_of(2, [[], [0], [0, 1]])
  shrunk = shrink(Model.load(fixed_priority, Bus(2)), history, effort: 0)
  expect shrunk.finding.history == history
    and not shrunk.is_shortest()
    and shrunk.ending is :confirmed
}

test "when the model hangs on a candidate, it keeps what it has" {
  model = Model.load(fixed_priority, Bus(2))
  original = finding_in(model, history_of(2, [[], [0], [0, 1]]))
  fake_next_replay([])
  expect run(model, original, plenty)
    == Shrunk { finding: original, ruled_out: 0, ending: :confirmed_after_hang }
}

test "when a hang also keeps the last replay from ending, it keeps what it has, unconfirmed" {
  model = Model.load(fixed_priority, Bus(2))
  original = finding_in(model, history_of(2, [[], [0], [0, 1]]))
  for _ in 0..2 {
    if each(true, false) { Simulator.run.answer_next(:canceled) } else { fake_next_replay([]) }
  }

  expect run(model, original, plenty)
    == Shrunk { finding: original, ruled_out: 0, ending: :unconfirmed_after_hang }
}

test "a model that can't start again hasn't repeated itself" {
  model = Model.load(fixed_priority, Bus(2))
  original = finding_in(model, history_of(2, [[0], [0, 1]]))
  Simulator.run.answer_next(:failed(:raised("RuntimeError at line 1", "already set up")))
  expect run(model, original, each(0, plenty)) is none
}

test "a model that doesn't repeat itself has no counterexample" {
  model = model_for(Bus(2))
  fake_next_replay([none])
  expect run(model, finding_in(model, history_of(2, [[0]])), plenty) is none
}

test "it rules out just the lengths that it had the effort to try in full" {
  // It starts on the histories of 1, 2 and 3 cycles if it has 44, 192 and 832 left. Those of 1
  // cycle use up just 22, since two of the four are dismissed without the model.
  (effort, ruled_out) = each((43, 0), (44, 1), (213, 1), (214, 2), (2000, 3))
  model = model_for(Bus(2), "grant = None if self.cycle == 4 else grant")
  var shrinker = Shrinker {
    best: finding_in(model, history_of(2, [[], [], [], [0]])),
    effort_left: effort,
  }

  has_found = shrinker.search(model) catch OutOfEffort(_) { false }
  expect not has_found and shrinker.ruled_out == ruled_out
}

test "a last replay that hangs, stops early or makes another mistake confirms nothing" {
  model = model_for(Bus(2), "grant = None if self.cycle == 2 else grant")
  original = finding_in(model, history_of(2, [[0], [0]]))
  grants: List<Size?> = each([], [none], [0, 1])
  fake_next_replay(grants)
  expect run(model, original, 0) is none
}

test "a dropped grant shrinks to its request and the latency, and is known to be the shortest" {
  bus = Bus { requesters: each(3, 64), latency: each(1, 16), burst: :at_most(4), first: 1 }
  model = model_for(bus, "grant = None if grant == 2 else grant")
  shrunk = shrink(model, List.filled(30, List.filled(bus.requesters, true)))
  expect shrunk.finding.history == history_of(bus.requesters, [[2]] + List.filled(bus.latency, []))
  expect shrunk.is_shortest()
}

test "a grant that isn't due may show before the latency is over, so those lengths are tried" {
  model = model_for(Bus { requesters: 2, latency: 8 }, tires_after(3, grant: "0"))
  shrunk = shrink(model, history_of(2, [[0], [0], [1], [1]]))
  expect shrunk.finding.history == history_of(2, [[0, 1], [0, 1]]) and shrunk.is_shortest()
}

type Width2To16 = Int where 2 <= it <= 16
type Delay = Int where 1 <= it <= 16
type Burst1To32 = Int where 1 <= it <= 32

// The busy cycles only decide who is due, and the effort wouldn't pay for removing them in turn.
test "a fault that one request shows shrinks to that, however busy the bus was before" (
  requesters: Width2To16,
  latency: Delay,
  burst: Burst1To32,
  first: u8,
  busy: Padding,
) {
  set_time_limit(120s)
  bus = Bus { requesters, latency, burst: :at_most(burst), first: Int(first) % requesters }
  mistake = ["None", "0.5", "1 / 0"][busy % 3]
  model = model_for(bus, "grant = grant if grant is None or requests[grant] else {mistake}")
  history =
    List.filled(latency + busy, List.filled(requesters, true)) + [List.filled(requesters, false)]

  shrunk = shrink(model, history, effort: 3000)
  expect shrunk.finding.history.size == latency + 1 and shrunk.is_shortest()
}
