// Shrinks the history of a finding. Every candidate is replayed on a fresh model, and is only kept
// if it shows the same disagreement.
import ./cuts { Cut }
import ./model { Model }
import ./replay { Finding, History, Hung }

// Effort is counted in cycles and not in seconds, so that a report is the same on any machine.
// Starting a fresh model takes about as long as this many.
const effort_to_start = 10

// Why the shrinker stopped early.
pub type Stop = out_of_effort | model_hung

pub data Shrunk { finding: Finding, stop: Stop? }

type Shrinker { best: Finding, effort_left: Size }
  claim every method {
    @best.disagreement == old @best.disagreement and @best.history.size <= old @best.history.size
  }

// Returns none if the model doesn't repeat itself, since no history is then sure to show anything.
pub fn run(model: Model, original: Finding, effort: Size) -> Shrunk? {
  // The result is no longer than the original, and shows the same disagreement.
  claim if succeeds and result is some(shrunk) {
    shrunk.finding.disagreement == original.disagreement
      and shrunk.finding.history.size <= original.history.size
  }

  // It has just been replayed once more, exactly as it's returned.
  claim if succeeds and result is some(shrunk) {
    last replay.run(history: shrunk.finding.history) returned :disagreed(again)
      and again == shrunk.finding
  }

  var shrinker = Shrinker { best: original, effort_left: effort }, stop: Stop? = none
  shrinker.cut_down(model) catch Stop(reason) { stop = reason }

  outcome = replay.run(model, shrinker.best.history) catch Hung(_) { return none }
  :disagreed(finding) = outcome else return none
  if finding.history != shrinker.best.history or finding.disagreement != original.disagreement {
    return none
  }

  Shrunk { finding, stop }
}

// Goes on until no single cycle or request can be removed.
fn Shrinker.cut_down(edit self, model: Model) {
  loop {
    before = copy @best.history
    for cut in Cut.all { @cut_with(model, cut) }
    if @best.history == before { return }
  }
}

// Tries to remove all of the cut's parts, then each half of them, and so on down to single parts.
fn Shrinker.cut_with(edit self, model: Model, cut: Cut) {
  var count = cut.count(@best.history), width = count
  while width > 0 {
    var from = 0
    while from < count {
      if @attempt(model, cut.apply(@best.history, from, min(from + width, count))) {
        count = cut.count(@best.history)
      } else {
        from += width
      }
    }

    width /= 2
  }
}

// Returns whether the candidate shows the disagreement, in which case it's the new best.
fn Shrinker.attempt(edit self, model: Model, candidate: History) -> Bool {
  require candidate.size <= @best.history.size

  @effort_left =
    Size.of(@effort_left - effort_to_start - candidate.size) else fail Stop.out_of_effort
  outcome = replay.run(model, candidate) catch Hung(_) { fail Stop.model_hung }
  :disagreed(finding) = outcome else return false
  if finding.disagreement != @best.disagreement { return false }

  @best = finding
  true
}
