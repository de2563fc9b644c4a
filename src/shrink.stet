// Shrinks the history of a finding. Every candidate is replayed on a fresh model, and is only kept
// if it shows the same disagreement.
part proofs/shrink

import ./bus { Bus, alone, idle_cycle }
import ./cuts { Cut }
import ./model { Design, Hung, Model, ModelError }
import ./reference { decisions, grants_due }
import ./replay { Disagreement, Finding, History }

// Effort is counted in cycles and not in seconds, so that a report is the same on any machine.
// Starting a fresh model takes about as long as this many.
const effort_to_start = 10

type OutOfEffort {}

// Whether the best history was confirmed by a last replay, and whether a hang cut the search short.
pub type Ending =
  | confirmed
  | confirmed_after_hang
  | unconfirmed_after_hang  // A model that's still stuck in a candidate can block the last replay.

pub data Shrunk {
  finding: Finding,
  ruled_out: Size,  // No history of this many cycles or fewer shows the disagreement.
  ending: Ending,
}

pub fn Shrunk.is_shortest(self) -> Bool { @finding.history.size <= @ruled_out + 1 }

// Whether a fresh model has been replayed, with this as the result.
pub spec fn was_found(finding: Finding) -> Bool {
  any replay.run(_, _) returned :disagreed(found) { found == finding }
}

// Whether this history has been replayed on a fresh model, and didn't show the disagreement.
pub spec fn was_tried_in_vain(history: [List<Bool>], disagreement: Disagreement) -> Bool {
  any replay.run(_, tried) returned outcome {
    tried == history
      and not (outcome is :disagreed(finding) and finding.disagreement == disagreement)
  }
}

// Whether that's so of every history, of this many cycles or fewer, on which any model at all could
// show the disagreement.
pub spec fn is_ruled_out(cycles: Int, bus: Bus, disagreement: Disagreement) -> Bool {
  every other: Finding {
    if other.disagreement == disagreement and other.history.size <= cycles and other.bus == bus {
      was_tried_in_vain(other.history, disagreement)
    }
  }
}

type Shrinker { best: Finding, effort_left: Size, ruled_out: Size = 0 }
  claim every method {
    @best.disagreement == old @best.disagreement and @best.history.size <= old @best.history.size
  }

  claim every method { @best.bus == old @best.bus }
  claim every method { @best == old @best or was_found(@best) }
  claim every method { @effort_left <= old @effort_left }

// Returns none if the model doesn't repeat itself, since no history is then sure to show anything.
pub fn run(model: Model, original: Finding, effort: Size) -> Shrunk? {
  require original.bus == model.bus

  // Nothing that the model does here can cost the audit its verdict.
  claim succeeds

  // The result is no longer than the original, and shows the same disagreement.
  claim if succeeds and result is some(shrunk) {
    shrunk.finding.disagreement == original.disagreement
      and shrunk.finding.history.size <= original.history.size
      and shrunk.finding.bus == model.bus
  }

  // It has just been replayed once more, exactly as it's returned, unless a hang prevented that.
  claim if succeeds and result is some(shrunk) {
    if shrunk.ending is :unconfirmed_after_hang {
      shrunk.finding == original or was_found(shrunk.finding)
    } else {
      last replay.run(history: shrunk.finding.history) returned :disagreed(again)
        and again == shrunk.finding
    }
  }

  // No length is ruled out until all of its histories, and all shorter ones, have been tried.
  claim if succeeds and result is some(shrunk) {
    is_ruled_out(shrunk.ruled_out, model.bus, original.disagreement)
  }

  claim if succeeds and result is some(shrunk) and shrunk.is_shortest() {
    is_ruled_out(shrunk.finding.history.size - 1, model.bus, original.disagreement)
  }

  // Every candidate is tried on a bus of the model's width.
  claim before Design.arbiter(_, requesters) { requesters == model.bus.requesters }

  var shrinker = Shrinker { best: original, effort_left: effort }
  run_stages(edit shrinker, model, effort) catch failure {
    return match failure {
      Hung(_) | ModelError(:hung_at_start) => shrinker.confirm(model, has_hung: true)
      ModelError(:cannot_start(_)) => none
    }
  }

  shrinker.confirm(model, has_hung: false)
}

// Removing parts of a long history can use up any amount of effort, so each stage has its own.
fn run_stages(edit shrinker: Shrinker, model: Model, effort: Size) {
  proved require shrinker.ruled_out == 0

  shrinker.remove_parts(model) catch OutOfEffort(_) {}
  shrinker.effort_left = effort
  shrinker.try_shorter_histories(model) catch OutOfEffort(_) {}
}

// The first stage.
fn Shrinker.remove_parts(edit self, model: Model) {
  // Most faults only need the last few cycles, so tails come first.
  @keep_shortest_tail(model, cheap_tail_count(@best.history))
  @keep_shortest_winning_tail(model)
  @cut_down(model)
}

// The second stage. A history that the search finds may still have requests to spare.
fn Shrinker.try_shorter_histories(edit self, model: Model) {
  proved require @ruled_out == 0

  if @search(model) { @cut_down(model) }
}

// Replays the best history once more. Returns none if the model doesn't repeat itself.
fn Shrinker.confirm(self, model: Model, has_hung: Bool) -> Shrunk? {
  outcome = replay.run(model, @best.history) catch _ {
    if not has_hung { return none }
    return Shrunk { finding: @best, ruled_out: @ruled_out, ending: :unconfirmed_after_hang }
  }

  :disagreed(finding) = outcome else return none
  if finding.history != @best.history or finding.disagreement != @best.disagreement { return none }

  ending: Ending = if has_hung { :confirmed_after_hang } else { :confirmed }
  Shrunk { finding, ruled_out: @ruled_out, ending }
}

// This many tails, each a cycle longer than the last, cost about one replay of the whole history.
fn cheap_tail_count(history: History) -> Size { history.size.isqrt() }

// Tries to remove everything, then halves, and so on down to single parts, and starts again until
// nothing can be removed. The cuts take turns at each size, since one that has nothing to gain yet
// would spend all of the effort on its way down.
fn Shrinker.cut_down(edit self, model: Model) {
  loop {
    before = copy @best.history
    var pieces = 1
    loop {
      // The other cuts were down to single parts in an earlier round.
      useful = Cut.all.filter(cut => cut.count(model.bus, @best.history) > pieces / 2)
      if useful.is_empty() { break }
      for cut in useful { @remove_pieces(model, cut, pieces) }
      pieces *= 2
    }

    // If a model's counter has gone round twice, only removing exactly one lap keeps the
    // disagreement.
    @keep_shortest_tail(model, @best.history.size)
    if @best.history == before { return }
  }
}

// Tries the history's last cycle alone, then its last two, and so on below `limit`.
fn Shrinker.keep_shortest_tail(edit self, model: Model, limit: Size) {
  for length in 1..limit {
    if @attempt(model, @best.history.last_items(length)) { return }
  }
}

// From reset, a busy tail's grants go to other requesters, and so show another disagreement. This
// tries the last few decisions with just the requests that won them, which the rule has to repeat.
fn Shrinker.keep_shortest_winning_tail(edit self, model: Model) {
  winners = decisions(model.bus, @best.history)

  // A tail has to reach back to the decision that was due in its last cycle, and has to be shorter
  // than the history.
  shortest = model.bus.latency + 1
  for length in shortest..min(shortest + cheap_tail_count(@best.history), winners.size) {
    tail = winners.last_items(length).map(winner => alone(winner, model.bus.requesters))
    if @attempt(model, tail) { return }
  }
}

// Splits the cut's parts into this many pieces, and tries to remove each in turn.
fn Shrinker.remove_pieces(edit self, model: Model, cut: Cut, pieces: Int) {
  var count = cut.count(model.bus, @best.history), from = 0
  width = count.ceil_div(pieces)
  while from < count {
    if @attempt(model, cut.apply(model.bus, @best.history, from, min(from + width, count))) {
      count = cut.count(model.bus, @best.history)
    } else {
      from += width
    }
  }
}

// Removing parts can get stuck on a history that isn't the shortest, so this tries every shorter
// one, in order of length. Returns whether it found one.
fn Shrinker.search(edit self, model: Model) -> Bool {
  proved require @ruled_out == 0
  claim is_ruled_out(@ruled_out, model.bus, @best.disagreement)

  everyone = List.filled_by(model.bus.requesters, requester => requester)
  involved = everyone.filter(requester => @best.history.any(requests => requests[requester]))

  // No one is due until the latency is over, so a disagreement over a grant can't show before then.
  if @best.disagreement.expected is not none { @ruled_out = model.bus.latency }
  for length in @ruled_out + 1..@best.history.size {
    invariant @ruled_out == length - 1
      or effort_for_all(model.bus.requesters, length) > @effort_left

    proof longer_costs_more(model.bus.requesters, length)
    if @affordable_count(everyone.size, length) is some(count) {
      if @try_all(model, everyone, length, count) { return true }
      proof all_are_numbered(length, model.bus.requesters)
      @ruled_out = length  // The shorter lengths cost less, so they were all tried too.
    } else {
      // This rules nothing out, but it's the likeliest place for a shorter history on a wide bus.
      count = @affordable_count(involved.size, length) else fail OutOfEffort {}
      if @try_all(model, involved, length, count) { return true }
    }
  }

  false
}

// How many histories of this length there are, or none if there isn't the effort to try them all.
fn Shrinker.affordable_count(self, requesters: Size, length: Size) -> Int? {
  claim (result is not none) == (effort_for_all(requesters, length) <= @effort_left)
  claim if result is some(count) { count == Int(2).power(requesters * length) }

  proof if requesters * length >= 63 { power_grows_with_exponent(2, 63, requesters * length) }
  count = try 2.checked_pow(try requesters.checked_mul(length))
  if count <= @effort_left / (effort_to_start + length) { count } else { none }
}

fn Shrinker.try_all(edit self, model: Model, active: [Int], length: Size, count: Int) -> Bool {
  spec is_everyone = active == range_list(0, model.bus.requesters)
  claim if succeeds and not result and is_everyone {
    were_tried_below(count, length, model.bus, @best.disagreement)
  }

  for number in 0..count {
    // A dismissed history can't be a Finding's with this disagreement, so it needn't be replayed.
    invariant if is_everyone {
      were_tried_below(number, length, model.bus, @best.disagreement)
    }

    candidate = numbered_history(number, active, length, model.bus.requesters)

    // Most candidates can be dismissed without the model.
    if grants_due(model.bus, candidate)[length - 1] == @best.disagreement.expected
        and @attempt(model, candidate) {
      return true
    }
  }

  false
}

// The bits of `number` say which of the active requesters assert in each cycle.
fn numbered_history(number: Int, active: [Int], length: Size, requesters: Size) -> History {
  // If all of them are active, every history is made from its own number.
  spec is_everyone = active == range_list(0, requesters)
  claim every wanted: History {
    if is_everyone and has_number(wanted, number, length, requesters) { result == wanted }
  }

  var history = List.filled(length, idle_cycle(requesters)), bits = number
  for cycle, edit requests in history {
    invariant every wanted: History {
      if is_everyone and has_number(wanted, number, length, requesters) {
        bits == number_of(wanted, cycle, 0) and history[..cycle] == wanted[..cycle]
      }
    }

    for place, requester in active {
      invariant every wanted: History {
        if is_everyone and has_number(wanted, number, length, requesters) {
          bits == number_of(wanted, cycle, place) and requests[..place] == wanted[cycle][..place]
        }
      }

      requests[requester] = bits % 2 == 1
      bits /= 2
    }
  }

  history
}

// Returns whether the candidate shows the disagreement, in which case it's the new best.
fn Shrinker.attempt(edit self, model: Model, candidate: History) -> Bool {
  require candidate.size <= @best.history.size, @best.bus == model.bus
  claim if succeeds and not result { was_tried_in_vain(candidate, @best.disagreement) }

  @effort_left = Size.of(@effort_left - effort_to_start - candidate.size) else fail OutOfEffort {}
  :disagreed(finding) = replay.run(model, candidate) else return false
  if finding.disagreement != @best.disagreement { return false }

  @best = finding
  true
}
