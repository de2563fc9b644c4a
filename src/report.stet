// Words an audit's verdict.
import printf
import unicode
import ./audit { Summary }
import ./bus { Bus }
import ./model { Fault }
import ./reference { grants_due }
import ./replay { Finding }
import ./rule { grant_in }
import ./script { Count, Remarked, Stretch }
import ./setting
import ./shrink { Shrunk }

pub fn passed(bus: Bus, summary: Summary) -> Text {
  // It ends with a table, whose headings are followed by each requester's own numbers.
  claim any unicode.format_table(cells, _) returned laid_out {
    result.ends_with(laid_out)
      and cells.size == summary.services.size + 1
      and cells[0] == ["requester", "grants", "longest wait"]
      and every requester, service in summary.services {
        cells[requester + 1] == [
          signed_decimal(requester),
          decimal_with_commas(service.grants),
          decimal_with_commas(service.longest_wait),
        ]
      }
  }

  var rows: List<List<Text>> = [["requester", "grants", "longest wait"]]
  for requester, service in summary.services {
    rows.push(["{requester}", service.grants.with_commas(), service.longest_wait.with_commas()])
  }

  extent = "{counted(summary.cycles, "cycle")} of {counted(summary.patterns, "pattern")}"
  bound = counted(summary.services.size - 1, "other grant")
  "PASS: the model gave the rule's grant in {extent}.\n"
    + "A requester may wait for at most {bound}.\n"
    + (if bus.has_default_timing() { "\n" } else { "{wait_in_cycles(bus)}\n\n" })
    + unicode.format_table(rows, [:right, :right, :right])
}

fn wait_in_cycles(bus: Bus) -> Text {
  claim if bus.burst is :at_most(cycles) {
    wait = (bus.requesters - 1) * cycles + bus.latency
    noun = if wait == 1 { " cycle." } else { " cycles." }
    bus.max_wait_cycles() == wait and result.bytes.ends_with(" " + decimal_with_commas(wait) + noun)
  }

  timing = "With latency {bus.latency}, burst {bus.burst} and first {bus.first}"
  cycles =
    bus.max_wait_cycles() else return "{timing}, that depends on how long the others hold the bus."

  "{timing}, that's at most {counted(cycles, "cycle")}."
}

// Whether these lines say what the shrinker established about shorter histories, and no more.
spec fn says_how_short(heading: [Text], outcome: Shrunk?) -> Bool {
  is_settled = outcome is some(shrunk) and shrunk.finding.history.size - 1 <= shrunk.ruled_out
  warning = if outcome is none {
    "The model didn't repeat itself"
  } else {
    "A shorter history may exist"
  }

  bound = "It would have more than "
  heading.has("No shorter history shows it.") == is_settled
    and (is_settled or any line in heading { line.starts_with(warning) })
    and every line in heading {
      if line.starts_with(bound) {
        outcome is some(shrunk)
          and line.bytes.starts_with(bound + decimal_with_commas(shrunk.ruled_out) + " cycle")
      }
    }
}

// How many cycles these lines stand for.
spec fn length_of(lines: [Remarked]) -> Int { lines.sum(line => line.stretch.count) }

// Whether a line's remark names just the cycles that it stands for, if `from` come before them.
// Unless it's the last, it also gives the grant that was due in each of them.
spec fn covers(line: Remarked, from: Int, finding: Finding) -> Bool {
  opaque
  to = from + line.stretch.count
  span = if to == from + 1 {
    "cycle " + signed_decimal(to)
  } else {
    "cycles " + signed_decimal(from + 1) + " to " + signed_decimal(to)
  }

  if to >= finding.history.size {
    return to == from + 1 and line.remark.bytes.starts_with(span + ": ")
  }

  every cycle in from..to {
    due = grant_in(cycle, finding.history, finding.bus)
    line.remark
      == span
        + ": both grant "
        + (if due is some(grantee) { signed_decimal(grantee) } else { "no one" })
  }
}

// Whether each cycle is covered by exactly one remark, in order.
spec fn covers_each_once(lines: [Remarked], finding: Finding) -> Bool {
  length_of(lines) == finding.history.size
    and every index, line in lines { covers(line, length_of(lines[..index]), finding) }
}

// The line that tells of a disagreement before it's shrunk. It's a comment, so that a report still
// replays if it was saved together with standard error.
pub fn found(pattern: Str, original: Finding) -> Text {
  cycle = original.history.size.with_commas()
  "# The model disagrees in cycle {cycle} of {printf.replace_control_chars(pattern)}. "
    + "Shrinking now; --effort 0 skips that."
}

// The whole report is a script, so that it can be saved and replayed.
pub fn failed(pattern: Str, original: Finding, shrunk: Shrunk?) -> Text {
  // It reads back as the shrunk history, or as the original if there's none.
  spec history = (shrunk?.finding else original).history
  spec bus = (shrunk?.finding else original).bus
  claim script.Script(result).history(bus) == history
  claim script.is_script(result.lines(), bus)
    and script.history_in(result.lines(), bus.requesters) == history

  // It can't be read at any other width, and by itself it gives the same timing.
  claim script.settings_in(result.lines()) == setting.listed_for(bus)

  claim any script.format(lines, _, body) returned text {
    result == text
      and says_how_short(lines, shrunk)
      and covers_each_once(body, shrunk?.finding else original)
  }

  shown = shrunk?.finding else original
  heading = ["FAIL: {describe(shown)}."]
    + exception_message(shown)
    + ["Found in cycle {original.history.size.with_commas()} of {pattern}."]
    + shrinking_notes(shrunk)

  script.format(heading, shown.bus, remarks(shown))
}

fn shrinking_notes(outcome: Shrunk?) -> List<Text> {
  claim says_how_short(result, outcome)

  shrunk = outcome else return [
    "The model didn't repeat itself on a replay, so this is the history as it was found.",
  ]

  size = counted(shrunk.finding.history.size, "cycle")
  extent = match shrunk.ending {
    :confirmed | :confirmed_after_hang => "Shrunk to {size}, and confirmed on a fresh model."
    :unconfirmed_after_hang => "Shrunk to {size}, but a hang kept it from being confirmed."
  }

  if shrunk.is_shortest() { return [extent, "No shorter history shows it."] }

  reason = match shrunk.ending {
    :confirmed => "trying them all would take more than --effort allows"
    :confirmed_after_hang | :unconfirmed_after_hang => "the model hung on a candidate"
  }

  var notes: List<Text> = [extent, "A shorter history may exist, since {reason}."]
  if shrunk.ruled_out > 0 {
    notes.push("It would have more than {counted(shrunk.ruled_out, "cycle")}.")
  }

  notes
}

pub fn describe_fault(fault: Fault) -> Text {
  match fault {
    :returned(value) => "it returned {value}"
    :raised(exception, message) => "{exception}: {message}"
  }
}

fn describe(finding: Finding) -> Text {
  disagreement = finding.disagreement
  latency = finding.bus.latency
  action = match disagreement.mistake {
    :no_grant => "grants no one"
    :out_of_turn(grantee) => "grants {grantee} out of turn"
    :not_requested(grantee) if latency == 0 => "grants {grantee}, whose request isn't asserted"
    :not_requested(grantee) =>
      "grants {grantee}, whose request wasn't asserted {counted(latency, "cycle")} earlier"
    :returned(value) => "returns {value}, which isn't a requester or None"
    :raised(exception) => "raises {exception}"
  }

  "the rule grants {name_of(disagreement.expected)}, but the model {action}"
}

fn exception_message(finding: Finding) -> List<Text> {
  if finding.answer is :faulted(:raised(_, message)) and not message.is_empty() {
    ["The exception says: {message}"]
  } else {
    []
  }
}

// What happens in each cycle. The model's grant is the rule's in all but the last.
fn remarks(finding: Finding) -> List<Remarked> {
  claim script.written_out(result) == finding.history
  claim covers_each_once(result, finding)

  history = finding.history
  last = history.size - 1
  due = grants_due(finding.bus, history)
  var lines = List<Remarked>(), from = 0
  while from < last {
    invariant 0 <= from <= last and script.written_out(lines) == history[..from]
    invariant length_of(lines) == from
    invariant every index, line in lines { covers(line, length_of(lines[..index]), finding) }

    count = foldable(history[from..last], due[from..last])
    lines.push(Remarked {
      stretch: Stretch { requests: history[from], count },
      remark: "{label(from, count)}: both grant {name_of(due[from])}",
    })

    from += count
  }

  lines.push(Remarked {
    stretch: Stretch { requests: history[last], count: 1 },
    remark: "{label(last, 1)}: {describe(finding)}",
  })

  lines
}

const min_folded = 3

// How many of these cycles go on the first line. They need the same requests as well as the same
// grant, and a count that a script may have, or the report wouldn't replay.
fn foldable(cycles: [List<Bool>], due: [Size?]) -> Count {
  require cycles.size == due.size, cycles.size > 0

  claim result <= cycles.size
  claim every cycle in 0..result { cycles[cycle] == cycles[0] and due[cycle] == due[0] }

  // It takes the whole of a stretch of three or more, as far as a count goes, and never just two.
  claim result != 2
  claim every length in 3..=min(cycles.size, 1_000_000) {
    if every cycle in 0..length { cycles[cycle] == cycles[0] and due[cycle] == due[0] } {
      result >= length
    }
  }

  limit = min(cycles.size, script.max_count)
  var count = 0
  while count < limit and cycles[count] == cycles[0] and due[count] == due[0] { count += 1 }
  if count >= min_folded { count } else { 1 }
}

// Names the cycles that follow the first `from`.
fn label(from: Size, count: Count) -> Text {
  if count == 1 { "cycle {from + 1}" } else { "cycles {from + 1} to {from + count}" }
}

fn name_of(grant: Size?) -> Text {
  if grant is some(grantee) { "{grantee}" } else { "no one" }
}

fn counted(count: Int, noun: Str) -> Text {
  "{count.with_commas()} {noun}{if count == 1 { "" } else { "s" }}"
}
