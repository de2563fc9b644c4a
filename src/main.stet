// bus-audit MODEL [OPTIONS]
//
// Exits with 0 if the model passes, 1 if it disagrees with the rule, and 2 if there's no verdict.
import cli
import io
import printf
import system
import ./audit { HungIn }
import ./bus { Burst, Bus, Latency, Requesters }
import ./model { Design, Model, ModelError }
import ./patterns { BuiltIn }
import ./replay { was_passed }
import ./report
import ./script
import ./setting { Setting }
import ./setup { BadSetup }
import ./shrink
import ./traffic

// Checks a Python model of a bus arbiter against the round-robin rule.
data Options {
  model: cli.File,           // a Python file that defines the class Arbiter
  requesters: Requesters?,   // how many requesters share the bus (a script's width, or else 4)
  latency: Latency?,         // how many cycles later each decision is due (a script's, or else 0)
  burst: Burst?,             // the most cycles in a grant, or unlimited (a script's, or else 1)
  first: Size?,              // who is first in line after reset (a script's, or else 0)
  scripts: List<cli.File>,   // a request history to try first, with a line for each cycle
  runs: Size = 100,          // how many random histories to try
  cycles: Cycles = 1000,     // how long each random history is
  seed: Int = 1,             // chooses the random histories
  effort: Size = 2_000_000,  // how many cycles to spend on each of shrinking's two stages
}

type Cycles = Int where 1 <= it <= 1 << 56

Options is cli.Cli {
  model as "MODEL",
  requesters as "-n --requesters N",
  latency as "--latency L",
  burst as "--burst B",
  first as "--first R",
  scripts as "--script FILE"
}

fn Options.settings(self) -> List<Setting> {
  claim every asked: Setting {
    result.has(asked) == match asked {
      :requesters(requesters) => @requesters == requesters
      :latency(latency) => @latency == latency
      :burst(burst) => @burst == burst
      :first(first) => @first == first
    }
  }

  var given = List<Setting>()
  if @requesters is some(requesters) { given.push(:requesters(requesters)) }
  if @latency is some(latency) { given.push(:latency(latency)) }
  if @burst is some(burst) { given.push(:burst(burst)) }
  if @first is some(first) { given.push(:first(first)) }
  given
}

// Whether the bus is the one that the options and all of the scripts that have been read add up to.
spec fn is_asked_for(bus: Bus, options: Options) -> Bool {
  setting.add_up_to(options.settings() + setup.settings_read(), bus)
}

// Whether standard error has been told of a disagreement in this cycle.
spec fn was_announced(pattern: Str, cycle: Int) -> Bool {
  any io.print_error(line) returned _ {
    line.bytes.starts_with(
      "# The model disagrees in cycle "
        + decimal_with_commas(cycle)
        + " of "
        + printf.replace_control_chars(pattern)
        + ". "
    )
  }
}

// Prints the verdict, and returns whether the model passed.
fn run(options: Options) -> Bool {
  // It only says yes if every replay ran to its end in agreement with the rule.
  claim if succeeds and result {
    every call in replay.run.calls { call.result is :agreed(_) }
  }

  // Those include each of the user's scripts, as it was read from its file.
  claim if succeeds and result {
    any Model.load(_, bus) returned _ {
      is_asked_for(bus, options) and every file in options.scripts {
        any io.read_text(path, _) returned text {
          path == file.path()
            and script.is_script(text.lines(), bus)
            and was_passed(script.history_in(text.lines(), bus.requesters), bus)
        }
      }
    }
  }

  // They also include the built-in scripts, and all of the random runs.
  claim if succeeds and result {
    any Model.load(_, bus) returned _ {
      is_asked_for(bus, options) and every kind: BuiltIn {
        if kind != :every_case or bus.requesters <= 10 { was_passed(kind.history(bus), bus) }
      }
    }
  }

  claim if succeeds and result {
    any Model.load(_, bus) returned _ {
      is_asked_for(bus, options) and every number in 1..=options.runs {
        was_passed(traffic.generate(bus, options.cycles, options.seed, number), bus)
      }
    }
  }

  // Every replay is of the model that was named, on the bus that was asked for.
  claim before Design.compile(source) {
    any io.read(path, _) returned contents { path == options.model.path() and contents == source }
  }

  claim before replay.run(model, _) { is_asked_for(model.bus, options) }
  claim before Design.arbiter(_, requesters) {
    any Model.load(_, bus) returned _ {
      is_asked_for(bus, options) and requesters == bus.requesters
    }
  }

  // That bus is settled by all of the scripts, before the model is ever started.
  claim before io.read_text(_, _) { Design.arbiter never called }

  // All that a pass prints is the report of the audit's own summary.
  claim if succeeds and result {
    any audit.run(_, _) returned :passed(summary) {
      any report.passed(bus, given) returned text {
        is_asked_for(bus, options) and given == summary and io.printed() == text.bytes
      }
    }
  }

  // All that a failure prints is the report of the audit's finding, and of what that shrank to.
  claim if succeeds and not result {
    any report.failed(_, original, shrunk) returned text {
      io.printed() == text.bytes
        and (any audit.run(_, _) returned :failed(_, found) { found == original })
        and any shrink.run(_, given, _) returned outcome { given == original and outcome == shrunk }
    }
  }

  // Read as a script, it's a history that showed the audit's disagreement on a fresh model, and it
  // gives the width of that model's bus. With no option to add to them, its settings add up to the
  // bus that was asked for, and only one bus fits any settings.
  claim if succeeds and not result {
    any report.failed(_, original, _) returned text {
      io.printed() == text.bytes and any replay.run(_, _) returned :disagreed(finding) {
        is_asked_for(finding.bus, options)
          and finding.disagreement == original.disagreement
          and script.settings_in(text.lines()).has(:requesters(finding.bus.requesters))
          and setting.add_up_to(script.settings_in(text.lines()), finding.bus)
          and script.is_script(text.lines(), finding.bus)
          and finding.history == script.history_in(text.lines(), finding.bus.requesters)
      }
    }
  }

  // Once a disagreement is found, only a failure to print the report can keep it from the user.
  claim if fails {
    after audit.run(_, _) returned :failed(_, _) { io.write_stdout failed }
  }

  // Shrinking may be cut short, so the user is told of it before the model is started again.
  claim before replay.run(_, _) {
    if options.effort > 0 and replay.run returned :disagreed(_) { io.print_error returned _ }
  }

  claim before shrink.run(_, finding, effort) {
    effort == 0 or any audit.run(_, _) returned :failed(pattern, found) {
      found == finding and was_announced(pattern, finding.history.size)
    }
  }

  claim never uses files except [files.read]

  source = io.read(options.model.path())
  files = setup.read_scripts(options.scripts)
  model = Model.load(source, setup.choose_bus(options.settings(), files))
  prove is_asked_for(model.bus, options)
  scripts = files.map(file => file.pattern(model.bus))
  tried = patterns.all(scripts, model.bus, options.runs, options.seed, options.cycles)
  match audit.run(model, tried) {
    :passed(summary) => {
      // The prover can find this by itself, but only after a long search.
      prove every index, file in files {
        lines = file.script.text.lines()
        setup.is_read_from(tried[index], file, model.bus)
          and was_passed(script.history_in(lines, model.bus.requesters), model.bus)
      }

      prove every number in 1..=options.runs {
        was_passed(traffic.generate(model.bus, options.cycles, options.seed, number), model.bus)
      }

      io.write_stdout(report.passed(model.bus, summary))
      true
    }
    :failed(pattern, finding) => {
      if options.effort > 0 { io.print_error(report.found(pattern, finding)) }
      shrunk = shrink.run(model, finding, options.effort)
      io.write_stdout(report.failed(pattern, finding, shrunk))
      false
    }
  }
}

fn main() -> u8 {
  // The codes 0 and 1 are only given for a verdict, on the options that were read.
  claim if result <= 1 {
    any cli.read<Options>(_, _, _, _, _) returned options {
      any run(given) returned verdict { given == options and verdict == (result == 0) }
    }
  }

  // Every verdict gets its code.
  claim every run(_) returned verdict {
    result == (if verdict { 0 } else { 1 })
  }

  options = cli.read<Options>("bus-audit") catch e { return cli.report(e) }
  has_passed = run(options) catch failure {
    message = match failure {
      io.Error(e) => "{e.unquoted()}"
      BadSetup(e) => e.message
      ModelError(:cannot_start(fault)) => "the model can't start: {report.describe_fault(fault)}"
      ModelError(:hung_at_start) => "the model didn't start in time"
      HungIn(e) => "the model didn't answer in time, in cycle {e.hung.cycle} of {e.pattern}, "
        + "whose requests are: {script.format_cycle(e.hung.requests)}"
    }

    return io.report(2, "bus-audit: {system.unquoted_line(message)}")
  }

  if has_passed { 0 } else { 1 }
}
