// bus-audit MODEL [OPTIONS]
//
// Exits with 0 if the model passes, 1 if it disagrees with the rule, and 2 if there's no verdict.
import cli
import io
import system
import ./audit { HungIn }
import ./model { Design, Model, ModelError }
import ./patterns { BuiltIn, Pattern }
import ./reference { Requesters }
import ./replay { was_passed }
import ./report
import ./script
import ./shrink
import ./traffic

// Checks a Python model of a bus arbiter against the round-robin rule.
data Options {
  model: cli.File,             // a Python file that defines the class Arbiter
  requesters: Requesters = 4,  // how many requesters share the bus
  scripts: List<cli.File>,     // a request history to try first, with a line for each cycle
  runs: Size = 100,            // how many random histories to try
  cycles: Cycles = 1000,       // how long each random history is
  seed: Int = 1,               // chooses the random histories
  effort: Size = 2_000_000,    // how many cycles to spend on each of shrinking's two stages
}

type Cycles = Int where 1 <= it <= 1 << 56

Options is cli.Cli {
  model as "MODEL", requesters as "-n --requesters N", scripts as "--script FILE"
}

type BadScript { message: Text }

// Whether the pattern is the script that was read from this file.
spec fn is_read_from(pattern: Pattern, file: cli.File, requesters: Int) -> Bool {
  pattern is :script(_, history) and any io.read_text(path, _) returned text {
    path == file.path() and history == script.history_in(text.lines(), requesters)
  }
}

fn read_script(file: cli.File, requesters: Requesters) -> Pattern {
  claim if succeeds { is_read_from(result, file, requesters) }

  history = script.parse(io.read_text(file.path()), requesters) catch script.BadLine(e) {
    fail BadScript { message: "{file.text()}, line {e.line_number}: {e.problem.describe()}" }
  }

  if history.is_empty() { fail BadScript { message: "{file.text()} has no cycles" } }
  :script(file.text(), history)
}

fn patterns_for(options: Options) -> List<Pattern> {
  claim if succeeds {
    made_up = patterns.built_ins(options.requesters)
      + patterns.random_runs(options.runs, options.seed, options.cycles)
    result.size >= options.scripts.size
      and result[options.scripts.size..] == made_up
      and every index, file in options.scripts {
        is_read_from(result[index], file, options.requesters)
      }
  }

  options.scripts.map(file => read_script(file, options.requesters))
    + patterns.built_ins(options.requesters)
    + patterns.random_runs(options.runs, options.seed, options.cycles)
}

// Prints the verdict, and returns whether the model passed.
fn run(options: Options) -> Bool {
  // It only says yes if every replay ran to its end in agreement with the rule.
  claim if succeeds and result {
    every call in replay.run.calls { call.result is :agreed(_) }
  }

  // Those include each of the user's scripts, as it was read from its file.
  claim if succeeds and result {
    every file in options.scripts {
      any io.read_text(path, _) returned text {
        path == file.path() and was_passed(script.history_in(text.lines(), options.requesters))
      }
    }
  }

  // They also include the built-in scripts, and all of the random runs.
  claim if succeeds and result {
    every kind: BuiltIn {
      if kind != :every_case or options.requesters <= 10 {
        was_passed(kind.history(options.requesters))
      }
    }
  }

  claim if succeeds and result {
    every number in 1..=options.runs {
      was_passed(traffic.generate(options.requesters, options.cycles, options.seed, number))
    }
  }

  // Every replay is of the model that was named, on a bus of the width that was asked for.
  claim before Design.compile(source) {
    any io.read(path, _) returned contents { path == options.model.path() and contents == source }
  }

  claim before Design.reset(_, requesters) { requesters == options.requesters }

  // All that a pass prints is the report of the audit's own summary.
  claim if succeeds and result {
    any audit.run(_, _) returned :passed(summary) {
      any report.passed(given) returned text { given == summary and io.printed() == text.bytes }
    }
  }

  // All that a failure prints is the report of the audit's finding, and of what that shrank to.
  claim if succeeds and not result {
    any report.failed(_, original, shrunk) returned text {
      io.printed() == text.bytes
        and (any audit.run(_, _) returned :failed(_, found) { found == original })
        and any shrink.run(_, given, _) returned outcome { given == original and outcome == shrunk }
    }
  }

  // Read as a script, it's a history that showed the audit's disagreement on a fresh model.
  claim if succeeds and not result {
    any report.failed(_, original, _) returned text {
      io.printed() == text.bytes
        and script.is_script(text.lines(), options.requesters)
        and any replay.run(_, _) returned :disagreed(finding) {
          finding.disagreement == original.disagreement
            and finding.history == script.history_in(text.lines(), options.requesters)
        }
    }
  }

  // Once a disagreement is found, only a failure to print the report can keep it from the user.
  claim if fails {
    after audit.run(_, _) returned :failed(_, _) { io.write_stdout failed }
  }

  claim never uses files except [files.read]

  model = Model.load(io.read(options.model.path()), options.requesters)
  match audit.run(model, patterns_for(options)) {
    :passed(summary) => {
      io.write_stdout(report.passed(summary))
      true
    }
    :failed(pattern, finding) => {
      shrunk = shrink.run(model, finding, options.effort)
      io.write_stdout(report.failed(pattern, finding, shrunk))
      false
    }
  }
}

fn main() -> u8 {
  // The codes 0 and 1 are only given for a verdict, on the options that were read.
  claim if result <= 1 {
    any cli.read<Options>(_, _, _, _, _) returned options {
      any run(given) returned verdict { given == options and verdict == (result == 0) }
    }
  }

  // Every verdict gets its code.
  claim every run(_) returned verdict {
    result == (if verdict { 0 } else { 1 })
  }

  options = cli.read<Options>("bus-audit") catch e { return cli.report(e) }
  has_passed = run(options) catch failure {
    message = match failure {
      io.Error(e) => "{e.unquoted()}"
      BadScript(e) => e.message
      ModelError(:cannot_start(fault)) => "the model can't start: {report.describe_fault(fault)}"
      ModelError(:hung_at_start) => "the model didn't start in time"
      HungIn(e) => "the model didn't answer in time, in cycle {e.hung.cycle} of {e.pattern}, "
        + "whose requests are: {script.format_cycle(e.hung.requests)}"
    }

    return io.report(2, "bus-audit: {system.unquoted_line(message)}")
  }

  if has_passed { 0 } else { 1 }
}
