// bus-audit MODEL [OPTIONS]
//
// Exits with 0 if the model passes, 1 if it disagrees with the rule, and 2 if there's no verdict.
import cli
import io
import system
import ./audit { HungIn }
import ./bus { Bus, Requesters }
import ./model { Design, Model, ModelError }
import ./patterns { BuiltIn, Pattern }
import ./replay { was_passed }
import ./report
import ./script { BadLine, Script }
import ./shrink
import ./traffic

// Checks a Python model of a bus arbiter against the round-robin rule.
data Options {
  model: cli.File,           // a Python file that defines the class Arbiter
  requesters: Requesters?,   // how many requesters share the bus (a script's width, or else 4)
  scripts: List<cli.File>,   // a request history to try first, with a line for each cycle
  runs: Size = 100,          // how many random histories to try
  cycles: Cycles = 1000,     // how long each random history is
  seed: Int = 1,             // chooses the random histories
  effort: Size = 2_000_000,  // how many cycles to spend on each of shrinking's two stages
}

type Cycles = Int where 1 <= it <= 1 << 56

Options is cli.Cli {
  model as "MODEL", requesters as "-n --requesters N", scripts as "--script FILE"
}

const default_requesters = 4

data ScriptFile { name: Text, script: Script }

type BadScript { message: Text }

fn bad_line(name: Str, line: BadLine) -> BadScript {
  BadScript { message: "{name}, line {line.line_number}: {line.problem.describe()}" }
}

// Each file is read just once, since it may be a pipe.
fn read_script(file: cli.File) -> ScriptFile {
  claim if succeeds {
    any io.read_text(path, _) returned text { path == file.path() and text == result.script.text }
  }

  parsed = Script(io.read_text(file.path())) catch BadLine(e) { fail bad_line(file.text(), e) }
  ScriptFile { name: file.text(), script: parsed }
}

fn read_scripts(named: [cli.File]) -> List<ScriptFile> {
  claim if succeeds {
    result.size == named.size and every index, file in named {
      any io.read_text(path, _) returned text {
        path == file.path() and text == result[index].script.text
      }
    }
  }

  claim if succeeds {
    every io.read_text(_, _) returned text {
      any file in result { file.script.text == text }
    }
  }

  named.map(file => read_script(file))
}

// The width of the whole audit, on which -n and all of the scripts that give one have to agree.
fn choose_width(option: Requesters?, files: [ScriptFile]) -> Requesters {
  claim if succeeds {
    (option else result) == result
      and (every file in files { (file.script.width else result) == result })
      and (result == (option else 4) or any file in files { file.script.width == result })
  }

  // It only refuses if no width would do.
  claim every width: Requesters {
    if (option else width) == width
        and every file in files { (file.script.width else width) == width } {
      succeeds
    }
  }

  var chosen = option, source: Str = "-n"
  for index, file in files {
    invariant option is none or chosen == option
    invariant every earlier in files[..index] {
      earlier.script.width is none or earlier.script.width == chosen
    }

    invariant chosen == option or any earlier in files[..index] { earlier.script.width == chosen }

    width = file.script.width else continue
    if chosen is none {
      chosen = width
      source = file.name
    } else if chosen is some(other) and other != width {
      fail BadScript { message: "{file.name} gives a width of {width}, but {source} gives {other}" }
    }
  }

  chosen else default_requesters
}

// Whether the pattern has the cycles of this file.
spec fn is_read_from(pattern: Pattern, file: ScriptFile, requesters: Int) -> Bool {
  lines = file.script.text.lines()
  script.is_script(lines, requesters)
    and pattern is :script(_, history)
    and history == script.history_in(lines, requesters)
}

fn ScriptFile.pattern(self, requesters: Requesters) -> Pattern {
  claim if succeeds { is_read_from(result, self, requesters) }

  history = @script.history(requesters) catch BadLine(e) { fail bad_line(@name, e) }
  if history.is_empty() { fail BadScript { message: "{@name} has no cycles" } }
  :script(@name, history)
}

fn patterns_for(options: Options, files: [ScriptFile], requesters: Requesters) -> List<Pattern> {
  claim if succeeds {
    made_up = patterns.built_ins(requesters)
      + patterns.random_runs(options.runs, options.seed, options.cycles)
    result.size >= files.size
      and result[files.size..] == made_up
      and every index, file in files { is_read_from(result[index], file, requesters) }
  }

  claim if succeeds {
    every number in 1..=options.runs { result.has(:random(number, options.seed, options.cycles)) }
  }

  files.map(file => file.pattern(requesters))
    + patterns.built_ins(requesters)
    + patterns.random_runs(options.runs, options.seed, options.cycles)
}

// Whether this is the width that -n gives, and that each script gives. If none does, it's 4.
spec fn is_asked_for(requesters: Int, options: Options) -> Bool {
  (options.requesters else requesters) == requesters
    and (every io.read_text(_, _) returned text {
      (script.width_in(text.lines()) else requesters) == requesters
    })
    and (requesters == (options.requesters else 4)
      or any io.read_text(_, _) returned text { script.width_in(text.lines()) == requesters })
}

// Prints the verdict, and returns whether the model passed.
fn run(options: Options) -> Bool {
  // It only says yes if every replay ran to its end in agreement with the rule.
  claim if succeeds and result {
    every call in replay.run.calls { call.result is :agreed(_) }
  }

  // Those include each of the user's scripts, as it was read from its file.
  claim if succeeds and result {
    any Model.load(_, bus) returned _ {
      requesters = bus.requesters
      is_asked_for(requesters, options) and every file in options.scripts {
        any io.read_text(path, _) returned text {
          path == file.path()
            and script.is_script(text.lines(), requesters)
            and was_passed(script.history_in(text.lines(), requesters))
        }
      }
    }
  }

  // They also include the built-in scripts, and all of the random runs.
  claim if succeeds and result {
    any Model.load(_, bus) returned _ {
      requesters = bus.requesters
      is_asked_for(requesters, options) and every kind: BuiltIn {
        if kind != :every_case or requesters <= 10 { was_passed(kind.history(bus)) }
      }
    }
  }

  claim if succeeds and result {
    any Model.load(_, bus) returned _ {
      requesters = bus.requesters
      is_asked_for(requesters, options) and every number in 1..=options.runs {
        was_passed(traffic.generate(bus, options.cycles, options.seed, number))
      }
    }
  }

  // Every replay is of the model that was named, on a bus of the width that was asked for.
  claim before Design.compile(source) {
    any io.read(path, _) returned contents { path == options.model.path() and contents == source }
  }

  claim before Design.reset(_, requesters) { is_asked_for(requesters, options) }

  // That width is settled by all of the scripts, before the model is ever started.
  claim before io.read_text(_, _) { Design.reset never called }

  // All that a pass prints is the report of the audit's own summary.
  claim if succeeds and result {
    any audit.run(_, _) returned :passed(summary) {
      any report.passed(given) returned text { given == summary and io.printed() == text.bytes }
    }
  }

  // All that a failure prints is the report of the audit's finding, and of what that shrank to.
  claim if succeeds and not result {
    any report.failed(_, original, shrunk) returned text {
      io.printed() == text.bytes
        and (any audit.run(_, _) returned :failed(_, found) { found == original })
        and any shrink.run(_, given, _) returned outcome { given == original and outcome == shrunk }
    }
  }

  // Read as a script, it's a history that showed the audit's disagreement on a fresh model, and it
  // gives the width of that model's bus.
  claim if succeeds and not result {
    any report.failed(_, original, _) returned text {
      io.printed() == text.bytes and any replay.run(_, _) returned :disagreed(finding) {
        requesters = finding.history[0].size
        is_asked_for(requesters, options)
          and finding.disagreement == original.disagreement
          and script.width_in(text.lines()) == requesters
          and script.is_script(text.lines(), requesters)
          and finding.history == script.history_in(text.lines(), requesters)
      }
    }
  }

  // Once a disagreement is found, only a failure to print the report can keep it from the user.
  claim if fails {
    after audit.run(_, _) returned :failed(_, _) { io.write_stdout failed }
  }

  claim never uses files except [files.read]

  source = io.read(options.model.path())
  files = read_scripts(options.scripts)
  model = Model.load(source, Bus(choose_width(options.requesters, files)))
  prove is_asked_for(model.bus.requesters, options)
  match audit.run(model, patterns_for(options, files, model.bus.requesters)) {
    :passed(summary) => {
      prove every number in 1..=options.runs {
        was_passed(traffic.generate(model.bus, options.cycles, options.seed, number))
      }

      io.write_stdout(report.passed(summary))
      true
    }
    :failed(pattern, finding) => {
      shrunk = shrink.run(model, finding, options.effort)
      io.write_stdout(report.failed(pattern, finding, shrunk))
      false
    }
  }
}

fn main() -> u8 {
  // The codes 0 and 1 are only given for a verdict, on the options that were read.
  claim if result <= 1 {
    any cli.read<Options>(_, _, _, _, _) returned options {
      any run(given) returned verdict { given == options and verdict == (result == 0) }
    }
  }

  // Every verdict gets its code.
  claim every run(_) returned verdict {
    result == (if verdict { 0 } else { 1 })
  }

  options = cli.read<Options>("bus-audit") catch e { return cli.report(e) }
  has_passed = run(options) catch failure {
    message = match failure {
      io.Error(e) => "{e.unquoted()}"
      BadScript(e) => e.message
      ModelError(:cannot_start(fault)) => "the model can't start: {report.describe_fault(fault)}"
      ModelError(:hung_at_start) => "the model didn't start in time"
      HungIn(e) => "the model didn't answer in time, in cycle {e.hung.cycle} of {e.pattern}, "
        + "whose requests are: {script.format_cycle(e.hung.requests)}"
    }

    return io.report(2, "bus-audit: {system.unquoted_line(message)}")
  }

  if has_passed { 0 } else { 1 }
}
