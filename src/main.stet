// bus-audit MODEL [OPTIONS]
//
// Exits with 0 if the model passes, 1 if it disagrees with the rule, and 2 if there's no verdict.
import cli
import io
import printf
import system
import ./audit { HungIn }
import ./bus { Burst, Bus, Latency, Requesters }
import ./model { Design, Model, ModelError }
import ./patterns { BuiltIn, Pattern }
import ./replay { was_passed }
import ./report
import ./script { BadLine, Script }
import ./setting { Setting, Unsettled }
import ./shrink
import ./traffic

// Checks a Python model of a bus arbiter against the round-robin rule.
data Options {
  model: cli.File,           // a Python file that defines the class Arbiter
  requesters: Requesters?,   // how many requesters share the bus (a script's width, or else 4)
  latency: Latency?,         // how many cycles later each decision is due (a script's, or else 0)
  burst: Burst?,             // the most cycles in a grant, or unlimited (a script's, or else 1)
  first: Size?,              // who is first in line after reset (a script's, or else 0)
  scripts: List<cli.File>,   // a request history to try first, with a line for each cycle
  runs: Size = 100,          // how many random histories to try
  cycles: Cycles = 1000,     // how long each random history is
  seed: Int = 1,             // chooses the random histories
  effort: Size = 2_000_000,  // how many cycles to spend on each of shrinking's two stages
}

type Cycles = Int where 1 <= it <= 1 << 56

Options is cli.Cli {
  model as "MODEL",
  requesters as "-n --requesters N",
  latency as "--latency L",
  burst as "--burst B",
  first as "--first R",
  scripts as "--script FILE"
}

fn Options.settings(self) -> List<Setting> {
  var given = List<Setting>()
  if @requesters is some(requesters) { given.push(:requesters(requesters)) }
  if @latency is some(latency) { given.push(:latency(latency)) }
  if @burst is some(burst) { given.push(:burst(burst)) }
  if @first is some(first) { given.push(:first(first)) }
  given
}

data ScriptFile { name: Text, script: Script }

// A script or a setting was refused.
type BadSetup { message: Text }

fn bad_line(name: Str, line: BadLine) -> BadSetup {
  BadSetup { message: "{name}, line {line.line_number}: {line.problem.describe()}" }
}

// Each file is read just once, since it may be a pipe.
fn read_script(file: cli.File) -> ScriptFile {
  claim if succeeds {
    any io.read_text(path, _) returned text { path == file.path() and text == result.script.text }
  }

  parsed = Script(io.read_text(file.path())) catch BadLine(e) { fail bad_line(file.text(), e) }
  ScriptFile { name: file.text(), script: parsed }
}

fn read_scripts(named: [cli.File]) -> List<ScriptFile> {
  claim if succeeds {
    result.size == named.size and every index, file in named {
      any io.read_text(path, _) returned text {
        path == file.path() and text == result[index].script.text
      }
    }
  }

  claim if succeeds {
    every io.read_text(_, _) returned text {
      any file in result { file.script.text == text }
    }
  }

  named.map(file => read_script(file))
}

// Whether the bus has each setting that the options or these scripts give, and else the defaults.
spec fn is_agreed(bus: Bus, options: Options, files: [ScriptFile]) -> Bool {
  fits_options(bus, options)
    and (every file in files {
      every given in file.script.settings { given.holds_of(bus) }
    })
    and every own in settings_of(bus) {
      is_option_or_default(own, options) or any file in files { file.script.settings.has(own) }
    }
}

spec fn settings_of(bus: Bus) -> List<Setting> {
  [:requesters(bus.requesters), :latency(bus.latency), :burst(bus.burst), :first(bus.first)]
}

spec fn fits_options(bus: Bus, options: Options) -> Bool {
  (options.requesters else bus.requesters) == bus.requesters
    and (options.latency else bus.latency) == bus.latency
    and (options.burst else bus.burst) == bus.burst
    and (options.first else bus.first) == bus.first
}

spec fn is_option_or_default(given: Setting, options: Options) -> Bool {
  match given {
    :requesters(requesters) => requesters == (options.requesters else 4)
    :latency(latency) => latency == (options.latency else 0)
    :burst(burst) => burst == (options.burst else :at_most(1))
    :first(first) => first == (options.first else 0)
  }
}

// The bus of the whole audit, on which the options and all of the scripts have to agree.
fn choose_bus(options: Options, files: [ScriptFile]) -> Bus {
  claim if succeeds { is_agreed(result, options, files) }

  // It only refuses if no bus would do.
  claim every bus: Bus {
    if is_agreed(bus, options, files) { succeeds }
  }

  settings = all_settings(options, files)
  prove every bus: Bus {
    setting.describe(settings, bus) == is_agreed(bus, options, files)
  }

  setting.settle(settings) catch e { fail explain(e, options, files) }
}

fn all_settings(options: Options, files: [ScriptFile]) -> List<Setting> {
  claim every given: Setting {
    result.has(given)
      == (options.settings().has(given) or any file in files { file.script.settings.has(given) })
  }

  var settings = options.settings()
  for file in files { settings.extend(file.script.settings) }
  settings
}

// Says where the settings that are at fault came from.
fn explain(unsettled: Unsettled, options: Options, files: [ScriptFile]) -> BadSetup {
  match unsettled {
    :clash(earlier, later) => BadSetup {
      message: "{source_of(later, options, files)} gives a {later.kind().noun} of {later.value()}, "
        + "but {source_of(earlier, options, files)} gives {earlier.value()}",
    }
    :no_such_first(first, requesters) => {
      problem = script.Problem.not_a_requester("{first}", requesters)
      for file in files {
        if file.script.line_of(:first) is some(line_number) {
          return bad_line(file.name, BadLine { line_number, problem })
        }
      }

      BadSetup { message: "--first: {problem.describe()}" }
    }
  }
}

// The option that gives a setting, or else the first script that does.
fn source_of(given: Setting, options: Options, files: [ScriptFile]) -> Text {
  if options.settings().has(given) { return given.kind().option }
  file = files.first_where(file => file.script.settings.has(given)) else panic("nobody gave it")
  file.name
}

// Whether the pattern has the cycles of this file.
spec fn is_read_from(pattern: Pattern, file: ScriptFile, bus: Bus) -> Bool {
  lines = file.script.text.lines()
  script.is_script(lines, bus)
    and pattern is :script(_, history)
    and history == script.history_in(lines, bus.requesters)
}

fn ScriptFile.pattern(self, bus: Bus) -> Pattern {
  claim if succeeds { is_read_from(result, self, bus) }

  history = @script.history(bus) catch BadLine(e) { fail bad_line(@name, e) }
  if history.is_empty() { fail BadSetup { message: "{@name} has no cycles" } }
  :script(@name, history)
}

fn patterns_for(options: Options, files: [ScriptFile], bus: Bus) -> List<Pattern> {
  claim if succeeds {
    made_up = patterns.built_ins(bus.requesters)
      + patterns.random_runs(options.runs, options.seed, options.cycles)
    result.size >= files.size
      and result[files.size..] == made_up
      and every index, file in files { is_read_from(result[index], file, bus) }
  }

  claim if succeeds {
    every number in 1..=options.runs { result.has(:random(number, options.seed, options.cycles)) }
  }

  files.map(file => file.pattern(bus))
    + patterns.built_ins(bus.requesters)
    + patterns.random_runs(options.runs, options.seed, options.cycles)
}

// Like `is_agreed`, but for all of the scripts that have been read.
spec fn is_asked_for(bus: Bus, options: Options) -> Bool {
  fits_options(bus, options)
    and (every io.read_text(_, _) returned text {
      every given in script.settings_in(text.lines()) { given.holds_of(bus) }
    })
    and every own in settings_of(bus) {
      is_option_or_default(own, options)
        or any io.read_text(_, _) returned text { script.settings_in(text.lines()).has(own) }
    }
}

// Whether standard error has been told of a disagreement in this cycle.
spec fn was_announced(pattern: Str, cycle: Int) -> Bool {
  any io.print_error(line) returned _ {
    line.bytes.starts_with(
      "# The model disagrees in cycle "
        + decimal_with_commas(cycle)
        + " of "
        + printf.replace_control_chars(pattern)
        + ". "
    )
  }
}

// Prints the verdict, and returns whether the model passed.
fn run(options: Options) -> Bool {
  // It only says yes if every replay ran to its end in agreement with the rule.
  claim if succeeds and result {
    every call in replay.run.calls { call.result is :agreed(_) }
  }

  // Those include each of the user's scripts, as it was read from its file.
  claim if succeeds and result {
    any Model.load(_, bus) returned _ {
      is_asked_for(bus, options) and every file in options.scripts {
        any io.read_text(path, _) returned text {
          path == file.path()
            and script.is_script(text.lines(), bus)
            and was_passed(script.history_in(text.lines(), bus.requesters), bus)
        }
      }
    }
  }

  // They also include the built-in scripts, and all of the random runs.
  claim if succeeds and result {
    any Model.load(_, bus) returned _ {
      is_asked_for(bus, options) and every kind: BuiltIn {
        if kind != :every_case or bus.requesters <= 10 { was_passed(kind.history(bus), bus) }
      }
    }
  }

  claim if succeeds and result {
    any Model.load(_, bus) returned _ {
      is_asked_for(bus, options) and every number in 1..=options.runs {
        was_passed(traffic.generate(bus, options.cycles, options.seed, number), bus)
      }
    }
  }

  // Every replay is of the model that was named, on the bus that was asked for.
  claim before Design.compile(source) {
    any io.read(path, _) returned contents { path == options.model.path() and contents == source }
  }

  claim before replay.run(model, _) { is_asked_for(model.bus, options) }
  claim before Design.arbiter(_, requesters) {
    any Model.load(_, bus) returned _ {
      is_asked_for(bus, options) and requesters == bus.requesters
    }
  }

  // That bus is settled by all of the scripts, before the model is ever started.
  claim before io.read_text(_, _) { Design.arbiter never called }

  // All that a pass prints is the report of the audit's own summary.
  claim if succeeds and result {
    any audit.run(_, _) returned :passed(summary) {
      any report.passed(bus, given) returned text {
        is_asked_for(bus, options) and given == summary and io.printed() == text.bytes
      }
    }
  }

  // All that a failure prints is the report of the audit's finding, and of what that shrank to.
  claim if succeeds and not result {
    any report.failed(_, original, shrunk) returned text {
      io.printed() == text.bytes
        and (any audit.run(_, _) returned :failed(_, found) { found == original })
        and any shrink.run(_, given, _) returned outcome { given == original and outcome == shrunk }
    }
  }

  // Read as a script, it's a history that showed the audit's disagreement on a fresh model, and it
  // gives the width of that model's bus. With no option to add to them, its settings describe the
  // bus that was asked for, and only one bus fits any settings.
  claim if succeeds and not result {
    any report.failed(_, original, _) returned text {
      io.printed() == text.bytes and any replay.run(_, _) returned :disagreed(finding) {
        is_asked_for(finding.bus, options)
          and finding.disagreement == original.disagreement
          and script.settings_in(text.lines()).has(:requesters(finding.bus.requesters))
          and setting.describe(script.settings_in(text.lines()), finding.bus)
          and script.is_script(text.lines(), finding.bus)
          and finding.history == script.history_in(text.lines(), finding.bus.requesters)
      }
    }
  }

  // Once a disagreement is found, only a failure to print the report can keep it from the user.
  claim if fails {
    after audit.run(_, _) returned :failed(_, _) { io.write_stdout failed }
  }

  // Shrinking may be cut short, so the user is told of it before the model is started again.
  claim before replay.run(_, _) {
    if options.effort > 0 and replay.run returned :disagreed(_) { io.print_error returned _ }
  }

  claim before shrink.run(_, finding, effort) {
    effort == 0 or any audit.run(_, _) returned :failed(pattern, found) {
      found == finding and was_announced(pattern, finding.history.size)
    }
  }

  claim never uses files except [files.read]

  source = io.read(options.model.path())
  files = read_scripts(options.scripts)
  model = Model.load(source, choose_bus(options, files))
  prove is_asked_for(model.bus, options)
  match audit.run(model, patterns_for(options, files, model.bus)) {
    :passed(summary) => {
      prove every number in 1..=options.runs {
        was_passed(traffic.generate(model.bus, options.cycles, options.seed, number), model.bus)
      }

      io.write_stdout(report.passed(model.bus, summary))
      true
    }
    :failed(pattern, finding) => {
      if options.effort > 0 { io.print_error(report.found(pattern, finding)) }
      shrunk = shrink.run(model, finding, options.effort)
      io.write_stdout(report.failed(pattern, finding, shrunk))
      false
    }
  }
}

fn main() -> u8 {
  // The codes 0 and 1 are only given for a verdict, on the options that were read.
  claim if result <= 1 {
    any cli.read<Options>(_, _, _, _, _) returned options {
      any run(given) returned verdict { given == options and verdict == (result == 0) }
    }
  }

  // Every verdict gets its code.
  claim every run(_) returned verdict {
    result == (if verdict { 0 } else { 1 })
  }

  options = cli.read<Options>("bus-audit") catch e { return cli.report(e) }
  has_passed = run(options) catch failure {
    message = match failure {
      io.Error(e) => "{e.unquoted()}"
      BadSetup(e) => e.message
      ModelError(:cannot_start(fault)) => "the model can't start: {report.describe_fault(fault)}"
      ModelError(:hung_at_start) => "the model didn't start in time"
      HungIn(e) => "the model didn't answer in time, in cycle {e.hung.cycle} of {e.pattern}, "
        + "whose requests are: {script.format_cycle(e.hung.requests)}"
    }

    return io.report(2, "bus-audit: {system.unquoted_line(message)}")
  }

  if has_passed { 0 } else { 1 }
}
