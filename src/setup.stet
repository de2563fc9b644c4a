// Reads the user's scripts, and settles the one bus that they and the options ask for.
import cli
import io
import ./bus { Bus }
import ./patterns { Pattern }
import ./script { BadLine, Script }
import ./setting { Setting, Unsettled }

pub data ScriptFile { name: Text, script: Script }

// A script or a setting was refused.
pub data BadSetup { message: Text }

fn bad_line(name: Str, line: BadLine) -> BadSetup {
  BadSetup { message: "{name}, line {line.line_number}: {line.problem.describe()}" }
}

// Each file is read just once, since it may be a pipe.
fn read_script(file: cli.File) -> ScriptFile {
  claim if succeeds {
    any io.read_text(path, _) returned text { path == file.path() and text == result.script.text }
  }

  parsed = Script(io.read_text(file.path())) catch BadLine(e) { fail bad_line(file.text(), e) }
  ScriptFile { name: file.text(), script: parsed }
}

spec fn settings_of(files: [ScriptFile]) -> List<Setting> {
  files.flat_map(file => file.script.settings)
}

// The settings in all of the text files that have been read so far.
pub spec fn settings_read() -> List<Setting> {
  io.read_text.calls.flat_map(call => script.settings_in((call.result else "").lines()))
}

pub fn read_scripts(named: [cli.File]) -> List<ScriptFile> {
  claim if succeeds {
    result.size == named.size and every index, file in named {
      any io.read_text(path, _) returned text {
        path == file.path() and text == result[index].script.text
      }
    }
  }

  claim if succeeds {
    every io.read_text(_, _) returned text {
      any file in result { file.script.text == text }
    }
  }

  claim if succeeds { settings_of(result) == settings_read() }

  named.map(file => read_script(file))
}

// The bus of the whole audit, on which the options' settings and all of the scripts have to agree.
pub fn choose_bus(options: [Setting], files: [ScriptFile]) -> Bus {
  spec given = options + settings_of(files)
  claim if succeeds { setting.add_up_to(given, result) }

  // It only refuses if no bus would do.
  claim every bus: Bus {
    if setting.add_up_to(given, bus) { succeeds }
  }

  var settings = copy options
  for file in files { settings.extend(file.script.settings) }
  setting.settle(settings) catch e { fail explain(e, options, files) }
}

// Says where the settings that are at fault came from.
fn explain(unsettled: Unsettled, options: [Setting], files: [ScriptFile]) -> BadSetup {
  match unsettled {
    :clash(earlier, later) => BadSetup {
      message: "{source_of(later, options, files)} gives a {later.kind().noun} of {later.value()}, "
        + "but {source_of(earlier, options, files)} gives {earlier.value()}",
    }
    :no_such_first(first, requesters) => {
      problem = script.Problem.not_a_requester("{first}", requesters)
      for file in files {
        if file.script.line_of(:first) is some(line_number) {
          return bad_line(file.name, BadLine { line_number, problem })
        }
      }

      BadSetup { message: "--first: {problem.describe()}" }
    }
  }
}

// The option that gives a setting, or else the first script that does.
fn source_of(given: Setting, options: [Setting], files: [ScriptFile]) -> Text {
  if options.has(given) { return given.kind().option }
  file = files.first_where(file => file.script.settings.has(given)) else panic("nobody gave it")
  file.name
}

// Whether the pattern has the cycles of this file.
pub spec fn is_read_from(pattern: Pattern, file: ScriptFile, bus: Bus) -> Bool {
  lines = file.script.text.lines()
  script.is_script(lines, bus)
    and pattern is :script(_, history)
    and history == script.history_in(lines, bus.requesters)
}

pub fn ScriptFile.pattern(self, bus: Bus) -> Pattern {
  claim if succeeds { is_read_from(result, self, bus) }

  history = @script.history(bus) catch BadLine(e) { fail bad_line(@name, e) }
  if history.is_empty() { fail BadSetup { message: "{@name} has no cycles" } }
  :script(@name, history)
}
