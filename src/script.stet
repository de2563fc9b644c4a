// The text form of a request history. Each line is a cycle, and lists the requesters that assert in
// it, or is a `-` if none does. If it ends with a count, such as `x16`, it's that many cycles.
// Lines such as `requesters 3` and `latency 1` may come first, and give the bus's settings. A `#`
// starts a comment, and blank lines are skipped.
part proofs/script

import printf
import ./bus { BurstCycles, Bus, Latency, Requesters, idle_cycle }
import ./replay { History }
import ./setting { Kind, Setting }

pub const max_count = 1_000_000
pub type Count = Int where 1 <= it <= max_count

// The cycles of one line, which all have the same requests.
pub data Stretch { requests: List<Bool>, count: Count }

pub data BadLine { line_number: Int, problem: Problem }

pub type Problem =
  | not_a_requester(word: Text, requesters: Requesters)
  | listed_twice(requester: Size)
  | bad_count(word: Text)
  | count_alone
  | count_not_last
  | lone_carriage_return
  | bad_value(Kind)
  | repeated(Kind)
  | after_cycle(Kind)

pub fn Problem.describe(self) -> Text {
  match self {
    :not_a_requester(word, requesters) => "\"{word}\" isn't a requester from 0 to {requesters - 1}"
    :listed_twice(requester) => "requester {requester} is listed twice"
    :bad_count(word) => "\"{word}\" isn't a count from x1 to x{max_count}"
    :count_alone => "a count must come after a cycle's requesters, or its \"-\""
    :count_not_last => "a count must be the last word on its line"
    :lone_carriage_return => "a carriage return has no line feed after it"
    :bad_value(kind) => "the {kind.noun} must be {kind.range}, without a leading zero"
    :repeated(kind) => "the script has already given its {kind.noun}"
    :after_cycle(kind) => "the {kind.noun} must come before the first cycle"
  }
}

// The lines that say something, without their comments.
spec fn contents(lines: [[u8]]) -> List<List<u8>> {
  lines.map(line => line.cut('#').0).filter(content => not is_blank(content))
}

spec fn cycle_lines(lines: [[u8]]) -> List<List<u8>> {
  contents(lines).filter(content => kind_on(content) is none)
}

// The kind of setting that a line gives, or none if it's a cycle.
spec fn kind_on(content: [u8]) -> Kind? {
  opaque
  word = try content.word_list().first()
  if word == "requesters" { return :requesters }
  if word == "latency" { return :latency }
  if word == "burst" { return :burst }
  if word == "first" { return :first }
  none
}

// The setting itself, or none if it's badly written.
spec fn setting_on(content: [u8]) -> Setting? {
  opaque

  claim if result is some(given) { kind_on(content) == given.kind() }

  kind = try kind_on(content)
  words = content.word_list()
  if words.size != 2 { return none }
  if kind is :burst and words[1] == "unlimited" { return :burst(:unlimited) }
  number = try parsed_int(words[1])
  if words[1] != signed_decimal(number) { return none }
  match kind {
    :requesters if 1 <= number <= 1 << 56 => :requesters(number)
    :latency if 0 <= number <= 16 => :latency(number)
    :burst if 1 <= number <= 256 => :burst(:at_most(number))
    :first if 0 <= number <= 1 << 56 => :first(number)
    else => none
  }
}

// The settings that a script gives.
pub spec fn settings_in(lines: [[u8]]) -> List<Setting> {
  contents(lines).filter_map(content => setting_on(content))
}

spec fn is_blank(content: [u8]) -> Bool {
  every point in utf8_chars(content) { is_blank_char(point) }
}

spec fn is_requester(word: [u8], requesters: Int) -> Bool {
  parsed_int(word) is some(number) and 0 <= number < requesters and word == signed_decimal(number)
}

// Whether the last of a line's words is meant as a count.
spec fn has_count(words: [List<u8>]) -> Bool { words.last() is some(word) and word.get(0) == 'x' }

// A line's words, apart from its count.
spec fn listed_in(content: [u8]) -> List<List<u8>> {
  words = content.word_list()
  if has_count(words) { words[..words.size - 1] } else { words }
}

// How many cycles a line stands for, or none if its count is badly written.
spec fn count_in(content: [u8]) -> Int? {
  words = content.word_list()
  if not has_count(words) { return 1 }
  digits = words[words.size - 1][1..]
  number = try parsed_int(digits)
  if 1 <= number <= 1_000_000 and digits == signed_decimal(number) { number } else { none }
}

spec fn is_cycle(content: [u8], requesters: Int) -> Bool {
  opaque
  listed = listed_in(content)
  count_in(content) is not none
    and listed.size > 0
    and (listed == ["-"] or is_list(listed, requesters))
}

spec fn is_list(words: [[u8]], requesters: Int) -> Bool {
  every index, word in words {
    is_requester(word, requesters) and not words[..index].has(word)
  }
}

spec fn requests_in(content: [u8], requesters: Int) -> List<Bool> {
  range_list(0, requesters).map(requester => listed_in(content).has(signed_decimal(requester)))
}

spec fn cycles_in(content: [u8], requesters: Int) -> List<List<Bool>> {
  repeated(requests_in(content, requesters), count_in(content) else 0)
}

spec fn repeated(requests: [Bool], count: Int) -> List<List<Bool>> {
  range_list(0, count).map(_ => requests)
}

// Splitting a text into lines takes away each CR LF, so any CR that's left was alone.
spec fn has_no_carriage_return(lines: [[u8]]) -> Bool {
  every line in lines { not line.has('\r') }
}

// All that can be checked before the audit's width is known.
spec fn is_well_formed(lines: [[u8]]) -> Bool {
  has_no_carriage_return(lines) and every index, content in contents(lines) {
    if kind_on(content) is some(kind) {
      setting_on(content) is not none and every earlier in contents(lines)[..index] {
        kind_on(earlier) is some(other) and other != kind
      }
    }
  }
}

// Whether these lines are a script for this bus.
pub spec fn is_script(lines: [[u8]], bus: Bus) -> Bool {
  is_well_formed(lines)
    and (every given in settings_in(lines) { given.holds_of(bus) })
    and every content in cycle_lines(lines) { is_cycle(content, bus.requesters) }
}

// The history that a script's lines stand for.
pub spec fn history_in(lines: [[u8]], requesters: Int) -> List<List<Bool>> {
  cycle_lines(lines).flat_map(content => cycles_in(content, requesters))
}

// Wherever it stands, a cycle's line with a count is read just as that many lines without it are.
pub proof fn a_count_only_repeats(
  above: [List<u8>],
  counted: [u8],
  plain: [u8],
  count: Int,
  below: [List<u8>],
  bus: Bus,
) {
  require 1 <= count <= 1_000_000, has_no_carriage_return([counted, plain])
  require cycle_lines([counted, plain]).size == 2
  require plain.cut('#').0.word_list().size > 0, not has_count(plain.cut('#').0.word_list())
  require counted.cut('#').0.word_list()
    == plain.cut('#').0.word_list() + ["x" + signed_decimal(count)]

  short = above + [counted] + below
  copies = range_list(0, count).map(_ => plain)
  long = above + copies + below
  claim is_script(short, bus) == is_script(long, bus)
  claim settings_in(short) == settings_in(long)
  claim history_in(short, bus.requesters) == history_in(long, bus.requesters)

  count_is_copies(counted, plain, count, bus.requesters)
  cycles_between(above, [counted], below, bus)
  cycles_between(above, copies, below, bus)
}

// A script whose cycles haven't been read yet, since another script may give their width.
pub type Script { pub readonly text: Text, pub readonly settings: List<Setting> }
  claim is_well_formed(@text.lines()) and @settings == settings_in(@text.lines())

pub fn Script.new(text: Str) -> Script {
  claim succeeds == is_well_formed(text.lines())
  claim if succeeds { result.text == text }

  var settings = List<Setting>(), has_cycle = false
  for index, line in text.lines() {
    spec done = text.lines()[..index]

    invariant is_well_formed(done) and settings == settings_in(done)
    invariant has_cycle == any content in contents(done) { kind_on(content) is none }

    line_number = index + 1
    if line.has('\r') { fail BadLine { line_number, problem: :lone_carriage_return } }

    (content, _comment) = line.cut('#')
    if content.is_blank() { continue }
    if parse_kind(content) is some(kind) {
      if settings.any(given => given.kind() == kind) {
        fail BadLine { line_number, problem: :repeated(kind) }
      }

      if has_cycle { fail BadLine { line_number, problem: :after_cycle(kind) } }
      given = parse_setting(kind, content)
        else fail BadLine { line_number, problem: :bad_value(kind) }
      settings.push(given)
    } else {
      has_cycle = true
    }
  }

  Script { text, settings }
}

// The number of the line that gives this kind of setting, if any does.
pub fn Script.line_of(self, kind: Kind) -> Int? {
  index = try @text.lines().find_where(line => parse_kind(line.cut('#').0) == kind)
  index + 1
}

pub fn Script.history(self, bus: Bus) -> History {
  require every given in @settings { given.holds_of(bus) }

  claim succeeds == is_script(@text.lines(), bus)
  claim if succeeds { result == history_in(@text.lines(), bus.requesters) }

  requesters = bus.requesters
  var history: History = []
  for index, line in @text.lines() {
    spec done = @text.lines()[..index]

    invariant every earlier in cycle_lines(done) { is_cycle(earlier, requesters) }
    invariant history == history_in(done, requesters)

    (content, _comment) = line.cut('#')
    if not content.is_blank() and parse_kind(content) is none {
      prove contents(@text.lines()).has(content)
      prove cycle_lines(@text.lines()).has(content)
      stretch = parse_stretch(content, requesters, index + 1)
      spec earlier = history
      history.grow_by(stretch.count, stretch.requests)
      prove history == earlier + cycles_in(content, requesters)
      prove cycle_lines(@text.lines()[..index + 1]) == cycle_lines(done) + [content]
      proof flat_map_join(
        cycle_lines(done),
        [content],
        each_line => cycles_in(each_line, requesters),
      )
    }
  }

  history
}

fn parse_kind(content: Str) -> Kind? {
  claim result == kind_on(content)

  Kind.from_name(try content.words().first())
}

fn parse_setting(kind: Kind, content: Str) -> Setting? {
  claim if kind_on(content) == kind { result == setting_on(content) }

  [_, word] = content.words().list() else return none
  if kind is :burst and word == "unlimited" { return :burst(:unlimited) }
  number = try parse_number(word)
  match kind {
    :requesters => :requesters(try Requesters.of(number))
    :latency => :latency(try Latency.of(number))
    :burst => :burst(:at_most(try BurstCycles.of(number)))
    :first => :first(try Size.of(number))
  }
}

fn parse_stretch(content: Str, requesters: Requesters, line_number: Int) -> Stretch {
  claim succeeds == is_cycle(content, requesters)
  claim if succeeds {
    result.requests == requests_in(content, requesters) and count_in(content) == result.count
  }

  // No word is lost: apart from a count, each one stands for a request of its own.
  claim if succeeds and listed_in(content) != ["-"] {
    result.requests.count(is_asserted => is_asserted) == listed_in(content).size
  }

  words = content.words().list()
  count_at = words.find_where(word => word.starts_with("x")) else words.size
  if count_at == 0 { fail BadLine { line_number, problem: :count_alone } }
  if count_at < words.size - 1 { fail BadLine { line_number, problem: :count_not_last } }

  requests = parse_requests(words[..count_at], requesters, line_number)
  word = words.get(count_at) else return Stretch { requests, count: 1 }
  count = parse_count(word) else fail BadLine { line_number, problem: :bad_count(word) }
  Stretch { requests, count }
}

fn parse_requests(words: [Str], requesters: Requesters, line_number: Int) -> List<Bool> {
  var requests = idle_cycle(requesters)
  if words == ["-"] { return requests }

  for done, word in words {
    invariant is_list(words[..done], requesters)
    invariant requests.count(is_asserted => is_asserted) == done
    invariant requests.size == requesters and every number, is_asserted in requests {
      is_asserted == words[..done].has(signed_decimal(number))
    }

    requester = parse_requester(word, requesters)
      else fail BadLine { line_number, problem: :not_a_requester(word, requesters) }

    // A line with a repeat is likely to be a bit pattern, such as 1 0 1 1.
    if requests[requester] {
      fail BadLine { line_number, problem: :listed_twice(requester) }
    }

    requests[requester] = true
  }

  requests
}

fn parse_requester(word: Str, requesters: Requesters) -> Size? {
  number = try parse_number(word)
  if 0 <= number < requesters { number } else { none }
}

fn parse_count(word: Str) -> Count? { Count.of(try parse_number(try word.strip_prefix("x"))) }

// Leading zeros are refused, so that a bit pattern such as 0010 can't pass for 10.
fn parse_number(word: Str) -> Int? {
  number = try word.to_int()
  if word == "{number}" { number } else { none }
}

// A line of a script that's being written.
pub data Remarked { stretch: Stretch, remark: Text }

// The cycles of these lines, written out.
pub spec fn written_out(body: [Remarked]) -> List<List<Bool>> {
  body.flat_map(line => repeated(line.stretch.requests, line.stretch.count))
}

// Whether this line of text stands for that many cycles, and has that remark as its whole comment.
spec fn shows(text: [u8], line: Remarked) -> Bool {
  (content, comment) = text.cut('#')
  count_in(content) == line.stretch.count
    and comment == " " + printf.replace_control_chars(line.remark)
}

// Writes a script that has the lines of `heading` as comments, then the bus's settings, and then
// its cycles, with a remark beside each stretch.
pub fn format(heading: [Text], bus: Bus, body: [Remarked]) -> Text {
  require every line in body { line.stretch.requests.size == bus.requesters }

  // It reads back as the same settings and history, whatever the comments hold.
  claim settings_in(result.lines()) == setting.listed_for(bus)
  claim is_script(result.lines(), bus)
    and history_in(result.lines(), bus.requesters) == written_out(body)

  claim result.lines().size == heading.size + setting.listed_for(bus).size + body.size
  claim every index, line in heading {
    result.lines()[index] == "# " + printf.replace_control_chars(line)
  }

  claim every index, line in body {
    shows(result.lines()[heading.size + setting.listed_for(bus).size + index], line)
  }

  cycles = body.map(line => format_stretch(line.stretch))
  longest = cycles.map(cycle => cycle.size).max() else 0
  var lines = heading.map(line => comment(line))
  prove contents(lines) == []
  settings = setting.listed_for(bus)
  for index, given in settings {
    invariant every line in lines { is_plain(line) }
    invariant contents(lines) == settings[..index].map(done => setting_text(done))

    proof setting_reads_back(given)
    lines.push(format_setting(given))
  }

  for index, cycle in cycles {
    invariant every done in lines { is_plain(done) }
    invariant is_written(contents(lines), settings, body[..index])
    invariant lines.size == heading.size + settings.size + index
    invariant every at in 0..index { shows(lines[heading.size + settings.size + at], body[at]) }

    content = cycle.pad_end(longest + 2)
    proof stretch_reads_back(body[index].stretch, longest + 2)
    prove content == stretch_text(body[index].stretch).pad_end(longest + 2, ' ')
    line = content + comment(body[index].remark)
    prove line.cut('#').0 == content
    prove contents(lines + [line]) == contents(lines) + [content]
    prove shows(line, body[index])
    lines.push(line)
  }

  var text = ""
  for index, line in lines {
    invariant text == lines[..index].flat_map(done => done.bytes + "\n")

    text.add("{line}\n")
  }

  proof lines_read_back(lines)
  proof script_reads_back(lines, settings, body, bus)
  text
}

// A line break in a file's name or in a model's message mustn't end the comment.
fn comment(text: Str) -> Text { "# {printf.replace_control_chars(text)}" }

fn format_setting(given: Setting) -> Text {
  claim result == setting_text(given)

  "{given.kind().name} {given.value()}"
}

fn format_stretch(stretch: Stretch) -> Text {
  claim result == stretch_text(stretch)

  cycle = format_cycle(stretch.requests)
  if stretch.count == 1 { cycle } else { "{cycle} x{stretch.count}" }
}

pub fn format_cycle(requests: [Bool]) -> Text {
  claim result == cycle_text(requests)

  var words = List<Text>()
  for requester, is_asserted in requests {
    invariant words == words_for(requests[..requester])

    if is_asserted { words.push("{requester}") }
  }

  if words.is_empty() { "-" } else { words.join(" ") }
}
