// The text form of a request history. Each line is a cycle, and lists the requesters that assert in
// it, or is a `-` if none does. A line such as `requesters 3` may come first, and gives the width
// of the bus. A `#` starts a comment, and blank lines are skipped.
part proofs/script

import printf
import ./bus { Requesters }
import ./replay { History }

pub data BadLine { line_number: Int, problem: Problem }

pub type Problem =
  | not_a_requester(word: Text, requesters: Requesters)
  | listed_twice(requester: Size)
  | lone_carriage_return
  | not_a_width
  | second_width
  | width_after_cycle

pub fn Problem.describe(self) -> Text {
  match self {
    :not_a_requester(word, requesters) => "\"{word}\" isn't a requester from 0 to {requesters - 1}"
    :listed_twice(requester) => "requester {requester} is listed twice"
    :lone_carriage_return => "a carriage return has no line feed after it"
    :not_a_width => "the width must be one number from 1 up, without a leading zero"
    :second_width => "the script has already given its width"
    :width_after_cycle => "the width must come before the first cycle"
  }
}

// The lines that say something, without their comments.
spec fn contents(lines: [[u8]]) -> List<List<u8>> {
  lines.map(line => line.cut('#').0).filter(content => not is_blank(content))
}

spec fn cycle_lines(lines: [[u8]]) -> List<List<u8>> {
  contents(lines).filter(content => not is_width_line(content))
}

spec fn is_width_line(content: [u8]) -> Bool {
  opaque
  content.word_list().size > 0 and content.word_list()[0] == "requesters"
}

// The width that such a line gives, or none if it's badly written.
spec fn width_on(content: [u8]) -> Int? {
  opaque
  words = content.word_list()
  if words.size != 2 { return none }
  number = try parsed_int(words[1])
  if 1 <= number <= 1 << 56 and words[1] == signed_decimal(number) { number } else { none }
}

// The width that a script gives, if any.
pub spec fn width_in(lines: [[u8]]) -> Int? {
  first = try contents(lines).first()
  if is_width_line(first) { width_on(first) } else { none }
}

spec fn is_blank(content: [u8]) -> Bool {
  every point in utf8_chars(content) { is_blank_char(point) }
}

spec fn is_requester(word: [u8], requesters: Int) -> Bool {
  parsed_int(word) is some(number) and 0 <= number < requesters and word == signed_decimal(number)
}

spec fn is_cycle(content: [u8], requesters: Int) -> Bool {
  opaque
  content.trim() == "-" or is_list(content.word_list(), requesters)
}

spec fn is_list(words: [[u8]], requesters: Int) -> Bool {
  every index, word in words {
    is_requester(word, requesters) and not words[..index].has(word)
  }
}

spec fn requests_in(content: [u8], requesters: Int) -> List<Bool> {
  range_list(0, requesters)
    .map(requester => content.trim() != "-" and content.word_list().has(signed_decimal(requester)))
}

// Splitting a text into lines takes away each CR LF, so any CR that's left was alone.
spec fn has_no_carriage_return(lines: [[u8]]) -> Bool {
  every line in lines { not line.has('\r') }
}

// All that can be checked before the audit's width is known.
spec fn is_well_formed(lines: [[u8]]) -> Bool {
  has_no_carriage_return(lines) and every index, content in contents(lines) {
    if is_width_line(content) { index == 0 and width_on(content) is not none }
  }
}

// Whether these lines are a script for a bus of this width.
pub spec fn is_script(lines: [[u8]], requesters: Int) -> Bool {
  is_well_formed(lines)
    and (width_in(lines) else requesters) == requesters
    and every content in cycle_lines(lines) { is_cycle(content, requesters) }
}

// The history that a script's lines stand for.
pub spec fn history_in(lines: [[u8]], requesters: Int) -> List<List<Bool>> {
  cycle_lines(lines).map(content => requests_in(content, requesters))
}

// A script whose cycles haven't been read yet, since another script may give their width.
pub type Script { pub readonly text: Text, pub readonly width: Requesters? }
  claim is_well_formed(@text.lines()) and @width == width_in(@text.lines())

pub fn Script.new(text: Str) -> Script {
  claim succeeds == is_well_formed(text.lines())
  claim if succeeds { result.text == text }

  var width: Requesters? = none, has_cycle = false
  for index, line in text.lines() {
    spec done = text.lines()[..index]

    invariant is_well_formed(done) and width == width_in(done)
    invariant (width is not none or has_cycle) == (contents(done).size > 0)

    line_number = index + 1
    if line.has('\r') { fail BadLine { line_number, problem: :lone_carriage_return } }

    (content, _comment) = line.cut('#')
    if content.is_blank() { continue }
    if gives_width(content) {
      if width is not none { fail BadLine { line_number, problem: :second_width } }
      if has_cycle { fail BadLine { line_number, problem: :width_after_cycle } }
      given = parse_width(content) else fail BadLine { line_number, problem: :not_a_width }
      width = given
    } else {
      has_cycle = true
    }
  }

  Script { text, width }
}

pub fn Script.history(self, requesters: Requesters) -> History {
  require (@width else requesters) == requesters

  claim succeeds == is_script(@text.lines(), requesters)
  claim if succeeds { result == history_in(@text.lines(), requesters) }

  var history: History = []
  for index, line in @text.lines() {
    spec done = @text.lines()[..index]

    invariant every earlier in cycle_lines(done) { is_cycle(earlier, requesters) }
    invariant history == history_in(done, requesters)

    (content, _comment) = line.cut('#')
    if not content.is_blank() and not gives_width(content) {
      prove contents(@text.lines()).has(content)
      prove cycle_lines(@text.lines()).has(content)
      history.push(parse_cycle(content, requesters, index + 1))
    }
  }

  history
}

fn gives_width(content: Str) -> Bool {
  claim result == is_width_line(content)

  content.words().first() == "requesters"
}

fn parse_width(content: Str) -> Requesters? {
  claim result == width_on(content)

  [_, word] = content.words().list() else return none
  Requesters.of(try parse_number(word))
}

fn parse_cycle(content: Str, requesters: Requesters, line_number: Int) -> List<Bool> {
  claim succeeds == is_cycle(content, requesters)
  claim if succeeds { result == requests_in(content, requesters) }

  // No word is lost: each one stands for a request of its own.
  claim if succeeds and content.trim() != "-" {
    result.count(is_asserted => is_asserted) == content.bytes.word_list().size
  }

  var requests = List.filled(requesters, false)
  if content.trim() == "-" { return requests }

  for word in content.words() {
    spec words = content.bytes.word_list()
    spec done = words.size - _rest.remaining().size

    invariant 0 <= done and _rest.remaining() == words[done..]
    invariant is_list(words[..done], requesters)
    invariant requests.count(is_asserted => is_asserted) == done
    invariant requests.size == requesters and every number, is_asserted in requests {
      is_asserted == words[..done].has(signed_decimal(number))
    }

    requester = parse_requester(word, requesters)
      else fail BadLine { line_number, problem: :not_a_requester(word, requesters) }

    // A line with a repeat is likely to be a bit pattern, such as 1 0 1 1.
    if requests[requester] {
      fail BadLine { line_number, problem: :listed_twice(requester) }
    }

    requests[requester] = true
  }

  requests
}

fn parse_requester(word: Str, requesters: Requesters) -> Size? {
  number = try parse_number(word)
  if 0 <= number < requesters { number } else { none }
}

// Leading zeros are refused, so that a bit pattern such as 0010 can't pass for 10.
fn parse_number(word: Str) -> Int? {
  number = try word.to_int()
  if word == "{number}" { number } else { none }
}

// Writes a script that has the lines of `heading` as comments, then its width, and then its cycles,
// with a remark beside each.
pub fn format(heading: [Text], requesters: Requesters, history: History, remarks: [Text]) -> Text {
  require remarks.size == history.size, every requests in history { requests.size == requesters }

  // It reads back as the same width and history, whatever the comments hold.
  claim width_in(result.lines()) == requesters
  claim is_script(result.lines(), requesters) and history_in(result.lines(), requesters) == history

  claim result.lines().size == heading.size + 1 + history.size
  claim every index, line in heading {
    result.lines()[index] == "# " + printf.replace_control_chars(line)
  }

  cycles = history.map(requests => format_cycle(requests))
  longest = cycles.map(cycle => cycle.size).max() else 0
  var lines = heading.map(line => comment(line))
  prove contents(lines) == []
  proof width_reads_back(requesters)
  lines.push("requesters {requesters}")
  for index, cycle in cycles {
    invariant every line in lines { is_plain(line) }
    invariant contents(lines).size == index + 1 and contents(lines)[0] == width_text(requesters)
    invariant every at, content in contents(lines)[1..] { spells(content, history[at]) }

    content = cycle.pad_end(longest + 2)
    proof cycle_reads_back(history[index], longest + 2)
    lines.push(content + comment(remarks[index]))
  }

  var text = ""
  for index, line in lines {
    invariant text == lines[..index].flat_map(done => done.bytes + "\n")

    text.add("{line}\n")
  }

  proof lines_read_back(lines)
  proof script_reads_back(lines, requesters, history)
  text
}

// A line break in a file's name or in a model's message mustn't end the comment.
fn comment(text: Str) -> Text { "# {printf.replace_control_chars(text)}" }

pub fn format_cycle(requests: [Bool]) -> Text {
  claim result == cycle_text(requests)

  var words = List<Text>()
  for requester, is_asserted in requests {
    invariant words == words_for(requests[..requester])

    if is_asserted { words.push("{requester}") }
  }

  if words.is_empty() { "-" } else { words.join(" ") }
}
