// The text form of a request history. Each line is a cycle, and lists the requesters that assert in
// it, or is a `-` if none does. A `#` starts a comment, and blank lines are skipped.
part proofs/script

import printf
import ./reference { Requesters }
import ./replay { History }

pub data BadLine { line_number: Int, problem: Problem }

pub type Problem =
  | not_a_requester(word: Text, requesters: Requesters)
  | listed_twice(requester: Size)
  | lone_carriage_return

pub fn Problem.describe(self) -> Text {
  match self {
    :not_a_requester(word, requesters) => "\"{word}\" isn't a requester from 0 to {requesters - 1}"
    :listed_twice(requester) => "requester {requester} is listed twice"
    :lone_carriage_return => "a carriage return has no line feed after it"
  }
}

// The lines that stand for cycles, without their comments.
spec fn cycle_lines(lines: [[u8]]) -> List<List<u8>> {
  lines.map(line => line.cut('#').0).filter(content => not is_blank(content))
}

spec fn is_blank(content: [u8]) -> Bool {
  every point in utf8_chars(content) { is_blank_char(point) }
}

spec fn is_requester(word: [u8], requesters: Int) -> Bool {
  parsed_int(word) is some(number) and 0 <= number < requesters and word == signed_decimal(number)
}

spec fn is_cycle(content: [u8], requesters: Int) -> Bool {
  content.trim() == "-" or is_list(content.word_list(), requesters)
}

spec fn is_list(words: [[u8]], requesters: Int) -> Bool {
  every index, word in words {
    is_requester(word, requesters) and not words[..index].has(word)
  }
}

spec fn requests_in(content: [u8], requesters: Int) -> List<Bool> {
  range_list(0, requesters)
    .map(requester => content.trim() != "-" and content.word_list().has(signed_decimal(requester)))
}

// Splitting a text into lines takes away each CR LF, so any CR that's left was alone.
spec fn has_no_carriage_return(lines: [[u8]]) -> Bool {
  every line in lines { not line.has('\r') }
}

pub spec fn is_script(lines: [[u8]], requesters: Int) -> Bool {
  has_no_carriage_return(lines)
    and every content in cycle_lines(lines) { is_cycle(content, requesters) }
}

// The history that a script's lines stand for.
pub spec fn history_in(lines: [[u8]], requesters: Int) -> List<List<Bool>> {
  cycle_lines(lines).map(content => requests_in(content, requesters))
}

pub fn parse(text: Str, requesters: Requesters) -> History {
  claim succeeds == is_script(text.lines(), requesters)
  claim if succeeds { result == history_in(text.lines(), requesters) }

  var history: History = []
  for index, line in text.lines() {
    if line.has('\r') {
      fail BadLine { line_number: index + 1, problem: :lone_carriage_return }
    }

    (content, _comment) = line.cut('#')
    if not content.is_blank() { history.push(parse_cycle(content, requesters, index + 1)) }
  }

  history
}

fn parse_cycle(content: Str, requesters: Requesters, line_number: Int) -> List<Bool> {
  claim succeeds == is_cycle(content, requesters)
  claim if succeeds { result == requests_in(content, requesters) }

  // No word is lost: each one stands for a request of its own.
  claim if succeeds and content.trim() != "-" {
    result.count(is_asserted => is_asserted) == content.bytes.word_list().size
  }

  var requests = List.filled(requesters, false)
  if content.trim() == "-" { return requests }

  for word in content.words() {
    spec words = content.bytes.word_list()
    spec done = words.size - _rest.remaining().size

    invariant 0 <= done and _rest.remaining() == words[done..]
    invariant is_list(words[..done], requesters)
    invariant requests.count(is_asserted => is_asserted) == done
    invariant requests.size == requesters and every number, is_asserted in requests {
      is_asserted == words[..done].has(signed_decimal(number))
    }

    requester = parse_requester(word, requesters)
      else fail BadLine { line_number, problem: :not_a_requester(word, requesters) }

    // A line with a repeat is likely to be a bit pattern, such as 1 0 1 1.
    if requests[requester] {
      fail BadLine { line_number, problem: :listed_twice(requester) }
    }

    requests[requester] = true
  }

  requests
}

// Leading zeros are refused, so that a bit pattern such as 0010 can't pass for requester 10.
fn parse_requester(word: Str, requesters: Requesters) -> Size? {
  number = try word.to_int()
  if 0 <= number < requesters and word == "{number}" { number } else { none }
}

// Writes a script that has the lines of `heading` as comments, and a remark beside each cycle.
pub fn format(heading: [Text], history: History, remarks: [Text]) -> Text {
  require remarks.size == history.size

  // It reads back as the same history, whatever the comments hold.
  claim every requesters: Requesters {
    if every requests in history { requests.size == requesters } {
      is_script(result.lines(), requesters) and history_in(result.lines(), requesters) == history
    }
  }

  claim result.lines().size == heading.size + history.size
  claim every index, line in heading {
    result.lines()[index] == "# " + printf.replace_control_chars(line)
  }

  cycles = history.map(requests => format_cycle(requests))
  width = cycles.map(cycle => cycle.size).max() else 0
  var lines = heading.map(line => comment(line))
  for index, cycle in cycles {
    invariant every line in lines { is_plain(line) }
    invariant cycle_lines(lines).size == index
    invariant every at, content in cycle_lines(lines) { spells(content, history[at]) }

    content = cycle.pad_end(width + 2)
    proof cycle_reads_back(history[index], width + 2)
    lines.push(content + comment(remarks[index]))
  }

  var text = ""
  for index, line in lines {
    invariant text == lines[..index].flat_map(done => done.bytes + "\n")

    text.add("{line}\n")
  }

  proof lines_read_back(lines)
  text
}

// A line break in a file's name or in a model's message mustn't end the comment.
fn comment(text: Str) -> Text { "# {printf.replace_control_chars(text)}" }

pub fn format_cycle(requests: [Bool]) -> Text {
  claim result == cycle_text(requests)

  var words = List<Text>()
  for requester, is_asserted in requests {
    invariant words == words_for(requests[..requester])

    if is_asserted { words.push("{requester}") }
  }

  if words.is_empty() { "-" } else { words.join(" ") }
}
