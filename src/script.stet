// The text form of a request history. Each line is a cycle, and lists the requesters that assert in
// it, or is a `-` if none does. A `#` starts a comment, and blank lines are skipped.
import ./reference { Requesters }
import ./replay { History }

pub data NotARequester { line_number: Int, word: Text }

pub fn parse(text: Str, requesters: Requesters) -> History {
  var history: History = []
  for index, line in text.trim_prefix("\u{feff}").lines() {
    (content, _comment) = line.cut('#')
    if not content.is_blank() { history.push(parse_cycle(content, requesters, index + 1)) }
  }

  history
}

fn parse_cycle(content: Str, requesters: Requesters, line_number: Int) -> List<Bool> {
  var requests = List.filled(requesters, false)
  if content.trim() == "-" { return requests }

  for word in content.words() {
    requester = parse_requester(word, requesters) else fail NotARequester { line_number, word }
    requests[requester] = true
  }

  requests
}

// Leading zeros are refused, so that a bit pattern such as 0010 can't pass for requester 10.
fn parse_requester(word: Str, requesters: Requesters) -> Size? {
  number = try word.to_int()
  if 0 <= number < requesters and word == "{number}" { number } else { none }
}

pub fn format_cycle(requests: [Bool]) -> Text {
  var words = List<Text>()
  for requester, is_asserted in requests {
    if is_asserted { words.push("{requester}") }
  }

  if words.is_empty() { "-" } else { words.join(" ") }
}
