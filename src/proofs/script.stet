// Why a script that's written reads back as the same history.
part of script

// The numbers of the requesters that assert.
spec fn words_for(requests: [Bool]) -> List<List<u8>> {
  claim every word in result { is_number(word) and is_requester(word, requests.size) }
  claim is_list(result, requests.size)
  claim every requester, is_asserted in requests {
    result.has(signed_decimal(requester)) == is_asserted
  }

  is_asserted = requests.last() else return []
  earlier = words_for(requests[..requests.size - 1])
  int_reads_back(requests.size - 1, 0)
  if is_asserted { earlier + [signed_decimal(requests.size - 1)] } else { earlier }
}

spec fn is_number(word: [u8]) -> Bool {
  word.size > 0 and every byte in word { '0' <= byte <= '9' }
}

spec fn cycle_text(requests: [Bool]) -> List<u8> {
  words = words_for(requests)
  if words.size == 0 { "-" } else { words.join(" ") }
}

// Whether this part of a line is read as a cycle with just these requests.
spec fn spells(content: [u8], requests: [Bool]) -> Bool {
  kind_on(content) is none
    and is_cycle(content, requests.size)
    and requests_in(content, requests.size) == requests
}

spec fn width_text(requesters: Int) -> List<u8> { "requesters " + signed_decimal(requesters) }

// Whether a line has no control characters, and can't be taken to start with a byte order mark.
spec fn is_plain(line: [u8]) -> Bool {
  line.size > 0 and line[0] < 128 and every byte in line { byte >= ' ' }
}

proof fn first_word(word: [u8], rest: [u8]) {
  require is_number(word), rest.size == 0 or rest[0] == ' '
  claim (word + rest).word_list() == [word] + rest.word_list()
}

proof fn words_read_back(words: [[u8]], rest: [u8]) {
  require words.size > 0, rest.size == 0 or rest[0] == ' '
  require every word in words { is_number(word) }
  claim (words.join(" ") + rest).word_list() == words + rest.word_list()
  claim words.join(" ").size > 0 and '0' <= words.join(" ")[0] <= '9'
  claim every byte in words.join(" ") { byte == ' ' or '0' <= byte <= '9' }

  last = words[words.size - 1]
  first_word(last, rest)
  if words.size > 1 {
    words_read_back(words[..words.size - 1], " " + (last + rest))
  }
}

proof fn cycle_reads_back(requests: [Bool], width: Int) {
  content = cycle_text(requests).pad_end(width, ' ')
  claim spells(content, requests)
  claim is_plain(content) and not content.has('#') and not is_blank(content)

  words = words_for(requests)
  padding = repeated_byte(' ', width - cycle_text(requests).char_count())
  prove padding.word_list() == []
  if words.size > 0 {
    words_read_back(words, padding)
    prove content.trim() != "-"
  } else {
    prove content.trim() == "-"
  }

  prove utf8_chars(content)[0] == content[0]
}

proof fn width_reads_back(requesters: Requesters) {
  line = width_text(requesters)
  claim setting_on(line) == :requesters(requesters)
  claim is_plain(line) and not line.has('#') and not is_blank(line)

  digits = signed_decimal(requesters)
  prove line == "requesters" + (" " + digits)
  prove line.word_list() == ["requesters", digits]
  prove utf8_chars(line)[0] == line[0]
}

proof fn script_reads_back(lines: [[u8]], requesters: Requesters, history: [List<Bool>]) {
  require every line in lines { is_plain(line) }
  require every requests in history { requests.size == requesters }
  require contents(lines).size == history.size + 1, contents(lines)[0] == width_text(requesters)
  require every at, content in contents(lines)[1..] { spells(content, history[at]) }
  claim settings_in(lines) == [:requesters(requesters)]
  claim is_script(lines, Bus(requesters)) and history_in(lines, requesters) == history

  width_reads_back(requesters)
  rest = contents(lines)[1..]
  prove contents(lines) == [width_text(requesters)] + rest
  prove every content in rest { kind_on(content) is none }
  prove rest.filter(content => kind_on(content) is none) == rest
  prove cycle_lines(lines) == rest
  prove is_well_formed(lines)
}

proof fn lines_read_back(lines: [[u8]]) {
  require every line in lines { is_plain(line) }
  claim lines.flat_map(line => line + "\n").line_list() == lines

  if lines.size > 0 {
    lines_read_back(lines[1..])
    rest = lines[1..].flat_map(line => line + "\n")
    prove lines.flat_map(line => line + "\n") == lines[0] + "\n" + rest
  }
}
