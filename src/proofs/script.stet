// Why a script that's written reads back as the same settings and history, and why a count only
// repeats its line.
part of script

// The numbers of the requesters that assert.
spec fn words_for(requests: [Bool]) -> List<List<u8>> {
  claim every word in result { is_number(word) and is_requester(word, requests.size) }
  claim is_list(result, requests.size)
  claim every requester, is_asserted in requests {
    result.has(signed_decimal(requester)) == is_asserted
  }

  is_asserted = requests.last() else return []
  earlier = words_for(requests[..requests.size - 1])
  int_reads_back(requests.size - 1, 0)
  if is_asserted { earlier + [signed_decimal(requests.size - 1)] } else { earlier }
}

spec fn is_number(word: [u8]) -> Bool {
  word.size > 0 and every byte in word { '0' <= byte <= '9' }
}

spec fn cycle_text(requests: [Bool]) -> List<u8> {
  words = words_for(requests)
  if words.size == 0 { "-" } else { words.join(" ") }
}

spec fn count_word(count: Int) -> List<u8> { "x" + signed_decimal(count) }

spec fn count_text(count: Int) -> List<u8> {
  if count == 1 { "" } else { " " + count_word(count) }
}

spec fn stretch_text(stretch: Stretch) -> List<u8> {
  cycle_text(stretch.requests) + count_text(stretch.count)
}

// Whether this part of a line is read as just these cycles.
spec fn spells(content: [u8], stretch: Stretch) -> Bool {
  kind_on(content) is none
    and is_cycle(content, stretch.requests.size)
    and requests_in(content, stretch.requests.size) == stretch.requests
    and count_in(content) == stretch.count
}

spec fn keyword_of(given: Setting) -> List<u8> {
  match given {
    :requesters(_) => "requesters"
    :latency(_) => "latency"
    :burst(_) => "burst"
    :first(_) => "first"
  }
}

spec fn value_of(given: Setting) -> List<u8> {
  match given {
    :requesters(requesters) => signed_decimal(requesters)
    :latency(latency) => signed_decimal(latency)
    :burst(:at_most(cycles)) => signed_decimal(cycles)
    :burst(:unlimited) => "unlimited"
    :first(first) => signed_decimal(first)
  }
}

spec fn setting_text(given: Setting) -> List<u8> { keyword_of(given) + (" " + value_of(given)) }

// Whether these are a line for each of the settings, and then one for each of the stretches.
spec fn is_written(written: [List<u8>], settings: [Setting], body: [Remarked]) -> Bool {
  written.size == settings.size + body.size
    and (every at, given in settings { written[at] == setting_text(given) })
    and every at, line in body { spells(written[settings.size + at], line.stretch) }
}

// Whether a line has no control characters, and can't be taken to start with a byte order mark.
spec fn is_plain(line: [u8]) -> Bool {
  line.size > 0 and line[0] < 128 and every byte in line { byte >= ' ' }
}

proof fn first_word(word: [u8], rest: [u8]) {
  require word.size > 0, every byte in word { byte > ' ' }
  require rest.size == 0 or rest[0] == ' '
  claim (word + rest).word_list() == [word] + rest.word_list()
}

proof fn words_read_back(words: [[u8]], rest: [u8]) {
  require words.size > 0, rest.size == 0 or rest[0] == ' '
  require every word in words { is_number(word) }
  claim (words.join(" ") + rest).word_list() == words + rest.word_list()
  claim words.join(" ").size > 0 and '0' <= words.join(" ")[0] <= '9'
  claim every byte in words.join(" ") { byte == ' ' or '0' <= byte <= '9' }

  last = words[words.size - 1]
  first_word(last, rest)
  if words.size > 1 {
    words_read_back(words[..words.size - 1], " " + (last + rest))
  }
}

proof fn count_reads_back(count: Count, padding: [u8]) {
  require every byte in padding { byte == ' ' }

  rest = count_text(count) + padding
  claim rest.word_list() == if count == 1 { [] } else { [count_word(count)] }
  claim rest.size == 0 or rest[0] == ' '
  claim every byte in rest { byte == ' ' or byte == 'x' or '0' <= byte <= '9' }
}

proof fn cycle_reads_back(requests: [Bool], rest: [u8]) {
  require rest.size == 0 or rest[0] == ' '

  words = words_for(requests)
  claim (cycle_text(requests) + rest).word_list()
    == (if words.size == 0 { ["-"] } else { words }) + rest.word_list()
  claim cycle_text(requests).size > 0 and cycle_text(requests)[0] != ' '
  claim every byte in cycle_text(requests) { byte == ' ' or byte == '-' or '0' <= byte <= '9' }

  if words.size > 0 { words_read_back(words, rest) } else { first_word("-", rest) }
}

proof fn stretch_reads_back(stretch: Stretch, width: Int) {
  content = stretch_text(stretch).pad_end(width, ' ')
  claim spells(content, stretch)
  claim is_plain(content) and not content.has('#') and not is_blank(content)

  words = words_for(stretch.requests)
  padding = repeated_byte(' ', width - stretch_text(stretch).char_count())
  rest = count_text(stretch.count) + padding
  count_reads_back(stretch.count, padding)
  cycle_reads_back(stretch.requests, rest)
  int_reads_back(stretch.count, 0)
  prove content == cycle_text(stretch.requests) + rest
  prove has_count(content.word_list()) == (stretch.count > 1)
  prove listed_in(content) == if words.size == 0 { ["-"] } else { words }
  prove count_word(stretch.count)[1..] == signed_decimal(stretch.count)
  prove count_in(content) == stretch.count
  prove utf8_chars(content)[0] == content[0]
}

proof fn setting_reads_back(given: Setting) {
  line = setting_text(given)
  claim setting_on(line) == given
  claim is_plain(line) and not line.has('#') and not is_blank(line)

  prove line.word_list() == [keyword_of(given), value_of(given)]
}

proof fn script_reads_back(lines: [[u8]], settings: [Setting], body: [Remarked], bus: Bus) {
  require every line in lines { is_plain(line) }
  require every line in body { line.stretch.requests.size == bus.requesters }
  require settings == setting.listed_for(bus), is_written(contents(lines), settings, body)
  claim settings_in(lines) == settings
  claim is_script(lines, bus) and history_in(lines, bus.requesters) == written_out(body)

  head = contents(lines)[..settings.size]
  rest = contents(lines)[settings.size..]
  prove contents(lines) == head + rest
  prove every at, given in settings { setting_on(head[at]) == given } by {
    setting_reads_back(given)
  }

  prove every content in rest { kind_on(content) is none }
  prove rest.filter(content => kind_on(content) is none) == rest
  prove cycle_lines(lines) == rest
  prove is_well_formed(lines)
  flat_map_same(
    rest,
    content => cycles_in(content, bus.requesters),
    body,
    line => repeated(line.stretch.requests, line.stretch.count),
  )
}

proof fn lines_read_back(lines: [[u8]]) {
  require every line in lines { is_plain(line) }
  claim lines.flat_map(line => line + "\n").line_list() == lines

  if lines.size > 0 {
    lines_read_back(lines[1..])
    rest = lines[1..].flat_map(line => line + "\n")
    prove lines.flat_map(line => line + "\n") == lines[0] + "\n" + rest
  }
}

proof fn copies_of_a_cycle(plain: [u8], count: Int, requesters: Int) {
  content = plain.cut('#').0

  require count >= 0, cycle_lines([plain]) == [content], count_in(content) == 1
  decreases count

  copies = range_list(0, count).map(_ => plain)
  claim cycle_lines(copies) == range_list(0, count).map(_ => content)
  claim history_in(copies, requesters) == repeated(requests_in(content, requesters), count)

  if count > 0 {
    copies_of_a_cycle(plain, count - 1, requesters)
    fewer = range_list(0, count - 1).map(_ => plain)
    prove copies == fewer + [plain]
    lines_join(fewer, [plain], requesters)
  }
}

proof fn count_is_copies(counted: [u8], plain: [u8], count: Int, requesters: Int) {
  short = counted.cut('#').0
  long = plain.cut('#').0

  require 1 <= count <= 1_000_000, cycle_lines([counted, plain]).size == 2
  require long.word_list().size > 0, not has_count(long.word_list())
  require short.word_list() == long.word_list() + [count_word(count)]

  copies = range_list(0, count).map(_ => plain)
  claim cycle_lines([counted]) == [short]
    and cycle_lines(copies) == range_list(0, count).map(_ => long)
  claim is_cycle(short, requesters) == is_cycle(long, requesters)
  claim history_in([counted], requesters) == history_in(copies, requesters)

  int_reads_back(count, 0)
  prove count_word(count)[1..] == signed_decimal(count)
  prove count_in(short) == count and listed_in(short) == listed_in(long)
  prove cycle_lines([counted]) == [short] and cycle_lines([plain]) == [long]
  copies_of_a_cycle(plain, count, requesters)
}

proof fn lines_join(a: [List<u8>], b: [List<u8>], requesters: Int) {
  claim contents(a + b) == contents(a) + contents(b)
  claim cycle_lines(a + b) == cycle_lines(a) + cycle_lines(b)
  claim settings_in(a + b) == settings_in(a) + settings_in(b)
  claim history_in(a + b, requesters) == history_in(a, requesters) + history_in(b, requesters)
}

// What some cycles' lines add to the lines around them.
proof fn cycles_between(above: [List<u8>], middle: [List<u8>], below: [List<u8>], bus: Bus) {
  require middle.size > 0, cycle_lines(middle).size == middle.size, has_no_carriage_return(middle)

  all = above + middle + below
  claim settings_in(all) == settings_in(above) + settings_in(below)
  claim cycle_lines(all) == cycle_lines(above) + cycle_lines(middle) + cycle_lines(below)
  claim history_in(all, bus.requesters)
    == history_in(above, bus.requesters)
      + history_in(middle, bus.requesters)
      + history_in(below, bus.requesters)
  claim is_well_formed(all)
    == (is_well_formed(above)
      and has_no_carriage_return(below)
      and every content in contents(below) { kind_on(content) is none })

  lines_join(above, middle, bus.requesters)
  lines_join(above + middle, below, bus.requesters)
  prove contents(middle).size == middle.size
  prove every content in contents(middle) { kind_on(content) is none }
  prove kind_on(contents(all)[contents(above).size]) is none
}
