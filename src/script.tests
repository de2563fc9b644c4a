import ./samples { history_of }

fn parse(text: Str, requesters: Requesters) -> History { Script(text).history(Bus(requesters)) }

expect parse("", 3) == []
expect parse("# setup\n2 0  # both\r\n\n - \n\t1", 3) == history_of(3, [[0, 2], [], [1]])
expect parse("\u{feff}1\n", 2) == history_of(2, [[1]])
expect format_cycle([true, false, true]) == "0 2"
expect format_cycle([false, false]) == "-"

test "a word that isn't a requester is refused, with its line" {
  word = each("12", "-1", "+1", "y", "X3", "0x3", "-", "0,1", "0010", "99999999999999999999")
  expect parse("# one\n0\n1 {word}\n", 12) fails BadLine {
    line_number: 3,
    problem: :not_a_requester(word, 12),
  }
}

expect parse("1\n\t1 1", 3) fails BadLine { line_number: 2, problem: :listed_twice(1) }
expect parse("0 2 1 0", 3) fails BadLine { line_number: 1, problem: :listed_twice(0) }

expect parse("0\r\n# a\r1\n", 3) fails BadLine { line_number: 2, problem: :lone_carriage_return }
expect parse("0\r0\r", 3) fails BadLine { line_number: 1, problem: :lone_carriage_return }

expect parse("2 0 x2\n-\tx3# idle\r\n1   x1 # x9\n0 # x9", 3)
  == history_of(3, [[0, 2], [0, 2], [], [], [], [1], [0]])

expect parse("- x1000000", 1).size == 1_000_000

test "a count that's badly written or out of range is refused, with its line" {
  cycle = each("0 1", "-")
  word = each(
    "x",
    "x0",
    "x1000001",
    "x03",
    "x+3",
    "x-3",
    "x1,000",
    "x1_000",
    "x3.0",
    "x1e3",
    "xx3",
    "x3x",
    "x\u{663}",
    "x99999999999999999999",
  )

  expect parse("# one\n0 x50\n{cycle} {word}\n", 2) fails BadLine {
    line_number: 3,
    problem: :bad_count(word),
  }
}

test "a count can only end a line that's a cycle without it" {
  (line, problem) = each(
    ("x3", Problem.count_alone),
    (" x3 # 0", Problem.count_alone),
    ("x3 0", Problem.count_alone),
    ("0 x3 1", Problem.count_not_last),
    ("- x3 -", Problem.count_not_last),
    ("0 x3 x3", Problem.count_not_last),
    ("0 x 3", Problem.count_not_last),
    ("- 0 x3", Problem.not_a_requester("-", 2)),
    ("-x3", Problem.not_a_requester("-x3", 2)),
    ("\u{a0} x3", Problem.not_a_requester("\u{a0}", 2)),
    ("1 1 x3", Problem.listed_twice(1)),
  )

  expect parse("- x7\n{line}\n", 2) fails BadLine { line_number: 2, problem }
}

test "a setting can't have a count" {
  kind = each(Kind.all)
  expect Script("\n{kind.name} {each("1 x1", "1 x2", "x2", "x2 1")}\n0") fails BadLine {
    line_number: 2,
    problem: :bad_value(kind),
  }
}

expect Script("# requesters 3\n0").settings == []
expect Script("\u{feff}requesters 1").settings == [:requesters(1)]
expect Script("# a\r\n\r\n\t requesters \t12  # b\r\n0\r\n").settings == [:requesters(12)]
expect parse("requesters 3#\n2\n-", 3) == history_of(3, [[2], []])
expect parse("requesters3", 3) fails BadLine { problem: :not_a_requester("requesters3", 3), .. }

test "a width that isn't one plain number from 1 up is refused, with its line" {
  width = each("", "0", "03", "+3", "-3", "3 3", "3.0", "x", "# 3", "99999999999999999999")
  expect Script("# one\nrequesters {width}\n0\n") fails BadLine {
    line_number: 2,
    problem: :bad_value(:requesters),
  }
}

test "a width can only come once, and before the cycles" {
  (first, problem) = each(
    ("requesters 3", Problem.repeated(:requesters)),
    ("0 1", Problem.after_cycle(:requesters)),
    ("-", Problem.after_cycle(:requesters)),
  )

  expect Script("{first}\n\nrequesters 3\n0\n") fails BadLine { line_number: 3, problem }
}

expect Script("first 2\r\n burst\t256 # beats\nrequesters 3\n\nlatency 16\n0").settings
  == [:first(2), :burst(:at_most(256)), :requesters(3), :latency(16)]

expect Script("burst unlimited\nlatency 0").settings == [:burst(:unlimited), :latency(0)]
expect parse("latency 0\nfirst 0\nburst 1\n2", 3) == history_of(3, [[2]])

test "a timing that's badly written or out of range is refused, with its line" {
  kind = each(Kind.latency, Kind.burst, Kind.first)
  value = each("", "01", "+1", "-1", "-0", "1 1", "1.0", "Unlimited", "# 1", "99999999999999999999")
  expect Script("# one\n{kind.name} {value}\n0\n") fails BadLine {
    line_number: 2,
    problem: :bad_value(kind),
  }
}

test "each timing has its own range" {
  line = each("latency 17", "burst 0", "burst 257", "latency unlimited", "first unlimited")
  expect Script(line) fails BadLine { line_number: 1, problem: :bad_value(_) }
}

test "a timing can only come once, and before the cycles" {
  kind = each(Kind.latency, Kind.burst, Kind.first)
  line = "{kind.name} 1"
  expect Script("{line}\nrequesters 3\n{line}\n0") fails BadLine {
    line_number: 3,
    problem: :repeated(kind),
  }

  expect Script("-\n{line}") fails BadLine { line_number: 2, problem: :after_cycle(kind) }
}

type Number = Int where 0 <= it < 4

test "a cycle has a request for each number on its line, or is refused" (numbers: List<Number>) {
  history = parse(numbers.map(number => "{number}").join(" "), 4) catch _ { return }
  asserting = history.flat_map(requests => [0, 1, 2, 3].filter(requester => requests[requester]))
  expect asserting == numbers.map(number => Int(number)).sorted()
}

table LineEnding | characters: Str | is_allowed: Bool {
  unix           | "\n"            | true
  windows        | "\r\n"          | true
  old_mac        | "\r"            | false
  doubled        | "\r\r\n"        | false
  swapped        | "\n\r"          | false
}

data Line { number: Number, has_comment: Bool, ending: LineEnding }

test "however its lines end, a script has a cycle for each, or is refused" (lines: List<Line>) {
  var text = ""
  for line in lines {
    text.add("{line.number}{if line.has_comment { " # note" } else { "" }}{line.ending.characters}")
  }

  if lines.all(line => line.ending.is_allowed) {
    expect parse(text, 4) == history_of(4, lines.map(line => [Int(line.number)]))
  } else {
    expect parse(text, 4) fails BadLine { .. }
  }
}

test "what's written reads back the same" (cycles: List<[Bool; 12]>) {
  history = cycles.map(requests => copy requests[..])
  expect parse(history.map(requests => format_cycle(requests)).join("\n"), 12) == history
}

fn remarked(requests: List<Bool>, count: Count, remark: Str) -> Remarked {
  Remarked { stretch: Stretch { requests, count }, remark }
}

test "comments line up after the longest line, with its count" {
  body = [remarked([true, true], 1, "a"), remarked([false, false], 1200, "b")]
  expect format([], Bus(2), body) == "requesters 2\n0 1      # a\n- x1200  # b\n"
}

test "comments line up, and nothing in one can add a cycle" {
  history = history_of(12, [[0, 11], []])
  body = [remarked(history[0], 1, "c\n4"), remarked(history[1], 1, "")]
  text = format(["a\n3", "b\r"], Bus(12), body)
  expect text == "# a\u{fffd}3\n# b\u{fffd}\nrequesters 12\n0 11  # c\u{fffd}4\n-     # \n"
  expect parse(text, 12) == history
}

test "unless the timing is the default, all of it is written below the width" {
  (bus, timing) = each(
    (Bus { requesters: 2, latency: 16 }, "latency 16\nburst 1\nfirst 0"),
    (Bus { requesters: 2, burst: :unlimited }, "latency 0\nburst unlimited\nfirst 0"),
    (Bus { requesters: 2, first: 1 }, "latency 0\nburst 1\nfirst 1"),
  )

  text = format(["a"], bus, [remarked([false, true], 1, "b")])
  expect text == "# a\nrequesters 2\n{timing}\n1  # b\n"
  expect setting.settle(Script(text).settings) == bus
}
