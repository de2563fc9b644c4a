// When the command gives no verdict, and what it says then.
import server/scenarios { run_command, write_file }
import ../main { refusal, with_tool }
import ../model { Simulator }
import ../samples { fake_next_replay }

test "bad input gets no verdict" with scenarios {
  with_tool(() => {
    write_file("wide", "0\n4\n")
    write_file("empty", "# nothing\n")
    write_file("broken.py", "class")
    expect run_command("x.py") == refusal("x.py: no such file or folder")
    expect run_command("good.py --script x") == refusal("x: no such file or folder")
    expect run_command("good.py --script empty") == refusal("empty has no cycles")
    expect run_command("good.py --script wide")
      == refusal(`wide, line 2: "4" isn't a requester from 0 to 3`)

    expect run_command("broken.py")
      == refusal("the model can't start: SyntaxError at line 1: invalid syntax")

    expect run_command("good.py -n 0").exit_code == 2
    expect run_command("good.py --cycles 0").exit_code == 2
    expect run_command("good.py --runs -1").exit_code == 2
  })
}

test "a timing option that's out of range is refused" with scenarios {
  with_tool(() => {
    option = each("latency 17", "latency -1", "burst 0", "burst 257", "burst x", "first -1")
    refused = run_command("good.py --{option}")
    expect refused.exit_code == 2 and refused.stdout == ""
    expect run_command("good.py --first 4") == refusal(`--first: "4" isn't a requester from 0 to 3`)
  })
}

test "a width that's in conflict, or out of place, gets no verdict" with scenarios {
  with_tool(() => {
    write_file("three.txt", "requesters 3\n0 1\n")
    write_file("five.txt", "requesters 5\n0 1\n")
    write_file("plain.txt", "4\n")
    write_file("late.txt", "0 1\nrequesters 4\n2\n")
    write_file("again.txt", "requesters 3\nrequesters 3\n2\n")
    write_file("zero.txt", "requesters 03\n2\n")
    write_file("bare.txt", "requesters 3\n")
    expect run_command("good.py -n 4 --script three.txt")
      == refusal("three.txt gives a width of 3, but -n gives 4")

    expect run_command("good.py --script plain.txt --script three.txt --script five.txt")
      == refusal("five.txt gives a width of 5, but three.txt gives 3")

    expect run_command("good.py --script plain.txt --script three.txt")
      == refusal(`plain.txt, line 1: "4" isn't a requester from 0 to 2`)

    expect run_command("good.py --script late.txt")
      == refusal("late.txt, line 2: the width must come before the first cycle")

    expect run_command("good.py --script again.txt")
      == refusal("again.txt, line 2: the script has already given its width")

    expect run_command("good.py --script zero.txt")
      == refusal("zero.txt, line 1: the width must be one number from 1 up, without a leading zero")

    expect run_command("good.py --script bare.txt") == refusal("bare.txt has no cycles")
  })
}

test "a bit pattern isn't taken for a list of requesters" with scenarios {
  with_tool(() => {
    write_file("bits.txt", "0 1\n1 0 1 1\n")
    expect run_command("good.py --script bits.txt")
      == refusal("bits.txt, line 2: requester 1 is listed twice")
  })
}

test "lone carriage returns don't merge cycles" with scenarios {
  with_tool(() => {
    write_file("old.txt", each("0\r1\r2\r", "0 # first\r1\r2\r"))
    expect run_command("good.py --runs 0 --script old.txt")
      == refusal("old.txt, line 1: a carriage return has no line feed after it")
  })
}

test "a bad count gets no verdict, and its message counts lines and not cycles" with scenarios {
  (text, message) = each(
    ("0 x50\n1 x0\n", `line 2: "x0" isn't a count from x1 to x1000000`),
    ("0 1 x1000001\n", `line 1: "x1000001" isn't a count from x1 to x1000000`),
    ("# From the bench\n- x7\n0 x3 1\n", "line 3: a count must be the last word on its line"),
    ("0 x9\nx3\n", `line 2: a count must come after a cycle's requesters, or its "-"`),
    (
      "latency 1 x2\n0\n",
      "line 1: the latency must be one number from 0 to 16, without a leading zero",
    ),
  )

  with_tool(() => {
    write_file("a.txt", text)
    expect run_command("good.py --script a.txt") == refusal("a.txt, {message}")
  })
}

test "a model that hangs gets no verdict" with scenarios {
  with_tool(() => {
    Simulator.compile.answer_next(:canceled)
    expect run_command("good.py") == refusal("the model didn't start in time")

    fake_next_replay([0])
    place = `cycle 2 of the built-in script "all hold"`
    expect run_command("good.py -n 2")
      == refusal("the model didn't answer in time, in {place}, whose requests are: 0 1")
  })
}

test "a model that raises an exception as it starts gets no verdict" with scenarios {
  with_tool(() => {
    write_file(
      "broken.py",
      """
        class Arbiter:
            def __init__(self, requesters):
                self.pointer = 1 // (requesters - 4)
        """,
    )

    // The exception's own message differs between versions of Python.
    refused = run_command("broken.py")
    expect refused.exit_code == 2 and refused.stdout == ""
    expect refused.stderr.contains("the model can't start: ZeroDivisionError at line 3: ")
  })
}

test "a first requester has to fit the width that a later script gives" with scenarios {
  with_tool(() => {
    write_file("late.txt", "# Reset order\nfirst 3\n0\n")
    write_file("three.txt", "requesters 3\n0 1\n")
    expect run_command("good.py --script late.txt --script three.txt")
      == refusal(`late.txt, line 2: "3" isn't a requester from 0 to 2`)
  })
}
