# Reviews

## 2027-01-07, after counts were added

I found one small bug. No verdict or counterexample was wrong, outside the gaps below.

### What I tried
- 400 generated models, over widths of 1 to 5 and mixed timings, against a rule written separately in Python. Of those, 309 failed the audit. I checked each report's history, remarks, folding and alignment, and that it replays. On small buses, I checked by brute force what it says about shorter histories. In all 400, a script with counts gave the same output as one written out.
- About 50 odd scripts: bad counts, odd spaces, a BOM, CR LF, and two reports in one file. Also a report piped back in, a line break in a file's name, and a full disk.
- About 50 odd models, which print, log, recurse, hang, exit, raise odd exceptions, or use threads, asyncio or sqlite3.
- Widths up to 1,024, bursts up to 256 and unlimited, counts up to a million, signals, and a stalled standard error.

### Bugs
**1. Pausing an audit makes it say that the model hung.**
- Input: run `tmp/main models/round_robin.py --runs 1000` in a terminal. Press Ctrl-Z after a second or two, wait 12 seconds, and type `fg`.
- Right answer: PASS and exit code 0, as without the pause. NOTES.md gives a model 10 seconds for each cycle, and this one takes microseconds and never hangs.
- What it did, 4 times in 4: the audit was lost, with exit code 2 and "the model didn't answer in time, in cycle 141 of random run 258 with seed 1, whose requests are: 0 2". The cycle varies. That sends the designer looking for a loop that isn't there.
- The same pause in `tmp/main models/counter_overflow.py` ended the shrinking early, 2 times in 3, and the report said "the model hung on a candidate". Once, with SIGSTOP in place of Ctrl-Z, it left 124 cycles where it usually leaves 33.

### For the owner to decide
README.md or NOTES.md allows each of these, but they could hurt a user. Worst first:

1. **A model that's a little slow to start gets no report for minutes.** One that takes 20 ms to start, and drops its grant in cycle 6, fails on the first pattern. But it had printed nothing when I stopped it after 280 seconds. Without the 20 ms, it takes about 2 seconds. Ctrl-C during shrinking prints nothing either, so the disagreement is lost.
2. **A long count defeats the shrinker.** Take a model whose pointer goes back to 0 after 16 idle cycles, and a script of the lines `0`, `- x500000` and `0 1`. The shortest history has 18 cycles. After 35 seconds, the report says "Shrunk to 500,002 cycles", and that a shorter one may exist. With `x100000` it does reach 18. NOTES.md only warns of "several times too long".
3. **A correct model can fail, through what it left in a library.** One that begins with the common `sys.stdout = io.TextIOWrapper(sys.stdout.buffer, encoding="utf-8")`, and prints in `step`, gets FAIL and exit code 1, for "I/O operation on closed file". The report does say that the model didn't repeat itself.
4. **`--burst unlimited` passes an arbiter that has a limit, if it's high.** One that cuts a burst off at 1,024 cycles passes with `-n 2`, as does one of 2,048 with `-n 4`. No built-in or default random history holds a request for longer.
5. **Cycles with the same remark aren't folded if their requests differ,** though the ticket asks for that. This is the open question in NOTES.md. With `--effort 0`, one report had 75 lines in a row that said "both grant" the same requester. At the default effort, the six faults that I tried in bursts of 256 each took 13 lines or fewer.
6. **A model that kills its process during shrinking loses the disagreement** that was already found. The exit code is 101, with no report.
7. **A model that depends on the order of a set of strings** passed 3 audits and failed 3, with the same options and no warning.
8. **An option that's given twice takes its last value.** `-n 3 -n 5` runs at 5, with no warning, though NOTES.md says "Settings that differ are refused".
9. **Wide buses are costly.** With 1,024 requesters, the one line `- x1000000` took 2 minutes and 2 GB. A fault that one cycle would show, found in the middle of "all hold" with bursts of 256, took 3 minutes and was left at 98,304 cycles.
10. **The bit pattern `1 0` is read as requesters 1 and 0,** with no warning.

## 2027-01-07, a second look

I found one more bug, a rare FAIL for a correct model. I didn't try the first review's bug or gaps again, and the code hasn't changed since.

### What I tried
- The same audit hundreds of times over, alone, several at once and on a busy machine, with models that use sqlite3, asyncio or a context variable.
- 200 passes, with widths of 1 to 65, mixed timings and several scripts. Every table, total and bound matched a count written separately in Python.
- 16 plausible faults under 7 timings, with up to 32 requesters and bursts up to 256 and unlimited, to see which get a PASS. I shrank 28 of the failures, and each report replayed to the same history and remarks.
- The memory of models with a 12 MB table, in six forms. It stayed under 130 MB.
- About 25 odd command lines, odd locales, one core, closed standard streams, a missing main.foreign, and importing nearly all of the standard library. A model couldn't read my files or write to standard output, and no signal left a hung one running.

### Bugs
**1. A correct model fails now and then, because it's moved to another thread in the middle of a history.**
- Input: audit this model with no options, a few hundred times. It starts no thread, and keeps nothing in a library module.

      import sqlite3

      class Arbiter:
          def __init__(self, requesters):
              self.pointer = 0
              self.trace = sqlite3.connect(":memory:")
              self.trace.execute("create table grants (line)")

          def step(self, requests):
              for offset in range(len(requests)):
                  line = (self.pointer + offset) % len(requests)
                  if requests[line]:
                      self.pointer = (line + 1) % len(requests)
                      self.trace.execute("insert into grants values (?)", (line,))
                      return line
              return None

- Right answer: PASS and exit code 0, every time. The model follows the rule, and uses only the standard library. README.md says that a model "isn't on the main thread", but not that its thread may change.
- What it did: it gave FAIL and exit code 1 in 5 of about 660 audits, with the machine idle or busy. With `--runs 1000` or `-n 256`, it failed 2 in 16. One report began "FAIL: the rule grants 0, but the model raises ProgrammingError at line 14", and "SQLite objects created in a thread can only be used in that same thread". The cycle varies. The report does say that the model didn't repeat itself, but that blames the model too.
- A correct model that calls `asyncio.set_event_loop` in `__init__`, and `asyncio.get_event_loop` in `step`, failed 3 in 142, with "There is no current event loop in thread 'Dummy-2'". A model that only compares `threading.get_ident()` in the two also saw it change.
- I found no way to make it happen on demand. Slow steps and many short pauses didn't.

### For the owner to decide
README.md or NOTES.md allows each of these, but they could hurt a user. Worst first:

1. **The default patterns have few long idle stretches, so a parking fault can pass.** Take a model whose pointer goes back to 0 after 8 idle cycles. It gets PASS with `-n 8 --burst 256`, though the script `0`, `- x8`, `0 1` fails it at once. With bursts of 256 or unlimited, on 4 or 8 requesters, it passed with 3 seeds in 4, and one that waits for only 4 idle cycles passed 5 audits in 16. One that waits for 64 passed under every timing and seed that I tried, the default included.
2. **A 2-cycle fault is left at thousands of cycles, on a bus of ordinary width.** Take a model with latency 1 that drops a grant if its request has since been withdrawn. With `-n 16 --latency 1 --burst 256`, the report says "Shrunk to 1,794 cycles", and that a shorter history may exist. The script `15` shows the same disagreement in 2. With 32 requesters it's left at 3,844 cycles, or 963 with bursts of 64. Five times the default effort does reach 2, with 16 requesters. README.md only warns of this for 1,024.
3. **A model that adds to `sys.path` makes shrinking take minutes.** Add `try: import cocotb`, with `except ImportError`, to models/counter_overflow.py, and its audit takes 9 seconds. With `sys.path.insert(0, "../common")` before that, it takes 220. README.md says that changes to a library carry over, but not that they can cost time.
4. **A model that a library keeps can fill the machine's memory in seconds.** With a 100 KB table and one `atexit.register`, models/counter_overflow.py passed 1 GB in 3 seconds. With a 12 MB table, and `warnings.simplefilter` on a warning class of its own that has a method, it did in 1 second. Left to run, that one ended after 18 seconds with exit code 101, and no report of the disagreement that it had found.
