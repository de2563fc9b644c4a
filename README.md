# Bus Grant Fairness Audit

`bus-audit` is for hardware designers who keep a cycle-level Python model of a bus arbiter, and want evidence that it grants in round-robin order. It steps the model through scripted and random requests, and compares each grant with the round-robin rule. If they always agree, it prints each requester's longest wait. If they don't, it prints a short request history that shows the disagreement.

## Your first audit

Build the command with `stet build`, which needs Python 3.11 or later and a C compiler. That writes tmp/main, and the folder tmp/main.foreign, which has to stay beside it.

A model is one Python file with a class named `Arbiter`, and it may import the standard library. Requesters are numbered from 0. This model is correct:

    class Arbiter:
        def __init__(self, requesters):
            """Resets the arbiter, for a bus with this many requesters."""
            self.pointer = 0

        def step(self, requests):
            """Takes a bool for each requester, and returns this cycle's grantee, or None."""
            for offset in range(len(requests)):
                line = (self.pointer + offset) % len(requests)
                if requests[line]:
                    self.pointer = (line + 1) % len(requests)
                    return line
            return None

Give the command your model's file and its number of requesters. There's another correct model in models/ to try it on:

    $ tmp/main models/round_robin.py -n 4
    PASS: the model gave the rule's grant in 102,211 cycles of 106 patterns.
    A requester may wait for at most 3 other grants.

    requester  grants  longest wait
            0  19,159             3
            1  19,192             3
            2  19,158             3
            3  19,299             3

A pattern is one history of requests, which is a built-in script, a random run or a script of your own.

The other files in models/ are faulty on purpose:

    $ tmp/main models/parks_when_idle.py
    # The model disagrees in cycle 3 of the built-in script "idle gaps". Shrinking now; --effort 0 skips that.
    # FAIL: the rule grants 1, but the model grants 0 out of turn.
    # Found in cycle 3 of the built-in script "idle gaps".
    # Shrunk to 3 cycles, and confirmed on a fresh model.
    # No shorter history shows it.
    requesters 4
    0    # cycle 1: both grant 0
    -    # cycle 2: both grant no one
    0 1  # cycle 3: the rule grants 1, but the model grants 0 out of turn

The first line goes to standard error as soon as the disagreement is found, since shrinking its history can take minutes. The rest is the report. Below the width of the bus, each line is a cycle, and lists the requesters that assert in it, or is a `-` if none does.

You can save a report, and replay it with no other option as you mend the model:

    $ tmp/main models/parks_when_idle.py > tmp/found.txt
    $ tmp/main models/parks_when_idle.py --script tmp/found.txt

The command exits with 0 if the model passes, and 1 if it disagrees with the rule. It exits with 2 if there's no verdict, as when a file is missing, a script is refused or the model hangs.

By default, the rule grants in the cycle of the request, for one cycle at a time, and requester 0 is first in line. If your arbiter is meant to do otherwise, see [Timing](#timing).

## Options

| Option | Default | Meaning |
|-|-|-|
| `-n`, `--requesters` | A script's width, or else 4 | How many requesters share the bus. |
| `--latency L` | A script's, or else 0 | How many cycles after each decision it's due from the model, from 0 to 16. |
| `--burst B` | A script's, or else 1 | For how many cycles a grantee may keep the bus, from 1 to 256, or `unlimited`. |
| `--first R` | A script's, or else 0 | Which requester is first in line after reset. |
| `--script FILE` | | A history to try before the built-in and random ones. It can be repeated. |
| `--runs`, `--cycles` | 100, 1000 | How many random histories to try, and how long each is. |
| `--seed` | 1 | Chooses the random histories. |
| `--effort` | 2000000 | How many cycles to spend on each of the two stages of shrinking. With 0, nothing is shrunk, and the line on standard error is left out. |

If any option but `--script` is given twice, its last value counts.

## Scripts

A script is a request history of your own, in the same form as a report. Each line is a cycle, and a `#` starts a comment. Like every pattern, a script starts from reset.

A cycle's line may end with a count, from `x1` to `x1000000`, and then stands for that many cycles. A count has no sign, comma or leading zero, and is the last word before any comment. A report uses one for three or more cycles in a row that have the same requests and the same remark:

    0 x255  # cycles 1 to 255: both grant 0
    0 1     # cycle 256: the rule grants 0, but the model grants 1 out of turn

A script may give the width of its bus in one line, such as `requesters 3`, before its first cycle. The whole audit then runs at that width, and so do any scripts that don't give one. If another script or `-n` gives a different width, the audit is refused.

A line that lists a requester twice is refused, which catches most bit patterns, such as `1 0 1 1`. Lines end in LF or CR LF, and any other carriage return is refused, even in a comment.

## Timing

`--latency`, `--burst` and `--first` say what timing your arbiter is meant to have, in any combination. The model isn't told them. Here N is the number of requesters, L the latency and B the burst.

A grantee keeps the bus while it asserts, for at most B cycles. Once it stops or has had its B, the rule chooses again, with no idle cycle between, and that's a new grant even if it's to the same requester. Each decision is due from the model L cycles later, even if the request has been withdrawn by then. In the first L cycles, no one is due. Every pattern, your scripts included, is followed by L idle cycles, so that all of its decisions are checked.

In a pass, a burst counts as one grant, and a wait includes one that was already under way. Waits are counted among the rule's decisions, so latency changes no number in the table. Unless the timing is the default, a third line gives the bound in cycles, which is (N−1)×B+L:

    With latency 1, burst 4 and first 0, that's at most 13 cycles.

A failure report covers every cycle up to the wrong answer, with what was due in each. Unless the timing is the default, it has all of it below its width, so it still replays with no other option:

    requesters 2
    latency 1
    burst 2
    first 0

Your own scripts may have any of those lines, in any order, before their first cycle. Each sets the whole audit, and is refused if another script or an option gives a different value.

## How a model is run

A model runs in a sandbox, without your files or the network. What it prints goes to standard error, up to 1,000 lines a second. It isn't run as a script, so it has no `__file__` or `exit`. It isn't on the main thread, though it stays on the thread where it started.

Each history gets a fresh model, whose file is run again from the top. A model should answer a history in the same way each time, so seed any `random` as it starts.

A model has hung if it takes 10 seconds to start, or 10 seconds over one cycle. You can pause an audit with Ctrl-Z for as long as you like, since that time doesn't count.

## Limits

**What an audit can miss**
- A pass is evidence about the histories that were tried, and a model may still go wrong on another.
- The built-in scripts leave the bus idle for at most 1,024 cycles in a row, and then see whose turn it is. A fault that needs a longer idle stretch needs a script, with a line such as `- x5000`.
- An arbiter that cuts a burst off after 1,024 cycles or more may pass as `unlimited`.
- In a script, a bit pattern such as `1 0` can't be told from a list, and is read as requesters 1 and 0.

**Shrinking**
- The shrinker first removes cycles and requests, and then tries all of the shorter histories, as far as `--effort` allows. Their number doubles with each requester in each cycle. By default it tries those of up to 4 cycles for 4 requesters, or 2 cycles for 8. If that doesn't settle the shortest, the report says that a shorter history may exist.
- A fault that takes hundreds of cycles may be left several times too long, and a stretch such as `- x500000` may not be shrunk at all.
- With a simple model, the default effort takes up to about 20 seconds, or 40 for 1,000 requesters. A model that's slow to start takes longer, since it's started tens of thousands of times.
- A model that adds to `sys.path` can make shrinking many times slower, since each start adds to it again.

**Time and memory**
- A count only saves writing, and each of its cycles is still stored and run. A million take about 7 seconds and 80 MB with 4 requesters, or 100 seconds and 2 GB with 1,024.
- The built-in script "all hold" lasts 2×N×B cycles, with unlimited counted as 256, so long bursts on a wide bus are costly. With 1,024 requesters and bursts of 256, it takes about 20 seconds and 540 MB. A fault in the middle of it may be too long for the default effort to shrink. One took nearly 5 minutes and 5 GB, and was left at 245,249 cycles, in about 200 lines. With 256 requesters, the same fault shrank to 2 cycles in 35 seconds.
- If the command itself runs out of memory, it exits with 102 and no verdict. It does so for an absurd width, `--runs` or total of counts.

**All of an audit's models share one Python**
- What a model changes in a library module carries over to the next, apart from its logging setup. That can fail a correct model, or stop it from starting again. The next may also start on another thread, so don't leave it a database connection there.
- The order of a set of strings is fixed for one audit, but not for the next. A model that depends on it can get a confirmed counterexample that then replays differently.
- If a model kills its process, as with `os._exit`, or the system kills it for lack of memory, the audit exits with 101 and no verdict. If that's during shrinking, you only have the line on standard error, and `--effort 0` may get you a report. A `MemoryError` in the model is treated like any other exception.
- Old models are freed as the audit goes, so one with a 12 MB table takes about 40 to 70 MB in all. But a library may keep them for good, as when each registers a function with `atexit` or leaves a thread running, and then memory grows with each history.

## What's proved

These hold for any number of requesters, any timing and any history. They don't cover a run that crashes, is interrupted or runs out of memory, and they don't say that a run ends.

**The rule**
- It lets a grantee keep the bus while it asserts, until it has had its burst. Otherwise it grants the first asserting requester after the previous grantee, starting from `--first`. It never decides on one that isn't asserting, and decides on no one only if no one asserts.
- Under it, a requester that holds its request waits for at most N−1 other grants, not counting any that were decided before it asked and are still due. Unless bursts are unlimited, its grant is due within (N−1)×B+L cycles, which is the number in a pass's line about cycles.
- With two or more requesters, any two timings differ in what's due in some cycle of "all hold", as it's run for either of them. So an arbiter that's right for one can't pass under the other. That's only for the timings that the options allow.
- With two or more requesters, each of them asks in "long idle" after 1,024 idle cycles, at a point where the rule decides on another. So an arbiter whose pointer has parked on it by then can't pass.

**The model's answers**
- Each answer that's compared with the rule is the one that Python has just given, unchanged.

**A pass**
- The model that you named was run on each of your scripts, each built-in script and all of the random runs, with L idle cycles after each, on a bus of the width and the timing that you asked for. Each random run had the length that you asked for.
- Each was run to its end on a newly started model, which gave the grant that was due in every cycle.
- The table has each requester's total of grants in those histories, and its longest wait in any of them, leaving out the added idle cycles. The proof stops at the table's cells, which a library lays out.

**A failure**
- A counterexample holds just the cycles that a newly started model was given, up to its first answer that wasn't the rule's.
- Shrinking never makes it longer, or changes its disagreement. That means the same grant from the rule, and the same mistake from the model, as NOTES.md defines it.
- Standard output holds just the report. Read as a script, it gives the audit's width and timing, and exactly a history on which the model showed that disagreement. No file's name or exception's message can change that.
- Each of its cycles is covered by exactly one remark, in order. A remark names just the cycles that its line stands for, and unless it's the last, the grant that was due in each of them. The cycle with the wrong answer has a line of its own.
- The report only says "No shorter history shows it", or "It would have more than K cycles", once it has tried every history that this rules out, and none showed the disagreement. It skips only those on which no model could show it, because a different grant is due in their last cycle. If the shortest isn't settled, the report says that a shorter history may exist, or that the model didn't repeat itself.

**The command**
- It only exits with 0 after a pass (or for `--help`), and only with 1 after a failure.
- Unless `--effort` is 0, it writes a disagreement's cycle and pattern to standard error before it starts the model again.
- Once it has found a disagreement and the shrinking ends, it prints the report and exits with 1, unless it can't write its output. That's so even if the model hangs or won't start during shrinking.
- The audit uses the width and the timing that the options and the scripts give, and the default for whatever none of them gives. Nothing is run if a script differs from an option or from another script, or if the first requester isn't on the bus.
- A script is read as the requests that its lines list, with one request for each number, and as many cycles for each line as its count.
- A script has to be UTF-8, have a cycle, and fit the other settings. Beyond that, it's accepted just if it has no lone carriage return, and each line, without its comment, is one of these:
  - blank
  - a `-`, or a list of different requesters in range, with or without a valid count
  - a valid setting that's the first of its kind, and comes before the cycles
- Writing out a line that has a count changes neither a script's settings, nor its cycles, nor whether it's refused.

Nothing is proved about the Python, and a newly started model shares the standard library's state with the earlier ones, apart from logging's. Each shorter history is tried once, so ruling it out supposes that a newly started model always answers it in the same way.

## What's checked on every run

- Each grant that comes in from Python is none, or one requester's number in range.
- A shrunk counterexample is replayed once more on a fresh model. If that doesn't show the same disagreement, the report says so, and gives the history as it was found. If the model hung during shrinking and that blocks this replay, the report says that the history isn't confirmed.

## What's only tested

- The Python that calls a model is only tested. It passes each answer on, and a test hides one wrong answer in a drawn cycle of a long history. It also names a bad value or an exception, on which "the same mistake" depends.
- A newly started model keeps neither the globals nor the logging setup of the one before.
- A model stays on its thread, and a pause isn't taken for a hang.
- Old models are freed. The figures for memory were measured by hand.
- A correct model gets as far as a pass, and a hang or a bad file gets its message and the exit code 2.
- A second burst in a row that's cut short is found.
- A saved report, when it's replayed, shows its disagreement again.
- A script with counts gets the very same output as one that's written out. The proof stops at the settings and cycles that the audit is given.
- A report folds each whole stretch of three or more cycles and no pair, and its remarks line up.
- Only tests cover which requests the random runs and the built-in scripts hold, apart from "all hold" and "long idle". That includes how their bursts end, and that latency doesn't change them or the table.
- Only tests cover whether shrinking ends, how much it removes, and how far it searches for a given `--effort`.
- Only tests cover reading the command line, and the rest of the words and layout. That means the table and the lines above it, when a pass has its line about cycles, where a report's settings stand among its comments, and how the last remark describes the mistake.

`stet prove` checks the proofs, and `stet test --scripts` runs the tests. Those of the whole command are in src/command/, and the scripts in test/ try the built program.
