# Notes

## Rules that must always hold
1. A grantee keeps the bus while it asserts, for at most the burst's B cycles. Otherwise the rule grants the first asserting requester after the previous grantee, in ring order. It decides on no one only when no one asserts. Each decision is due from the model the latency's L cycles later.
2. Nobody is granted the bus without asking for it in the cycle of the decision.
3. Under every timing, a requester that holds its request waits for at most N−1 other grants, and for no more cycles than a pass prints.
4. A model never passes if any of its answers differed from the rule's.
5. A counterexample shows the same disagreement when I replay it on a fresh model.
6. A counterexample is the shortest history that shows its disagreement, or else the report tells me that it may not be.
7. A script is either run as just the cycles that its lines stand for, and then L idle ones, or refused.
8. A script that gives its width, latency, burst or first requester is never run with another.
9. A saved report, replayed with no option but `--script`, runs on a bus of the width and under the timing that it was found with, and shows the same disagreement.
10. With two or more requesters, an arbiter that's right for one timing passes under it, and under no other.
11. A script with counts gives just the same verdict and output as that script with every cycle written out.
12. Each cycle of a counterexample is covered by exactly one remark, in order.
13. A report only folds cycles whose requests are the same, since a saved report must replay.
14. An arbiter that parks its pointer on a fixed requester after up to 1,024 idle cycles never passes, on a bus of two or more.
15. I'm told of a disagreement before any shrinking starts.
16. A model is never blamed for the audit's own change of thread, or for my pausing it.

## Other rules
- The bound on waiting is at most N−1 other grants, so a wait of exactly N−1 is fair. That's also what SPEC.md's "before N−1 other grants have gone by" means.
- A decision answers the requests of its own cycle, and is still due if the request is then withdrawn. In the first L cycles, no one is due. A request isn't remembered once it's withdrawn.
- When a burst ends, the rule chooses in that same cycle. Choosing the same requester again is a new grant, with B cycles of its own.
- An idle cycle ends a burst, and leaves the previous grantee as it was.
- A wait is the number of grants to others while a request is held. It ends with a grant or a withdrawal, and both kinds count toward the longest wait. A burst is one grant, and one that was already under way counts if it goes on into the wait's first cycle.
- A wait is counted among the rule's decisions, whatever the latency. So the up to L grants that were decided before a request, and that the model gives after it, aren't part of its wait.
- Latency changes no number in the table, so it doesn't change the random runs either.
- Each pattern starts from reset, and the audit stops at the first disagreement. A model that fails gets no table of waits.
- Two disagreements are the same if the rule's grant is the same and the model makes the same mistake: no grant, the same wrong grantee (asserting in both or in neither, judged L cycles earlier, and nobody asserts before reset), the same bad value, or the same type of exception at the same line. Bad values are compared by their type alone, except for a bool, a float or an int of up to 64 bits. So two bad values of one type, such as the strings "overflow" and "busy", are the same mistake.
- A counterexample's length counts every cycle up to the wrong answer, added idle ones included.
- If a grant to someone was due, no history of L cycles or fewer can show the disagreement, so those are ruled out without being tried.
- The shrinker goes as far as `--effort` allows, and it's enough for the report to say that a shorter history may exist. A fault that takes hundreds of cycles may be left several times too long.
- A model that raises an exception in `step`, or returns anything but None or an int in range, disagrees with the rule. A bool doesn't count as an int. Any other subclass of int, such as an IntEnum, is judged and shown by its plain value.
- If an exception's own `__str__` fails, it's reported without a message.
- A model has 10 seconds to start, and 10 for each cycle. Time for which the audit is paused doesn't count, unless the pause is under a fifth of a second. If it hangs, there's no verdict, and the message names the cycle. If it only hangs during shrinking, the best history so far is printed. Either way, the command takes up to 30 more seconds to exit.
- A model that can't be started again during shrinking still fails, and is reported as not repeating itself.
- Fresh models may share one Python, within the limits that README.md gives. A fresh model runs its file again from the top, with none of an earlier one's loggers or log handlers. Other state that it keeps inside a library module, such as `random`'s, isn't reset. "No shorter history shows it" supposes that a fresh model always answers a history in the same way.
- A model stays on one thread from the top of its file to its last cycle. The next fresh model may get another.
- Old models are freed as the audit goes, so one with a 12 MB table stays under 200 MB, however many histories are tried. That doesn't hold for a model that a library keeps for good, as `atexit` does.
- The built-in scripts are: all requesters holding for 2×N×B cycles (with unlimited counted as 256), each one alone, and an idle cycle after each one's grant. With 10 requesters or fewer, another tries every set of requests after every grantee. Two more follow those, before the random runs:
  - "long idle" is requester 0 alone for a cycle, 1,024 idle cycles and everybody for a cycle, and then the same from requester N−1.
  - "back to back" is requester 0 alone for B+1 cycles, and then everybody for B, with unlimited counted as 256.
- Random runs often have bursts that run out, even at 256, and ones that end early.
- A script is refused if it has no cycles, even if it gives a width or a timing, or if it names a requester that's out of range. So is a number with a leading zero, which is likely to be a bit pattern.
- A cycle's line may end with a count from `x1` to `x1000000`, and then stands for that many cycles. Any word on it that starts with a small `x` is taken for a count. It's refused, with its file and line, if it's out of range, has a sign, a comma or a leading zero, or is alone or not last. On a setting's line, a count is refused as a bad value.
- A report folds three or more cycles in a row into one line if they have the same requests and the same remark, so a burst in which the other requests keep changing still takes many lines. The cycle with the wrong answer always has its own line. Lengths and totals count cycles, not lines.
- A report's counts stay within what a script may have, so that it replays. A longer stretch gets a line for each 1,000,000 cycles, and what's left is a stretch of its own.
- A line that gives a setting (the width, latency, burst or first requester) is refused with its file and line if it's repeated, comes after a cycle, or doesn't have a single value in range. The first requester's range is that of the whole audit's width, wherever that's given. Spaces and comments are as on any other line.
- Settings that differ are refused, even if one is an option at its default, such as `-n 4` or `--burst 1`. The message names the script and both values. If there are several clashes, it's the first, taking the options and then the scripts' lines in order.
- Only LF or CR LF ends a line. A form feed counts as a space.
- Lone carriage returns and settings are checked in all of the scripts before any of their cycles are read, so those faults are reported first.
