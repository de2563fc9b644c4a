# Notes

## Open questions
- With latency, is it right to count a wait among the rule's decisions? I took it so, since latency changes no number in the table. But someone who watches the model's answers also sees the up to L decisions that were made before the request, and so may count more than N−1 other grants. The bound in cycles holds either way.

## Rules that must always hold
1. A grantee keeps the bus while it asserts, for at most the burst's B cycles. Otherwise the rule grants the first asserting requester after the previous grantee, in ring order. It decides on no one only when no one asserts. Each decision is due from the model the latency's L cycles later.
2. Nobody is granted the bus without asking for it in the cycle of the decision.
3. Under every timing, a requester that holds its request waits for at most N−1 other grants, and for no more cycles than a pass prints.
4. A model never passes if any of its answers differed from the rule's.
5. A counterexample shows the same disagreement when I replay it on a fresh model.
6. A counterexample is the shortest history that shows its disagreement, or else the report tells me that it may not be.
7. A script is either run as just the cycles that its lines list, and then L idle ones, or refused.
8. A script that gives its width, latency, burst or first requester is never run with another.
9. A saved report, replayed with no option but `--script`, runs on a bus of the width and under the timing that it was found with, and shows the same disagreement.
10. With two or more requesters, an arbiter that's right for one timing passes under it, and under no other.

## Other rules
- The bound on waiting is at most N−1 other grants, so a wait of exactly N−1 is fair. That's also what SPEC.md's "before N−1 other grants have gone by" means.
- A decision answers the requests of its own cycle, and is still due if the request is then withdrawn. In the first L cycles, no one is due. A request isn't remembered once it's withdrawn.
- When a burst ends, the rule chooses in that same cycle. Choosing the same requester again is a new grant, with B cycles of its own.
- An idle cycle ends a burst, and leaves the previous grantee as it was.
- A wait is the number of grants to others while a request is held. It ends with a grant or a withdrawal, and both kinds count toward the longest wait. A burst is one grant, and one that was already under way counts if it goes on into the wait's first cycle.
- Latency changes no number in the table, so it doesn't change the random runs either.
- Each pattern starts from reset, and the audit stops at the first disagreement. A model that fails gets no table of waits.
- Two disagreements are the same if the rule's grant is the same and the model makes the same mistake: no grant, the same wrong grantee (asserting in both or in neither, judged L cycles earlier, and nobody asserts before reset), the same bad value, or the same type of exception at the same line. Bad values are compared by their type alone, except for a bool, a float or an int of up to 64 bits. So two bad values of one type, such as the strings "overflow" and "busy", are the same mistake.
- A counterexample's length counts every cycle up to the wrong answer, added idle ones included.
- If a grant to someone was due, no history of L cycles or fewer can show the disagreement, so those are ruled out without being tried.
- The shrinker goes as far as `--effort` allows, and it's enough for the report to say that a shorter history may exist. A fault that takes hundreds of cycles may be left several times too long.
- A model that raises an exception in `step`, or returns anything but None or an int in range, disagrees with the rule. A bool doesn't count as an int. Any other subclass of int, such as an IntEnum, is judged and shown by its plain value.
- If an exception's own `__str__` fails, it's reported without a message.
- A model has 10 seconds to start, and 10 for each cycle. If it hangs, there's no verdict, and the message names the cycle. If it only hangs during shrinking, the best history so far is printed. Either way, the command takes up to 30 more seconds to exit.
- A model that can't be started again during shrinking still fails, and is reported as not repeating itself.
- Fresh models may share one Python, within the limits that README.md gives. A fresh model runs its file again from the top, with none of an earlier one's loggers or log handlers. Other state that it keeps inside a library module, such as `random`'s, isn't reset. "No shorter history shows it" supposes that a fresh model always answers a history in the same way.
- Old models are freed as the audit goes, so one with a 12 MB table stays under 200 MB, however many histories are tried. That doesn't hold for a model that a library keeps for good, as `atexit` does.
- The built-in scripts are: all requesters holding for 2×N×B cycles (with unlimited counted as 256), each one alone, and an idle cycle after each one's grant. With 10 requesters or fewer, another tries every set of requests after every grantee.
- Random runs often have bursts that run out, even at 256, and ones that end early.
- A script is refused if it has no cycles, even if it gives a width or a timing, or if it names a requester that's out of range. So is a number with a leading zero, which is likely to be a bit pattern.
- A line that gives a setting (the width, latency, burst or first requester) is refused with its file and line if it's repeated, comes after a cycle, or doesn't have a single value in range. The first requester's range is that of the whole audit's width, wherever that's given. Spaces and comments are as on any other line.
- Settings that differ are refused, even if one is an option at its default, such as `-n 4` or `--burst 1`. The message names the script and both values. If there are several clashes, it's the first, taking the options and then the scripts' lines in order.
- Only LF or CR LF ends a line. A form feed counts as a space.
- Lone carriage returns and settings are checked in all of the scripts before any of their cycles are read, so those faults are reported first.
