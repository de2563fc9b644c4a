# Notes

## Open questions
None.

## Rules that must always hold
1. The rule grants the first asserting requester after the previous grantee, in ring order. It grants no one only when no one asserts.
2. Nobody is granted the bus without asking for it.
3. A requester that holds its request waits for at most N−1 other grants.
4. A model never passes if any of its answers differed from the rule's.
5. A counterexample shows the same disagreement when I replay it on a fresh model.
6. A counterexample is the shortest history that shows its disagreement, or else the report tells me that it may not be.
7. A script is either run as just the cycles that its lines list, or refused.
8. A script that gives its width is never run at another.
9. A saved report, replayed with no option but `--script`, runs on a bus of the width that it was found on, and shows the same disagreement.

## Other rules
- The bound on waiting is at most N−1 other grants, so a wait of exactly N−1 is fair. That's also what SPEC.md's "before N−1 other grants have gone by" means.
- Requester 0 is first after reset.
- A grant answers the requests of its own cycle, and lasts for that cycle. A request isn't remembered once it's withdrawn.
- An idle cycle leaves the previous grantee as it was.
- A wait is the number of grants to others while a request is held. It ends with a grant or a withdrawal, and both kinds count toward the longest wait.
- Each pattern starts from reset, and the audit stops at the first disagreement. A model that fails gets no table of waits.
- Two disagreements are the same if the rule's grant is the same and the model makes the same mistake: no grant, the same wrong grantee (asserting in both or in neither), the same bad value, or the same type of exception at the same line. Bad values are compared by their type alone, except for a bool, a float or an int of up to 64 bits. So two bad values of one type, such as the strings "overflow" and "busy", are the same mistake.
- The shrinker goes as far as `--effort` allows, and it's enough for the report to say that a shorter history may exist. A fault that takes hundreds of cycles may be left several times too long.
- A model that raises an exception in `step`, or returns anything but None or an int in range, disagrees with the rule. A bool doesn't count as an int. Any other subclass of int, such as an IntEnum, is judged and shown by its plain value.
- If an exception's own `__str__` fails, it's reported without a message.
- A model has 10 seconds to start, and 10 for each cycle. If it hangs, there's no verdict, and the message names the cycle. If it only hangs during shrinking, the best history so far is printed. Either way, the command takes up to 30 more seconds to exit.
- A model that can't be started again during shrinking still fails, and is reported as not repeating itself.
- Fresh models may share one Python, within the limits that README.md gives. A fresh model runs its file again from the top, with none of an earlier one's loggers or log handlers. Other state that it keeps inside a library module, such as `random`'s, isn't reset. "No shorter history shows it" supposes that a fresh model always answers a history in the same way.
- Old models are freed as the audit goes, so one with a 12 MB table stays under 200 MB, however many histories are tried. That doesn't hold for a model that a library keeps for good, as `atexit` does.
- The built-in scripts are: all requesters holding, each one alone, and an idle cycle after each one's grant. With 10 requesters or fewer, another tries every set of requests after every grantee.
- A script is refused if it has no cycles, even if it gives a width, or if it names a requester that's out of range. So is a number with a leading zero, which is likely to be a bit pattern.
- A second width line, one after a cycle, or one whose width isn't a single number from 1 up, is refused with its file and line. Spaces and comments are as on any other line.
- Widths that differ are refused, even if one of them is `-n 4`. The message names the script and both widths.
- Only LF or CR LF ends a line. A form feed counts as a space.
- Lone carriage returns and widths are checked in all of the scripts before any of their cycles are read, so those faults are reported first.
