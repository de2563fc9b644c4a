# Notes

## Open questions
- **Is the bound on waiting N−1 grants, or fewer?** SPEC.md's first line says that nobody "waits longer than N−1 grants", and later that a grant comes "before N−1 other grants have gone by". Read strictly, the second can't hold for any arbiter: when all N assert together, one of them is served last, after exactly N−1 others. The audit takes the first reading, at most N−1.
- **Who is first after reset?** There's no previous grantee then. The audit expects the search to start at requester 0.
- **Is it enough to say when a counterexample may not be the shortest?** Being sure means trying every shorter history, which can't be done for a wide bus or a long counterexample. The audit goes as far as `--effort` allows, and the report says which case it is. A fault that takes hundreds of cycles may be left several times too long, and a hang on one of the shrinker's histories ends the shrinking.
- **Is it enough that a fresh model shares its Python with the earlier ones?** Library state other than logging's carries over, and can fail a correct model or stop it from starting again. The order of a set of strings is fixed for one audit but not for the next, so a model that depends on it can get a confirmed counterexample that then replays differently. A model that kills its process during shrinking loses its verdict. The alternative is a new process for each history, which would make shrinking over a hundred times slower.
- **Are two bad values of one type the same mistake?** They are, unless they're numbers. So a model that returns "overflow" may be shrunk to a history where it returns "busy", and both are reported as "a value of type str". Telling them apart would shrink less.

## Rules that must always hold
1. The rule grants the first asserting requester after the previous grantee, in ring order. It grants no one only when no one asserts.
2. Nobody is granted the bus without asking for it.
3. A requester that holds its request waits for at most N−1 other grants.
4. A model never passes if any of its answers differed from the rule's.
5. A counterexample shows the same disagreement when I replay it on a fresh model.
6. A counterexample is the shortest history that shows its disagreement, or else the report tells me that it may not be.
7. A script is either run as just the cycles that its lines list, or refused.
8. A script that gives its width is never run at another.
9. A saved report, replayed with no option but `--script`, runs on a bus of the width that it was found on, and shows the same disagreement.

## Other rules
- A grant answers the requests of its own cycle, and lasts for that cycle. A request isn't remembered once it's withdrawn.
- An idle cycle leaves the previous grantee as it was.
- A wait is the number of grants to others while a request is held. It ends with a grant or a withdrawal, and both kinds count toward the longest wait.
- Each pattern starts from reset, and the audit stops at the first disagreement. A model that fails gets no table of waits.
- Two disagreements are the same if the rule's grant is the same and the model makes the same mistake: no grant, the same wrong grantee (asserting in both or in neither), the same bad value, or the same type of exception at the same line. Bad values are compared by their type alone, except for a bool, a float or an int of up to 64 bits.
- A model that raises an exception in `step`, or returns anything but None or an int in range, disagrees with the rule. A bool doesn't count as an int. Any other subclass of int, such as an IntEnum, is judged and shown by its plain value.
- If an exception's own `__str__` fails, it's reported without a message.
- A model has 10 seconds to start, and 10 for each cycle. If it hangs, there's no verdict, and the message names the cycle. If it only hangs during shrinking, the best history so far is printed. Either way, the command takes up to 30 more seconds to exit.
- A model that can't be started again during shrinking still fails, and is reported as not repeating itself.
- A model that kills its own process ends the audit with code 101.
- A fresh model runs its file again from the top, with none of an earlier one's loggers or log handlers. Other state that it keeps inside a library module, such as `random`'s, isn't reset. "No shorter history shows it" supposes that a fresh model always answers a history in the same way.
- Old models are freed as the audit goes, so one with a 12 MB table stays under 200 MB, however many histories are tried. That doesn't hold for a model that a library keeps for good, as `atexit` does.
- The built-in scripts are: all requesters holding, each one alone, and an idle cycle after each one's grant. With 10 requesters or fewer, another tries every set of requests after every grantee.
- A script is refused if it has no cycles, even if it gives a width, or if it names a requester that's out of range. So is a number with a leading zero, which is likely to be a bit pattern.
- A second width line, one after a cycle, or one whose width isn't a single number from 1 up, is refused with its file and line. Spaces and comments are as on any other line.
- Widths that differ are refused, even if one of them is `-n 4`. The message names the script and both widths.
- Lone carriage returns and widths are checked in all of the scripts before any of their cycles are read, so those faults are reported first.
