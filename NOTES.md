# Notes

## Rules that must always hold
1. A grantee keeps the bus while it asserts, for at most the burst's B cycles. Otherwise the rule grants the first asserting requester after the previous grantee, in ring order. So nobody is granted the bus without asking in the cycle of the decision, and the rule decides on no one only when no one asserts. Each decision is due from the model the latency's L cycles later.
2. Under every timing, a requester that holds its request waits for at most N−1 other grants, and for no more cycles than a pass prints.
3. A model never passes if any of its answers differed from the rule's.
4. With two or more requesters, an arbiter that's right for one timing passes under it, and under no other. One that parks its pointer on a fixed requester after up to 1,024 idle cycles never passes.
5. I'm told of a disagreement before any shrinking starts.
6. A saved report, replayed on a fresh model with no option but `--script`, runs under the width and the timing that it was found with, and shows the same disagreement. So a report only folds cycles whose requests are the same.
7. A counterexample is the shortest history that shows its disagreement, or else the report tells me that it may not be.
8. Each cycle of a counterexample is covered by exactly one remark, in order.
9. A script is either refused, or run as just the cycles that its lines stand for, and then L idle ones. So one with counts gives just the same verdict and output as one with every cycle written out.
10. A script that gives its width, latency, burst or first requester is never run with another.
11. A model is never blamed for my pausing the audit, or for the audit's own change of thread. That covers a model from the top of its file to its last cycle, and not what it leaves in a library for a later model.

## Other rules

### Grants and waits
- A wait of exactly N−1 other grants is fair. That's what SPEC.md's "before N−1 other grants have gone by" means.
- A request isn't remembered once it's withdrawn. An idle cycle ends a burst, and leaves the previous grantee as it was.
- A wait ends with a grant or a withdrawal, and both kinds count toward the longest wait. A burst that was already under way counts if it goes on into the wait's first cycle.

### Patterns
- The audit stops at the first disagreement, so a model that fails gets no table of waits.
- The built-in scripts come in this order, before the random runs. An unlimited burst counts as 256 in them.
  - "all hold" is everybody, for two laps of the ring.
  - "each alone" is each requester by itself.
  - "idle gaps" has an idle cycle after each one's grant.
  - "every case" is every set of requests after every grantee. It's left out with more than 10 requesters.
  - "long idle" is requester 0 alone for a cycle, 1,024 idle cycles and everybody for a cycle, and then the same from requester N−1.
  - "back to back" is requester 0 alone for B+1 cycles, and then everybody for B.
- Random runs often have bursts that run out, even at 256, and ones that end early.

### Models
- A model that raises an exception in `step`, or returns anything but None or an int in range, disagrees with the rule. A bool doesn't count as an int. Any other subclass of int, such as an IntEnum, is judged and shown by its plain value.
- If an exception's own `__str__` fails, it's reported without a message.
- If a model hangs, the message names the cycle. If it only hangs during shrinking, the best history so far is printed. Either way, the command takes up to 30 more seconds to exit. A pause of under a fifth of a second counts toward the model's time.
- A model that can't be started again during shrinking is reported as not repeating itself.
- A model with a 12 MB table stays under 200 MB, however many histories are tried, unless a library keeps it.

### Reports
- Two disagreements are the same if the rule's grant is the same and the model makes the same mistake: no grant, the same wrong grantee (asserting in both or in neither, judged L cycles earlier, and nobody asserts before reset), the same bad value, or the same type of exception at the same line. Bad values are compared by their type alone, except for a bool, a float or an int of up to 64 bits. So the strings "overflow" and "busy" are the same mistake.
- Lengths and totals count cycles and not lines, and include the added idle cycles.
- If a grant to someone was due, no history of L cycles or fewer can show the disagreement, so those are ruled out without being tried.
- A stretch that's too long for one count gets a line for each 1,000,000 cycles, and what's left is a stretch of its own.

### Scripts
- A line that's refused is named by its file and its number. Lone carriage returns and settings are checked in all of the scripts before any of their cycles are read, so those faults are reported first.
- A number with a leading zero is refused, since it's likely to be a bit pattern. A form feed counts as a space.
- Any word on a cycle's line that starts with a small `x` is taken for a count, and a count alone is refused. On a setting's line, a count is refused as a bad value.
- The first requester's range is that of the whole audit's width, wherever that's given.
- An option clashes with a script even if it's given at its default, as in `-n 4`. The message names the script and both values. If there are several clashes, it's the first, taking the options and then the scripts' lines in order.
