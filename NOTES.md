# Notes

## Open questions
- **Is the bound on waiting N−1 grants, or fewer?** SPEC.md's first line says that nobody "waits longer than N−1 grants", and later that a grant comes "before N−1 other grants have gone by". Read strictly, the second can't hold for any arbiter: when all N assert together, one of them is served last, after exactly N−1 others. The audit takes the first reading, at most N−1.
- **Who is first after reset?** There's no previous grantee then. The audit expects the search to start at requester 0.

## Rules that must always hold
1. The rule grants the first asserting requester after the previous grantee, in ring order. It grants no one only when no one asserts.
2. Nobody is granted the bus without asking for it.
3. A requester that holds its request waits for at most N−1 other grants.
4. A model never passes if any of its answers differed from the rule's.
5. A counterexample shows the same disagreement when I replay it on a fresh model.
6. A counterexample is only called the shortest if no shorter history shows that disagreement.
