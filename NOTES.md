# Notes

## What must always hold
1. A completion that I'm given keeps the positions that I filled in, and obeys every one of my rules. In a circle that holds across the join too, where a run counts as one run.
2. A symbol is listed at a position exactly when some valid completion puts it there.
3. The number of completions is exact, however large it is.
4. No valid completion costs less than the one that I'm given, start costs included, and its stated cost is exact. I'm given one whenever there is one.
5. A puzzle that has no mistake is refused exactly when it needs more states than my `max_states`.
6. The order in which I list my rules never changes the answer, or the number of states that the puzzle needs.
7. No puzzle makes `fill` panic or run forever, though a large one can use up the memory.
8. My program can be proved and released with this package in it.

## Other rules
- Rotations of a circle are different completions.
- A sequence of no positions has one completion, unless a total or a chosen total asks for at least one symbol. It obeys every window total.
- In a circle of one position, that position is its own neighbor.
- A group may be empty, or name a symbol twice. Even if a window total's group has all of the puzzle's symbols or none, a short straight row may be lengthened by positions in it or out of it.
- The symbols that have to follow a run may include the run's own. In a circle, they may reach all the way round to that run, and then apply to it too.
- A `from_length` of 0 means the same as 1. So does a run's `min` of 0, unless its `max` is 0. Then `min: 0` is accepted, and bans the group's symbols, while `min: 1` is refused as above the `max`.
- Of several mistakes, the first is reported. The symbols are checked first, then the known positions, the rules, the costs and the start costs, each in its own order. Within a rule or a cost, names come before numbers. A rule's `min` is checked against its `max`, and then come its width, where 0 is reported ahead of a `min` above it, or its positions in their order. The number of costs, which includes the start costs, is checked last.
- `max_states` applies to each rule's unrolling separately. A circle's window total is unrolled twice, the second time for the stretches that cross the join. The limit counts the states before each position, including those that are then trimmed, but not those after the last. A window that's left out needs none, and nor does a puzzle with no rules and no start costs.
- Rules that tie in README.md's order go by kind: `:run_length`, `:after_run`, `:never_next`, `:total`, `:chosen_total` and then `:window_total`. Next they go by their numbers, lowest first, with a `max` of `none` lowest of all. A chosen total's numbers are one list, of its distinct positions, sorted, and then its limits. Last they go by their groups, and the one that lacks the first symbol on which they differ goes first.
