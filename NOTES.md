# Notes

## Open questions
SPEC.md leaves these open. Each has the answer that the package gives today.
- **Does a run at the end of a straight sequence have to reach its minimum?** Yes. Nothing is assumed about what lies beyond the ends.
- **Do "two rests afterward" have to fit before the end of a straight sequence?** No. Only the positions that exist have to be rests, so a row may end on a night.
- **Are those rests owed after any run of nights, or only after three?** After any run, unless the rule gives the length from which it applies.
- **How long is the run in a circle that's all nights?** It's one run, as long as the circle. It never ends, so no rests are owed. A caller who repeats the circle as a rota should add a total that rules it out.
- **Are the rotations of a circle different completions?** Yes, since positions are numbered, and may be known or have their own costs.
- **What has a cost?** A symbol at a position. Changing from one symbol to another has none.
- **Should a puzzle that's too large be refused by default?** No. With no `max_states`, it can use up the caller's memory. The alternative is a default limit, which would also refuse puzzles that a large machine could solve.
- **Should `max_states` bound memory?** No. It counts states, and each takes memory for every symbol. The alternative is to count states times symbols, which would change what callers' limits mean.

## What must always hold
1. A completion that I'm given obeys every one of my rules.
2. A position that I filled in is never changed.
3. A symbol is listed at a position exactly when some valid completion puts it there.
4. No valid completion costs less than the one that I'm given, and I'm given one whenever there is one.
5. The number of completions is exact, however large it is.
6. In a circle, a run that crosses the join counts as one run.
7. No puzzle makes `fill` panic or run forever, though a large one can use up the memory.
8. A puzzle that has no mistake is refused exactly when it needs more states than my `max_states`.
9. My program can be proved and released with this package in it.

## Other rules
- In a circle of one position, that position is its own neighbor.
- The symbols that have to follow a run may include the run's own. In a circle, they may reach all the way round to that run, and then apply to it too.
- A `from_length` of 0 means the same as 1.
- A run's `min` of 0 means the same as 1, unless its `max` is 0. Then `min: 0` is accepted, and bans the group's symbols, while `min: 1` is refused as above the `max`.
- Of several mistakes, the first is reported. The symbols are checked first, then the known positions, the rules and the costs, each in its own order. Within a rule or a cost, names come before numbers. The number of costs is checked last.
- `max_states` applies to each rule's unrolling separately, with totals last. It counts the states before each position, including those that are then trimmed, but not those after the last. A puzzle with no rules needs none.
- A group may be empty, or name a symbol twice.
- A sequence of no positions has one completion, unless a total asks for at least one symbol.
