# Reviews

## 2027-01-07, at 33dd09e
I found no wrong answer and no panic. I found two bugs, which are both about time and memory.

### What I tried
All of it went through a separate program that imports the package.
- 60,000 small puzzles, against a new model that tries every row. They had every kind of rule, both shapes, 0 to 4 symbols with odd names, empty and repeated groups, limits up to 2^56, many ties, and the largest and smallest amounts. Every count, cheapest row, cost and list of possible symbols agreed.
- 300 puzzles of 20 to 60 positions, each built from a known answer, the ticket's cases 6 to 8, and a count of 23,857 digits. All were right.
- Each mistake and its message, apart from too many costs, which is too large to build. Also two mistakes at once, and `max_states` at a puzzle's threshold and one below.
- The same puzzle written in two ways, long limits on a circle, and the gaps that README.md names, for their time and memory.
- slow/importer.sh, and `stet prove deps` in an importer. Both pass.

### Bugs
**1. Banning a symbol from many positions in one chosen total can use up the memory, on a puzzle that's otherwise instant.** Someone is on call only at weekends, at most 4 times in any 28 days, on a rota of 12 weeks:

```stet
Puzzle {
  symbols: ["C", "R"],
  known: List.filled(84, none),
  rules: [
    :chosen_total(["C"], List.filled_by(60, i => Size(i / 5 * 7 + i % 5)), min: 0, max: 0),
    :window_total(["C"], width: 28, min: 0, max: 4),
  ],
  shape: :circular,
}
```

It should give a count of 1,446,484 at once. The program does so, in 0.05 s and 15 MB, if the same ban is written as 60 chosen totals of one position each. As written above it gave no answer, and I stopped it at 10 GB, after 33 s. With `max_states: 10_000_000` it took 4 GB and failed with `TooManyStates`, while the other form passes with 1,000,000.

A straight row has it too. On 364 positions, with the weekdays banned and at most 4 in any 56, it takes 104 s and 2 GB, against 0.7 s and 19 MB. README.md shows a chosen total with a `max` of 0 as the way to ban a symbol, and never says that how the positions are grouped can decide whether there's an answer.

**2. Start costs can take well over the memory that README.md says.** Take 200 symbols, 365 open positions on a straight row, no rules, and a start cost of 1 for each symbol. That needs exactly 72,801 states. README.md gives 2 GB for a million states with 200 symbols, and "about twice" that with start costs, which comes to 0.3 GB. It took 0.78 GB, or over 10 GB a million. So someone who picks `max_states` by those figures can run out of memory. With one start cost and a total, "about twice" was right.

### For the owner to decide
README.md warns of each of these, but a user could still be hurt.
- **A wide window takes minutes where the same rule as a run takes seconds.** On a straight year of 8,760 hours with the symbols M and R, `:window_total(["M"], 1440, 1, none)` asks for maintenance in any 60 days, and takes 285 s. `:run_length(["R"], 1, 1439)` allows the same rows, and takes 2.3 s. At 30 days it's 82 s against 1.2 s. The memory is the same either way, so a `max_states` that's set for memory won't stop it.
- **A start cost for each of many symbols is slow.** With 365 open positions on a straight row and no rules, 200 symbols take 22 s, and 400 take 185 s and 2.5 GB. Without start costs they take 0.03 s. I stopped 100 symbols on a circle of 168 at 6 GB. README.md's table ends at 50.
- **Long runs are costly in a circle.** A pump's day of 1,440 minutes, with runs of W from 60 to 480 and runs of R of at least 30, takes 38 s and 5.6 GB as a circle, and 0.1 s as a straight row.
- **Many chosen totals on a long row take time by the square of its length.** One for each day of a year takes 1.4 s in hours, and 18 s in quarter hours.
