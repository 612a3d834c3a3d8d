# Reviews

The five bugs in the two reviews below have been fixed, by the ticket "Answer easy puzzles however their rules are written". The owner decided that the other slow puzzles may stay slow.

## 2027-01-07, at 33dd09e
I found no wrong answer and no panic. I found two bugs, which are both about time and memory.

### What I tried
All of it went through a separate program that imports the package.
- 60,000 small puzzles, against a new model that tries every row. They had every kind of rule, both shapes, 0 to 4 symbols with odd names, empty and repeated groups, limits up to 2^56, many ties, and the largest and smallest amounts. Every count, cheapest row, cost and list of possible symbols agreed.
- 300 puzzles of 20 to 60 positions, each built from a known answer, the ticket's cases 6 to 8, and a count of 23,857 digits. All were right.
- Each mistake and its message, apart from too many costs, which is too large to build. Also two mistakes at once, and `max_states` at a puzzle's threshold and one below.
- The same puzzle written in two ways, long limits on a circle, and the gaps that README.md names, for their time and memory.
- slow/importer.sh, and `stet prove deps` in an importer. Both pass.

### Bugs
**1. Banning a symbol from many positions in one chosen total can use up the memory, on a puzzle that's otherwise instant.** Someone is on call only at weekends, at most 4 times in any 28 days, on a rota of 12 weeks:

```stet
Puzzle {
  symbols: ["C", "R"],
  known: List.filled(84, none),
  rules: [
    :chosen_total(["C"], List.filled_by(60, i => Size(i / 5 * 7 + i % 5)), min: 0, max: 0),
    :window_total(["C"], width: 28, min: 0, max: 4),
  ],
  shape: :circular,
}
```

It should give a count of 1,446,484 at once. The program does so, in 0.05 s and 15 MB, if the same ban is written as 60 chosen totals of one position each. As written above it gave no answer, and I stopped it at 10 GB, after 33 s. With `max_states: 10_000_000` it took 4 GB and failed with `TooManyStates`, while the other form passes with 1,000,000.

A straight row has it too. On 364 positions, with the weekdays banned and at most 4 in any 56, it takes 104 s and 2 GB, against 0.7 s and 19 MB. README.md shows a chosen total with a `max` of 0 as the way to ban a symbol, and never says that how the positions are grouped can decide whether there's an answer.

**2. Start costs can take well over the memory that README.md says.** Take 200 symbols, 365 open positions on a straight row, no rules, and a start cost of 1 for each symbol. That needs exactly 72,801 states. README.md gives 2 GB for a million states with 200 symbols, and "about twice" that with start costs, which comes to 0.3 GB. It took 0.78 GB, or over 10 GB a million. So someone who picks `max_states` by those figures can run out of memory. With one start cost and a total, "about twice" was right.

### For the owner to decide
README.md warns of each of these, but a user could still be hurt.
- **A wide window takes minutes where the same rule as a run takes seconds.** On a straight year of 8,760 hours with the symbols M and R, `:window_total(["M"], 1440, 1, none)` asks for maintenance in any 60 days, and takes 285 s. `:run_length(["R"], 1, 1439)` allows the same rows, and takes 2.3 s. At 30 days it's 82 s against 1.2 s. The memory is the same either way, so a `max_states` that's set for memory won't stop it.
- **A start cost for each of many symbols is slow.** With 365 open positions on a straight row and no rules, 200 symbols take 22 s, and 400 take 185 s and 2.5 GB. Without start costs they take 0.03 s. I stopped 100 symbols on a circle of 168 at 6 GB. README.md's table ends at 50.
- **Long runs are costly in a circle.** A pump's day of 1,440 minutes, with runs of W from 60 to 480 and runs of R of at least 30, takes 38 s and 5.6 GB as a circle, and 0.1 s as a straight row.
- **Many chosen totals on a long row take time by the square of its length.** One for each day of a year takes 1.4 s in hours, and 18 s in quarter hours.

## 2027-01-07, second review, at 88d8da1
I found no wrong answer and no panic. I found three more bugs, which are all about time and memory when rules meet. The code hasn't changed since the review above, so its two bugs are still open.

### What I tried
All of it went through separate programs that import the package.
- About 30,000 puzzles of 12 to 300 positions, each built from a known answer and then left open at up to 8 positions, at the ends of runs and of the row. They had long runs, counts near the row's length, windows of up to three turns, both shapes and both kinds of cost. A new checker tried every row, and every count, cheapest row, cost and list of possible symbols agreed.
- The ticket's promise about puzzles without start costs. Seven large ones get the same answers as at 96b2f32, in the same memory, and I saw no difference in time beyond this machine's noise.
- The same totals in different orders, several windows at once, rules that others make needless, and a tank's level as 672 nested chosen totals.
- Calls from six tasks at once, from a constant, from an importer's test with generated puzzles, and under the CPU and memory limits of `tasks.isolated`. All worked.

### Bugs
Below, the ward is that of the ticket's case 7, with its symbols E, L, N and R and its five rules about runs and neighbors. Nothing is known, and there are no costs.

**1. The order in which totals are listed can decide whether there's an answer.** Take the ward on a straight row of 364. Add its limits for the year, and then one nurse's own:

```stet
:total(["E", "L", "N"], min: 200, max: 220),
:total(["L"], min: 0, max: 80),
:total(["N"], min: 0, max: 60),
:total(["L", "N"], min: 0, max: 4),
```

The rules all have to hold, so this is the same puzzle in any order. With the last total moved to first or second, the program answers in 1 s and 170 MB, with a count of 88 digits that ends in 05012249. As written it gave no answer, and I stopped it at 10 GB, after 160 s. With `max_states: 10_000_000` it fails with `TooManyStates` as written, and passes with the last total first. Neither README.md nor NOTES.md tells a user which total to list first, or that it matters.

**2. A total that leaves a window nothing to forbid can still use up the memory.** Nobody may work more than 8 nights in any 28, and this nurse works none:

```stet
Puzzle {
  symbols: ["N", "R"],
  known: List.filled(364, none),
  rules: [:window_total(["N"], width: 28, min: 0, max: 8), :total(["N"], min: 0, max: 0)],
}
```

The only completion is all R. The program says so in under 0.01 s, and within 1,000 states, if the ban is written as `:run_length(["N"], 0, 0)`. With the total it gave no answer, and I stopped it at 7 GB, after 5 minutes. With `max_states: 10_000_000` it took 3 GB and failed with `TooManyStates`.

It isn't only bans. With a total's `max` of 4, the count should be 727,508,146, which the total alone gives at once. That went the same way. This is like bug 1 of the first review, but has no chosen total, and listing the total first doesn't help.

**3. Two-week windows on a circle of four weeks aren't quick once there are two.** README.md says that "windows of up to two weeks are quick on a straight year, and on a circle of four weeks". Take the ward on a circle of 28, with `:window_total(["E", "L", "N"], 14, 0, 10)` and `:window_total(["L"], 14, 0, 4)`. Alone they take 0.4 s and 1.5 s. Together they take 30 to 45 s and 2.5 GB, in either order, for a count of 4,244,718,140. With README.md's `max_states: 10_000_000` the puzzle is refused. Adding at most 4 N in any 14 makes it 85 s and 6 GB. README.md warns that totals multiply the states, but its advice on windows comes from timing one at a time, and doesn't say so.

### For the owner to decide
README.md warns of wide windows and of circles, but a user could still be hurt.
- **A window can be costly even when it forbids nothing.** With the symbols W and R on a circle of 84, and every weekend known to be R, "at most 20 W in any 28" always holds. I stopped it at 5 GB, after 43 s, and without the rule it takes 0.01 s. On an open straight row of 364 with "at most 5 in any 7", the same needless rule takes 41 s and 0.8 GB.
- **Short runs add up on a circle with many symbols.** README.md says that such rules add few states. But 20 symbols that each have runs of 2 to 5 take 13 s and 0.8 GB on a circle of 365, against 0.2 s on a straight row.
