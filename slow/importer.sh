#!/bin/sh
# Adds the package to a new project, as README.md says to, and proves four callers there.
# An importer proves the package's claims again, and a proof that passes here can fail there.
# Run it from the package's folder. It takes a few minutes.
set -eu

package=$PWD
scratch=$(mktemp -d)
trap 'rm -rf "$scratch"' EXIT

cd "$scratch"
stet new app tool empty
cd app
stet add "$package" local/filler

# Proves and runs the example in README.md that has this number, and compares what it prints.
try_example() {
  awk -v wanted="$1" '/^```/ { inside = /stet/ && ++seen == wanted; next } inside' \
    "$package/README.md" > src/main.stet
  stet prove --thorough --fix
  stet run > ../printed
  printf "$2" | diff - ../printed
}

try_example 1 '3\nnight or rest\nnight rest rest rest day for 5\n'
try_example 2 '4879\nWWRWWWRWWRWWWR\n'
try_example 3 'off off on on on off for 8\n'

# The fourth takes any puzzle and any limit, and can only be released on the strength of fill's
# claims. It says `must not panic`, so every index and sum in the package is proved again too.
cat > src/main.stet <<'END'
must not panic

import local/filler { Mistake, Puzzle }

fn cheapest_at(puzzle: Puzzle, max_states: Size?, at: Size) -> Text? {
  proved require at < puzzle.known.size
  claim terminates
  claim if max_states is none { succeeds or fails Mistake(_) }
  claim if succeeds and result is some(symbol) {
    puzzle.symbols.has(symbol) and (puzzle.known[at] is none or puzzle.known[at] == symbol)
  }

  answer = filler.fill(puzzle, max_states)
  if answer.possible[at].is_empty() { return none }
  (try answer.cheapest).symbols[at]
}

// README.md offers callers these two methods.
fn place_of(puzzle: Puzzle, symbol: Str) -> Size? {
  puzzle.check()
  if not puzzle.symbols.has(symbol) { return none }
  puzzle.number_of(symbol)
}

fn main() {
  Console.print(cheapest_at(Puzzle { symbols: ["day"], known: [none] }, 10, 0) else "none")
  if place_of(Puzzle { symbols: ["W", "R"], known: [] }, "R") is some(place) {
    Console.print("{place}")
  }
}
END
stet release
stet run > ../printed
printf 'day\n1\n' | diff - ../printed
