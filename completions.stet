// Builds the graph of a puzzle's completions, where symbols go by their numbers.
import ./graph { Graph, keeps_known, widest }
import ./meaning {
  factor, is_completion, is_filled_in, is_sound, is_well_formed, most_width, obeys,
}
import ./needless { follows_from_totals, is_needless }
import ./numbering { is_numbered, members, spelled }
import ./order { in_order }
import ./puzzle { Puzzle, Rule, Shape }
import ./rules/after_run { AfterTracker }
import ./rules/chosen_total { ChosenTracker }
import ./rules/never_next { NeighborTracker }
import ./rules/run_length { RunTracker }
import ./rules/total { TotalTracker }
import ./rules/window_total { with_windows }
import ./unroll { TooManyStates, is_short_of, unroll }

part proofs/completions

pub fn completions(puzzle: Puzzle, max_states: Size?) -> Graph fails TooManyStates {
  proved require is_well_formed(puzzle)
  claim if succeeds { is_graph_of(puzzle, result) }

  spec most_wide = most_width(puzzle.rules, puzzle.shape)
  claim if succeeds { widest(result.layers) <= most_wide }
  claim if fails refusal {
    puzzle.rules.size > 0 and is_short_of(refusal, max_states, puzzle.known.size * most_wide)
  }

  known = puzzle.known.map(cell => cell.map(symbol => puzzle.number_of(symbol)))
  var graph = Graph.of_known(known, puzzle.symbols.size)
  rules = rules_to_unroll(puzzle)
  for done, rule in rules {
    invariant has_size_of(puzzle, graph)

    // Each rule multiplies the width by at most its factor.
    invariant widest(graph.layers) <= most_width(rules[..done], puzzle.shape)
    invariant every row: List<Size> {
      graph.has(row)
        == (keeps_known(known, puzzle.symbols.size, row)
          and every i in 0..done { obeys(spelled(puzzle, row), rules[i], puzzle.shape) })
    }

    proof rule_fits_width(rules, puzzle.shape, done, widest(graph.layers), puzzle.known.size)
    graph = with_rule(graph, rule, puzzle, max_states)
  }

  prove every row: List<Size> {
    graph.has(row) == (is_numbered(puzzle, row) and is_completion(puzzle, spelled(puzzle, row)))
  } by {
    known_is_kept(puzzle, known, row)
  }

  graph
}

// Returns rules that allow the same rows as the puzzle's, in the order to unroll them.
fn rules_to_unroll(puzzle: Puzzle) -> List<Rule> {
  proved require is_well_formed(puzzle)
  claim every rule in result { puzzle.rules.has(rule) }
  claim most_width(result, puzzle.shape) <= most_width(puzzle.rules, puzzle.shape)
  claim every row: List<Size> {
    if is_allowed(puzzle, result, row) { is_allowed(puzzle, puzzle.rules, row) }
  }

  var needed = List<Rule>()
  for done, rule in puzzle.rules {
    invariant every kept in needed { puzzle.rules.has(kept) }
    invariant most_width(needed, puzzle.shape) <= most_width(puzzle.rules[..done], puzzle.shape)
    invariant every i in 0..done {
      needed.has(puzzle.rules[i]) or follows_from_totals(puzzle.rules[i], puzzle)
    }

    if not is_needless(rule, puzzle) { needed.push(rule) }
  }

  rules = in_order(needed, puzzle)
  proof order_keeps_width(rules, needed, puzzle.shape)
  rules
}

// Returns the graph of the rows that obey this rule too.
fn with_rule(graph: Graph, rule: Rule, puzzle: Puzzle, max_states: Size?) -> Graph
    fails TooManyStates {
  proved require has_size_of(puzzle, graph), is_sound(rule, puzzle.symbols, puzzle.known.size)

  spec most_wide = widest(graph.layers) * factor(rule, puzzle.shape)
  claim if fails refusal {
    is_short_of(refusal, max_states, puzzle.known.size * most_wide)
  }

  claim if succeeds { widest(result.layers) <= most_wide }
  claim if succeeds { has_size_of(puzzle, result) }
  claim if succeeds {
    every row: List<Size> {
      if is_numbered(puzzle, row) {
        result.has(row) == (graph.has(row) and obeys(spelled(puzzle, row), rule, puzzle.shape))
      } else {
        graph.has(row) or not result.has(row)
      }
    }
  }

  length = graph.layers.size
  shape = puzzle.shape
  match rule {
    :run_length(symbols, min, max) => {
      tracker = RunTracker { group: members(symbols, puzzle), min, max, length, shape }
      unroll(graph, max_states, tracker)
    }
    :after_run(symbols, from_length, then, count) => {
      (nights, rests) = (members(symbols, puzzle), members(then, puzzle))
      tracker = AfterTracker.new(nights, from_length, rests, count, length, shape)
      unroll(graph, max_states, tracker)
    }
    :never_next(first, second) => {
      tracker = NeighborTracker {
        first: members(first, puzzle),
        second: members(second, puzzle),
        shape,
      }

      unroll(graph, max_states, tracker)
    }
    :total(symbols, min, max) => {
      tracker = TotalTracker { group: members(symbols, puzzle), min, max, length }
      unroll(graph, max_states, tracker)
    }
    :window_total(symbols, width, min, max) =>
      with_windows(graph, members(symbols, puzzle), width, min, max, shape, max_states)
    :chosen_total(symbols, positions, min, max) => {
      tracker = ChosenTracker.new(members(symbols, puzzle), positions, min, max, length)
      unroll(graph, max_states, tracker)
    }
  }
}

// The claims are written in these terms.

spec fn is_allowed(puzzle: Puzzle, rules: [Rule], row: [Size]) -> Bool {
  row.size == puzzle.known.size
    and is_numbered(puzzle, row)
    and every rule in rules { obeys(spelled(puzzle, row), rule, puzzle.shape) }
}

pub spec fn has_size_of(puzzle: Puzzle, graph: Graph) -> Bool {
  graph.layers.size == puzzle.known.size
    and every layer in graph.layers { layer.next.size == puzzle.symbols.size }
}

pub spec fn is_graph_of(puzzle: Puzzle, graph: Graph) -> Bool {
  has_size_of(puzzle, graph) and every row: List<Size> {
    graph.has(row) == (is_numbered(puzzle, row) and is_completion(puzzle, spelled(puzzle, row)))
  }
}
