// The lemmas behind the claims in filler.stet.
part of filler

proof fn completion_is_path(puzzle: Puzzle, graph: Graph, row: List<Text>) {
  require is_graph_of(puzzle, graph), is_completion(puzzle, row)
  claim spelled(puzzle, numbered(puzzle, row)) == row
  claim graph.has(numbered(puzzle, row))
}

proof fn paths_are_counted(puzzle: Puzzle, graph: Graph, prefix: [Size]) {
  require is_graph_of(puzzle, graph), is_numbered(puzzle, prefix), prefix.size <= puzzle.known.size
  decreases puzzle.known.size - prefix.size

  spec more = puzzle.known.size - prefix.size
  spec node = reached(graph.layers, graph.start, prefix)
  claim paths(graph.layers, prefix.size, node) == count_from(puzzle, spelled(puzzle, prefix), more)

  if prefix.size == puzzle.known.size {
    prove graph.has(prefix) == is_completion(puzzle, spelled(puzzle, prefix))
    return
  }

  prove every symbol in 0..puzzle.symbols.size {
    paths(graph.layers, prefix.size + 1, graph.layers[prefix.size].step(node, symbol))
      == count_from(puzzle, spelled(puzzle, prefix) + [puzzle.symbols[symbol]], more - 1)
  } by {
    paths_are_counted(puzzle, graph, prefix + [Size(symbol)])
    prove spelled(puzzle, prefix + [Size(symbol)])
      == spelled(puzzle, prefix) + [puzzle.symbols[symbol]]
  }
}

proof fn ties_are_spelled(puzzle: Puzzle, route: [Size], best: Completion) {
  require is_well_formed(puzzle), is_numbered(puzzle, route), best.symbols == spelled(puzzle, route)
  require every row: List<Text> {
    if is_completion(puzzle, row) and full_cost(puzzle, row) == best.cost {
      is_no_later(route, numbered(puzzle, row))
    }
  }

  claim wins_ties(puzzle, best)

  prove every row: List<Text> {
    if is_completion(puzzle, row) and full_cost(puzzle, row) == best.cost {
      every at in 0..min(row.size, best.symbols.size) {
        if row[..at] == best.symbols[..at] and row[at] != best.symbols[at] {
          rank(puzzle, best.symbols[at]) < rank(puzzle, row[at])
        }
      }
    }
  }
}
