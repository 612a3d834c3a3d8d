test "an edge's price can depend on the node that it leaves" {
  // Two positions, where the node between them is the first one's symbol.
  first = Layer { width: 1, next: [[0], [1]] }
  second = Layer { width: 2, next: [[0, 0], [0, 0]] }
  graph = Graph.trimmed([first, second], [true])

  // Symbol 1 is the dearer to open with, but then it's cheap to keep.
  expect graph.cheapest([:by_symbol([1, 3]), :by_edge([[5, 9], [7, 2]])])
    == Route { symbols: [1, 1], cost: 5 }
  expect graph.cheapest([:by_symbol([1, 4]), :by_edge([[5, 9], [7, 2]])])
    == Route { symbols: [0, 0], cost: 6 }
}
