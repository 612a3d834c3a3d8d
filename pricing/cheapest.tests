import ./prices { NodePrices }

test "an edge's price can depend on the node that it leaves" {
  // Two positions, where the node between them is the first one's symbol.
  first = Layer { width: 1, next: [[0], [1]] }
  second = Layer { width: 2, next: [[0, 0], [0, 0]] }
  graph = Graph.trimmed([first, second], [true])

  // Symbol 1 is the dearer to open with, but then it's cheap to keep.
  (opening, symbols, cost): (i128, List<Size>, i128) = each((3, [1, 1], 5), (4, [0, 0], 6))
  prices: Prices = :by_node([
    NodePrices { lists: [[1, opening]], list_of: [0] },
    NodePrices { lists: [[9, 2], [5, 7]], list_of: [1, 0] },
  ])

  expect cheapest_route(graph, prices) == Route { symbols, cost }
}
