// The lemmas behind the claims in trimming.stet.
part of graph

spec fn renamed(node: Node?, numbers: [Node?]) -> Node? {
  if node is some(old_number) and old_number < numbers.size { numbers[old_number] } else { none }
}

// `trimmed` is `layer` without the nodes that lead nowhere. `numbers` renames the layer's own
// nodes, and `following` those that it leads to.
spec fn is_trim(layer: Layer, trimmed: Layer, numbers: [Node?], following: [Node?]) -> Bool {
  numbers.size == layer.width
    and trimmed.width <= layer.width
    and trimmed.next.size == layer.next.size
    and (every node in 0..layer.width {
      every symbol in 0..layer.next.size {
        trimmed.step(numbers[node], symbol) == renamed(layer.next[symbol][node], following)
      }
    })
    and (every number in 0..trimmed.width {
      any node in 0..numbers.size { numbers[node] is some(n) and n == number }
    })
    and every node in 0..numbers.size {
      if numbers[node] is some(n) { trimmed.has_exit(n) }
    }
}

spec fn are_trims(layers: [Layer], trimmed: [Layer], numbers: [List<Node?>]) -> Bool {
  trimmed.size == layers.size and numbers.size == layers.size + 1 and every at in 0..layers.size {
    is_trim(layers[at], trimmed[at], numbers[at], numbers[at + 1])
  }
}

proof fn trim_keeps_paths(
  layers: [Layer],
  trimmed: [Layer],
  numbers: [List<Node?>],
  prefix: [Size],
) {
  require are_trims(layers, trimmed, numbers), prefix.size <= layers.size
  decreases prefix.size
  claim reached(trimmed, renamed(0, numbers[0]), prefix)
    == renamed(reached(layers, 0, prefix), numbers[prefix.size])

  if prefix.size > 0 {
    trim_keeps_paths(layers, trimmed, numbers, prefix[..prefix.size - 1])
  }
}

proof fn trim_is_tidy(layers: [Layer], trimmed: [Layer], numbers: [List<Node?>]) {
  require are_trims(layers, trimmed, numbers), has_no_orphans(layers, 0)
  claim has_no_orphans(trimmed, renamed(0, numbers[0]))
  claim has_no_dead_ends(trimmed)

  prove every at in 1..layers.size { is_seamless(trimmed[at - 1], trimmed[at]) } by {
    trims_meet(
      layers[at - 1],
      trimmed[at - 1],
      numbers[at - 1],
      layers[at],
      trimmed[at],
      numbers[at],
      numbers[at + 1],
    )
  }
}

proof fn trim_has_ends(layers: [Layer], trimmed: [Layer], numbers: [List<Node?>]) {
  require are_trims(layers, trimmed, numbers)
  require every number in numbers[layers.size] { number is not some(node) or node == 0 }
  claim has_ends(trimmed, renamed(0, numbers[0]))
}

spec fn is_seamless(first: Layer, second: Layer) -> Bool {
  (every node in 0..second.width { first.leads_to(node) }) and every node: Node {
    if first.leads_to(node) { second.has_exit(node) }
  }
}

proof fn trims_meet(
  first: Layer,
  first_trimmed: Layer,
  first_numbers: [Node?],
  second: Layer,
  second_trimmed: Layer,
  second_numbers: [Node?],
  following: [Node?],
) {
  require is_trim(first, first_trimmed, first_numbers, second_numbers)
  require is_trim(second, second_trimmed, second_numbers, following)
  require every node in 0..second.width { first.leads_to(node) }
  claim is_seamless(first_trimmed, second_trimmed)

  prove every node in 0..second.width {
    if second_numbers[node] is some(n) { first_trimmed.leads_to(n) }
  }
}
