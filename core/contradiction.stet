// Finds two different numbers that share a class.

must only panic explicitly

import ./arithmetic { number_named }
import ./graph { ClassNumber, Graph, Node }

// Returns the number that a node of a rebuilt graph is, if any.
internal fn number_in(graph: Graph, node: Node) -> Int? {
  if node.state != :current { return none }
  operator = try graph.operators.get(node.operator)
  if operator.arity == 0 { number_named(operator.name) } else { none }
}

// Of all such pairs, returns the lowest, so that the order of nodes and merges doesn't matter.
internal fn lowest_contradiction(graph: Graph) -> (Int, Int)? {
  var lowest_in = Map<ClassNumber, Int>(), found: (Int, Int)? = none
  for node in graph.nodes {
    number = number_in(graph, node) else continue
    lowest = lowest_in.get_or_insert(node.class, number)
    if lowest == number { continue }
    pair = (min(lowest, number), max(lowest, number))
    lowest_in[node.class] = pair.0
    if found is not some(other) or pair < other { found = pair }
  }

  found
}
