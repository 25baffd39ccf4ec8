// Finds two different numbers that share a class.

must only panic explicitly

import ./arithmetic { number_named }
import ./graph { ClassNumber, Graph, Node }

// Returns the number that a node of a rebuilt graph is, if any.
internal fn number_in(graph: Graph, node: Node) -> Int? {
  if node.state != :current { return none }
  operator = try graph.operators.get(node.operator)
  if operator.arity == 0 { number_named(operator.name) } else { none }
}

// Whether some class of a rebuilt graph has both of two numbers.
pub spec fn share_a_class(graph: Graph, a: Int, b: Int) -> Bool {
  any first in graph.nodes {
    any second in graph.nodes {
      first.class == second.class and number_in(graph, first) == a and number_in(graph, second) == b
    }
  }
}

pub spec fn has_contradiction(graph: Graph) -> Bool {
  any first in graph.nodes {
    any second in graph.nodes {
      first.class == second.class
        and number_in(graph, first) is some(a)
        and number_in(graph, second) is some(b)
        and a != b
    }
  }
}

// Of all such pairs, returns the lowest, so that the order of nodes and merges doesn't matter.
internal fn lowest_contradiction(graph: Graph) -> (Int, Int)? {
  claim (result is not none) == has_contradiction(graph)
  claim if result is some((smaller, larger)) {
    smaller < larger and share_a_class(graph, smaller, larger)
  }

  var lowest_in = Map<ClassNumber, Int>(), found: (Int, Int)? = none
  for at, node in graph.nodes {
    invariant every class, number in lowest_in {
      any other in graph.nodes { other.class == class and number_in(graph, other) == number }
    }

    invariant if found is some((smaller, larger)) {
      smaller < larger and share_a_class(graph, smaller, larger)
    } else {
      every done in 0..at {
        if number_in(graph, graph.nodes[done]) is some(number) {
          lowest_in.get(graph.nodes[done].class) == number
        }
      }
    }

    number = number_in(graph, node) else continue
    lowest = lowest_in.get_or_insert(node.class, number)
    if lowest == number { continue }
    pair = (min(lowest, number), max(lowest, number))
    lowest_in[node.class] = pair.0
    if found is not some(other) or pair < other { found = pair }
  }

  found
}
