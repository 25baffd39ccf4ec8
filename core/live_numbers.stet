// The number that each class holds right now. The graph keeps this up to date as nodes are stored
// and classes merged, and so notices when two different numbers come to share a class.
//
// Rules don't read it, since it changes in the middle of a round. They read round_numbers.stet.

part proofs/live_numbers

must only panic explicitly

import ./arithmetic { number_named }
import ./graph { ClassIndex, Graph, Key, Node, Operator, no_class }
import ./node_table { NodeId, no_node }

// Returns the number that a node is, if any.
internal fn number_in(operators: [Operator], node: Node) -> Int? {
  if node.state is :duplicate | :extension { return none }
  operator = try operators.get(node.operator)
  if operator.arity == 0 { number_named(operator.name) } else { none }
}

// Whether some class of a rebuilt graph has both of two numbers.
pub spec fn share_a_class(graph: Graph, a: Int, b: Int) -> Bool {
  any first in graph.nodes {
    any second in graph.nodes {
      first.class == second.class
        and number_in(graph.operators, first) == a
        and number_in(graph.operators, second) == b
    }
  }
}

pub spec fn has_contradiction(graph: Graph) -> Bool {
  any first in graph.nodes {
    any second in graph.nodes {
      first.class == second.class
        and number_in(graph.operators, first) is some(a)
        and number_in(graph.operators, second) is some(b)
        and a != b
    }
  }
}

internal type LiveNumbers {
  // The node of each class's lowest number, or `no_node`. It only goes as far as it needs to.
  internal readonly lowest: List<NodeId> = [],
  // Of all the pairs that share a class, this is the lowest, so the order of merges doesn't matter.
  internal readonly contradiction: (Int, Int)? = none,
}

internal fn LiveNumbers.new() -> LiveNumbers { LiveNumbers {} }

// Takes a leaf that has just been stored, or the lowest number of a class that has just lost a
// merge.
internal fn LiveNumbers.notice(
  edit self,
  nodes: [Node],
  operators: [Operator],
  leaders: ProofOnly<List<u32>>,
  id: NodeId,
) {
  proved require id < nodes.size and @are_right(nodes, operators, leaders, id)
  claim @are_right(nodes, operators, leaders, no_node)

  proof unfold @are_right(nodes, operators, leaders, id)
  number = number_in(operators, nodes[id]) else return
  class = nodes[id].class
  @lowest.grow_to(class + 1, no_node)
  known = number_in(operators, nodes[@lowest[class]]) else number
  if number <= known { @lowest[class] = id }
  if number == known { return }
  pair = (min(known, number), max(known, number))
  if @contradiction is not some(other) or pair < other { @contradiction = pair }
}
