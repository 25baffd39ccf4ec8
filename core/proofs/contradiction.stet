// Why the numerals have a contradiction exactly when the graph does.

part of contradiction

internal spec fn number_at(nodes: [Node], operators: [Operator], id: Int) -> Int? {
  number_in(operators, try nodes.get(id))
}

// Whether every number has been noticed, apart from those that the next node stands for.
internal spec fn Numerals.are_right(
  self,
  nodes: [Node],
  operators: [Operator],
  leaders: [u32],
  next: NodeId,
) -> Bool {
  opaque

  nodes.size > 0
    and number_at(nodes, operators, no_node) is none
    and @lowest.size <= leaders.size
    and (every class, id in @lowest {
      id == no_node
        or number_at(nodes, operators, id) is not none and nodes[id].class == leaders[class]
    })
    and (every id, node in nodes {
      number_at(nodes, operators, id) is none
        or leaders.get(node.class) == node.class
          and (@stands_for(nodes, operators, @lowest.get(node.class) else no_node, id)
            or @stands_for(nodes, operators, next, id))
    })
    and if @contradiction is some((smaller, larger)) {
      smaller < larger and any a, first in nodes {
        any b, second in nodes {
          first.class == second.class
            and number_at(nodes, operators, a) == smaller
            and number_at(nodes, operators, b) == larger
        }
      }
    }
}

// Whether one node is a number in another's class, and the same number unless there's a
// contradiction.
internal spec fn Numerals.stands_for(
  self,
  nodes: [Node],
  operators: [Operator],
  one: Int,
  other: Int,
) -> Bool {
  number_at(nodes, operators, one) is some(number)
    and nodes.get(one)?.class == nodes.get(other)?.class
    and (@contradiction is not none or number_at(nodes, operators, other) == number)
}
