// Why each change to a graph leaves its live numbers right, so that they have a contradiction
// exactly when the graph does.

part of live_numbers

internal spec fn number_at(nodes: [Node], operators: [Operator], id: Int) -> Int? {
  number_in(operators, try nodes.get(id))
}

// Whether every number has been noticed, apart from those that the next node stands for.
internal spec fn LiveNumbers.are_right(
  self,
  nodes: [Node],
  operators: [Operator],
  leaders: [u32],
  next: NodeId,
) -> Bool {
  opaque

  nodes.size > 0
    and number_at(nodes, operators, no_node) is none
    and @lowest.size <= leaders.size
    and (every class, id in @lowest {
      id == no_node
        or number_at(nodes, operators, id) is not none and nodes[id].class == leaders[class]
    })
    and (every id, node in nodes {
      number_at(nodes, operators, id) is none
        or leaders.get(node.class) == node.class
          and (@stands_for(nodes, operators, @lowest.get(node.class) else no_node, id)
            or @stands_for(nodes, operators, next, id))
    })
    and if @contradiction is some((smaller, larger)) {
      smaller < larger and any a, first in nodes {
        any b, second in nodes {
          first.class == second.class
            and number_at(nodes, operators, a) == smaller
            and number_at(nodes, operators, b) == larger
        }
      }
    }
}

// Whether one node is a number in another's class, and the same number unless there's a
// contradiction.
internal spec fn LiveNumbers.stands_for(
  self,
  nodes: [Node],
  operators: [Operator],
  one: Int,
  other: Int,
) -> Bool {
  number_at(nodes, operators, one) is some(number)
    and nodes.get(one)?.class == nodes.get(other)?.class
    and (@contradiction is not none or number_at(nodes, operators, other) == number)
}

// The nodes that were numbers are as they were, and there may be one more.
internal proof fn numbers_stay(before: Graph, after: Graph, new: NodeId) {
  require before.has_right_numbers(no_node), identical(after.numbers, before.numbers)
  require before.leaders.is_prefix_of(after.leaders), after.nodes.size >= before.nodes.size
  require new == no_node or new >= before.nodes.size and after.is_leader(after.node(new).class)
  require every id: Int {
    (id == new and new != no_node)
      or after.number(id) == before.number(id)
        and (before.number(id) is none or after.node(id).class == before.node(id).class)
  }

  claim after.has_right_numbers(new)
}

internal proof fn numbers_follow_store(
  before: Graph,
  after: Graph,
  key: Key,
  more: [ClassIndex],
  class: ClassIndex,
) {
  require before.has_right_numbers(no_node), identical(after.numbers, before.numbers)
  require before.leaders.is_prefix_of(after.leaders), after.is_leader(class)
  require after.operators == before.operators,
    before.fits(key, more),
    after.has_appended(before, key, more, class)

  spec next = if key.first == no_class { NodeId(before.nodes.size) } else { no_node }
  claim after.has_right_numbers(next)
}

internal proof fn numbers_follow_merge(
  before: Graph,
  after: Graph,
  winner: ClassIndex,
  loser: ClassIndex,
) {
  require before.has_right_numbers(no_node), identical(after.numbers, before.numbers)
  require before.are_two_leaders(winner, loser), after.has_leaders_of(before, winner, loser)
  require after.nodes.size == before.nodes.size
  require every id: Int {
    class = before.node(id).class
    after.number(id) == before.number(id)
      and (before.number(id) is none
        or after.node(id).class == if class == loser { winner } else { class })
  }

  spec next = before.numbers.lowest.get(loser) else no_node
  claim after.has_right_numbers(next) and next < after.nodes.size
}

internal proof fn numbers_are_right(graph: Graph) {
  require graph.is_valid()
  claim (graph.numbers.contradiction is not none) == has_contradiction(graph)
  claim if graph.numbers.contradiction is some((smaller, larger)) {
    smaller < larger and share_a_class(graph, smaller, larger)
  }

  prove graph.is_sound() and graph.has_right_numbers(no_node)
}
