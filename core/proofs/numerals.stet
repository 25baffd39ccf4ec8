// Why each change to a graph leaves its numerals right.

part of graph

spec fn Graph.has_numerals(self, next: NodeId) -> Bool {
  @numerals.are_right(@nodes, @operators, @leaders, next)
}

spec fn Graph.number(self, id: Int) -> Int? { number_at(@nodes, @operators, id) }

// The nodes that were numbers are as they were, and there may be one more.
proof fn numerals_stay(before: Graph, after: Graph, new: NodeId) {
  require before.has_numerals(no_node), identical(after.numerals, before.numerals)
  require before.leaders.is_prefix_of(after.leaders), after.nodes.size >= before.nodes.size
  require new == no_node or new >= before.nodes.size and after.is_leader(after.node(new).class)
  require every id: Int {
    (id == new and new != no_node)
      or after.number(id) == before.number(id)
        and (before.number(id) is none or after.node(id).class == before.node(id).class)
  }

  claim after.has_numerals(new)
}

proof fn numerals_follow_store(
  before: Graph,
  after: Graph,
  key: Key,
  more: [ClassIndex],
  class: ClassIndex,
) {
  require before.has_numerals(no_node), identical(after.numerals, before.numerals)
  require before.leaders.is_prefix_of(after.leaders), after.is_leader(class)
  require after.operators == before.operators,
    before.fits(key, more),
    after.has_appended(before, key, more, class)

  spec next = if key.first == no_class { NodeId(before.nodes.size) } else { no_node }
  claim after.has_numerals(next)
}

proof fn numerals_follow_merge(before: Graph, after: Graph, winner: ClassIndex, loser: ClassIndex) {
  require before.has_numerals(no_node), identical(after.numerals, before.numerals)
  require before.are_two_leaders(winner, loser), after.has_leaders_of(before, winner, loser)
  require after.nodes.size == before.nodes.size
  require every id: Int {
    class = before.node(id).class
    after.number(id) == before.number(id)
      and (before.number(id) is none
        or after.node(id).class == if class == loser { winner } else { class })
  }

  spec next = before.numerals.lowest.get(loser) else no_node
  claim after.has_numerals(next) and next < after.nodes.size
}

internal proof fn numerals_are_right(graph: Graph) {
  require graph.is_valid()
  claim (graph.numerals.contradiction is not none) == contradiction.has_contradiction(graph)
  claim if graph.numerals.contradiction is some((smaller, larger)) {
    smaller < larger and contradiction.share_a_class(graph, smaller, larger)
  }

  prove graph.is_sound() and graph.has_numerals(no_node)
}
