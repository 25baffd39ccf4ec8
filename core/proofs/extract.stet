// Why the search finds a cheapest expression.

part of extract

spec fn Search.turn(self, class: Int) -> Int { @turns.get(class) else unsettled }

spec fn Search.is_settled(self, class: Int) -> Bool { @turn(class) != unsettled }

spec fn Search.cost(self, graph: Graph, id: NodeId) -> Int {
  node_cost(graph, @prices, @lowest, id)
}

// Whether all of a node's operands were settled before a turn.
spec fn Search.has_operands(self, graph: Graph, id: NodeId, turn: Int) -> Bool {
  every at in 0..graph.operator(id).arity { 0 <= @turn(graph.operand_class(id, at)) < turn }
}

spec fn Search.is_sound(self, graph: Graph) -> Bool {
  @prices.size == graph.operators.size
    and @lowest.size == graph.leaders.size
    and @turns.size == graph.leaders.size
    and @unsettled_operands.size == graph.nodes.size
    and @level >= 0
    and (every cost in @lowest { cost >= unoffered })
    and @has_chosen(graph)
    and @has_queued(graph)
    and @has_counted(graph)
}

// Each settled class has a node with its cost, whose operands were settled earlier.
spec fn Search.has_chosen(self, graph: Graph) -> Bool {
  (every turn, id in @chosen {
    graph.node(id).is_live()
      and @turn(graph.node(id).class) == turn
      and @has_operands(graph, id, turn)
      and @lowest.get(graph.node(id).class) == @cost(graph, id)
  })
    and every class, turn in @turns {
      turn == unsettled
        or @chosen.get(turn) is some(id)
          and graph.node(id).class == class
          and @lowest.get(class) is some(cost)
          and 0 <= cost <= @level
    }
}

// The queue has the lowest offer of each class that isn't settled, and none below the level.
spec fn Search.has_queued(self, graph: Graph) -> Bool {
  is_heap(@queue.items(), comes_first)
    and (every offer in @queue.items() {
      graph.node(offer.node).is_live()
        and @has_operands(graph, offer.node, @chosen.size)
        and offer.cost == @cost(graph, offer.node)
        and @lowest.get(graph.node(offer.node).class) is some(cost)
        and 0 <= cost <= offer.cost
        and offer.cost >= @level
    })
    and every class, cost in @lowest {
      cost == unoffered or @is_settled(class) or any offer in @queue.items() {
        graph.node(offer.node).class == class and offer.cost == cost
      }
    }
}

spec fn is_unvisited(unvisited: Chains, use: Int) -> Bool {
  0 <= use <= u32.max_value() and unvisited.owner(u32(use)) != no_list
}

// How many of a node's first few operands it's still waiting for.
spec fn waiting(unvisited: Chains, id: NodeId, count: Int) -> Int {
  decreases max(count, 0)
  claim result >= 0
  claim (result == 0) == every at in 0..count { not is_unvisited(unvisited, 2 * id + at) }

  if count <= 0 { return 0 }
  waiting(unvisited, id, count - 1) + Int(is_unvisited(unvisited, 2 * id + count - 1))
}

spec fn Search.has_counted(self, graph: Graph) -> Bool {
  every id: NodeId {
    left = @unsettled_operands.get(id) else 0
    if @candidates.has(id) {
      graph.node(id).is_live() and left == waiting(@unvisited, id, graph.operator(id).arity)
    } else {
      left == 0
    }
  }
}

// The uses that have been visited are just those of the settled classes, apart from one class that
// may be partly done.
spec fn Search.has_visited(self, graph: Graph, open: ClassIndex) -> Bool {
  (every class: ClassIndex {
    @is_settled(class) or @unvisited.front(class) == graph.use_lists.front(class)
  })
    and every use: Use {
      class = graph.use_lists.owner(use)
      @unvisited.next(use) == graph.use_lists.next(use)
        and if @unvisited.owner(use) == no_list {
          class == no_list or @is_settled(class)
        } else {
          @unvisited.owner(use) == class
            and (not @is_settled(class) or class == open and open != no_class)
        }
    }
}

// Each candidate that isn't waiting has been offered, apart from one that's about to be.
spec fn Search.has_offered(self, graph: Graph, next: NodeId) -> Bool {
  every id: NodeId {
    if @candidates.has(id) and id != next and @unsettled_operands.get(id) == 0 {
      @has_operands(graph, id, @chosen.size)
        and (@cost(graph, id) > Int.max_value()
          or @lowest.get(graph.node(id).class) is some(cost) and 0 <= cost <= @cost(graph, id))
    }
  }
}

spec fn Search.has_every_node(self, graph: Graph) -> Bool {
  every id: NodeId { not graph.node(id).is_live() or @candidates.has(id) }
}

spec fn Search.uses_operands(self, graph: Graph, is_used: [Bool], turn: Int) -> Bool {
  if is_used.get(turn) == true and @chosen.get(turn) is some(id) {
    every at in 0..graph.operator(id).arity {
      is_used.get(@turn(graph.operand_class(id, at))) == true
    }
  }
}

// Whether each term is made from a chosen node, and its operands from their classes' nodes.
spec fn Search.spells(self, graph: Graph, terms: [Term], ids: [NodeId]) -> Bool {
  ids.size == terms.size and every at in 0..terms.size { @spells_term(graph, terms, ids, at) }
}

spec fn Search.spells_term(self, graph: Graph, terms: [Term], ids: [NodeId], at: Int) -> Bool {
  require 0 <= at < terms.size, ids.size == terms.size

  class = graph.node(ids[at]).class
  graph.is_root(ids[at], terms[at], class)
    and @lowest.get(class) == @cost(graph, ids[at])
    and every position, operand in terms[at].operands {
      0 <= operand < at and graph.node(ids[operand]).class == graph.operand_class(ids[at], position)
    }
}

// A term that would print the same as a spelled one is held, and has its class's cost.
proof fn spelled_is_held(
  state: Search,
  graph: Graph,
  costs: Costs,
  spelled: [Term],
  ids: [NodeId],
  from: Int,
  form: Expr,
  at: Int,
) {
  decreases from
  require graph.is_valid(), graph.is_rebuilt(), are_prices(graph, costs, state.prices)
  require state.spells(graph, spelled, ids), 0 <= from < spelled.size
  require are_same(spelled, from, form.terms, at)
  claim graph.holds_term(form.terms, at, graph.node(ids[from]).class)
  claim state.lowest.get(graph.node(ids[from]).class) == tree_cost(costs, form.terms, at)

  (id, terms) = (ids[from], form.terms)
  prove every position, operand in terms[at].operands {
    graph.holds_term(terms, operand, graph.operand_class(id, position))
      and state.lowest.get(graph.operand_class(id, position)) == tree_cost(costs, terms, operand)
  } by {
    spelled_is_held(
      state,
      graph,
      costs,
      spelled,
      ids,
      spelled[from].operands[position],
      form,
      operand,
    )
  }

  floors.compare_operands(
    graph,
    costs,
    state.prices,
    state.lowest,
    terms,
    at,
    id,
    terms[at].operands.size,
  )
}

proof fn popped_is_lowest(before: [Offer], after: [Offer], offer: Offer) {
  require is_permutation(after + [offer], before), is_minimum(offer, before, comes_first)
  claim before.has(offer)
  claim every other in before {
    other.cost >= offer.cost and (other == offer or after.has(other))
  }
}

proof fn waits_for_all(unvisited: Chains, id: NodeId, count: Int) {
  decreases count
  require count >= 0, every at in 0..count { is_unvisited(unvisited, 2 * id + at) }
  claim waiting(unvisited, id, count) == count

  if count > 0 { waits_for_all(unvisited, id, count - 1) }
}

proof fn all_are_waiting(graph: Graph, id: NodeId) {
  require graph.is_valid(), graph.is_rebuilt(), graph.node(id).is_live()
  claim id < graph.nodes.size
    and graph.node(id).operator < graph.operators.size
    and graph.operator(id).arity <= u32.max_value()
  claim waiting(graph.use_lists, id, graph.operator(id).arity) == graph.operator(id).arity

  waits_for_all(graph.use_lists, id, graph.operator(id).arity)
}

proof fn waits_for_one_less(before: Chains, after: Chains, use: Use, id: NodeId, count: Int) {
  decreases max(count, 0)
  require before.owner(use) != no_list, after.owner(use) == no_list
  require every other: Use { other == use or after.owner(other) == before.owner(other) }
  claim waiting(after, id, count)
    == waiting(before, id, count) - Int(2 * id <= use < 2 * id + count)

  if count > 0 { waits_for_one_less(before, after, use, id, count - 1) }
}

// Visiting a use only changes what its own node waits for.
proof fn one_less_is_waiting(state: Search, graph: Graph, after: Chains, use: Use) {
  require graph.is_valid(), graph.is_rebuilt(), graph.use_lists.owner(use) > no_class
  require state.unvisited.owner(use) != no_list, after.owner(use) == no_list
  require every other: Use {
    other == use or after.owner(other) == state.unvisited.owner(other)
  }

  claim every id: NodeId {
    if graph.node(id).is_live() {
      waiting(after, id, graph.operator(id).arity)
        == waiting(state.unvisited, id, graph.operator(id).arity) - Int(id == graph.user(use))
    }
  } by {
    waits_for_one_less(state.unvisited, after, use, id, graph.operator(id).arity)
  }
}

// A node that waits for nothing has its operands, and costs at least as much as each.
proof fn none_is_waiting(state: Search, graph: Graph, open: ClassIndex, id: NodeId) {
  require graph.is_valid(), graph.is_rebuilt(), graph.node(id).is_live()
  require state.has_chosen(graph), state.has_visited(graph, open)
  require waiting(state.unvisited, id, graph.operator(id).arity) == 0
  claim state.has_operands(graph, id, state.chosen.size)
  claim every at in 0..graph.operator(id).arity {
    state.cost(graph, id) >= (state.lowest.get(graph.operand_class(id, at)) else 0)
  }

  live_node(graph, id)
}

proof fn none_is_below(graph: Graph, root: ClassIndex, costs: Costs, prices: [u32], values: [Int]) {
  require graph.is_valid(), graph.is_rebuilt(), graph.is_leader(root)
  require are_prices(graph, costs, prices), are_floors(graph, prices, values)
  claim has_none_below(graph, root, costs, values.get(root) else 0)

  prove every other: Expr {
    if graph.holds(other, root) { cost_of(costs, other) >= (values.get(root) else 0) }
  } by {
    floors.floor_is_below(graph, costs, prices, values, other.terms, other.terms.size - 1, root)
  }
}

// Each settled class has its own cost for a floor, and every other has the level.
spec fn Search.floors(self, level: Int) -> [Int] {
  opaque

  claim result.size == @lowest.size
  claim every class, cost in @lowest {
    result[class] == if @is_settled(class) { cost } else { level }
  }

  range_list(0, @lowest.size)
    .map(class => if @is_settled(class) { @lowest.get(class) else 0 } else { level })
}

spec fn Search.has_reached(self, open: ClassIndex, level: Int) -> Bool {
  @level <= level <= Int.max_value() + 1
    and (every offer in @queue.items() { offer.cost >= level })
    and (open == no_class or @lowest.get(open) == level)
}

proof fn node_is_above(state: Search, graph: Graph, open: ClassIndex, level: Int, id: NodeId) {
  require graph.is_valid(), graph.is_rebuilt(), graph.node(id).is_live(), state.candidates.has(id)
  require state.is_sound(graph), state.has_visited(graph, open), state.has_offered(graph, no_node)
  require state.has_reached(open, level)
  claim is_floor(graph, state.prices, state.floors(level), id)

  (values, arity) = (state.floors(level), graph.operator(id).arity)
  live_node(graph, id)
  if waiting(state.unvisited, id, arity) == 0 {
    floors.same_cost(graph, state.prices, values, state.lowest, id, arity)
  } else {
    floors.cost_grows(graph, state.prices, values, id, arity)
  }
}

proof fn level_is_lowest(
  state: Search,
  graph: Graph,
  costs: Costs,
  root: ClassIndex,
  open: ClassIndex,
  level: Int,
) {
  require graph.is_valid(),
    graph.is_rebuilt(),
    graph.is_leader(root),
    are_prices(graph, costs, state.prices)
  require state.is_sound(graph), state.has_visited(graph, open), state.has_offered(graph, no_node)
  require state.has_every_node(graph), state.has_reached(open, level)
  require not state.is_settled(root) or state.lowest.get(root) == level
  claim has_none_below(graph, root, costs, level)

  prove every id: NodeId {
    if graph.node(id).is_live() { is_floor(graph, state.prices, state.floors(level), id) }
  } by {
    node_is_above(state, graph, open, level, id)
  }

  none_is_below(graph, root, costs, state.prices, state.floors(level))
}
