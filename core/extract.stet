// Finds the cheapest expression in a class, by Knuth's generalization of Dijkstra's algorithm.
//
// Classes are settled in order of cost, and a node is only considered once all its operands are
// settled. So the chosen nodes never form a cycle, even when operators are free.
//
// The search usually only sees the shortlist, so most of its work is breaking ties in a fixed way.

part proofs/extract

must only panic explicitly

import ./chains { Chains, front_is_first, no_list }
import ./costs { CostOverflow, Costs, cost_of, tree_cost }
import ./expr { Expr, Term, are_same }
import ./floors { are_floors, are_prices, is_floor, node_cost, partial_cost }
import ./graph { ClassIndex, Graph, Use, listed_use, live_node, no_class, no_use, user_of }
import ./node_table { NodeId, no_node }
import ./shortlist { shortlist }

// A node, and what it costs along with its cheapest operands.
data Offer { cost: Int, node: NodeId }

const unoffered = -1
const unsettled = -1

type Search {
  prices: List<u32>,
  // For each class, the lowest cost that has been offered. It's final once the class is settled.
  lowest: List<Int>,
  // The node of each settled class, in the order they were settled.
  chosen: List<NodeId> = [],
  // For each class, its position in `chosen`.
  turns: List<Int>,
  // This is 0 for any node that isn't a candidate.
  unsettled_operands: List<u32>,
  queue: Heap<Offer> = Heap(),
  candidates: ProofOnly<List<NodeId>> = proof_only([]),
  // The uses that haven't been visited, because their classes aren't settled.
  unvisited: ProofOnly<Chains>,
  // The cost of the last class to be settled.
  level: ProofOnly<Int> = proof_only(0),
}

data Found { expr: Expr, cost: Int }

fn comes_first(a: Offer, b: Offer) -> Bool { (a.cost, a.node) < (b.cost, b.node) }

// Whether a class holds no expression that costs less than this.
pub spec fn has_none_below(graph: Graph, class: ClassIndex, costs: Costs, cost: Int) -> Bool {
  every other: Expr {
    if graph.holds(other, class) { cost_of(costs, other) >= cost }
  }
}

pub fn cheapest(graph: Graph, root: ClassIndex, costs: Costs) -> Expr fails CostOverflow {
  proved require graph.is_valid() and graph.is_rebuilt() and graph.is_leader(root)
  claim if succeeds {
    graph.holds(result, root)
      and cost_of(costs, result) <= Int.max_value()
      and has_none_below(graph, root, costs, cost_of(costs, result))
  }

  claim if fails { has_none_below(graph, root, costs, Int.max_value() + 1) }

  if cheapest_by_shortlist(graph, root, costs) is some(form) { return form }
  found = search(graph, root, proof_only(costs), prices_of(graph, costs), graph.live_nodes())
    else fail CostOverflow {}
  found.expr
}

// The shortlist comes with a cost that nothing can beat, so a form that has that cost is cheapest.
fn cheapest_by_shortlist(graph: Graph, root: ClassIndex, costs: Costs) -> Expr? {
  proved require graph.is_valid() and graph.is_rebuilt() and graph.is_leader(root)
  claim if result is some(form) {
    graph.holds(form, root)
      and cost_of(costs, form) <= Int.max_value()
      and has_none_below(graph, root, costs, cost_of(costs, form))
  }

  prices = prices_of(graph, costs)
  list = try shortlist(graph, root, prices)
  proof none_is_below(graph, root, costs, prices, list.floors)
  found = try search(graph, root, proof_only(costs), prices, list.nodes)
  if found.cost == list.floor { found.expr } else { none }
}

fn prices_of(graph: Graph, costs: Costs) -> List<u32> {
  claim are_prices(graph, costs, result)

  graph.operators.map(operator => costs.of_operator(operator.name))
}

// Returns the cheapest form that these nodes make, unless its cost overflows.
fn search(
  graph: Graph,
  root: ClassIndex,
  costs: ProofOnly<Costs>,
  take prices: List<u32>,
  candidates: [NodeId],
) -> Found? {
  proved require graph.is_valid() and graph.is_rebuilt() and graph.is_leader(root)
  proved require are_prices(graph, costs, prices)
  proved require every id in candidates { graph.node(id).is_live() }
  claim if result is some(found) {
    graph.holds(found.expr, root) and found.cost == cost_of(costs, found.expr)
  }

  claim if every id: NodeId { not graph.node(id).is_live() or candidates.has(id) } {
    has_none_below(
      graph,
      root,
      costs,
      if result is some(found) { found.cost } else { Int.max_value() + 1 },
    )
  }

  var state = Search.new(graph, prices, candidates.sorted())
  while state.settle_next(graph) is some(class) {
    // Each candidate whose operands are all settled has been offered, so none is overlooked.
    invariant state.is_sound(graph)
      and state.has_visited(graph, no_class)
      and state.has_offered(graph, no_node)
    decreases state.turns.count(turn => turn == unsettled)

    if class == root {
      proof if state.has_every_node(graph) {
        level_is_lowest(state, graph, costs, root, root, state.level)
      }

      return Found { expr: state.last_expr(graph, costs), cost: state.lowest[root] }
    }

    state.offer_users(graph, class)
  }

  proof if state.has_every_node(graph) {
    level_is_lowest(state, graph, costs, root, no_class, Int.max_value() + 1)
  }

  none
}

// Offers the candidates that have no operands, in order.
fn Search.new(graph: Graph, take prices: List<u32>, candidates: [NodeId]) -> Search {
  proved require graph.is_valid() and graph.is_rebuilt() and prices.size == graph.operators.size
  proved require every id in candidates { graph.node(id).is_live() }
  claim result.is_sound(graph)
    and result.has_visited(graph, no_class)
    and result.has_offered(graph, no_node)
  claim result.candidates == candidates and result.chosen.is_empty() and result.prices == old prices

  var state = Search {
    prices,
    lowest: List.filled(graph.class_limit(), unoffered),
    turns: List.filled(graph.class_limit(), unsettled),
    unsettled_operands: List.filled(graph.nodes.size, u32(0)),
    unvisited: proof_only(graph.use_lists),
  }

  for at, id in candidates {
    invariant identical(state.unvisited, graph.use_lists)
    invariant state.is_sound(graph)
      and state.has_offered(graph, no_node)
      and state.candidates == candidates[..at]

    proof all_are_waiting(graph, id)
    spec before = state
    state.candidates = proof_only(state.candidates + [id])
    state.unsettled_operands[id] = u32(graph.arity(id))
    prove every other: NodeId {
      state.candidates.has(other) == (other == id or before.candidates.has(other))
    }

    if state.unsettled_operands[id] == 0 { state.offer(graph, id) }
  }

  state
}

// Settles the class that has the cheapest offer, and returns it.
fn Search.settle_next(edit self, graph: Graph) -> ClassIndex? {
  proved require graph.is_valid() and graph.is_rebuilt()
  proved require @is_sound(graph) and @has_visited(graph, no_class) and @has_offered(graph, no_node)
  claim @is_sound(graph)
    and @has_visited(graph, result else no_class)
    and @has_offered(graph, no_node)
  claim if result is some(class) {
    class != no_class
      and class < @turns.size
      and (old @turns)[class] == unsettled
      and @turns == (old @turns).with_item_at(class, @chosen.size - 1)
      and @is_settled(class)
      and @lowest[class] == @level
      and @unvisited.front(class) == graph.use_lists.front(class)
  } else {
    @queue.is_empty() and @turns == old @turns
  }

  loop {
    invariant @is_sound(graph)
      and @turns == old @turns
      and @chosen == old @chosen
      and @level == old @level
    decreases @queue.size

    spec before = self
    offer = try @queue.pop(comes_first)
    proof popped_is_lowest(before.queue.items(), @queue.items(), offer)
    proof live_node(graph, offer.node)
    class = graph.nodes[offer.node].class
    if @turns[class] != unsettled { continue }
    prove @lowest[class] == offer.cost
    @turns[class] = @chosen.size
    @chosen.push(offer.node)
    @level = proof_only(offer.cost)
    prove @has_chosen(graph)
    prove @has_queued(graph)
    return class
  }
}

// Offers each candidate that was only waiting for this class.
fn Search.offer_users(edit self, graph: Graph, class: ClassIndex) {
  proved require graph.is_valid() and graph.is_rebuilt()
  proved require @is_sound(graph) and @has_visited(graph, class) and @has_offered(graph, no_node)
  proved require class != no_class and @is_settled(class) and @lowest.get(class) == @level
  proved require @unvisited.front(class) == graph.use_lists.front(class)
  claim @is_sound(graph) and @has_visited(graph, no_class) and @has_offered(graph, no_node)

  var use = graph.fronts(class).1
  while use != no_use {
    invariant @is_sound(graph) and @has_visited(graph, class) and @has_offered(graph, no_node)
    invariant @unvisited.front(class) == use and @lowest.get(class) == @level
    decreases @unvisited.length(class)

    spec before = self
    @unvisited = proof_only(@unvisited.popped(class, use))
    proof listed_use(graph, use)
    user = user_of(graph.nodes, use)
    proof one_less_is_waiting(before, graph, @unvisited, use)
    use = graph.next_use(use)
    if @unsettled_operands[user] == 0 { continue }
    @unsettled_operands[user] -= 1
    prove @has_counted(graph)
    prove @has_offered(graph, user)
    if @unsettled_operands[user] == 0 {
      proof none_is_waiting(self, graph, class, user)
      proof live_node(graph, user)
      @offer(graph, user)
    }
  }

  proof front_is_first(@unvisited, class)
}

// Queues a node if it's strictly the cheapest of its class so far.
fn Search.offer(edit self, graph: Graph, id: NodeId) {
  proved require graph.is_valid() and graph.is_rebuilt() and graph.node(id).is_live()
  proved require @is_sound(graph) and @has_offered(graph, id)
  proved require @has_operands(graph, id, @chosen.size) and @cost(graph, id) >= @level
  claim @is_sound(graph) and @has_offered(graph, no_node)
  claim @lowest.size == old @lowest.size
  claim every class in 0..@lowest.size {
    not @is_settled(class) or @lowest[class] == (old @lowest)[class]
  }

  proof live_node(graph, id)
  proof floors.cost_grows(graph, @prices, @lowest, id, graph.operator(id).arity)
  node = graph.nodes[id]
  var cost = Int(@prices[node.operator])
  for at in 0..graph.arity(id) {
    invariant cost >= 0 and cost == partial_cost(graph, @prices, @lowest, id, at)

    // A cost that overflows can't beat one that fits.
    cost = cost.checked_add(@lowest[graph.operand(id, at)]) else return
  }

  if unoffered < @lowest[node.class] <= cost { return }
  prove not @is_settled(node.class)
  @lowest[node.class] = cost
  @queue.push(Offer { cost, node: id }, comes_first)
  prove every other: NodeId {
    if @has_operands(graph, other, @chosen.size) {
      @cost(graph, other) == (old self).cost(graph, other)
    }
  } by {
    floors.same_cost(graph, @prices, @lowest, old @lowest, other, graph.operator(other).arity)
  }

  prove @has_chosen(graph)
  prove @has_queued(graph)
}

// Builds the expression of the last class to be settled.
fn Search.last_expr(self, graph: Graph, costs: ProofOnly<Costs>) -> Expr {
  proved require graph.is_valid() and graph.is_rebuilt() and are_prices(graph, costs, @prices)
  proved require @is_sound(graph) and @chosen.size > 0
  spec root = graph.node(@chosen[@chosen.size - 1]).class
  claim graph.holds(result, root) and @lowest.get(root) == cost_of(costs, result)

  is_used = @used_turns(graph)
  var terms = List<Term>(), positions = List<Int>()
  spec var ids: List<NodeId> = []
  for turn, id in @chosen {
    invariant positions.size == turn and @spells(graph, terms, ids)
    invariant every done in 0..turn {
      not is_used[done] or ids.get(positions[done]) == @chosen[done]
    }

    invariant turn == 0 or not is_used[turn - 1] or positions[turn - 1] == terms.size - 1

    positions.push(terms.size)
    if not is_used[turn] { continue }
    term = @term_of(graph, turn, positions)
    terms.push(term)
    spec ids = ids + [id]
  }

  form = expr.from_ordered(terms)
  proof spelled_is_held(self, graph, costs, terms, ids, terms.size - 1, form, form.terms.size - 1)
  form
}

// Makes the term of a chosen node, given the position of each earlier one's.
fn Search.term_of(self, graph: Graph, turn: Size, positions: [Int]) -> Term {
  proved require graph.is_valid() and graph.is_rebuilt() and @has_chosen(graph)
  proved require turn < @chosen.size and turn <= positions.size
  spec node = @chosen[turn]
  claim graph.is_root(node, result, graph.node(node).class)
  claim every at, operand in result.operands {
    positions.get(@turn(graph.operand_class(node, at))) == operand
  }

  id = @chosen[turn]
  proof live_node(graph, id)
  var operands = List<Int>()
  operands.reserve_exact(graph.arity(id))
  for at in 0..graph.arity(id) {
    class = graph.operand(id, at)
    operands.push(positions[@turns[class]])
  }

  Term { operator: graph.operators[graph.nodes[id].operator].name, operands }
}

// Says of each chosen node whether the last one's expression has it.
fn Search.used_turns(self, graph: Graph) -> List<Bool> {
  proved require graph.is_valid() and graph.is_rebuilt() and @is_sound(graph) and @chosen.size > 0
  claim result.size == @chosen.size and result[result.size - 1]
  claim every turn in 0..result.size { @uses_operands(graph, result, turn) }

  var is_used = List.filled(@chosen.size, false)
  is_used[is_used.size - 1] = true
  for turn, id in reverse @chosen {
    if not is_used[turn] { continue }
    proof live_node(graph, id)
    for at in 0..graph.arity(id) {
      invariant every done in turn + 1..is_used.size { @uses_operands(graph, is_used, done) }
      invariant every done in 0..at { is_used.get(@turn(graph.operand_class(id, done))) == true }

      is_used[@turns[graph.operand(id, at)]] = true
    }
  }

  is_used
}
