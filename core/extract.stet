// Finds the cheapest expression in a class, by Knuth's generalization of Dijkstra's algorithm.
//
// Classes are settled in order of cost, and a node is only considered once all its operands are
// settled. So the chosen nodes never form a cycle, even when operators are free.
//
// The search only sees the shortlist, so most of its work is breaking ties in a fixed way.

import ./costs { CostOverflow, Costs }
import ./expr { Expr, Term }
import ./graph { ClassNumber, Graph }
import ./node_table { NodeId }
import ./shortlist { shortlist }

// A node, and what it costs along with its cheapest operands.
data Offer { cost: Int, node: NodeId }

const unoffered = -1

type Search {
  prices: List<u32>,
  // For each class, the lowest cost that has been offered. It's final once the class is settled.
  lowest: List<Int>,
  queue: Heap<Offer>,
}

fn comes_first(a: Offer, b: Offer) -> Bool { (a.cost, a.node) < (b.cost, b.node) }

// The root has to be a leader.
pub fn cheapest(graph: Graph, root: ClassNumber, costs: Costs) -> Expr fails CostOverflow {
  proved require graph.is_valid() and graph.is_rebuilt() and graph.is_leader(root)

  prices = graph.operators.map(operator => costs.of_operator(operator.name))
  candidates = (shortlist(graph, root, prices)?.nodes else graph.live_nodes()).sorted()
  var search = Search { prices, lowest: List.filled(graph.class_limit(), unoffered), queue: Heap() }

  // This is 0 for any node that isn't a candidate.
  var unsettled_operands = List.filled(graph.nodes.size, u32(0)), chosen = List<NodeId>()
  for id in candidates {
    unsettled_operands[id] = u32(graph.arity(id))
    if unsettled_operands[id] == 0 { search.offer(graph, id) }
  }

  while search.queue.pop(comes_first) is some(offer) {
    class = graph.nodes[offer.node].class
    if search.lowest[class] != offer.cost { continue }
    chosen.push(offer.node)
    if class == root { return expr_of(graph, chosen) }

    graph.each_user_from(graph.fronts(class).1, (user, _) => {
      if unsettled_operands[user] == 0 { return }
      unsettled_operands[user] -= 1
      if unsettled_operands[user] == 0 { search.offer(graph, user) }
    })
  }

  // Every class holds a finite expression, so each of the root's must have overflowed.
  fail CostOverflow {}
}

// Queues a node if it's strictly the cheapest of its class so far, so no class is settled twice.
fn Search.offer(edit self, graph: Graph, id: NodeId) {
  node = graph.nodes[id]
  var cost = Int(@prices[node.operator])
  for at in 0..graph.arity(id) {
    operand_cost = @lowest[graph.operand(id, at)]
    if operand_cost == unoffered { panic("a node is offered after its operands are settled") }

    // A cost that overflows can't beat one that fits.
    cost = cost.checked_add(operand_cost) else return
  }

  if unoffered < @lowest[node.class] <= cost { return }
  @lowest[node.class] = cost
  @queue.push(Offer { cost, node: id }, comes_first)
}

// Takes a node for each settled class, in the order they were settled, and builds the last one.
fn expr_of(graph: Graph, chosen: [NodeId]) -> Expr {
  var is_used = List.filled(graph.class_limit(), false)
  is_used[graph.nodes[chosen[chosen.size - 1]].class] = true
  for id in reverse chosen {
    if is_used[graph.nodes[id].class] {
      graph.each_operand(id, operand => { is_used[operand] = true })
    }
  }

  var terms = List<Term>(), positions = List.filled(graph.class_limit(), -1)
  for id in chosen {
    node = graph.nodes[id]
    if not is_used[node.class] { continue }
    operands = List.filled_by(graph.arity(id), at => positions[graph.operand(id, at)])
    positions[node.class] = terms.size
    terms.push(Term { operator: graph.operators[node.operator].name, operands })
  }

  expr.checked(terms)
}
