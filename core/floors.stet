// Why no expression in a class can be cheaper than some cost, for proofs. None of it is compiled.
//
// Give each class a bound. They're floors if no node costs less than its own class's bound, when
// each operand is taken to cost its class's.

import ./costs { Costs, operands_cost, operator_cost, tree_cost }
import ./expr { Term }
import ./graph { ClassIndex, Graph, live_node }
import ./node_table { NodeId }

internal spec fn are_prices(graph: Graph, costs: Costs, prices: [u32]) -> Bool {
  prices.size == graph.operators.size
    and every id, operator in graph.operators { prices[id] == operator_cost(costs, operator.name) }
}

// What a node's operator and its first few operands cost.
internal spec fn partial_cost(
  graph: Graph,
  prices: [u32],
  values: [Int],
  id: NodeId,
  count: Int,
) -> Int {
  decreases max(count, 0)

  if count <= 0 { return prices.get(graph.node(id).operator) else 0 }
  partial_cost(graph, prices, values, id, count - 1)
    + (values.get(graph.operand_class(id, count - 1)) else 0)
}

internal spec fn node_cost(graph: Graph, prices: [u32], values: [Int], id: NodeId) -> Int {
  partial_cost(graph, prices, values, id, graph.operator(id).arity)
}

internal spec fn is_floor(graph: Graph, prices: [u32], values: [Int], id: NodeId) -> Bool {
  (values.get(graph.node(id).class) else 0) <= node_cost(graph, prices, values, id)
}

internal spec fn are_floors(graph: Graph, prices: [u32], values: [Int]) -> Bool {
  every id: NodeId {
    if graph.node(id).is_live() { is_floor(graph, prices, values, id) }
  }
}

internal proof fn same_cost(
  graph: Graph,
  prices: [u32],
  values: [Int],
  others: [Int],
  id: NodeId,
  count: Int,
) {
  decreases max(count, 0)
  require every at in 0..count {
    values.get(graph.operand_class(id, at)) == others.get(graph.operand_class(id, at))
  }

  claim partial_cost(graph, prices, values, id, count)
    == partial_cost(graph, prices, others, id, count)

  if count > 0 { same_cost(graph, prices, values, others, id, count - 1) }
}

// A node costs at least as much as any part of it.
internal proof fn cost_grows(graph: Graph, prices: [u32], values: [Int], id: NodeId, count: Int) {
  decreases max(count, 0)
  require every at in 0..count { (values.get(graph.operand_class(id, at)) else 0) >= 0 }
  claim partial_cost(graph, prices, values, id, count) >= 0
  claim every at in 0..count {
    partial_cost(graph, prices, values, id, count)
        >= (values.get(graph.operand_class(id, at)) else 0)
      and partial_cost(graph, prices, values, id, count)
        >= partial_cost(graph, prices, values, id, at + 1)
  }

  if count > 0 { cost_grows(graph, prices, values, id, count - 1) }
}

// Compares a node with a term whose operands cost no less, or just the same.
internal proof fn compare_operands(
  graph: Graph,
  costs: Costs,
  prices: [u32],
  values: [Int],
  terms: [Term],
  at: Int,
  id: NodeId,
  count: Int,
) {
  decreases max(count, 0)
  require 0 <= at < terms.size, 0 <= count <= terms[at].operands.size
  require every operand in terms[at].operands { 0 <= operand < at }

  spec price = prices.get(graph.node(id).operator) else 0
  claim if every position in 0..count {
    (values.get(graph.operand_class(id, position)) else 0)
      <= tree_cost(costs, terms, terms[at].operands[position])
  } {
    partial_cost(graph, prices, values, id, count) <= price + operands_cost(costs, terms, at, count)
  }

  claim if every position in 0..count {
    (values.get(graph.operand_class(id, position)) else 0)
      == tree_cost(costs, terms, terms[at].operands[position])
  } {
    partial_cost(graph, prices, values, id, count) == price + operands_cost(costs, terms, at, count)
  }

  if count > 0 {
    compare_operands(graph, costs, prices, values, terms, at, id, count - 1)
  }
}

internal proof fn floor_is_below(
  graph: Graph,
  costs: Costs,
  prices: [u32],
  values: [Int],
  terms: [Term],
  at: Int,
  class: ClassIndex,
) {
  decreases max(at, 0)
  require graph.is_valid(), graph.is_rebuilt(), graph.is_leader(class)
  require are_prices(graph, costs, prices), are_floors(graph, prices, values)

  spec is_below = (values.get(class) else 0) <= tree_cost(costs, terms, at)
  claim if graph.holds_term(terms, at, class) { is_below }

  if terms.get(at) is some(term) {
    prove every id: NodeId {
      if graph.is_root(id, term, class) and graph.holds_operands(terms, at, id) { is_below }
    } by {
      live_node(graph, id)
      prove every position in 0..term.operands.size {
        (values.get(graph.operand_class(id, position)) else 0)
          <= tree_cost(costs, terms, term.operands[position])
      } by {
        floor_is_below(
          graph,
          costs,
          prices,
          values,
          terms,
          term.operands[position],
          graph.operand_class(id, position),
        )
      }

      compare_operands(graph, costs, prices, values, terms, at, id, term.operands.size)
    }
  }
}
