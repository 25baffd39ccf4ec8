// Narrows extraction down to the few nodes that it could choose.
//
// Following a class's users jumps around memory, while a pass over all the nodes reads it in order.
// So the lowest cost of every class is found by passes, each of which lowers what costs it can.

import ./graph { ClassNumber, Graph, no_class }
import ./node_table { NodeId }

// A cost stops rising at `unreached`. It's exact for as long as it fits in an Int.
type Cost = u64

const unreached: Cost = 0xffff_ffff_ffff_ffff

// Past this many passes, searching the whole graph is likely to be quicker.
const most_passes = 24

// Returns nodes among which a search by cost chooses just what it would among all of them.
internal fn shortlist(graph: Graph, root: ClassNumber, operator_costs: [u32]) -> List<NodeId> {
  var lowest = List.filled(graph.class_limit(), unreached)
  lowest[no_class] = 0
  for _ in 0..most_passes {
    if not lower_costs(graph, operator_costs, edit lowest) {
      if lowest[root] == unreached { return [] }
      return cheapest_below(graph, root, operator_costs, lowest)
    }
  }

  graph.live_nodes()
}

inline fn cost_of(graph: Graph, id: NodeId, operator_costs: [u32], lowest: [Cost]) -> Cost {
  node = graph.nodes[id]
  var cost = lowest[node.operands[0]].saturating_add(lowest[node.operands[1]])
  if node.is_wide {
    for at in 2..graph.arity(id) { cost = cost.saturating_add(lowest[graph.operand(id, at)]) }
  }

  cost.saturating_add(operator_costs[node.operator])
}

// Returns false if no cost could be lowered.
fn lower_costs(graph: Graph, operator_costs: [u32], edit lowest: [Cost]) -> Bool {
  var is_lowered = false
  for id in 1..graph.nodes.size {
    node = graph.nodes[id]

    // A duplicate has an operand that isn't a leader, so its cost stays at `unreached`.
    if node.state == :extension { continue }
    cost = cost_of(graph, NodeId(id), operator_costs, lowest)
    if cost < lowest[node.class] {
      lowest[node.class] = cost
      is_lowered = true
    }
  }

  is_lowered
}

// A search settles classes in order of cost, and keeps the first of a class's cheapest nodes to
// have all its operands settled. So it only chooses a node whose dearest operand is as cheap as can
// be.
fn cheapest_below(
  graph: Graph,
  root: ClassNumber,
  operator_costs: [u32],
  lowest: [Cost],
) -> List<NodeId> {
  var is_seen = List.filled(graph.class_limit(), false), waiting: List<ClassNumber> = [root]
  var kept = List<NodeId>()
  is_seen[root] = true
  while waiting.pop() is some(class) {
    start = kept.size
    var earliest = unreached
    graph.each_member_from(graph.fronts(class).0, (id, _) => {
      if cost_of(graph, id, operator_costs, lowest) != lowest[class] { return }
      var dearest: Cost = 0
      graph.each_operand(id, operand => { dearest = max(dearest, lowest[operand]) })
      if dearest < earliest { kept.truncate(start) }
      earliest = min(earliest, dearest)
      if dearest == earliest { kept.push(id) }
    })

    for id in kept[start..] {
      graph.each_operand(id, operand => {
        if not replace(edit is_seen[operand], true) { waiting.push(operand) }
      })
    }
  }

  kept
}
