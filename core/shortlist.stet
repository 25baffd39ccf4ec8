// Narrows extraction down to the few nodes that it could choose.
//
// Following a class's users jumps around memory, while a pass over all the nodes reads it in order.
// So the lowest cost of every class is found by passes, each of which lowers what costs it can.

import ./graph { ClassNumber, Graph, no_class }
import ./node_table { NodeId }

// Costs from here up aren't told apart, which leaves room to add three of them.
const unreached = 1 << 61

type Cost = Int where 0 <= it <= unreached

// Past this many passes, searching the whole graph is likely to be quicker.
const most_passes = 24

// Says that a total costs at most a price and two other totals. The first totals are the classes',
// and the rest add up the operands of wide nodes.
data Bound { total: u32, price: u32, first: u32, second: u32 }

// Returns nodes among which a search by cost chooses just what it would among all of them.
internal fn shortlist(graph: Graph, root: ClassNumber, prices: [u32]) -> List<NodeId> {
  (bounds, total_count) = bounds_of(graph, prices)
  var lowest = List<Cost>.filled(total_count, unreached), unchecked = bounds.size
  lowest[no_class] = 0
  for _ in 0..most_passes {
    // The bounds after the last that lowered a cost still hold, unless an earlier one lowers
    // another.
    last = lower(bounds[..unchecked], edit lowest) else {
      if lowest[root] == unreached { break }
      return cheapest_below(graph, root, prices, lowest)
    }

    unchecked = if lower(bounds[unchecked..], edit lowest) is some(later) {
      unchecked + later
    } else {
      last
    }
  }

  graph.live_nodes()
}

// Returns a bound for each node that isn't a duplicate, and the number of totals.
fn bounds_of(graph: Graph, prices: [u32]) -> (List<Bound>, Size) {
  var bounds = List<Bound>(), total_count = graph.class_limit()
  bounds.reserve_exact(graph.nodes.size)
  for id in 1..graph.nodes.size {
    node = graph.nodes[id]
    if node.state == :extension { continue }
    var second = node.operands[1]
    if node.is_wide and node.state == :current {
      for at in 2..graph.arity(NodeId(id)) {
        total = u32(total_count)
        bounds.push(Bound { total, price: 0, first: graph.operand(NodeId(id), at), second })
        (second, total_count) = (total, total_count + 1)
      }
    }

    bounds.push(Bound {
      total: node.class,
      price: prices[node.operator],
      first: node.operands[0],
      second,
    })

    bounds.truncate(bounds.size - Int(node.state == :duplicate))
  }

  (bounds, total_count)
}

// Applies each bound in turn, and returns the position after the last that lowered a cost.
fn lower(bounds: [Bound], edit lowest: [Cost]) -> Size? {
  var end = 0
  for at, bound in bounds {
    cost = bound.price + lowest[bound.first] + lowest[bound.second]
    if cost < lowest[bound.total] { (lowest[bound.total], end) = (cost, at + 1) }
  }

  if end == 0 { none } else { end }
}

// A search settles classes in order of cost, and keeps the first of a class's cheapest nodes to
// have all its operands settled. So it only chooses a node whose dearest operand is as cheap as can
// be.
fn cheapest_below(graph: Graph, root: ClassNumber, prices: [u32], lowest: [Cost]) -> List<NodeId> {
  var is_seen = List.filled(graph.class_limit(), false), waiting: List<ClassNumber> = [root]
  var kept = List<NodeId>()
  is_seen[root] = true
  while waiting.pop() is some(class) {
    start = kept.size
    var earliest = unreached
    graph.each_member(class, id => {
      var left = lowest[class] - prices[graph.nodes[id].operator], dearest = 0
      for at in 0..graph.arity(id) {
        cost = lowest[graph.operand(id, at)]
        (left, dearest) = (left - cost, max(dearest, cost))
        if left < 0 { return }
      }

      if left < 0 or dearest > earliest { return }
      if dearest < earliest { kept.truncate(start) }
      earliest = dearest
      kept.push(id)
    })

    for id in kept[start..] {
      graph.each_operand(id, operand => {
        if not replace(edit is_seen[operand], true) { waiting.push(operand) }
      })
    }
  }

  kept
}
