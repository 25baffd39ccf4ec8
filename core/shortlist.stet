// Narrows extraction down to the few nodes that it could choose.
//
// Following a class's users jumps around memory, while a pass over all the nodes reads it in order.
// So the lowest cost of every class is found by passes, each of which lowers what costs it can.

must only panic explicitly

import ./chains { front_is_first, no_list }
import ./floors { are_floors, is_floor, partial_cost }
import ./graph {
  ClassIndex, Graph, has_operator, listed_member, live_node, members_end, no_class, too_large,
}
import ./node_table { NodeId, no_node }

// Costs from here up aren't told apart, which leaves room to add three of them.
const unreached = 1 << 61

type Cost = Int where 0 <= it <= unreached

// Past this many passes, searching the whole graph is likely to be quicker.
const most_passes = 24

// Says that a total costs at most a price and two other totals. The first totals are the classes',
// and the rest add up the operands of wide nodes.
data Bound { total: u32, price: u32, first: u32, second: u32 }

spec fn Bound.is_met(self, totals: [Int]) -> Bool {
  (totals.get(@total) else 0) <= @price + (totals.get(@first) else 0) + (totals.get(@second) else 0)
}

spec fn are_within(bounds: [Bound], count: Int) -> Bool {
  every bound in bounds {
    bound.total < count and bound.first < count and bound.second < count
  }
}

spec fn are_met(bounds: [Bound], totals: [Int]) -> Bool {
  (totals.get(no_class) else 0) == 0 and every bound in bounds { bound.is_met(totals) }
}

internal data Shortlist {
  // A search by cost chooses just the same among these as it would among all the nodes.
  nodes: List<NodeId>,
  // No expression in the root's class costs less.
  floor: Int,
  floors: ProofOnly<List<Int>>,
}

// Returns none if the costs take too many passes to settle, or are too high to tell apart.
internal fn shortlist(graph: Graph, root: ClassIndex, prices: [u32]) -> Shortlist? {
  proved require graph.is_valid() and graph.is_rebuilt() and graph.is_leader(root)
  proved require prices.size == graph.operators.size
  claim if result is some(list) {
    are_floors(graph, prices, list.floors)
      and list.floors.get(root) == list.floor
      and every id in list.nodes { graph.node(id).is_live() }
  }

  (bounds, total_count) = bounds_of(graph, prices)
  var lowest = List<Cost>.filled(total_count, unreached), unchecked = bounds.size
  lowest[no_class] = 0
  for _ in 0..most_passes {
    invariant lowest.size == total_count and lowest[no_class] == 0
    invariant 0 <= unchecked <= bounds.size
      and every at in unchecked..bounds.size { bounds[at].is_met(lowest) }

    // The bounds after the last that lowered a cost still hold, unless an earlier one lowers
    // another.
    last = lower(bounds[..unchecked], edit lowest) else {
      if lowest[root] == unreached { break }
      nodes = cheapest_below(graph, root, prices, lowest)
      return Shortlist { nodes, floor: lowest[root], floors: proof_only(lowest) }
    }

    unchecked = if lower(bounds[unchecked..], edit lowest) is some(later) {
      unchecked + later
    } else {
      last
    }
  }

  none
}

// Returns a bound for each node that isn't a duplicate, and the number of totals.
fn bounds_of(graph: Graph, prices: [u32]) -> (List<Bound>, Size) {
  proved require graph.is_valid() and graph.is_rebuilt()
  proved require prices.size == graph.operators.size
  claim result.1 >= graph.class_limit() and are_within(result.0, result.1)
  claim every totals: List<Cost> {
    if are_met(result.0, totals) { are_floors(graph, prices, totals) }
  }

  var bounds = List<Bound>(), total_count = graph.class_limit()
  bounds.reserve_exact(graph.nodes.size)
  for id in 1..graph.nodes.size {
    invariant total_count >= graph.class_limit() and are_within(bounds, total_count)
    invariant every totals: List<Cost> {
      if are_met(bounds, totals) {
        every done: NodeId {
          if done < id and graph.node(done).is_live() { is_floor(graph, prices, totals, done) }
        }
      }
    }

    node = graph.nodes[id]
    spec earlier = bounds
    proof if node.is_live() and id <= u32.max_value() { live_node(graph, NodeId(id)) }
    if node.state == :extension { continue }
    prove if node.is_live() and graph.arity(NodeId(id)) > 0 {
      node.operands[0] == graph.operand_class(NodeId(id), 0)
    }

    prove if node.is_live() and graph.arity(NodeId(id)) > 1 {
      node.operands[1] == graph.operand_class(NodeId(id), 1)
    }

    var second = node.operands[1]
    if node.is_wide and node.state == :current {
      for at in 2..graph.arity(NodeId(id)) {
        invariant total_count >= graph.class_limit() and earlier.is_prefix_of(bounds)
        invariant second < total_count and are_within(bounds, total_count)
        invariant every totals: List<Cost> {
          if are_met(bounds, totals) {
            (totals.get(second) else 0)
              <= partial_cost(graph, prices, totals, NodeId(id), at)
                - partial_cost(graph, prices, totals, NodeId(id), 1)
          }
        }

        total = u32.of(total_count) else too_large()
        bounds.push(Bound { total, price: 0, first: graph.operand(NodeId(id), at), second })
        (second, total_count) = (total, total_count + 1)
      }
    }

    bounds.push(Bound {
      total: node.class,
      price: prices[node.operator],
      first: node.operands[0],
      second,
    })

    bounds.truncate(bounds.size - Int(node.state == :duplicate))
  }

  (bounds, total_count)
}

// Applies each bound in turn, and returns the position after the last that lowered a cost.
fn lower(bounds: [Bound], edit lowest: [Cost]) -> Size? {
  proved require are_within(bounds, lowest.size)
  claim every at in 0..lowest.size { lowest[at] <= (old lowest)[at] }
  claim if result is some(end) { end <= bounds.size } else { lowest == old lowest }
  claim every at in (result else 0)..bounds.size { bounds[at].is_met(lowest) }

  var end = 0
  for at, bound in bounds {
    // Nothing has been lowered since these were applied.
    invariant 0 <= end <= at and every done in end..at { bounds[done].is_met(lowest) }

    cost = bound.price + lowest[bound.first] + lowest[bound.second]
    if cost < lowest[bound.total] { (lowest[bound.total], end) = (cost, at + 1) }
  }

  if end == 0 { none } else { end }
}

// A search settles classes in order of cost, and keeps the first of a class's cheapest nodes to
// have all its operands settled. So it only chooses a node whose dearest operand is as cheap as can
// be.
fn cheapest_below(graph: Graph, root: ClassIndex, prices: [u32], lowest: [Cost]) -> List<NodeId> {
  proved require graph.is_valid() and graph.is_rebuilt() and graph.is_leader(root)
  proved require prices.size == graph.operators.size and lowest.size >= graph.class_limit()
  claim every id in result { graph.node(id).is_live() }

  var is_seen = List.filled(graph.class_limit(), false), waiting: List<ClassIndex> = [root]
  var kept = List<NodeId>()
  is_seen[root] = true
  while waiting.pop() is some(class) {
    invariant every id in kept { graph.node(id).is_live() }
    invariant is_seen.size == graph.class_limit()
      and every other in waiting { graph.is_leader(other) }
    decreases is_seen.count(seen => not seen) + waiting.size

    start = kept.size
    proof front_is_first(graph.member_lists, class)
    var earliest = unreached, next = graph.fronts(class).0
    while next != no_node {
      invariant next == no_node or graph.member_lists.owner(next) != no_list
      invariant start <= kept.size and every id in kept { graph.node(id).is_live() }
      decreases graph.member_lists.distance(next)

      proof listed_member(graph, next)
      proof members_end(graph, next)
      member = next
      next = graph.nodes[member].next_member
      if graph.nodes[member].state == :duplicate { continue }
      dearest = dearest_operand(graph, member, prices, lowest, lowest[class]) else continue
      if dearest > earliest { continue }
      if dearest < earliest { kept.truncate(start) }
      earliest = dearest
      kept.push(member)
    }

    spec left = is_seen.count(seen => not seen) + waiting.size
    for id in kept[start..] {
      invariant is_seen.count(seen => not seen) + waiting.size == left
      invariant every other in waiting { graph.is_leader(other) }

      proof live_node(graph, id)
      for at in 0..graph.arity(id) {
        invariant is_seen.count(seen => not seen) + waiting.size == left
        invariant every other in waiting { graph.is_leader(other) }

        operand = graph.operand(id, at)
        if not replace(edit is_seen[operand], true) { waiting.push(operand) }
      }
    }
  }

  kept
}

// Returns the cost of a node's dearest operand, unless the node costs more than a limit.
inline fn dearest_operand(
  graph: Graph,
  id: NodeId,
  prices: [u32],
  lowest: [Cost],
  limit: Cost,
) -> Int? {
  proved require graph.is_valid() and graph.is_rebuilt() and graph.node(id).is_live()
  proved require prices.size == graph.operators.size and lowest.size >= graph.class_limit()

  proof live_node(graph, id)
  var left = limit - prices[graph.nodes[id].operator], dearest = 0
  if left < 0 { return none }
  for at in 0..graph.arity(id) {
    invariant left >= 0

    cost = lowest[graph.operand(id, at)]
    (left, dearest) = (left - cost, max(dearest, cost))
    if left < 0 { return none }
  }

  dearest
}
