// A copy of the nodes at which a round's matches may start, sorted by operator.

import ./entries { Entries, Span, first_of }
import ./graph { ClassIndex, Graph, Node, OperatorId, no_class }
import ./node_table { NodeId, no_node }
import ./region { ClassKinds, Region }
import ./roles { Signature, always, same_operands, signature_of }
import ./rows { batch_size }

// An operator that a running rule starts with, and the `any_fresh` bits of all such rules.
internal data Wanted { operator: OperatorId, any_fresh: Signature }

// What's being copied for one operator.
data Bin {
  is_wanted: Bool = false,
  any_fresh: Signature = 0,
  // This first counts nodes, and then is the position for the next one.
  next: u32 = 0,
}

internal type Roots {
  bins: List<Bin>,
  // For each operator that's wanted, its nodes.
  internal readonly spans: List<Span>,
  internal readonly entries: Entries = Entries {},
  internal readonly classes: List<ClassIndex> = [],
  internal readonly signatures: List<Signature> = [],
} where spans.size == bins.size

internal fn Roots.new(operator_count: Size) -> Roots {
  Roots { bins: List.filled(operator_count, Bin {}), spans: List.filled(operator_count, Span {}) }
}

internal fn Roots.grow_to(edit self, operator_count: Size) {
  @bins.grow_to(operator_count, Bin {})
  @spans.grow_to(operator_count, Span {})
}

// No operator may be wanted twice.
internal fn Roots.refill(edit self, graph: Graph, region: Region, wanted: [Wanted]) {
  fresh = region.nodes[..region.fresh_count]
  for want in wanted {
    @bins[want.operator] = Bin { is_wanted: true, any_fresh: want.any_fresh }
  }

  for id in fresh {
    edit bin = @bins[graph.nodes[id].operator]
    bin.next += u32(bin.is_wanted)
  }

  for want in wanted { @spans[want.operator].fresh_end = @bins[want.operator].next }
  above = choose(graph.nodes, region.kinds, region.nodes[fresh.size..], edit @bins)

  var total: u32 = 0
  for want in wanted {
    (count, fresh_count) =
      (replace(edit @bins[want.operator].next, total), @spans[want.operator].fresh_end)
    @spans[want.operator] = Span {
      start: total,
      fresh_end: total + fresh_count,
      end: total + count,
    }

    total += count
  }

  @entries.wide.clear()
  @entries.make_room(total)
  @classes.grow_to(total + batch_size, no_class)
  @signatures.grow_to(total + batch_size, 0)
  @copy_nodes(graph.nodes, fresh, total, node => full_signature(region.kinds, node))
  @copy_nodes(graph.nodes, above, total, node => fresh_signature(region.kinds, node))
  for want in wanted {
    @bins[want.operator] = Bin {}
    span = @spans[want.operator]
    if graph.operators[want.operator].arity > 2 { @entries.spell_out(graph, span.start, span.end) }
  }
}

inline fn full_signature(kinds: [ClassKinds], node: Node) -> Signature {
  [first, second] = node.operands
  signature_of(kinds[first].all, kinds[second].all)
    | (if first == second { same_operands } else { 0 })
}

inline fn fresh_signature(kinds: [ClassKinds], node: Node) -> Signature {
  signature_of(kinds[node.operands[0]].fresh, kinds[node.operands[1]].fresh) | always
}

// Returns and counts the nodes that have something fresh below them which a rule wants.
fn choose(nodes: [Node], kinds: [ClassKinds], ids: [NodeId], edit bins: [Bin]) -> List<NodeId> {
  var chosen = List.filled(ids.size, no_node), count = 0
  for id in ids {
    edit bin = bins[nodes[id].operator]
    is_chosen = fresh_signature(kinds, nodes[id]) & bin.any_fresh != 0
    chosen[count] = id
    count += Int(is_chosen)
    bin.next += u32(is_chosen)
  }

  chosen.truncate(count)
  chosen
}

inline fn Roots.copy_nodes(
  edit self,
  nodes: [Node],
  ids: [NodeId],
  total: Size,
  signature: fn(Node) -> Signature,
) {
  // With one size for all four, one test covers them.
  edit firsts = @entries.firsts[..total]
  edit seconds = @entries.seconds[..total]
  edit classes = @classes[..total]
  edit signatures = @signatures[..total]
  edit bins = @bins[..]
  for id in ids {
    node = nodes[id]
    edit bin = bins[node.operator]
    if not bin.is_wanted { continue }
    at = bin.next
    (firsts[at], seconds[at]) = (first_of(id, node), node.operands[1])
    (classes[at], signatures[at]) = (node.class, signature(node))
    bin.next = at + 1
  }
}
