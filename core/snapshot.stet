// A copy of the graph's nodes, laid out for matching.
//
// Rules search the copy and change the graph itself. So each match can be applied as it's found,
// and the matches, which can far outnumber the nodes, are never stored.

import ./graph { ClassId, Graph, OperatorId }
import ./node_table { NodeId }

internal data Entry { operator: OperatorId, class: ClassId, first_operand: u32 }

// A run of Snapshot.entries, which is sorted by operator.
internal data Span { start: u32 = 0, end: u32 = 0 }

internal type Snapshot {
  internal readonly entries: List<Entry> = [],
  internal readonly operands: List<ClassId> = [],
  // The nodes at which a match may start.
  internal readonly roots: Span = Span {},
  internal readonly members: SideTable<ClassId, Span> = SideTable.new(),
}

internal fn Snapshot.of(graph: Graph) -> Snapshot {
  require graph.is_rebuilt()

  var snapshot = Snapshot {}, nodes = graph.live_nodes()
  snapshot.roots = snapshot.copy_nodes(graph, edit nodes)
  for class in 0..graph.class_limit() {
    nodes.clear()
    graph.each_member(ClassId(class), id => nodes.push(id))
    span = snapshot.copy_nodes(graph, edit nodes)
    snapshot.members.push(span)
  }

  snapshot
}

fn Snapshot.copy_nodes(edit self, graph: Graph, edit nodes: [NodeId]) -> Span {
  start = u32(@entries.size)
  nodes.sort_by_int(id => graph.nodes[id].operator)
  for id in nodes {
    node = graph.nodes[id]
    @entries.push(Entry {
      operator: node.operator,
      class: node.class,
      first_operand: u32(@operands.size),
    })

    @operands.extend(graph.operands(id))
  }

  Span { start, end: u32(@entries.size) }
}

// Skips to a span's first entry with this operator, if it has one.
internal inline fn Snapshot.seek(self, span: Span, operator: OperatorId) -> Span {
  skipped = @entries[span.start..span.end].partition_point(entry => entry.operator < operator)
  Span { start: span.start + u32(skipped), end: span.end }
}
