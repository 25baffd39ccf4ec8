// A copy of the part of the graph where there can be new matches, laid out for matching.
//
// Rules search the copy and change the graph itself. So matches can be applied as they're found,
// and needn't all be stored. They can far outnumber the nodes.
//
// A new match has a node that changed in the last round, which is called fresh. So it starts at
// most `reach` steps above a fresh node, and ends at most `reach` steps below its start. Only that
// region is copied, which keeps a round that changes little cheap, however large the graph is.

import ./graph { ClassNumber, Graph, OperatorId }
import ./node_table { NodeId }

// Where the rules' left sides have an operator: at the root, below it, both or neither.
internal data Role { is_root: Bool = false, is_inner: Bool = false }

internal data Entry { operator: OperatorId, class: ClassNumber, first_operand: u32, is_fresh: Bool }

// A run of Snapshot.entries. It's sorted by operator, and then has the fresh entries first.
internal data Span { start: u32 = 0, end: u32 = 0 }

// A mark is the last round in which something was so. That way none has to be cleared.
data NodeMarks { fresh: Int = 0, gathered: Int = 0 }
data ClassMarks { climbed: Int = 0, copied: Int = 0, members: Span = Span {} }

internal type Snapshot {
  roles: List<Role>,
  reach: Size,
  round: Int = 0,
  node_marks: List<NodeMarks> = [],
  class_marks: List<ClassMarks> = [],
  internal readonly entries: List<Entry> = [],
  internal readonly operands: List<ClassNumber> = [],
  // The nodes at which a new match may start.
  internal readonly roots: Span = Span {},
}

// Takes a role for each of the graph's operators, and the longest reach of any rule.
internal fn Snapshot.new(take roles: List<Role>, reach: Size) -> Snapshot {
  Snapshot { roles, reach }
}

internal fn Snapshot.refill(edit self, graph: Graph, changed: [NodeId]) {
  require graph.is_rebuilt()

  @round += 1
  @node_marks.grow_to(graph.nodes.size, NodeMarks {})
  @class_marks.grow_to(graph.class_limit(), ClassMarks {})
  @entries.clear()
  @operands.clear()
  for id in changed {
    @node_marks[id] = NodeMarks { fresh: @round, gathered: @round }
  }

  var roots = @gather_upward(graph, changed)
  roots.retain(id => @roles[graph.nodes[id].operator].is_root)
  @roots = @copy_nodes(graph, edit roots)
  @copy_downward(graph)
}

// Returns the changed nodes, and those that a left side could have above them.
fn Snapshot.gather_upward(edit self, graph: Graph, changed: [NodeId]) -> List<NodeId> {
  var gathered = copy changed, level_start = 0
  for _ in 0..@reach {
    level_end = gathered.size
    for at in level_start..level_end {
      node = graph.nodes[gathered[at]]
      if not @roles[node.operator].is_inner { continue }
      if replace(edit @class_marks[node.class].climbed, @round) == @round { continue }
      graph.each_user(node.class, user => {
        if replace(edit @node_marks[user].gathered, @round) != @round { gathered.push(user) }
      })
    }

    level_start = level_end
  }

  gathered
}

// Copies the classes that a left side could have below the roots, one level at a time.
fn Snapshot.copy_downward(edit self, graph: Graph) {
  var members = List<NodeId>(), level_start = 0
  for _ in 0..@reach {
    level_end = @operands.size
    for at in level_start..level_end {
      class = @operands[at]
      if replace(edit @class_marks[class].copied, @round) == @round { continue }
      members.clear()
      graph.each_member(class, id => {
        if @roles[graph.nodes[id].operator].is_inner { members.push(id) }
      })

      span = @copy_nodes(graph, edit members)
      @class_marks[class].members = span
    }

    level_start = level_end
  }
}

fn Snapshot.copy_nodes(edit self, graph: Graph, edit nodes: [NodeId]) -> Span {
  start = u32(@entries.size)
  nodes.sort_by_int(id => 2 * Int(graph.nodes[id].operator) + Int(not @is_fresh(id)))
  for id in nodes {
    node = graph.nodes[id]
    @entries.push(Entry {
      operator: node.operator,
      class: node.class,
      first_operand: u32(@operands.size),
      is_fresh: @is_fresh(id),
    })

    graph.each_operand(id, operand => @operands.push(operand))
  }

  Span { start, end: u32(@entries.size) }
}

fn Snapshot.is_fresh(self, id: NodeId) -> Bool { @node_marks[id].fresh == @round }

// Returns the nodes of a class that a left side could have below its root.
internal inline fn Snapshot.members(self, class: ClassNumber) -> Span {
  require @class_marks[class].copied == @round

  @class_marks[class].members
}

// Skips to a span's first entry with this operator, if it has one.
internal inline fn Snapshot.seek(self, span: Span, operator: OperatorId) -> Span {
  skipped = @entries[span.start..span.end].partition_point(entry => entry.operator < operator)
  Span { start: span.start + u32(skipped), end: span.end }
}
