// The operands of nodes that a snapshot has copied, in columns.

import ./graph { ClassIndex, Graph, Node, no_class }
import ./node_table { NodeId }
import ./rows { run_size }

// The entries of some nodes that have one operator. The fresh ones come first.
internal data Span { start: u32 = 0, fresh_end: u32 = 0, end: u32 = 0 }

// Each column has `run_size` entries to spare, so that a run can be read from any position.
internal data Entries {
  // For a wide node, this is where its operands start in `wide`.
  firsts: List<ClassIndex> = [],
  seconds: List<ClassIndex> = [],
  wide: List<ClassIndex> = [],
} where seconds.size == firsts.size

internal inline fn Entries.make_room(edit self, count: Size) {
  if @firsts.size >= count + run_size { return }
  size = count + run_size + min(count, 1024)
  @firsts.grow_to(size, no_class)
  @seconds.grow_to(size, no_class)
}

// Returns what goes in a node's `firsts` to begin with. If it's wide, `spell_out` has to follow.
internal inline fn first_of(id: NodeId, node: Node) -> u32 {
  if node.is_wide { id } else { node.operands[0] }
}

// Copies the operands of a range of wide nodes.
internal fn Entries.spell_out(edit self, graph: Graph, start: Size, end: Size) {
  for edit first in @firsts[start..end] {
    id = replace(edit first, u32(@wide.size))
    for at in 0..graph.arity(id) { @wide.push(graph.operand(id, at)) }
  }
}

internal inline fn Entries.operand(self, at: Size, arity: Size, position: Size) -> ClassIndex {
  if arity > 2 {
    @wide[@firsts[at] + position]
  } else if position == 0 {
    @firsts[at]
  } else {
    @seconds[at]
  }
}
