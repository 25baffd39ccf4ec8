// An open-addressed hash table of node numbers, with linear probing.
//
// The nodes themselves are stored elsewhere, so the caller hashes and compares them. A slot keeps
// its node's hash, which lets a probe skip other nodes, and the table grow, without reading any.

internal type NodeId = u32

const vacant: NodeId = 0xffff_ffff

data Slot { hash: u32 = 0, node: NodeId = vacant }

// The number of slots is a power of two. At most half are in use, so every probe ends.
internal type NodeTable { slots: List<Slot>, internal readonly size: Size }

internal fn NodeTable.new() -> NodeTable { NodeTable { slots: List.filled(8, Slot {}), size: 0 } }

// Returns a node that was inserted with this hash and that `matches` accepts.
internal inline fn NodeTable.find(self, hash: u32, matches: fn(NodeId) -> Bool) -> NodeId? {
  mask = @slots.size - 1
  var at = Int(hash) & mask
  loop {
    slot = @slots[at]
    if slot.node == vacant { return none }
    if slot.hash == hash and matches(slot.node) { return slot.node }
    at = (at + 1) & mask
  }
}

// Starts loading the slot where `find` will begin.
internal inline fn NodeTable.prefetch(self, hash: u32) {
  @slots.prefetch(Int(hash) & (@slots.size - 1))
}

internal fn NodeTable.insert(edit self, hash: u32, node: NodeId) {
  require node != vacant

  if 2 * @size == @slots.size {
    for slot in replace(edit @slots, List.filled(2 * @slots.size, Slot {})) {
      if slot.node != vacant { @place(slot) }
    }
  }

  @place(Slot { hash, node })
  @size += 1
}

fn NodeTable.place(edit self, slot: Slot) {
  mask = @slots.size - 1
  var at = Int(slot.hash) & mask
  while @slots[at].node != vacant { at = (at + 1) & mask }
  @slots[at] = slot
}

// Removes a node that was inserted with this hash. Later slots move back into the gap, since
// rebuilding removes so many nodes that tombstones would fill the table.
internal fn NodeTable.remove(edit self, hash: u32, node: NodeId) {
  mask = @slots.size - 1
  var gap = Int(hash) & mask
  while @slots[gap].node != node {
    if @slots[gap].node == vacant { panic("only a node that's in the table is removed") }
    gap = (gap + 1) & mask
  }

  var at = (gap + 1) & mask
  while @slots[at].node != vacant {
    // A node can't move back past the slot where its probe starts.
    from_start = (at - Int(@slots[at].hash)) & mask
    if from_start >= ((at - gap) & mask) {
      @slots[gap] = @slots[at]
      gap = at
    }

    at = (at + 1) & mask
  }

  @slots[gap] = Slot {}
  @size -= 1
}

// Returns every node in the table, in no particular order.
internal fn NodeTable.nodes(self) -> List<NodeId> {
  @slots.filter_map(slot => if slot.node == vacant { none } else { slot.node })
}
