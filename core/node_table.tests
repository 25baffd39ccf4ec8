import random

// The hashes are few and lie on both sides of 0, so buckets overflow, probes wrap around the
// table's end, and tags are shared with each other, with vacant slots and with tombstones.
test "the table agrees with a Map" (seed: u32) {
  var rng = random.new(seed), table = NodeTable.new(0), hashes = Map<NodeId, u32>()
  node_count = rng.between(1, 60)
  spread = rng.between(1, 20)
  scale = 1 << [0, 8, 16, 27][rng.below(4)]
  for _ in 0..200 {
    node = NodeId(1 + rng.below(node_count))
    if table.is_crowded(node) {
      table = NodeTable.new(max(hashes.size + 1, node_count / 2))
      for kept, hash in hashes { table.insert(hash, kept) }
    }

    if hashes.swap_remove(node) is some(hash) {
      table.remove(hash, node)
      expect table.probe(hash, found => found == node).node == no_node
    } else {
      hashes[node] = u32.wrap(rng.between(-spread, spread) * scale)
      table.insert(hashes[node], node)
    }

    expect table.nodes().sorted() == hashes.keys().sorted()
    expect hashes.all((kept, hash) => table.probe(hash, found => found == kept).node == kept)
  }
}
