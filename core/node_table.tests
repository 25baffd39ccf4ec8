import random

// The hashes are few and lie on both sides of 0, so probes collide and wrap around the table's end.
test "the table agrees with a Map" (seed: u32) {
  var rng = random.new(seed), table = NodeTable.new(), hashes = Map<NodeId, u32>()
  node_count = rng.between(1, 40)
  spread = rng.between(1, 20)
  for _ in 0..200 {
    node = NodeId(rng.below(node_count))
    if hashes.swap_remove(node) is some(hash) {
      table.remove(hash, node)
      expect table.find(hash, found => found == node) is none
    } else {
      hashes[node] = u32.wrap(rng.between(-spread, spread))
      table.insert(hashes[node], node)
    }

    expect table.size == hashes.size and table.nodes().sorted() == hashes.keys().sorted()
    expect hashes.all((kept, hash) => table.find(hash, found => found == kept) == kept)
  }
}
