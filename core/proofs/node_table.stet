// Why a probe finds every node that's in the table.

part of node_table

spec fn NodeTable.is_sound(self) -> Bool {
  opaque

  is_mask(@id_mask)
    and @fills.size == @buckets.size
    and @buckets.size & (@buckets.size - 1) == 0
    and @room >= 0
    and @fills.sum() + @room == @buckets.size * lanes / 2
    and (every at in 0..@buckets.size { is_filled_to(@buckets[at], @fills[at]) })
    and (every node: NodeId {
      if @entries.get(node) is some(entry) { @is_placed(node, entry) }
    })
    and every at in 0..@buckets.size {
      every lane in 0..lanes { @is_entered(at, lane) }
    }
}

spec fn is_mask(mask: u32) -> Bool { mask < tombstone and mask & (mask + 1) == 0 }

spec fn is_filled_to(bucket: Bucket, fill: Int) -> Bool {
  0 <= fill <= lanes and every lane in 0..lanes { (bucket[lane] == vacant) == (lane >= fill) }
}

// A node is in the slot that its entry names, and a probe gets that far.
spec fn NodeTable.is_placed(self, node: NodeId, entry: Entry) -> Bool {
  node != no_node
    and 0 <= entry.bucket < @buckets.size
    and 0 <= entry.lane < lanes
    and @buckets[entry.bucket][entry.lane] & @id_mask == node
    and @buckets[entry.bucket][entry.lane] & ~@id_mask == @tag(entry.hash)
    and @is_reached(entry.hash, entry.bucket)
}

// If a slot has a node, that node's entry names it.
spec fn NodeTable.is_entered(self, at: Int, lane: Int) -> Bool {
  require 0 <= at < @buckets.size, 0 <= lane < lanes

  node = @buckets[at][lane] & @id_mask
  node == no_node or @entries.get(node) is some(entry) and entry.bucket == at and entry.lane == lane
}

// Whether a probe passes a bucket on its way from one to another, which may wrap around the end.
spec fn is_between(start: Int, at: Int, end: Int) -> Bool {
  if start <= end { start <= at < end } else { start <= at or at < end }
}

// Whether every bucket is full, from the hash's first up to this one.
spec fn NodeTable.is_reached(self, hash: u32, bucket: Int) -> Bool {
  every at in 0..@fills.size {
    if is_between(@home(hash), at, bucket) { @fills[at] == lanes }
  }
}

spec fn NodeTable.is_at(self, place: Place) -> Bool {
  @entries.get(place.node) is some(entry)
    and entry.bucket == place.bucket
    and entry.lane == place.lane
}

// Whether this is the first vacant slot that a probe comes to.
internal spec fn NodeTable.is_next_free(self, place: Place, hash: u32) -> Bool {
  0 <= place.bucket < @fills.size
    and 0 <= place.lane < lanes
    and @fills[place.bucket] == place.lane
    and @is_reached(hash, place.bucket)
}

spec fn moved(entries: SpecMap<NodeId, Entry>, node: NodeId, lane: Row) -> SpecMap<NodeId, Entry> {
  entry = entries.get(node) else return entries
  entries.with_entry(node, Entry { ..entry, lane })
}

// At most half of the slots are taken, so some bucket has a vacant one.
spec fn NodeTable.open_bucket(self) -> Int {
  opaque

  claim @fills.size == @buckets.size and @buckets.size & (@buckets.size - 1) == 0
  claim 0 <= result < @fills.size and @fills[result] < lanes

  @fills.find_where(fill => fill < lanes) else 0
}

proof fn bucket_is_sound(table: NodeTable, at: Int) {
  require 0 <= at < table.buckets.size
  claim table.fills.size == table.buckets.size and is_filled_to(table.buckets[at], table.fills[at])
  claim every lane in 0..lanes { table.is_entered(at, lane) }
}

proof fn node_is_placed(table: NodeTable, node: NodeId) {
  claim if table.entries.get(node) is some(entry) { table.is_placed(node, entry) }
}

proof fn slot_has_both(mask: u32, hash: u32, node: NodeId) {
  require is_mask(mask), no_node < node <= mask
  claim ((hash & ~mask) | node) & mask == node and ((hash & ~mask) | node) & ~mask == hash & ~mask
  claim (hash & ~mask) | node != vacant
}

proof fn first_vacant(bucket: Bucket, fill: Int, free: u32) {
  require is_filled_to(bucket, fill), free < 256
  require every lane in 0..lanes { has_bit32(free, lane) == (bucket[lane] == vacant) }
  claim if free == 0 { fill == lanes } else { fill == free.trailing_zeros() and fill < lanes }
}
