// An open-addressed hash table of node ids, which is probed eight slots at a time.
//
// The nodes themselves are stored elsewhere, so the caller hashes and compares them. The bits of a
// slot that the id doesn't need are a tag from its hash, so a probe seldom reads another node.

part proofs/node_table

must only panic explicitly

import ./rows { Row, RowCount, Rows, batch_size, each_row, rows_where }

internal type NodeId = u32

// No node has this id.
internal const no_node: NodeId = 0

const lanes = 8

// A bucket is filled in order, so its vacant slots come last.
type Bucket = [u32; lanes]

const vacant: u32 = 0

// A probe ends at a bucket with a vacant slot, so a removal from a full one has to leave this.
const tombstone: u32 = 0x8000_0000

// The number of buckets is a power of two.
internal type NodeTable {
  buckets: List<Bucket>,
  // The bits of a slot that hold its node's id.
  internal readonly id_mask: u32,
  // How many more slots may be taken. It starts at half of them, so every probe ends.
  internal readonly room: Int,
  // For each node in the table, the hash that it was put in with, and its slot.
  entries: ProofOnly<SpecMap<NodeId, Entry>>,
  // For each bucket, how many of its slots aren't vacant.
  fills: ProofOnly<List<Int>>,
} where buckets.size > 0
  claim @is_sound()
  claim not @has(no_node)

data Entry { hash: u32, bucket: Int, lane: Int }

// The hash that a node was put in with, if it's in the table.
internal spec fn NodeTable.hash_for(self, node: NodeId) -> u32? {
  if @entries.get(node) is some(entry) { some(entry.hash) } else { none }
}

internal spec fn NodeTable.has(self, node: NodeId) -> Bool { @hash_for(node) is not none }

// Where a probe ended. If it found no node, this is the slot to put one in.
internal data Place { node: NodeId, bucket: Int = 0, lane: Int = 0 }

// Makes a table that isn't crowded by this many nodes, or by ids up to it.
internal fn NodeTable.new(capacity: Size) -> NodeTable {
  claim every node: NodeId { not result.has(node) }
  claim result.room > capacity and result.id_mask >= min(capacity, 0x7fff_ffff)

  bits = max(capacity, 2 * lanes - 1).bit_width() + 1
  NodeTable {
    buckets: List.filled((1 << bits) / lanes, [vacant; lanes]),
    id_mask: u32((1 << min(bits, 31)) - 1),
    room: 1 << (bits - 1),
    entries: proof_only(SpecMap<NodeId, Entry>()),
    fills: proof_only(List.filled((1 << bits) / lanes, 0)),
  }
}

internal fn NodeTable.capacity(self) -> Size { @buckets.size * lanes / 2 - 1 }

// Whether the table has to be replaced before it's given a node with this id.
internal inline fn NodeTable.is_crowded(self, next: Int) -> Bool { @room <= 0 or next > @id_mask }

inline fn NodeTable.home(self, hash: u32) -> Int { Int(hash) & (@buckets.size - 1) }

inline fn NodeTable.tag(self, hash: u32) -> u32 { hash & ~@id_mask }

// Returns a bit for each slot whose masked value is the wanted one.
inline fn slots_with(bucket: Bucket, mask: u32, wanted: u32) -> u32 {
  claim result < 256
  claim every lane in 0..lanes { has_bit32(result, lane) == (bucket[lane] & mask == wanted) }

  var found: u32 = 0
  for lane in 0..lanes {
    found |= if bucket[lane] & mask == wanted { u32(1) << lane } else { 0 }
  }

  found
}

inline fn vacant_slots(bucket: Bucket) -> u32 { slots_with(bucket, 0xffff_ffff, vacant) }

// Looks for a node that was put in with this hash and that `matches` accepts. That may also be
// asked about `no_node`, and has to refuse it.
internal inline fn NodeTable.probe(self, hash: u32, matches: fn(NodeId) -> Bool) -> Place {
  claim if result.node != no_node { matches(result.node) and @is_at(result) }
  claim if result.node == no_node and not matches(no_node) {
    @is_next_free(result, hash) and every node: NodeId {
      if @hash_for(node) == hash { not matches(node) }
    }
  }

  spec open = @open_bucket()
  var at = @home(hash)
  loop {
    invariant 0 <= at < @buckets.size and @is_reached(hash, at)
    invariant every node: NodeId {
      if @entries.get(node) is some(entry) and entry.hash == hash {
        not is_between(@home(hash), entry.bucket, at) or not matches(node)
      }
    }

    decreases if at <= open { open - at } else { open - at + @buckets.size }

    proof bucket_is_sound(self, at)
    bucket = @buckets[at]
    var tagged = slots_with(bucket, ~@id_mask, @tag(hash))
    while tagged != 0 {
      invariant tagged < 256
      invariant every other in 0..lanes {
        if bucket[other] & ~@id_mask == @tag(hash) {
          has_bit32(tagged, other) or not matches(bucket[other] & @id_mask)
        }
      }

      lane = tagged.trailing_zeros() % lanes
      node = bucket[lane] & @id_mask
      if matches(node) { return Place { node, bucket: at, lane } }
      tagged &= tagged - 1
    }

    prove every node: NodeId {
      if @entries.get(node) is some(entry) and entry.hash == hash and entry.bucket == at {
        not matches(node)
      }
    } by {
      node_is_placed(self, node)
    }

    free = vacant_slots(bucket)
    proof first_vacant(bucket, @fills[at], free)
    if free != 0 {
      return Place { node: no_node, bucket: at, lane: free.trailing_zeros() % lanes }
    }

    prove (at + 1) & (@buckets.size - 1) == if at + 1 == @buckets.size { 0 } else { at + 1 }
    at = (at + 1) & (@buckets.size - 1)
  }
}

// Starts loading the bucket where a probe will begin.
internal inline fn NodeTable.prefetch(self, hash: u32) { @buckets.prefetch(@home(hash)) }

// Starts a probe for each row, with no branch that depends on what's found. It guesses the first
// node that the probe would ask about, or else `no_node`. Returns the rows whose nodes may be in
// the table.
internal inline fn NodeTable.guess(
  self,
  hashes: [u32; batch_size],
  count: RowCount,
  edit guesses: [NodeId; batch_size],
) -> Rows {
  claim every row in 0..batch_size { guesses[row] == no_node or @has(guesses[row]) }

  var tags = [u32(0); batch_size], slots = [vacant; batch_size]
  for row in 0..batch_size { tags[row] = @tag(hashes[row]) }

  // If no slot has the tag, this takes the last, which shows whether the bucket is full.
  each_row(count, row => {
    invariant every slot in slots { slot & @id_mask == no_node or @has(slot & @id_mask) }

    proof bucket_is_sound(self, @home(hashes[row]))
    bucket = @buckets[@home(hashes[row])]
    slots[row] = bucket[(slots_with(bucket, ~@id_mask, tags[row]) | 0x80).trailing_zeros() % lanes]
  })

  for row in 0..batch_size {
    guesses[row] = if @tag(slots[row]) == tags[row] { slots[row] & @id_mask } else { no_node }
  }

  rows_where(row => slots[row] != vacant)
}

// Takes the place from a probe that found nothing, with no change to the table since.
internal inline fn NodeTable.put(edit self, place: Place, hash: u32, node: NodeId) {
  proved require @is_next_free(place, hash) and @room > 0
  proved require no_node < node <= @id_mask and not @has(node)
  claim @hash_for(node) == hash and @room == old @room - 1
  claim every other: NodeId {
    other == node or @hash_for(other) == (old self).hash_for(other)
  }

  proof unfold @is_sound()
  proof slot_has_both(@id_mask, hash, node)
  @buckets[place.bucket][place.lane] = @tag(hash) | node
  @room -= 1
  @entries =
    proof_only(@entries.with_entry(node, Entry { hash, bucket: place.bucket, lane: place.lane }))
  @fills = proof_only(@fills.with_item_at(place.bucket, place.lane + 1))
  prove every other: NodeId {
    if @entries.get(other) is some(entry) { @is_placed(other, entry) }
  } by {
    node_is_placed(old self, other)
  }
}

// Puts in a node that's known to be absent.
internal inline fn NodeTable.insert(edit self, hash: u32, node: NodeId) {
  proved require @room > 0 and no_node < node <= @id_mask and not @has(node)
  claim @hash_for(node) == hash and @room == old @room - 1
  claim every other: NodeId {
    other == node or @hash_for(other) == (old self).hash_for(other)
  }

  @put(@probe(hash, _ => false), hash, node)
}

// Removes a node that was put in with this hash.
internal inline fn NodeTable.remove(edit self, hash: u32, node: NodeId) {
  proved require node != no_node and @hash_for(node) == hash
  claim not @has(node) and @room >= old @room
  claim every other: NodeId {
    other == node or @hash_for(other) == (old self).hash_for(other)
  }

  place = @probe(hash, found => found == node)
  prove place.node == node
  proof unfold @is_sound()
  proof bucket_is_sound(self, place.bucket)
  proof node_is_placed(self, node)
  prove tombstone & @id_mask == no_node
  @entries = proof_only(@entries.without(node))
  edit bucket = @buckets[place.bucket]
  if bucket[lanes - 1] != vacant {
    bucket[place.lane] = tombstone
    prove every other: NodeId {
      if @entries.get(other) is some(entry) { @is_placed(other, entry) }
    }
  } else {
    free = vacant_slots(bucket)
    proof first_vacant(bucket, @fills[place.bucket], free)
    last = (free.trailing_zeros() - 1) & (lanes - 1)
    prove last == @fills[place.bucket] - 1 and place.lane <= last
    @entries = proof_only(moved(@entries, bucket[last] & @id_mask, place.lane))
    @fills = proof_only(@fills.with_item_at(place.bucket, last))
    bucket[place.lane] = bucket[last]
    bucket[last] = vacant
    @room += 1
    prove every other: NodeId {
      if @entries.get(other) is some(entry) { @is_placed(other, entry) }
    } by {
      node_is_placed(old self, other)
    }

    prove every at in 0..@buckets.size {
      every lane in 0..lanes { @is_entered(at, lane) }
    }
  }
}

// Returns every node in the table, in no particular order.
internal fn NodeTable.nodes(self) -> List<NodeId> {
  claim every node: NodeId { result.has(node) == @has(node) }

  var nodes = List<NodeId>()
  for at, bucket in @buckets {
    for lane, slot in bucket {
      invariant every node: NodeId {
        nodes.has(node)
          == (@entries.get(node) is some(entry)
            and (entry.bucket < at or entry.bucket == at and entry.lane < lane))
      }

      if slot & @id_mask != no_node { nodes.push(slot & @id_mask) }
    }
  }

  nodes
}
