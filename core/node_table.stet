// An open-addressed hash table of node numbers, which is probed eight slots at a time.
//
// The nodes themselves are stored elsewhere, so the caller hashes and compares them. The bits of a
// slot that the number doesn't need are a tag from its hash, so a probe seldom reads another node.

import ./rows { RowCount, Rows, batch_size, each_row, rows_where }

internal type NodeId = u32

// No node has this number.
internal const no_node: NodeId = 0

const lanes = 8

// A bucket is filled in order, so its vacant slots come last.
type Bucket = [u32; lanes]

const vacant: u32 = 0

// A probe ends at a bucket with a vacant slot, so a removal from a full one has to leave this.
const tombstone: u32 = 0x8000_0000

// The number of buckets is a power of two.
internal type NodeTable {
  buckets: List<Bucket>,
  // The bits of a slot that hold its node's number.
  id_mask: u32,
  // How many more slots may be taken. It starts at half of them, so every probe ends.
  room: Int,
}

// Where a probe ended. If it found no node, this is the slot to put one in.
internal data Place { node: NodeId, bucket: Int = 0, lane: Int = 0 }

// Makes a table that isn't crowded by this many nodes, or by numbers up to it.
internal fn NodeTable.new(capacity: Size) -> NodeTable {
  bits = max(capacity, 2 * lanes - 1).bit_width() + 1
  NodeTable {
    buckets: List.filled((1 << bits) / lanes, [vacant; lanes]),
    id_mask: u32((1 << min(bits, 31)) - 1),
    room: 1 << (bits - 1),
  }
}

internal fn NodeTable.capacity(self) -> Size { @buckets.size * lanes / 2 - 1 }

// Whether the table has to be replaced before it's given a node with this number.
internal inline fn NodeTable.is_crowded(self, next: Int) -> Bool { @room <= 0 or next > @id_mask }

inline fn NodeTable.home(self, hash: u32) -> Int { Int(hash) & (@buckets.size - 1) }

inline fn NodeTable.tag(self, hash: u32) -> u32 { hash & ~@id_mask }

// Returns a bit for each slot whose masked value is the wanted one.
inline fn slots_with(bucket: Bucket, mask: u32, wanted: u32) -> u32 {
  var found: u32 = 0
  for lane in 0..lanes {
    found |= if bucket[lane] & mask == wanted { u32(1) << lane } else { 0 }
  }

  found
}

inline fn vacant_slots(bucket: Bucket) -> u32 { slots_with(bucket, 0xffff_ffff, vacant) }

// Looks for a node that was put in with this hash and that `matches` accepts. That may also be
// asked about `no_node`, and has to refuse it.
internal inline fn NodeTable.probe(self, hash: u32, matches: fn(NodeId) -> Bool) -> Place {
  var at = @home(hash)
  loop {
    bucket = @buckets[at]
    var tagged = slots_with(bucket, ~@id_mask, @tag(hash))
    while tagged != 0 {
      lane = tagged.trailing_zeros() % lanes
      node = bucket[lane] & @id_mask
      if matches(node) { return Place { node, bucket: at, lane } }
      tagged &= tagged - 1
    }

    free = vacant_slots(bucket)
    if free != 0 {
      return Place { node: no_node, bucket: at, lane: free.trailing_zeros() % lanes }
    }

    at = (at + 1) & (@buckets.size - 1)
  }
}

// Starts loading the bucket where a probe will begin.
internal inline fn NodeTable.prefetch(self, hash: u32) { @buckets.prefetch(@home(hash)) }

// Starts a probe for each row, with no branch that depends on what's found. It guesses the first
// node that the probe would ask about, or else `no_node`. Returns the rows whose nodes may be in
// the table.
internal inline fn NodeTable.guess(
  self,
  hashes: [u32; batch_size],
  count: RowCount,
  edit guesses: [NodeId; batch_size],
) -> Rows {
  var tags = [u32(0); batch_size], slots = [vacant; batch_size]
  for row in 0..batch_size { tags[row] = @tag(hashes[row]) }

  // If no slot has the tag, this takes the last, which shows whether the bucket is full.
  each_row(count, row => {
    bucket = @buckets[@home(hashes[row])]
    slots[row] = bucket[(slots_with(bucket, ~@id_mask, tags[row]) | 0x80).trailing_zeros() % lanes]
  })

  for row in 0..batch_size {
    guesses[row] = if @tag(slots[row]) == tags[row] { slots[row] & @id_mask } else { no_node }
  }

  rows_where(row => slots[row] != vacant)
}

// Takes the place from a probe that found nothing, with no change to the table since.
internal inline fn NodeTable.put(edit self, place: Place, hash: u32, node: NodeId) {
  @buckets[place.bucket][place.lane] = @tag(hash) | node
  @room -= 1
}

// Puts in a node that's known to be absent.
internal inline fn NodeTable.insert(edit self, hash: u32, node: NodeId) {
  @put(@probe(hash, _ => false), hash, node)
}

// Removes a node that was put in with this hash.
internal inline fn NodeTable.remove(edit self, hash: u32, node: NodeId) {
  place = @probe(hash, found => found == node)
  if place.node == no_node { panic("only a node that's in the table is removed") }
  edit bucket = @buckets[place.bucket]
  if bucket[lanes - 1] != vacant {
    bucket[place.lane] = tombstone
  } else {
    last = (vacant_slots(bucket).trailing_zeros() - 1) & (lanes - 1)
    bucket[place.lane] = bucket[last]
    bucket[last] = vacant
    @room += 1
  }
}

// Returns every node in the table, in no particular order.
internal fn NodeTable.nodes(self) -> List<NodeId> {
  @buckets.flat_map(bucket => bucket.map(slot => slot & @id_mask)).filter(node => node != no_node)
}
