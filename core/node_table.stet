// An open-addressed hash table of node numbers, which is probed eight slots at a time.
//
// The nodes themselves are stored elsewhere, so the caller hashes and compares them. The bits of a
// slot that the number doesn't need are a tag from its hash, so a probe seldom reads another node.

internal type NodeId = u32

// No node has this number.
internal const no_node: NodeId = 0

internal const lanes = 8

type Bucket = [u32; lanes]

const vacant: u32 = 0

// A probe ends at a bucket with a vacant slot, so a removal from a full one has to leave this.
const tombstone: u32 = 0x8000_0000

// The number of buckets is a power of two.
internal type NodeTable {
  buckets: List<Bucket>,
  // The bits of a slot that hold its node's number.
  id_mask: u32,
  // A hash is shifted by this to give its first bucket.
  shift: Int where 0 <= it < 64,
  // How many more slots may be taken. It starts at half of them, so every probe ends.
  room: Int,
}

// Where a probe ended. If it found no node, this is the slot to put one in.
internal data Place { node: NodeId, bucket: Int = 0, lane: Int = 0 }

// Makes a table that isn't crowded by this many nodes, or by numbers up to it.
internal fn NodeTable.new(capacity: Size) -> NodeTable {
  bits = max(capacity, 2 * lanes - 1).bit_width() + 1
  NodeTable {
    buckets: List.filled((1 << bits) / lanes, [vacant; lanes]),
    id_mask: u32((1 << min(bits, 31)) - 1),
    shift: 67 - bits,
    room: 1 << (bits - 1),
  }
}

internal fn NodeTable.capacity(self) -> Size { @buckets.size * lanes / 2 - 1 }

// Whether the table has to be replaced before it's given a node with this number.
internal inline fn NodeTable.is_crowded(self, next: Int) -> Bool { @room <= 0 or next > @id_mask }

inline fn NodeTable.home(self, hash: u64) -> Int { Int.wrap(hash >> @shift) }

inline fn NodeTable.tag(self, hash: u64) -> u32 { u32.wrap(hash >> 12) & ~@id_mask }

// Returns a bit for each slot whose masked value is the wanted one.
inline fn slots_with(bucket: Bucket, mask: u32, wanted: u32) -> u32 {
  var found: u32 = 0
  for lane in 0..lanes {
    found |= if bucket[lane] & mask == wanted { u32(1) << lane } else { 0 }
  }

  found
}

inline fn vacant_slots(bucket: Bucket) -> u32 { slots_with(bucket, 0xffff_ffff, vacant) }

// Looks for a node that was put in with this hash and that `matches` accepts. That may also be
// asked about `no_node`, and has to refuse it.
internal inline fn NodeTable.probe(self, hash: u64, matches: fn(NodeId) -> Bool) -> Place {
  var at = @home(hash)
  loop {
    bucket = @buckets[at]
    var tagged = slots_with(bucket, ~@id_mask, @tag(hash))
    while tagged != 0 {
      lane = tagged.trailing_zeros() % lanes
      node = bucket[lane] & @id_mask
      if matches(node) { return Place { node, bucket: at, lane } }
      tagged &= tagged - 1
    }

    free = vacant_slots(bucket)
    if free != 0 {
      return Place { node: no_node, bucket: at, lane: free.trailing_zeros() % lanes }
    }

    at = (at + 1) & (@buckets.size - 1)
  }
}

// Takes the place from a probe that found nothing, with no change to the table since.
internal inline fn NodeTable.put(edit self, place: Place, hash: u64, node: NodeId) {
  @buckets[place.bucket][place.lane] = @tag(hash) | node
  @room -= 1
}

// Puts in a node that's known to be absent.
internal inline fn NodeTable.insert(edit self, hash: u64, node: NodeId) {
  @put(@probe(hash, _ => false), hash, node)
}

// Removes a node that was put in with this hash.
internal inline fn NodeTable.remove(edit self, hash: u64, node: NodeId) {
  place = @probe(hash, found => found == node)
  if place.node == no_node { panic("only a node that's in the table is removed") }
  edit bucket = @buckets[place.bucket]
  is_full = vacant_slots(bucket) == 0
  bucket[place.lane] = if is_full { tombstone } else { vacant }
  @room += Int(not is_full)
}

// Returns every node in the table, in no particular order.
internal fn NodeTable.nodes(self) -> List<NodeId> {
  @buckets.flat_map(bucket => bucket.map(slot => slot & @id_mask)).filter(node => node != no_node)
}
