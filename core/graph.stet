// The e-graph itself: classes of nodes, the table that keeps nodes unique, merging and rebuilding.
//
// A merge only marks the nodes that it affects as stale. They stay in the table under their old
// operands until `rebuild` rehashes them.
//
// The order of each list here decides what fits in a budget. tests/plain.tests has the same order.

import ./expr { Expr }
import ./node_table { NodeId, NodeTable, Place, no_node }
import ./rows { Row, RowCount, batch_size, each_row, pop_row, rows_where }

// A position in Graph.classes. It stays valid after the class is merged into another.
pub type ClassNumber = u32

// This class stands in for each operand that a node lacks, so most code can ignore arity.
internal const no_class: ClassNumber = 0

// The number that callers know a class by. It doesn't count `no_class`.
pub type ClassId = index of Graph.classes

pub fn number_of(class: ClassId) -> ClassNumber { ClassNumber(Int(class) + 1) }

pub fn id_of(class: ClassNumber) -> ClassId { ClassId(Int(class) - 1) }

// A position in Graph.operators.
internal type OperatorId = u32

const no_operator: OperatorId = 0xffff_ffff

internal data Operator { name: Text, arity: Size }

// A node's operator and its first two operands. A node that has more is called wide.
internal data Key { operator: OperatorId, first: ClassNumber, second: ClassNumber }

internal const no_more: [ClassNumber] = []

// A wide node is followed by an extension for each further pair of operands.
internal type State = current | stale | duplicate | extension

// One operand of one node or extension, as twice its number plus 0 or 1.
internal type Use = u32

internal const no_use: Use = 0

internal data Node {
  operator: OperatorId,
  // Unless the node is a duplicate, this is always a leader. An extension has its wide node here.
  class: ClassNumber,
  operands: [ClassNumber; 2],
  next_member: NodeId = no_node,
  next_uses: [Use; 2] = [no_use; 2],
  state: State = :current,
  is_wide: Bool = false,
  // Whether it's in Graph.changed.
  is_changed: Bool = false,
}

// A class starts three lists, which are linked through the nodes and the classes. The first two
// have the latest arrival first, and may still have nodes that have become duplicates.
data Class {
  members: NodeId = no_node,
  uses: Use = no_use,
  // How many nodes have been put in the two lists, which is the most that moving them can cost.
  weight: u32 = 0,
  // The classes that share a leader form a ring.
  next_merged: ClassNumber,
}

// This is stored as `no_node`. It matches no key, and gives a failed lookup the class `no_class`.
const placeholder = Node {
  operator: no_operator,
  class: no_class,
  operands: [0, 0],
  state: :duplicate,
}

const first_capacity = 63

pub type Graph {
  internal readonly operators: List<Operator> = [],
  operator_ids: Map<Operator, OperatorId> = Map(),
  internal readonly nodes: List<Node> = [placeholder],
  // It has every node that isn't a duplicate, under the hash of its stored operands.
  table: NodeTable = NodeTable.new(first_capacity),
  classes: List<Class> = [Class { next_merged: no_class }],
  // For each class, the one that stands for all those merged with it.
  leaders: List<ClassNumber> = [no_class],
  // This counts duplicates too, since they still take memory.
  pub readonly stored_count: Size = 0,
  duplicate_count: Size = 0,
  merge_count: Size = 0,
  stale: List<NodeId> = [],
  // The nodes that are new, or have a new class or new operands, since `take_changed` was called.
  // Any match that the graph didn't have then includes one of them.
  changed: List<NodeId> = [],
  // How many nodes the graph may be about to store, which lets it grow in fewer steps.
  internal expected_count: Size = 0,
}

pub fn Graph.new() -> Graph {
  var graph = Graph {}
  graph.reserve(first_capacity)
  graph.operators.reserve(first_capacity)
  graph.operator_ids.reserve(first_capacity / 2)
  graph
}

// Makes room for about this many nodes in all, so that the lists are seldom moved.
fn Graph.reserve(edit self, capacity: Size) {
  more = max(capacity - @nodes.size, 0)
  @nodes.reserve(more + more / 8)
  @classes.reserve(more / 2)
  @leaders.reserve(more / 2)
  @changed.reserve(more)
}

pub fn Graph.node_count(self) -> Size { @stored_count - @duplicate_count }

pub fn Graph.class_count(self) -> Size { @classes.size - 1 - @merge_count }

// One more than the highest class number, which is the size of a table that's indexed by class.
internal fn Graph.class_limit(self) -> Size { @classes.size }

pub fn Graph.is_rebuilt(self) -> Bool { @stale.is_empty() }

// What a run of rules may do to an earlier graph.
pub spec fn Graph.follows(self, before: Graph, node_budget: Int) -> Bool {
  before.stored_count <= @stored_count <= max(before.stored_count, node_budget)
}

pub inline fn Graph.find(self, class: ClassNumber) -> ClassNumber { @leaders[class] }

internal fn Graph.intern(edit self, operator: Operator) -> OperatorId {
  id = @operator_ids.get_or_insert(operator, OperatorId(@operators.size))
  if id == @operators.size { @operators.push(operator) }
  id
}

internal inline fn Graph.arity(self, id: NodeId) -> Size { @operators[@nodes[id].operator].arity }

internal inline fn Graph.operand(self, id: NodeId, at: Size) -> ClassNumber {
  @nodes[id + at / 2].operands[at % 2]
}

internal inline fn Graph.each_operand(self, id: NodeId, visit: fn(ClassNumber)) {
  for at in 0..@arity(id) { visit(@operand(id, at)) }
}

internal fn Graph.live_nodes(self) -> List<NodeId> { @table.nodes() }

// Returns where a leader's two lists start.
internal inline fn Graph.fronts(self, class: ClassNumber) -> (NodeId, Use) {
  (@classes[class].members, @classes[class].uses)
}

// Visits a leader's nodes.
internal inline fn Graph.each_member(self, class: ClassNumber, visit: fn(NodeId)) {
  var id = @classes[class].members
  while id != no_node {
    if @nodes[id].state != :duplicate { visit(id) }
    id = @nodes[id].next_member
  }
}

inline fn user_of(nodes: [Node], use: Use) -> NodeId {
  if nodes[use / 2].state == :extension { nodes[use / 2].class } else { use / 2 }
}

// Visits the node of each use in the rest of a list, and says whether it's live, not a duplicate.
internal inline fn Graph.each_user_from(self, first: Use, visit: fn(NodeId, Bool)) {
  var use = first
  while use != no_use {
    id = user_of(@nodes, use)
    visit(id, @nodes[id].state != :duplicate)
    use = @nodes[use / 2].next_uses[use % 2]
  }
}

internal inline fn key_of(operator: OperatorId, operands: [ClassNumber]) -> Key {
  Key { operator, first: operands.get(0) else no_class, second: operands.get(1) else no_class }
}

internal inline fn more_of(operands: [ClassNumber]) -> [ClassNumber] {
  operands[min(operands.size, 2)..]
}

inline fn Node.key(self) -> Key {
  Key { operator: @operator, first: @operands[0], second: @operands[1] }
}

inline fn hash_with(hash: u32, operand: ClassNumber) -> u32 {
  mixed = (hash ^ operand) *% 0x9e37_79b1
  mixed ^ (mixed >> 16)
}

// Here and below, `more` has the operands of a wide node that its key lacks.
inline fn hash_of(key: Key, more: [ClassNumber]) -> u32 {
  sum = key.operator *% 0x27d4_eb2f +% key.first *% 0x9e37_79b1 +% key.second *% 0x85eb_ca77
  var hash = sum ^ (sum >> 16)
  for operand in more { hash = hash_with(hash, operand) }
  hash
}

inline fn Graph.stored_hash(self, id: NodeId) -> u32 {
  var hash = hash_of(@nodes[id].key(), no_more)
  if @nodes[id].is_wide {
    for at in 2..@arity(id) { hash = hash_with(hash, @operand(id, at)) }
  }

  hash
}

inline fn Graph.probe(self, hash: u32, key: Key, more: [ClassNumber]) -> Place {
  @table.probe(hash, id => {
    if @nodes[id].key() != key { return false }
    for at, operand in more {
      if @operand(id, at + 2) != operand { return false }
    }

    true
  })
}

// Returns the table's node with this operator and these operands, or `no_node`.
internal inline fn Graph.node_with(self, key: Key, more: [ClassNumber]) -> NodeId {
  @probe(hash_of(key, more), key, more).node
}

// Returns that node's class, or `no_class`.
internal inline fn Graph.lookup(self, key: Key, more: [ClassNumber]) -> ClassNumber {
  @nodes[@node_with(key, more)].class
}

// Looks up a node that isn't wide for each of the first rows.
internal inline fn Graph.lookup_rows(
  self,
  count: RowCount,
  key_at: fn(Row) -> Key,
  edit found: [ClassNumber; batch_size],
) {
  var hashes = [u32(0); batch_size], guesses = [no_node; batch_size]
  for row in 0..batch_size { hashes[row] = hash_of(key_at(row), no_more) }
  possible = @table.guess(hashes, count, edit guesses)
  each_row(count, row => {
    (node, key) = (@nodes[guesses[row]], key_at(row))
    difference = (node.operator ^ key.operator)
      | (node.operands[0] ^ key.first)
      | (node.operands[1] ^ key.second)
    found[row] = node.class & (u32(0) -% u32(difference == 0))
  })

  var unsure = possible & rows_where(row => found[row] == no_class)
  while unsure != 0 {
    row = pop_row(edit unsure)
    found[row] = @lookup(key_at(row), no_more)
  }
}

// Returns the class of a node, after storing it if it's new. It then goes in the class `into`, or
// in a new one if that's `no_class`. All the classes that are passed have to be leaders.
internal inline fn Graph.lookup_or_store(
  edit self,
  key: Key,
  more: [ClassNumber],
  into: ClassNumber,
) -> ClassNumber {
  claim old @stored_count <= @stored_count <= old @stored_count + 1

  hash = hash_of(key, more)
  place = @probe(hash, key, more)
  if place.node != no_node { return @nodes[place.node].class }

  id = NodeId(@nodes.size)
  @table.put(place, hash, id)
  var class = into, next_member = no_node
  if into == no_class {
    class = ClassNumber(@classes.size)
    @classes.push(Class { members: id, weight: 1, next_merged: class })
    @leaders.push(class)
  } else {
    next_member = replace(edit @classes[into].members, id)
    @classes[into].weight += 1
  }

  @nodes.push(Node {
    operator: key.operator,
    class,
    operands: [key.first, key.second],
    next_member,
    next_uses: [@add_use(key.first, 2 * id), @add_use(key.second, 2 * id + 1)],
    is_wide: not more.is_empty(),
    is_changed: true,
  })

  for at in 0..more.size by 2 {
    operands = [more[at], more.get(at + 1) else no_class]
    use = Use(2 * @nodes.size)
    next_uses = [@add_use(operands[0], use), @add_use(operands[1], use + 1)]
    @nodes.push(Node { operator: no_operator, class: id, operands, next_uses, state: :extension })
  }

  @changed.push(id)
  @stored_count += 1
  if @table.is_crowded(@nodes.size) { @replace_table() }
  class
}

// Returns the use that comes after this one in the class's list.
inline fn Graph.add_use(edit self, class: ClassNumber, use: Use) -> Use {
  edit used = @classes[class]
  used.weight += 1
  replace(edit used.uses, use)
}

// Puts the nodes in a new table with more room, and without the old one's tombstones.
simd fn Graph.replace_table(edit self) {
  // While the table is small enough that spare room costs little, it leaps toward what's expected.
  leap = min(8 * @table.capacity(), (1 << 20) - 1)
  capacity = max(@nodes.size + @nodes.size / 2, min(@expected_count, leap))
  @table = NodeTable.new(0)  // This frees the old table first.
  @table = NodeTable.new(capacity)
  @reserve(capacity)
  for id, node in @nodes {
    if node.state is :current | :stale { @table.insert(@stored_hash(NodeId(id)), NodeId(id)) }
  }
}

// Adds whichever of an expression's terms are new, and returns its class.
pub simd fn Graph.add(edit self, expr: Expr) -> ClassNumber {
  var added = List<ClassNumber>(), operands = List<ClassNumber>()
  for term in expr.terms {
    operator = @intern(Operator { name: term.operator, arity: term.operands.size })
    operands.clear()
    for operand in term.operands { operands.push(added[operand]) }
    added.push(@lookup_or_store(key_of(operator, operands), more_of(operands), no_class))
  }

  added[added.size - 1]
}

// Makes two classes one. Returns false if they already were.
pub fn Graph.merge(edit self, a: ClassNumber, b: ClassNumber) -> Bool {
  if @find(a) == @find(b) { return false }
  @merge_with_notice(a, b, (_, _) => {})
  true
}

// Merges two classes that differ. `notice` is first given the class whose members will be relinked.
internal inline fn Graph.merge_with_notice(
  edit self,
  a: ClassNumber,
  b: ClassNumber,
  notice: fn(Graph, ClassNumber),
) {
  var winner = @find(a), loser = @find(b)

  // The lighter class moves, so no node or class moves more than a logarithmic number of times.
  if @classes[winner].weight < @classes[loser].weight { swap(edit winner, edit loser) }
  notice(self, loser)
  @absorb(winner, loser)
}

fn Graph.absorb(edit self, winner: ClassNumber, loser: ClassNumber) {
  lost = @classes[loser]
  var kept = copy @classes[winner], merged = loser
  loop {
    @leaders[merged] = winner
    merged = @classes[merged].next_merged
    if merged == loser { break }
  }

  var id = lost.members
  while id != no_node {
    edit node = @nodes[id]
    next = node.next_member
    if node.state != :duplicate {
      node.class = winner
      node.next_member = replace(edit kept.members, id)
      if not replace(edit node.is_changed, true) { @changed.push(id) }
    }

    id = next
  }

  var use = lost.uses
  while use != no_use {
    user = user_of(@nodes, use)
    next = @nodes[use / 2].next_uses[use % 2]
    if @nodes[user].state != :duplicate {
      @nodes[use / 2].next_uses[use % 2] = replace(edit kept.uses, use)
      if replace(edit @nodes[user].state, :stale) == :current { @stale.push(user) }
    }

    use = next
  }

  @classes[loser] = Class { next_merged: kept.next_merged }
  @classes[winner] = Class {
    ..kept,
    weight: kept.weight + lost.weight,
    next_merged: lost.next_merged,
  }

  @merge_count += 1
}

// Rehashes the stale nodes. Two that collide are equal, so their classes are merged, and the nodes
// that this makes stale form the next batch.
pub fn Graph.rebuild(edit self) {
  claim @is_rebuilt()

  if not @is_rebuilt() {
    @rebuild_with_notice((_, _) => {})
  }
}

// `notice` is given each class before its members are relinked, or one of them is rehashed.
internal simd fn Graph.rebuild_with_notice(edit self, notice: fn(Graph, ClassNumber)) {
  claim @is_rebuilt()

  var batch = List<NodeId>(), more = List<ClassNumber>()
  while not @stale.is_empty() {
    swap(edit batch, edit @stale)
    for position, id in batch {
      if batch.get(position + 8) is some(later) { @nodes.prefetch(later) }
      if batch.get(position + 4) is some(soon) { @prefetch_rehash(soon) }
      notice(self, @nodes[id].class)
      if @nodes[id].is_wide {
        more.clear()
        for at in 2..@arity(id) { more.push(@find(@operand(id, at))) }
        @rehash(id, more, notice)
      } else {
        @rehash(id, no_more, notice)
      }
    }

    batch.clear()
  }
}

// Starts loading the buckets where a node is and where it will go, if it isn't wide.
inline fn Graph.prefetch_rehash(self, id: NodeId) {
  key = @nodes[id].key()
  @table.prefetch(hash_of(key, no_more))
  @table.prefetch(hash_of(@with_leaders(key), no_more))
}

inline fn Graph.with_leaders(self, key: Key) -> Key {
  Key { ..key, first: @find(key.first), second: @find(key.second) }
}

inline fn Graph.rehash(edit self, id: NodeId, more: [ClassNumber], notice: fn(Graph, ClassNumber)) {
  @table.remove(@stored_hash(id), id)
  key = @with_leaders(@nodes[id].key())
  hash = hash_of(key, more)
  place = @probe(hash, key, more)
  if place.node != no_node {
    @nodes[id].state = :duplicate
    @duplicate_count += 1
    (twin, class) = (@nodes[place.node].class, @nodes[id].class)
    if twin != class { @merge_with_notice(twin, class, notice) }
    return
  }

  @nodes[id].state = :current
  @nodes[id].operands = [key.first, key.second]
  for at, operand in more { @nodes[id + 1 + at / 2].operands[at % 2] = operand }
  if not replace(edit @nodes[id].is_changed, true) { @changed.push(id) }
  @table.put(place, hash, id)
  if @table.is_crowded(@nodes.size) { @replace_table() }
}

// Counts every node as changed, for rules that haven't seen the graph before.
internal fn Graph.mark_all_changed(edit self) {
  for id, edit node in @nodes {
    if node.state == :current and not replace(edit node.is_changed, true) {
      @changed.push(NodeId(id))
    }
  }
}

// Replaces a list with the nodes that have changed since the last call, apart from duplicates.
internal fn Graph.take_changed(edit self, edit changed: List<NodeId>) {
  swap(edit changed, edit @changed)
  @changed.clear()

  // A full graph only has small changes to come, so it needn't keep room for large ones.
  if @stored_count >= @expected_count { @changed = [] }
  var count = 0
  for at in 0..changed.size {
    id = changed[at]
    @nodes[id].is_changed = false
    changed[count] = id
    count += Int(@nodes[id].state != :duplicate)
  }

  changed.truncate(count)
}
