// The e-graph itself: classes of nodes, the table that keeps nodes unique, merging and rebuilding.
//
// A merge only marks the nodes that it affects as stale. They stay in the table under their old
// operands until `rebuild` rehashes them.

import ./chains { Chain, Chains }
import ./expr { Expr }
import ./node_table { NodeId, NodeTable }

// A class's number. It stays valid after the class is merged into another.
pub type ClassId = index of Graph.classes

// A position in Graph.operators.
internal type OperatorId = u32

internal data Operator { name: Text, arity: Size }

const inline_operands = 2

// The most nodes that `lookup_batch` takes.
internal const batch_size = 32

internal type State = current | stale | duplicate

internal data Node {
  operator: OperatorId,
  arity: u32,
  // These are the operands if they fit. Otherwise the first is their position in Graph.spilled.
  packed: [ClassId; inline_operands],
  // Unless the node is a duplicate, this is always a leader.
  class: ClassId,
  state: State = :current,
  // Whether it's in Graph.changed.
  is_changed: Bool = false,
}

// The lists may still have nodes that have become duplicates.
data Class {
  members: Chain = chains.empty,
  // The nodes that have this class as an operand.
  users: Chain = chains.empty,
  // How many nodes have been put in the two lists, which is the most that moving them can cost.
  weight: Size = 0,
}

pub type Graph {
  internal readonly operators: List<Operator> = [],
  operator_ids: Map<Operator, OperatorId> = Map(),
  internal readonly nodes: List<Node> = [],
  spilled: List<ClassId> = [],
  // It has every node that isn't a duplicate, under the hash of its stored operands.
  table: NodeTable = NodeTable.new(),
  classes: List<Class> = [],
  // A union-find forest. A class that is its own parent is the leader of those merged with it.
  parents: SideTable<ClassId, ClassId> = SideTable.new(),
  pub readonly class_count: Size = 0,
  lists: Chains = Chains.new(),
  stale: List<NodeId> = [],
  // The nodes that are new, or have a new class or new operands, since `take_changed` was called.
  // Any match that the graph didn't have then includes one of them.
  changed: List<NodeId> = [],
}

pub fn Graph.new() -> Graph { Graph {} }

pub fn Graph.node_count(self) -> Size { @table.size }

// Counts duplicates too, since they still take memory.
pub fn Graph.stored_count(self) -> Size { @nodes.size }

internal fn Graph.intern(edit self, name: Str, arity: Size) -> OperatorId {
  operator = Operator { name, arity }
  id = @operator_ids.get_or_insert(operator, OperatorId(@operators.size))
  if id == @operators.size { @operators.push(operator) }
  id
}

internal inline fn Graph.operands(self, id: NodeId) -> edit [ClassId] {
  edit node = @nodes[id]
  start = Int(node.packed[0])
  if node.arity <= inline_operands {
    node.packed[..node.arity]
  } else {
    @spilled[start..start + node.arity]
  }
}

// One more than the highest class number, which is the size of a table that's indexed by class.
internal fn Graph.class_limit(self) -> Size { @classes.size }

internal fn Graph.is_rebuilt(self) -> Bool { @stale.is_empty() }

// Visits a leader's nodes.
internal inline fn Graph.each_member(self, class: ClassId, visit: fn(NodeId)) {
  @lists.each(@classes[class].members, id => if @nodes[id].state != :duplicate { visit(id) })
}

// Visits the nodes that have this leader as an operand, once for each such operand.
internal inline fn Graph.each_user(self, class: ClassId, visit: fn(NodeId)) {
  @lists.each(@classes[class].users, id => if @nodes[id].state != :duplicate { visit(id) })
}

// Returns the leader of a class, and halves the path to it.
pub inline fn Graph.find(edit self, class: ClassId) -> ClassId {
  var at = class
  while @parents[at] != at {
    @parents[at] = @parents[@parents[at]]
    at = @parents[at]
  }

  at
}

inline fn hash_of(operator: OperatorId, operands: [ClassId]) -> u32 {
  multiplier: u64 = 0x9e37_79b9_7f4a_7c15
  var hash = u64(operator) *% multiplier
  for operand in operands {
    hash = (hash.rotate_left(32) ^ u64(Int(operand))) *% multiplier
  }

  u32(hash >> 32)
}

// Returns the class of the table's node with this operator and these operands.
internal inline fn Graph.lookup(self, operator: OperatorId, operands: [ClassId]) -> ClassId? {
  @lookup_hashed(hash_of(operator, operands), operator, operands)
}

inline fn Graph.lookup_hashed(
  self,
  hash: u32,
  operator: OperatorId,
  operands: [ClassId],
) -> ClassId? {
  found = try @table.find(hash, id => @nodes[id].operator == operator and @operands(id) == operands)
  @nodes[found].class
}

// Looks up several nodes with one operator, whose operands follow one another. A lookup mostly
// waits for a slot and then for a node, so this asks for all the slots, and then for all the nodes.
internal fn Graph.lookup_batch(
  self,
  operator: OperatorId,
  operands: [ClassId],
  edit found: [ClassId?],
) {
  require found.size <= batch_size

  arity = @operators[operator].arity
  var hashes = [u32(0); batch_size]
  for at in 0..found.size {
    hashes[at] = hash_of(operator, operands[at * arity..(at + 1) * arity])
    @table.prefetch(hashes[at])
  }

  for hash in hashes[..found.size] {
    if @table.find(hash, _ => true) is some(id) { @nodes.prefetch(id) }
  }

  for at in 0..found.size {
    found[at] = @lookup_hashed(hashes[at], operator, operands[at * arity..(at + 1) * arity])
  }
}

// Stores a node that `lookup` didn't find, in a new class unless one is given. All the classes that
// are passed have to be leaders.
internal fn Graph.store(
  edit self,
  operator: OperatorId,
  operands: [ClassId],
  into: ClassId? = none,
) -> ClassId {
  class = into else @new_class()
  id = NodeId(@nodes.size)
  var packed = [ClassId(0); inline_operands]
  if operands.size <= inline_operands {
    for at, operand in operands { packed[at] = operand }
  } else {
    packed[0] = ClassId(@spilled.size)
    @spilled.extend(operands)
  }

  @nodes.push(Node { operator, arity: u32(operands.size), packed, class })
  @table.insert(hash_of(operator, operands), id)
  note_change(edit @nodes, edit @changed, id)
  @lists.push(edit @classes[class].members, id)
  @classes[class].weight += 1
  for operand in operands {
    @lists.push(edit @classes[operand].users, id)
    @classes[operand].weight += 1
  }

  class
}

fn Graph.new_class(edit self) -> ClassId {
  class = ClassId(@classes.size)
  @classes.push(Class {})
  @parents.push(class)
  @class_count += 1
  class
}

// Adds whichever of an expression's terms are new, and returns its class.
pub fn Graph.add(edit self, expr: Expr) -> ClassId {
  var added = List<ClassId>(), operands = List<ClassId>()
  for term in expr.terms {
    operator = @intern(term.operator, term.operands.size)
    operands.clear()
    for operand in term.operands { operands.push(added[operand]) }
    added.push(@lookup(operator, operands) else @store(operator, operands))
  }

  added[added.size - 1]
}

// Makes two classes one. Returns false if they already were.
pub fn Graph.merge(edit self, a: ClassId, b: ClassId) -> Bool {
  var winner = @find(a), loser = @find(b)
  if winner == loser { return false }

  // The lighter class moves, so no node moves more than a logarithmic number of times.
  if @classes[winner].weight < @classes[loser].weight { swap(edit winner, edit loser) }
  @parents[loser] = winner
  @class_count -= 1
  var lost = replace(edit @classes[loser], Class {})
  edit kept = @classes[winner]
  kept.weight += lost.weight

  @lists.move(edit lost.members, edit kept.members, id => {
    @nodes[id].class = winner
    note_change(edit @nodes, edit @changed, id)
    @nodes[id].state != :duplicate
  })

  @lists.move(edit lost.users, edit kept.users, id => {
    if @nodes[id].state == :current {
      @nodes[id].state = :stale
      @stale.push(id)
    }

    @nodes[id].state != :duplicate
  })

  true
}

// Rehashes the stale nodes. Two that collide are equal, so their classes are merged, and the nodes
// that this makes stale form the next batch.
pub fn Graph.rebuild(edit self) {
  var batch = List<NodeId>(), operands = List<ClassId>()
  while not @stale.is_empty() {
    swap(edit batch, edit @stale)
    for id in batch {
      operator = @nodes[id].operator
      @table.remove(hash_of(operator, @operands(id)), id)
      operands.clear()
      operands.extend(@operands(id))
      for edit operand in operands { operand = @find(operand) }

      if @lookup(operator, operands) is some(twin) {
        @nodes[id].state = :duplicate
        _ = @merge(twin, @nodes[id].class)
      } else {
        @nodes[id].state = :current
        @operands(id).copy_from(operands)
        @table.insert(hash_of(operator, operands), id)
        note_change(edit @nodes, edit @changed, id)
      }
    }

    batch.clear()
  }
}

inline fn note_change(edit nodes: [Node], edit changed: List<NodeId>, id: NodeId) {
  if not replace(edit nodes[id].is_changed, true) { changed.push(id) }
}

// Counts every node as changed, for rules that haven't seen the graph before.
internal fn Graph.mark_all_changed(edit self) {
  for id in 0..@nodes.size { note_change(edit @nodes, edit @changed, NodeId(id)) }
}

// Returns the nodes that have changed since the last call, apart from duplicates.
internal fn Graph.take_changed(edit self) -> List<NodeId> {
  var changed = @changed.take()
  for id in changed { @nodes[id].is_changed = false }
  changed.retain(id => @nodes[id].state != :duplicate)
  changed
}
