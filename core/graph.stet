// The e-graph itself: classes of nodes, the table that keeps nodes unique, merging and rebuilding.
//
// A merge only marks the nodes that it affects as stale. They stay in the table under their old
// operands until `rebuild` rehashes them.
//
// The order of each list here decides what fits in a budget. tests/plain.tests has the same order.

part proofs/graph, proofs/held

must only panic explicitly

import ./chains { Chains, front_is_first, next_is_later, no_list }
import ./expr { Expr, Term }
import ./live_numbers {
  LiveNumbers, number_at, numbers_follow_merge, numbers_follow_store, numbers_stay,
}
import ./node_table { NodeId, NodeTable, Place, no_node }
import ./rows { Row, RowCount, batch_size, each_row, pop_row, rows_where }

// A position in Graph.classes. It stays valid after the class is merged into another.
pub type ClassIndex = u32

// This class stands in for each operand that a node lacks, so most code can ignore arity.
internal const no_class: ClassIndex = 0

// What callers know a class by. It's one less than the class's index, so it's never `no_class`.
pub type ClassId = index of Graph.classes

pub spec fn index_of(class: ClassId) -> ClassIndex { ClassIndex.of(Int(class) + 1) else no_class }

pub fn Graph.checked_index(self, class: ClassId) -> ClassIndex {
  proved require @is_valid()
  claim result == index_of(class) and no_class < result < @leaders.size

  if Int(class) + 1 >= @classes.size { unknown_class() }
  ClassIndex(Int(class) + 1)
}

pub fn id_of(class: ClassIndex) -> ClassId {
  proved require class != no_class
  claim index_of(result) == class

  ClassId(Int(class) - 1)
}

// The package's only two calls of `panic`.
internal fn unknown_class() -> never { panic("that isn't a class of this graph") }

internal fn too_large() -> never { panic("the graph is too large for its 32-bit numbers") }

// A position in Graph.operators.
internal type OperatorId = u32

const no_operator: OperatorId = 0xffff_ffff

internal data Operator { name: Text, arity: Size }

// A node's operator and its first two operands. A node that has more is called wide.
internal data Key { operator: OperatorId, first: ClassIndex, second: ClassIndex }

internal const no_more: [ClassIndex] = []

// A wide node is followed by an extension for each further pair of operands.
internal type State = current | stale | duplicate | extension

// One operand of one node or extension, as twice its id plus 0 or 1.
internal type Use = u32

internal const no_use: Use = 0

internal data Node {
  operator: OperatorId,
  // Unless the node is a duplicate, this is always a leader. An extension has its wide node here.
  class: ClassIndex,
  operands: [ClassIndex; 2],
  next_member: NodeId = no_node,
  next_uses: [Use; 2] = [no_use; 2],
  state: State = :current,
  is_wide: Bool = false,
  // Whether it's in Graph.changed.
  is_changed: Bool = false,
}

// A class starts three lists, which are linked through the nodes and the classes. The first two
// have the latest arrival first, and may still have nodes that have become duplicates.
data Class {
  members: NodeId = no_node,
  uses: Use = no_use,
  // How many nodes have been put in the two lists, which is the most that moving them can cost.
  weight: u32 = 0,
  // The classes that share a leader are listed after it.
  next_merged: ClassIndex = no_class,
}

// This is stored as `no_node`. It matches no key, and gives a failed lookup the class `no_class`.
const placeholder = Node {
  operator: no_operator,
  class: no_class,
  operands: [0, 0],
  state: :duplicate,
}

const first_capacity = 63

pub type Graph {
  internal readonly operators: List<Operator> = [],
  operator_ids: Map<Operator, OperatorId> = Map(),
  internal readonly nodes: List<Node> = [placeholder],
  // It has every node that isn't a duplicate, under the hash of its stored operands.
  table: NodeTable = NodeTable.new(first_capacity),
  classes: List<Class> = [Class {}],
  // For each class, the one that stands for all those merged with it.
  internal readonly leaders: List<ClassIndex> = [no_class],
  // This counts duplicates too, since they still take memory.
  pub readonly stored_count: Size = 0,
  duplicate_count: Size = 0,
  merge_count: Size = 0,
  stale: List<NodeId> = [],
  // The nodes that are new, or have a new class or new operands, since `take_changed` was called.
  // Any match that the graph didn't have then includes one of them.
  internal readonly changed: List<NodeId> = [],
  internal readonly numbers: LiveNumbers = LiveNumbers.new(),
  // How many nodes the graph may be about to store, which lets it grow in fewer steps.
  expected_count: Size = 0,
  // What the three kinds of list hold.
  merged_lists: ProofOnly<Chains> = proof_only(Chains.new()),
  internal readonly member_lists: ProofOnly<Chains> = proof_only(Chains.new()),
  internal readonly use_lists: ProofOnly<Chains> = proof_only(Chains.new()),
  // For each node, the operands that its extensions hold.
  more_operands: ProofOnly<List<List<ClassIndex>>> = proof_only([[]]),
} where nodes.size > 0 and classes.size > 0 and leaders.size == classes.size
  claim every id in @changed { id < @nodes.size }

pub fn Graph.new() -> Graph {
  claim result.is_valid() and result.stored_count == 0

  var graph = Graph {}
  graph.reserve(first_capacity)
  graph.operators.reserve(first_capacity)
  graph.operator_ids.reserve(first_capacity / 2)
  graph
}

// Makes room for about this many nodes in all, so that the lists are seldom moved.
fn Graph.reserve(edit self, capacity: Size) {
  claim @nodes == old @nodes and @classes == old @classes and @leaders == old @leaders

  more = max(capacity - @nodes.size, 0)
  @nodes.reserve(more + more / 8)
  @classes.reserve(more / 2)
  @leaders.reserve(more / 2)
  @changed.reserve(more)
}

internal fn Graph.expect_nodes(edit self, count: Size) {
  proved require @is_valid()
  claim @is_valid() and @keeps(old self)

  @expected_count = count
  proof all_are_kept(old self, self, no_node, no_node)
}

pub fn Graph.node_count(self) -> Size {
  proved require @is_valid()

  @stored_count - @duplicate_count
}

pub fn Graph.class_count(self) -> Size {
  proved require @is_valid()
  claim result == @stored_count - @spent()

  @classes.size - 1 - @merge_count
}

// One more than the highest class index, which is the size of a table that's indexed by class.
internal fn Graph.class_limit(self) -> Size { @classes.size }

pub fn Graph.is_rebuilt(self) -> Bool { @stale.is_empty() }

// Whether an expression can be read off a class, by choosing one node for each of its terms.
pub spec fn Graph.holds(self, expr: Expr, class: ClassIndex) -> Bool {
  @holds_term(expr.terms, expr.terms.size - 1, class)
}

internal spec fn Graph.holds_term(self, terms: [Term], at: Int, class: ClassIndex) -> Bool {
  opaque

  decreases (max(at, 0), 1)

  term = terms.get(at) else return false
  any id: NodeId { @is_root(id, term, class) and @holds_operands(terms, at, id) }
}

internal spec fn Graph.is_root(self, id: NodeId, term: Term, class: ClassIndex) -> Bool {
  @node(id).is_live()
    and @leader(@node(id).class) == @leader(class)
    and @operator(id).name == term.operator
    and @operator(id).arity == term.operands.size
}

internal spec fn Graph.holds_operands(self, terms: [Term], at: Int, id: NodeId) -> Bool {
  decreases (max(at, 0), 0)

  term = terms.get(at) else return false
  every position, operand in term.operands {
    0 <= operand < at and @holds_term(terms, operand, @operand_class(id, position))
  }
}

// The nodes that have been stored, less the classes that are left. No change makes it fall.
internal spec fn Graph.spent(self) -> Int { @stored_count - (@classes.size - 1 - @merge_count) }

// Whether each class still holds all that it did in an earlier graph, and none has been split.
pub spec fn Graph.keeps(self, before: Graph) -> Bool {
  opaque

  @spent() >= before.spent()
    and (every class: ClassIndex { @leader(before.leader(class)) == @leader(class) })
    and every expr: Expr {
      every at: Int {
        every class: ClassIndex {
          if before.holds_term(expr.terms, at, class) { @holds_term(expr.terms, at, class) }
        }
      }
    }
}

// What a run of rules may do to an earlier graph.
pub spec fn Graph.follows(self, before: Graph, node_budget: Int) -> Bool {
  @is_valid()
    and @keeps(before)
    and before.operators.is_prefix_of(@operators)
    and before.stored_count <= @stored_count <= max(before.stored_count, node_budget)
}

pub inline fn Graph.find(self, class: ClassIndex) -> ClassIndex {
  if class >= @leaders.size { unknown_class() }
  @leaders[class]
}

internal fn Graph.intern(edit self, operator: Operator) -> OperatorId {
  proved require @is_valid()
  claim @is_valid() and @keeps(old self) and @operators.get(result) == operator
  claim (old @operators).is_prefix_of(@operators)

  id = @operator_ids.get_or_insert(operator, OperatorId(@operators.size))
  if id == @operators.size { @operators.push(operator) }
  proof numbers_stay(old self, self, no_node)
  proof all_are_kept(old self, self, no_node, no_node)
  id
}

internal inline fn Graph.arity(self, id: NodeId) -> Size {
  require id < @nodes.size and @nodes[id].operator < @operators.size

  @operators[@nodes[id].operator].arity
}

internal inline fn Graph.operand(self, id: NodeId, at: Size) -> ClassIndex {
  require id + at / 2 < @nodes.size

  @nodes[id + at / 2].operands[at % 2]
}

internal fn Graph.live_nodes(self) -> List<NodeId> {
  proved require @is_valid()
  claim every id: NodeId { result.has(id) == @node(id).is_live() }

  @table.nodes()
}

// A leader's two lists have no more nodes than this between them.
internal inline fn Graph.weight(self, class: ClassIndex) -> u32 {
  require class < @classes.size

  @classes[class].weight
}

// Returns where a leader's two lists start.
internal inline fn Graph.fronts(self, class: ClassIndex) -> (NodeId, Use) {
  require class < @classes.size

  claim if @is_valid() {
    result.0 == @member_lists.front(class) and result.1 == @use_lists.front(class)
  }

  (@classes[class].members, @classes[class].uses)
}

internal inline fn user_of(nodes: [Node], use: Use) -> NodeId {
  require use / 2 < nodes.size

  if nodes[use / 2].state == :extension { nodes[use / 2].class } else { use / 2 }
}

internal inline fn Graph.next_use(self, use: Use) -> Use {
  require use / 2 < @nodes.size

  @nodes[use / 2].next_uses[use % 2]
}

// The position of a node's own class. Those of its operands start at 0.
internal const own_class = -1

// Visits a leader's members and users, each with the position where it has that class.
internal inline fn Graph.each_mention(self, class: ClassIndex, visit: fn(NodeId, Int)) {
  require class < @classes.size
  proved require @is_valid()

  var (id, use) = @fronts(class)
  proof front_is_first(@member_lists, class)
  proof front_is_first(@use_lists, class)
  while id != no_node {
    invariant id == no_node or @member_lists.owner(id) != no_list
    decreases @member_lists.distance(id)

    proof next_is_later(@member_lists, id)
    proof members_end(self, id)
    if @nodes[id].state != :duplicate { visit(id, own_class) }
    id = @nodes[id].next_member
  }

  while use != no_use {
    invariant use == no_use or @use_lists.owner(use) != no_list
    decreases @use_lists.distance(use)

    proof next_is_later(@use_lists, use)
    proof uses_end(self, use)
    user = user_of(@nodes, use)
    if @nodes[user].state != :duplicate { visit(user, Int(use) - 2 * Int(user)) }
    use = @next_use(use)
  }
}

internal inline fn key_of(operator: OperatorId, operands: [ClassIndex]) -> Key {
  Key { operator, first: operands.get(0) else no_class, second: operands.get(1) else no_class }
}

internal inline fn more_of(operands: [ClassIndex]) -> [ClassIndex] {
  operands[min(operands.size, 2)..]
}

inline fn Node.key(self) -> Key {
  Key { operator: @operator, first: @operands[0], second: @operands[1] }
}

inline fn hash_with(hash: u32, operand: ClassIndex) -> u32 {
  mixed = (hash ^ operand) *% 0x9e37_79b1
  mixed ^ (mixed >> 16)
}

inline fn Key.hash(self) -> u32 {
  sum = @operator *% 0x27d4_eb2f +% @first *% 0x9e37_79b1 +% @second *% 0x85eb_ca77
  sum ^ (sum >> 16)
}

// Here and below, `more` has the operands of a wide node that its key lacks.
inline fn hash_of(key: Key, more: [ClassIndex]) -> u32 {
  claim result == hash_up_to(key, more, more.size)

  var hash = key.hash()
  for operand in more { hash = hash_with(hash, operand) }

  hash
}

inline fn Graph.stored_hash(self, id: NodeId) -> u32 {
  proved require @is_laid_out() and @node(id).is_live()
  claim result == @node_hash(id)

  proof extensions_hold_more(self, id)
  var hash = @nodes[id].key().hash()
  if @nodes[id].is_wide {
    for at in 2..@arity(id) {
      invariant hash == hash_up_to(@nodes[id].key(), @more(id), at - 2)

      hash = hash_with(hash, @operand(id, at))
    }
  }

  hash
}

inline fn Graph.probe(self, hash: u32, key: Key, more: [ClassIndex]) -> Place {
  claim result.node == no_node or @table.has(result.node)
  claim if @is_laid_out() and @fits(key, more) {
    if result.node == no_node {
      @table.is_next_free(result, hash) and every id: NodeId {
        if @table.hash_for(id) == hash and @node(id).is_live() { not @has_form(id, key, more) }
      }
    } else {
      not @node(result.node).is_live() or @has_form(result.node, key, more)
    }
  }

  @table.probe(hash, id => @matches(id, key, more))
}

// The table's claims are about any id that it might ask about, so this has an answer for all.
inline fn Graph.matches(self, id: NodeId, key: Key, more: [ClassIndex]) -> Bool {
  claim never panics
  claim if @is_laid_out() and @fits(key, more) and (id == no_node or @node(id).is_live()) {
    result == (id != no_node and @has_form(id, key, more))
  }

  if id >= @nodes.size or @nodes[id].key() != key { return false }
  for at, operand in more {
    extension = @nodes.get(id + 1 + at / 2) else return false
    if extension.operands[at % 2] != operand { return false }
  }

  true
}

// Returns the table's node with this operator and these operands, or `no_node`.
internal inline fn Graph.node_with(self, key: Key, more: [ClassIndex]) -> NodeId {
  @probe(hash_of(key, more), key, more).node
}

// Returns that node's class, or `no_class`.
internal inline fn Graph.lookup(self, key: Key, more: [ClassIndex]) -> ClassIndex {
  proved require @is_valid()
  claim @is_leader(result)

  @nodes[@node_with(key, more)].class
}

// Looks up a node that isn't wide for each of the first rows.
internal inline fn Graph.lookup_rows(
  self,
  count: RowCount,
  key_at: fn(Row) -> Key,
  edit found: [ClassIndex; batch_size],
) {
  proved require @is_valid()
  claim every row in 0..batch_size { @is_leader(found[row]) or found[row] == (old found)[row] }

  var hashes = [u32(0); batch_size], guesses = [no_node; batch_size]
  for row in 0..batch_size { hashes[row] = hash_of(key_at(row), no_more) }
  possible = @table.guess(hashes, count, edit guesses)
  prove every row in 0..batch_size { @is_leader(@nodes[guesses[row]].class) }
    and @is_leader(no_class)
  each_row(count, row => { found[row] = @class_if_key(guesses[row], key_at(row)) })

  var unsure = possible & rows_where(row => found[row] == no_class)
  while unsure != 0 {
    row = pop_row(edit unsure)
    found[row] = @lookup(key_at(row), no_more)
  }
}

// Returns a node's class if it has this key, or else `no_class`, without a branch.
inline fn Graph.class_if_key(self, id: NodeId, key: Key) -> ClassIndex {
  proved require id < @nodes.size
  claim result == if @nodes[id].key() == key { @nodes[id].class } else { no_class }

  node = @nodes[id]
  difference = (node.operator ^ key.operator)
    | (node.operands[0] ^ key.first)
    | (node.operands[1] ^ key.second)
  node.class & (u32(0) -% u32(difference == 0))
}

// Returns the class of a node, after storing it if it's new. It then goes in the class `into`, or
// in a new one if that's `no_class`. All the classes that are passed have to be leaders.
internal inline fn Graph.lookup_or_store(
  edit self,
  key: Key,
  more: [ClassIndex],
  into: ClassIndex,
) -> ClassIndex {
  proved require @is_valid() and @fits(key, more)
  proved require @are_leaders(key, more) and @is_leader(into)
  claim @is_valid() and @keeps(old self) and @has_node(key, more, result)
  claim @is_leader(result) and result != no_class
  claim (old @leaders).is_prefix_of(@leaders)
  claim old @stored_count <= @stored_count <= old @stored_count + 1

  proof unfold @is_valid()
  hash = hash_of(key, more)
  place = @probe(hash, key, more)
  if place.node != no_node { return @nodes[place.node].class }

  prove every other: NodeId { not (@node(other).is_live() and @has_form(other, key, more)) }
  id = NodeId(@nodes.size)
  class = @store(key, more, into)
  prove @is_distinct()
  @table.put(place, hash, id)
  prove @is_hashed()
  if @table.is_crowded(@nodes.size) { @replace_table() }
  prove @node(id).is_live() and @has_form(id, key, more) and @node(id).class == class
  proof all_are_kept(old self, self, no_node, no_node)
  class
}

// Stores a node everywhere but in the table, and returns its class.
inline fn Graph.store(edit self, key: Key, more: [ClassIndex], into: ClassIndex) -> ClassIndex {
  proved require @is_laid_out() and @is_listed() and @is_counted() and @has_right_numbers(no_node)
  proved require @fits(key, more) and @are_leaders(key, more) and @is_leader(into)
  claim @is_laid_out() and @is_listed() and @is_counted() and @has_right_numbers(no_node)
  claim @classes.size <= old @classes.size + 1
  claim @has_appended(old self, key, more, result) and @stored_count == old @stored_count + 1
  claim (old @leaders).is_prefix_of(@leaders) and @is_leader(result) and result != no_class

  id = NodeId(@nodes.size)
  (class, next_member) = @add_member(id, into)
  proof leaders_stay(old @leaders, @leaders, old @leaders.size)
  @append(key, more, class, next_member)
  @changed.push(id)
  @stored_count += 1
  proof numbers_follow_store(old self, self, key, more, class)
  if key.first == no_class {
    @numbers.notice(@nodes, @operators, proof_only(@leaders), id)
  }

  proof stays_laid_out(old self, self, key, more, class)
  class
}

// Returns the class of a node that's about to be stored, and the member that comes after it.
inline fn Graph.add_member(edit self, id: NodeId, into: ClassIndex) -> (ClassIndex, NodeId) {
  proved require @lists_merged() and @links_members() and @links_uses()
  proved require id == @nodes.size and @is_leader(into)
  claim @lists_merged() and @links_uses()
  claim @leaders == if into == no_class { old @leaders + [result.0] } else { old @leaders }
  claim into != no_class or result.0 == old @leaders.size
  claim (old @leaders).is_prefix_of(@leaders) and @is_leader(result.0) and result.0 != no_class
  claim every class: ClassIndex { @member_lists.front(class) == @class(class).members }
  claim every other: NodeId { other == id or @links_member(other) }
  claim @member_lists.owner(id) == result.0 and @member_lists.next(id) == result.1

  if into != no_class {
    @member_lists = proof_only(@member_lists.pushed(into, id))
    add_weight(edit @classes[into], 1)
    return (into, replace(edit @classes[into].members, id))
  }

  class = ClassIndex.of(@classes.size) else too_large()
  proof front_is_first(@merged_lists, class)
  @member_lists = proof_only(@member_lists.pushed(class, id))
  @classes.push(Class { members: id, weight: 1 })
  @leaders.push(class)
  (class, no_node)
}

// Pushes a node and its extensions.
inline fn Graph.append(
  edit self,
  key: Key,
  more: [ClassIndex],
  class: ClassIndex,
  next_member: NodeId,
) {
  proved require @links_uses() and @more_operands.size == @nodes.size and @nodes.size <= 1 << 31
  proved require @are_leaders(key, more)
  claim @links_uses() and @lists_new_uses(old self) and @has_same_classes(old self)
  claim @has_appended(old self, key, more, class)
    and @nodes[old @nodes.size].next_member == next_member
  claim @count_in(:extension) == (old self).count_in(:extension) + (more.size + 1) / 2
  claim @count_in(:duplicate) == (old self).count_in(:duplicate)

  id = NodeId(@nodes.size)
  @push_node(Node {
    operator: key.operator,
    class,
    operands: [key.first, key.second],
    next_member,
    is_wide: not more.is_empty(),
    is_changed: true,
  })

  for pair in 0..(more.size + 1) / 2 {
    invariant @nodes.size == id + 1 + pair and @nodes.size <= 1 << 31
    invariant every at in id + 1..@nodes.size {
      @nodes[at].next_member == no_node and extends(@nodes[at], id, more, at - id - 1)
    }

    invariant @count_in(:extension) == (old self).count_in(:extension) + pair
    invariant @count_in(:duplicate) == (old self).count_in(:duplicate)

    operands = [more[2 * pair], more.get(2 * pair + 1) else no_class]
    @push_node(Node { operator: no_operator, class: id, operands, state: :extension })
  }

  @more_operands = proof_only(@more_operands + range_list(id, @nodes.size).map(_ => more))
}

// Pushes a node or an extension, and puts it in the lists of its operands' uses.
inline fn Graph.push_node(edit self, node: Node) {
  proved require @links_uses() and every class in node.operands { class < @classes.size }
  claim @links_uses() and @lists_new_uses(old self) and @has_same_classes(old self)
  claim @nodes.size == old @nodes.size + 1 and @nodes.size <= 1 << 31
  claim @nodes == old @nodes + [Node { ..node, next_uses: @nodes[old @nodes.size].next_uses }]

  use = Use.of(2 * @nodes.size) else too_large()
  @use_lists =
    proof_only(@use_lists.pushed(node.operands[0], use).pushed(node.operands[1], use + 1))
  next_uses = [@add_use(node.operands[0], use), @add_use(node.operands[1], use + 1)]
  @nodes.push(Node { ..node, next_uses })
}

inline fn add_weight(edit class: Class, weight: u32) {
  class.weight = class.weight.checked_add(weight) else too_large()
}

// Returns the use that comes after this one in the class's list.
inline fn Graph.add_use(edit self, class: ClassIndex, use: Use) -> Use {
  proved require class < @classes.size

  edit used = @classes[class]
  add_weight(edit used, 1)
  replace(edit used.uses, use)
}

// Puts the nodes in a new table with more room, and without the old one's tombstones.
simd fn Graph.replace_table(edit self) {
  proved require @is_laid_out()
  claim @is_hashed() and @has_room()
  claim @nodes == old @nodes and @classes == old @classes and @leaders == old @leaders

  // While the table is small enough that spare room costs little, it leaps toward what's expected.
  leap = min(8 * @table.capacity(), (1 << 20) - 1)
  capacity = max(@nodes.size + @nodes.size / 2, min(@expected_count, leap))
  @table = NodeTable.new(0)  // This frees the old table first.
  @table = NodeTable.new(capacity)
  @reserve(capacity)
  for id, node in @nodes {
    invariant every other: NodeId {
      @table.hash_for(other)
        == if other < id and @node(other).is_live() { some(@node_hash(other)) } else { none }
    }

    if node.state is :current | :stale { @table.insert(@stored_hash(NodeId(id)), NodeId(id)) }
  }
}

// Adds whichever of an expression's terms are new, and returns its class.
pub simd fn Graph.add(edit self, expr: Expr) -> ClassIndex {
  proved require @is_valid()
  claim @is_valid() and @keeps(old self) and @holds(expr, result)
  claim @is_leader(result) and result != no_class

  var added = List<ClassIndex>(), operands = List<ClassIndex>()
  for at, term in expr.terms {
    invariant @is_valid() and @keeps(old self) and added.size == at
    invariant every class in added { @is_leader(class) and class != no_class }

    operator = @intern(Operator { name: term.operator, arity: term.operands.size })
    operands.clear()
    for position, operand in term.operands {
      invariant operands.size == position and every class in operands { @is_leader(class) }
      invariant every done in 0..position { operands[done] == added[term.operands[done]] }

      operands.push(added[operand])
    }

    added.push(@lookup_or_store(key_of(operator, operands), more_of(operands), no_class))
    prove every done in 0..at { @holds_term(expr.terms, done, added[done]) }

    proof term_is_held(self, expr.terms, at, operator, operands, added[at])
  }

  added[added.size - 1]
}

// Makes two classes one. Returns false if they already were.
pub fn Graph.merge(edit self, a: ClassIndex, b: ClassIndex) -> Bool {
  proved require @is_valid() and a != no_class and b != no_class
  claim @is_valid() and @keeps(old self) and @leader(a) == @leader(b)

  if @find(a) == @find(b) { return false }
  @merge_with_notice(a, b, (_, _) => {})
  true
}

// Merges two classes that differ. `notice` is first given the class whose members will be relinked.
internal inline fn Graph.merge_with_notice(
  edit self,
  a: ClassIndex,
  b: ClassIndex,
  notice: fn(Graph, ClassIndex),
) {
  proved require @is_sound() and a != no_class and b != no_class and @leader(a) != @leader(b)

  var winner = @find(a), loser = @find(b)

  // The lighter class moves, so no node or class moves more than a logarithmic number of times.
  if @classes[winner].weight < @classes[loser].weight { swap(edit winner, edit loser) }
  notice(self, loser)
  @absorb(winner, loser)
}

fn Graph.absorb(edit self, winner: ClassIndex, loser: ClassIndex) {
  proved require @is_sound() and @are_two_leaders(winner, loser)
  claim @is_sound() and @has_leaders_of(old self, winner, loser)
  claim @has_nodes_of(old self, no_node) and @has_same_nodes(old self) and @keeps(old self)
  claim every id: NodeId { @unlisted(id) == (old self).unlisted(id) }
  claim @nodes.size == old @nodes.size

  @move_merged(winner, loser)
  @move_members(winner, loser)
  @move_uses(winner, loser)
  weight = replace(edit @classes[loser].weight, 0)
  add_weight(edit @classes[winner], weight)
  @merge_count += 1
  proof numbers_follow_merge(old self, self, winner, loser)
  if @numbers.lowest.get(loser) is some(id) {
    @numbers.notice(@nodes, @operators, proof_only(@leaders), id)
  }

  proof same_nodes_stay_stored(old self, self)
  prove @lists_merged()
  proof one_leader_less(old @leaders, @leaders, loser, @leaders.size)
  proof all_are_kept(old self, self, no_node, no_node)

  prove every use: Use { @lists_use(use) } by { prove (old self).lists_use(use) }
}

inline fn Graph.move_merged(edit self, winner: ClassIndex, loser: ClassIndex) {
  proved require @lists_merged() and @are_two_leaders(winner, loser)
  claim @lists_merged() and @has_leaders_of(old self, winner, loser)
  claim @classes.size == old @classes.size
  claim every at, class in @classes {
    class.members == (old @classes)[at].members and class.uses == (old @classes)[at].uses
  }

  var class = loser, front = @classes[winner].next_merged
  @merged_lists = proof_only(@merged_lists.pushed(loser, loser))
  while class != no_class {
    invariant @merged_lists.front(loser) == class and @merged_lists.front(winner) == front
    invariant every other: ClassIndex {
      if other != winner and @is_leader(other) and other != loser {
        @merged_lists.front(other) == @classes[other].next_merged
      }
    }

    invariant every other: ClassIndex {
      if other < @leaders.size and (other == loser or not (old self).is_leader(other)) {
        @merged_lists.owner(other) == @leaders[other]
          and @merged_lists.next(other) == @classes[other].next_merged
      } else {
        @merged_lists.owner(other) == no_list
      }
    }

    invariant every at in 0..@leaders.size {
      @leaders[at] == (old @leaders)[at] or (old @leaders)[at] == loser and @leaders[at] == winner
    }

    decreases @merged_lists.length(loser)

    @merged_lists = proof_only(@merged_lists.popped(loser, class).pushed(winner, class))
    @leaders[class] = winner
    class = replace(edit @classes[class].next_merged, replace(edit front, class))
  }

  proof front_is_first(@merged_lists, loser)
  @classes[winner].next_merged = front

  prove every at in 0..@leaders.size { @leaders[at] != loser }

  prove @has_leaders()
  prove every other: ClassIndex {
    @is_leader(other) == ((old self).is_leader(other) and other != loser)
  }
}

inline fn Graph.move_members(edit self, winner: ClassIndex, loser: ClassIndex) {
  proved require @links_members()
    and @nodes.size <= 1 << 31
    and winner != loser
    and max(winner, loser) < @classes.size
  claim @links_members() and @nodes.size == old @nodes.size
  claim every id in 0..@nodes.size {
    (before, node) = ((old @nodes)[id], @nodes[id])
    moves = before.is_live() and before.class == loser
    node.class == (if moves { winner } else { before.class })
      and node.key() == before.key()
      and node.state == before.state
      and node.is_wide == before.is_wide
      and node.next_uses == before.next_uses
  }

  claim @classes.size == old @classes.size
  claim every at in 0..@classes.size {
    @classes[at].uses == (old @classes)[at].uses
      and @classes[at].next_merged == (old @classes)[at].next_merged
  }

  var id = @classes[loser].members, front = @classes[winner].members
  while id != no_node {
    invariant @member_lists.front(loser) == id and @member_lists.front(winner) == front
    invariant every other: ClassIndex {
      other == winner
        or other == loser
        or @member_lists.front(other) == (old @member_lists).front(other)
    }

    invariant every other: NodeId { @links_member(other) }
    invariant every at in 0..@nodes.size {
      (before, node) = ((old @nodes)[at], @nodes[at])
      (node.class == before.class
          or before.is_live() and before.class == loser and node.class == winner)
        and node.key() == before.key()
        and node.state == before.state
        and node.is_wide == before.is_wide
        and node.next_uses == before.next_uses
    }

    decreases @member_lists.length(loser)

    @member_lists = proof_only(@member_lists.popped(loser, id))
    edit node = @nodes[id]
    next = node.next_member
    if node.state != :duplicate {
      @member_lists = proof_only(@member_lists.pushed(winner, id))
      node.class = winner
      node.next_member = replace(edit front, id)
      if not replace(edit node.is_changed, true) { @changed.push(id) }
    }

    id = next
  }

  proof front_is_first(@member_lists, loser)

  @classes[loser].members = no_node
  @classes[winner].members = front
}

// Each node that uses the loser becomes stale.
inline fn Graph.move_uses(edit self, winner: ClassIndex, loser: ClassIndex) {
  proved require @links_uses()
    and @has_users()
    and winner != loser
    and max(winner, loser) < @classes.size
  claim @links_uses() and @has_only_gone_stale(old self)
  claim every use: Use {
    if @is_live_use(use) {
      if (old @use_lists).owner(use) == loser {
        @use_lists.owner(use) == winner and @node(@user(use)).state == :stale
      } else {
        @use_lists.owner(use) == (old @use_lists).owner(use)
      }
    }
  }

  claim @classes.size == old @classes.size
  claim every at in 0..@classes.size {
    @classes[at].members == (old @classes)[at].members
      and @classes[at].next_merged == (old @classes)[at].next_merged
  }

  var use = @classes[loser].uses, front = @classes[winner].uses
  while use != no_use {
    invariant @use_lists.front(loser) == use and @use_lists.front(winner) == front
    invariant every other: ClassIndex {
      other == winner or other == loser or @use_lists.front(other) == (old @use_lists).front(other)
    }

    invariant every other: Use { @links_use(other) }
    invariant @has_only_gone_stale(old self)
    invariant every other: Use {
      if (old self).is_live_use(other) {
        @use_lists.owner(other) == (old @use_lists).owner(other)
          or (old @use_lists).owner(other) == loser
            and @use_lists.owner(other) == winner
            and @node((old self).user(other)).state == :stale
      }
    }

    decreases @use_lists.length(loser)

    @use_lists = proof_only(@use_lists.popped(loser, use))
    user = user_of(@nodes, use)
    next = @nodes[use / 2].next_uses[use % 2]
    if @nodes[user].state != :duplicate {
      @use_lists = proof_only(@use_lists.pushed(winner, use))
      @nodes[use / 2].next_uses[use % 2] = replace(edit front, use)
      if replace(edit @nodes[user].state, :stale) == :current { @stale.push(user) }
    }

    use = next
  }

  proof front_is_first(@use_lists, loser)
  @classes[loser].uses = no_use
  @classes[winner].uses = front
}

// Rehashes the stale nodes. Two that collide are equal, so their classes are merged, and the nodes
// that this makes stale form the next batch.
pub fn Graph.rebuild(edit self) {
  proved require @is_valid()
  claim @is_valid() and @keeps(old self) and @is_rebuilt()

  if not @is_rebuilt() {
    @rebuild_with_notice((_, _) => {})
  }
}

// `notice` is given each class before its members are relinked, or one of them is rehashed.
internal simd fn Graph.rebuild_with_notice(edit self, notice: fn(Graph, ClassIndex)) {
  proved require @is_valid()
  claim @is_valid() and @keeps(old self) and @is_rebuilt()

  var batch = List<NodeId>(), more = List<ClassIndex>()
  while not @stale.is_empty() {
    invariant @is_valid()
      and @keeps(old self)
      and batch.is_empty()
      and @nodes.size == old @nodes.size
    decreases (@nodes.size - @duplicate_count, @stale.size)

    spec before = self
    swap(edit batch, edit @stale)
    proof same_nodes_stay_sound(before, self)
    for position, id in batch {
      invariant @is_sound() and @keeps(old self) and @nodes.size == old @nodes.size
      invariant every other: NodeId { @unlisted(other) == batch[position..].count_of(other) }
      invariant @duplicate_count >= before.duplicate_count + Int(not @stale.is_empty())

      prove @node(id).state == :stale
      proof extensions_hold_more(self, id)
      prove if batch.get(position + 4) is some(soon) {
        batch[position..].count_of(soon) > 0 and @node(soon).state == :stale
      }

      if batch.get(position + 8) is some(later) { @nodes.prefetch(later) }
      if batch.get(position + 4) is some(soon) { @prefetch_rehash(soon) }
      notice(self, @nodes[id].class)
      if @nodes[id].is_wide {
        more.clear()
        for at in 2..@arity(id) {
          invariant more.size == at - 2
          invariant every done in 0..more.size { more[done] == @leader(@more(id)[done]) }

          more.push(@find(@operand(id, at)))
        }

        @rehash(id, more, notice)
      } else {
        @rehash(id, no_more, notice)
      }
    }

    batch.clear()
  }
}

// Starts loading the buckets where a node is and where it will go, if it isn't wide.
inline fn Graph.prefetch_rehash(self, id: NodeId) {
  key = @nodes[id].key()
  @table.prefetch(hash_of(key, no_more))
  @table.prefetch(hash_of(@with_leaders(key), no_more))
}

inline fn Graph.with_leaders(self, key: Key) -> Key {
  Key { ..key, first: @find(key.first), second: @find(key.second) }
}

inline fn Graph.rehash(edit self, id: NodeId, more: [ClassIndex], notice: fn(Graph, ClassIndex)) {
  proved require @is_sound() and @node(id).state == :stale
  proved require more.size == @more(id).size
    and every at, operand in more { operand == @leader(@more(id)[at]) }
  claim @is_sound() and @keeps(old self) and @nodes.size == old @nodes.size
  claim every other: NodeId {
    @unlisted(other) == (old self).unlisted(other) - Int(other == id)
  }

  claim @duplicate_count > old @duplicate_count
    or @duplicate_count == old @duplicate_count and @stale == old @stale

  @table.remove(@stored_hash(id), id)
  key = @with_leaders(@nodes[id].key())
  prove @fits(key, more)
  hash = hash_of(key, more)
  place = @probe(hash, key, more)
  if place.node != no_node {
    @nodes[id].state = :duplicate
    @duplicate_count += 1
    prove (old self).number(id) is none
    proof duplicate_stays_sound(old self, self, id)
    (twin, class) = (@nodes[place.node].class, @nodes[id].class)
    if twin != class { @merge_with_notice(twin, class, notice) }
    proof twin_is_alike(old self, id, place.node, key, more)
    proof all_are_kept(old self, self, id, place.node)
    return
  }

  @refresh(id, key, more)
  @table.put(place, hash, id)
  proof refreshed_stays_stored(old self, self, id, key, more)
  proof refreshed_stays_listed(old self, self, id, key, more)
  proof numbers_stay(old self, self, no_node)
  if @table.is_crowded(@nodes.size) { @replace_table() }
  proof all_are_kept(old self, self, no_node, no_node)
}

// Gives a stale node its new operands.
inline fn Graph.refresh(edit self, id: NodeId, key: Key, more: [ClassIndex]) {
  proved require @is_laid_out() and @node(id).state == :stale
  proved require key.operator == @nodes[id].operator and more.size == @more(id).size
  claim @has_refreshed(old self, id, key, more)

  @nodes[id].state = :current
  @nodes[id].operands = [key.first, key.second]
  if not replace(edit @nodes[id].is_changed, true) { @changed.push(id) }
  spec before = @nodes
  for at, operand in more {
    invariant every other in 0..@nodes.size {
      first = 2 * (other - id - 1)
      @nodes[other].has_links_of(before[other])
        and @nodes[other].state == before[other].state
        and @nodes[other].operands[0]
          == (if 0 <= first < at { more[first] } else { before[other].operands[0] })
        and @nodes[other].operands[1]
          == (if 0 <= first and first + 1 < at {
            more[first + 1]
          } else {
            before[other].operands[1]
          })
    }

    @nodes[id + 1 + at / 2].operands[at % 2] = operand
  }

  @more_operands = proof_only(@more_operands.with_item_at(id, more))
}

// Counts every node as changed, for rules that haven't seen the graph before.
internal fn Graph.mark_all_changed(edit self) {
  proved require @is_valid()
  claim @is_valid() and @keeps(old self)

  for id, edit node in @nodes {
    if node.state == :current and not replace(edit node.is_changed, true) {
      @changed.push(NodeId(id))
    }
  }

  proof same_nodes_stay_sound(old self, self)
}

// Counts some nodes as changed, so that the next round finds their matches again.
internal fn Graph.mark_changed(edit self, ids: [NodeId]) {
  require every id in ids { id < @nodes.size }
  proved require @is_valid()
  claim @is_valid() and @keeps(old self)

  for id in ids {
    if not replace(edit @nodes[id].is_changed, true) { @changed.push(id) }
  }

  proof same_nodes_stay_sound(old self, self)
}

// Replaces a list with the nodes that have changed since the last call, apart from duplicates.
internal fn Graph.take_changed(edit self, edit changed: List<NodeId>) {
  proved require @is_valid()
  claim @is_valid() and @keeps(old self)

  swap(edit changed, edit @changed)
  @changed.clear()

  // A full graph only has small changes to come, so it needn't keep room for large ones.
  if @stored_count >= @expected_count { @changed = [] }
  var count = 0
  for at in 0..changed.size {
    id = changed[at]
    @nodes[id].is_changed = false
    changed[count] = id
    count += Int(@nodes[id].state != :duplicate)
  }

  changed.truncate(count)
  proof same_nodes_stay_sound(old self, self)
}
