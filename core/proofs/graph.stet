// What holds of a graph between calls, and why each change keeps it.

part of graph

// This holds between any two calls. Within a rebuild, only `is_sound` does.
pub spec fn Graph.is_valid(self) -> Bool {
  opaque

  @is_sound() and every id: NodeId { @unlisted(id) == 0 }
}

// Of the nodes in the table, no two have the same operator and the same classes of operands.
pub spec fn Graph.has_no_two_alike(self) -> Bool {
  opaque

  every a: NodeId {
    every b: NodeId {
      if @table.has(a) and @table.has(b) and @are_alike(a, b) { a == b }
    }
  }
}

spec fn Graph.are_alike(self, a: NodeId, b: NodeId) -> Bool {
  @operator(a) == @operator(b)
    and every at in 0..@operator(a).arity { @operand_class(a, at) == @operand_class(b, at) }
}

internal spec fn Graph.operator(self, id: NodeId) -> Operator {
  @operators.get(@node(id).operator) else Operator { name: "", arity: 0 }
}

// The leader of a node's operand.
internal spec fn Graph.operand_class(self, id: NodeId, at: Int) -> ClassIndex {
  opaque

  require at >= 0

  @leader(@node(id + at / 2).operands[at % 2])
}

internal spec fn Graph.is_sound(self) -> Bool {
  opaque

  @has_operators()
    and @is_laid_out()
    and @is_hashed()
    and @has_room()
    and @is_distinct()
    and @is_counted()
    and @is_listed()
    and @has_right_numbers(no_node)
}

internal spec fn Graph.has_right_numbers(self, next: NodeId) -> Bool {
  @numbers.are_right(@nodes, @operators, @leaders, next)
}

internal spec fn Graph.number(self, id: Int) -> Int? { number_at(@nodes, @operators, id) }

internal spec fn Node.is_live(self) -> Bool { @state is :current | :stale }

// These three have a value for any index.
internal spec fn Graph.node(self, id: Int) -> Node { @nodes.get(id) else placeholder }

spec fn Graph.class(self, at: Int) -> Class { @classes.get(at) else Class {} }

pub spec fn Graph.leader(self, class: ClassIndex) -> ClassIndex { @leaders.get(class) else class }

internal spec fn Graph.is_leader(self, class: ClassIndex) -> Bool { @leaders.get(class) == class }

internal spec fn Graph.are_two_leaders(self, a: ClassIndex, b: ClassIndex) -> Bool {
  @is_leader(a) and @is_leader(b) and a != b and a != no_class and b != no_class
}

// Each class has a leader, whose list it's in. Nothing is merged with `no_class`.
spec fn Graph.lists_merged(self) -> Bool {
  @has_leaders() and every class: ClassIndex {
    if class >= @leaders.size {
      @merged_lists.owner(class) == no_list
    } else if @is_leader(class) {
      @merged_lists.owner(class) == no_list
        and @merged_lists.front(class) == @classes[class].next_merged
    } else {
      @merged_lists.owner(class) == @leaders[class]
        and @merged_lists.next(class) == @classes[class].next_merged
    }
  }
}

spec fn Graph.has_leaders(self) -> Bool {
  @leaders.size <= 1 << 32 and every class, leader in @leaders {
    @is_leader(leader) and (leader == no_class) == (class == no_class)
  }
}

// Whether the leaders are an earlier graph's, after one merge.
internal spec fn Graph.has_leaders_of(
  self,
  before: Graph,
  winner: ClassIndex,
  loser: ClassIndex,
) -> Bool {
  @leaders.size == before.leaders.size and every class, leader in before.leaders {
    @leaders[class] == if leader == loser { winner } else { leader }
  }
}

// Each live node is in its class's list.
spec fn Graph.links_members(self) -> Bool {
  (every class: ClassIndex { @member_lists.front(class) == @class(class).members })
    and every id: NodeId { @links_member(id) }
}

spec fn Graph.links_member(self, id: NodeId) -> Bool {
  (node, owner) = (@node(id), @member_lists.owner(id))
  @member_lists.next(id) == node.next_member
    and (not node.is_live() or owner == node.class)
    and (owner == no_list or id < @nodes.size and node.state != :extension)
}

spec fn Graph.links_uses(self) -> Bool {
  (every class: ClassIndex { @use_lists.front(class) == @class(class).uses })
    and every use: Use { @links_use(use) }
}

spec fn Graph.links_use(self, use: Use) -> Bool {
  @use_lists.next(use) == @node(use / 2).next_uses[use % 2]
    and (@use_lists.owner(use) == no_list or use / 2 < @nodes.size)
}

// The node that a use belongs to.
internal spec fn Graph.user(self, use: Use) -> NodeId {
  if @node(use / 2).state == :extension { @node(use / 2).class } else { use / 2 }
}

spec fn Graph.is_live_use(self, use: Use) -> Bool { @node(@user(use)).is_live() }

spec fn Graph.has_users(self) -> Bool {
  every node in @nodes {
    node.state != :extension or node.class < @nodes.size and @node(node.class).state != :extension
  }
}

// This is 1 for a stale node that isn't in Graph.stale, because a rebuild has it in its batch.
spec fn Graph.unlisted(self, id: NodeId) -> Int {
  Int(@node(id).state == :stale) - @stale.count_of(id)
}

// Whether the nodes are an earlier graph's, apart from their uses' links and being marked stale.
spec fn Graph.has_only_gone_stale(self, before: Graph) -> Bool {
  @nodes.size == before.nodes.size
    and (every id: NodeId { @unlisted(id) == before.unlisted(id) })
    and every id in 0..@nodes.size {
      (was, node) = (before.nodes[id], @nodes[id])
      (node.state == was.state or was.state == :current and node.state == :stale)
        and node.key() == was.key()
        and node.class == was.class
        and node.is_wide == was.is_wide
        and node.next_member == was.next_member
    }
}

// No operator has two ids.
spec fn Graph.has_operators(self) -> Bool {
  @operator_ids.size == @operators.size
    and (every id, operator in @operators {
      @operator_ids.get(operator) is some(known) and known == id
    })
    and every operator, id in @operator_ids { @operators.get(id) == operator }
}

spec fn Graph.more(self, id: Int) -> [ClassIndex] { @more_operands.get(id) else [] }

spec fn Graph.has_form(self, id: NodeId, key: Key, more: [ClassIndex]) -> Bool {
  @node(id).key() == key and @more(id) == more
}

// Whether these are as many operands as the operator takes.
internal spec fn Graph.fits(self, key: Key, more: [ClassIndex]) -> Bool {
  key.operator != no_operator
    and @operators.get(key.operator) is some(operator)
    and more.size == max(operator.arity - 2, 0)
    and (operator.arity > 0 or key.first == no_class)
    and (operator.arity > 1 or key.second == no_class)
}

internal spec fn Graph.are_leaders(self, key: Key, more: [ClassIndex]) -> Bool {
  @is_leader(key.first) and @is_leader(key.second) and every class in more { @is_leader(class) }
}

// Each wide node is followed by its extensions, and they hold its further operands.
spec fn Graph.is_laid_out(self) -> Bool {
  @nodes.size <= 1 << 31
    and @more_operands.size == @nodes.size
    and @nodes[0].key() == placeholder.key()
    and @nodes[0].state == :duplicate
    and @nodes[0].class == no_class
    and every id in 1..@nodes.size { @is_in_place(id) }
}

spec fn Graph.is_in_place(self, id: Int) -> Bool {
  node = @node(id)
  if node.state == :extension {
    0 < node.class < id
      and @node(node.class).state != :extension
      and extends(node, node.class, @more(node.class), id - node.class - 1)
  } else {
    end = id + 1 + (@more(id).size + 1) / 2
    @fits(node.key(), @more(id))
      and node.is_wide == (@more(id).size > 0)
      and end <= @nodes.size
      and every at in id + 1..end { @nodes[at].state == :extension and @nodes[at].class == id }
  }
}

// Whether this is a wide node's extension for one pair of its further operands.
spec fn extends(node: Node, wide: NodeId, more: [ClassIndex], pair: Int) -> Bool {
  node.state == :extension
    and node.class == wide
    and more.get(2 * pair) == node.operands[0]
    and (more.get(2 * pair + 1) else no_class) == node.operands[1]
}

spec fn hash_up_to(key: Key, more: [ClassIndex], count: Int) -> u32 {
  decreases max(count, 0)

  last = more.get(count - 1) else return key.hash()
  hash_with(hash_up_to(key, more, count - 1), last)
}

spec fn Graph.node_hash(self, id: NodeId) -> u32 {
  hash_up_to(@node(id).key(), @more(id), @more(id).size)
}

// The table has just the live nodes, each under the hash of its stored operands.
spec fn Graph.is_hashed(self) -> Bool {
  every id: NodeId {
    @table.hash_for(id) == if @node(id).is_live() { some(@node_hash(id)) } else { none }
  }
}

spec fn Graph.has_room(self) -> Bool {
  @table.room > 0 and @table.id_mask >= min(@nodes.size, 0x7fff_ffff)
}

// No two live nodes have the same operator and stored operands.
spec fn Graph.is_distinct(self) -> Bool {
  every a: NodeId {
    every b: NodeId {
      if @node(a).is_live() and @node(b).is_live() and @has_form(a, @node(b).key(), @more(b)) {
        a == b
      }
    }
  }
}

spec fn Graph.count_in(self, state: State) -> Int { @nodes.count(node => node.state == state) }

// Neither count includes the placeholder.
spec fn Graph.is_counted(self) -> Bool {
  @stored_count == @nodes.size - @count_in(:extension) - 1
    and @duplicate_count == @count_in(:duplicate) - 1
}

spec fn Graph.is_listed(self) -> Bool {
  @lists_merged()
    and @links_members()
    and @links_uses()
    and @has_classes()
    and @counts_classes()
    and every use: Use { @lists_use(use) }
}

spec fn Graph.has_classes(self) -> Bool {
  every node in @nodes {
    not node.is_live() or @is_leader(node.class) and node.class != no_class
  }
}

spec fn Graph.counts_classes(self) -> Bool {
  @classes.size - @merge_count == count_leaders(@leaders, @leaders.size)
}

// How many of the first classes are leaders.
spec fn count_leaders(leaders: [ClassIndex], count: Int) -> Int {
  decreases max(count, 0)
  claim result >= Int(count > 0 and leaders.get(0) == 0)

  if count <= 0 { return 0 }
  count_leaders(leaders, count - 1)
    + Int(leaders.get(count - 1) is some(leader) and leader == count - 1)
}

proof fn leaders_stay(before: [ClassIndex], after: [ClassIndex], count: Int) {
  decreases max(count, 0)
  require before.is_prefix_of(after), count <= before.size
  claim count_leaders(after, count) == count_leaders(before, count)

  if count > 0 { leaders_stay(before, after, count - 1) }
}

proof fn one_leader_less(before: [ClassIndex], after: [ClassIndex], loser: ClassIndex, count: Int) {
  decreases max(count, 0)
  require count <= before.size, after.size == before.size, before.get(loser) == loser
  require every at in 0..before.size { (after[at] == at) == (before[at] == at and at != loser) }
  claim count_leaders(after, count) == count_leaders(before, count) - Int(loser < count)

  if count > 0 { one_leader_less(before, after, loser, count - 1) }
}

spec fn Graph.used(self, use: Use) -> ClassIndex { @node(use / 2).operands[use % 2] }

// A live node's operand is in its leader's list, and is that leader unless the node is stale.
spec fn Graph.lists_use(self, use: Use) -> Bool {
  not @is_live_use(use)
    or @used(use) < @leaders.size
      and @use_lists.owner(use) == @leader(@used(use))
      and (@node(@user(use)).state == :stale or @is_leader(@used(use)))
}

// Whether the lists of uses are an earlier graph's, with those of the nodes that it lacked.
spec fn Graph.lists_new_uses(self, before: Graph) -> Bool {
  every use: Use {
    @use_lists.owner(use)
      == if before.nodes.size <= use / 2 < @nodes.size {
        Int(@used(use))
      } else {
        before.use_lists.owner(use)
      }
  }
}

// Whether the classes are an earlier graph's, apart from their uses and weights.
spec fn Graph.has_same_classes(self, before: Graph) -> Bool {
  @classes.size == before.classes.size and every at, class in @classes {
    class.members == before.classes[at].members
      and class.next_merged == before.classes[at].next_merged
  }
}

// Whether the nodes are an earlier graph's, and then one more with its extensions.
internal spec fn Graph.has_appended(
  self,
  before: Graph,
  key: Key,
  more: [ClassIndex],
  class: ClassIndex,
) -> Bool {
  id = before.nodes.size
  @nodes.size == id + 1 + (more.size + 1) / 2
    and @nodes.size <= 1 << 31
    and @more_operands.size == @nodes.size
    and (every at in 0..id {
      @nodes[at] == before.nodes[at] and @more(at) == before.more(at)
    })
    and @has_form(NodeId(id), key, more)
    and @nodes[id].state == :current
    and @nodes[id].class == class
    and @nodes[id].is_wide == (more.size > 0)
    and every at in id + 1..@nodes.size {
      @nodes[at].next_member == no_node and extends(@nodes[at], NodeId(id), more, at - id - 1)
    }
}

// Whether the nodes are an earlier graph's, apart from their classes, lists and staleness.
spec fn Graph.has_same_nodes(self, before: Graph) -> Bool {
  @nodes.size == before.nodes.size
    and @more_operands == before.more_operands
    and every id in 0..@nodes.size {
      (was, node) = (before.nodes[id], @nodes[id])
      (node.is_live() and was.is_live() or node.state == was.state and node.class == was.class)
        and node.key() == was.key()
        and node.is_wide == was.is_wide
    }
}

spec fn Node.has_links_of(self, other: Node) -> Bool {
  @operator == other.operator
    and @class == other.class
    and @is_wide == other.is_wide
    and @next_member == other.next_member
    and @next_uses == other.next_uses
}

spec fn differ_only_in_marks(nodes: [Node], others: [Node]) -> Bool {
  nodes.size == others.size and every id in 0..nodes.size {
    nodes[id].has_links_of(others[id])
      and nodes[id].state == others[id].state
      and nodes[id].operands == others[id].operands
  }
}

// Whether the nodes are an earlier graph's, apart from one that's current again, with new operands.
spec fn Graph.has_refreshed(self, before: Graph, id: NodeId, key: Key, more: [ClassIndex]) -> Bool {
  @nodes.size == before.nodes.size
    and @more_operands.size == @nodes.size
    and @has_form(id, key, more)
    and @node(id).state == :current
    and every at in 0..@nodes.size {
      (was, node) = (before.nodes[at], @nodes[at])
      node.has_links_of(was)
        and (at == id or node.state == was.state and @more(at) == before.more(at))
        and if was.state == :extension and was.class == id {
          extends(node, id, more, at - id - 1)
        } else {
          at == id or node.operands == was.operands
        }
    }
}

spec fn Graph.has_same_lists(self, before: Graph) -> Bool {
  @leaders == before.leaders
    and @classes == before.classes
    and @merge_count == before.merge_count
    and identical(@numbers, before.numbers)
    and identical(@merged_lists, before.merged_lists)
    and identical(@member_lists, before.member_lists)
    and identical(@use_lists, before.use_lists)
}

spec fn Graph.has_same_operators(self, before: Graph) -> Bool {
  @operators == before.operators and identical(@operator_ids, before.operator_ids)
}

// Whether the table is an earlier graph's, apart from one node.
spec fn Graph.has_rehashed(self, before: Graph, id: NodeId) -> Bool {
  every other: NodeId {
    other == id or @table.hash_for(other) == before.table.hash_for(other)
  }
}

internal proof fn valid_is_sound(graph: Graph) {
  about graph.is_valid()
  claim if graph.is_valid() { graph.is_sound() }
}

// Following the uses' links comes to an end, wherever it starts.
internal proof fn uses_end(graph: Graph, use: Use) {
  require graph.is_sound(), use != no_use
  claim graph.use_lists.distance(graph.node(use / 2).next_uses[use % 2])
    < graph.use_lists.distance(use)
}

// Following the members' links comes to an end, wherever it starts.
internal proof fn members_end(graph: Graph, id: NodeId) {
  require graph.is_sound(), id != no_node
  claim graph.member_lists.distance(graph.node(id).next_member) < graph.member_lists.distance(id)
}

internal proof fn leaders_are_settled(graph: Graph) {
  require graph.is_valid()
  claim graph.is_leader(no_class) and graph.operators.size <= no_operator
  claim every leader in graph.leaders { graph.is_leader(leader) }
}

proof fn extensions_hold_more(graph: Graph, id: NodeId) {
  require graph.is_laid_out(), graph.node(id).is_live()
  claim 0 < id < graph.nodes.size and graph.is_in_place(id)
  claim every at in 2..graph.more(id).size + 2 {
    id + at / 2 < graph.nodes.size
      and graph.nodes[id + at / 2].operands[at % 2] == graph.more(id)[at - 2]
  }
}

// A current node's stored operands are leaders.
proof fn current_has_leaders(graph: Graph, id: NodeId) {
  require graph.is_sound(), graph.node(id).state == :current
  claim graph.fits(graph.node(id).key(), graph.more(id))
  claim graph.operand_class(id, 0) == graph.node(id).operands[0]
  claim graph.operand_class(id, 1) == graph.node(id).operands[1]
  claim every at, operand in graph.more(id) { graph.operand_class(id, at + 2) == operand } by {
    prove graph.user(Use(2 * id + at + 2)) == id and graph.lists_use(Use(2 * id + at + 2))
  }

  extensions_hold_more(graph, id)
  prove graph.lists_use(2 * id) and graph.lists_use(2 * id + 1)
}

// What a reader of a rebuilt graph can rely on, of a live node.
internal proof fn live_node(graph: Graph, id: NodeId) {
  require graph.is_valid(), graph.is_rebuilt(), graph.node(id).is_live()

  spec node = graph.node(id)
  spec arity = graph.operator(id).arity
  claim 0 < id < graph.nodes.size
    and node.state == :current
    and node.operator < graph.operators.size
  claim graph.is_leader(node.class) and node.class != no_class and node.is_wide == (arity > 2)
  claim (arity > 0 or node.operands[0] == no_class) and (arity > 1 or node.operands[1] == no_class)
  claim 2 * id + arity <= 2 * graph.nodes.size and graph.nodes.size <= 1 << 31
  claim every at in 0..arity {
    graph.nodes[id + at / 2].operands[at % 2] == graph.operand_class(id, at)
      and graph.is_leader(graph.operand_class(id, at))
      and graph.user(Use(2 * id + at)) == id
      and graph.use_lists.owner(Use(2 * id + at)) == graph.operand_class(id, at)
  } by {
    prove graph.user(Use(2 * id + at)) == id and graph.lists_use(Use(2 * id + at))
  }

  prove graph.is_sound() and graph.unlisted(id) == 0
}

// A list of members only has nodes, and no extensions.
internal proof fn listed_member(graph: Graph, id: NodeId) {
  require graph.is_valid(), graph.member_lists.owner(id) != no_list, id != no_node

  spec next = graph.node(id).next_member
  claim id < graph.nodes.size and graph.node(id).state != :extension
  claim next == no_node or graph.member_lists.owner(next) != no_list
}

internal proof fn has_operator(graph: Graph, id: Int) {
  require graph.is_valid(), 0 < id < graph.nodes.size, graph.nodes[id].state != :extension
  claim id < 1 << 31 and graph.nodes[id].operator < graph.operators.size
}

// The same, of a use that's in the list of a class other than `no_class`.
internal proof fn listed_use(graph: Graph, use: Use) {
  require graph.is_valid(), graph.is_rebuilt(), graph.use_lists.owner(use) > no_class

  spec user = graph.user(use)
  claim use / 2 < graph.nodes.size and user < graph.nodes.size
  claim graph.use_lists.next(use) == graph.nodes[use / 2].next_uses[use % 2]
  claim if graph.node(user).is_live() { 0 <= use - 2 * user < graph.operator(user).arity }

  prove graph.is_sound()
}

proof fn alike_are_one(graph: Graph, a: NodeId, b: NodeId) {
  require graph.is_sound(), graph.are_alike(a, b)
  require graph.node(a).state == :current, graph.node(b).state == :current
  claim a == b

  current_has_leaders(graph, a)
  current_has_leaders(graph, b)
  prove graph.node(a).operator == graph.node(b).operator
}

pub proof fn rebuilt_has_no_two_alike(graph: Graph) {
  require graph.is_valid(), graph.is_rebuilt()
  claim graph.has_no_two_alike()

  prove every a: NodeId {
    every b: NodeId {
      if graph.table.has(a) and graph.table.has(b) and graph.are_alike(a, b) { a == b }
    }
  } by {
    alike_are_one(graph, a, b)
  }
}

proof fn stays_laid_out(
  before: Graph,
  after: Graph,
  key: Key,
  more: [ClassIndex],
  class: ClassIndex,
) {
  require before.is_laid_out(), before.fits(key, more), after.operators == before.operators
  require after.has_appended(before, key, more, class)
  claim after.is_laid_out()
}

proof fn same_counts(nodes: [Node], others: [Node], state: State) {
  require nodes.size == others.size
  require every id in 0..nodes.size { (nodes[id].state == state) == (others[id].state == state) }
  claim nodes.count(node => node.state == state) == others.count(node => node.state == state)
}

proof fn same_nodes_stay_stored(before: Graph, after: Graph) {
  require before.is_laid_out(), before.is_hashed(), before.is_distinct(), before.is_counted()
  require after.has_same_nodes(before),
    after.operators == before.operators,
    identical(after.table, before.table)
  require after.stored_count == before.stored_count, after.duplicate_count == before.duplicate_count
  claim after.is_laid_out(), after.is_hashed(), after.is_distinct(), after.is_counted()

  same_counts(before.nodes, after.nodes, :extension)
  same_counts(before.nodes, after.nodes, :duplicate)
}

proof fn same_nodes_stay_sound(before: Graph, after: Graph) {
  require before.is_sound(), differ_only_in_marks(after.nodes, before.nodes)
  require after.more_operands == before.more_operands, identical(after.table, before.table)
  require after.has_same_lists(before), after.has_same_operators(before)
  require after.stored_count == before.stored_count, after.duplicate_count == before.duplicate_count
  claim after.is_sound() and after.keeps(before)

  unfold before.is_sound()
  same_nodes_stay_stored(before, after)
  numbers_stay(before, after, no_node)
  all_are_kept(before, after, no_node, no_node)
  prove every use: Use { after.lists_use(use) } by { prove before.lists_use(use) }
}

proof fn duplicate_stays_sound(before: Graph, after: Graph, id: NodeId) {
  require before.is_sound(), before.node(id).is_live(), before.number(id) is none
  require after.nodes
    == before.nodes.with_item_at(id, Node { ..before.node(id), state: :duplicate })
  require after.more_operands == before.more_operands
  require after.has_rehashed(before, id), not after.table.has(id), after.has_room()
  require after.has_same_lists(before), after.has_same_operators(before)
  require after.stored_count == before.stored_count,
    after.duplicate_count == before.duplicate_count + 1
  claim after.is_sound()

  unfold before.is_sound()
  numbers_stay(before, after, no_node)
  prove every at in 1..before.nodes.size { after.is_in_place(at) }

  prove every use: Use { after.lists_use(use) } by { prove before.lists_use(use) }
}

proof fn refreshed_stays_stored(
  before: Graph,
  after: Graph,
  id: NodeId,
  key: Key,
  more: [ClassIndex],
) {
  require before.is_laid_out(), before.is_hashed(), before.is_distinct(), before.is_counted()
  require before.node(id).is_live(),
    after.has_refreshed(before, id, key, more),
    before.fits(key, more)
  require every other: NodeId {
    other == id or not (before.node(other).is_live() and before.has_form(other, key, more))
  }

  require after.has_rehashed(before, id),
    after.table.hash_for(id) == hash_up_to(key, more, more.size)
  require after.operators == before.operators
  require after.stored_count == before.stored_count, after.duplicate_count == before.duplicate_count
  claim after.is_laid_out(), after.is_hashed(), after.is_distinct(), after.is_counted()

  prove before.is_in_place(id)
  prove every at in 1..before.nodes.size { after.is_in_place(at) }

  same_counts(before.nodes, after.nodes, :extension)
  same_counts(before.nodes, after.nodes, :duplicate)
}

proof fn refreshed_stays_listed(
  before: Graph,
  after: Graph,
  id: NodeId,
  key: Key,
  more: [ClassIndex],
) {
  require before.is_laid_out(), before.is_listed(), before.node(id).is_live()
  require after.has_refreshed(before, id, key, more), after.has_same_lists(before)
  require key.first == before.leader(before.node(id).operands[0])
  require key.second == before.leader(before.node(id).operands[1])
  require more.size == before.more(id).size
  require every at, operand in more { operand == before.leader(before.more(id)[at]) }
  claim after.is_listed()
  claim if after.operators == before.operators { after.has_nodes_of(before, no_node) }

  prove every use: Use { after.lists_use(use) } by { prove before.lists_use(use) }
}
