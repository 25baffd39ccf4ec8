// A copy of the members that classes had when a round began, sorted by operator.
//
// A class is copied when a rule first asks for it, or just before the graph disturbs it. Once the
// budget has stopped the rules that make the graph grow, most classes never are.

import ./entries { Entries, Span, first_of }
import ./graph { ClassIndex, Graph, Key, members_end, no_class, no_more }
import ./node_table { NodeId, no_node }
import ./region { Mark, Region }
import ./roles { Role, Roles, no_rank }

// A class's members that have one operator. They end where the next group starts.
data Group { rank: u32, start: u32, fresh_end: u32 }

data Constant { class: ClassIndex, is_fresh: Bool }

// A member on its way to being an entry. Its key is twice its rank, plus 1 unless it's fresh.
data Unsorted { key: u32, first: u32, second: ClassIndex }

const not_copied: u32 = 0xffff_ffff

internal type Members {
  first_groups: List<u32> = [],
  copied: List<ClassIndex> = [],
  groups: List<Group> = [],
  // The first entry has no operands, and stands for every constant.
  internal readonly entries: Entries = Entries {},
  entry_count: u32 = 0,
  // For each inner operator without operands, in order of rank.
  constants: List<Constant> = [],
  // Scratch space for sorting. There's a count for each key, which is 0 between uses.
  unsorted: List<Unsorted> = [],
  counts: List<u32>,
}

internal fn Members.new(roles: Roles) -> Members {
  Members { counts: List.filled(2 * roles.compound_count + 2, 0) }
}

internal fn Members.refill(edit self, graph: Graph, roles: Roles, region: Region) {
  for class in @copied { @first_groups[class] = not_copied }
  @first_groups.grow_to(graph.class_limit(), not_copied)
  @copied.clear()
  @groups.clear()
  @entries.wide.clear()
  @entries.make_room(1)
  @entry_count = 1
  @constants.clear()
  for operator in roles.inner[roles.compound_count..] {
    id = graph.node_with(Key { operator, first: no_class, second: no_class }, no_more)
    @constants.push(Constant { class: graph.nodes[id].class, is_fresh: region.marks[id] == :fresh })
  }
}

// Copies a leader's members, if a rule could still ask for them.
internal inline fn Members.preserve(
  edit self,
  graph: Graph,
  roles: Roles,
  region: Region,
  class: ClassIndex,
) {
  proved require graph.is_sound()

  if class >= region.kinds.size or region.kinds[class].all & roles.compound_kinds == 0 { return }
  if @first_groups[class] == not_copied { @copy_class(graph, roles, region, class) }
}

// Returns a class's members that have an inner operator.
internal inline fn Members.having(
  edit self,
  graph: Graph,
  roles: Roles,
  region: Region,
  class: ClassIndex,
  role: Role,
) -> Span {
  proved require graph.is_sound()

  if role.rank >= roles.compound_count {
    constant = @constants[role.rank - roles.compound_count]
    if constant.class != class { return Span {} }
    return Span { start: 0, fresh_end: u32(constant.is_fresh), end: 1 }
  }

  kinds = region.kinds[class].all
  if kinds & role.kind == 0 { return Span {} }
  if @first_groups[class] == not_copied { @copy_class(graph, roles, region, class) }

  // Each earlier kind has a group, and only has more if operators share it.
  var at = @first_groups[class] + (kinds & (role.kind - 1)).count_ones()
  while @groups[at].rank < role.rank { at += 1 }
  group = @groups[at]
  if group.rank != role.rank { return Span {} }
  Span { start: group.start, fresh_end: group.fresh_end, end: @groups[at + 1].start }
}

fn Members.copy_class(edit self, graph: Graph, roles: Roles, region: Region, class: ClassIndex) {
  proved require graph.is_sound()

  var id = region.fronts[class].members, count = 0
  while id != no_node {
    decreases graph.member_lists.distance(id)

    if count == @unsorted.size {
      @unsorted.grow_by(count / 2 + 64, Unsorted { key: 0, first: 0, second: 0 })
    }

    count += list_members(
      graph,
      roles.of,
      region.marks,
      edit id,
      edit @unsorted[count..],
      edit @counts,
    )
  }

  // Each count is replaced by the position for the next member with that key.
  first_group = @groups.size
  var kinds = region.kinds[class].all & roles.compound_kinds, end = @entry_count
  while kinds != 0 {
    bit = kinds.trailing_zeros()
    kinds &= kinds - 1
    for rank in Int(roles.first_ranks[bit])..roles.first_ranks[bit + 1] {
      (fresh, others) = (@counts[2 * rank], @counts[2 * rank + 1])
      if fresh + others == 0 { continue }
      @groups.push(Group { rank: u32(rank), start: end, fresh_end: end + fresh })
      (@counts[2 * rank], @counts[2 * rank + 1]) = (end, end + fresh)
      end += fresh + others
    }
  }

  @entries.make_room(end)
  place(@unsorted[..count], edit @counts, edit @entries.firsts[..end], edit @entries.seconds[..end])
  for group in @groups[first_group..] {
    key = 2 * Int(group.rank)
    if roles.has_wide_inner and graph.operators[roles.inner[group.rank]].arity > 2 {
      @entries.spell_out(graph, group.start, @counts[key + 1])
    }

    (@counts[key], @counts[key + 1]) = (0, 0)
  }

  @groups.push(Group { rank: no_rank, start: end, fresh_end: end })
  @first_groups[class] = u32(first_group)
  @copied.push(class)
  @entry_count = end
}

// Follows a list of members until it ends or `unsorted` is full, and returns how many were kept.
fn list_members(
  graph: Graph,
  roles: [Role],
  marks: [Mark],
  edit next: NodeId,
  edit unsorted: [Unsorted],
  edit counts: [u32],
) -> Size {
  proved require graph.is_sound() and next != no_node and not unsorted.is_empty()
  claim graph.member_lists.distance(next) < graph.member_lists.distance(old next)
  claim result <= unsorted.size

  nodes = graph.nodes[..]
  var id = next, count = 0

  // The last two counts take the operators that aren't copied, and stay at 0.
  unused = u32(counts.size - 2) / 2
  while id != no_node and count < unsorted.size {
    decreases graph.member_lists.distance(id)

    proof members_end(graph, id)
    node = nodes[id]
    key = 2 * min(roles[node.operator].rank, unused) + u32(marks[id] != :fresh)
    is_kept = (node.state != :duplicate) & (key < 2 * unused)
    unsorted[count] = Unsorted { key, first: first_of(id, node), second: node.operands[1] }
    counts[key] += u32(is_kept)
    count += Int(is_kept)
    id = node.next_member
  }

  next = id
  count
}

inline fn place(
  unsorted: [Unsorted],
  edit positions: [u32],
  edit firsts: [u32],
  edit seconds: [ClassIndex],
) {
  for member in unsorted {
    at = positions[member.key]
    (firsts[at], seconds[at]) = (member.first, member.second)
    positions[member.key] = at + 1
  }
}
