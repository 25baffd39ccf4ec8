// The graph as it was when a round began, laid out for matching.
//
// Rules search this and change the graph itself. So matches can be applied as they're found, and
// needn't all be stored. They can far outnumber the nodes.
//
// A new match has a node that changed in the last round, which is called fresh. So it starts at
// most `reach` steps above a fresh node, and only the nodes there are copied as roots. That keeps a
// round that changes little cheap, however large the graph is. A class's members are copied when a
// rule first asks for them, or just before the graph disturbs them, and most never are.

import hint
import ./graph { ClassNumber, Graph, OperatorId, Use, no_class, no_use }
import ./node_table { NodeId, no_node }
import ./roles { Filter, Kinds, Roles, Signature, always, no_rank, same_operands, signature_of }
import ./rows { batch_size, run_size }

// The entries of some nodes that have one operator. The fresh ones come first.
internal data Span { start: u32 = 0, fresh_end: u32 = 0, end: u32 = 0 }

// The operands of copied nodes. A wide node's `first` is where its operands start in Snapshot.wide.
// Each list has `run_size` entries to spare, so that a run can be read from any position.
internal data Entries { firsts: List<ClassNumber> = [], seconds: List<ClassNumber> = [] }

// A class's members that have one operator. They end where the next group starts.
data Group { rank: u32, start: u32, fresh_end: u32 }

data ClassKinds { all: Kinds = 0, fresh: Kinds = 0 }

const not_copied: u32 = 0xffff_ffff

// A list only grows at its front until its class loses a merge, so an old front gives the old list.
data ClassView {
  // The last round that climbed from this class, and the fronts of its lists then.
  climbed: u32 = 0,
  members: NodeId = no_node,
  uses: Use = no_use,
  first_group: u32 = not_copied,
}

data Constant { class: ClassNumber = no_class, fresh_round: u32 = 0 }

type Mark = unmarked | fresh | gathered

// A member on its way to being an entry. Its key is twice its rank, plus 1 unless it's fresh.
data Member { key: u32, id: NodeId }

internal type Snapshot {
  internal readonly roles: Roles,
  round: u32 = 1,
  marks: List<Mark> = [],
  kinds: List<ClassKinds> = [],
  // The kinds that any class has.
  present: Kinds = 0,
  views: List<ClassView> = [],
  constants: List<Constant>,
  // The fresh nodes, and then the others at which a new match may start.
  gathered: List<NodeId> = [],
  fresh_count: Size = 0,
  climbed: List<ClassNumber> = [],
  copied: List<ClassNumber> = [],
  root_spans: List<Span>,
  internal readonly roots: Entries = Entries {},
  internal readonly root_classes: List<ClassNumber> = [],
  internal readonly signatures: List<Signature> = [],
  groups: List<Group> = [],
  // The first entry has no operands, and stands for every constant.
  internal readonly members: Entries = Entries {},
  member_count: u32 = 0,
  internal readonly wide: List<ClassNumber> = [],
  // Scratch space for sorting a class's members. The counts are 0 between uses.
  unsorted: List<Member> = [],
  counts: List<u32>,
}

internal fn Snapshot.new(take roles: Roles) -> Snapshot {
  Snapshot {
    constants: List.filled(roles.inner_count, Constant {}),
    root_spans: List.filled(roles.root_count, Span {}),
    counts: List.filled(2 * roles.compound_count, 0),
    roles,
  }
}

// Starts a round. For each root operator, `wanted` has the `any_fresh` bits of the rules that are
// still running, or none if there are no such rules.
internal fn Snapshot.refill(edit self, edit graph: Graph, wanted: [Signature?]) {
  require graph.is_rebuilt()

  @forget_round()
  known_classes = @views.size
  @marks.grow_to(graph.nodes.size, :unmarked)
  @kinds.grow_to(graph.class_limit(), ClassKinds {})
  @views.grow_to(graph.class_limit(), ClassView {})
  graph.take_changed(edit @gathered)
  @fresh_count = @gathered.size
  @note_fresh(graph)
  @gather_upward(graph, known_classes, wanted)
  @copy_roots(graph, wanted)
}

fn Snapshot.forget_round(edit self) {
  @round += 1
  for id in @gathered { @marks[id] = :unmarked }
  for class in @climbed { @kinds[class].fresh = 0 }
  for class in @copied { @views[class].first_group = not_copied }
  @copied.clear()
  @groups.clear()
  @wide.clear()
  @member_count = 1
  @members.grow_to(1)
}

// Records each fresh node's kind in its class, and lists the classes that gain one as climbed.
fn Snapshot.note_fresh(edit self, graph: Graph) {
  hint.no_inline()

  @root_spans.fill(Span {})
  @climbed.grow_to(min(@gathered.size, @views.size) + 1, no_class)
  var count = 0, present = @present
  for id in @gathered {
    node = graph.nodes[id]
    role = @roles.of[node.operator]
    @marks[id] = :fresh
    if role.root_rank != no_rank { @root_spans[role.root_rank].fresh_end += 1 }
    if node.operands[0] == no_class and role.kind != 0 {
      @constants[role.rank] = Constant { class: node.class, fresh_round: @round }
    }

    present |= role.kind
    edit kinds = @kinds[node.class]
    @climbed[count] = node.class
    count += Int((kinds.fresh == 0) & (role.kind != 0))
    kinds = ClassKinds { all: kinds.all | role.kind, fresh: kinds.fresh | role.kind }
  }

  @climbed.truncate(count)
  @present = present
}

// Gathers the nodes that a left side could have above the fresh ones, one level at a time.
fn Snapshot.gather_upward(edit self, graph: Graph, known_classes: Size, wanted: [Signature?]) {
  hint.no_inline()

  // A node's place depends on every class that's climbed before it's gathered, but on no later one.
  var any_fresh: Signature = 0
  for bits in wanted { any_fresh |= bits else 0 }
  last_useful = @climbed.find_last_where(class => {
    (signature_of(@kinds[class].fresh, @kinds[class].fresh) | always) & any_fresh != 0
  }) else -1

  var level_start = @gathered.size
  for at, class in @climbed {
    edit view = @views[class]
    (members, uses) = graph.fronts(class)

    // A use that has arrived since the last round began is fresh, so it's gathered already.
    old_uses = if view.climbed == @round - 1 { view.uses } else { uses }
    view = ClassView { climbed: @round, members, uses }
    if class < known_classes and at <= last_useful {
      gather(graph, old_uses, edit @marks, edit @gathered)
    }
  }

  if any_fresh & always == 0 { return }
  for _ in 1..@roles.reach {
    level_end = @gathered.size
    for at in level_start..level_end {
      node = graph.nodes[@gathered[at]]
      edit view = @views[node.class]
      if @roles.of[node.operator].kind == 0 or view.climbed == @round { continue }
      (members, uses) = graph.fronts(node.class)
      view = ClassView { climbed: @round, members, uses }
      gather(graph, uses, edit @marks, edit @gathered)
    }

    level_start = level_end
  }
}

inline fn gather(graph: Graph, uses: Use, edit marks: [Mark], edit gathered: List<NodeId>) {
  graph.each_user_from(uses, (user, is_live) => {
    is_new = is_live & (marks[user] == :unmarked)
    marks[user] = if is_new { :gathered } else { marks[user] }
    gathered.push(user)
    gathered.truncate(gathered.size - Int(not is_new))
  })
}

// Sorts the gathered nodes by operator, leaving out those at which no running rule could start.
fn Snapshot.copy_roots(edit self, graph: Graph, wanted: [Signature?]) {
  hint.no_inline()

  // Each span's `fresh_end` and `end` first count its two parts, and then are where they've got to.
  var kept = @fresh_count
  for at in @fresh_count..@gathered.size {
    id = @gathered[at]
    node = graph.nodes[id]
    @marks[id] = :unmarked
    rank = @roles.of[node.operator].root_rank
    if rank == no_rank { continue }
    is_wanted = @fresh_signature(node.operands) & (wanted[rank] else 0) != 0
    @gathered[kept] = id
    kept += Int(is_wanted)
    @root_spans[rank].end += u32(is_wanted)
  }

  @gathered.truncate(kept)
  var total: u32 = 0
  for rank, edit span in @root_spans {
    (fresh, others) = if wanted[rank] is none { (0, 0) } else { (span.fresh_end, span.end) }
    span = Span { start: total, fresh_end: total, end: total + fresh }
    total += fresh + others
  }

  @roots.grow_to(total)
  @root_classes.grow_to(total + run_size, no_class)
  @signatures.grow_to(total + batch_size, 0)
  for at, id in @gathered {
    node = graph.nodes[id]
    rank = @roles.of[node.operator].root_rank
    if rank == no_rank or wanted[rank] is none { continue }
    edit span = @root_spans[rank]
    var place: u32 = 0, signature: Signature = 0
    if at < @fresh_count {
      place = span.fresh_end
      span.fresh_end += 1
      [first, second] = node.operands
      signature = signature_of(@kinds[first].all, @kinds[second].all)
        | (if first == second { same_operands } else { 0 })
    } else {
      place = span.end
      span.end += 1
      signature =
        signature_of(@kinds[node.operands[0]].fresh, @kinds[node.operands[1]].fresh) | always
    }

    @signatures[place] = signature
    @root_classes[place] = node.class
    @roots.put(place, graph, id, edit @wide)
  }
}

inline fn Snapshot.fresh_signature(self, operands: [ClassNumber; 2]) -> Signature {
  signature_of(@kinds[operands[0]].fresh, @kinds[operands[1]].fresh) | always
}

inline fn Entries.grow_to(edit self, count: Size) {
  if @firsts.size >= count + run_size { return }
  size = count + run_size + min(count, 1024)
  @firsts.grow_to(size, no_class)
  @seconds.grow_to(size, no_class)
}

inline fn Entries.put(edit self, at: Int, graph: Graph, id: NodeId, edit wide: List<ClassNumber>) {
  node = graph.nodes[id]
  @firsts[at] = if node.is_wide { copy_wide(graph, id, edit wide) } else { node.operands[0] }
  @seconds[at] = node.operands[1]
}

fn copy_wide(graph: Graph, id: NodeId, edit wide: List<ClassNumber>) -> u32 {
  hint.no_inline()

  start = u32(wide.size)
  graph.each_operand(id, operand => wide.push(operand))
  start
}

// Returns the roots that have an operator which some left side starts with.
internal inline fn Snapshot.roots_with(self, operator: OperatorId) -> Span {
  @root_spans[@roles.of[operator].root_rank]
}

// Returns false if a left side with this root and this filter plainly has no match.
internal inline fn Snapshot.may_match(self, root: OperatorId, filter: Filter) -> Bool {
  span = @roots_with(root)
  (span.start < span.end) & (filter.all & ~(signature_of(@present, @present) | same_operands) == 0)
}

// Returns the fresh nodes, in the order in which a left side that's just a variable matches them.
internal fn Snapshot.fresh_nodes(self, graph: Graph) -> List<NodeId> {
  var fresh = @gathered[..@fresh_count].list()
  fresh.sort_by_int(id => graph.nodes[id].operator)
  fresh
}

// Copies a leader's members, if a rule could still ask for them. The graph must not relink them or
// rehash one until this has been called.
internal inline fn Snapshot.preserve(edit self, graph: Graph, class: ClassNumber) {
  if class >= @kinds.size or @kinds[class].all & @roles.compound_kinds == 0 { return }
  if @views[class].first_group == not_copied { @copy_members(graph, class) }
}

fn Snapshot.copy_members(edit self, graph: Graph, class: ClassNumber) {
  hint.no_inline()

  var count = 0
  graph.each_member_from(@views[class].members, (id, is_live) => {
    rank = @roles.of[graph.nodes[id].operator].rank
    is_kept = is_live & (rank < @roles.compound_count)
    if count == @unsorted.size { @unsorted.grow_by(count / 2 + 64, Member { key: 0, id }) }
    key = if is_kept { 2 * rank + u32(@marks[id] != :fresh) } else { 0 }
    @unsorted[count] = Member { key, id }
    @counts[key] += u32(is_kept)
    count += Int(is_kept)
  })

  first_group = @groups.size
  @views[class].first_group = u32(first_group)
  @copied.push(class)
  var kinds = @kinds[class].all & @roles.compound_kinds, end = @member_count
  while kinds != 0 {
    bit = kinds.trailing_zeros()
    kinds &= kinds - 1
    for rank in @roles.first_rank(bit)..@roles.first_rank(bit + 1) {
      (fresh, others) = (@counts[2 * rank], @counts[2 * rank + 1])
      if fresh + others == 0 { continue }
      @groups.push(Group { rank: u32(rank), start: end, fresh_end: end + fresh })
      (@counts[2 * rank], @counts[2 * rank + 1]) = (end, end + fresh)
      end += fresh + others
    }
  }

  @members.grow_to(end)
  for member in @unsorted[..count] {
    @members.put(@counts[member.key], graph, member.id, edit @wide)
    @counts[member.key] += 1
  }

  for group in @groups[first_group..] {
    (@counts[2 * group.rank], @counts[2 * group.rank + 1]) = (0, 0)
  }

  @groups.push(Group { rank: no_rank, start: end, fresh_end: end })
  @member_count = end
}

// Returns a class's members that have an inner operator.
internal inline fn Snapshot.members_with(
  edit self,
  graph: Graph,
  class: ClassNumber,
  operator: OperatorId,
) -> Span {
  (role, kinds) = (@roles.of[operator], @kinds[class].all)
  if role.rank >= @roles.compound_count {
    constant = @constants[role.rank]
    if constant.class != class { return Span {} }
    return Span { start: 0, fresh_end: u32(constant.fresh_round == @round), end: 1 }
  }

  if kinds & role.kind == 0 { return Span {} }
  if @views[class].first_group == not_copied { @copy_members(graph, class) }

  // Each earlier kind has a group, and only has more if operators share it.
  var at = @views[class].first_group + (kinds & (role.kind - 1)).count_ones()
  while @groups[at].rank < role.rank { at += 1 }
  group = @groups[at]
  if group.rank != role.rank { return Span {} }
  Span { start: group.start, fresh_end: group.fresh_end, end: @groups[at + 1].start }
}
