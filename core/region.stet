// The part of the graph where a round can find new matches.
//
// A new match has a node that changed in the last round, which is called fresh. So it starts at
// most `reach` steps above a fresh node. Looking only there keeps a round that changes little
// cheap, however large the graph is.

import ./graph { ClassIndex, Graph, Node, Use, no_class, no_use, user_of, uses_end }
import ./node_table { NodeId, no_node }
import ./roles { Kinds, Role, Roles, Signature, always, signature_of }

// The inner operators that a class has, and those that its fresh members have.
internal data ClassKinds { all: Kinds = 0, fresh: Kinds = 0 }

// Where a class's lists started, in the last round that climbed from it. A list only grows at its
// front until its class loses a merge, so an old front gives the list as it was then.
internal data Fronts { round: u32 = 0, members: NodeId = no_node, uses: Use = no_use }

internal type Mark = unmarked | fresh | above

internal type Region {
  round: u32 = 1,
  internal readonly marks: List<Mark> = [],
  internal readonly kinds: List<ClassKinds> = [],
  // The kinds that any class has.
  internal readonly present: Kinds = 0,
  internal readonly fronts: List<Fronts> = [],
  // The fresh nodes, and then those above them.
  internal readonly nodes: List<NodeId> = [],
  internal readonly fresh_count: Size = 0,
  // The classes that have a fresh node with an inner operator.
  climbed: List<ClassIndex> = [],
} where fronts.size == kinds.size

internal fn Region.new() -> Region { Region {} }

// Starts a round. `wanted` has the `any_fresh` bits of all the rules that are still running.
internal fn Region.refill(edit self, edit graph: Graph, roles: Roles, wanted: Signature) {
  proved require graph.is_valid() and graph.is_rebuilt()
  claim graph.is_valid() and graph.keeps(old graph)

  // An idle round isn't counted, so no number of calls can make this overflow.
  if not graph.changed.is_empty() { @round += 1 }
  if @nodes.size > @marks.size / 32 {
    @marks.fill(:unmarked)
  } else {
    for id in @nodes { @marks[id] = :unmarked }
  }

  for class in @climbed { @kinds[class].fresh = 0 }
  old_class_limit = @kinds.size
  @marks.grow_to(graph.nodes.size, :unmarked)
  @kinds.grow_to(graph.class_limit(), ClassKinds {})
  @fronts.grow_to(graph.class_limit(), Fronts {})
  graph.take_changed(edit @nodes)
  @fresh_count = @nodes.size

  @climbed.grow_to(min(@nodes.size, @kinds.size) + 1, no_class)
  count = note_fresh(graph.nodes, roles.of, @nodes, edit @marks, edit @kinds, edit @climbed)
  @climbed.truncate(count)
  @climb_from_fresh(graph, old_class_limit, wanted)
  if wanted & always != 0 { @climb_further(graph, roles) }
}

// Marks the fresh nodes, and adds their kinds to their classes. Lists each class that gets one, and
// returns how many do.
fn note_fresh(
  nodes: [Node],
  roles: [Role],
  fresh: [NodeId],
  edit marks: [Mark],
  edit kinds: [ClassKinds],
  edit climbed: [ClassIndex],
) -> Size {
  require marks.size == nodes.size

  var count = 0
  for id in fresh {
    (kind, class) = (roles[nodes[id].operator].kind, nodes[id].class)
    marks[id] = :fresh
    before = kinds[class]
    kinds[class] = ClassKinds { all: before.all | kind, fresh: before.fresh | kind }
    climbed[count] = class
    count += Int((before.fresh == 0) & (kind != 0))
  }

  count
}

fn Region.climb_from_fresh(edit self, graph: Graph, old_class_limit: Size, wanted: Signature) {
  proved require graph.is_valid()

  // A node's place depends on every class that's climbed before it's reached, but on no later one.
  last_useful = @climbed.find_last_where(class => {
    (signature_of(@kinds[class].fresh, @kinds[class].fresh) | always) & wanted != 0
  }) else -1

  for at, class in @climbed {
    @present |= @kinds[class].fresh
    (members, uses) = graph.fronts(class)
    before = replace(edit @fronts[class], Fronts { round: @round, members, uses })

    // A use that has arrived since the last round began is fresh, and so is listed already.
    if class >= old_class_limit or at > last_useful { continue }
    add_users(
      graph,
      if Int(before.round) + 1 == @round { before.uses } else { uses },
      edit @marks,
      edit @nodes,
    )
  }
}

fn Region.climb_further(edit self, graph: Graph, roles: Roles) {
  proved require graph.is_valid()

  var level_start = @fresh_count
  for _ in 1..roles.reach {
    level_end = @nodes.size
    for at in level_start..level_end {
      node = graph.nodes[@nodes[at]]
      if roles.of[node.operator].kind == 0 or @fronts[node.class].round == @round { continue }
      (members, uses) = graph.fronts(node.class)
      @fronts[node.class] = Fronts { round: @round, members, uses }
      add_users(graph, uses, edit @marks, edit @nodes)
    }

    level_start = level_end
  }
}

inline fn add_users(graph: Graph, uses: Use, edit marks: [Mark], edit nodes: List<NodeId>) {
  proved require graph.is_valid()

  var use = uses
  while use != no_use {
    decreases graph.use_lists.distance(use)

    proof uses_end(graph, use)
    user = user_of(graph.nodes, use)
    use = graph.next_use(use)

    // A branch here would go either way at random.
    is_new = (graph.nodes[user].state != :duplicate) & (marks[user] == :unmarked)
    marks[user] = if is_new { :above } else { marks[user] }
    nodes.push(user)
    nodes.truncate(nodes.size - Int(not is_new))
  }
}

// Returns each fresh node's class, in the order that a left side which is just a variable takes.
internal fn Region.fresh_classes(self, graph: Graph) -> List<ClassIndex> {
  var fresh = @nodes[..@fresh_count].list()
  fresh.sort_by_int(id => graph.nodes[id].operator)
  fresh.map(id => graph.nodes[id].class)
}
