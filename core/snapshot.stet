// The graph as it was when a round began, laid out for matching.
//
// Rules search this and change the graph itself. So matches can be applied as they're found, and
// needn't all be stored. They can far outnumber the nodes.

import ./entries { Span }
import ./graph { ClassIndex, Graph, OperatorId }
import ./members { Members }
import ./region { Region }
import ./roles { Filter, Role, Roles, Signature, same_operands, signature_of }
import ./roots { Roots, Wanted }
import ./round_numbers { RoundNumbers }

internal type Snapshot {
  internal readonly roles: Roles,
  internal readonly region: Region,
  internal readonly roots: Roots,
  internal readonly members: Members,
  internal numbers: RoundNumbers,
  // The matches of a left side that's just a variable, if any rule has one.
  internal readonly fresh_classes: List<ClassIndex> = [],
}

internal fn Snapshot.new(take roles: Roles, take numbers: RoundNumbers) -> Snapshot {
  Snapshot {
    region: Region.new(),
    roots: Roots.new(roles.of.size),
    members: Members.new(roles),
    roles,
    numbers,
  }
}

// Starts a round, for rules that start with these operators.
internal fn Snapshot.refill(edit self, edit graph: Graph, wanted: [Wanted]) {
  proved require graph.is_valid() and graph.is_rebuilt()
  claim graph.is_valid() and graph.keeps(old graph)

  if graph.operators.size > @roles.of.size {
    @roles.grow_to(graph.operators.size)
    @roots.grow_to(graph.operators.size)
  }

  var any_fresh: Signature = 0
  for want in wanted { any_fresh |= want.any_fresh }
  @region.refill(edit graph, @roles, any_fresh)
  @roots.refill(graph, @region, wanted)
  @members.refill(graph, @roles, @region)
  if @roles.has_variable_side { @fresh_classes = @region.fresh_classes(graph) }
}

// Returns false if a left side with this root and this filter plainly has no match.
internal inline fn Snapshot.may_match(self, root: OperatorId, filter: Filter) -> Bool {
  possible = signature_of(@region.present, @region.present) | same_operands
  (@roots.spans[root].start < @roots.spans[root].end) & (filter.all & ~possible == 0)
}

// The graph must not relink a leader's members, or rehash one, until this has been called.
internal inline fn Snapshot.preserve(edit self, graph: Graph, class: ClassIndex) {
  proved require graph.is_sound()

  @members.preserve(graph, @roles, @region, class)
}

internal inline fn Snapshot.members_with(
  edit self,
  graph: Graph,
  class: ClassIndex,
  role: Role,
) -> Span {
  proved require graph.is_sound()

  @members.having(graph, @roles, @region, class, role)
}
