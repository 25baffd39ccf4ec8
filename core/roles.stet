// What part each operator plays in the rules' left sides.

import ./bound_rule { BoundRule }
import ./graph { Graph, OperatorId }

// A set of inner operators, which are those that some left side has below its root. If there are
// more of them than bits, some share one.
internal type Kinds = u16

const kind_bits = 15

internal const no_rank: u32 = 0xffff_ffff

internal data Role {
  // An inner operator's bit, or else 0.
  kind: Kinds = 0,
  // An inner operator's position in Roles.inner.
  rank: u32 = no_rank,
}

internal type Roles {
  internal readonly of: List<Role>,
  // The inner operators. The compound ones, which have operands, come before the constants.
  internal readonly inner: List<OperatorId> = [],
  internal readonly compound_count: Size = 0,
  internal readonly compound_kinds: Kinds = 0,
  internal readonly has_wide_inner: Bool = false,
  // For each bit of Kinds, how many compound operators have an earlier bit.
  internal readonly first_ranks: [u32; kind_bits + 2] = [0; kind_bits + 2],
  // The longest reach of any rule.
  internal readonly reach: Size = 0,
  // Whether some left side is just a variable.
  internal readonly has_variable_side: Bool = false,
}

internal fn Roles.new(graph: Graph, rules: [BoundRule]) -> Roles {
  var roles = Roles { of: List.filled(graph.operators.size, Role {}) }
  for bound in rules {
    for depth in 1..bound.searched.size {
      operator = bound.searched[depth]
      if replace(edit roles.of[operator].rank, 0) == no_rank { roles.inner.push(operator) }
    }

    roles.reach = max(roles.reach, bound.rule.reach)
    if bound.rule.shape == :variable { roles.has_variable_side = true }
  }

  roles.inner.sort_by(operator => graph.operators[operator].arity == 0)
  for rank, operator in roles.inner {
    (bit, arity) =
      (rank * kind_bits / max(roles.inner.size, kind_bits), graph.operators[operator].arity)
    roles.of[operator] = Role { kind: Kinds(1 << bit), rank: u32(rank) }
    if arity == 0 { continue }
    roles.compound_count += 1
    roles.compound_kinds |= Kinds(1 << bit)
    roles.has_wide_inner = roles.has_wide_inner or arity > 2
    roles.first_ranks[bit + 1..].fill(u32(rank + 1))
  }

  roles
}

// An operator that a calculation or a caller has added since is in no left side.
internal fn Roles.grow_to(edit self, operator_count: Size) { @of.grow_to(operator_count, Role {}) }

// Sums up a node's first two operands, so that one test rules out most of the nodes where a left
// side can't start. It has the kinds in each operand's class, and the two bits below.
internal type Signature = u32

internal const same_operands: Signature = 0x8000
internal const always: Signature = 0x8000_0000

internal inline fn signature_of(first: Kinds, second: Kinds) -> Signature {
  Signature(first) | (Signature(second) << 16)
}

// What a left side asks of the signature of its root.
internal data Filter {
  // A fresh root needs all of these.
  all: Signature = 0,
  // Any other has a signature of just the fresh nodes below it, and needs one of these.
  any_fresh: Signature = 0,
}

internal fn Roles.filter_for(self, bound: BoundRule) -> Filter {
  rule = bound.rule
  root = rule.searches.first() else return Filter {}
  var kinds: Signature = 0
  for depth, search in rule.searches {
    kind = @of[bound.searched[depth]].kind
    if search.register == root.first { kinds |= signature_of(kind, 0) }
    if search.register == root.second { kinds |= signature_of(0, kind) }
  }

  is_seen_whole = rule.reach == 0 or (rule.reach == 1 and root.operands.size <= 2)
  Filter {
    all: kinds | (if root.first == root.second { same_operands } else { 0 }),
    any_fresh: if is_seen_whole { kinds } else { always },
  }
}
