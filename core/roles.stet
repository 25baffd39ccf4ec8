// What part each operator plays in the rules' left sides.

import ./graph { Graph, OperatorId }
import ./rule { Rule }

// A set of inner operators, which are those that some left side has below its root. If there are
// more of them than bits, some share one.
internal type Kinds = u16

const kind_bits = 15

internal const no_rank: u32 = 0xffff_ffff

internal data Role {
  // An inner operator's bit, or else 0.
  kind: Kinds = 0,
  // An inner operator's place among the others. Constants come last.
  rank: u32 = no_rank,
  // Its place among the operators that some left side has at its root.
  root_rank: u32 = no_rank,
}

internal type Roles {
  internal readonly of: List<Role>,
  internal readonly root_count: Size = 0,
  internal readonly inner_count: Size = 0,
  // The inner operators that have operands come first. This is how many there are.
  internal readonly compound_count: Size = 0,
  internal readonly compound_kinds: Kinds = 0,
  // The longest reach of any rule.
  internal readonly reach: Size = 0,
}

// Takes the operator of each step of each rule, in order.
internal fn Roles.new(graph: Graph, rules: [Rule], operators: [OperatorId]) -> Roles {
  var roles = Roles { of: List.filled(graph.operators.size, Role {}) }
  var inner = List<OperatorId>(), at = 0
  for rule in rules {
    for depth, operator in operators[at..at + rule.searches.size] {
      edit role = roles.of[operator]
      if depth > 0 {
        if replace(edit role.rank, 0) == no_rank { inner.push(operator) }
      } else if role.root_rank == no_rank {
        role.root_rank = u32(roles.root_count)
        roles.root_count += 1
      }
    }

    roles.reach = max(roles.reach, rule.reach)
    at += rule.step_count()
  }

  inner.sort_by(operator => graph.operators[operator].arity == 0)
  roles.inner_count = inner.size
  for rank, operator in inner {
    kind = Kinds(1 << (rank * kind_bits / max(inner.size, kind_bits)))
    roles.of[operator] = Role { ..roles.of[operator], kind, rank: u32(rank) }
    if graph.operators[operator].arity > 0 {
      roles.compound_count += 1
      roles.compound_kinds |= kind
    }
  }

  roles
}

// Returns the first rank that has this bit or a later one.
internal inline fn Roles.first_rank(self, bit: Int) -> Int {
  min((bit * max(@inner_count, kind_bits)).ceil_div(kind_bits), @compound_count)
}

// Sums up a node's first two operands, so that one test rules out most of the nodes where a left
// side can't start. It has the kinds in each operand's class, and the two bits below.
internal type Signature = u32

internal const same_operands: Signature = 0x8000
internal const always: Signature = 0x8000_0000

internal inline fn signature_of(first: Kinds, second: Kinds) -> Signature {
  Signature(first) | (Signature(second) << 16)
}

// What a left side asks of the signature of its root.
internal data Filter {
  // A fresh root needs all of these.
  all: Signature = 0,
  // Any other has a signature of just the fresh nodes below it, and needs one of these.
  any_fresh: Signature = 0,
}

internal fn Roles.filter_for(self, rule: Rule, operators: [OperatorId]) -> Filter {
  root = rule.searches.first() else return Filter {}
  var kinds: Signature = 0
  for depth, search in rule.searches {
    kind = @of[operators[depth]].kind
    if search.register == root.first { kinds |= signature_of(kind, 0) }
    if search.register == root.second { kinds |= signature_of(0, kind) }
  }

  is_seen_whole = rule.reach == 0 or (rule.reach == 1 and root.operands.size <= 2)
  Filter {
    all: kinds | (if root.first == root.second { same_operands } else { 0 }),
    any_fresh: if is_seen_whole { kinds } else { always },
  }
}
