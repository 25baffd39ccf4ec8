// Why a class never loses an expression.

part of graph

internal proof fn keeps_itself(graph: Graph) {
  about graph.is_valid()
  claim if graph.is_valid() { graph.keeps(graph) }
}

internal proof fn keeps_in_steps(first: Graph, second: Graph, third: Graph) {
  about second.keeps(first), third.keeps(second)
  claim if second.keeps(first) and third.keeps(second) { third.keeps(first) }
}

// Whether the nodes are an earlier graph's, up to merges, apart from new ones and one that's gone.
spec fn Graph.has_nodes_of(self, before: Graph, gone: NodeId) -> Bool {
  before.operators.is_prefix_of(@operators)
    and @nodes.size >= before.nodes.size
    and (every class: ClassIndex { @leader(before.leader(class)) == @leader(class) })
    and every id in 0..before.nodes.size {
      (was, node) = (before.nodes[id], @nodes[id])
      node.operator == was.operator
        and @leader(node.operands[0]) == @leader(was.operands[0])
        and @leader(node.operands[1]) == @leader(was.operands[1])
        and if was.is_live() {
          @leader(node.class) == @leader(was.class) and (node.is_live() or id == gone)
        }
    }
}

// Whether a node says all that one of an earlier graph's did.
spec fn Graph.stands_for(self, twin: NodeId, before: Graph, id: NodeId) -> Bool {
  @node(twin).is_live()
    and @operator(twin) == before.operator(id)
    and @leader(@node(twin).class) == @leader(before.node(id).class)
    and every at in 0..before.operator(id).arity {
      @operand_class(twin, at) == @leader(before.operand_class(id, at))
    }
}

spec fn Graph.stands_for_all(self, before: Graph, gone: NodeId, twin: NodeId) -> Bool {
  (every class: ClassIndex { @leader(before.leader(class)) == @leader(class) })
    and (every class: ClassIndex { @leader(@leader(class)) == @leader(class) })
    and every id: NodeId {
      if before.node(id).is_live() {
        @stands_for(if id == gone { twin } else { id }, before, id)
      }
    }
}

proof fn term_is_kept(
  before: Graph,
  after: Graph,
  gone: NodeId,
  twin: NodeId,
  terms: [Term],
  at: Int,
  class: ClassIndex,
  later: ClassIndex,
) {
  decreases max(at, 0)
  require after.stands_for_all(before, gone, twin), after.leader(class) == after.leader(later)
  claim if before.holds_term(terms, at, class) { after.holds_term(terms, at, later) }

  if terms.get(at) is some(term) {
    prove every id: NodeId {
      if before.is_root(id, term, class) and before.holds_operands(terms, at, id) {
        after.holds_term(terms, at, later)
      }
    } by {
      kept = if id == gone { twin } else { id }
      prove every position, operand in term.operands {
        after.holds_term(terms, operand, after.operand_class(kept, position))
      } by {
        term_is_kept(
          before,
          after,
          gone,
          twin,
          terms,
          operand,
          before.operand_class(id, position),
          after.operand_class(kept, position),
        )
      }
    }
  }
}

// If a node is gone, `twin` was like it, and their classes have been merged.
proof fn all_are_kept(before: Graph, after: Graph, gone: NodeId, twin: NodeId) {
  require before.is_laid_out(), after.has_leaders(), after.has_nodes_of(before, gone)
  require gone == no_node
    or twin != gone
      and before.node(twin).is_live()
      and before.are_alike(gone, twin)
      and after.leader(before.node(twin).class) == after.leader(before.node(gone).class)
  require after.spent() >= before.spent()
  claim after.keeps(before)

  prove every id: NodeId {
    if before.node(id).is_live() and id != gone { after.stands_for(id, before, id) }
  }

  prove every expr: Expr {
    every at: Int {
      every class: ClassIndex {
        if before.holds_term(expr.terms, at, class) { after.holds_term(expr.terms, at, class) }
      }
    }
  } by {
    term_is_kept(before, after, gone, twin, expr.terms, at, class, class)
  }
}

// A node's operands are its key and its further operands.
proof fn operands_of(graph: Graph, id: NodeId) {
  require graph.is_laid_out(), graph.node(id).is_live()
  claim graph.fits(graph.node(id).key(), graph.more(id))
  claim graph.operand_class(id, 0) == graph.leader(graph.node(id).operands[0])
  claim graph.operand_class(id, 1) == graph.leader(graph.node(id).operands[1])
  claim every at in 2..graph.more(id).size + 2 {
    graph.operand_class(id, at) == graph.leader(graph.more(id)[at - 2])
  }
}

proof fn twin_is_alike(graph: Graph, id: NodeId, twin: NodeId, key: Key, more: [ClassIndex]) {
  require graph.is_laid_out(),
    graph.has_leaders(),
    graph.node(id).is_live(),
    graph.node(twin).is_live()
  require graph.has_form(twin, key, more), key.operator == graph.node(id).operator
  require key.first == graph.leader(graph.node(id).operands[0])
  require key.second == graph.leader(graph.node(id).operands[1])
  require more.size == graph.more(id).size
  require every at, operand in more { operand == graph.leader(graph.more(id)[at]) }
  claim graph.are_alike(id, twin)
}

// Whether a live node of the class has this key and these further operands.
internal spec fn Graph.has_node(self, key: Key, more: [ClassIndex], class: ClassIndex) -> Bool {
  opaque

  any id: NodeId {
    @node(id).is_live() and @has_form(id, key, more) and @node(id).class == class
  }
}

proof fn term_is_held(
  graph: Graph,
  terms: [Term],
  at: Int,
  operator: OperatorId,
  operands: [ClassIndex],
  class: ClassIndex,
) {
  require graph.is_valid(), 0 <= at < terms.size, operands.size == terms[at].operands.size
  require graph.operators.get(operator) is some(known)
    and known.name == terms[at].operator
    and known.arity == operands.size
  require graph.has_node(key_of(operator, operands), more_of(operands), class)
  require every position, operand in terms[at].operands {
    0 <= operand < at
      and graph.is_leader(operands[position])
      and graph.holds_term(terms, operand, operands[position])
  }

  claim graph.holds_term(terms, at, class)

  prove every id: NodeId {
    if graph.node(id).is_live()
        and graph.has_form(id, key_of(operator, operands), more_of(operands))
        and graph.node(id).class == class {
      graph.holds_term(terms, at, class)
    }
  } by {
    operands_of(graph, id)

    prove graph.is_root(id, terms[at], class) and graph.holds_operands(terms, at, id)
  }
}
