// Why laying out an expression's terms keeps what it means.

part of expr

spec fn lists_operands_first(terms: [Term], order: [Int]) -> Bool {
  every turn, at in order {
    terms.get(at) is some(term) and every operand in term.operands { order[..turn].has(operand) }
  }
}

// Whether a term is at its new position, with its operands at theirs.
spec fn is_moved(terms: [Term], moved: [Term], positions: [Int], at: Int) -> Bool {
  terms.get(at) is some(term)
    and positions.get(at) is some(position)
    and moved.get(position) is some(other)
    and other.operator == term.operator
    and other.operands.size == term.operands.size
    and every nth, operand in term.operands { positions.get(operand) == other.operands[nth] }
}

proof fn moved_is_same(terms: [Term], moved: [Term], positions: [Int], at: Int) {
  decreases max(at, 0)
  require are_in_order(terms), are_in_order(moved), is_moved(terms, moved, positions, at)
  require every other, position in positions {
    position == -1 or is_moved(terms, moved, positions, other)
  }

  claim are_same(terms, at, moved, positions[at])

  prove every operand in terms[at].operands {
    are_same(terms, operand, moved, positions[operand])
  } by {
    moved_is_same(terms, moved, positions, operand)
  }
}

// No two of an expression's terms would print the same.
internal proof fn same_are_one(expr: Expr, a: Int, b: Int) {
  decreases max(a, 0)
  claim if are_same(expr.terms, a, expr.terms, b) { a == b }

  if are_same(expr.terms, a, expr.terms, b) {
    (one, other) = (expr.terms[a], expr.terms[b])
    prove every position, operand in one.operands { operand == other.operands[position] } by {
      same_are_one(expr, operand, other.operands[position])
    }
  }
}
