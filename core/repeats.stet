// Finds an expression's repeated subexpressions, whether or not they share their terms.

must only panic explicitly

import ./expr { Expr, Term }

// Returns, for each term, the position of the first one that would print the same.
internal fn first_copies(expr: Expr) -> List<Int> {
  // Each key's operands are first copies, so comparing one level compares the whole subexpression.
  var firsts = List<Int>(), seen = Map<Term, Int>()
  for at, term in expr.terms {
    key = Term { operator: term.operator, operands: term.operands.map(operand => firsts[operand]) }
    firsts.push(seen.get_or_insert(key, at))
  }

  firsts
}
