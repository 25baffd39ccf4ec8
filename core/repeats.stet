// Finds an expression's repeated subexpressions, whether or not they share their terms.

must only panic explicitly

import ./expr { Expr, Term }

// Whether the terms at two positions would print the same: they have the same name, and the same
// operands in the same order.
internal spec fn are_same(terms: [Term], a: Int, b: Int) -> Bool {
  decreases max(a, 0)

  one = terms.get(a) else return false
  other = terms.get(b) else return false
  one.operator == other.operator
    and one.operands.size == other.operands.size
    and every position, operand in one.operands {
      0 <= operand < a and are_same(terms, operand, other.operands[position])
    }
}

internal spec fn is_repeat(terms: [Term], at: Int) -> Bool {
  any earlier in 0..at { are_same(terms, at, earlier) }
}

// Returns, for each term, the position of the first one that would print the same.
internal fn first_copies(expr: Expr) -> List<Int> {
  claim result.size == expr.terms.size
  claim every at, first in result { (first != at) == is_repeat(expr.terms, at) }

  // Each key's operands are first copies, so comparing one level compares the whole subexpression.
  var firsts = List<Int>(), seen = Map<Term, Int>()
  spec var keys: List<Term> = []
  for at, term in expr.terms {
    invariant keys.size == at and are_keys(expr.terms, firsts, keys)
    invariant every done, first in firsts { seen.get(keys[done]) == first }
    invariant every key, first in seen { 0 <= first < at and keys[first] == key }
    invariant every done, first in firsts { first <= done }

    key = Term { operator: term.operator, operands: term.operands.map(operand => firsts[operand]) }
    firsts.push(seen.get_or_insert(key, at))
    spec keys = keys + [key]
  }

  prove every a in 0..firsts.size {
    every b in 0..firsts.size { (firsts[a] == firsts[b]) == are_same(expr.terms, a, b) }
  } by {
    keys_tell_apart(expr, firsts, keys, a, b)
  }

  firsts
}

// Whether each key is its term, with the operands replaced by their first copies.
spec fn are_keys(terms: [Term], firsts: [Int], keys: [Term]) -> Bool {
  every at, key in keys {
    terms.get(at) is some(term)
      and key.operator == term.operator
      and key.operands.size == term.operands.size
      and every position, operand in term.operands { firsts.get(operand) == key.operands[position] }
  }
}

proof fn keys_tell_apart(expr: Expr, firsts: [Int], keys: [Term], a: Int, b: Int) {
  decreases max(a, 0)
  require firsts.size == expr.terms.size, keys.size == firsts.size
  require are_keys(expr.terms, firsts, keys), 0 <= a < keys.size, 0 <= b < keys.size
  require every one, key in keys {
    every other in 0..keys.size { (firsts[one] == firsts[other]) == (key == keys[other]) }
  }

  claim (firsts[a] == firsts[b]) == are_same(expr.terms, a, b)

  (left, right) = (expr.terms[a].operands, expr.terms[b].operands)
  prove every position in 0..min(left.size, right.size) {
    (keys[a].operands[position] == keys[b].operands[position])
      == are_same(expr.terms, left[position], right[position])
  } by {
    keys_tell_apart(expr, firsts, keys, left[position], right[position])
  }
}
