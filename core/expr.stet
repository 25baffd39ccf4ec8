// Expressions, stored flat, and their text form, such as `(+ x (* y 2))`.
//
// Nothing here recurses, so an expression can be as deep as memory allows.

part proofs/expr

must only panic explicitly

import scan { Scanner }

// One operator of an expression. Each operand is the position of an earlier term. A variable or a
// constant is an operator with no operands.
pub data Term { operator: Text, operands: List<Int> = [] }

// Each distinct subexpression has one term, and they're in the order that they first end in the
// text. So the last is the whole expression, and two that print the same are `==`.
pub type Expr { pub readonly terms: List<Term> }
  // Operands only point backward, so no expression contains itself, and every one is finite.
  claim @terms.size > 0 and every at, term in @terms {
    every operand in term.operands { 0 <= operand < at }
  }
  claim are_distinct(@terms)

internal spec fn are_distinct(terms: [Term]) -> Bool {
  opaque

  every a, one in terms {
    every b, other in terms { a == b or one != other }
  }
}

// Whether two terms would print the same: they have the same name, and the same operands in the
// same order.
internal spec fn are_same(terms: [Term], a: Int, others: [Term], b: Int) -> Bool {
  decreases max(a, 0)

  one = terms.get(a) else return false
  other = others.get(b) else return false
  one.operator == other.operator
    and one.operands.size == other.operands.size
    and every position, operand in one.operands {
      0 <= operand < a and are_same(terms, operand, others, other.operands[position])
    }
}

internal spec fn are_in_order(terms: [Term]) -> Bool {
  every at, term in terms {
    every operand in term.operands { 0 <= operand < at }
  }
}

// Why a list of terms isn't an expression. The number is the position of the term at fault.
pub type TermError = no_terms | bad_name(Int) | bad_operand(Int)

pub TermError is Shown {
  fn text(self) -> Text {
    match self {
      :no_terms => "an expression needs at least one term"
      :bad_name(at) => "the name of term {at} is empty, or has whitespace or a parenthesis"
      :bad_operand(at) => "term {at} has an operand that isn't an earlier term"
    }
  }
}

const delimiters = ascii_set_where(c => c.is_space() or c is '(' | ')')

// Makes an expression whose root is the last term. Terms that the root doesn't use are dropped, and
// the rest are laid out afresh, so their positions may change.
pub fn Expr.of(take terms: List<Term>) -> Expr fails TermError {
  claim if succeeds {
    are_same(old terms, old terms.size - 1, result.terms, result.terms.size - 1)
  }

  if terms.is_empty() { fail :no_terms }
  for at, term in terms {
    // Such a name would print as a different expression.
    if term.operator.is_empty() or term.operator.find_in(delimiters) is not none {
      fail :bad_name(at)
    }

    if not term.operands.all(operand => 0 <= operand < at) { fail :bad_operand(at) }
  }

  from_ordered(terms)
}

// Makes an expression from terms whose operands point backward. Every Expr is made here, which is
// what gives each text just one layout.
internal fn from_ordered(terms: [Term]) -> Expr {
  proved require terms.size > 0 and are_in_order(terms)
  claim are_same(terms, terms.size - 1, result.terms, result.terms.size - 1)

  // Each term's operands are new positions, so comparing one level compares the whole of it.
  var distinct = Set<Term>(), positions = List.filled(terms.size, -1)
  order = reading_order(terms)
  distinct.reserve(order.size)
  for turn, at in order {
    invariant positions.size == terms.size and are_in_order(distinct.keys())
    invariant every done in 0..turn { positions[order[done]] >= 0 }
    invariant every other in 0..terms.size {
      positions[other] == -1 or is_moved(terms, distinct.keys(), positions, other)
    }

    invariant turn == 0 or any done in 0..turn { positions[order[done]] == distinct.size - 1 }
    invariant (turn == 0) == (distinct.size == 0)

    operands = terms[at].operands.map(operand => positions[operand])
    term = Term { operator: terms[at].operator, operands }
    known = distinct.position(term)
    prove if positions[at] != -1 {
      distinct.keys()[positions[at]] == term and known == positions[at]
    }

    positions[at] = known else distinct.size
    if known is none { distinct.put(term) }
  }

  proof moved_is_same(terms, distinct.keys(), positions, terms.size - 1)
  Expr { terms: distinct.into_list() }
}

// Lists the terms that the last one uses, each where it would first end in the text.
internal fn reading_order(terms: [Term]) -> List<Int> {
  proved require terms.size > 0 and are_in_order(terms)
  claim result.last() == terms.size - 1 and lists_operands_first(terms, result)
  claim every at in result {
    at == terms.size - 1 or any user in result { terms[user].operands.has(at) }
  }

  // Each item is a term's position, and how many of its operands have been read.
  var path: List<(Int, Int)> = [(terms.size - 1, 0)]
  var order = List<Int>(), is_listed = List.filled(terms.size, false)
  order.reserve(terms.size)
  while path.pop() is some((at, done)) {
    invariant every step in path { 0 <= step.0 < terms.size and step.1 >= 0 }
    invariant is_listed.size == terms.size and lists_operands_first(terms, order)
    invariant every other, listed in is_listed { not listed or order.has(other) }
    invariant if path.is_empty() {
      order.last() == terms.size - 1
    } else {
      path[0].0 == terms.size - 1
    }

    invariant every depth in 1..path.size {
      terms[path[depth - 1].0].operands.get(path[depth - 1].1 - 1) == path[depth].0
    }

    invariant every depth, step in path {
      every position, operand in terms[step.0].operands {
        position >= step.1
          or is_listed[operand]
          or depth + 1 < path.size and path[depth + 1].0 == operand
      }
    }

    invariant every other in order {
      other == terms.size - 1
        or (any user in order { terms[user].operands.has(other) })
        or any step in path { terms[step.0].operands.has(other) }
    }

    decreases path.sum(step => steps_left(terms, step.0, step.1))

    if terms[at].operands.get(done) is some(operand) {
      path.push((at, done + 1))
      if not is_listed[operand] { path.push((operand, 0)) }
    } else {
      is_listed[at] = true
      order.push(at)
    }
  }

  order
}

// Reads a name, or an operator and its operands in parentheses. `(x)` is the same as `x`.
pub fn Expr.parse(text: Str) -> Expr fails scan.ParseError {
  var input = scan.new(text)
  expr = read_expr(edit input)
  input.expect_end()
  expr
}

// Reads one expression, and leaves the rest of the input.
internal fn read_expr(edit input: Scanner) -> Expr fails scan.ParseError {
  claim if succeeds { input.remaining() < old input.remaining() }

  var terms = List<Term>(), unclosed = List<Term>()
  loop {
    invariant every open in unclosed {
      every operand in open.operands { 0 <= operand < terms.size }
    }

    decreases input.remaining()

    if input.eat_token("(") {
      unclosed.push(Term { operator: read_name(edit input, "an operator") })
      continue
    }

    if not unclosed.is_empty() and input.eat_token(")") {
      terms.push(unclosed.remove(unclosed.size - 1))
    } else {
      expected = if unclosed.is_empty() { "an expression" } else { "an operand or `)`" }
      terms.push(Term { operator: read_name(edit input, expected) })
    }

    edit parent = unclosed.last() else return from_ordered(terms)
    parent.operands.push(terms.size - 1)
  }
}

fn read_name(edit input: Scanner, expected: Str) -> Text fails scan.ParseError {
  claim if succeeds { input.remaining() < old input.remaining() }

  _ = input.skip_to_token()
  name: Text = input.eat_until_one_of(delimiters)
  if name.is_empty() { fail input.error("expected {expected}") }
  name
}

// Consumes a name if it comes next as a whole, and returns whether it did.
internal fn eat_name(edit input: Scanner, name: Str) -> Bool {
  claim input.remaining() <= old input.remaining()

  var ahead = input
  if ahead.skip_to_token() is none or ahead.eat_until_one_of(delimiters) != name { return false }
  input = ahead
  true
}

// A shared operand is written out each time, so the text can be far longer than `terms`.
pub Expr is Shown {
  fn text(self) -> Text {
    // Each item is a term's position, and how many of its operands have been written.
    var path: List<(Int, Int)> = [(@terms.size - 1, 0)], out = ""
    while path.pop() is some((at, written)) {
      invariant every step in path { 0 <= step.0 < @terms.size and step.1 >= 0 }
      decreases path.sum(step => steps_left(@terms, step.0, step.1))

      term = @terms[at]
      if term.operands.is_empty() {
        out.add(term.operator)
      } else if term.operands.get(written) is some(operand) {
        if written == 0 { out.add("({term.operator}") }
        out.push(' ')
        path.push((at, written + 1))
        path.push((operand, 0))
      } else {
        out.push(')')
      }
    }

    out
  }
}

// How many steps it takes to write a term, once some of its operands have been written.
spec fn steps_left(terms: [Term], at: Int, written: Int) -> Int {
  decreases (
    max(at, 0),
    if terms.get(at) is some(term) { max(term.operands.size - written, 0) } else { 0 },
  )
  claim result >= 1

  term = terms.get(at) else return 1
  operand = term.operands.get(written) else return 1
  if not 0 <= operand < at { return 1 }
  1 + steps_left(terms, operand, 0) + steps_left(terms, at, written + 1)
}
