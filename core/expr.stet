// Expressions, stored flat, and their text form, such as `(+ x (* y 2))`.
//
// Nothing here recurses, so an expression can be as deep as memory allows.

import scan { Scanner }

// One operator of an expression. Each operand is the position of an earlier term. A variable or a
// constant is an operator with no operands.
pub data Term { operator: Text, operands: List<Int> = [] }

// The last term is the whole expression. Several terms may share an operand.
pub type Expr { pub readonly terms: List<Term> }
  // Operands only point backward, so no expression contains itself, and every one is finite.
  claim @terms.size > 0 and every at, term in @terms {
    every operand in term.operands { 0 <= operand < at }
  }

// Why a list of terms isn't an expression. The number is the position of the term at fault.
pub type TermError = no_terms | bad_name(Int) | bad_operand(Int)

pub TermError is Shown {
  fn text(self) -> Text {
    match self {
      :no_terms => "an expression needs at least one term"
      :bad_name(at) => "the name of term {at} is empty, or has whitespace or a parenthesis"
      :bad_operand(at) => "term {at} has an operand that isn't an earlier term"
    }
  }
}

const delimiters = ascii_set_where(c => c.is_space() or c is '(' | ')')

// Makes an expression whose root is the last term. Terms that the root doesn't use are dropped.
pub fn Expr.of(take terms: List<Term>) -> Expr fails TermError {
  if terms.is_empty() { fail :no_terms }
  for at, term in terms {
    // Such a name would print as a different expression.
    if term.operator.is_empty() or term.operator.find_in(delimiters) is not none {
      fail :bad_name(at)
    }

    if not term.operands.all(operand => 0 <= operand < at) { fail :bad_operand(at) }
  }

  checked(without_unused(terms))
}

fn without_unused(take terms: List<Term>) -> List<Term> {
  var is_used = List.filled(terms.size, false)
  is_used[terms.size - 1] = true
  for at, term in reverse terms {
    if is_used[at] {
      for operand in term.operands { is_used[operand] = true }
    }
  }

  var kept = List<Term>(), new_position = List<Int>()
  for at, term in take terms {
    new_position.push(kept.size)
    if is_used[at] {
      operands = term.operands.map(operand => new_position[operand])
      kept.push(Term { ..term, operands })
    }
  }

  kept
}

// Makes an expression from terms that this package has put in order itself.
internal fn checked(take terms: List<Term>) -> Expr {
  require terms.size > 0
  require every at, term in terms {
    every operand in term.operands { 0 <= operand < at }
  }

  Expr { terms }
}

// Reads a name, or an operator and its operands in parentheses. `(x)` is the same as `x`.
pub fn Expr.parse(text: Str) -> Expr fails scan.ParseError {
  var input = scan.new(text)
  expr = read_expr(edit input)
  input.expect_end()
  expr
}

// Reads one expression, and leaves the rest of the input.
internal fn read_expr(edit input: Scanner) -> Expr fails scan.ParseError {
  var terms = List<Term>(), unclosed = List<Term>()
  loop {
    if input.eat_token("(") {
      unclosed.push(Term { operator: read_name(edit input, "an operator") })
      continue
    }

    if not unclosed.is_empty() and input.eat_token(")") {
      terms.push(unclosed.remove(unclosed.size - 1))
    } else {
      expected = if unclosed.is_empty() { "an expression" } else { "an operand or `)`" }
      terms.push(Term { operator: read_name(edit input, expected) })
    }

    edit parent = unclosed.last() else return checked(terms)
    parent.operands.push(terms.size - 1)
  }
}

fn read_name(edit input: Scanner, expected: Str) -> Text fails scan.ParseError {
  _ = input.skip_to_token()
  name: Text = input.eat_until_one_of(delimiters)
  if name.is_empty() { fail input.error("expected {expected}") }
  name
}

// A shared operand is written out each time, so the text can be far longer than `terms`.
pub Expr is Shown {
  fn text(self) -> Text {
    // Each item is a term's position, and how many of its operands have been written.
    var path: List<(Int, Int)> = [(@terms.size - 1, 0)], out = ""
    while path.pop() is some((at, written)) {
      term = @terms[at]
      if term.operands.is_empty() {
        out.add(term.operator)
      } else if term.operands.get(written) is some(operand) {
        if written == 0 { out.add("({term.operator}") }
        out.push(' ')
        path.push((at, written + 1))
        path.push((operand, 0))
      } else {
        out.push(')')
      }
    }

    out
  }
}
