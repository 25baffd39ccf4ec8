// Paying for a repeated subexpression once, as users see it.

import egraph { Costs, Expr, Term }
import random { Rng }

fn costs() -> Costs { Costs.of([("*", 4)]) }

fn shared_cost(formula: Str) -> Int { costs().shared_total(Expr.parse(formula)) }

test shared_cost {
  "x"                           => 1
  "(+ (* a b) (* a b))"         => 7
  "(* x x)"                     => 5
  "(+ (* a b) (* b a))"         => 11
  "(+ (- x) (- x x))"           => 4
  "(f f (f) (f f))"             => 3
  "(+ (h a b c d) (h a b c e))" => 8
  "(+ 7 007)"                   => 3
}

test "the ordinary count still pays for every use" {
  expect costs().total(Expr.parse("(+ (* a b) (* a b))")) == 13
}

test "subexpressions are the same however they were built" {
  expr = Expr.of([
    Term { operator: "a" },
    Term { operator: "a" },
    Term { operator: "b" },
    Term { operator: "*", operands: [0, 2] },
    Term { operator: "*", operands: [1, 2] },
    Term { operator: "+", operands: [3, 4] },
  ])

  expect costs().shared_total(expr) == 7
}

// The terms of x, (+ x x), and so on, each the sum of two of the one before.
fn doublings(count: Int) -> List<Term> {
  var terms: List<Term> = [Term { operator: "x" }]
  for at in 0..count { terms.push(Term { operator: "+", operands: [at, at] }) }
  terms
}

test "a shared cost can be far past what a u32 holds, and needn't write the expression out" {
  dearest = Costs { others: u32.max_value() }
  expect dearest.shared_total(Expr.of(doublings(100))) == 101 * Int(u32.max_value())
}

// There are few operators, so that many terms are repeats. `-` has two arities.
const operators: List<(Text, Int)> = [
  ("x", 0),
  ("y", 0),
  ("2", 0),
  ("-", 1),
  ("-", 2),
  ("+", 2),
  ("*", 2),
  ("fma", 3),
]

// Some repeats share a term and some don't, and the root leaves some terms unused.
fn random_terms(edit rng: Rng) -> List<Term> {
  var terms: List<Term> = [Term { operator: "x" }]
  for _ in 0..rng.below(12) {
    (operator, arity) = operators[rng.below(operators.size)]
    term = Term { operator, operands: List.filled_by(arity, _ => rng.below(terms.size)) }
    terms.grow_by(rng.between(1, 2), term)
  }

  terms
}

fn random_costs(edit rng: Rng) -> Costs {
  Costs.of(operators.map(((name, _)) => (name, u32(rng.below(4).pow(2)))))
}

// Prints a term, and notes the operator of each text that it printed on the way.
fn print_term(terms: [Term], at: Int, edit printed: Map<Text, Text>) -> Text {
  term = terms[at]
  operands = term.operands.map(operand => print_term(terms, operand, edit printed))
  text = if operands.is_empty() { term.operator } else { "({term.operator} {operands.join(" ")})" }
  printed[text] = term.operator
  text
}

// The slow and obvious count, which shares no code with the real one.
fn cost_by_printing(terms: [Term], prices: Costs) -> Int {
  var printed = Map<Text, Text>()
  _ = print_term(terms, terms.size - 1, edit printed)
  printed.values().sum(operator => Int(prices.listed.get(operator) else prices.others))
}

test "each text that a subexpression prints as is paid for once" (seed: u32) {
  var rng = random.new(seed)
  (terms, prices) = (random_terms(edit rng), random_costs(edit rng))
  (built, expected) = (Expr.of(terms), cost_by_printing(terms, prices))
  expect prices.shared_total(built) == expected
  expect prices.shared_total(Expr.parse(built.text())) == expected
  expect expected <= prices.total(built)
}
