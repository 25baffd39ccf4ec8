// Paying for a repeated subexpression once, as users see it.

import egraph { CostOverflow, Costs, Expr, Optimized, Term }
import random
import ./helpers {
  Operators, described, doublings, optimized, random_costs, random_terms, usual_costs,
}

fn shared_cost(formula: Str) -> Int { usual_costs().shared_total(Expr.parse(formula)) }

test shared_cost {
  "x"                           => 1
  "(+ (* a b) (* a b))"         => 7
  "(* x x)"                     => 5
  "(+ (* a b) (* b a))"         => 11
  "(+ (- x) (- x x))"           => 4
  "(f f (f) (f f))"             => 3
  "(+ (h a b c d) (h a b c e))" => 8
  "(+ 7 007)"                   => 3
}

test "the ordinary count still pays for every use" {
  expect usual_costs().total(Expr.parse("(+ (* a b) (* a b))")) == 13
}

test "subexpressions are the same however they were built" {
  expr = Expr.of([
    Term { operator: "a" },
    Term { operator: "a" },
    Term { operator: "b" },
    Term { operator: "*", operands: [0, 2] },
    Term { operator: "*", operands: [1, 2] },
    Term { operator: "+", operands: [3, 4] },
  ])

  expect usual_costs().shared_total(expr) == 7
}

test "a shared cost can be far past what a u32 holds, and needn't write the expression out" {
  dearest = Costs { others: u32.max_value() }
  expect dearest.shared_total(Expr.of(doublings(100))) == 101 * Int(u32.max_value())
}

// There are few operators, so that many terms are repeats. `-` has two arities.
const operators: Operators = [
  ("x", 0),
  ("y", 0),
  ("2", 0),
  ("-", 1),
  ("-", 2),
  ("+", 2),
  ("*", 2),
  ("fma", 3),
]

// Prints a term, and notes the operator of each text that it printed on the way.
fn print_term(terms: [Term], at: Int, edit printed: Map<Text, Text>) -> Text {
  term = terms[at]
  operands = term.operands.map(operand => print_term(terms, operand, edit printed))
  text = if operands.is_empty() { term.operator } else { "({term.operator} {operands.join(" ")})" }
  printed[text] = term.operator
  text
}

// The slow and obvious count, which shares no code with the real one.
fn cost_by_printing(terms: [Term], prices: Costs) -> Int {
  var printed = Map<Text, Text>()
  _ = print_term(terms, terms.size - 1, edit printed)
  printed.values().sum(operator => Int(prices.listed.get(operator) else prices.others))
}

test "each text that a subexpression prints as is paid for once" (seed: u32) {
  var rng = random.new(seed)
  terms = random_terms(edit rng, ["x"], operators, 12, has_copies: true)
  prices = random_costs(edit rng, operators)
  (built, expected) = (Expr.of(terms), cost_by_printing(terms, prices))
  expect prices.shared_total(built) == expected
  expect prices.shared_total(Expr.parse(built.text())) == expected
  expect expected <= prices.total(built)
}

fn optimize_shared(original: Expr, rules: Str) -> Optimized {
  egraph.optimize(original, egraph.parse_rules(rules), usual_costs(), 1000, use_shared_cost: true)
}

test "optimize reports the shared cost, but only if it's asked to" {
  (formula, rule) = ("(+ (* x 2) (* x 2))", "(* ?a 2) => (<< ?a 1)")
  expect optimized(formula, rule, use_shared_cost: true)
    == "(+ (<< x 1) (<< x 1)) costs 4, saturated"
  expect optimized(formula, rule) == "(+ (<< x 1) (<< x 1)) costs 7, saturated"
}

test "a repeat that a rule makes is paid for once" {
  expect optimized("(* (f x) 2)", "(* ?a 2) => (+ ?a ?a)", use_shared_cost: true)
    == "(+ (f x) (f x)) costs 3, saturated"
}

test "after a contradiction, the original comes back at its shared cost" {
  rules = "(- ?a ?b) => (#calc (- ?a ?b))  (/ ?a ?a) => 1  (/ 0 ?a) => 0"
  expect optimized("(+ y (/ (- 2 2) 0))", rules, use_shared_cost: true)
    == "(+ y (/ (- 2 2) 0)) costs 6, contradiction(0, 1)"
}

test "the original is kept unless the form that's found has a lower shared cost" {
  // By the ordinary count, each rule takes the cost from 13 to 8. By shared cost, the first takes
  // it from 7 to 8, and the second leaves it at 7.
  rule = each("(+ ?a ?a) => (<< ?a 1)", "(+ (* ?a ?b) (* ?a ?c)) => (* ?a (+ ?b ?c))")
  formula = "(+ (* a b) (* a b))"
  expect egraph.optimize(Expr.parse(formula), egraph.parse_rules(rule), usual_costs(), 1000).cost
    == 8
  expect optimized(formula, rule, use_shared_cost: true) == "{formula} costs 7, saturated"
}

test "if the ordinary count overflows for every form, the original comes back" {
  count = each(62, 63, 100_000)
  original = Expr.of(doublings(count))
  best = optimize_shared(original, "")
  is_original = best.expr == original  // If this were in the expect, a failure would print them.
  expect is_original and best.cost == count + 1 and best.stop == :saturated
  if count > 62 {
    expect egraph.optimize(original, [], usual_costs(), 1000) fails CostOverflow {}
  }
}

test "an original whose ordinary count overflows can still be improved" {
  original = Expr.of(doublings(100) + [Term { operator: "-", operands: [100, 100] }])
  expect described(optimize_shared(original, "(- ?a ?a) => 0")) == "0 costs 1, saturated"
}

const algebra = """
  (+ ?a ?b) => (+ ?b ?a)
  (* ?a ?b) => (* ?b ?a)
  (* ?a (+ ?b ?c)) <=> (+ (* ?a ?b) (* ?a ?c))
  (* ?a 2) <=> (+ ?a ?a)
  (+ (* ?a ?b) ?c) <=> (fma ?a ?b ?c)
  (- ?a ?b) <=> (+ ?a (- ?b))
  (- ?a ?a) => 0
  (* ?a ?b) => (#calc (* ?a ?b))
  """

test "the rules stop as before, and the result is no dearer than either form" (seed: u32) {
  var rng = random.new(seed)
  original = Expr.of(random_terms(edit rng, ["x"], operators, 12, has_copies: true))
  prices = random_costs(edit rng, operators)

  // The last rule is false, so that some runs end in a contradiction.
  rules = egraph.parse_rules(algebra + if rng.chance(0.2) { " (- ?a ?a) => 1" } else { "" })
  (budget, rounds) = (rng.below(200), rng.below(8))
  ordinary = egraph.optimize(original, rules, prices, budget, rounds)
  best = egraph.optimize(original, rules, prices, budget, rounds, use_shared_cost: true)
  expect best.stop == ordinary.stop and best.cost == cost_by_printing(best.expr.terms, prices)
  expect best.cost <= cost_by_printing(ordinary.expr.terms, prices)
  expect best.cost < cost_by_printing(original.terms, prices) or best.expr == original
}
