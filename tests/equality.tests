// Comparing expressions, as users do.

import egraph { Costs, EGraph, Expr, Term }
import random { Rng }
import ./helpers { Operators, doublings, random_terms, usual_costs }

test "a result equals the same expression read from text" {
  rules = egraph.parse_rules("(* ?a 2) => (<< ?a 1)")
  best = egraph.optimize(Expr.parse("(+ (* x 2) y)"), rules, usual_costs(), 1000)
  expect best.expr == Expr.parse("(+ (<< x 1) y)")
}

test "what's extracted from a new graph equals what was added" {
  var graph = EGraph.new()
  original = Expr.parse("(+ (neg x) y)")
  expect graph.extract(graph.add(original), Costs {}) == original
}

test "it doesn't matter whether a repeat shares its term" {
  x = Term { operator: "x" }
  one = Expr.of([x, Term { operator: "*", operands: [0, 0] }])
  two = Expr.of([x, x, Term { operator: "*", operands: [0, 1] }])
  expect one == two and Set.of([one, two]).size == 1
}

test "terms are laid out afresh, without the unused ones and the repeats" {
  (x, y) = (Term { operator: "x" }, Term { operator: "y" })
  expr = Expr.of([
    y,
    x,
    Term { operator: "unused" },
    Term { operator: "+", operands: [1, 0] },
    y,
    Term { operator: "*", operands: [3, 4] },
  ])

  expect expr.terms
    == [x, y, Term { operator: "+", operands: [0, 1] }, Term { operator: "*", operands: [2, 1] }]
}

test "the order and the number of operands matter" {
  expect Expr.parse("(+ x y)") != Expr.parse("(+ y x)")
  expect Expr.parse("(- x)") != Expr.parse("(- x x)")
}

test "expressions that are far too long to print can be compared" {
  (x, y) = (Term { operator: "x" }, Term { operator: "y" })
  sum = Term { operator: "+", operands: [0, 1] }
  first = Expr.of(doublings(100_000))
  is_same_equal = first == Expr.of(doublings(99_999, [x, x, sum]))
  is_other_equal = first == Expr.of(doublings(99_999, [x, y, sum]))
  expect is_same_equal and not is_other_equal
}

// There are few operators, so that two expressions often print the same.
const operators: Operators = [("x", 0), ("y", 0), ("x", 1), ("+", 1), ("+", 2), ("f", 3)]

// Writes a term out as a tree, with its operands in any order. It sometimes shares an earlier copy.
fn scatter(edit rng: Rng, from: [Term], at: Int, edit to: List<Term>) -> Int {
  var term = copy from[at], order = List.filled_by(term.operands.size, position => position)
  rng.shuffle(edit order)
  for position in order {
    term.operands[position] = scatter(edit rng, from, term.operands[position], edit to)
  }

  if to.find(term) is some(earlier) and rng.chance(0.5) { return earlier }
  to.push(term)
  to.size - 1
}

test "expressions are equal exactly when they print the same, however they were made" (seed: u32) {
  var rng = random.new(seed), graph = EGraph.new(), made = List<Expr>()
  (rules, costs) = (egraph.parse_rules("(wrapped ?a) => ?a"), Costs { others: u32(rng.below(2)) })
  for _ in 0..5 {
    expr = Expr.of(random_terms(edit rng, ["x"], operators, 8))
    var terms = List<Term>()
    _ = scatter(edit rng, expr.terms, expr.terms.size - 1, edit terms)
    copies = [
      Expr.of(terms),
      Expr.parse(expr.text()),
      graph.extract(graph.add(expr), costs),
      egraph.optimize(Expr.parse("(wrapped {expr})"), rules, Costs {}, 1000).expr,
    ]

    expect copies.all(other => other.text() == expr.text())
    made.push(expr)
    made.extend(copies)
  }

  texts = made.map(expr => expr.text())
  for a, one in made {
    for b, other in made { expect (one == other) == (texts[a] == texts[b]) }
  }

  expect Set.of(made).size == Set.of(texts).size
}
