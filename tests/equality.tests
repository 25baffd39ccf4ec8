// Comparing expressions, as users do.

import egraph { Costs, EGraph, Expr, Term }

test "a result equals the same expression read from text" {
  rules = egraph.parse_rules("(* ?a 2) => (<< ?a 1)")
  best = egraph.optimize(Expr.parse("(+ (* x 2) y)"), rules, Costs.of([("*", 4)]), 1000)
  expect best.expr == Expr.parse("(+ (<< x 1) y)")
}

test "what's extracted from a new graph equals what was added" {
  var graph = EGraph.new()
  original = Expr.parse("(+ (neg x) y)")
  expect graph.extract(graph.add(original), Costs {}) == original
}

test "it doesn't matter whether a repeat shares its term" {
  x = Term { operator: "x" }
  one = Expr.of([x, Term { operator: "*", operands: [0, 0] }])
  two = Expr.of([x, x, Term { operator: "*", operands: [0, 1] }])
  expect one == two and Set.of([one, two]).size == 1
}

test "the order and the number of operands matter" {
  expect Expr.parse("(+ x y)") != Expr.parse("(+ y x)")
  expect Expr.parse("(- x)") != Expr.parse("(- x x)")
}

// Starts from the sum of the first and the last of some leaves, and keeps adding that to itself.
fn doubled(leaves: [Text]) -> Expr {
  var terms = leaves.map(operator => Term { operator })
  terms.push(Term { operator: "+", operands: [0, leaves.size - 1] })
  for _ in 1..100_000 {
    terms.push(Term { operator: "+", operands: [terms.size - 1, terms.size - 1] })
  }

  Expr.of(terms)
}

test "expressions that are far too long to print can be compared" {
  first = doubled(["x"])
  (is_same_equal, is_other_equal) = (first == doubled(["x", "x"]), first == doubled(["x", "y"]))
  expect is_same_equal and not is_other_equal
}
