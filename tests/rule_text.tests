// Slips in a file of rules, which an editor may not show.

import egraph { Costs, Expr }

fn optimized(formula: Str, rules: Str) -> Text {
  egraph.optimize(Expr.parse(formula), egraph.parse_rules(rules), Costs {}, 1000).expr.text()
}

test "a lone CR ends a comment" {
  rules = "; Rules\r(* ?a 0) => 0\r(* ?a 1) => ?a\r"
  expect egraph.parse_rules(rules).size == 2
  expect optimized("(+ (* y 1) (* x 0))", rules) == "(+ y 0)"
}
