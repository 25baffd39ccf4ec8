// Calling `saturate` again on a kept graph.

import egraph { Costs, EGraph, Expr }

test "a later call sees a higher budget, a merge and other rules" {
  var graph = EGraph.new()
  root = graph.add(Expr.parse("(+ (* x 2) (* y w))"))
  (shift, costs) = (egraph.parse_rules("(* ?a 2) => (<< ?a 1)"), Costs.of([("*", 4)]))
  for _ in 0..2 { expect graph.saturate(shift, 7) == :out_of_nodes }
  expect graph.saturate(shift, 1000) == :saturated
  expect graph.extract(root, costs).text() == "(+ (<< x 1) (* y w))"

  graph.merge(graph.add(Expr.parse("w")), graph.add(Expr.parse("2")))
  expect graph.saturate(shift, 1000) == :saturated
  expect graph.extract(root, costs).text() == "(+ (<< x 1) (<< y 1))"

  expect graph.saturate(egraph.parse_rules("(<< ?a 1) => (dbl ?a)"), 1000) == :saturated
  expect graph.extract(root, costs).text() == "(+ (dbl x) (dbl y))"
}
