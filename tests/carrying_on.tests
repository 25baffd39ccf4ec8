// Calling `saturate` again on a kept graph.

import egraph { Costs, Counts, EGraph, Expr }
import random
import ./algebra { algebra, leaves, operators, random_formula, value_of }
import ./helpers { random_costs, usual_costs }

test "a later call sees a higher budget, a merge and other rules" {
  var graph = EGraph.new()
  root = graph.add(Expr.parse("(+ (* x 2) (* y w))"))
  (shift, costs) = (egraph.parse_rules("(* ?a 2) => (<< ?a 1)"), usual_costs())
  for _ in 0..2 { expect graph.saturate(shift, 7) == :out_of_nodes }
  expect graph.saturate(shift, 1000) == :saturated
  expect graph.extract(root, costs).text() == "(+ (<< x 1) (* y w))"

  graph.merge(graph.add(Expr.parse("w")), graph.add(Expr.parse("2")))
  expect graph.saturate(shift, 1000) == :saturated
  expect graph.extract(root, costs).text() == "(+ (<< x 1) (<< y 1))"

  expect graph.saturate(egraph.parse_rules("(<< ?a 1) => (dbl ?a)"), 1000) == :saturated
  expect graph.extract(root, costs).text() == "(+ (dbl x) (dbl y))"
}

test "a higher budget carries on to the same graph as one run would" {
  rules = egraph.parse_rules("(+ ?a ?b) => (+ ?b ?a)  (+ ?a (+ ?b ?c)) <=> (+ (+ ?a ?b) ?c)")
  var graph = EGraph.new()
  _ = graph.add(Expr.parse("(+ a (+ b (+ c (+ d e))))"))
  expect graph.saturate(rules, each(0, 10, 50, 184)) == :out_of_nodes
  expect graph.saturate(rules, 10_000) == :saturated
  expect graph.counts() is Counts { classes: 31, nodes: 185, .. }
}

test "a graph that has reached its budget is still usable" (seed: u32) {
  var rng = random.new(seed), graph = EGraph.new(), added = List<(Expr, egraph.ClassId)>()
  (rules, costs) = (egraph.parse_rules(algebra), random_costs(edit rng, operators, leaves))
  for _ in 0..4 {
    formula = random_formula(edit rng)
    added.push((formula, graph.add(formula)))
    stored = graph.counts().nodes_stored
    budget = max(0, stored + rng.between(-5, 80))
    stop = graph.saturate(rules, budget)
    expect graph.counts().nodes_stored <= max(stored, budget)
    if stop == :out_of_nodes { expect graph.counts().nodes_stored == max(stored, budget) }

    for (original, class) in added {
      best = graph.extract(class, costs)
      expect value_of(best) == value_of(original) and costs.total(best) <= costs.total(original)
      expect graph.add(best) == graph.add(original) and graph.are_equal(graph.add(best), class)
    }
  }
}
