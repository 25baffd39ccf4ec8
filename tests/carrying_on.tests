// Calling `saturate` again on a kept graph.

import egraph { Costs, Counts, EGraph, Expr }
import random
import ./algebra { algebra, leaves, operators, random_formula, value_of }
import ./helpers { random_costs, usual_costs }

test "a later call sees a higher budget, a merge and other rules" {
  var graph = EGraph.new()
  root = graph.add(Expr.parse("(+ (* x 2) (* y w))"))
  (shift, costs) = (egraph.parse_rules("(* ?a 2) => (<< ?a 1)"), usual_costs())
  for _ in 0..2 { expect graph.saturate(shift, 7) == :out_of_nodes }
  expect graph.saturate(shift, 1000) == :saturated
  expect graph.extract(root, costs).text() == "(+ (<< x 1) (* y w))"

  graph.merge(graph.add(Expr.parse("w")), graph.add(Expr.parse("2")))
  expect graph.saturate(shift, 1000) == :saturated
  expect graph.extract(root, costs).text() == "(+ (<< x 1) (<< y 1))"

  expect graph.saturate(egraph.parse_rules("(<< ?a 1) => (dbl ?a)"), 1000) == :saturated
  expect graph.extract(root, costs).text() == "(+ (dbl x) (dbl y))"
}

test "a higher budget carries on to the same graph as one run would" {
  rules = egraph.parse_rules("(+ ?a ?b) => (+ ?b ?a)  (+ ?a (+ ?b ?c)) <=> (+ (+ ?a ?b) ?c)")
  var graph = EGraph.new()
  _ = graph.add(Expr.parse("(+ a (+ b (+ c (+ d e))))"))
  expect graph.saturate(rules, each(0, 10, 50, 184)) == :out_of_nodes
  expect graph.saturate(rules, 10_000) == :saturated
  expect graph.counts() is Counts { classes: 31, nodes: 185, .. }
}

test "a graph that has reached its budget is still usable" (seed: u32) {
  var rng = random.new(seed), graph = EGraph.new(), added = List<(Expr, egraph.ClassId)>()
  (rules, costs) = (egraph.parse_rules(algebra), random_costs(edit rng, operators, leaves))
  for _ in 0..4 {
    formula = random_formula(edit rng)
    added.push((formula, graph.add(formula)))
    stored = graph.counts().nodes_stored
    budget = max(0, stored + rng.between(-5, 80))
    stop = graph.saturate(rules, budget)
    expect graph.counts().nodes_stored <= max(stored, budget)
    if stop == :out_of_nodes { expect graph.counts().nodes_stored == max(stored, budget) }

    for (original, class) in added {
      best = graph.extract(class, costs)
      expect value_of(best) == value_of(original) and costs.total(best) <= costs.total(original)
      expect graph.add(best) == graph.add(original) and graph.are_equal(graph.add(best), class)
    }
  }
}

test "a copy of a graph carries on by itself" {
  var graph = EGraph.new()
  root = graph.add(Expr.parse("(* x w)"))
  (w, two) = (graph.add(Expr.parse("w")), graph.add(Expr.parse("2")))
  rules = egraph.parse_rules("(* ?a 2) => (<< ?a 1)")
  _ = graph.saturate(rules, 1000)

  var other = copy graph
  other.merge(w, two)
  expect other.saturate(rules, 1000) == :saturated and graph.saturate(rules, 1000) == :saturated
  expect other.extract(root, usual_costs()).text() == "(<< x 1)"
  expect graph.extract(root, usual_costs()).text() == "(* x w)" and not graph.are_equal(w, two)
}

test "a later call finishes a right side that was partly built" {
  var graph = EGraph.new()
  _ = graph.add(Expr.parse("(f x)"))
  rules = egraph.parse_rules("(f ?a) => (g (h ?a))")
  expect graph.saturate(rules, 3) == :out_of_nodes
  expect graph.counts() == Counts { classes: 3, nodes: 3, nodes_stored: 3 }
  expect graph.saturate(rules, 4) == :saturated
  expect graph.counts() == Counts { classes: 3, nodes: 4, nodes_stored: 4 }
}

test "a rule that ran out of nodes is tried again, even if its call ran out of rounds" {
  var graph = EGraph.new()
  root = graph.add(Expr.parse("(pair (f x) (id y))"))
  (rules, costs) = (egraph.parse_rules("(f ?a) => (g ?a)  (id ?a) => ?a"), Costs.of([("f", 4)]))
  expect graph.saturate(rules, 5, max_rounds: 1) == :out_of_rounds
  expect graph.saturate(rules, 5, max_rounds: 1) == :out_of_nodes
  expect graph.extract(root, costs).text() == "(pair (f x) y)"
  expect graph.saturate(rules, 6) == :saturated
  expect graph.extract(root, costs).text() == "(pair (g x) y)"
}

test "a call that calculates reports a contradiction that an earlier call made" {
  var graph = EGraph.new()
  _ = graph.add(Expr.parse("(/ 0 0)"))
  expect graph.saturate(egraph.parse_rules("(/ ?a ?a) => 1  (/ 0 ?a) => 0"), 1000) == :saturated
  fold = egraph.parse_rules("(+ ?a ?b) => (#calc (+ ?a ?b))")
  expect graph.saturate(fold, 1000, max_rounds: 0) == :contradiction(0, 1)
}
