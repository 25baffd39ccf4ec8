// These tests use the package as its users do.

import egraph { CostOverflow, Costs, Counts, EGraph, Expr }
import sim
import tasks
import ./helpers { doublings, optimized }

test "no answer is stale after a merge" {
  var graph = EGraph.new()
  (dear, cheap) = (graph.add(Expr.parse("(f (g a))")), graph.add(Expr.parse("(f b)")))
  expect not graph.are_equal(dear, cheap)
  graph.merge(graph.add(Expr.parse("(g a)")), graph.add(Expr.parse("b")))
  match each(0..3) {
    0 => expect graph.are_equal(dear, cheap)
    1 => expect graph.extract(dear, Costs {}).text() == "(f b)"
    else => expect graph.counts() == Counts { classes: 3, nodes: 4, nodes_stored: 5 }
  }
}

test "the original is kept unless another form is strictly cheaper" {
  expect optimized("(f b a)", "a <=> b") == "(f b a) costs 3, saturated"
  expect optimized("(f b a)", "") == "(f b a) costs 3, saturated"
}

test "rounds can be limited" {
  rules = "(not true) => false  (not false) => true"
  expect optimized("(not (not true))", rules, 100, 0) == "(not (not true)) costs 3, out_of_rounds"
  expect optimized("(not (not true))", rules, 100, 1) == "(not false) costs 2, out_of_rounds"
  expect optimized("(not (not true))", rules, 100, 3) == "true costs 1, saturated"
}

test "earlier rules get the last nodes first" {
  (to_g, to_h, costs) = ("(f ?a) => (g ?a)", "(f ?a) => (h ?a)", Costs.of([("f", 4), ("g", 2)]))
  expect optimized("(f x)", "{to_g}  {to_h}", 3, costs: costs) == "(g x) costs 3, out_of_nodes"
  expect optimized("(f x)", "{to_h}  {to_g}", 3, costs: costs) == "(h x) costs 2, out_of_nodes"
  expect optimized("(f x)", each("{to_g}  {to_h}", "{to_h}  {to_g}"), 4, costs: costs)
    == "(h x) costs 2, saturated"
}

test "a higher budget can give a dearer form" {
  formula = "(+ (+ -1 (- 1 (* (* 1 0) (+ z z)))) 3)"
  rules = """
    (* ?a ?b) => (* ?b ?a)
    (+ ?a (+ ?b ?c)) <=> (+ (+ ?a ?b) ?c)
    (* ?a 0) => 0
    (+ ?a ?b) => (#calc (+ ?a ?b))
    (- ?a ?b) => (#calc (- ?a ?b))
    """

  expect optimized(formula, rules, 13) == "3 costs 1, out_of_nodes"
  expect optimized(formula, rules, 14) == "(+ (+ -1 1) 3) costs 5, out_of_nodes"
}

test "an original whose cost overflows is refused" {
  expect egraph.optimize(Expr.of(doublings(63)), [], Costs {}, 100) fails CostOverflow {}
}

test "a class that the graph doesn't have is never taken for one that it does" {
  var other = EGraph.new()
  foreign = other.add(Expr.parse("(f x)"))
  call = each(0..3)
  sim.allow_panics(1)
  expect tasks.isolated(() => {
    var graph = EGraph.new()
    own = graph.add(Expr.parse("x"))
    match call {
      0 => graph.merge(own, foreign)
      1 => _ = graph.are_equal(foreign, own)
      else => _ = graph.extract(foreign, Costs {})
    }
  }) fails tasks.StopReport { .. }
}
