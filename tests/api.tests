// These tests use the package as its users do.

import egraph { CostOverflow, Costs, Counts, EGraph, Expr }
import random { Rng }
import sim
import tasks
import ./helpers { Operators, doublings, optimized, random_costs, random_terms }

const modulus = 1_000_003

// All of these are true of arithmetic, and together they never saturate.
const algebra = """
  (+ ?a ?b) => (+ ?b ?a)
  (* ?a ?b) => (* ?b ?a)
  (+ ?a (+ ?b ?c)) <=> (+ (+ ?a ?b) ?c)
  (* ?a (* ?b ?c)) <=> (* (* ?a ?b) ?c)
  (* ?a (+ ?b ?c)) <=> (+ (* ?a ?b) (* ?a ?c))
  (- ?a ?b) <=> (+ ?a (- ?b))
  (- (- ?a)) => ?a
  (- ?a ?a) => 0
  (+ ?a 0) => ?a
  (* ?a 0) => 0
  (* ?a 1) <=> ?a
  (* ?a 2) <=> (+ ?a ?a)
  (+ (* ?a ?b) ?c) <=> (fma ?a ?b ?c)
  """

const leaves: List<Text> = ["x", "y", "z", "0", "1", "2"]
const operators: Operators = [("+", 2), ("*", 2), ("-", 2), ("-", 1), ("fma", 3)]

fn random_formula(edit rng: Rng) -> Expr { Expr.of(random_terms(edit rng, leaves, operators, 12)) }

fn value_of(formula: Expr) -> Int {
  var values = List<Int>()
  for term in formula.terms {
    value = match (term.operator[..], term.operands.map(at => values[at])[..]) {
      ("x", []) => 48_271
      ("y", []) => 690_691
      ("z", []) => 314_159
      ("+", [a, b]) => a + b
      ("*", [a, b]) => a * b
      ("-", [a, b]) => a - b
      ("-", [a]) => -a
      ("fma", [a, b, c]) => a * b + c
      else => term.operator.to_int() else panic("the rules have no other operator")
    }

    values.push(value.floor_mod(modulus))
  }

  values[values.size - 1]
}

test "at any budget, the result has the same value and costs no more" (seed: u32, budget: u8) {
  var rng = random.new(seed)
  (original, costs) = (random_formula(edit rng), random_costs(edit rng, operators, leaves))
  best = egraph.optimize(original, egraph.parse_rules(algebra), costs, 2 * Int(budget))
  expect value_of(best.expr) == value_of(original)
  expect best.cost == costs.total(best.expr) and best.cost <= costs.total(original)
}

test "a graph that has reached its budget is still usable" (seed: u32) {
  var rng = random.new(seed), graph = EGraph.new(), added = List<(Expr, egraph.ClassId)>()
  (rules, costs) = (egraph.parse_rules(algebra), random_costs(edit rng, operators, leaves))
  for _ in 0..4 {
    formula = random_formula(edit rng)
    added.push((formula, graph.add(formula)))
    stored = graph.counts().nodes_stored
    budget = max(0, stored + rng.between(-5, 80))
    stop = graph.saturate(rules, budget)
    expect graph.counts().nodes_stored <= max(stored, budget)
    if stop == :out_of_nodes { expect graph.counts().nodes_stored == max(stored, budget) }

    for (original, class) in added {
      best = graph.extract(class, costs)
      expect value_of(best) == value_of(original) and costs.total(best) <= costs.total(original)
      expect graph.add(best) == graph.add(original) and graph.are_equal(graph.add(best), class)
    }
  }
}

test "a higher budget carries on to the same graph as one run would" {
  rules = egraph.parse_rules("(+ ?a ?b) => (+ ?b ?a)  (+ ?a (+ ?b ?c)) <=> (+ (+ ?a ?b) ?c)")
  var graph = EGraph.new()
  _ = graph.add(Expr.parse("(+ a (+ b (+ c (+ d e))))"))
  expect graph.saturate(rules, each(0, 10, 50, 184)) == :out_of_nodes
  expect graph.saturate(rules, 10_000) == :saturated
  expect graph.counts() is Counts { classes: 31, nodes: 185, .. }
}

test "no answer is stale after a merge" {
  var graph = EGraph.new()
  (dear, cheap) = (graph.add(Expr.parse("(f (g a))")), graph.add(Expr.parse("(f b)")))
  expect not graph.are_equal(dear, cheap)
  graph.merge(graph.add(Expr.parse("(g a)")), graph.add(Expr.parse("b")))
  match each(0..3) {
    0 => expect graph.are_equal(dear, cheap)
    1 => expect graph.extract(dear, Costs {}).text() == "(f b)"
    else => expect graph.counts() == Counts { classes: 3, nodes: 4, nodes_stored: 5 }
  }
}

test "the original is kept unless another form is strictly cheaper" {
  expect optimized("(f b a)", "a <=> b") == "(f b a) costs 3, saturated"
  expect optimized("(f b a)", "") == "(f b a) costs 3, saturated"
}

test "rounds can be limited" {
  rules = "(not true) => false  (not false) => true"
  expect optimized("(not (not true))", rules, 100, 0) == "(not (not true)) costs 3, out_of_rounds"
  expect optimized("(not (not true))", rules, 100, 1) == "(not false) costs 2, out_of_rounds"
  expect optimized("(not (not true))", rules, 100, 3) == "true costs 1, saturated"
}

test "an original whose cost overflows is refused" {
  expect egraph.optimize(Expr.of(doublings(63)), [], Costs {}, 100) fails CostOverflow {}
}

test "a class that the graph doesn't have is never taken for one that it does" {
  var other = EGraph.new()
  foreign = other.add(Expr.parse("(f x)"))
  call = each(0..3)
  sim.allow_panics(1)
  expect tasks.isolated(() => {
    var graph = EGraph.new()
    own = graph.add(Expr.parse("x"))
    match call {
      0 => graph.merge(own, foreign)
      1 => _ = graph.are_equal(foreign, own)
      else => _ = graph.extract(foreign, Costs {})
    }
  }) fails tasks.StopReport { .. }
}
