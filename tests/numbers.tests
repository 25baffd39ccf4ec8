// Rules that have conditions or calculate, as users see them.

import egraph { Costs, EGraph, Expr }
import random { Rng }
import ./helpers { optimized, usual_costs }

const fold = """
  (+ ?a ?b) => (#calc (+ ?a ?b))
  (- ?a ?b) => (#calc (- ?a ?b))
  (* ?a ?b) => (#calc (* ?a ?b))
  (/ ?a ?b) => (#calc (/ ?a ?b))
  """

test "a rule only applies where every condition has a value other than 0" {
  rule = "(f ?a ?b) => ?b #if (> ?a 0) #if (/ 6 (- ?a 2))"
  expect optimized("(f 3 x)", rule) == "x costs 1, saturated"
  formula = "(f {each("0", "2", "9", "03", "y")} x)"
  expect optimized(formula, rule, each(3, 1000)) == "{formula} costs 3, saturated"
}

test "an operator with operands isn't a number, whatever its name" {
  expect optimized("(f (3 x))", "(f ?a) => y #if ?a") == "(f (3 x)) costs 3, saturated"
}

test "conditions govern both directions of a two-way rule" {
  var graph = EGraph.new()
  (start, other) = each(("f", "g"), ("g", "f"))
  (one, zero) = (graph.add(Expr.parse("({start} 1)")), graph.add(Expr.parse("({start} 0)")))
  expect graph.saturate(egraph.parse_rules("(f ?a) <=> (g ?a) #if ?a"), 1000) == :saturated
  expect graph.are_equal(one, graph.add(Expr.parse("({other} 1)")))
  expect not graph.are_equal(zero, graph.add(Expr.parse("({other} 0)")))
}

// Which of the two classes wins the merge depends on which has more users.
test "a rule applies once a class gains its number, and not in the same round" {
  extra = each("n n n", "4 4 4")
  rules = "n => 4  {each("(f (g ?a)) => ?a", "(g ?a) => ?a  (f (g ?a)) => ?a")} #if (== ?a 4)"
  formula = "(list (f (g n)) {extra})"
  expect not optimized(formula, rules, max_rounds: 1).contains("costs 5")
  expect optimized(formula, rules, max_rounds: 2).contains("costs 5")
}

test "a left side that's just a variable sees the number that its class began the round with" {
  formula = "(list (g 4) n n n)"
  expect optimized(formula, "4 => n  ?a => (g ?a) #if ?a", max_rounds: 1).contains("costs 5")
}

test "the lowest pair is reported, whatever order my merges made them equal in" (seed: u32) {
  var rng = random.new(seed), graph = EGraph.new()
  numbers = [-1, 0, 1, 2, 10]
  names = numbers.map(number => "{number}") + ["x", "(f x)", "(f 0)", "(f 1)", "03"]
  added = names.map(name => graph.add(Expr.parse(name)))
  for _ in 0..8 {
    graph.merge(added[rng.below(added.size)], added[rng.below(added.size)])
    var expected = egraph.Stop.saturated
    for a in reverse 0..numbers.size {
      for b in reverse a + 1..numbers.size {
        if graph.are_equal(added[a], added[b]) { expected = :contradiction(numbers[a], numbers[b]) }
      }
    }

    expect graph.saturate(egraph.parse_rules(fold), 1000) == expected
  }
}

test "constants are gathered and folded" {
  rules = """
    {fold}
    (+ (+ ?x ?a) ?b) => (+ ?x (#calc (+ ?a ?b)))
    (- (+ ?x ?a) ?b) => (+ ?x (#calc (- ?a ?b)))
    (+ ?x 0) => ?x
    """

  expect optimized("(- (+ (+ x 1) 2) 3)", rules) == "x costs 1, saturated"
}

fn shifted(formula: Str) -> Text {
  optimized(formula, "{fold}  (* ?x ?n) => (<< ?x (#calc (log2 ?n)))")
}

test shifted {
  "(* y (+ 60 4))" => "(<< y 6) costs 3, saturated"
  "(* 2 8)"        => "16 costs 1, saturated"
  "(* y 12)"       => "(* y 12) costs 6, saturated"
  "(* y z)"        => "(* y z) costs 6, saturated"
  "(* y 064)"      => "(* y 064) costs 6, saturated"
}

test "the README's example folds a product into a shift" {
  rules = """
    (+ ?a ?b) => (#calc (+ ?a ?b))
    (* ?x ?n) => (<< ?x (#calc (log2 ?n)))  ; Only a power of two has a log2.
    (<< (<< ?x ?a) ?b) => (<< ?x (#calc (+ ?a ?b))) #if (< (+ ?a ?b) 32)
    """

  expect optimized("(* (* y 2) (+ 60 4))", rules) == "(<< y 7) costs 3, saturated"
}

fn folded(formula: Str) -> Text {
  optimized(formula, "{fold}  (add8 ?a ?b) => (#calc (wrap 8 (+ ?a ?b)))")
}

test folded {
  "(/ -7 2)"                    => "-3 costs 1, saturated"
  "(+ 9223372036854775807 1)"   => "-9223372036854775808 costs 1, saturated"
  "(add8 127 1)"                => "-128 costs 1, saturated"
  "(/ 1 0)"                     => "(/ 1 0) costs 3, saturated"
  "(/ -9223372036854775808 -1)" => "(/ -9223372036854775808 -1) costs 3, saturated"
  "(+ 9223372036854775808 1)"   => "(+ 9223372036854775808 1) costs 3, saturated"
  "(#if #calc (#calc (+ 1 2)))" => "(#if #calc (#calc 3)) costs 4, saturated"
}

const shifts = "(>> (>> ?x ?a) ?b) => (>> ?x (#calc (+ ?a ?b))) #if (< (+ ?a ?b) 32)"

test "a match whose condition fails stores nothing, and doesn't run out of nodes" {
  expect optimized("(>> (>> x 10) 21)", shifts) == "(>> x 31) costs 3, saturated"
  (formula, budget) = ("(>> (>> x 10) 22)", each(5, 1000))
  expect optimized(formula, shifts, budget) == "{formula} costs 5, saturated"

  var graph = EGraph.new()
  _ = graph.add(Expr.parse(formula))
  expect graph.saturate(egraph.parse_rules(shifts), budget) == :saturated
  expect graph.counts().nodes_stored == 5
}

test "a match stores nothing unless all its calculations have values, and then just their numbers" {
  var graph = EGraph.new()
  _ = graph.add(Expr.parse("(f 6 0)"))
  rules = egraph.parse_rules("(f ?a ?b) => (h (g ?a) (#calc (* (+ ?a 1) 2)) (#calc (/ ?a ?b)))")
  expect graph.saturate(rules, each(3, 1000)) == :saturated and graph.counts().nodes_stored == 3

  class = graph.add(Expr.parse("(f 6 2)"))
  expect graph.saturate(rules, 1000) == :saturated and graph.counts().nodes_stored == 9
  expect graph.are_equal(class, graph.add(Expr.parse("(h (g 6) 14 3)")))
}

test "a merge between runs gives a class its number" {
  var graph = EGraph.new()
  (root, rules) = (graph.add(Expr.parse("(>> (>> x n) 3)")), egraph.parse_rules(shifts))
  expect graph.saturate(rules, 1000) == :saturated
  expect graph.extract(root, usual_costs()).text() == "(>> (>> x n) 3)"
  graph.merge(graph.add(Expr.parse("n")), graph.add(Expr.parse("4")))
  expect graph.saturate(rules, 1000) == :saturated
  expect graph.extract(root, usual_costs()).text() == "(>> x 7)"
}

test "calculated numbers keep to the budget and the rounds" {
  formula = "(* (+ 1 4) (- 9 2))"
  expect optimized(formula, fold, 7) == "{formula} costs 10, out_of_nodes"
  expect optimized(formula, fold, 8) == "(* 5 (- 9 2)) costs 8, out_of_nodes"
  expect optimized(formula, fold, 10) == "35 costs 1, saturated"
  expect optimized(formula, fold, 1000, 1) == "(* 5 7) costs 6, out_of_rounds"
}

// The 1 inside the calculation comes first in the text, but the leaf is built after `(g x)`.
test "what a calculation mentions doesn't change the order of building" {
  var graph = EGraph.new()
  _ = graph.add(Expr.parse("(f x)"))
  rules = egraph.parse_rules("(f ?a) => (h (#calc (+ 1 6)) (g ?a) 1)")
  budget = each(3, 4, 5)
  expect graph.saturate(rules, budget) == :out_of_nodes
  for part in ["7", "(g x)", "1"].first_items(budget - 2) { _ = graph.add(Expr.parse(part)) }
  expect graph.counts().nodes_stored == budget
}

test "a calculated number that the graph has already takes no room" {
  expect optimized("(- (+ 2 2) 2)", "(+ ?a ?a) => (#calc ?a)", 0) == "(- 2 2) costs 3, saturated"
}

test "a rule that counts forever stops at the budget" {
  expect optimized("(f 0)", "(f ?n) => (f (#calc (+ ?n 1)))") == "(f 0) costs 2, out_of_nodes"
}

const careless = "(/ ?a ?a) => 1  (/ 0 ?a) => 0"

test "after a contradiction, optimize returns the original" {
  formula = "(+ y (/ (- 2 2) 0))"
  expect optimized(formula, "{fold} {careless}", max_rounds: each(none, some(2)))
    == "{formula} costs 7, contradiction(0, 1)"
  expect optimized(formula, "{fold} {careless}", max_rounds: 1)
    == "(+ y (/ 0 0)) costs 5, out_of_rounds"
}

test "a graph that has a contradiction is still usable, and reports it again" {
  var graph = EGraph.new()
  root = graph.add(Expr.parse("(+ y (/ (- 2 2) 0))"))
  rules = egraph.parse_rules("{fold} {careless}")
  expect graph.saturate(rules, 1000) == :contradiction(0, 1)
  expect graph.are_equal(graph.add(Expr.parse("0")), graph.add(Expr.parse("1")))
  expect usual_costs().total(graph.extract(root, usual_costs())) == 3

  _ = graph.add(Expr.parse("(+ 20 30)"))
  before = graph.counts()
  expect graph.saturate(rules, 1000, each(none, some(0))) == :contradiction(0, 1)
  expect graph.counts() == before
  expect graph.saturate(egraph.parse_rules(careless), 1000) == :saturated
}

test "only a run that calculates or has a condition looks for a contradiction" {
  expect optimized("(/ 0 0)", careless) == "0 costs 1, saturated"
  expect optimized("(/ 0 0)", "{careless}  unused => {each("(#calc 1)", "x #if 0")}")
    == "(/ 0 0) costs 3, contradiction(0, 1)"
}

test "a contradiction outranks running out of nodes, and no round follows it" {
  var graph = EGraph.new()
  _ = graph.add(Expr.parse("(f 1 2)"))
  rules = egraph.parse_rules("1 => 2 #if 1  (f ?a ?b) => (f (g ?a) ?b)")
  budget = each(3, 1000)
  expect graph.saturate(rules, budget) == :contradiction(1, 2)
  expect graph.counts().nodes_stored == min(budget, 5)
}

test "the lowest contradiction is reported, whatever the order of the merges" (seed: u32) {
  var rng = random.new(seed), graph = EGraph.new()
  var pairs: List<(Str, Str)> = [
    ("-9", "x"),
    ("3", "4"),
    ("10", "-2"),
    ("9", "10"),
    ("07", "9"),
    ("11", "9"),
  ]
  rng.shuffle(edit pairs)
  for (a, b) in pairs {
    graph.merge(graph.add(Expr.parse(a)), graph.add(Expr.parse(b)))
  }

  expect graph.saturate(egraph.parse_rules(fold), 1000) == :contradiction(-2, 9)
}

// All of these are true of arithmetic that wraps.
const algebra = """
  {fold}
  (+ ?a ?b) => (+ ?b ?a)
  (* ?a ?b) => (* ?b ?a)
  (+ ?a (+ ?b ?c)) <=> (+ (+ ?a ?b) ?c)
  (* ?a (+ ?b ?c)) <=> (+ (* ?a ?b) (* ?a ?c))
  (- ?x ?a) => (+ ?x (#calc (- 0 ?a)))
  (* (* ?x ?a) ?b) => (* ?x (#calc (* ?a ?b)))
  (* ?x ?n) => (<< ?x (#calc (log2 ?n)))
  (<< (<< ?x ?a) ?b) => (<< ?x (#calc (+ ?a ?b))) #if (< (+ ?a ?b) 64)
  (+ ?x ?a) => ?x #if (== ?a 0)
  (- ?a ?a) => 0
  """

fn random_formula(edit rng: Rng, depth: Int) -> Text {
  leaves: List<Str> = ["x", "x", "0", "2", "-3", "4611686018427387904", "-9223372036854775808"]
  if depth == 0 { return leaves[rng.below(leaves.size)] }
  operands = List.filled_by(2, _ => random_formula(edit rng, rng.below(depth)))
  "({["+", "-", "*"][rng.below(3)]} {operands.join(" ")})"
}

fn value_of(formula: Expr, x: Int) -> Int {
  var values = List<Int>()
  for term in formula.terms {
    values.push(match (term.operator[..], term.operands.map(at => values[at])[..]) {
      ("x", []) => x
      ("+", [a, b]) => a +% b
      ("-", [a, b]) => a -% b
      ("*", [a, b]) => a *% b
      ("<<", [a, b]) => a <<% b
      else => term.operator.to_int() else panic("the rules have no other operator")
    })
  }

  values[values.size - 1]
}

test "at any budget, true rules keep a formula's value and never contradict" (seed: u32, x: Int) {
  var rng = random.new(seed)
  original = Expr.parse(random_formula(edit rng, 5))
  best = egraph.optimize(original, egraph.parse_rules(algebra), usual_costs(), rng.below(500))
  expect best.stop is :saturated | :out_of_nodes
  expect value_of(best.expr, x) == value_of(original, x)
}
