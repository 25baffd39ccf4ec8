// Rules that have conditions or calculate, as users see them.

import egraph { Costs, EGraph, Expr }

fn costs() -> Costs { Costs.of([("*", 4)]) }

fn optimized(formula: Str, rules: Str, node_budget: Size = 1000, max_rounds: Size? = none) -> Text {
  original = Expr.parse(formula)
  best = egraph.optimize(original, egraph.parse_rules(rules), costs(), node_budget, max_rounds)
  "{best.expr} costs {best.cost}, {best.stop}"
}

test "a rule only applies where every condition has a value other than 0" {
  rule = "(f ?a ?b) => ?b #if (> ?a 0) #if (/ 6 (- ?a 2))"
  expect optimized("(f 3 x)", rule) == "x costs 1, saturated"
  formula = "(f {each("0", "2", "9", "03", "y")} x)"
  expect optimized(formula, rule, each(3, 1000)) == "{formula} costs 3, saturated"
}

test "an operator with operands isn't a number, whatever its name" {
  expect optimized("(f (3 x))", "(f ?a) => y #if ?a") == "(f (3 x)) costs 3, saturated"
}

test "conditions govern both directions of a two-way rule" {
  var graph = EGraph.new()
  (start, other) = each(("f", "g"), ("g", "f"))
  (one, zero) = (graph.add(Expr.parse("({start} 1)")), graph.add(Expr.parse("({start} 0)")))
  expect graph.saturate(egraph.parse_rules("(f ?a) <=> (g ?a) #if ?a"), 1000) == :saturated
  expect graph.are_equal(one, graph.add(Expr.parse("({other} 1)")))
  expect not graph.are_equal(zero, graph.add(Expr.parse("({other} 0)")))
}

// Which of the two classes wins the merge depends on which has more users.
test "a rule applies once a class gains its number, and not in the same round" {
  extra = each("n n n", "4 4 4")
  rules = "n => 4  {each("(f (g ?a)) => ?a", "(g ?a) => ?a  (f (g ?a)) => ?a")} #if (== ?a 4)"
  formula = "(list (f (g n)) {extra})"
  expect not optimized(formula, rules, max_rounds: 1).contains("costs 5")
  expect optimized(formula, rules, max_rounds: 2).contains("costs 5")
}

test "a left side that's just a variable sees the number that its class began the round with" {
  formula = "(list (g 4) n n n)"
  expect optimized(formula, "4 => n  ?a => (g ?a) #if ?a", max_rounds: 1).contains("costs 5")
}
