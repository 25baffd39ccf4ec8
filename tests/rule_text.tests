// Slips in a file of rules, which an editor may not show.

import egraph { Costs, Expr }

fn optimized(formula: Str, rules: Str) -> Text {
  egraph.optimize(Expr.parse(formula), egraph.parse_rules(rules), Costs {}, 1000).expr.text()
}

test "a lone CR ends a comment" {
  rules = "; Rules\r(* ?a 0) => 0\r(* ?a 1) => ?a\r"
  expect egraph.parse_rules(rules).size == 2
  expect optimized("(+ (* y 1) (* x 0))", rules) == "(+ y 0)"
}

fn refusal(rules: Str) -> Text {
  _ = egraph.parse_rules(rules) catch e { return "{e.line}: {e.message}" }
  "accepted"
}

test "a comma after a rule isn't taken for part of its last name" {
  expect refusal("(* ?a 0) => 0,") == "1: the name 0, ends in a comma"
}

test "an invisible character after a rule isn't taken for part of its last name" {
  expect refusal("(* ?a 0) => 0\u{a0}") == "1: a name can't have the invisible character U+00A0"
  expect refusal("(* ?a 0) => 0\u{200b}") == "1: a name can't have the invisible character U+200B"
}

test "a comma can be a whole name, and a comment can hold anything" {
  rules = "(, ?a ?b) => ?b\n(× ?a 1) => ?a ; no\u{a0}break,"
  expect optimized("(, y (× λ 1))", rules) == "λ"
}

test "an expression can have the names that a rule can't" {
  formula = "(f 0, 0\u{a0} \u{200b})"
  expect optimized("(* {formula} 1)", "(* ?a 1) => ?a") == formula
}
