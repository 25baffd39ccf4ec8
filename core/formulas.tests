// Returns the last instruction's value if all the conditions hold, where ?a is 6 and ?b is -4.
fn outcome(conditions: [Str]) -> Text {
  var formulas = Formulas.new(), values = List<Int>()
  variables = Map<Text, Size>.of_pairs([("?a", 0), ("?b", 1)])
  for condition in conditions.map(text => Expr.parse(text)) {
    formulas.add_condition(condition, variables) catch e { return e.message }
  }

  inputs = formulas.variables.map(register => [6, -4][register])
  if formulas.work_out(inputs, edit values) { "{values[values.size - 1]}" } else { "doesn't apply" }
}

test outcome {
  ["-7"]                            => "-7"
  ["(- (* ?a ?a) (log2 (- 4 ?b)))"] => "33"
  ["?a", "(< ?b 0)", "?b"]          => "-4"
  ["(+ ?b 4)", "1"]                 => "doesn't apply"
  ["1", "(== ?a ?b)"]               => "doesn't apply"
  ["(| 1 (log2 ?a))"]               => "doesn't apply"
  ["(pow ?a 2)"]                    => "pow isn't an operation on numbers"
  ["(2 ?a)"]                        => "2 isn't an operation on numbers"
  ["(- ?a)"]                        => "- takes 2 operands, not 1"
  ["(+ 1 2 3)"]                     => "+ takes 2 operands, not 3"
  ["(log2 ?a 2)"]                   => "log2 takes 1 operand, not 2"
  ["(+ ?a y)"]                      => "y isn't a number or a variable of the left side"
  ["(+ ?a 007)"]                    => "007 isn't a number or a variable of the left side"
  ["(+)"]                           => "+ isn't a number or a variable of the left side"
}

test "a formula may be very deep" {
  expect outcome(["(+ 1 ".repeat(100_000) + "?a" + ")".repeat(100_000)]) == "100006"
}
