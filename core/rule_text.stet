// Reads rules from text, and refuses those that have a mistake.

must only panic explicitly

import scan { ParseError, Scanner }
import ./expr { Expr }
import ./formulas { Mistake }
import ./rule { Rule, compile, is_variable }
import ./rule_names { check_name, check_visible }

// Reads any number of rules, each `left => right` or `left <=> right`, which makes two.
// A name such as `?x` matches any expression, and `;` starts a comment. A right side may have
// `(#calc E)`, and a rule may end with any number of `#if E`.
pub fn parse_rules(text: Str) -> List<Rule> fails ParseError {
  // A scanner only ends a line at an LF. This keeps each character's offset.
  lines = text.replace("\r\n", " \n").replace("\r", "\n")
  var input = scan.new(lines, scan.Comments { line: ";" }), rules = List<Rule>()
  check_visible(lines, input)
  while input.skip_to_token() is not none {
    start = input.offset()
    left = expr.read_expr(edit input)
    is_two_way = input.eat_token("<=>")
    if not is_two_way { input.expect_token("=>") }
    right = expr.read_expr(edit input)
    conditions = read_conditions(edit input)

    {
      rules.push(checked_rule(left, right, conditions))
      if is_two_way { rules.push(checked_rule(right, left, conditions)) }
    } catch e {
      fail input.error_at(start, e.message)
    }
  }

  rules
}

fn read_conditions(edit input: Scanner) -> List<Expr> fails ParseError {
  claim if succeeds { input.remaining() <= old input.remaining() }

  var conditions = List<Expr>()
  while expr.eat_name(edit input, "#if") {
    decreases input.remaining()

    conditions.push(expr.read_expr(edit input))
  }

  conditions
}

fn checked_rule(left: Expr, right: Expr, conditions: [Expr]) -> Rule fails Mistake {
  matched = Set.of(left.terms.map(term => term.operator))
  if matched.has("#calc") {
    fail Mistake { message: "#calc can't be on a side that gets matched" }
  }

  for term in left.terms + right.terms + conditions.flat_map(condition => condition.terms) {
    name = term.operator
    check_name(name)
    if not is_variable(term) { continue }
    if not term.operands.is_empty() {
      fail Mistake { message: "the variable {name} can't have operands" }
    }

    if not matched.has(name) { fail Mistake { message: "nothing gives {name} a value" } }
  }

  compile(left, right, conditions)
}
