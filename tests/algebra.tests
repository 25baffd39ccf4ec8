// Rules of arithmetic and drawn formulas, whose values show whether a result means the same.

import egraph { Expr }
import random { Rng }
import ./helpers { Operators, random_costs, random_terms }

const modulus = 1_000_003

// All of these are true of arithmetic, and together they never saturate.
pub const algebra = """
  (+ ?a ?b) => (+ ?b ?a)
  (* ?a ?b) => (* ?b ?a)
  (+ ?a (+ ?b ?c)) <=> (+ (+ ?a ?b) ?c)
  (* ?a (* ?b ?c)) <=> (* (* ?a ?b) ?c)
  (* ?a (+ ?b ?c)) <=> (+ (* ?a ?b) (* ?a ?c))
  (- ?a ?b) <=> (+ ?a (- ?b))
  (- (- ?a)) => ?a
  (- ?a ?a) => 0
  (+ ?a 0) => ?a
  (* ?a 0) => 0
  (* ?a 1) <=> ?a
  (* ?a 2) <=> (+ ?a ?a)
  (+ (* ?a ?b) ?c) <=> (fma ?a ?b ?c)
  """

pub const leaves: List<Text> = ["x", "y", "z", "0", "1", "2"]
pub const operators: Operators = [("+", 2), ("*", 2), ("-", 2), ("-", 1), ("fma", 3)]

pub fn random_formula(edit rng: Rng) -> Expr {
  Expr.of(random_terms(edit rng, leaves, operators, 12))
}

pub fn value_of(formula: Expr) -> Int {
  var values = List<Int>()
  for term in formula.terms {
    value = match (term.operator[..], term.operands.map(at => values[at])[..]) {
      ("x", []) => 48_271
      ("y", []) => 690_691
      ("z", []) => 314_159
      ("+", [a, b]) => a + b
      ("*", [a, b]) => a * b
      ("-", [a, b]) => a - b
      ("-", [a]) => -a
      ("fma", [a, b, c]) => a * b + c
      else => term.operator.to_int() else panic("the rules have no other operator")
    }

    values.push(value.floor_mod(modulus))
  }

  values[values.size - 1]
}

test "at any budget, the result has the same value and costs no more" (seed: u32, budget: u8) {
  var rng = random.new(seed)
  (original, costs) = (random_formula(edit rng), random_costs(edit rng, operators, leaves))
  best = egraph.optimize(original, egraph.parse_rules(algebra), costs, 2 * Int(budget))
  expect value_of(best.expr) == value_of(original)
  expect best.cost == costs.total(best.expr) and best.cost <= costs.total(original)
}
