// What several files of tests share.

import egraph { Costs, Expr, Optimized, Term }
import random { Rng }

// Multiplying costs 4, and everything else costs 1.
pub fn usual_costs() -> Costs { Costs.of([("*", 4)]) }

pub fn described(best: Optimized) -> Text { "{best.expr} costs {best.cost}, {best.stop}" }

pub fn optimized(
  formula: Str,
  rules: Str,
  node_budget: Size = 1000,
  max_rounds: Size? = none,
  costs: Costs = usual_costs(),
  use_shared_cost: Bool = false,
) -> Text {
  (original, parsed) = (Expr.parse(formula), egraph.parse_rules(rules))
  described(egraph.optimize(original, parsed, costs, node_budget, max_rounds, use_shared_cost))
}

// The terms of x, (+ x x), and so on, each the sum of two of the one before. Written out, the last
// has 2^(count + 1) - 1 operators. The last of some other terms may take the place of x.
pub fn doublings(count: Int, start: [Term] = [Term { operator: "x" }]) -> List<Term> {
  var terms = copy start
  for _ in 0..count {
    terms.push(Term { operator: "+", operands: [terms.size - 1, terms.size - 1] })
  }

  terms
}

// Each name, with how many operands it takes.
pub type Operators = List<(Text, Int)>

// Starts from the leaves, and adds fewer than `limit` terms, whose operands are any earlier ones.
// So some operands are shared, and the last term leaves some of the others unused. With
// `has_copies`, about half of the drawn terms are listed twice.
pub fn random_terms(
  edit rng: Rng,
  leaves: [Text],
  operators: Operators,
  limit: Int,
  has_copies: Bool = false,
) -> List<Term> {
  var terms = leaves.map(operator => Term { operator })
  for _ in 0..rng.below(limit) {
    (operator, arity) = operators[rng.below(operators.size)]
    term = Term { operator, operands: List.filled_by(arity, _ => rng.below(terms.size)) }
    terms.grow_by(if has_copies { rng.between(1, 2) } else { 1 }, term)
  }

  terms
}

// Each name costs one of the first few of 0, 1, 4 and 9, so many are free, and many are tied.
pub fn random_costs(
  edit rng: Rng,
  operators: Operators,
  leaves: [Text] = [],
  price_count: Int = 4,
) -> Costs {
  names = operators.map(operator => operator.0) + leaves
  Costs.of(names.map(name => (name, u32(rng.below(price_count).pow(2)))))
}
