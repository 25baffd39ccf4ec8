// What several files of tests share.

import egraph { Costs, Expr, Optimized }

// Multiplying costs 4, and everything else costs 1.
pub fn usual_costs() -> Costs { Costs.of([("*", 4)]) }

pub fn described(best: Optimized) -> Text { "{best.expr} costs {best.cost}, {best.stop}" }

pub fn optimized(
  formula: Str,
  rules: Str,
  node_budget: Size = 1000,
  max_rounds: Size? = none,
  costs: Costs = usual_costs(),
  use_shared_cost: Bool = false,
) -> Text {
  (original, parsed) = (Expr.parse(formula), egraph.parse_rules(rules))
  described(egraph.optimize(original, parsed, costs, node_budget, max_rounds, use_shared_cost))
}
