// What operators and expressions cost.

must only panic explicitly

import ./expr { Expr, Term, are_same, same_are_one }

// A cost can't be negative, or a cycle in the graph could make an expression ever cheaper.
pub data Costs { listed: Map<Text, u32> = Map(), others: u32 = 1 }

// An expression costs more than an Int can hold. It takes heavily shared operands to get there.
pub data CostOverflow {}

pub CostOverflow is Shown {
  fn text(self) -> Text { "the expression's cost doesn't fit in an Int" }
}

// Makes costs from operators' names. If a name is repeated, its last cost counts.
pub fn Costs.of(take listed: List<(Text, u32)>, others: u32 = 1) -> Costs {
  Costs { listed: Map.of_pairs(listed), others }
}

pub fn Costs.of_operator(self, name: Str) -> u32 { @listed.get(name) else @others }

// This stands for every cost that doesn't fit in an Int.
const too_dear: u64 = 1 << 63

type Total = u64 where it <= too_dear

// Adds up an expression's operators. A shared operand is paid for each time that it's used.
pub fn Costs.total(self, expr: Expr) -> Int fails CostOverflow {
  claim if succeeds { result == cost_of(self, expr) }
  claim fails == (cost_of(self, expr) > Int.max_value())

  var totals = List<Total>()
  for at, term in expr.terms {
    invariant totals.size == at
    invariant every done in 0..at {
      totals[done] == min(tree_cost(self, expr.terms, done), too_dear)
    }

    var total: Total = @of_operator(term.operator)
    for position, operand in term.operands {
      invariant total == min(
        operator_cost(self, term.operator) + operands_cost(self, expr.terms, at, position),
        too_dear,
      )

      total = Total(min(i128(total) + i128(totals[operand]), i128(too_dear)))
    }

    totals.push(total)
  }

  Int.of(totals[totals.size - 1]) else fail CostOverflow {}
}

// Adds up the operators of an expression's distinct subexpressions. Two are the same if they would
// print the same. It takes more than 2^31 of them to overflow.
pub fn Costs.shared_total(self, expr: Expr) -> Int fails CostOverflow {
  claim if succeeds { result == shared_cost_of(self, expr) }
  claim fails == (shared_cost_of(self, expr) > Int.max_value())
  claim if expr.terms.size <= 1 << 31 { succeeds }

  var total = 0
  for at, term in expr.terms {
    invariant total == distinct_cost(self, expr.terms, at) and 0 <= total <= at * u32.max_value()

    prove not is_repeat(expr.terms, at) by {
      prove every earlier in 0..at { not are_same(expr.terms, at, expr.terms, earlier) } by {
        same_are_one(expr, at, earlier)
      }
    }

    total = total.checked_add(@of_operator(term.operator)) else fail CostOverflow {}
  }

  total
}

pub spec fn cost_of(costs: Costs, expr: Expr) -> Int {
  tree_cost(costs, expr.terms, expr.terms.size - 1)
}

pub spec fn shared_cost_of(costs: Costs, expr: Expr) -> Int {
  distinct_cost(costs, expr.terms, expr.terms.size)
}

// What the operators of the first few terms cost, leaving out each that repeats an earlier one.
spec fn distinct_cost(costs: Costs, terms: [Term], count: Int) -> Int {
  range_list(0, count).sum(at => {
    if terms.get(at) is some(term) and not is_repeat(terms, at) {
      operator_cost(costs, term.operator)
    } else {
      0
    }
  })
}

spec fn is_repeat(terms: [Term], at: Int) -> Bool {
  any earlier in 0..at { are_same(terms, at, terms, earlier) }
}

// The exact cost of the term at a position, written out as a tree.
pub spec fn tree_cost(costs: Costs, terms: [Term], at: Int) -> Int {
  decreases (max(at, 0), 1, 0)
  claim result >= 0

  term = terms.get(at) else return 0
  operator_cost(costs, term.operator) + operands_cost(costs, terms, at, term.operands.size)
}

internal spec fn operator_cost(costs: Costs, name: Text) -> Int {
  if costs.listed.has(name) { costs.listed[name] } else { costs.others }
}

// The cost of the first few operands of the term at a position.
internal spec fn operands_cost(costs: Costs, terms: [Term], at: Int, count: Int) -> Int {
  decreases (max(at, 0), 0, max(count, 0))
  claim result >= 0

  term = terms.get(at) else return 0
  operand = term.operands.get(count - 1) else return 0
  last = if 0 <= operand < at { tree_cost(costs, terms, operand) } else { 0 }
  operands_cost(costs, terms, at, count - 1) + last
}
