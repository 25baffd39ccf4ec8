// Times runs that take many rounds, each of which adds a few nodes to classes that are already
// large. They take seconds, and would take many minutes if each round read those classes through.

import egraph { Costs, Expr }

const node_budget = 1_000_000

data Case { formula: Text, rules: Text, cost: Int }

// All of these rules are true of arithmetic. It's the class of zero that grows.
const cases: List<Case> = [
  Case {
    formula: "(+ (* x 0) (- y y))",
    rules: "(* ?a (- ?b ?c)) => (- (* ?a ?b) (* ?a ?c))  (- ?a ?a) => 0",
    cost: 3,
  },
  Case {
    formula: "(- 0 (* 0 x))",
    rules: """
      (* ?a ?b) => (* ?b ?a)
      (* ?a (+ ?b ?c)) => (+ (* ?a ?b) (* ?a ?c))
      (- ?a ?b) => (+ ?a (neg ?b))
      (- ?a 0) => ?a
      (* ?a 0) => 0
      """,
    cost: 1,
  },
  Case {
    formula: "(* (- x (+ 0 0)) 0)",
    rules: """
      (* ?a (+ ?b ?c)) <=> (+ (* ?a ?b) (* ?a ?c))
      (- ?a ?b) => (+ ?a (neg ?b))
      (* (neg ?a) ?b) <=> (neg (* ?a ?b))
      (* ?a 0) => 0
      """,
    cost: 1,
  },
]

fn main() -> u8 {
  for case in cases {
    start = Clock.monotonic()
    rules = egraph.parse_rules(case.rules)
    best = egraph.optimize(Expr.parse(case.formula), rules, Costs {}, node_budget)
    Console.print("{case.formula}: {(Clock.monotonic() - start).ms()} ms, {best.expr}")
    if best.stop != :out_of_nodes or best.cost != case.cost {
      Log.line("{case.formula} gave a wrong answer")
      return 1
    }
  }

  0
}
