// Optimizes a few formulas for a processor on which multiplying and dividing are slow.

import egraph { Costs, EGraph, Expr }

const algebra = """
  (+ ?a ?b) => (+ ?b ?a)
  (* ?a ?b) => (* ?b ?a)
  (+ ?a (+ ?b ?c)) <=> (+ (+ ?a ?b) ?c)
  (* ?a (* ?b ?c)) <=> (* (* ?a ?b) ?c)
  (* ?a (+ ?b ?c)) <=> (+ (* ?a ?b) (* ?a ?c))
  (+ ?a 0) => ?a
  (* ?a 1) => ?a
  (* ?a 0) => 0
  (* ?a 2) => (<< ?a 1)
  (/ (* ?a 2) 2) => ?a  ; This assumes that nothing overflows.
  """

const formulas: List<Text> = [
  // Turning the product into a shift straight away would hide that it cancels.
  "(/ (* 2 a) 2)",
  "(+ (* a (* x (* x x))) (+ (* b (* x x)) (+ (* c x) d)))",
  // Zero times anything has endless forms, so this one reaches the budget.
  "(+ (* (+ x y) 0) (+ (* x 2) (* y 2)))",
]

fn main() {
  rules = egraph.parse_rules(algebra)
  costs = Costs.of([("*", 4), ("/", 20)])
  for formula in formulas {
    original = Expr.parse(formula)
    best = egraph.optimize(original, rules, costs, node_budget: 5_000)
    Console.print("{original}\n  = {best.expr}")
    Console.print("  cost {costs.total(original)} -> {best.cost}, {best.stop}")
  }

  // With a graph of your own, you can add what you know, such as the condition of an `if`.
  var graph = EGraph.new()
  root = graph.add(Expr.parse("(+ base (* index stride))"))
  stride = graph.add(Expr.parse("stride"))
  graph.merge(stride, graph.add(Expr.parse("2")))
  _ = graph.saturate(rules, node_budget: 5_000)
  Console.print("where stride is 2, the address is {graph.extract(root, costs)}")
}
