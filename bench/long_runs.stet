// Times runs that take many rounds, each of which adds a few nodes to classes that are already
// large. They take seconds, and would take many minutes if each round read those classes through.

import egraph { Costs, EGraph, Expr }
import random { Rng }

data Case { formula: Text, rules: Text, cost: Int }

// All of these rules are true of arithmetic. It's the class of zero that grows.
const cases: List<Case> = [
  Case {
    formula: "(+ (* x 0) (- y y))",
    rules: "(* ?a (- ?b ?c)) => (- (* ?a ?b) (* ?a ?c))  (- ?a ?a) => 0",
    cost: 3,
  },
  Case {
    formula: "(- 0 (* 0 x))",
    rules: """
      (* ?a ?b) => (* ?b ?a)
      (* ?a (+ ?b ?c)) => (+ (* ?a ?b) (* ?a ?c))
      (- ?a ?b) => (+ ?a (neg ?b))
      (- ?a 0) => ?a
      (* ?a 0) => 0
      """,
    cost: 1,
  },
  Case {
    formula: "(* (- x (+ 0 0)) 0)",
    rules: """
      (* ?a (+ ?b ?c)) <=> (+ (* ?a ?b) (* ?a ?c))
      (- ?a ?b) => (+ ?a (neg ?b))
      (* (neg ?a) ?b) <=> (neg (* ?a ?b))
      (* ?a 0) => 0
      """,
    cost: 1,
  },
]

fn run_case(case: Case) -> Bool {
  start = Clock.monotonic()
  rules = egraph.parse_rules(case.rules)
  best = egraph.optimize(Expr.parse(case.formula), rules, Costs {}, 1_000_000)
  Console.print("{case.formula}: {(Clock.monotonic() - start).ms()} ms, {best.expr}")
  best.stop == :out_of_nodes and best.cost == case.cost
}

// In each round, these give the class of `z` more members, and more users in each position.
const growth = """
  (p ?x ?z) => (p (g ?x) ?z)
  (q ?z ?x) => (q ?z (g ?x))
  (w ?x ?y ?z) => (w (g ?x) ?y ?z)
  """

fn time_growth_with(rule: Str) -> Duration {
  var graph = EGraph.new()
  z = graph.add(Expr.parse("z"))
  for member in ["(p a z)", "(q z a)", "(w a z z)"] {
    graph.merge(z, graph.add(Expr.parse(member)))
  }

  _ = graph.add(Expr.parse("(list (f z) (g z) (h z z) (rare elsewhere))"))
  start = Clock.monotonic()
  _ = graph.saturate(egraph.parse_rules("{growth} {rule}"), 400_000)
  Clock.monotonic() - start
}

const operators: List<(Text, Int)> = [("p", 2), ("q", 2), ("w", 3), ("f", 1), ("g", 1), ("h", 2)]
const leaves: List<Text> = ["?x", "?y", "?z", "z"]

// One that has `rare` can't match, though the rest of it may, in very many ways.
// allow(deep-input): no pattern is more than four deep
fn draw_pattern(edit rng: Rng, depth: Size, has_rare: Bool) -> Text {
  decreases depth

  if depth == 0 {
    leaf = leaves[rng.below(leaves.size)]
    return if has_rare { "(rare {leaf})" } else { leaf }
  }

  (name, arity) = operators[rng.below(operators.size)]
  rare_at = if has_rare { rng.below(arity) } else { -1 }
  var text = "({name}"
  for at in 0..arity {
    text.add(" {draw_pattern(edit rng, rng.below(depth), at == rare_at)}")
  }

  text + ")"
}

// Whatever its shape, a left side that never matches shouldn't cost much more than the growth does.
fn run_drawn_rules() -> Bool {
  var rng = random.new(1), slowest = 0s
  alone = time_growth_with("")
  for _ in 0..100 {
    rule = "{draw_pattern(edit rng, rng.between(1, 4), true)} => z"
    slowest = max(slowest, time_growth_with(rule))
    if slowest > alone * 20 + 3s {
      Log.line("growth took {alone.ms()} ms alone, and {slowest.ms()} ms with {rule}")
      return false
    }
  }

  Console.print("growth: {alone.ms()} ms alone, and at most {slowest.ms()} ms with a drawn rule")
  true
}

fn main() -> u8 {
  if not run_drawn_rules() { return 1 }
  for case in cases {
    if not run_case(case) {
      Log.line("{case.formula} gave a wrong answer")
      return 1
    }
  }

  0
}
