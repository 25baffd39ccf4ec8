// Times the package on large inputs of several shapes, and checks each answer.
// Pass the names of some cases to run just those.

import egraph { Costs, EGraph, Expr, Term }
import random

const reordering = "(+ ?a ?b) => (+ ?b ?a)  (+ ?a (+ ?b ?c)) <=> (+ (+ ?a ?b) ?c)"

const algebra = """
  {reordering}
  (* ?a ?b) => (* ?b ?a)
  (* ?a (* ?b ?c)) <=> (* (* ?a ?b) ?c)
  (* ?a (+ ?b ?c)) <=> (+ (* ?a ?b) (* ?a ?c))
  (+ ?a 0) => ?a
  (* ?a 1) => ?a
  (* ?a 0) => 0
  """

const fold = """
  (+ ?a ?b) => (#calc (+ ?a ?b))
  (- ?a ?b) => (#calc (- ?a ?b))
  (* ?a ?b) => (#calc (* ?a ?b))
  (/ ?a ?b) => (#calc (/ ?a ?b))
  """

// A case without a graph only calls `optimize`, so it has no counts to print.
table Case   | has_graph: Bool {
  sum        | true
  budget     | true
  congruence | true
  wide       | true
  growth     | true
  unary      | true
  folding    | true
  counting   | true
  sharing    | false
  products   | false
  constants  | false
}

fn nested(operator: Str, depth: Int, leaf: Str) -> Expr {
  Expr.parse("({operator} ".repeat(depth) + leaf + ")".repeat(depth))
}

// Every ordering of a sum, so that most matches find nothing new.
fn run_sum(edit graph: EGraph) -> Bool {
  count = 11
  var text = "x0"
  for n in 1..count { text = "(+ x{n} {text})" }
  _ = graph.add(Expr.parse(text))
  graph.saturate(egraph.parse_rules(reordering), 10_000_000) == :saturated
    and graph.counts().nodes == 3.pow(count) - 2.pow(count + 1) + 1 + count
}

// A random formula, under rules that grow until they reach the budget.
fn run_budget(edit graph: EGraph) -> Bool {
  var rng = random.new(1)
  var terms =
    List.filled_by(256, n => Term { operator: if n % 16 < 2 { "{n % 16}" } else { "x{n % 16}" } })
  for n in 0..255 {
    terms.push(Term {
      operator: if rng.chance(0.5) { "+" } else { "*" },
      operands: [2 * n, 2 * n + 1],
    })
  }

  original = Expr.of(terms)
  costs = Costs.of([("*", 4)])
  root = graph.add(original)
  graph.saturate(egraph.parse_rules(algebra), 1_000_000) == :out_of_nodes
    and graph.counts().nodes_stored == 1_000_000
    and costs.total(graph.extract(root, costs)) < costs.total(original)
}

// One merge that takes half a million batches to rebuild.
fn run_congruence(edit graph: EGraph) -> Bool {
  depth = 500_000
  (left, right) = (graph.add(nested("f", depth, "a")), graph.add(nested("f", depth, "b")))
  graph.merge(graph.add(Expr.parse("a")), graph.add(Expr.parse("b")))
  graph.are_equal(left, right) and graph.extract(right, Costs {}).terms.size == depth + 1
}

// One node with very many operands, each of which is rewritten after the budget is reached.
fn run_wide(edit graph: EGraph) -> Bool {
  count = 300_000
  root = graph.add(Expr.parse("(list {List.filled_by(count, n => "(max x{n} x{n})").join(" ")})"))
  graph.saturate(egraph.parse_rules("(max ?a ?a) => ?a"), 0) == :saturated
    and Costs {}.total(graph.extract(root, Costs {})) == count + 1
}

// A rule that adds just two nodes in each round.
fn run_growth(edit graph: EGraph) -> Bool {
  root = graph.add(Expr.parse("(f x)"))
  graph.saturate(egraph.parse_rules("(f ?x) => (f (g ?x))"), 1_000_000) == :out_of_nodes
    and graph.extract(root, Costs {}).text() == "(f x)"
}

// Addition in unary, which takes one step down a deep expression in each round.
fn run_unary(edit graph: EGraph) -> Bool {
  depth = 300_000
  root = graph.add(Expr.parse("(+ {nested("s", depth, "0")} y)"))
  rules = egraph.parse_rules("(+ (s ?a) ?b) => (s (+ ?a ?b))  (+ 0 ?b) => ?b")
  graph.saturate(rules, 1_000_000) == :saturated
    and graph.extract(root, Costs {}) == nested("s", depth, "y")
}

// A long sum of ones, in which one class gains its number in each round. A wide node uses them all.
fn run_folding(edit graph: EGraph) -> Bool {
  count = 100_000
  (sum, rules) =
    (Expr.parse("(+ ".repeat(count) + "1" + " 1)".repeat(count)), egraph.parse_rules(fold))
  best = egraph.optimize(sum, rules, Costs.of([("*", 4)]), 1_000_000)

  list = Term { operator: "list", operands: List.filled_by(sum.terms.size, at => at) }
  root = graph.add(Expr.of(sum.terms + [list]))
  "{best.expr} {best.stop}" == "100001 saturated"
    and graph.saturate(rules, 1_000_000) == :saturated
    and Costs {}.total(graph.extract(root, Costs {})) == sum.terms.size + 1
}

// A rule that calculates a new number in each round.
fn run_counting(edit graph: EGraph) -> Bool {
  root = graph.add(Expr.parse("(f 0)"))
  rules = egraph.parse_rules("(f ?n) => (f (#calc (+ ?n 1))) #if (>= ?n 0)")
  graph.saturate(rules, 1_000_000) == :out_of_nodes
    and graph.are_equal(root, graph.add(Expr.parse("(f 499999)")))
}

// A long block that keeps reusing its values, under one wide node. Each term is listed twice, but
// `Expr.of` removes the repeats, so `optimize` sees just one copy. Its ordinary count overflows.
fn run_sharing() -> Bool {
  depth = 500_000
  var terms: List<Term> = [Term { operator: "x" }, Term { operator: "x" }]
  for at in 0..2 * depth { terms.push(Term { operator: "+", operands: [at, at] }) }
  terms.push(Term { operator: "list", operands: List.filled_by(terms.size, at => at) })

  original = Expr.of(terms)
  best = egraph.optimize(original, [], Costs {}, 1000, use_shared_cost: true)
  best.expr == original and best.cost == depth + 2 and best.stop == :saturated
}

// Lists each step of a chain under one wide node, which changes in every round as the chain folds.
// That node is rehashed in full each time, so the two cases below take quadratic time.
fn folds_to(root: Str, take terms: List<Term>, steps: List<Int>, rules: Str) -> Bool {
  terms.push(Term { operator: root, operands: steps })
  costs = Costs.of([("*", 4)])
  best = egraph.optimize(Expr.of(terms), egraph.parse_rules(rules), costs, 100_000)
  best.stop == :saturated and best.cost == steps.size + 1
}

// Products that each use the one before, and turn out to be 0. The last rule never matches.
fn run_products() -> Bool {
  var terms: List<Term> = [Term { operator: "0" }], steps = List<Int>()
  for n in 0..40_000 {
    terms.push(Term { operator: "v{n}" })
    terms.push(Term { operator: "*", operands: [terms.size - 1, terms.size - 2] })
    steps.push(terms.size - 1)
  }

  folds_to("block", terms, steps, "(* ?a 0) => 0  (* ?a (neg ?b)) => (neg (* ?a ?b))")
}

// A table of constants, each calculated from the one before. The last rule never matches.
fn run_constants() -> Bool {
  var terms: List<Term> = [Term { operator: "255" }, Term { operator: "0" }]
  var rng = random.new(1), steps = List<Int>()
  for _ in 0..16_384 {
    terms.push(Term { operator: "{rng.below(257)}" })
    terms.push(Term { operator: "+", operands: [terms.size - 2, terms.size - 1] })
    terms.push(Term { operator: "&", operands: [terms.size - 1, 0] })
    steps.push(terms.size - 1)
  }

  rules = """
    (+ ?a ?b) => (#calc (+ ?a ?b))
    (& ?a ?b) => (#calc (& ?a ?b))
    (+ ?a (neg ?b)) => (- ?a ?b)
    """

  folds_to("array", terms, steps, rules)
}

fn main() -> u8 {
  names = Env.args().map(name => name.utf8_lossy())
  if not names.all(name => Case.from_name(name) is not none) {
    Log.line("the cases are {Case.all}")
    return 2
  }

  for case in Case.all {
    if not names.is_empty() and not names.has(case.name) { continue }
    var graph = EGraph.new()
    start = Clock.monotonic()
    is_right = match case {
      :sum => run_sum(edit graph)
      :budget => run_budget(edit graph)
      :congruence => run_congruence(edit graph)
      :wide => run_wide(edit graph)
      :growth => run_growth(edit graph)
      :unary => run_unary(edit graph)
      :folding => run_folding(edit graph)
      :counting => run_counting(edit graph)
      :sharing => run_sharing()
      :products => run_products()
      :constants => run_constants()
    }

    time = Clock.monotonic() - start
    counts = if case.has_graph { ", {graph.counts()}" } else { "" }
    Console.print("{case}: {time.ms()} ms{counts}")
    if not is_right {
      Log.line("{case} gave a wrong answer")
      return 1
    }
  }

  0
}
