// What a graph keeps in memory, measured by how much it takes to copy it. That includes all that
// its rounds hand on to one another. bench/main.stet has full-size cases to measure by hand.

import egraph { EGraph, Expr, Term }
import random
import sim

fn bytes_in(graph: EGraph) -> Int {
  var copies = List<EGraph>()
  sim.bytes_allocated(() => copies.push(copy graph))
}

// An empty graph with a few rules takes under half of this.
const fixed_bytes = 32_000

// This is for each stored node and each of its operands.
const bytes_each = 150

test "a wide node that changes in every round takes no more memory for it" {
  set_time_limit(120s)
  count = 1000
  var terms: List<Term> = [Term { operator: "0" }], products = List<Int>(), graph = EGraph.new()
  for n in 0..count {
    terms.push(Term { operator: "v{n}" })
    terms.push(Term { operator: "*", operands: [terms.size - 1, terms.size - 2] })
    products.push(terms.size - 1)
  }

  _ = graph.add(Expr.of(terms + [Term { operator: "block", operands: products }]))
  rules = egraph.parse_rules("(* ?a 0) => 0  (* ?a (neg ?b)) => (neg (* ?a ?b))")
  expect graph.saturate(rules, 100_000) == :saturated
  expect bytes_in(graph) <= fixed_bytes + bytes_each * (graph.counts().nodes_stored + 3 * count)
}

// The rules add no node. They look into the class that everything is merged with, and may match on
// the drawn nodes' own operator, however wide that is.
test "memory stays in proportion to the nodes and operands, whatever the calls" (seed: u32) {
  set_time_limit(120s)
  var rng = random.new(seed), graph = EGraph.new(), operand_count = 0
  (leaf_count, width) = (rng.between(300, 400), [1, 2, 3, 20, 300][rng.below(5)])
  pool: List<Text> = [
    "(f ?a (neg ?b)) => ?b",
    "(f (neg ?a) ?b) => ?b #if ?a",
    "(row{" ?a".repeat(width - 1)} (neg ?b)) => ?b",
    "?a => ?a #if (< ?a 0)",
  ]

  rules = egraph.parse_rules(pool.filter(_ => rng.chance(0.7)).join("\n"))
  _ = graph.saturate(rules, 0)
  rule_bytes = bytes_in(graph)

  zero = graph.add(Expr.parse("0"))
  for _ in 0..rng.between(1, 8) {
    operands = List.filled_by(width, _ => "v{rng.below(leaf_count)}")
    _ = graph.add(Expr.parse("(row {operands.join(" ")})"))
    operand_count += width
  }

  for n in 0..leaf_count {
    _ = graph.add(Expr.parse("(f v{n} 0)"))
    operand_count += 2
    graph.merge(zero, graph.add(Expr.parse("v{n}")))
    for _ in 0..rng.below(3) {
      _ = graph.saturate(rules, rng.below(1_000_000), rng.below(3))
    }

    if n % 50 != 49 { continue }
    expect bytes_in(graph) - rule_bytes
      <= bytes_each * (graph.counts().nodes_stored + operand_count)
  }
}

test "calls that change nothing take no memory" {
  var graph = EGraph.new()
  _ = graph.add(Expr.parse("(+ (* x 2) (* 3 4))"))
  rules = egraph.parse_rules("(* ?a 2) => (<< ?a 1)  (* ?a ?b) => (#calc (* ?a ?b))")
  budget = each(0, 1000)
  for _ in 0..3 { _ = graph.saturate(rules, budget) }
  before = bytes_in(graph)
  for _ in 0..1000 { _ = graph.saturate(rules, budget) }
  expect bytes_in(graph) == before
}
