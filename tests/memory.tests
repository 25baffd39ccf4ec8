// What a graph keeps in memory, measured by how much it takes to copy it. That includes all that
// its rounds hand on to one another. bench/main.stet has full-size cases to measure by hand.

import egraph { EGraph, Expr, Term }
import sim

fn bytes_in(graph: EGraph) -> Int {
  var copies = List<EGraph>()
  sim.bytes_allocated(() => copies.push(copy graph))
}

// An empty graph with a few rules takes under half of this.
const fixed_bytes = 32_000

// This is for each stored node and each of its operands.
const bytes_each = 150

test "a wide node that changes in every round takes no more memory for it" {
  set_time_limit(120s)
  count = 1000
  var terms: List<Term> = [Term { operator: "0" }], products = List<Int>(), graph = EGraph.new()
  for n in 0..count {
    terms.push(Term { operator: "v{n}" })
    terms.push(Term { operator: "*", operands: [terms.size - 1, terms.size - 2] })
    products.push(terms.size - 1)
  }

  _ = graph.add(Expr.of(terms + [Term { operator: "block", operands: products }]))
  rules = egraph.parse_rules("(* ?a 0) => 0  (* ?a (neg ?b)) => (neg (* ?a ?b))")
  expect graph.saturate(rules, 100_000) == :saturated
  expect bytes_in(graph) <= fixed_bytes + bytes_each * (graph.counts().nodes_stored + 3 * count)
}
