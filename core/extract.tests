import random
import ../tests/helpers { doublings, random_costs }
import ./model { Model, random_tree, tree_operators }

fn cheapest_of(forms: [Expr], costs: Costs) -> Expr {
  var graph = Graph.new()
  root = graph.add(forms[0])
  for form in forms { _ = graph.merge(root, graph.add(form)) }
  graph.rebuild()
  leader = graph.find(root)
  cheapest(graph, leader, costs)
}

test "the costs decide which form is extracted" {
  forms = [Expr.parse("(* x 2)"), Expr.parse("(<< x 1)"), Expr.parse("(+ x x)")]
  expect cheapest_of(forms, Costs.of([("*", 4), ("+", 2)])).text() == "(<< x 1)"
  expect cheapest_of(forms, Costs.of([("*", 4), ("x", 0)])).text() == "(+ x x)"
  expect cheapest_of(forms, Costs.of([("*", 0)])).text() == "(* x 2)"
}

test "a cycle of free operators isn't followed" {
  forms = [Expr.parse("(id (id x))"), Expr.parse("(id x)"), Expr.parse("x")]
  expect cheapest_of(forms, Costs { others: each(0, 1) }).text() == "x"
}

// Returns an operator applied to several copies of one operand, which costs 2^62 - 1.
fn of_huge_operands(operator: Str, count: Int) -> Expr {
  Expr.of(doublings(61) + [Term { operator, operands: List.filled(count, 61) }])
}

test "a cost that overflows only matters if there's no other form" {
  (too_much, just_fits) = (of_huge_operands("f", 3), of_huge_operands("g", 2))
  expect cheapest_of([too_much], Costs {}) fails CostOverflow {}
  expect Costs {}.total(cheapest_of([too_much, just_fits], Costs {})) == Int.max_value()
}

test "the extracted form is in its class, and the model has no cheaper one" (seed: u32) {
  var rng = random.new(seed), graph = Graph.new(), model = Model {}
  added = List.filled_by(12, _ => {
    tree = random_tree(edit rng, 3)
    (graph.add(Expr.parse(tree.written())), model.add(tree))
  })

  for _ in 0..rng.below(10) {
    (a, b) = (added[rng.below(added.size)], added[rng.below(added.size)])
    _ = graph.merge(a.0, b.0)
    model.merge(a.1, b.1)
  }

  graph.rebuild()
  costs = random_costs(edit rng, tree_operators, ["a", "b", "c"])
  for (class, entry) in added {
    leader = graph.find(class)
    best = cheapest(graph, leader, costs)
    expect costs.total(best) == model.lowest_cost(entry, costs.listed)
    expect graph.add(best) == leader

    // A faulty shortlist would only fall back on the full search, so try each by itself.
    expect cheapest_by_shortlist(graph, leader, costs) == best
    found = search(graph, leader, proof_only(costs), prices_of(graph, costs), graph.live_nodes())
    expect found?.expr == best
  }
}
