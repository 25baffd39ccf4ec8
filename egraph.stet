// An e-graph, which holds many equal forms of an expression at once and finds the cheapest.
//
// `optimize` does the whole job in one call. Use an EGraph to keep the graph between steps.

pub module

must terminate

import scan
import ./core/costs { cost_of, shared_cost_of }
import ./core/expr
import ./core/extract { has_none_below }
import ./core/graph { Graph, id_of, index_of, rebuilt_has_no_two_alike }
import ./core/live_numbers { has_contradiction, share_a_class }
import ./core/rule
import ./core/rule_text
import ./core/saturate { LastRun }

pub type Expr = expr.Expr
pub type Term = expr.Term
pub type TermError = expr.TermError
pub type ParseError = scan.ParseError
pub type Costs = costs.Costs
pub type CostOverflow = costs.CostOverflow
pub type Rule = rule.Rule
pub type Stop = saturate.Stop

// Names a class of equal expressions. Use it only with the graph that it came from, or a copy.
pub type ClassId = graph.ClassId

// Reads any number of rules, each `left => right`, or `left <=> right` for both directions.
// A name such as `?x` matches any expression, and `;` starts a comment. In a right side,
// `(#calc E)` is the number that E works out to. A rule may end with any number of `#if E`, and
// then only applies where each E has a value other than 0.
pub fn parse_rules(text: Str) -> List<Rule> fails ParseError { rule_text.parse_rules(text) }

pub data Optimized { expr: Expr, cost: Int, stop: Stop }

// Returns the cheapest form that the rules reach within the budget, which is the original unless
// another is strictly cheaper. After a contradiction, it's always the original. It fails if the
// original's cost overflows.
//
// With `use_shared_cost`, those costs are `Costs.shared_total`'s. The form is still looked for by
// the ordinary count, so it may not be the very cheapest by shared cost.
pub fn optimize(
  original: Expr,
  rules: [Rule],
  costs: Costs,
  node_budget: Size,
  max_rounds: Size? = none,
  use_shared_cost: Bool = false,
) -> Optimized fails CostOverflow {
  claim if succeeds {
    result.cost == chosen_cost(costs, result.expr, use_shared_cost)
      and result.cost <= chosen_cost(costs, original, use_shared_cost)
  }

  claim if succeeds {
    result.cost < chosen_cost(costs, original, use_shared_cost)
      or result.expr.terms == original.terms
  }

  claim fails == (chosen_cost(costs, original, use_shared_cost) > Int.max_value())

  // The result shares a class with the original once the rules have run, and that class holds
  // nothing cheaper. That the rules only merge what they should is tested, and not proved.
  claim if succeeds and result.stop is not :contradiction(_, _) and not use_shared_cost {
    any EGraph.extract(searched, class, _) returned _ {
      searched.graph.holds(original, index_of(class))
        and searched.graph.holds(result.expr, index_of(class))
        and has_none_below(searched.graph, index_of(class), costs, result.cost)
    }
  }

  // Under the shared cost, it's no dearer than a form that's cheapest by the ordinary count. If
  // that count overflows for every form, it's the original.
  claim if succeeds and result.stop is not :contradiction(_, _) and use_shared_cost {
    (any EGraph.extract(searched, class, _) returned form {
      searched.graph.holds(original, index_of(class))
        and searched.graph.holds(result.expr, index_of(class))
        and searched.graph.holds(form, index_of(class))
        and has_none_below(searched.graph, index_of(class), costs, cost_of(costs, form))
        and result.cost <= shared_cost_of(costs, form)
    })
      or (result.expr.terms == original.terms
        and any EGraph.extract(searched, class, _) failed _ {
          searched.graph.holds(original, index_of(class))
            and has_none_below(searched.graph, index_of(class), costs, Int.max_value() + 1)
        })
  }

  // Once two numbers are equal, no other form can be trusted.
  claim if succeeds and result.stop is :contradiction(_, _) { result.expr.terms == original.terms }

  claim if succeeds {
    any EGraph.saturate returned reason { result.stop == reason }
  }

  claim before EGraph.extract { EGraph.saturate returned _ }
  claim before EGraph.saturate(_, given, budget, rounds) {
    identical(given, rules) and budget == node_budget and rounds == max_rounds
  }

  claim never uses EGraph.merge

  original_cost = counted(costs, original, use_shared_cost)
  var egraph = EGraph.for_one_run()
  root = egraph.add(original)
  stop = egraph.saturate(rules, node_budget, max_rounds)
  if stop is not :contradiction(_, _) {
    // Under the shared cost, the form that's found may be dearer than the original, or the ordinary
    // count may overflow for every form. Either way, the original stands.
    {
      cheapest = egraph.extract(root, costs)
      cost = counted(costs, cheapest, use_shared_cost)
      if cost < original_cost { return Optimized { expr: cheapest, cost, stop } }
    } catch CostOverflow {} {}
  }

  Optimized { expr: original, cost: original_cost, stop }
}

fn counted(costs: Costs, form: Expr, use_shared_cost: Bool) -> Int fails CostOverflow {
  if use_shared_cost { costs.shared_total(form) } else { costs.total(form) }
}

spec fn chosen_cost(costs: Costs, form: Expr, use_shared_cost: Bool) -> Int {
  if use_shared_cost { shared_cost_of(costs, form) } else { cost_of(costs, form) }
}

pub type EGraph { graph: Graph, last_run: LastRun }
  claim @graph.is_valid()
  // No call takes an expression out of a class, or parts two classes that were equal.
  claim every method { @graph.keeps(old @graph) }

pub fn EGraph.new() -> EGraph {
  EGraph { graph: Graph.new(), last_run: LastRun.remembered() }
}

fn EGraph.for_one_run() -> EGraph { EGraph { graph: Graph.new(), last_run: LastRun.forgotten() } }

// Adds an expression, and returns its class. No budget applies, since only rules have one.
pub fn EGraph.add(edit self, expression: Expr) -> ClassId {
  claim @graph.holds(expression, index_of(result))

  id_of(@graph.add(expression))
}

// Declares two classes equal. What follows from that is left to the next rebuild, so that many
// merges can share the work.
pub fn EGraph.merge(edit self, a: ClassId, b: ClassId) {
  claim @graph.leader(index_of(a)) == @graph.leader(index_of(b))

  _ = @graph.merge(@graph.checked_index(a), @graph.checked_index(b))
}

// Rehashes the nodes that merges have affected, and merges the classes that this shows to be equal.
// Each method below calls it first, so none gives a stale answer.
pub fn EGraph.rebuild(edit self) {
  claim @graph.is_rebuilt() and @graph.has_no_two_alike()

  @graph.rebuild()
  proof rebuilt_has_no_two_alike(@graph)
}

pub fn EGraph.are_equal(edit self, a: ClassId, b: ClassId) -> Bool {
  claim @graph.is_rebuilt() and result == (@graph.leader(index_of(a)) == @graph.leader(index_of(b)))

  @rebuild()
  @graph.find(@graph.checked_index(a)) == @graph.find(@graph.checked_index(b))
}

pub data Counts {
  classes: Size,
  nodes: Size,
  // This is what a node budget limits. It includes nodes that turned out to be duplicates.
  nodes_stored: Size,
}

pub fn EGraph.counts(edit self) -> Counts {
  @rebuild()
  Counts {
    classes: @graph.class_count(),
    nodes: @graph.node_count(),
    nodes_stored: @graph.stored_count,
  }
}

// Applies the rules until they add nothing more. They only add a node while the graph has stored
// fewer than `node_budget`. Whatever stops them, the graph is left rebuilt, and a later call with
// higher limits carries on. That only looks at what has changed since, unless its rules differ from
// the last call's, or one of them ran out of nodes in that call.
//
// If any rule has a calculation or a condition, they also stop once a class has two numbers.
pub fn EGraph.saturate(
  edit self,
  rules: [Rule],
  node_budget: Size,
  max_rounds: Size? = none,
) -> Stop {
  claim old @graph.stored_count <= @graph.stored_count <= max(old @graph.stored_count, node_budget)
  claim if result == :out_of_nodes { @graph.stored_count >= node_budget }
  claim @graph.is_rebuilt() and @graph.has_no_two_alike()
  claim (result is :contradiction(_, _))
    == (rule.any_calculates(rules) and has_contradiction(@graph))
  claim if result is :contradiction(smaller, larger) {
    smaller < larger and share_a_class(@graph, smaller, larger)
  }

  stop = saturate.saturate(edit @graph, edit @last_run, rules, node_budget, max_rounds)
  proof rebuilt_has_no_two_alike(@graph)
  stop
}

// Returns a cheapest expression of a class. It fails if even that one's cost overflows.
pub fn EGraph.extract(edit self, class: ClassId, costs: Costs) -> Expr fails CostOverflow {
  // The form is one that the class holds, and the class holds no cheaper one.
  claim if succeeds {
    @graph.holds(result, index_of(class))
      and has_none_below(@graph, index_of(class), costs, cost_of(costs, result))
      and cost_of(costs, result) <= Int.max_value()
  }

  claim if fails {
    has_none_below(@graph, index_of(class), costs, Int.max_value() + 1)
  }

  @rebuild()
  leader = @graph.find(@graph.checked_index(class))
  prove every form: Expr {
    @graph.holds(form, leader) == @graph.holds(form, index_of(class))
  }

  extract.cheapest(@graph, leader, costs)
}
