// Applies rules to a graph in rounds. Each round applies every match that the graph had when the
// round began, and then rebuilds it.
//
// A match is skipped if none of its nodes has changed since the round before, which applied it.

import ./batch { batch_size }
import ./graph { Graph, OperatorId }
import ./matcher { Matcher }
import ./rewriter { Rewriter }
import ./rule { Rule }
import ./snapshot { Role, Snapshot }

// Why the rules stopped.
pub type Stop =
  // No rule has anything left to add.
  | saturated
  // Some rule needed a node that didn't fit in the budget.
  | out_of_nodes
  // The last round that was allowed still changed the graph.
  | out_of_rounds

// A rule that's running on one graph.
data Runner { matcher: Matcher, build_operators: List<OperatorId>, is_out_of_nodes: Bool = false }

pub fn saturate(edit graph: Graph, rules: [Rule], node_budget: Size, max_rounds: Size?) -> Stop {
  graph.rebuild()
  var runners = rules.map(rule => Runner {
    matcher: Matcher.new(edit graph, rule),
    build_operators: rule.builds.map(build => graph.intern(build.operator, build.operands.size)),
  })

  var rewriter = Rewriter.new(rules, node_budget)
  var roles = List.filled(graph.operators.size, Role {})
  for runner in runners { runner.matcher.mark_roles(edit roles) }
  var snapshot = Snapshot.new(roles, rules.map(rule => rule.reach).max() else 0), round = 0
  graph.mark_all_changed()
  graph.expected_count = node_budget
  while max_rounds != round {
    before = (graph.stored_count, graph.class_count())
    changed = graph.take_changed()
    snapshot.refill(graph, changed)
    for at, edit runner in runners { runner.run(edit graph, rules[at], snapshot, edit rewriter) }
    graph.rebuild()

    if (graph.stored_count, graph.class_count()) == before {
      is_cut_short = runners.any(runner => runner.is_out_of_nodes)
      return if is_cut_short { :out_of_nodes } else { :saturated }
    }

    round += 1
  }

  :out_of_rounds
}

// A rule that runs out of nodes stops for good, but the others go on. They may need no new node, as
// rules that simplify usually don't.
fn Runner.run(
  edit self,
  edit graph: Graph,
  rule: Rule,
  snapshot: Snapshot,
  edit rewriter: Rewriter,
) {
  if @is_out_of_nodes { return }
  rewriter.begin(rule)
  var fits = true
  @matcher.each_new_match(snapshot, registers => {
    edit batch = rewriter.batch
    for register in rule.inputs { batch.columns[register][batch.size] = registers[register] }
    batch.size += 1
    if batch.size == batch_size { fits = rewriter.flush(edit graph, rule, @build_operators) }
    fits
  })

  if fits and rewriter.batch.size > 0 { fits = rewriter.flush(edit graph, rule, @build_operators) }
  @is_out_of_nodes = not fits
}
