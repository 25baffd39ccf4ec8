// Applies rules to a graph in rounds. Each round applies every match that the graph had when the
// round began, and then rebuilds it.
//
// A match is skipped if none of its nodes has changed since the round before, which applied it.

import ./graph { Graph, OperatorId }
import ./matcher { Job, Matcher }
import ./roles { Filter, Roles, Signature }
import ./roots { Wanted }
import ./rule { Rule }
import ./snapshot { Snapshot }

// Why the rules stopped.
pub type Stop =
  // No rule has anything left to add.
  | saturated
  // Some rule needed a node that didn't fit in the budget.
  | out_of_nodes
  // The last round that was allowed still changed the graph.
  | out_of_rounds

// A rule that's still running, and where its steps start among those of all the rules.
data Runner { rule: Int, first_step: Int, filter: Filter }

pub fn saturate(edit graph: Graph, rules: [Rule], node_budget: Size, max_rounds: Size?) -> Stop {
  claim graph.follows(old graph, node_budget) and graph.is_rebuilt()

  graph.rebuild()
  var operators = List<OperatorId>(), runners = List<Runner>()
  operators.reserve(rules.sum(rule => rule.step_count()))
  runners.reserve(rules.size)
  for rule in rules {
    for step in rule.searches { operators.push(graph.intern(step.operator)) }
    for step in rule.builds { operators.push(graph.intern(step.operator)) }
  }

  roles = Roles.new(graph, rules, operators)
  var first_step = 0
  for at, rule in rules {
    runners.push(Runner {
      rule: at,
      first_step,
      filter: roles.filter_for(rule, operators[first_step..]),
    })

    first_step += rule.step_count()
  }

  var wanted = wanted_by(runners, rules, operators)
  var snapshot = Snapshot.new(roles), matcher = Matcher.new(rules, node_budget), round = 0
  graph.mark_all_changed()
  graph.expected_count = node_budget
  while max_rounds != round {
    before = (graph.stored_count, graph.class_count())
    snapshot.refill(edit graph, wanted)
    running = runners.size

    // A rule that runs out of nodes stops for good, but the others go on. They may need no new
    // node, as rules that simplify usually don't.
    runners.retain(runner => {
      job = Job {
        rule: rules[runner.rule],
        operators: operators[runner.first_step..],
        filter: runner.filter,
      }

      matcher.run(edit graph, edit snapshot, job)
    })

    if runners.size < running { wanted = wanted_by(runners, rules, operators) }
    graph.rebuild()
    if (graph.stored_count, graph.class_count()) == before {
      return if runners.size < rules.size { :out_of_nodes } else { :saturated }
    }

    round += 1
  }

  :out_of_rounds
}

// Returns what these rules want of their roots, with one item for each operator.
fn wanted_by(runners: [Runner], rules: [Rule], operators: [OperatorId]) -> List<Wanted> {
  var wanted = Map<OperatorId, Signature>()
  for runner in runners {
    if rules[runner.rule].shape == :variable { continue }
    wanted.get_or_insert(operators[runner.first_step], 0) |= runner.filter.any_fresh
  }

  wanted.map((operator, any_fresh) => Wanted { operator, any_fresh })
}
