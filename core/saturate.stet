// Applies rules to a graph in rounds. Each round applies every match that the graph had when the
// round began, and then rebuilds it.
//
// A match is skipped if none of its nodes has changed since the round before, which applied it.
// That round may have been in an earlier call, since the graph also lists what callers change.

must only panic explicitly

import ./graph { Graph, OperatorId }
import ./live_numbers { has_contradiction, numbers_are_right, share_a_class }
import ./matcher { Job, Matcher }
import ./outward { Match, Outward, first_outward_round }
import ./roles { Filter, Roles, Signature }
import ./roots { Wanted }
import ./round_numbers { RoundNumbers }
import ./rule { Rule, Step, any_calculates }
import ./snapshot { Snapshot }

// Why the rules stopped.
pub type Stop =
  // No rule has anything left to add.
  | saturated
  // Some rule needed a node that didn't fit in the budget.
  | out_of_nodes
  // The last round that was allowed still changed the graph.
  | out_of_rounds
  // One class has both of these numbers. Only a run that calculates or has conditions looks.
  | contradiction(smaller: Int, larger: Int)

// A rule that's still running, and where its steps start among those of all the rules.
data Runner { rule: Int, first_step: Size, filter: Filter = Filter {} }

// The matches that were found before the round's snapshot, for each rule that has no need of it.
type Listed = Map<Int, List<Match>>

spec fn Runner.is_for(self, graph: Graph, rules: [Rule], operators: [OperatorId]) -> Bool {
  rules.get(@rule) is some(rule)
    and @first_step + rule.step_count() <= operators.size
    and are_interned(graph, rule.builds, operators, @first_step + rule.searches.size)
}

// Whether the steps' operators are listed from this position on.
spec fn are_interned(graph: Graph, steps: [Step], operators: [OperatorId], start: Int) -> Bool {
  0 <= start <= operators.size - steps.size
    and every at, step in steps { graph.operators.get(operators[start + at]) == step.operator }
}

// What one round hands on to the next, for the same rules and the same graph.
data Progress { snapshot: Snapshot, outward: Outward? = none }

// Lets a graph's next run carry on where its last one stopped.
pub type LastRun { rules: List<Rule> = [], progress: Progress? = none }

pub fn LastRun.new() -> LastRun { LastRun {} }

// Every run on the graph has to go through this, since each takes the graph's changes.
pub fn LastRun.carry_on(
  edit self,
  edit graph: Graph,
  rules: [Rule],
  node_budget: Size,
  max_rounds: Size?,
) -> Stop {
  proved require graph.is_valid()

  if @rules != rules { self = LastRun { rules } }
  run(edit graph, edit @progress, rules, node_budget, max_rounds)
}

// Runs the rules just once, which saves keeping a copy of them.
pub fn saturate(edit graph: Graph, rules: [Rule], node_budget: Size, max_rounds: Size?) -> Stop {
  proved require graph.is_valid()
  claim graph.follows(old graph, node_budget) and graph.is_rebuilt()
  claim if result == :out_of_nodes { graph.stored_count >= node_budget }
  claim (result is :contradiction(_, _)) == (any_calculates(rules) and has_contradiction(graph))
  claim if result is :contradiction(smaller, larger) {
    smaller < larger and share_a_class(graph, smaller, larger)
  }

  var progress: Progress? = none
  run(edit graph, edit progress, rules, node_budget, max_rounds)
}

fn run(
  edit graph: Graph,
  edit kept: Progress?,
  rules: [Rule],
  node_budget: Size,
  max_rounds: Size?,
) -> Stop {
  proved require graph.is_valid()
  claim graph.follows(old graph, node_budget) and graph.is_rebuilt()
  claim if result == :out_of_nodes { graph.stored_count >= node_budget }
  claim (result is :contradiction(_, _)) == (any_calculates(rules) and has_contradiction(graph))
  claim if result is :contradiction(smaller, larger) {
    smaller < larger and share_a_class(graph, smaller, larger)
  }

  calculates = any_calculates(rules)
  stop = run_rounds(edit graph, edit kept, rules, node_budget, max_rounds, calculates)
  proof numbers_are_right(graph)
  if calculates and graph.numbers.contradiction is some((smaller, larger)) {
    return :contradiction(smaller, larger)
  }

  stop
}

// No round begins once a run that calculates has a contradiction, but it's left to the caller to
// report that.
fn run_rounds(
  edit graph: Graph,
  edit kept: Progress?,
  rules: [Rule],
  node_budget: Size,
  max_rounds: Size?,
  calculates: Bool,
) -> Stop {
  proved require graph.is_valid()
  claim graph.follows(old graph, node_budget) and graph.is_rebuilt()
  claim if result == :out_of_nodes { graph.stored_count >= node_budget }
  claim result is not :contradiction(_, _)

  graph.rebuild()
  var operators = List<OperatorId>(), runners = List<Runner>()
  operators.reserve(4 * rules.size)  // Few rules have more steps.
  runners.reserve(rules.size)
  for at, rule in rules {
    invariant graph.follows(old graph, node_budget) and graph.is_rebuilt() and runners.size == at
    invariant every runner in runners { runner.is_for(graph, rules, operators) }

    runner = Runner { rule: at, first_step: operators.size }
    intern_steps(edit graph, rule.searches, edit operators)
    intern_steps(edit graph, rule.builds, edit operators)
    runners.push(runner)
  }

  is_carrying_on = kept is not none
  var progress = kept.take() else start_afresh(edit graph, rules, operators)
  for edit runner in runners {
    invariant runners.size == rules.size
    invariant every other in runners { other.is_for(graph, rules, operators) }

    runner.filter =
      progress.snapshot.roles.filter_for(rules[runner.rule], operators[runner.first_step..])
  }

  var listed = Listed()
  var wanted = wanted_by(runners, rules, operators, listed)
  var matcher = Matcher.new(rules, node_budget), round = 0, stop = Stop.out_of_rounds
  graph.expect_nodes(node_budget)
  while max_rounds != round {
    invariant graph.follows(old graph, node_budget) and graph.is_rebuilt()
    invariant every runner in runners { runner.is_for(graph, rules, operators) }
    invariant runners.size >= rules.size or graph.stored_count >= node_budget

    // A round that doesn't end the run stores a node or merges two classes.
    decreases (
      max(old graph.stored_count, node_budget) - graph.stored_count,
      max(graph.stored_count - graph.spent(), 0),
    )

    spec start = graph
    before = (graph.stored_count, graph.class_count())
    if calculates {
      if graph.numbers.contradiction is not none { break }
      progress.snapshot.numbers.update(edit graph)
    }

    if is_carrying_on or round >= first_outward_round {
      var outward = progress.outward.take() else Outward.new(rules, operators)
      listed = list_outward(edit outward, graph, runners, rules, operators)
      progress.outward = outward
      wanted = wanted_by(runners, rules, operators, listed)
    }

    progress.snapshot.refill(edit graph, wanted)
    running = runners.size
    run_all(
      edit graph,
      edit progress.snapshot,
      edit matcher,
      edit runners,
      rules,
      operators,
      listed,
    )
    if runners.size < running { wanted = wanted_by(runners, rules, operators, listed) }
    graph.rebuild()
    prove graph.keeps(start)
    prove graph.spent() >= start.spent() and graph.stored_count >= start.stored_count
    if (graph.stored_count, graph.class_count()) == before {
      stop = if runners.size < rules.size { :out_of_nodes } else { :saturated }
      break
    }

    round += 1
  }

  // A rule that ran out of nodes has skipped some matches, which only a fresh start would find.
  if runners.size == rules.size { kept = progress }
  stop
}

fn start_afresh(edit graph: Graph, rules: [Rule], operators: [OperatorId]) -> Progress {
  proved require graph.is_valid()

  graph.mark_all_changed()
  snapshot = Snapshot.new(Roles.new(graph, rules, operators), RoundNumbers.new(rules, operators))
  Progress { snapshot }
}

fn list_outward(
  edit outward: Outward,
  graph: Graph,
  runners: [Runner],
  rules: [Rule],
  operators: [OperatorId],
) -> Listed {
  proved require graph.is_valid()
    and every runner in runners { runner.is_for(graph, rules, operators) }

  outward.begin_round(graph)
  var listed = Listed()
  for runner in runners {
    matches = outward.list(graph, rules[runner.rule], operators[runner.first_step..]) else continue
    listed[runner.rule] = matches
  }

  listed
}

// Applies each rule's matches. One that runs out of nodes stops for good, but the others go on.
// They may need no new node, as rules that simplify usually don't.
inline fn run_all(
  edit graph: Graph,
  edit snapshot: Snapshot,
  edit matcher: Matcher,
  edit runners: List<Runner>,
  rules: [Rule],
  operators: [OperatorId],
  listed: Listed,
) {
  proved require graph.is_valid()
    and every runner in runners { runner.is_for(graph, rules, operators) }
  claim graph.follows(old graph, matcher.rewriter.node_budget)
  claim every runner in runners { runner.is_for(graph, rules, operators) }
  claim runners.size == old runners.size or graph.stored_count >= matcher.rewriter.node_budget

  var kept = 0
  for at in 0..runners.size {
    // A rule is only dropped once the graph is full.
    invariant kept == at or graph.stored_count >= matcher.rewriter.node_budget
    invariant every runner in runners { runner.is_for(graph, rules, operators) }

    runner = runners[at]
    job = Job {
      rule: rules[runner.rule],
      operators: operators[runner.first_step..],
      filter: runner.filter,
    }

    fits = if listed.get(runner.rule) is some(matches) {
      matcher.run_listed(edit graph, edit snapshot, job, matches)
    } else {
      matcher.run(edit graph, edit snapshot, job)
    }

    if not fits { continue }
    runners[kept] = runner
    kept += 1
  }

  runners.truncate(kept)
}

inline fn intern_steps(edit graph: Graph, steps: [Step], edit operators: List<OperatorId>) {
  proved require graph.is_valid()
  claim graph.is_valid()
    and graph.keeps(old graph)
    and (old graph.operators).is_prefix_of(graph.operators)
  claim (old operators).is_prefix_of(operators)
    and operators.size == old operators.size + steps.size
  claim are_interned(graph, steps, operators, old operators.size)

  for at, step in steps {
    invariant (old operators).is_prefix_of(operators) and operators.size == old operators.size + at

    // A step often has the same operator as the one before, which saves hashing its name.
    if operators.last() is some(id)
        and id < graph.operators.size
        and graph.operators[id] == step.operator {
      operators.push(id)
    } else {
      operators.push(graph.intern(step.operator))
    }
  }
}

// Returns what these rules want of their roots, with one item for each operator.
fn wanted_by(
  runners: [Runner],
  rules: [Rule],
  operators: [OperatorId],
  listed: Listed,
) -> List<Wanted> {
  proved require every runner in runners {
    rules.get(runner.rule) is some(rule) and runner.first_step + rule.step_count() <= operators.size
  }

  var wanted = Map<OperatorId, Signature>()
  for runner in runners {
    if rules[runner.rule].searches.is_empty() or listed.has(runner.rule) { continue }
    wanted.get_or_insert(operators[runner.first_step], 0) |= runner.filter.any_fresh
  }

  wanted.map((operator, any_fresh) => Wanted { operator, any_fresh })
}
