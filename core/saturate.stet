// Applies rules to a graph in rounds. Each round applies every match that the graph had when the
// round began, and then rebuilds it.
//
// A match is skipped if none of its nodes has changed since the round before, which applied it.
// That round may have been in an earlier call, since the graph also lists what callers change.

must only panic explicitly

import ./bound_rule { Binding, BoundRule }
import ./graph { Graph, OperatorId }
import ./live_numbers { has_contradiction, numbers_are_right, share_a_class }
import ./matcher { Matcher }
import ./outward { Match, Outward, first_outward_round }
import ./roles { Filter, Roles, Signature }
import ./roots { Wanted }
import ./round_numbers { RoundNumbers }
import ./rule { Rule, any_calculates }
import ./snapshot { Snapshot }

// Why the rules stopped.
pub type Stop =
  // No rule has anything left to add.
  | saturated
  // Some rule needed a node that didn't fit in the budget.
  | out_of_nodes
  // The last round that was allowed still changed the graph.
  | out_of_rounds
  // One class has both of these numbers. Only a run that calculates or has conditions looks.
  | contradiction(smaller: Int, larger: Int)

// A rule that's still running.
data Job {
  bound: BoundRule,
  filter: Filter,
  // The round's matches, if they were found before its snapshot.
  listed: List<Match>? = none,
}

// What one round hands on to the next, for the same rules and the same graph.
data Progress { snapshot: Snapshot, outward: Outward? = none }

// Lets a graph's next run carry on where its last one stopped.
pub type LastRun { rules: List<Rule> = [], progress: Progress? = none }

pub fn LastRun.new() -> LastRun { LastRun {} }

// Every run on the graph has to go through this, since each takes the graph's changes.
pub fn LastRun.carry_on(
  edit self,
  edit graph: Graph,
  rules: [Rule],
  node_budget: Size,
  max_rounds: Size?,
) -> Stop {
  proved require graph.is_valid()

  if @rules != rules { self = LastRun { rules } }
  run(edit graph, edit @progress, rules, node_budget, max_rounds)
}

// Runs the rules just once, which saves keeping a copy of them.
pub fn saturate(edit graph: Graph, rules: [Rule], node_budget: Size, max_rounds: Size?) -> Stop {
  proved require graph.is_valid()
  claim graph.follows(old graph, node_budget) and graph.is_rebuilt()
  claim if result == :out_of_nodes { graph.stored_count >= node_budget }
  claim (result is :contradiction(_, _)) == (any_calculates(rules) and has_contradiction(graph))
  claim if result is :contradiction(smaller, larger) {
    smaller < larger and share_a_class(graph, smaller, larger)
  }

  var progress: Progress? = none
  run(edit graph, edit progress, rules, node_budget, max_rounds)
}

fn run(
  edit graph: Graph,
  edit kept: Progress?,
  rules: [Rule],
  node_budget: Size,
  max_rounds: Size?,
) -> Stop {
  proved require graph.is_valid()
  claim graph.follows(old graph, node_budget) and graph.is_rebuilt()
  claim if result == :out_of_nodes { graph.stored_count >= node_budget }
  claim (result is :contradiction(_, _)) == (any_calculates(rules) and has_contradiction(graph))
  claim if result is :contradiction(smaller, larger) {
    smaller < larger and share_a_class(graph, smaller, larger)
  }

  calculates = any_calculates(rules)
  stop = run_rounds(edit graph, edit kept, rules, node_budget, max_rounds, calculates)
  proof numbers_are_right(graph)
  if calculates and graph.numbers.contradiction is some((smaller, larger)) {
    return :contradiction(smaller, larger)
  }

  stop
}

// No round begins once a run that calculates has a contradiction, but it's left to the caller to
// report that.
fn run_rounds(
  edit graph: Graph,
  edit kept: Progress?,
  rules: [Rule],
  node_budget: Size,
  max_rounds: Size?,
  calculates: Bool,
) -> Stop {
  proved require graph.is_valid()
  claim graph.follows(old graph, node_budget) and graph.is_rebuilt()
  claim if result == :out_of_nodes { graph.stored_count >= node_budget }
  claim result is not :contradiction(_, _)

  graph.rebuild()
  binding = Binding.new(edit graph, rules)
  bound_rules = binding.bound_rules()
  is_carrying_on = kept is not none
  var progress = kept.take() else start_afresh(edit graph, bound_rules)
  var jobs =
    bound_rules.map(bound => Job { bound, filter: progress.snapshot.roles.filter_for(bound) })
  var wanted = wanted_by(jobs)
  var matcher = Matcher.new(rules, node_budget), round = 0, stop = Stop.out_of_rounds
  graph.expect_nodes(node_budget)
  while max_rounds != round {
    invariant graph.follows(old graph, node_budget) and graph.is_rebuilt()
    invariant every job in jobs { job.bound.is_for(graph) }
    invariant jobs.size >= rules.size or graph.stored_count >= node_budget

    // A round that doesn't end the run stores a node or merges two classes.
    decreases (
      max(old graph.stored_count, node_budget) - graph.stored_count,
      max(graph.stored_count - graph.spent(), 0),
    )

    spec start = graph
    before = (graph.stored_count, graph.class_count())
    if calculates {
      if graph.numbers.contradiction is not none { break }
      progress.snapshot.numbers.update(edit graph)
    }

    if is_carrying_on or round >= first_outward_round {
      var outward = progress.outward.take() else Outward.new(bound_rules)
      outward.begin_round(graph)
      for edit job in jobs { job.listed = outward.list(graph, job.bound) }
      progress.outward = outward
      wanted = wanted_by(jobs)
    }

    progress.snapshot.refill(edit graph, wanted)
    running = jobs.size
    run_all(edit graph, edit progress.snapshot, edit matcher, edit jobs)
    if jobs.size < running { wanted = wanted_by(jobs) }
    graph.rebuild()
    prove graph.keeps(start)
    prove graph.spent() >= start.spent() and graph.stored_count >= start.stored_count
    if (graph.stored_count, graph.class_count()) == before {
      stop = if jobs.size < rules.size { :out_of_nodes } else { :saturated }
      break
    }

    round += 1
  }

  // A rule that ran out of nodes has skipped some matches, which only a fresh start would find.
  if jobs.size == rules.size { kept = progress }
  stop
}

fn start_afresh(edit graph: Graph, rules: [BoundRule]) -> Progress {
  proved require graph.is_valid()

  graph.mark_all_changed()
  Progress { snapshot: Snapshot.new(Roles.new(graph, rules), RoundNumbers.new(rules)) }
}

// Applies each rule's matches. One that runs out of nodes stops for good, but the others go on.
// They may need no new node, as rules that simplify usually don't.
inline fn run_all(
  edit graph: Graph,
  edit snapshot: Snapshot,
  edit matcher: Matcher,
  edit jobs: List<Job>,
) {
  proved require graph.is_valid() and every job in jobs { job.bound.is_for(graph) }
  claim graph.follows(old graph, matcher.rewriter.node_budget)
  claim every job in jobs { job.bound.is_for(graph) }
  claim jobs.size == old jobs.size or graph.stored_count >= matcher.rewriter.node_budget

  jobs.retain(job => {
    if job.listed is some(matches) {
      matcher.run_listed(edit graph, edit snapshot, job.bound, matches)
    } else {
      matcher.run(edit graph, edit snapshot, job.bound, job.filter)
    }
  })
}

// Returns what these rules want of their roots, with one item for each operator.
fn wanted_by(jobs: [Job]) -> List<Wanted> {
  var wanted = Map<OperatorId, Signature>()
  for job in jobs {
    if job.listed is not none { continue }
    root = job.bound.searched.first() else continue
    wanted.get_or_insert(root, 0) |= job.filter.any_fresh
  }

  wanted.map((operator, any_fresh) => Wanted { operator, any_fresh })
}
