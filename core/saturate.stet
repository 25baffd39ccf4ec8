// Applies rules to a graph in rounds. Each round applies every match that the graph had when the
// round began, and then rebuilds it.
//
// A match is skipped if none of its nodes has changed since the round before, which applied it.
// That round may have been in an earlier call, since the graph also lists what callers change.

must only panic explicitly

import ./bound_rule { Binding, BoundRule }
import ./graph { Graph, OperatorId }
import ./live_numbers { has_contradiction, numbers_are_right, share_a_class }
import ./matcher { Matcher }
import ./outward { Match, Outward, first_outward_round }
import ./roles { Filter, Roles, Signature }
import ./roots { Wanted }
import ./round_numbers { RoundNumbers }
import ./rule { Rule, any_calculates }
import ./snapshot { Snapshot }

// Why the rules stopped.
pub type Stop =
  // No rule has anything left to add.
  | saturated
  // Some rule needed a node that didn't fit in the budget.
  | out_of_nodes
  // The last round that was allowed still changed the graph.
  | out_of_rounds
  // One class has both of these numbers. Only a run that calculates or has conditions looks.
  | contradiction(smaller: Int, larger: Int)

// What one round hands on to the next, for the same rules and the same graph.
data Progress { snapshot: Snapshot, outward: Outward? = none }

// Lets a graph's next run carry on where its last one stopped.
pub type LastRun { is_remembered: Bool, rules: List<Rule> = [], progress: Progress? = none }

pub fn LastRun.remembered() -> LastRun { LastRun { is_remembered: true } }

// Each run then starts afresh. For a graph that's run just once, that saves copying the rules, and
// frees the run's memory as soon as it ends.
pub fn LastRun.forgotten() -> LastRun { LastRun { is_remembered: false } }

// Returns none if a run of these rules has to start afresh.
fn LastRun.take_progress(edit self, rules: [Rule]) -> Progress? {
  if @is_remembered and @rules != rules { self = LastRun { is_remembered: true, rules } }
  @progress.take()
}

fn LastRun.save(edit self, take progress: Progress) {
  if @is_remembered { @progress = progress }
}

// Every run on a graph has to be given the same `last_run`, since each takes the graph's changes.
pub fn saturate(
  edit graph: Graph,
  edit last_run: LastRun,
  rules: [Rule],
  node_budget: Size,
  max_rounds: Size?,
) -> Stop {
  proved require graph.is_valid()
  claim graph.follows(old graph, node_budget) and graph.is_rebuilt()
  claim if result == :out_of_nodes { graph.stored_count >= node_budget }
  claim (result is :contradiction(_, _)) == (any_calculates(rules) and has_contradiction(graph))
  claim if result is :contradiction(smaller, larger) {
    smaller < larger and share_a_class(graph, smaller, larger)
  }

  graph.rebuild()
  binding = Binding.new(edit graph, rules)
  (bound_rules, calculates) = (binding.bound_rules(), any_calculates(rules))
  var run = Run.new(edit graph, bound_rules, node_budget, last_run.take_progress(rules))
  has_settled = run.apply_rounds(edit graph, max_rounds, calculates)

  // A rule that ran out of nodes has skipped some matches, which only a fresh start would find.
  ran_out = run.has_run_out_of_nodes()
  if not ran_out { last_run.save(take run.progress) }

  proof numbers_are_right(graph)
  if calculates and graph.numbers.contradiction is some((smaller, larger)) {
    return :contradiction(smaller, larger)
  }

  if not has_settled { :out_of_rounds } else if ran_out { :out_of_nodes } else { :saturated }
}

// A rule that's still running.
data Job {
  bound: BoundRule,
  filter: Filter,
  // The round's matches, if they were found before its snapshot.
  listed: List<Match>? = none,
}

// One call of `saturate`.
data Run {
  rules: [BoundRule],
  // A rule is dropped from these when it runs out of nodes.
  jobs: List<Job>,
  // What the jobs want of the next snapshot.
  wanted: List<Wanted>,
  progress: Progress,
  is_carrying_on: Bool,
  matcher: Matcher,
}

fn Run.has_run_out_of_nodes(self) -> Bool { @jobs.size < @rules.size }

spec fn Run.node_budget(self) -> Int { @matcher.rewriter.node_budget }

// Whether the jobs are for this graph, and a rule has only run out of nodes if the graph is full.
spec fn Run.is_for(self, graph: Graph) -> Bool {
  (every job in @jobs { job.bound.is_for(graph) })
    and (not @has_run_out_of_nodes() or graph.stored_count >= @node_budget())
}

fn Run.new(edit graph: Graph, rules: [BoundRule], node_budget: Size, take saved: Progress?) -> Run {
  from rules

  proved require graph.is_valid() and every bound in rules { bound.is_for(graph) }
  claim graph.follows(old graph, 0) and result.is_for(graph) and result.node_budget() == node_budget

  is_carrying_on = saved is not none
  progress = saved else start_afresh(edit graph, rules)
  jobs = rules.map(bound => Job { bound, filter: progress.snapshot.roles.filter_for(bound) })
  (wanted, matcher) = (wanted_by(jobs), Matcher.new(rules, node_budget))
  graph.expect_nodes(node_budget)
  Run { rules, jobs, wanted, progress, is_carrying_on, matcher }
}

fn start_afresh(edit graph: Graph, rules: [BoundRule]) -> Progress {
  proved require graph.is_valid()

  graph.mark_all_changed()
  Progress { snapshot: Snapshot.new(Roles.new(graph, rules), RoundNumbers.new(rules)) }
}

// Returns true once a round has changed nothing. It returns false if the rounds are used up first,
// or if a run that calculates has a contradiction.
fn Run.apply_rounds(edit self, edit graph: Graph, max_rounds: Size?, calculates: Bool) -> Bool {
  proved require graph.is_valid() and graph.is_rebuilt() and @is_for(graph)
  claim graph.follows(old graph, @node_budget()) and graph.is_rebuilt() and @is_for(graph)
  claim @node_budget() == (old self).node_budget()

  var round = 0
  while max_rounds != round {
    invariant graph.follows(old graph, @node_budget()) and graph.is_rebuilt() and @is_for(graph)

    // A round that doesn't end the run stores a node or merges two classes.
    decreases (
      max(old graph.stored_count, @node_budget()) - graph.stored_count,
      max(graph.stored_count - graph.spent(), 0),
    )

    before = (graph.stored_count, graph.class_count())
    if calculates {
      if graph.numbers.contradiction is not none { return false }
      @progress.snapshot.numbers.update(edit graph)
    }

    if @is_carrying_on or round >= first_outward_round { @list_outward(graph) }
    @progress.snapshot.refill(edit graph, @wanted)
    @apply_matches(edit graph)
    graph.rebuild()
    if (graph.stored_count, graph.class_count()) == before { return true }
    round += 1
  }

  false
}

// Lists the round's matches for each rule that has few, so that it has no need of the snapshot.
fn Run.list_outward(edit self, graph: Graph) {
  proved require graph.is_valid() and @is_for(graph)
  claim @is_for(graph)

  var outward = @progress.outward.take() else Outward.new(@rules)
  outward.begin_round(graph)
  for edit job in @jobs { job.listed = outward.list(graph, job.bound) }
  @progress.outward = outward
  @wanted = wanted_by(@jobs)
}

// Applies each rule's matches. One that runs out of nodes stops for good, but the others go on.
// They may need no new node, as rules that simplify usually don't.
inline fn Run.apply_matches(edit self, edit graph: Graph) {
  proved require graph.is_valid() and @is_for(graph)
  claim graph.follows(old graph, @node_budget()) and @is_for(graph)

  running = @jobs.size
  @jobs.retain(job => {
    if job.listed is some(matches) {
      @matcher.run_listed(edit graph, edit @progress.snapshot, job.bound, matches)
    } else {
      @matcher.run(edit graph, edit @progress.snapshot, job.bound, job.filter)
    }
  })

  if @jobs.size < running { @wanted = wanted_by(@jobs) }
}

// Returns what these rules want of their roots, with one item for each operator.
fn wanted_by(jobs: [Job]) -> List<Wanted> {
  var wanted = Map<OperatorId, Signature>()
  for job in jobs {
    if job.listed is not none { continue }
    root = job.bound.searched.first() else continue
    wanted.get_or_insert(root, 0) |= job.filter.any_fresh
  }

  wanted.map((operator, any_fresh) => Wanted { operator, any_fresh })
}
