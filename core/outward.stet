// Lists the matches of a small round, by working outward from each fresh node.
//
// The matcher works down from the roots, and reads whole classes. That's the fastest way while much
// of the graph changes in each round. But some rules add a few nodes to one class in every round,
// until the budget is reached, and reading that class each time would take quadratic time.
//
// The three limits below decide which matches are listed here, and so their order and what fits in
// a budget. tests/plain.tests has the same ones.

import ./bound_rule { BoundRule }
import ./graph { ClassIndex, Graph, OperatorId, key_of, more_of, no_class, own_class }
import ./node_table { NodeId, no_node }
import ./rule { Rule, Step }
import ./shelves { Shelf, Shelves }

// Most runs end sooner, and so few rounds can afford to read whole classes. A call that carries on
// from another works outward from its first round, since it should only take time for what changed.
internal const first_outward_round = 64

// The search recurses once for each operator of a left side.
const most_searches = 64

// A round with more fresh nodes than this, or a rule with more matches, can afford it too.
fn most_in_small_round(graph: Graph) -> Size { 32 + graph.stored_count / 64 }

// The class in each register of a left side. One that isn't set yet has `no_class`.
internal type Match = List<ClassIndex>

internal type Outward { shelves: Shelves, fresh: List<NodeId> = [] }

internal fn Outward.new(rules: [BoundRule]) -> Outward {
  var searched = Set<OperatorId>()
  for bound in rules {
    if can_list(bound.rule) { searched.extend(bound.searched) }
  }

  Outward { shelves: Shelves.new(searched) }
}

// With just one step, the matcher only reads the fresh nodes.
fn can_list(rule: Rule) -> Bool { 1 < rule.searches.size <= most_searches }

// Once this has been called, it has to be in every round, before the snapshot takes the changes.
internal fn Outward.begin_round(edit self, graph: Graph) {
  @fresh = graph.changed.filter(id => graph.nodes[id].state != :duplicate)
  @shelves.update(graph, @fresh)
}

// A search for the matches in which `seed` is the first of the steps to have a fresh node.
data Goal { bound: BoundRule, seed: Int }

// Returns a rule's matches that have a fresh node, sorted, or none if the matcher should find them.
internal fn Outward.list(edit self, graph: Graph, bound: BoundRule) -> List<Match>? {
  proved require graph.is_valid()

  rule = bound.rule
  if not can_list(rule) or @fresh.size > most_in_small_round(graph) { return none }

  var found = List<Match>(), partial = List.filled(rule.left + 1, no_class)
  for seed, step in rule.searches {
    goal = Goal { bound, seed }
    var others = List.filled_by(rule.searches.size, at => at)
    _ = others.remove(seed)
    for id in @fresh {
      if graph.nodes[id].operator != bound.searched[seed] { continue }
      partial.fill(no_class)
      if not bind(edit partial, graph, step, id) { continue }
      if not finish(edit @shelves, graph, goal, partial, edit others, edit found) { return none }
    }
  }

  found.sort()
  found
}

// Adds each way to match the remaining steps, which it may reorder. Stops and returns false once
// there are too many.
// allow(deep-input): no more than `most_searches` steps remain
fn finish(
  edit shelves: Shelves,
  graph: Graph,
  goal: Goal,
  partial: Match,
  edit remaining: [Int],
  edit found: List<Match>,
) -> Bool {
  proved require graph.is_valid()
  decreases remaining.size

  if remaining.is_empty() {
    found.push(partial)
    return found.size <= most_in_small_round(graph)
  }

  // Taking the step with the fewest candidates first usually avoids the large classes.
  var source = source_for(edit shelves, graph, goal.bound, partial, remaining[0])
  for later in 1..remaining.size {
    if source.count <= 1 { break }
    other = source_for(edit shelves, graph, goal.bound, partial, remaining[later])
    if other.count >= source.count { continue }
    source = other
    remaining.swap(0, later)
  }

  if source.count == 0 { return true }
  at = remaining[0]
  candidates: List<NodeId> = match source.place {
    :table(id) => [id]
    :shelf(shelf) => shelves.read(graph, shelf)
  }

  var longer = copy partial
  for id in candidates {
    if at < goal.seed and graph.nodes[id].is_changed { continue }
    longer.copy_from(partial)
    if not bind(edit longer, graph, goal.bound.rule.searches[at], id) { continue }
    if not finish(edit shelves, graph, goal, longer, edit remaining[1..], edit found) {
      return false
    }
  }

  true
}

// Where a step's candidates are, and at most how many.
data Source { place: Place, count: Size }

type Place = table(NodeId) | shelf(Shelf)

// Returns the source with the fewest candidates, of those that the registers set so far allow.
fn source_for(
  edit shelves: Shelves,
  graph: Graph,
  bound: BoundRule,
  partial: Match,
  at: Int,
) -> Source {
  proved require graph.is_valid()

  (step, operator) = (bound.rule.searches[at], bound.searched[at])
  if step.operands.all(operand => partial[operand.register] != no_class) {
    operands = step.operands.map(operand => partial[operand.register])
    id = graph.node_with(key_of(operator, operands), more_of(operands))
    is_in_class =
      partial[step.register] == no_class or partial[step.register] == graph.nodes[id].class
    return Source { place: :table(id), count: Int(id != no_node and is_in_class) }
  }

  var best = Shelf { operator, position: own_class, class: partial[step.register] }
  var fewest = shelves.count(graph, best)
  for position, operand in step.operands {
    shelf = Shelf { operator, position, class: partial[operand.register] }
    if shelf.class == no_class { continue }
    count = shelves.count(graph, shelf)
    if count < fewest { (best, fewest) = (shelf, count) }
  }

  Source { place: :shelf(best), count: fewest }
}

// Sets a step's registers from a node. Returns false if one already has a different class.
fn bind(edit partial: Match, graph: Graph, step: Step, id: NodeId) -> Bool {
  for position, operand in step.operands {
    if not agrees(edit partial[operand.register], graph.operand(id, position)) { return false }
  }

  agrees(edit partial[step.register], graph.nodes[id].class)
}

fn agrees(edit register: ClassIndex, class: ClassIndex) -> Bool {
  if register == no_class { register = class }
  register == class
}
