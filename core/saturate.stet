// Applies rules to a graph in rounds. Each round applies every match that the graph had when the
// round began, and then rebuilds it.
//
// A match is skipped if none of its nodes has changed since the round before, which applied it.

import ./graph { ClassId, Graph, OperatorId }
import ./rule { Operand, Rule, Step }
import ./snapshot { Role, Snapshot, Span }

// Why the rules stopped.
pub type Stop =
  // No rule has anything left to add.
  | saturated
  // Some rule needed a node that didn't fit in the budget.
  | out_of_nodes
  // The last round that was allowed still changed the graph.
  | out_of_rounds

// A rule's step, with its operator's number in this graph.
data Instruction { register: Int, operator: OperatorId, operands: List<Operand> }

// A rule that's running on one graph.
type Machine {
  searches: List<Instruction>,
  builds: List<Instruction>,
  left: Int,
  right: Int,
  registers: List<ClassId>,
  // For each search, the entries that it has yet to try.
  untried: List<Span>,
  // Scratch space for the operands of a node that's being built.
  operands: List<ClassId> = [],
  is_out_of_nodes: Bool = false,
}

pub fn saturate(edit graph: Graph, rules: [Rule], node_budget: Size, max_rounds: Size?) -> Stop {
  graph.rebuild()
  var machines = rules.map(rule => Machine.new(edit graph, rule)), round = 0
  var snapshot = snapshot_for(graph, machines, rules.map(rule => rule.reach).max() else 0)
  graph.mark_all_changed()
  while max_rounds != round {
    before = (graph.stored_count(), graph.class_count)
    changed = graph.take_changed()
    snapshot.refill(graph, changed)

    // A rule that runs out of nodes stops, but the others go on. They may need none, as rules that
    // simplify usually don't.
    for edit machine in machines {
      if not machine.is_out_of_nodes { machine.run(edit graph, snapshot, node_budget) }
    }

    graph.rebuild()
    if (graph.stored_count(), graph.class_count) == before {
      return if machines.any(machine => machine.is_out_of_nodes) {
        :out_of_nodes
      } else {
        :saturated
      }
    }

    round += 1
  }

  :out_of_rounds
}

fn snapshot_for(graph: Graph, machines: [Machine], reach: Size) -> Snapshot {
  var roles = List.filled(graph.operators.size, Role {})
  for machine in machines {
    if machine.searches.is_empty() {
      for edit role in roles { role.is_root = true }
    }

    for depth, search in machine.searches {
      if depth == 0 {
        roles[search.operator].is_root = true
      } else {
        roles[search.operator].is_inner = true
      }
    }
  }

  Snapshot.new(roles, reach)
}

fn Machine.new(edit graph: Graph, rule: Rule) -> Machine {
  Machine {
    searches: rule.searches.map(step => instruction_for(edit graph, step)),
    builds: rule.builds.map(step => instruction_for(edit graph, step)),
    left: rule.left,
    right: rule.right,
    registers: List.filled(rule.register_count, ClassId(0)),
    untried: List.filled(rule.searches.size, Span {}),
  }
}

fn instruction_for(edit graph: Graph, step: Step) -> Instruction {
  operator = graph.intern(step.operator, step.operands.size)
  Instruction { register: step.register, operator, operands: step.operands }
}

// Finds the rule's matches by backtracking, and applies each.
fn Machine.run(edit self, edit graph: Graph, snapshot: Snapshot, node_budget: Size) {
  if @searches.is_empty() {
    return @run_on_every_class(edit graph, snapshot, node_budget)
  }

  // `fresh_depth` is the depth of the first entry of the match so far that's fresh.
  last = @searches.size - 1
  var depth = 0, fresh_depth = @searches.size
  @untried[0] = snapshot.seek(snapshot.roots, @searches[0].operator)
  while depth >= 0 {
    search = @searches[depth]
    edit untried = @untried[depth]
    if untried.start == untried.end or snapshot.entries[untried.start].operator != search.operator {
      depth -= 1
      continue
    }

    entry = snapshot.entries[untried.start]
    untried.start += 1
    if fresh_depth >= depth {
      fresh_depth = if entry.is_fresh { depth } else { @searches.size }
    }

    if depth == last and fresh_depth > last {
      // Fresh entries come first, so the rest would only give old matches too.
      depth -= 1
      continue
    }

    @registers[search.register] = entry.class
    if not bind(edit @registers, search.operands, snapshot.operands[entry.first_operand..]) {
      continue
    }

    if depth < last {
      depth += 1
      next = @searches[depth]
      @untried[depth] = snapshot.seek(snapshot.members(@registers[next.register]), next.operator)
    } else {
      @apply(edit graph, node_budget)
      if @is_out_of_nodes { return }
    }
  }
}

// A left side that's just a variable matches everything.
fn Machine.run_on_every_class(edit self, edit graph: Graph, snapshot: Snapshot, node_budget: Size) {
  for entry in snapshot.entries[snapshot.roots.start..snapshot.roots.end] {
    @registers[@left] = entry.class
    @apply(edit graph, node_budget)
    if @is_out_of_nodes { return }
  }
}

// Returns false if a register that's already set has a different class.
inline fn bind(edit registers: [ClassId], operands: [Operand], classes: [ClassId]) -> Bool {
  for at, operand in operands {
    if operand.is_first_mention {
      registers[operand.register] = classes[at]
    } else if registers[operand.register] != classes[at] {
      return false
    }
  }

  true
}

// Builds the right side from the registers, and merges it with the left.
fn Machine.apply(edit self, edit graph: Graph, node_budget: Size) {
  while not @build(edit graph, node_budget) {
    if graph.is_rebuilt() {
      @is_out_of_nodes = true
      return
    }

    // The node that didn't fit may be in the table already, under stale operands.
    graph.rebuild()
  }

  _ = graph.merge(@registers[@left], @registers[@right])
}

// Returns false if the right side needs a node that doesn't fit.
inline fn Machine.build(edit self, edit graph: Graph, node_budget: Size) -> Bool {
  for build in @builds {
    @operands.clear()
    for operand in build.operands { @operands.push(graph.find(@registers[operand.register])) }
    if graph.lookup(build.operator, @operands) is some(class) {
      @registers[build.register] = class
    } else if graph.stored_count() < node_budget {
      // The right side's root goes straight into the left's class, which saves a merge.
      into = if build.register == @right { some(graph.find(@registers[@left])) } else { none }
      @registers[build.register] = graph.store(build.operator, @operands, into)
    } else {
      return false
    }
  }

  true
}
