// Builds a rule's right side for each match, and merges it with the left.

import ./graph { ClassId, Graph }
import ./rule { Instruction, Rule, instructions_for }

internal type Rewriter {
  builds: List<Instruction>,
  left: Int,
  right: Int,
  node_budget: Size,
  internal readonly is_out_of_nodes: Bool = false,
  registers: List<ClassId> = [],
  // Scratch space for the operands of a node that's being built.
  operands: List<ClassId> = [],
}

internal fn Rewriter.new(edit graph: Graph, rule: Rule, node_budget: Size) -> Rewriter {
  builds = instructions_for(edit graph, rule.builds)
  Rewriter { builds, left: rule.left, right: rule.right, node_budget }
}

internal fn Rewriter.apply(edit self, edit graph: Graph, registers: [ClassId]) {
  @registers.clear()
  @registers.extend(registers)
  while not @build(edit graph) {
    if graph.is_rebuilt() {
      @is_out_of_nodes = true
      return
    }

    // The node that didn't fit may be in the table already, under stale operands.
    graph.rebuild()
  }

  _ = graph.merge(@registers[@left], @registers[@right])
}

// Returns false if the right side needs a node that doesn't fit.
fn Rewriter.build(edit self, edit graph: Graph) -> Bool {
  for build in @builds {
    @operands.clear()
    for operand in build.operands { @operands.push(graph.find(@registers[operand.register])) }
    if graph.lookup(build.operator, @operands) is some(class) {
      @registers[build.register] = class
    } else if graph.stored_count() < @node_budget {
      // The right side's root goes straight into the left's class, which saves a merge.
      into = if build.register == @right { some(graph.find(@registers[@left])) } else { none }
      @registers[build.register] = graph.store(build.operator, @operands, into)
    } else {
      return false
    }
  }

  true
}
