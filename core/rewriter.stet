// Builds a rule's right side for each match, and merges it with the left.
//
// Most right sides are in the graph already. So matches wait in a small batch whose lookups are
// done together, and only those that miss are built one at a time.

import ./graph { ClassNumber, Graph, key_of, more_of, no_class }
import ./rule { Instruction, Rule, instructions_for }

const batch_size = 32

internal type Rewriter {
  builds: List<Instruction>,
  left: Int,
  right: Int,
  register_count: Size,
  node_budget: Size,
  internal readonly is_out_of_nodes: Bool = false,
  // The registers of the matches that are waiting, a row for each.
  rows: List<ClassNumber> = [],
  // Scratch space for the operands of the nodes that are being looked up.
  operands: List<ClassNumber> = [],
}

internal fn Rewriter.new(edit graph: Graph, rule: Rule, node_budget: Size) -> Rewriter {
  Rewriter {
    builds: instructions_for(edit graph, rule.builds),
    left: rule.left,
    right: rule.right,
    register_count: rule.register_count,
    node_budget,
  }
}

// Adds a match to the batch. The last one has to be followed by `flush`.
internal inline fn Rewriter.push(edit self, edit graph: Graph, registers: [ClassNumber]) {
  @rows.extend(registers)
  if @rows.size == batch_size * @register_count { @flush(edit graph) }
}

// Applies the waiting matches, up to the first that needs a node which doesn't fit.
internal fn Rewriter.flush(edit self, edit graph: Graph) {
  if @rows.is_empty() { return }
  for row, done in @look_up_rows(graph)[..@rows.size / @register_count] {
    base = row * @register_count
    if done < @builds.size and not @finish_building(edit graph, base, done) {
      @is_out_of_nodes = true
      break
    }

    _ = graph.merge(@rows[base + @left], @rows[base + @right])
  }

  @rows.clear()
}

// Does each row's builds for as long as their nodes exist, and returns how many each has done.
simd fn Rewriter.look_up_rows(edit self, graph: Graph) -> [Int; batch_size] {
  row_count = @rows.size / @register_count
  var done = [0; batch_size]
  for step, build in @builds {
    for row in 0..row_count {
      if done[row] < step { continue }
      @operands.clear()
      add_operands(edit @operands, graph, build, @rows[row * @register_count..])
      class = graph.lookup(key_of(build.operator, @operands), more_of(@operands))
      @rows[row * @register_count + build.register] = class
      done[row] += Int(class != no_class)
    }
  }

  done
}

// Does the rest of the builds for the row at `base`. Returns false if a node doesn't fit.
simd fn Rewriter.finish_building(edit self, edit graph: Graph, base: Int, done: Int) -> Bool {
  edit registers = @rows[base..]
  var step = done
  while @builds.get(step) is some(build) {
    @operands.clear()
    add_operands(edit @operands, graph, build, registers)
    (key, more) = (key_of(build.operator, @operands), more_of(@operands))
    if graph.stored_count < @node_budget or graph.lookup(key, more) != no_class {
      // The right side's root goes straight into the left's class, which saves a merge.
      into = if build.register == @right { graph.find(registers[@left]) } else { no_class }
      registers[build.register] = graph.lookup_or_store(key, more, into)
    } else if graph.is_rebuilt() {
      return false
    } else {
      // The node may be in the table already, under stale operands.
      graph.rebuild()
      continue
    }

    step += 1
  }

  true
}

inline fn add_operands(
  edit operands: List<ClassNumber>,
  graph: Graph,
  build: Instruction,
  registers: [ClassNumber],
) {
  for operand in build.operands { operands.push(graph.find(registers[operand.register])) }
}
