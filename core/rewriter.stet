// Builds a rule's right side for each match in a batch, and merges it with the left.
//
// Most right sides are in the graph already. So a batch's lookups are done first, a column at a
// time, and only the rows that would change the graph are then gone through one by one.

import hint
import ./batch { Batch, Column, Rows, batch_size, pop_row, rows_where }
import ./graph { ClassNumber, Graph, Key, OperatorId, no_class, no_more }
import ./rule { Rule, Step }
import ./snapshot { Snapshot }

internal type Rewriter {
  internal batch: Batch,
  node_budget: Size,
  // Scratch space for the further operands of a wide node.
  more: List<ClassNumber> = [],
}

internal fn Rewriter.new(register_count: Size, node_budget: Size) -> Rewriter {
  Rewriter { batch: Batch.new(register_count), node_budget }
}

// This comes before a rule's first match is added to the batch.
internal inline fn Rewriter.begin(edit self, rule: Rule) {
  @batch.size = 0
  @batch.columns[rule.blank].fill(no_class)
}

// Applies a batch of matches, given the operator of each of the rule's builds. Stops and returns
// false at the first match that needs a node which doesn't fit.
internal simd fn Rewriter.flush(
  edit self,
  edit graph: Graph,
  edit snapshot: Snapshot,
  rule: Rule,
  operators: [OperatorId],
) -> Bool {
  var rows = @look_up_rows(graph, rule, operators)
  while rows != 0 {
    row = pop_row(edit rows)

    // Builds are done again from the first whose lookup missed, since no later one was looked up.
    for at, build in rule.builds {
      if @batch.columns[build.register][row] != no_class { continue }

      // The right side's root goes straight into the left's class, which saves a merge.
      into = if build.register == rule.right { rule.left } else { rule.blank }
      class = if build.operands.size <= 2 and graph.stored_count < @node_budget {
        key = key_at(graph, @batch.columns, build, operators[at], row)
        graph.lookup_or_store(key, no_more, graph.find(@batch.columns[into][row]))
      } else {
        @build_any(edit graph, edit snapshot, build, operators[at], row, into)
      }

      if class == no_class { return false }
      @batch.columns[build.register][row] = class
    }

    (left, right) = (@batch.columns[rule.left][row], @batch.columns[rule.right][row])
    if graph.find(left) != graph.find(right) {
      graph.merge_with_notice(left, right, (before, class) => snapshot.preserve(before, class))
    }
  }

  @batch.advance(rule.inputs)
  true
}

// Does each row's builds for as long as their nodes exist, and leaves `no_class` in the others.
// Returns the rows whose two sides aren't known to be equal.
simd fn Rewriter.look_up_rows(
  edit self,
  graph: Graph,
  rule: Rule,
  operators: [OperatorId],
) -> Rows {
  hint.no_inline()

  (size, all_rows) = (min(@batch.size, batch_size), @batch.rows())
  edit columns = @batch.columns[..]
  for register in rule.inputs {
    for edit class in columns[register][..size] { class = graph.find(class) }
  }

  var asking = all_rows
  for at, build in rule.builds {
    var found = [no_class; batch_size]
    (operator, firsts, seconds) = (operators[at], columns[build.first], columns[build.second])
    if build.operands.size <= 2 {
      while asking != 0 {
        row = pop_row(edit asking)
        found[row] =
          graph.lookup(Key { operator, first: firsts[row], second: seconds[row] }, no_more)
      }
    } else {
      while asking != 0 {
        row = pop_row(edit asking)
        fill_more(edit @more, graph, columns, build, row)
        found[row] = graph.lookup(Key { operator, first: firsts[row], second: seconds[row] }, @more)
      }
    }

    columns[build.register][..batch_size].copy_from(found)
    asking = rows_where(row => found[row] != no_class)
  }

  (lefts, rights) = (columns[rule.left], columns[rule.right])
  all_rows & rows_where(row => lefts[row] != rights[row])
}

// Does a build that may be wide, or at the budget. Returns `no_class` if its node doesn't fit.
simd fn Rewriter.build_any(
  edit self,
  edit graph: Graph,
  edit snapshot: Snapshot,
  build: Step,
  operator: OperatorId,
  row: Int,
  into: Int,
) -> ClassNumber {
  hint.no_inline()

  loop {
    key = key_at(graph, @batch.columns, build, operator, row)
    fill_more(edit @more, graph, @batch.columns, build, row)
    if graph.stored_count < @node_budget {
      return graph.lookup_or_store(key, @more, graph.find(@batch.columns[into][row]))
    }

    class = graph.lookup(key, @more)
    if class != no_class or graph.is_rebuilt() { return class }

    // The node may be in the table already, under stale operands.
    graph.rebuild_with_notice((before, disturbed) => snapshot.preserve(before, disturbed))
  }
}

inline fn key_at(
  graph: Graph,
  columns: [Column],
  build: Step,
  operator: OperatorId,
  row: Int,
) -> Key {
  (first, second) = (columns[build.first][row], columns[build.second][row])
  Key { operator, first: graph.find(first), second: graph.find(second) }
}

inline fn fill_more(
  edit more: List<ClassNumber>,
  graph: Graph,
  columns: [Column],
  build: Step,
  row: Int,
) {
  more.clear()
  for at in 2..build.operands.size {
    more.push(graph.find(columns[build.operands[at].register][row]))
  }
}
