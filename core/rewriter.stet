// Builds a rule's right side for each match in a batch, and merges it with the left.
//
// Most right sides are in the graph already. So a batch's lookups are done first, a column at a
// time, and only the rows that would change the graph are then gone through one by one.

import ./batch { Batch, Column }
import ./graph { ClassNumber, Graph, Key, OperatorId, no_class, no_more }
import ./rows { Row, RowCount, Rows, batch_size, each_row, first_rows, pop_row, rows_where }
import ./rule { Rule, Step }
import ./snapshot { Snapshot }

internal type Rewriter {
  internal batch: Batch,
  internal readonly node_budget: Size,
  // Scratch space for the further operands of a wide node.
  more: List<ClassNumber> = [],
}

internal fn Rewriter.new(register_count: Size, node_budget: Size) -> Rewriter {
  Rewriter { batch: Batch.new(register_count), node_budget }
}

// This comes before a rule's first match is added to the batch.
internal inline fn Rewriter.begin(edit self, rule: Rule) {
  @batch.size = 0
  @batch.columns[rule.blank].fill(no_class)
}

// Applies a batch of matches, given the operator of each of the rule's builds. Stops and returns
// false at the first match that needs a node which doesn't fit.
internal simd fn Rewriter.flush(
  edit self,
  edit graph: Graph,
  edit snapshot: Snapshot,
  rule: Rule,
  operators: [OperatorId],
) -> Bool {
  claim graph.follows(old graph, @node_budget)

  var rows = @look_up_rows(graph, rule, operators)

  // From here on, each class in the batch is kept a leader.
  while rows != 0 {
    row = pop_row(edit rows)
    var right = @batch.columns[rule.right][row]
    for at, build in rule.builds {
      if @batch.columns[build.register][row] != no_class { continue }
      if build.operands.size <= 2 and graph.stored_count < @node_budget {
        key = key_at(@batch.columns, build, operators[at], row)
        right = graph.lookup_or_store(key, no_more, @batch.columns[build.into][row])
      } else {
        right = @build_any(edit graph, edit snapshot, rule, at, operators[at], row)
        if right == no_class { return false }
      }

      @batch.columns[build.register][row] = right
    }

    left = @batch.columns[rule.left][row]
    if left != right { @merge(edit graph, edit snapshot, rule, left, right) }
  }

  @batch.advance(rule.inputs)
  true
}

// Does each row's builds for as long as their nodes exist, and leaves `no_class` in the others.
// Returns the rows whose two sides aren't known to be equal.
simd fn Rewriter.look_up_rows(
  edit self,
  graph: Graph,
  rule: Rule,
  operators: [OperatorId],
) -> Rows {
  count = @batch.row_count()
  edit columns = @batch.columns[..]
  for register in rule.inputs { find_leaders(graph, edit columns[register], count) }

  var asking = first_rows(count)
  for at, build in rule.builds {
    var found = [no_class; batch_size]
    operator = operators[at]
    if build.operands.size > 2 {
      while asking != 0 {
        row = pop_row(edit asking)
        fill_more(edit @more, columns, build, row)
        found[row] = graph.lookup(key_at(columns, build, operator, row), @more)
      }
    } else if asking != 0 {
      (firsts, seconds) = (columns[build.first], columns[build.second])
      graph.lookup_rows(
        count,
        row => Key { operator, first: firsts[row], second: seconds[row] },
        edit found,
      )
      for row in 0..batch_size {
        found[row] = if asking & (Rows(1) << row) != 0 { found[row] } else { no_class }
      }
    }

    columns[build.register][..batch_size].copy_from(found)
    asking = rows_where(row => found[row] != no_class)
  }

  (lefts, rights) = (columns[rule.left], columns[rule.right])
  first_rows(count) & rows_where(row => lefts[row] != rights[row])
}

inline fn find_leaders(graph: Graph, edit column: Column, count: RowCount) {
  each_row(count, row => { column[row] = graph.find(column[row]) })
}

// Does a build that may be wide, or at the budget. Returns `no_class` if its node doesn't fit.
simd fn Rewriter.build_any(
  edit self,
  edit graph: Graph,
  edit snapshot: Snapshot,
  rule: Rule,
  at: Int,
  operator: OperatorId,
  row: Row,
) -> ClassNumber {
  claim graph.follows(old graph, @node_budget)

  build = rule.builds[at]
  loop {
    key = key_at(@batch.columns, build, operator, row)
    fill_more(edit @more, @batch.columns, build, row)
    if graph.stored_count < @node_budget {
      return graph.lookup_or_store(key, @more, @batch.columns[build.into][row])
    }

    class = graph.lookup(key, @more)
    if class != no_class or graph.is_rebuilt() { return class }

    // The node may be in the table already, under stale operands.
    graph.rebuild_with_notice((before, disturbed) => snapshot.preserve(before, disturbed))
    count = @batch.row_count()
    for register in rule.inputs { find_leaders(graph, edit @batch.columns[register], count) }
    for step in rule.builds {
      find_leaders(graph, edit @batch.columns[step.register], count)
    }
  }
}

simd fn Rewriter.merge(
  edit self,
  edit graph: Graph,
  edit snapshot: Snapshot,
  rule: Rule,
  left: ClassNumber,
  right: ClassNumber,
) {
  graph.merge_with_notice(left, right, (before, loser) => {
    snapshot.preserve(before, loser)
    @batch.rename(rule.blank, loser, if loser == left { right } else { left })
  })
}

inline fn key_at(columns: [Column], build: Step, operator: OperatorId, row: Row) -> Key {
  Key { operator, first: columns[build.first][row], second: columns[build.second][row] }
}

inline fn fill_more(edit more: List<ClassNumber>, columns: [Column], build: Step, row: Row) {
  more.clear()
  for at in 2..build.operands.size { more.push(columns[build.operands[at].register][row]) }
}
