// Builds a rule's right side for each match in a batch, and merges it with the left.
//
// Most right sides are in the graph already. So a batch's lookups are done first, a column at a
// time, and only the rows that would change the graph are then gone through one by one.

must only panic explicitly

import ./batch { Batch, Column }
import ./bound_rule { BoundRule }
import ./calculator { Calculator }
import ./graph {
  ClassIndex, Graph, Key, Operator, OperatorId, leaders_are_settled, no_class, no_more,
  unknown_class,
}
import ./rows { Row, RowCount, Rows, batch_size, each_row, first_rows, pop_row, rows_where }
import ./rule { Rule, Step }
import ./snapshot { Snapshot }

internal type Rewriter {
  internal batch: Batch,
  internal readonly node_budget: Size,
  calculator: Calculator = Calculator.new(),
  // Scratch space for the further operands of a wide node.
  more: List<ClassIndex> = [],
}

internal fn Rewriter.new(register_count: Size, node_budget: Size) -> Rewriter {
  Rewriter { batch: Batch.new(register_count), node_budget }
}

// This comes before a rule's first match is added to the batch.
internal inline fn Rewriter.begin(edit self) { @batch.size = 0 }

// Whether the first rows of a column are all leaders, as `no_class` is.
spec fn are_leaders(graph: Graph, column: Column, count: RowCount) -> Bool {
  every row in 0..count { graph.is_leader(column[row]) }
}

// Whether every class that applying the batch's matches may read is a leader.
spec fn is_ready(batch: Batch, graph: Graph, rule: Rule) -> Bool {
  rule.blank < batch.columns.size
    and (every row in 0..batch.row_count() { batch.columns[rule.blank][row] == no_class })
    and every register in 0..rule.blank {
      if rule.is_in_batch(register) {
        are_leaders(graph, batch.columns[register], batch.row_count())
      }
    }
}

proof fn is_storable(
  batch: Batch,
  graph: Graph,
  rule: Rule,
  at: Int,
  operator: OperatorId,
  row: Row,
  more: [ClassIndex],
) {
  require graph.is_valid(), is_ready(batch, graph, rule), row < batch.row_count()
  require 0 <= at < rule.builds.size
  require graph.operators.get(operator) is some(known)
    and known.arity == rule.builds[at].operator.arity
  require is_more_of(more, batch.columns, rule.builds[at], row)

  spec build = rule.builds[at]
  claim 0 <= build.first <= rule.blank
    and 0 <= build.second <= rule.blank
    and 0 <= build.into <= rule.blank
  claim graph.fits(key_at(batch.columns, build, operator, row), more)
  claim graph.are_leaders(key_at(batch.columns, build, operator, row), more)
  claim graph.is_leader(batch.columns[build.into][row])
}

spec fn is_more_of(more: [ClassIndex], columns: [Column], build: Step, row: Row) -> Bool {
  more.size == max(build.operands.size - 2, 0) and every at, class in more {
    columns.get(build.operands[at + 2].register) is some(column) and class == column[row]
  }
}

// Applies a batch of matches. Stops and returns false at the first that needs a node which doesn't
// fit.
internal simd fn Rewriter.flush(
  edit self,
  edit graph: Graph,
  edit snapshot: Snapshot,
  bound: BoundRule,
) -> Bool {
  require bound.rule.blank < @batch.columns.size
  proved require graph.is_valid() and bound.is_for(graph)
  claim graph.follows(old graph, @node_budget)
  claim result or graph.stored_count >= @node_budget

  rule = bound.rule
  proof unfold rule.is_well_formed()
  var rows = first_rows(@batch.row_count())
  if rule.calculates() {
    rows = @calculator.work_out(rule.formulas, @batch, snapshot.numbers)
  }

  rows = @look_up_rows(graph, bound, rows)

  // From here on, each class in the batch is kept a leader.
  while rows != 0 {
    invariant rows < 1 << @batch.row_count()

    row = pop_row(edit rows)
    var right = @batch.columns[rule.right][row]
    for at, build in rule.builds {
      invariant graph.follows(old graph, @node_budget) and is_ready(@batch, graph, rule)
      invariant graph.is_leader(right)

      if @batch.columns[build.register][row] != no_class { continue }
      if build.operands.size <= 2
          and build.calculated is none
          and graph.stored_count < @node_budget {
        proof is_storable(@batch, graph, rule, at, bound.built[at], row, no_more)
        key = key_at(@batch.columns, build, bound.built[at], row)
        right = graph.lookup_or_store(key, no_more, @batch.columns[build.into][row])
      } else {
        right = @build_any(edit graph, edit snapshot, rule, at, bound.built[at], row)
        if right == no_class { return false }
      }

      @batch.columns[build.register][row] = right
    }

    left = @batch.columns[rule.left][row]
    if left != right { @merge(edit graph, edit snapshot, rule, left, right) }
  }

  @batch.advance(rule.inputs)
  true
}

// Does the builds of the rows that apply for as long as their nodes exist, and leaves `no_class` in
// the others. A calculation's `unnamed_leaf` is never found. Returns those of the rows whose two
// sides aren't known to be equal.
simd fn Rewriter.look_up_rows(edit self, graph: Graph, bound: BoundRule, applying: Rows) -> Rows {
  proved require graph.is_valid() and bound.rule.blank < @batch.columns.size
  claim is_ready(@batch, graph, bound.rule) and result < 1 << @batch.row_count()

  rule = bound.rule
  proof leaders_are_settled(graph)
  count = @batch.row_count()
  edit columns = @batch.columns[..]
  columns[rule.blank].fill(no_class)
  find_input_leaders(graph, edit columns, rule, count)

  var asking = applying
  for at, build in rule.builds {
    invariant every register in 0..rule.blank - rule.builds.size + at {
      if rule.is_in_batch(register) { are_leaders(graph, columns[register], count) }
    }

    var found = [no_class; batch_size]
    operator = bound.built[at]
    if build.operands.size > 2 {
      while asking != 0 {
        row = pop_row(edit asking)
        fill_more(edit @more, columns, build, row)
        found[row] = graph.lookup(key_at(columns, build, operator, row), @more)
      }
    } else if asking != 0 {
      (firsts, seconds) = (columns[build.first], columns[build.second])
      graph.lookup_rows(
        count,
        row => Key { operator, first: firsts[row], second: seconds[row] },
        edit found,
      )
      for row in 0..batch_size {
        found[row] = if asking & (Rows(1) << row) != 0 { found[row] } else { no_class }
      }
    }

    columns[build.register][..batch_size].copy_from(found)
    asking = rows_where(row => found[row] != no_class)
  }

  (lefts, rights) = (columns[rule.left], columns[rule.right])
  first_rows(count) & applying & rows_where(row => lefts[row] != rights[row])
}

inline fn find_leaders(graph: Graph, edit column: Column, count: RowCount) {
  proved require graph.is_valid()
  claim are_leaders(graph, column, count)

  proof leaders_are_settled(graph)
  each_row(count, row => {
    invariant every done in 0..min(row, batch_size) { graph.is_leader(column[done]) }

    column[row] = graph.find(column[row])
  })
}

inline fn find_input_leaders(graph: Graph, edit columns: [Column], rule: Rule, count: RowCount) {
  proved require graph.is_valid() and rule.blank < columns.size
  claim columns[rule.blank] == (old columns)[rule.blank]
  claim every register in rule.inputs {
    0 <= register < rule.blank and are_leaders(graph, columns[register], count)
  }

  for register in rule.inputs { find_leaders(graph, edit columns[register], count) }
}

// Does a build that may be wide, calculated or at the budget. Returns `no_class` if its node
// doesn't fit.
simd fn Rewriter.build_any(
  edit self,
  edit graph: Graph,
  edit snapshot: Snapshot,
  rule: Rule,
  at: Int,
  written: OperatorId,
  row: Row,
) -> ClassIndex {
  proved require graph.is_valid() and is_ready(@batch, graph, rule) and row < @batch.row_count()
  proved require 0 <= at < rule.builds.size
    and graph.operators.get(written) == rule.builds[at].operator
  claim graph.follows(old graph, @node_budget) and is_ready(@batch, graph, rule)
  claim graph.is_leader(result) and (result != no_class or graph.stored_count >= @node_budget)

  proof unfold rule.is_well_formed()
  build = rule.builds[at]
  operator = if build.calculated is some(instruction) {
    graph.intern(Operator { ..build.operator, name: "{@calculator.value(row, instruction)}" })
  } else {
    written
  }

  if graph.stored_count >= @node_budget {
    class = @look_up_one(graph, build, operator, row)
    if class != no_class or graph.is_rebuilt() { return class }

    // The node may be in the table already, under stale operands.
    graph.rebuild_with_notice((before, disturbed) => snapshot.preserve(before, disturbed))
    @follow_merges(graph, rule)
    return @look_up_one(graph, build, operator, row)
  }

  key = key_at(@batch.columns, build, operator, row)
  fill_more(edit @more, @batch.columns, build, row)
  graph.lookup_or_store(key, @more, @batch.columns[build.into][row])
}

inline fn Rewriter.look_up_one(
  edit self,
  graph: Graph,
  build: Step,
  operator: OperatorId,
  row: Row,
) -> ClassIndex {
  proved require graph.is_valid()
  proved require 0 <= build.first < @batch.columns.size and 0 <= build.second < @batch.columns.size
  proved require every operand in build.operands { 0 <= operand.register < @batch.columns.size }
  claim graph.is_leader(result)

  fill_more(edit @more, @batch.columns, build, row)
  graph.lookup(key_at(@batch.columns, build, operator, row), @more)
}

// Replaces each class in the batch with its leader, after a rebuild.
inline fn Rewriter.follow_merges(edit self, graph: Graph, rule: Rule) {
  proved require graph.is_valid() and rule.blank < @batch.columns.size
  proved require every row in 0..@batch.row_count() { @batch.columns[rule.blank][row] == no_class }
  claim is_ready(@batch, graph, rule) and @batch.size == old @batch.size

  count = @batch.row_count()
  find_input_leaders(graph, edit @batch.columns, rule, count)
  for done, build in rule.builds {
    invariant every register in 0..rule.blank - rule.builds.size + done {
      if rule.is_in_batch(register) { are_leaders(graph, @batch.columns[register], count) }
    }

    find_leaders(graph, edit @batch.columns[build.register], count)
  }
}

simd fn Rewriter.merge(
  edit self,
  edit graph: Graph,
  edit snapshot: Snapshot,
  rule: Rule,
  left: ClassIndex,
  right: ClassIndex,
) {
  proved require graph.is_valid() and is_ready(@batch, graph, rule)
  proved require graph.is_leader(left) and graph.is_leader(right) and left != right
  claim graph.is_valid() and graph.keeps(old graph) and is_ready(@batch, graph, rule)

  if left == no_class or right == no_class { unknown_class() }
  graph.merge_with_notice(left, right, (before, loser) => {
    snapshot.preserve(before, loser)
    @batch.rename(rule.blank, loser, if loser == left { right } else { left })
  })
}

inline fn key_at(columns: [Column], build: Step, operator: OperatorId, row: Row) -> Key {
  Key { operator, first: columns[build.first][row], second: columns[build.second][row] }
}

inline fn fill_more(edit more: List<ClassIndex>, columns: [Column], build: Step, row: Row) {
  proved require every operand in build.operands { 0 <= operand.register < columns.size }
  claim is_more_of(more, columns, build, row)

  more.clear()
  for at in 2..build.operands.size { more.push(columns[build.operands[at].register][row]) }
}
