// Finds the matches of a rule's left side that have a fresh node, and hands them to the rewriter.
//
// The two commonest shapes of left side copy whole runs of nodes into the batch. Any other is
// matched by backtracking, which would find the same matches in the same order.

part proofs/matcher

import ./bound_rule { BoundRule }
import ./entries { Entries, Span }
import ./graph { ClassIndex, Graph, no_class }
import ./outward { Match }
import ./rewriter { Rewriter }
import ./roles { Filter }
import ./rows { batch_size, first_rows, pop_row, rows_where, run_size }
import ./rule { Step }
import ./snapshot { Snapshot }

internal type Matcher {
  internal readonly rewriter: Rewriter,
  registers: List<ClassIndex>,
  // For each search, the entries that it has yet to try.
  untried: List<Span>,
}

internal fn Matcher.new(rules: [BoundRule], node_budget: Size) -> Matcher {
  register_count = rules.map(bound => bound.rule.blank + 1).max() else 0
  Matcher {
    rewriter: Rewriter.new(register_count, node_budget),
    registers: List.filled(register_count, no_class),
    untried: List.filled(register_count, Span {}),
  }
}

// Applies a rule's new matches. Stops and returns false at one that needs a node which doesn't fit.
internal fn Matcher.run(
  edit self,
  edit graph: Graph,
  edit snapshot: Snapshot,
  bound: BoundRule,
  filter: Filter,
) -> Bool {
  proved require graph.is_valid() and bound.is_for(graph)
  claim graph.follows(old graph, @rewriter.node_budget)
  claim result or graph.stored_count >= @rewriter.node_budget

  if bound.rule.shape != :variable and not snapshot.may_match(bound.searched[0], filter) {
    return true
  }

  @rewriter.begin()
  fits = match bound.rule.shape {
    :variable => @match_variable(edit graph, edit snapshot, bound)
    :single => @match_single(edit graph, edit snapshot, bound)
    :nested => @match_nested(edit graph, edit snapshot, bound, filter)
    :other => @match_other(edit graph, edit snapshot, bound, filter)
  }

  fits and (@rewriter.batch.size == 0 or @rewriter.flush(edit graph, edit snapshot, bound))
}

// Does the same with matches that have been found already.
internal fn Matcher.run_listed(
  edit self,
  edit graph: Graph,
  edit snapshot: Snapshot,
  bound: BoundRule,
  matches: [Match],
) -> Bool {
  proved require graph.is_valid() and bound.is_for(graph)
  claim graph.follows(old graph, @rewriter.node_budget)
  claim result or graph.stored_count >= @rewriter.node_budget

  @rewriter.begin()
  for registers in matches {
    for register in bound.rule.inputs { @rewriter.batch.repeat(register, registers[register]) }
    if not @add_rows(edit graph, edit snapshot, bound, 1) { return false }
  }

  @rewriter.batch.size == 0 or @rewriter.flush(edit graph, edit snapshot, bound)
}

// Counts the rows that have just been written. Returns false if the rule has run out of nodes.
inline fn Matcher.add_rows(
  edit self,
  edit graph: Graph,
  edit snapshot: Snapshot,
  bound: BoundRule,
  count: Int,
) -> Bool {
  @rewriter.batch.size += count
  @rewriter.batch.size < batch_size or @rewriter.flush(edit graph, edit snapshot, bound)
}

simd fn Matcher.match_variable(
  edit self,
  edit graph: Graph,
  edit snapshot: Snapshot,
  bound: BoundRule,
) -> Bool {
  proved require graph.is_valid() and bound.is_for(graph)
  claim graph.follows(old graph, @rewriter.node_budget)
  claim result or graph.stored_count >= @rewriter.node_budget

  for class in copy snapshot.fresh_classes {
    @rewriter.batch.repeat(bound.rule.left, class)
    if not @add_rows(edit graph, edit snapshot, bound, 1) { return false }
  }

  true
}

simd fn Matcher.match_single(
  edit self,
  edit graph: Graph,
  edit snapshot: Snapshot,
  bound: BoundRule,
) -> Bool {
  require bound.rule.searches.size > 0
  proved require graph.is_valid() and bound.is_for(graph)
  claim graph.follows(old graph, @rewriter.node_budget)
  claim result or graph.stored_count >= @rewriter.node_budget

  (root, span) = (bound.rule.searches[0], snapshot.roots.spans[bound.searched[0]])
  for at in Int(span.start)..span.fresh_end by run_size {
    @rewriter.batch.copy_run(root.register, snapshot.roots.classes, at)
    @rewriter.batch.copy_run(root.first, snapshot.roots.entries.firsts, at)
    @rewriter.batch.copy_run(root.second, snapshot.roots.entries.seconds, at)
    if not @add_rows(edit graph, edit snapshot, bound, min(span.fresh_end - at, run_size)) {
      return false
    }
  }

  true
}

// Returns a bit for each of the next roots that passes the rule's filter.
inline fn passing(snapshot: Snapshot, span: Span, at: Int, filter: Filter) -> u32 {
  signatures = snapshot.roots.signatures[at..at + batch_size]
  fresh = first_rows((span.fresh_end - at).clamp(0, batch_size))
  others = first_rows(min(span.end - at, batch_size)) & ~fresh
  (fresh & rows_where(row => signatures[row] & filter.all == filter.all))
    | (others & rows_where(row => signatures[row] & filter.any_fresh != 0))
}

simd fn Matcher.match_nested(
  edit self,
  edit graph: Graph,
  edit snapshot: Snapshot,
  bound: BoundRule,
  filter: Filter,
) -> Bool {
  require bound.rule.searches.size > 1
  proved require graph.is_valid() and bound.is_for(graph)
  claim graph.follows(old graph, @rewriter.node_budget)
  claim result or graph.stored_count >= @rewriter.node_budget

  (root, inner) = (bound.rule.searches[0], bound.rule.searches[1])
  (roots, role) = (snapshot.roots.spans[bound.searched[0]], snapshot.roles.of[bound.searched[1]])
  is_in_first = inner.register == root.first
  beside = if is_in_first { root.second } else { root.first }
  for base in Int(roots.start)..roots.end by batch_size {
    var rows = passing(snapshot, roots, base, filter)
    while rows != 0 {
      at = base + pop_row(edit rows)
      (first, second) = (snapshot.roots.entries.firsts[at], snapshot.roots.entries.seconds[at])
      (below, other) = if is_in_first { (first, second) } else { (second, first) }
      class = snapshot.roots.classes[at]
      span = snapshot.members_with(graph, below, role)
      end = if at < roots.fresh_end { span.end } else { span.fresh_end }
      for start in Int(span.start)..end by run_size {
        edit batch = @rewriter.batch
        batch.repeat(root.register, class)
        batch.repeat(inner.register, below)
        batch.repeat(beside, other)
        batch.copy_run(inner.first, snapshot.members.entries.firsts, start)
        batch.copy_run(inner.second, snapshot.members.entries.seconds, start)
        if not @add_rows(edit graph, edit snapshot, bound, min(end - start, run_size)) {
          return false
        }
      }
    }
  }

  true
}

simd fn Matcher.match_other(
  edit self,
  edit graph: Graph,
  edit snapshot: Snapshot,
  bound: BoundRule,
  filter: Filter,
) -> Bool {
  require bound.rule.searches.size > 0
  proved require graph.is_valid() and bound.is_for(graph)
  claim graph.follows(old graph, @rewriter.node_budget)
  claim result or graph.stored_count >= @rewriter.node_budget

  (root, roots) = (bound.rule.searches[0], snapshot.roots.spans[bound.searched[0]])
  for base in Int(roots.start)..roots.end by batch_size {
    var rows = passing(snapshot, roots, base, filter)
    while rows != 0 {
      at = base + pop_row(edit rows)
      @registers[root.register] = snapshot.roots.classes[at]
      if not bind(edit @registers, root, snapshot.roots.entries, at) { continue }
      if not @match_below(edit graph, edit snapshot, bound, at < roots.fresh_end) { return false }
    }
  }

  true
}

// Finishes each match of a root whose registers are set.
inline fn Matcher.match_below(
  edit self,
  edit graph: Graph,
  edit snapshot: Snapshot,
  bound: BoundRule,
  is_root_fresh: Bool,
) -> Bool {
  proved require bound.rule.searches.size > 0
  proved require graph.is_valid() and bound.is_for(graph)
  claim graph.follows(old graph, @rewriter.node_budget)
  claim result or graph.stored_count >= @rewriter.node_budget

  // `first_fresh` is the depth of the match's first fresh entry, or past `last` if it has none.
  searches = bound.rule.searches[..]
  last = searches.size - 1
  var depth = 0, first_fresh = if is_root_fresh { 0 } else { last + 1 }
  loop {
    decreases work_left(@untried, depth, last)

    spec before = @untried
    spec from = depth
    if depth == last {
      edit batch = @rewriter.batch
      for register in bound.rule.inputs {
        batch.columns[register][batch.size] = @registers[register]
      }

      if not @add_rows(edit graph, edit snapshot, bound, 1) { return false }
    } else {
      depth += 1
      class = @registers[searches[depth].register]
      span = snapshot.members_with(graph, class, snapshot.roles.of[bound.searched[depth]])
      needs_fresh = depth == last and first_fresh >= last
      @untried[depth] = Span { ..span, end: if needs_fresh { span.fresh_end } else { span.end } }
    }

    loop {
      invariant every level in 1..depth {
        digit(@untried, depth, level) == digit(before, from, level)
      }

      invariant depth == 0 or digit(@untried, depth, depth) <= digit(before, from, depth)
      decreases (
        depth,
        if depth < @untried.size { u32.max_value() - @untried[depth].start } else { 0 },
      )

      if depth == 0 { return true }
      edit untried = @untried[depth]
      at = next_candidate(@registers, searches[depth], snapshot.members.entries, untried)
      if at >= untried.end {
        depth -= 1
        continue
      }

      untried.start = u32(at + 1)
      if first_fresh >= depth {
        first_fresh = if at < untried.fresh_end { depth } else { last + 1 }
      }

      if bind(edit @registers, searches[depth], snapshot.members.entries, at) { break }
    }

    proof work_has_fallen(before, from, @untried, depth, last)
  }
}

// Skips the entries that lack an operand which an earlier search has set.
inline fn next_candidate(
  registers: [ClassIndex],
  search: Step,
  entries: Entries,
  span: Span,
) -> Int {
  claim result >= span.start or result >= span.end

  known = search.known else return span.start
  operands = if known == search.first { entries.firsts[..] } else { entries.seconds[..] }
  class = registers[known]
  for at in Int(span.start)..span.end by run_size {
    run = operands[at..at + run_size]
    var found: u32 = 0
    for lane in 0..run_size {
      found |= if run[lane] == class { u32(1) << lane } else { 0 }
    }

    if found != 0 { return at + found.trailing_zeros() }
  }

  span.end
}

// Returns false if a register that's already set has a different class.
inline fn bind(edit registers: [ClassIndex], search: Step, entries: Entries, at: Int) -> Bool {
  for position, operand in search.operands {
    class = entries.operand(at, search.operands.size, position)
    if operand.is_first_mention {
      registers[operand.register] = class
    } else if registers[operand.register] != class {
      return false
    }
  }

  true
}
