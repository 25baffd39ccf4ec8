// Finds the matches of a rule's left side in a snapshot, by backtracking.

import ./graph { ClassNumber, Graph }
import ./rule { Instruction, Operand, Rule, instructions_for }
import ./snapshot { Role, Snapshot, Span }

internal type Matcher {
  searches: List<Instruction>,
  root: Int,
  registers: List<ClassNumber>,
  // For each search, the entries that it has yet to try.
  untried: List<Span>,
}

internal fn Matcher.new(edit graph: Graph, rule: Rule) -> Matcher {
  Matcher {
    searches: instructions_for(edit graph, rule.searches),
    root: rule.left,
    registers: List.filled(rule.blank, ClassNumber(0)),
    untried: List.filled(rule.searches.size, Span {}),
  }
}

// Records which operators a snapshot has to keep for this rule.
internal fn Matcher.mark_roles(self, edit roles: [Role]) {
  if @searches.first() is some(root) {
    roles[root.operator].is_root = true
    for search in @searches[1..] { roles[search.operator].is_inner = true }
  } else {
    for edit role in roles { role.is_root = true }
  }
}

// Visits the registers of each match that has a fresh node, until `visit` returns false.
internal fn Matcher.each_new_match(
  edit self,
  snapshot: Snapshot,
  visit: fn([ClassNumber]) -> Bool,
) {
  // A left side that's just a variable matches everything.
  if @searches.is_empty() {
    for entry in snapshot.entries[snapshot.roots.start..snapshot.roots.end] {
      @registers[@root] = entry.class
      if entry.is_fresh and not visit(@registers) { return }
    }

    return
  }

  // `first_fresh` is the depth of the match's first fresh entry, or past `last` if it has none.
  last = @searches.size - 1
  var depth = 0, first_fresh = last + 1
  @untried[0] = snapshot.seek(snapshot.roots, @searches[0].operator)
  while depth >= 0 {
    search = @searches[depth]
    edit untried = @untried[depth]
    if untried.start == untried.end or snapshot.entries[untried.start].operator != search.operator {
      depth -= 1
      continue
    }

    entry = snapshot.entries[untried.start]
    untried.start += 1
    if first_fresh >= depth {
      first_fresh = if entry.is_fresh { depth } else { last + 1 }
    }

    if depth == last and first_fresh > last {
      // Fresh entries come first, so the rest would only give old matches too.
      depth -= 1
      continue
    }

    @registers[search.register] = entry.class
    if not bind(edit @registers, search.operands, snapshot.operands[entry.first_operand..]) {
      continue
    }

    if depth < last {
      depth += 1
      next = @searches[depth]
      @untried[depth] = snapshot.seek(snapshot.members(@registers[next.register]), next.operator)
    } else if not visit(@registers) {
      return
    }
  }
}

// Returns false if a register that's already set has a different class.
inline fn bind(edit registers: [ClassNumber], operands: [Operand], classes: [ClassNumber]) -> Bool {
  for at, operand in operands {
    if operand.is_first_mention {
      registers[operand.register] = classes[at]
    } else if registers[operand.register] != classes[at] {
      return false
    }
  }

  true
}
