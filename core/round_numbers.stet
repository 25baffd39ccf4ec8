// The number that each class held when the round began, which is the value that rules calculate
// with.
//
// The graph's own, in live_numbers.stet, wouldn't do. It changes as a round's matches are applied,
// so one match could affect another's value. Nor does it say which classes have just gained one.

import ./bound_rule { BoundRule }
import ./graph { ClassIndex, Graph, OperatorId, own_class }
import ./live_numbers { number_in }
import ./node_table { NodeId }

internal type RoundNumbers {
  by_class: List<Int?> = [],
  // The operators that some left side has just above a variable whose value it needs.
  readers: Set<OperatorId> = Set(),
}

internal fn RoundNumbers.new(rules: [BoundRule]) -> RoundNumbers {
  var numbers = RoundNumbers {}
  for bound in rules {
    if not bound.rule.calculates() { continue }
    needed = Set.of(bound.rule.formulas.variables)
    for depth, search in bound.rule.searches {
      if not search.operands.any(operand => needed.has(operand.register)) { continue }
      numbers.readers.add(bound.searched[depth])
    }
  }

  numbers
}

internal inline fn RoundNumbers.of(self, class: ClassIndex) -> Int? { @by_class[class] }

// This has to come before each round takes the graph's changes. No class may have two numbers.
//
// When a class gains a number, a match that had no value may now apply, though none of its nodes
// has changed. So the class's users are counted as changed, which happens once for each use.
internal fn RoundNumbers.update(edit self, edit graph: Graph) {
  proved require graph.is_valid()
  claim graph.is_valid() and graph.keeps(old graph)

  @by_class.grow_to(graph.class_limit(), none)
  var users = List<NodeId>()
  for id in graph.changed {
    number = number_in(graph.operators, graph.nodes[id]) else continue
    class = graph.nodes[id].class
    if replace(edit @by_class[class], number) is not none { continue }
    graph.each_mention(class, (user, position) => {
      if position != own_class and @readers.has(graph.nodes[user].operator) { users.push(user) }
    })
  }

  graph.mark_changed(users)
}
