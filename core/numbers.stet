// The number that each class held when the round began, kept up to date from the nodes that change.

import ./contradiction { number_in }
import ./graph { ClassIndex, Graph, OperatorId }
import ./node_table { NodeId }
import ./rule { Rule }
import ./shelves { each_mention, own_class }

internal type Numbers {
  by_class: List<Int?> = [],
  // The operators that some left side has just above a variable whose value it needs.
  readers: Set<OperatorId> = Set(),
}

// Takes the operator of each step of each rule, in order.
internal fn Numbers.new(rules: [Rule], operators: [OperatorId]) -> Numbers {
  var numbers = Numbers {}, first_step = 0
  for rule in rules {
    if rule.calculates() {
      needed = Set.of(rule.formulas.variables)
      for depth, search in rule.searches {
        if not search.operands.any(operand => needed.has(operand.register)) { continue }
        numbers.readers.add(operators[first_step + depth])
      }
    }

    first_step += rule.step_count()
  }

  numbers
}

internal inline fn Numbers.of(self, class: ClassIndex) -> Int? { @by_class[class] }

// This has to come before each round takes the graph's changes. No class may have two numbers.
//
// When a class gains a number, a match that had no value may now apply, though none of its nodes
// has changed. So the class's users are counted as changed, which happens once for each use.
internal fn Numbers.update(edit self, edit graph: Graph) {
  proved require graph.is_valid()
  claim graph.is_valid() and graph.keeps(old graph)

  @by_class.grow_to(graph.class_limit(), none)
  var users = List<NodeId>()
  for id in graph.changed {
    number = number_in(graph.operators, graph.nodes[id]) else continue
    class = graph.nodes[id].class
    if replace(edit @by_class[class], number) is not none { continue }
    each_mention(graph, class, (user, position) => {
      if position != own_class and @readers.has(graph.nodes[user].operator) { users.push(user) }
    })
  }

  graph.mark_changed(users)
}
