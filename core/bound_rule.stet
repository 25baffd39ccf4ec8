// Ties rules to one graph, which knows each operator by an id of its own.

must only panic explicitly

import ./graph { Graph, OperatorId }
import ./rule { Rule, Step }

// A rule, with the graph's id for the operator of each of its searches and each of its builds.
internal data BoundRule { rule: read Rule, searched: [OperatorId], built: [OperatorId] }
  where searched.size == rule.searches.size and built.size == rule.builds.size

// Only the builds are covered, since a wrong id for a search couldn't make the graph invalid.
internal spec fn BoundRule.is_for(self, graph: Graph) -> Bool {
  every at, build in @rule.builds { graph.operators.get(@built[at]) == build.operator }
}

// Holds the ids that bound rules borrow. They share one list, since a small run would otherwise
// spend much of its time making a list for each rule.
internal type Binding { rules: [Rule], ids: List<OperatorId>, starts: List<Size> }
  claim @starts.size == @rules.size
  claim every at, rule in @rules { @starts[at] + rule.step_count() <= @ids.size }

internal spec fn Binding.is_for(self, graph: Graph) -> Bool {
  every at, rule in @rules {
    are_interned(graph, rule.builds, @ids, @starts[at] + rule.searches.size)
  }
}

// Whether the steps' operators are listed from this position on.
spec fn are_interned(graph: Graph, steps: [Step], ids: [OperatorId], start: Int) -> Bool {
  0 <= start <= ids.size - steps.size
    and every at, step in steps { graph.operators.get(ids[start + at]) == step.operator }
}

// Gives the graph any of the rules' operators that it lacks.
internal fn Binding.new(edit graph: Graph, rules: [Rule]) -> Binding {
  from rules

  proved require graph.is_valid()
  claim graph.follows(old graph, 0) and result.is_for(graph)

  var ids = List<OperatorId>(), starts = List<Size>()
  ids.reserve(4 * rules.size)  // Few rules have more steps.
  starts.reserve(rules.size)
  for at, rule in rules {
    invariant graph.follows(old graph, 0) and starts.size == at

    starts.push(ids.size)
    intern_steps(edit graph, rule.searches, edit ids)
    intern_steps(edit graph, rule.builds, edit ids)
  }

  Binding { rules, ids, starts }
}

internal inline fn Binding.bound_rules(self) -> List<BoundRule> {
  List.filled_by(@rules.size, at => {
    rule = @rules[at]
    ids = @ids[@starts[at]..@starts[at] + rule.step_count()]
    BoundRule { rule, searched: ids[..rule.searches.size], built: ids[rule.searches.size..] }
  })
}

inline fn intern_steps(edit graph: Graph, steps: [Step], edit ids: List<OperatorId>) {
  proved require graph.is_valid()
  claim graph.is_valid()
    and graph.keeps(old graph)
    and (old graph.operators).is_prefix_of(graph.operators)
  claim (old ids).is_prefix_of(ids) and ids.size == old ids.size + steps.size
  claim are_interned(graph, steps, ids, old ids.size)

  for at, step in steps {
    invariant (old ids).is_prefix_of(ids) and ids.size == old ids.size + at

    // A step often has the same operator as the one before, which saves hashing its name.
    if ids.last() is some(id)
        and id < graph.operators.size
        and graph.operators[id] == step.operator {
      ids.push(id)
    } else {
      ids.push(graph.intern(step.operator))
    }
  }
}
