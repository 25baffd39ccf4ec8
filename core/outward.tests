import random
import ./bound_rule { Binding }
import ./expr { Expr }
import ./model { near_match, random_rewrite, random_tree, written_rules }
import ./rule_text { parse_rules }

// Tries every node at every step. Each match is paired with whether it has a fresh node.
fn all_matches(graph: Graph, bound: BoundRule) -> List<(Match, Bool)> {
  var ways: List<(Match, Bool)> = [(List.filled(bound.rule.left + 1, no_class), false)]
  for at, step in bound.rule.searches {
    ids = graph.live_nodes().filter(id => graph.nodes[id].operator == bound.searched[at])
    ways = ways.flat_map(((partial, has_fresh)) => ids.filter_map(id => {
      var longer = copy partial
      if not bind(edit longer, graph, step, id) { return none }
      some((longer, has_fresh or graph.nodes[id].is_changed))
    }))
  }

  ways
}

test "a rule is left to the matcher as soon as it has too many matches" {
  var graph = Graph.new(), taken = List<NodeId>()
  rules = parse_rules("(+ (f ?x) (g ?y)) => ?x")
  binding = Binding.new(edit graph, rules)
  bound = binding.bound_rules()[0]
  var outward = Outward.new([bound])
  (count, class) = (each(31..36), graph.add(Expr.parse("(f x0)")))
  for n in 1..count { _ = graph.merge(class, graph.add(Expr.parse("(f x{n})"))) }
  graph.rebuild()
  graph.take_changed(edit taken)
  _ = graph.add(Expr.parse("(+ (f x0) (g y))"))
  outward.begin_round(graph)
  expect outward.list(graph, bound)?.size == if count <= 33 { some(count) } else { none }
}

test "each match that has a fresh node is listed once, unless there are too many" (seed: u32) {
  set_time_limit(120s)
  var rng = random.new(seed), graph = Graph.new()
  var rewrite = random_rewrite(edit rng), added = List<ClassIndex>(), taken = List<NodeId>()
  while not 1 < rewrite.left.written().count("(") < 5 { rewrite = random_rewrite(edit rng) }
  rules = parse_rules(written_rules([rewrite]))
  binding = Binding.new(edit graph, rules)
  bound = binding.bound_rules()[0]
  var outward = Outward.new([bound])
  for _ in 0..25 {
    for tree in [near_match(edit rng, rewrite.left), random_tree(edit rng, 2)] {
      added.push(graph.add(Expr.parse(tree.written())))
    }

    if rng.chance(0.6) {
      _ = graph.merge(added[rng.below(added.size)], added[rng.below(added.size)])
    }

    graph.rebuild()
    outward.begin_round(graph)
    listed = outward.list(graph, bound)
    expected = all_matches(graph, bound).filter(way => way.1).map(way => way.0).sorted()
    graph.take_changed(edit taken)
    is_small = max(expected.size, taken.size) <= 32 + graph.stored_count / 64
    expect listed == if is_small { some(expected) } else { none }
  }
}
