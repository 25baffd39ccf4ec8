import random { Rng }
import ./expr { Expr }
import ./graph { expect_rebuilt }
import ./model {
  Model, Rewrite, Tree, near_match, numerals, random_calculating_rewrite, random_rewrite,
  random_tree, written_rules,
}
import ./rule_text { parse_rules }

const reordering = "(+ ?a ?b) => (+ ?b ?a)  (+ ?a (+ ?b ?c)) <=> (+ (+ ?a ?b) ?c)"

fn run_afresh(edit graph: Graph, rules: [Rule], node_budget: Size, max_rounds: Size?) -> Stop {
  var last_run = LastRun.forgotten()
  saturate(edit graph, edit last_run, rules, node_budget, max_rounds)
}

fn are_equal(edit graph: Graph, a: Str, b: Str) -> Bool {
  graph.add(Expr.parse(a)) == graph.add(Expr.parse(b))
}

test "reordering a sum of six makes a class for each subset, and a node for each split" {
  var graph = Graph.new()
  _ = graph.add(Expr.parse("(+ a (+ b (+ c (+ d (+ e f)))))"))
  expect run_afresh(edit graph, parse_rules(reordering), 10_000, none) == :saturated
  expect graph.class_count() == 2.pow(6) - 1 and graph.node_count() == 3.pow(6) - 2.pow(7) + 1 + 6
  expect_rebuilt(graph)
}

test "a repeated variable only matches equal operands" {
  var graph = Graph.new()
  _ = graph.add(Expr.parse("(f (- (+ x 0) x) (- x y))"))
  rules = parse_rules("(- ?a ?a) => 0  (+ ?a 0) => ?a")
  expect run_afresh(edit graph, rules, 100, none) == :saturated
  expect are_equal(edit graph, "(- (+ x 0) x)", "0") and not are_equal(edit graph, "(- x y)", "0")
}

test "a change at the bottom of a deep pattern is noticed in a later round" {
  var graph = Graph.new()
  _ = graph.add(Expr.parse("(f (g (g (g (h early)))))"))
  rules = parse_rules("(f (g (g (g (h (k ?x)))))) => ?x  early => late  late => (k found)")
  expect run_afresh(edit graph, rules, 100, none) == :saturated
  expect are_equal(edit graph, "(f (g (g (g (h early)))))", "found")
}

test "a rule that never ends stops exactly at the budget" {
  var graph = Graph.new()
  _ = graph.add(Expr.parse("(f x)"))
  budget = each(0, 2, 3, 4, 99)
  expect run_afresh(edit graph, parse_rules("(f ?x) => (f (g ?x))"), budget, none) == :out_of_nodes
  expect graph.stored_count == max(budget, 2)
}

test "a result that exactly fills the budget is saturated" {
  var graph = Graph.new()
  _ = graph.add(Expr.parse("(+ a b)"))
  expect run_afresh(edit graph, parse_rules(reordering), 4, none) == :saturated
}

test "rules that need no new node go on after the budget is reached" {
  var graph = Graph.new()
  nested = "(not (not (not (not true))))"
  _ = graph.add(Expr.parse("(f (+ a b) {nested} false)"))
  rules = parse_rules("{reordering}  (not true) => false  (not false) => true")
  expect run_afresh(edit graph, rules, 0, none) == :out_of_nodes
  expect are_equal(edit graph, nested, "true")
}

test "a rule doesn't run out of nodes over one that's only stale" {
  var graph = Graph.new()
  _ = graph.add(Expr.parse("(h (f a) (g b) b)"))
  rules = parse_rules(each("a => b", "b => a") + "  (g b) => (f b)")
  expect run_afresh(edit graph, rules, 0, none) == :saturated
}

test "rounds of random rules agree with the model" (seed: u32) {
  set_time_limit(120s)
  var rng = random.new(seed)
  var rewrites = List.filled_by(rng.between(1, 6), _ => random_rewrite(edit rng))
  var trees = List.filled_by(4, _ => random_tree(edit rng, 3))
  if rng.chance(0.7) {
    // These make matches appear in later rounds, through a change at the bottom of a pattern.
    trees.append(rewrites.map(rewrite => near_match(edit rng, rewrite.left)))
    rewrites.push(Rewrite { left: Tree { name: "c" }, right: Tree { name: "a" } })
  }

  compare_rounds(rewrites, trees)
}

test "rounds of rules that calculate agree with the model" (seed: u32) {
  set_time_limit(120s)
  var rng = random.new(seed)
  var rewrites = List.filled_by(rng.between(1, 4), _ => random_calculating_rewrite(edit rng))
  var trees = List.filled_by(3, _ => random_tree(edit rng, 2, numerals + ["a", "b", "c", "02"]))
  trees.append(rewrites.map(rewrite => near_match(edit rng, rewrite.left)))

  // Each leaf gets a number in some round, and its class may win that merge or lose it.
  for leaf in ["a", "b", "c"] {
    var name: Text = leaf
    for _ in 0..rng.below(3) {
      rewrites.push(Rewrite { left: Tree { name }, right: Tree { name: "{name}'" } })
      name.add("'")
    }

    right = Tree { name: numerals[rng.below(numerals.size)] }
    rewrites.push(Rewrite { left: Tree { name }, right })
  }

  rng.shuffle(edit rewrites)
  compare_rounds(rewrites, trees, calculates: true)
}

fn compare_rounds(rewrites: [Rewrite], trees: [Tree], calculates: Bool = false) {
  var start = Graph.new(), model = Model {}
  rules = parse_rules(written_rules(rewrites))
  added = trees.map(tree => (start.add(Expr.parse(tree.written())), model.add(tree)))

  for rounds in 1..=6 {
    var graph = copy start
    stop = run_afresh(edit graph, rules, 200, rounds)

    // The model has no budget, and is too slow for more.
    if graph.stored_count == 200 { break }
    before = copy model
    if not calculates or model.contradiction() is none { model.run_round(rewrites) }
    expect stop == match model.contradiction() {
      some((smaller, larger)) if calculates => :contradiction(smaller, larger)
      else => if model == before { :saturated } else { :out_of_rounds }
    }

    expect_same_classes(graph, model, added)
  }
}

// Each pair is an expression's class in the graph, and its entry in the model.
fn expect_same_classes(graph: Graph, model: Model, added: [(u32, Int)]) {
  expect graph.node_count() == model.node_count() and graph.class_count() == model.class_count()
  for a in added {
    for b in added {
      expect (graph.find(a.0) == graph.find(b.0)) == (model.label(a.1) == model.label(b.1))
    }
  }

  expect_rebuilt(graph)
}

test "whatever comes between calls, each round agrees with the model" (seed: u32) {
  set_time_limit(120s)
  var rng = random.new(seed), graph = Graph.new(), last_run = LastRun.remembered(), model = Model {}
  var added = List<(u32, Int)>(), chosen = rng.below(2)
  plain = List.filled_by(rng.between(1, 4), _ => random_rewrite(edit rng))
  sets = [plain, plain + [random_calculating_rewrite(edit rng)]]
  for _ in 0..16 {
    if rng.chance(0.1) { chosen = 1 - chosen }
    (rewrites, leaves) = (sets[chosen], numerals + ["a", "b", "c"])
    left = rewrites[rng.below(rewrites.size)].left
    tree = if rng.chance(0.5) {
      near_match(edit rng, left)
    } else {
      random_tree(edit rng, 1, leaves)
    }

    added.push((graph.add(Expr.parse(tree.written())), model.add(tree)))
    if rng.chance(0.5) {
      (a, b) = (added[rng.below(added.size)], added[rng.below(added.size)])
      _ = graph.merge(a.0, b.0)
      model.merge(a.1, b.1)
    }

    rounds = rng.below(2)
    stop = saturate(edit graph, edit last_run, parse_rules(written_rules(rewrites)), 150, rounds)

    // The model has no budget, and is too slow for more.
    if graph.stored_count >= 150 { break }
    (before, calculates) = (copy model, chosen == 1)
    if rounds == 1 and (not calculates or model.contradiction() is none) {
      model.run_round(rewrites)
    }

    expect stop == match model.contradiction() {
      some((smaller, larger)) if calculates => :contradiction(smaller, larger)
      else => if rounds == 1 and model == before { :saturated } else { :out_of_rounds }
    }

    expect_same_classes(graph, model, added)
  }
}

// Most of these runs stop at the budget, where a rule that misses a node rebuilds in mid-round.
test "a graph that stopped at its budget has no two entries alike" (seed: u32) {
  set_time_limit(120s)
  var rng = random.new(seed), graph = Graph.new()
  var rewrites = List.filled_by(rng.between(1, 6), _ => random_rewrite(edit rng))
  for rewrite in rewrites {
    _ = graph.add(Expr.parse(near_match(edit rng, rewrite.left).written()))
    _ = graph.add(Expr.parse(random_tree(edit rng, 3).written()))
  }

  // This leaves nodes stale for the rules after it.
  rewrites.insert(0, Rewrite { left: Tree { name: "c" }, right: Tree { name: "a" } })
  rules = parse_rules(written_rules(rewrites) + reordering)
  for _ in 0..4 {
    stored = graph.stored_count
    budget = max(0, stored + rng.between(-3, 20))
    stop = run_afresh(edit graph, rules, budget, none)
    expect_rebuilt(graph)
    if stop == :out_of_nodes {
      expect graph.stored_count == max(stored, budget)
    } else {
      // The budget mustn't have hidden a match.
      before = (graph.stored_count, graph.class_count())
      expect run_afresh(edit graph, rules, 1000, none) == :saturated
      expect (graph.stored_count, graph.class_count()) == before and before.0 <= max(stored, budget)
    }
  }
}

test "once the budget is raised, a round finds all that a fresh start would" (seed: u32) {
  set_time_limit(120s)
  var rng = random.new(seed), graph = Graph.new(), last_run = LastRun.remembered()
  rewrites = List.filled_by(rng.between(1, 4), _ => random_rewrite(edit rng))
  rules = parse_rules(written_rules(rewrites))
  for _ in 0..8 {
    _ = graph.add(Expr.parse(random_tree(edit rng, 3).written()))
    tight = graph.stored_count + rng.below(4)
    _ = saturate(edit graph, edit last_run, rules, tight, rng.below(4))

    var fresh = copy graph
    stop = run_afresh(edit fresh, rules, 1000, 1)
    if fresh.stored_count > 200 { break }
    expect saturate(edit graph, edit last_run, rules, 1000, 1) == stop
    expect graph.node_count() == fresh.node_count() and graph.class_count() == fresh.class_count()
  }
}

test "a sum that stops at any budget has no two entries alike" {
  var graph = Graph.new()
  _ = graph.add(Expr.parse("(+ a (+ b (+ c (+ d e))))"))
  budget = each(9..185)
  expect run_afresh(edit graph, parse_rules(reordering), budget, none) == :out_of_nodes
  expect graph.stored_count == budget
  expect_rebuilt(graph)
}

// The rebuild merges `(g a)` with `(g b)`, while the batch has rows that name each of them.
test "a batch follows the merges of a rebuild in the middle of a round" {
  var graph = Graph.new()
  _ = graph.add(Expr.parse("(list (p (g a)) (p (g b)) (q (g a)) (h a a (g b)))"))
  right = each("(q ?x)", "(h a b ?x)")
  rules = parse_rules(each("a => b", "b => a") + "  (p ?x) => {right}")
  expect run_afresh(edit graph, rules, 0, none) == :saturated
  expect_rebuilt(graph)
  expect are_equal(edit graph, "(p (g a))", right.replace("?x", "(g a)"))
}

const modulus = 1_000_003

// All of these are true of arithmetic, and they have each shape of left side.
const arithmetic = """
  {reordering}
  (* ?a ?b) => (* ?b ?a)
  (* ?a (+ ?b ?c)) <=> (+ (* ?a ?b) (* ?a ?c))
  (+ (* ?a ?b) ?c) <=> (fma ?a ?b ?c)
  (+ (fma ?a ?b ?c) ?d) => (fma ?a ?b (+ ?c ?d))
  (+ ?a ?a) <=> (* ?a 2)
  (* ?a 0) => 0
  (+ ?a 0) <=> ?a
  """

fn random_formula(edit rng: Rng, depth: Int) -> Text {
  if depth == 0 { return ["48271", "690691", "314159", "0", "2"][rng.below(5)] }
  (name, arity) = [("+", 2), ("*", 2), ("fma", 3)][rng.below(3)]
  "({name} {List.filled_by(arity, _ => random_formula(edit rng, rng.below(depth))).join(" ")})"
}

// Returns none if one of the node's operands has no value yet.
fn value_of(graph: Graph, id: u32, values: Map<u32, Int>) -> Int? {
  var operands = List<Int>()
  for at in 0..graph.arity(id) { operands.push(try values.get(graph.operand(id, at))) }
  value = match (graph.operators[graph.nodes[id].operator].name[..], operands[..]) {
    ("+", [a, b]) => a + b
    ("*", [a, b]) => a * b
    ("fma", [a, b, c]) => a * b + c
    (name, _) => name.to_int() else panic("the rules have no other operator")
  }

  value % modulus
}

// No proof covers finding the matches, and a false one would seldom reach the extracted form.
test "at any budget, all the nodes of a class have the same value" (seed: u32, budget: u8) {
  var rng = random.new(seed), graph = Graph.new(), values = Map<u32, Int>()
  for _ in 0..3 { _ = graph.add(Expr.parse(random_formula(edit rng, 3))) }
  _ = run_afresh(edit graph, parse_rules(arithmetic), 2 * Int(budget), none)
  expect_rebuilt(graph)

  var waiting = graph.live_nodes().sorted()
  while not waiting.is_empty() {
    before = waiting.size
    waiting.retain(id => {
      value = value_of(graph, id, values) else return true
      expect values.get_or_insert(graph.nodes[id].class, value) == value
      false
    })

    expect waiting.size < before
  }
}
