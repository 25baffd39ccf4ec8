import random
import ./model { Model, random_tree }

fn Graph.add_text(edit self, text: Str) -> ClassIndex { @add(Expr.parse(text)) }

fn Graph.operator_of(self, name: Str, arity: Size) -> OperatorId {
  @operator_ids[Operator { name, arity }]
}

// Reads the table itself, and checks what has to hold after a rebuild.
pub fn expect_rebuilt(graph: Graph) {
  var keys = Set<(OperatorId, List<ClassIndex>)>(), classes = Set<ClassIndex>()
  for id in graph.table.nodes() {
    node = graph.nodes[id]
    operands = List.filled_by(graph.arity(id), at => graph.operand(id, at))
    leaders = operands.map(operand => graph.find(operand))
    expect not keys.has((node.operator, leaders))
    keys.add((node.operator, leaders))
    classes.add(node.class)
    expect node.state == :current and graph.find(node.class) == node.class
    expect graph.lookup(key_of(node.operator, leaders), more_of(leaders)) == node.class
  }

  expect keys.size == graph.nodes.count(node => node.state is :current | :stale)
  expect keys.size == graph.node_count() and classes.size == graph.class_count()
}

test "equal subexpressions are stored once" {
  var graph = Graph.new()
  sum = graph.add_text("(+ (h x y x) (h x y x))")
  expect graph.add_text("(+ (h x y x) (h x y x))") == sum and graph.node_count() == 4
  expect graph.add_text("(- x)") != graph.add_text("(- x x)")
}

test "nodes whose hashes collide aren't confused" {
  var graph = Graph.new()
  (a, b, f_of_a) = (graph.add_text("a"), graph.add_text("b"), graph.add_text("(f a)"))
  _ = graph.add_text("(g b)")
  (f, g) = (graph.operator_of("f", 1), graph.operator_of("g", 1))
  hash = hash_of(key_of(f, [a]), [])
  expect graph.nodes[graph.probe(hash, key_of(f, [a]), []).node].class == f_of_a
  expect graph.probe(hash, each(key_of(f, [b]), key_of(g, [a])), []).node == no_node

  h_of_a = graph.add_text("(h a a a a)")
  key = key_of(graph.operator_of("h", 4), [a, a])
  wide_hash = hash_of(key, [a, a])
  expect graph.nodes[graph.probe(wide_hash, key, [a, a]).node].class == h_of_a
  expect graph.probe(wide_hash, key, each([a, b], [b, a])).node == no_node
}

// The table is close to half full, so some buckets have overflowed.
test "looking up many nodes together finds the same as one at a time" {
  var graph = Graph.new()
  leaves = List.filled_by(64, n => graph.add_text("x{n}"))
  for a in 0..64 {
    for b in 0..61 { _ = graph.add_text("(f x{a} x{b})") }
  }

  operator = graph.operator_of("f", 2)
  count = each(batch_size, 5)
  for first in leaves {
    for seconds in leaves.chunks(batch_size) {
      var found = [no_class; batch_size]
      graph.lookup_rows(count, row => Key { operator, first, second: seconds[row] }, edit found)
      for row in 0..count {
        expect found[row] == graph.lookup(Key { operator, first, second: seconds[row] }, [])
        expect (found[row] != no_class) == (seconds[row] < leaves[61])
      }
    }
  }
}

test "a merge reveals further equalities, one batch after another" {
  var graph = Graph.new()
  left = graph.add_text("(f ".repeat(1000) + "a" + ")".repeat(1000))
  right = graph.add_text("(f ".repeat(1000) + "b" + ")".repeat(1000))
  expect graph.merge(graph.add_text("a"), graph.add_text("b"))
  expect graph.find(left) != graph.find(right)
  graph.rebuild()
  expect graph.find(left) == graph.find(right) and not graph.merge(left, right)
  expect graph.node_count() == 1002 and graph.class_count() == 1001
  expect_rebuilt(graph)
}

test "cycles of three and five steps collapse to one class" {
  var graph = Graph.new()
  _ = graph.merge(graph.add_text("a"), graph.add_text("(f (f (f a)))"))
  _ = graph.merge(graph.add_text("a"), graph.add_text("(f (f (f (f (f a)))))"))
  graph.rebuild()
  expect graph.node_count() == 2 and graph.class_count() == 1
  expect_rebuilt(graph)
}

test "adding, merging and rebuilding in any order agree with the model" (seed: u32) {
  var rng = random.new(seed), graph = Graph.new(), model = Model {}
  var added = List<(ClassIndex, Int)>()
  for _ in 0..40 {
    tree = random_tree(edit rng, rng.below(4))
    added.push((graph.add_text(tree.written()), model.add(tree)))
    if rng.chance(0.3) {
      (a, b) = (added[rng.below(added.size)], added[rng.below(added.size)])
      _ = graph.merge(a.0, b.0)
      model.merge(a.1, b.1)
    }

    if rng.chance(0.75) { continue }
    graph.rebuild()
    expect_rebuilt(graph)
    expect graph.node_count() == model.node_count() and graph.class_count() == model.class_count()
    for a in added {
      for b in added {
        expect (graph.find(a.0) == graph.find(b.0)) == (model.label(a.1) == model.label(b.1))
      }
    }
  }
}
