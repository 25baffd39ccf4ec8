import ./expr { Expr }
import ./graph { Operator }

// The wide node changes at each merge, which is often enough to empty the shelves several times.
test "the shelves give the same nodes after they've been emptied" {
  var graph = Graph.new(), fresh = List<NodeId>()
  names = List.filled_by(200, n => "v{n}")
  zero = graph.add(Expr.parse("(f 0 0)"))
  _ = graph.add(Expr.parse("(row {names.join(" ")})"))
  operator = graph.intern(Operator { name: "f", arity: 2 })
  var shelves = Shelves.new(Set.of(List.filled_by(graph.operators.size, id => OperatorId(id))))
  var times_emptied = 0
  for name in names {
    _ = graph.merge(zero, graph.add(Expr.parse(name)))
    _ = graph.add(Expr.parse("(f {name} other{name})"))
    graph.rebuild()
    graph.take_changed(edit fresh)
    put_count = copy shelves.put_count
    shelves.update(graph, fresh)
    times_emptied += Int(shelves.put_count < put_count)

    expected = graph.live_nodes().filter(id => graph.nodes[id].operator == operator).sorted()
    expect shelves.read(graph, Shelf { operator, position: own_class, class: no_class }) == expected
    expect shelves.read(graph, Shelf { operator, position: 0, class: graph.find(zero) }).sorted()
      == expected[1..]
  }

  expect times_emptied > 1
}
