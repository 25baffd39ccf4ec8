// Finds the nodes that have one operator and one class in one position, without reading the rest of
// a large class's members and users.
//
// A small class's own lists are read each time. A large one's are sorted onto shelves when it's
// first asked about, and those are kept up to date from then on.

import ./graph { ClassIndex, Graph, OperatorId, no_class, own_class }
import ./node_table { NodeId }

// With `no_class` as the node's own class, a shelf has every node of the operator.
internal data Shelf { operator: OperatorId, position: Int, class: ClassIndex }

const largest_small_class = 16

// Without repeats, each node or extension takes at most four places: one for its operator, one for
// its class and two for its operands. The shelves may take twice that.
const most_puts_per_node = 8

internal type Shelves {
  // Only nodes that have one of these can be asked for.
  operators: Set<OperatorId>,
  // Until it's next read, a shelf may repeat a node, or have one that has become a duplicate.
  nodes: Map<Shelf, List<NodeId>> = Map(),
  shelved: Set<ClassIndex> = Set(),
  // The first node that isn't yet on its operator's shelf.
  unseen: Size = 0,
  put_count: Size = 0,
}

internal fn Shelves.new(take operators: Set<OperatorId>) -> Shelves { Shelves { operators } }

// Takes the nodes that have changed since the last call. The graph has to be rebuilt.
internal fn Shelves.update(edit self, graph: Graph, fresh: [NodeId]) {
  // A node is put on its shelves again whenever it changes, and some shelves are never read.
  // Filling them from nothing takes no longer than the puts that led to it.
  if @put_count > most_puts_per_node * graph.nodes.size { self = Shelves.new(@operators) }

  for id in replace(edit @unseen, graph.nodes.size)..graph.nodes.size {
    if graph.nodes[id].state == :current { @put(graph, NodeId(id), own_class, no_class) }
  }

  for id in fresh {
    if not @operators.has(graph.nodes[id].operator) { continue }
    for position in own_class..graph.arity(id) {
      class = if position == own_class {
        graph.nodes[id].class
      } else {
        graph.operand(id, position)
      }

      if @shelved.has(class) { @put(graph, id, position, class) }
    }
  }
}

fn Shelves.put(edit self, graph: Graph, id: NodeId, position: Int, class: ClassIndex) {
  shelf = Shelf { operator: graph.nodes[id].operator, position, class }
  if not @operators.has(shelf.operator) { return }
  @nodes.get_or_insert(shelf, []).push(id)
  @put_count += 1
}

// Returns at least the number of nodes that `read` would.
internal fn Shelves.count(edit self, graph: Graph, shelf: Shelf) -> Size {
  proved require graph.is_valid()

  if @shelve_if_large(graph, shelf.class) { return @nodes.get(shelf)?.size else 0 }
  read_small(graph, shelf).size
}

// Returns each of a shelf's nodes once.
internal fn Shelves.read(edit self, graph: Graph, shelf: Shelf) -> List<NodeId> {
  proved require graph.is_valid()

  if not @shelve_if_large(graph, shelf.class) { return read_small(graph, shelf) }
  edit ids = @nodes.get(shelf) else return []
  ids.retain(id => graph.nodes[id].state != :duplicate)
  ids.sort()
  ids.dedup()
  ids
}

// Returns whether the class is large.
fn Shelves.shelve_if_large(edit self, graph: Graph, class: ClassIndex) -> Bool {
  proved require graph.is_valid()

  if class == no_class { return true }
  if graph.weight(class) <= largest_small_class { return false }
  if not @shelved.has(class) {
    @shelved.add(class)
    graph.each_mention(class, (id, position) => @put(graph, id, position, class))
  }

  true
}

fn read_small(graph: Graph, shelf: Shelf) -> List<NodeId> {
  proved require graph.is_valid()

  var ids = List<NodeId>()
  graph.each_mention(shelf.class, (id, position) => {
    if graph.nodes[id].operator == shelf.operator and position == shelf.position { ids.push(id) }
  })

  ids
}
