// Many small lists of nodes, linked through one pool, so that a class needs no allocation.

import ./node_table { NodeId }

const end: u32 = 0xffff_ffff

// One list. It only has meaning with the Chains that it was pushed through.
internal type Chain { first: u32 }

internal const empty = Chain { first: end }

data Link { node: NodeId, next: u32 }

internal type Chains { links: List<Link> }

internal fn Chains.new() -> Chains { Chains { links: [] } }

internal fn Chains.push(edit self, edit chain: Chain, node: NodeId) {
  require @links.size < end

  @links.push(Link { node, next: chain.first })
  chain.first = u32(@links.size - 1)
}

internal inline fn Chains.each(self, chain: Chain, visit: fn(NodeId)) {
  var at = chain.first
  while at != end {
    link = @links[at]
    visit(link.node)
    at = link.next
  }
}

// Empties `from`, and moves the nodes that `keep` accepts to `to`.
internal inline fn Chains.move(
  edit self,
  edit from: Chain,
  edit to: Chain,
  keep: fn(NodeId) -> Bool,
) {
  while from.first != end {
    at = from.first
    edit link = @links[at]
    from.first = link.next
    if keep(link.node) { link.next = replace(edit to.first, at) }
  }
}
