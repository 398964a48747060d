// Which failures leave a node without power.
//
// A node's lifelines are the nodes that it can't do without: itself, and those that every route
// from it to a feed goes through. Each switch can double the number of routes, so they're never
// searched. The lifelines form a chain, and it's enough to keep the next one up from each node.
import ./room { Node, NodeId }

// A node loses its power if it fails itself, or if all of its inputs lose theirs.
pub spec fn is_cut_off(nodes: [Node], failed: Int, node: Int) -> Bool {
  decreases node
  claim if result { 0 <= failed <= node < nodes.size }

  here = nodes.get(node) else return false
  if node == failed { return true }
  match here.kind {
    :feed => false
    :breaker(_, parent) => parent < node and is_cut_off(nodes, failed, parent)
    :switch(_, preferred, backup) => preferred < node
      and backup < node
      and is_cut_off(nodes, failed, preferred)
      and is_cut_off(nodes, failed, backup)
  }
}

pub proof fn later_node_changes_nothing(nodes: [Node], added: Node) {
  claim every failed: NodeId {
    every node in 0..nodes.size {
      is_cut_off(nodes + [added], failed, node) == is_cut_off(nodes, failed, node)
    }
  }
}

// `next` has each node's nearest lifeline other than itself, which a graph's textbook would call
// its immediate dominator.
pub type Lifelines { pub readonly next: List<NodeId?> }

pub fn Lifelines.new() -> Lifelines { Lifelines { next: [] } }

// Says that the lifelines are right as far as they go, which may be short of the last node.
pub spec fn Lifelines.are_true_of(self, nodes: [Node]) -> Bool {
  @next.size <= nodes.size and every node, next in @next { is_next(nodes, node, next) }
}

spec fn is_next(nodes: [Node], node: Int, next: NodeId?) -> Bool {
  (if next is some(above) { above < node }) and every failed: NodeId {
    is_cut_off(nodes, failed, node)
      == (failed == node or (next is some(above) and is_cut_off(nodes, failed, above)))
  }
}

// Takes in the nodes that have been added since the last call.
pub fn Lifelines.catch_up(edit self, nodes: [Node]) {
  proved require @are_true_of(nodes)
  claim @are_true_of(nodes) and @next.size == nodes.size

  for node in @next.size..nodes.size { @next.push(@find_next(nodes, node)) }
}

fn Lifelines.find_next(self, nodes: [Node], node: NodeId) -> NodeId? {
  proved require @are_true_of(nodes) and node == @next.size
  require nodes[node].fits_at(node)
  claim is_next(nodes, node, result)

  match nodes[node].kind {
    :feed => none
    :breaker(_, parent) => parent
    :switch(_, preferred, backup) => @nearest_shared(nodes, preferred, backup)
  }
}

// Returns the nearest lifeline that two nodes share, or none if no one failure cuts off both.
fn Lifelines.nearest_shared(self, nodes: [Node], first: NodeId, second: NodeId) -> NodeId? {
  proved require @are_true_of(nodes)
  require first < @next.size and second < @next.size
  claim if result is some(shared) { shared <= first }
  claim every failed: NodeId {
    (is_cut_off(nodes, failed, first) and is_cut_off(nodes, failed, second))
      == (result is some(shared) and is_cut_off(nodes, failed, shared))
  }

  var left = first, right = second
  while left != right {
    invariant every failed: NodeId {
      (is_cut_off(nodes, failed, first) and is_cut_off(nodes, failed, second))
        == (is_cut_off(nodes, failed, left) and is_cut_off(nodes, failed, right))
    }

    if left > right { left = try @next[left] } else { right = try @next[right] }
  }

  left
}

pub fn Lifelines.cuts_off(self, nodes: [Node], failed: NodeId, node: NodeId) -> Bool {
  proved require @are_true_of(nodes)
  require node < @next.size
  claim result == is_cut_off(nodes, failed, node)

  var at = node
  while at > failed {
    invariant at <= node and is_cut_off(nodes, failed, at) == is_cut_off(nodes, failed, node)

    at = @next[at] else return false
  }

  at == failed
}
