// Wires nodes and devices at random, for every test that generates a room. Each test chooses its
// own figures, and what its devices may plug into.
import ./figures { Milliamps }
import ./room { Cords, Device, Kind, Node, NodeId }

// Picks one or two nodes, as a node's inputs or a device's outlets. A pick wraps around if there
// aren't that many to pick from.
pub type Picks = (u8, u8?)

pub fn two_feeds() -> List<Node> {
  [Node { name: "A", kind: :feed }, Node { name: "B", kind: :feed }]
}

// Adds a breaker below any one of the nodes, or a switch below any two.
pub fn add_node(edit nodes: List<Node>, name: Str, rating: Milliamps, picks: Picks) {
  first = Int(picks.0) % nodes.size
  kind: Kind = match picks.1 {
    none => :breaker(rating, first)
    some(second) => :switch(rating, first, Int(second) % nodes.size)
  }

  nodes.push(Node { name, kind })
}

// Plugs one or two cords into any of the nodes from `first_outlet` on.
pub fn pick_cords(picks: Picks, nodes: [Node], first_outlet: NodeId) -> Cords {
  count = nodes.size - first_outlet
  first = first_outlet + Int(picks.0) % count
  second = picks.1 else return :single(first)
  :dual(first, first_outlet + Int(second) % count)
}

// Picks one of the nodes whose failure leaves a device dark, if there are any.
pub fn pick_top(pick: u8, nodes: [Node], device: Device) -> NodeId? {
  var tops = List<NodeId>()
  for node in 0..nodes.size {
    if goes_dark(nodes, device, node) { tops.push(node) }
  }

  if tops.is_empty() { none } else { tops[Int(pick) % tops.size] }
}

// What follows is a plain model of the wiring, which shares nothing with room or lifelines.

// The input that's preferred comes first.
pub fn inputs(node: Node) -> List<NodeId> {
  match node.kind {
    :feed => []
    :breaker(_, parent) => [parent]
    :switch(_, preferred, backup) => [preferred, backup]
  }
}

pub fn rating_of(node: Node) -> Milliamps? {
  match node.kind {
    :feed => none
    :breaker(rating, _) | :switch(rating, _, _) => rating
  }
}

pub fn outlets(device: Device) -> List<NodeId> {
  match device.cords {
    :single(only) => [only]
    :dual(first, second) => [first, second]
  }
}

// Says whether each node has power, by spreading it down from the feeds.
pub fn spread_power(nodes: [Node], failed: NodeId?) -> List<Bool> {
  var has_power = List<Bool>()
  for id, node in nodes {
    is_supplied = node.kind is :feed or inputs(node).any(input => has_power[input])
    has_power.push(is_supplied and failed != id)
  }

  has_power
}

pub fn goes_dark(nodes: [Node], device: Device, failed: NodeId) -> Bool {
  has_power = spread_power(nodes, failed)
  not outlets(device).any(outlet => has_power[outlet])
}
