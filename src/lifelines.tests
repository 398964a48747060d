import ./wiring { Picks }

// Returns the two feeds, and then a breaker or a switch on each item's inputs.
fn wire(inputs: [Picks]) -> List<Node> {
  var nodes = wiring.two_feeds()
  for picks in inputs { wiring.add_node(edit nodes, "", 0, picks) }
  nodes
}

fn lifelines_of_last(nodes: [Node]) -> List<NodeId> {
  var lifelines = Lifelines(), found = List<NodeId>()
  lifelines.catch_up(nodes)
  for failed in 0..nodes.size {
    if lifelines.cuts_off(nodes, failed, nodes.size - 1) { found.push(failed) }
  }

  found
}

test "a breaker needs everything above it" {
  expect lifelines_of_last(wire([(1, none), (0, none), (2, none)])) == [1, 2, 4]
}

test "a switch needs only what both of its inputs need" {
  expect lifelines_of_last(wire([(0, 1)])) == [2]
  expect lifelines_of_last(wire([(0, none), (2, none), (2, none), (3, 4)])) == [0, 2, 5]
  expect lifelines_of_last(wire([(0, none), (2, 2)])) == [0, 2, 3]
  expect lifelines_of_last(wire([(0, none), (2, none), each((2, 3), (3, 2))])) == [0, 2, 4]
}

test "a ladder of switches has too many routes to search" {
  var inputs: List<Picks> = [(0, none), (2, none)]
  for node in 4..200 { inputs.push((u8(node - 1), u8(node - 2))) }
  expect lifelines_of_last(wire(inputs)) == [0, 2, 199]
}

test "lifelines that are found a node at a time match the spread of power" (inputs: List<Picks>) {
  nodes = wire(inputs)
  var lifelines = Lifelines()
  for count in 0..=nodes.size { lifelines.catch_up(nodes[..count]) }
  for failed in 0..nodes.size {
    has_power = wiring.spread_power(nodes, failed)
    for node, is_on in has_power { expect lifelines.cuts_off(nodes, failed, node) != is_on }
  }
}
