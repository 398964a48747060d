import ./room { Breaker }

// Returns the two feeds, and then a breaker for each parent, or a switch if there's a backup too.
fn wire(inputs: [(NodeId, NodeId?)]) -> List<Node> {
  var nodes: List<Node> = [Node { name: "A" }, Node { name: "B" }]
  for (parent, backup) in inputs {
    nodes.push(Node { name: "", breaker: Breaker { parent, rating: 0, backup } })
  }

  nodes
}

fn lifelines_of_last(nodes: [Node]) -> List<NodeId> {
  var lifelines = Lifelines(), found = List<NodeId>()
  lifelines.catch_up(nodes)
  for failed in 0..nodes.size {
    if lifelines.cuts_off(nodes, failed, nodes.size - 1) { found.push(failed) }
  }

  found
}

test "a breaker needs everything above it" {
  expect lifelines_of_last(wire([(1, none), (0, none), (2, none)])) == [1, 2, 4]
}

test "a switch needs only what both of its inputs need" {
  expect lifelines_of_last(wire([(0, 1)])) == [2]
  expect lifelines_of_last(wire([(0, none), (2, none), (2, none), (3, 4)])) == [0, 2, 5]
  expect lifelines_of_last(wire([(0, none), (2, 2)])) == [0, 2, 3]
  expect lifelines_of_last(wire([(0, none), (2, none), each((2, 3), (3, 2))])) == [0, 2, 4]
}

test "a ladder of switches has too many routes to search" {
  var inputs: List<(NodeId, NodeId?)> = [(0, none), (2, none)]
  for node in 4..200 { inputs.push((node - 1, node - 2)) }
  expect lifelines_of_last(wire(inputs)) == [0, 2, 199]
}

test "lifelines that are found a node at a time match the spread of power" (
  picks: List<(u8, u8?)>,
) {
  var inputs = List<(NodeId, NodeId?)>()
  for at, (parent, backup) in picks {
    inputs.push((Int(parent) % (at + 2), backup.map(pick => Int(pick) % (at + 2))))
  }

  nodes = wire(inputs)
  var lifelines = Lifelines()
  for count in 0..=nodes.size { lifelines.catch_up(nodes[..count]) }
  for failed in 0..nodes.size {
    var has_power: List<Bool> = [failed != 0, failed != 1]
    for (parent, backup) in inputs {
      is_supplied = has_power[parent] or (backup is some(other) and has_power[other])
      has_power.push(is_supplied and failed != has_power.size)
    }

    for node, is_on in has_power { expect lifelines.cuts_off(nodes, failed, node) != is_on }
  }
}
