// What follows from the rules about where a load goes: it never vanishes or counts twice.
part of rules

// No node carries more of a device than it draws, and one that both cords lead back to carries
// exactly that.
pub proof fn nothing_counts_twice(room: Room, scenario: Scenario, device: Int, node: Int) {
  claim 0 <= device_load_at(room, scenario, device, node) <= demand(room, scenario, device)
  claim if flows_through(room, scenario, device, :first, node)
      and flows_through(room, scenario, device, :second, node) {
    device_load_at(room, scenario, device, node) == demand(room, scenario, device)
  }
}

// Together, the two feeds deliver exactly what the powered devices draw.
pub proof fn nothing_vanishes(room: Room, scenario: Scenario) {
  claim load(room, scenario, 0) + load(room, scenario, 1)
    == range_list(0, room.devices.size).sum(device => demand(room, scenario, device))

  // Every outlet leads back to exactly one of the feeds, which are nodes 0 and 1.
  prove every outlet in 0..room.nodes.size {
    room.leads_through(failed_node(scenario), outlet, 0)
      != room.leads_through(failed_node(scenario), outlet, 1)
  }

  // So each device's draw is divided between the feeds, with nothing left over.
  prove every device in 0..room.devices.size {
    device_load_at(room, scenario, device, 0) + device_load_at(room, scenario, device, 1)
      == demand(room, scenario, device)
  }
}

// Nothing flows through what has failed, or through anything that it cuts off.
pub proof fn dead_nodes_carry_nothing(room: Room, failed: NodeId, node: NodeId) {
  require not room.is_energized(failed, node)
  claim load(room, :node_fails(failed), node) == 0

  prove every outlet in 0..room.nodes.size {
    if room.is_energized(failed, outlet) { not room.leads_through(failed, outlet, node) }
  }
}

// Lists the breakers and switches that draw straight from a node.
spec fn supplied_by(room: Room, scenario: Scenario, node: Int) -> [Int] {
  range_list(0, room.nodes.size).filter(below => room.source(failed_node(scenario), below) == node)
}

// A powered switch draws from just one of its inputs, even if they're the same, and that one has
// power. It's the preferred one whenever that has power.
pub proof fn switch_uses_one_input(
  room: Room,
  scenario: Scenario,
  switch: NodeId,
  preferred: NodeId,
  backup: NodeId,
) {
  require switch < room.nodes.size
  require room.nodes[switch].kind is :switch(_, first, second)
    and first == preferred
    and second == backup
  require room.is_energized(failed_node(scenario), switch)
  claim every node: NodeId {
    supplied_by(room, scenario, node).count_of(switch)
      == if room.source(failed_node(scenario), switch) == node { 1 } else { 0 }
  }

  claim room.source(failed_node(scenario), switch) is some(input)
    and room.is_energized(failed_node(scenario), input)
    and input
      == if room.is_energized(failed_node(scenario), preferred) { preferred } else { backup }
}

// What a device draws through the cords that plug straight into a node.
spec fn plugged_load(room: Room, scenario: Scenario, device: Int, node: Int) -> Int {
  (if room.socket(device, :first) == node { cord_load(room, scenario, device, :first) } else { 0 })
    + if room.socket(device, :second) == node {
      cord_load(room, scenario, device, :second)
    } else {
      0
    }
}

// Every node carries what's plugged into it, and the whole load of each breaker and switch that
// draws from it, and nothing else. So a switch's load is on the input that it uses, and only there.
pub proof fn loads_balance(room: Room, scenario: Scenario, node: NodeId) {
  claim load(room, scenario, node)
    == range_list(0, room.devices.size).sum(device => plugged_load(room, scenario, device, node))
      + supplied_by(room, scenario, node).sum(below => load(room, scenario, below))

  supplied = supplied_by(room, scenario, node)
  prove every device in 0..room.devices.size {
    device_load_at(room, scenario, device, node)
      == plugged_load(room, scenario, device, node)
        + supplied.sum(below => device_load_at(room, scenario, device, below))
  } by {
    cord_balances(room, scenario, device, :first, node)
    cord_balances(room, scenario, device, :second, node)
  }

  sum_by_rows_or_columns(
    range_list(0, room.devices.size),
    supplied,
    (device, below) => device_load_at(room, scenario, device, below),
    device => device_load_at(room, scenario, device, node)
      - plugged_load(room, scenario, device, node),
    below => load(room, scenario, below),
  )
}

proof fn cord_balances(room: Room, scenario: Scenario, device: Int, cord: Cord, node: NodeId) {
  claim cord_load_at(room, scenario, device, cord, node)
    == (if room.socket(device, cord) == node { cord_load(room, scenario, device, cord) } else { 0 })
      + supplied_by(room, scenario, node)
        .sum(below => cord_load_at(room, scenario, device, cord, below))

  if room.socket(device, cord) is some(outlet) {
    enters_once(room, scenario, outlet, node, cord_load(room, scenario, device, cord))
  }
}

// A path that reaches a node from below does so through exactly one of the nodes that it supplies.
proof fn enters_once(room: Room, scenario: Scenario, outlet: NodeId, node: NodeId, amount: Int) {
  require outlet < room.nodes.size
  decreases outlet
  claim supplied_by(room, scenario, node)
      .sum(below => if room.leads_through(failed_node(scenario), outlet, below) {
        amount
      } else {
        0
      })
    == if outlet != node and room.leads_through(failed_node(scenario), outlet, node) {
      amount
    } else {
      0
    }

  failed = failed_node(scenario)
  nodes = range_list(0, room.nodes.size)
  filter_sum(
    nodes,
    below => room.source(failed, below) == node,
    below => if room.leads_through(failed, outlet, below) { amount } else { 0 },
  )
  if room.source(failed, outlet) is some(input) {
    enters_once(room, scenario, input, node, amount)
    filter_sum(
      nodes,
      below => room.source(failed, below) == node,
      below => if room.leads_through(failed, input, below) { amount } else { 0 },
    )
    sum_differs_at(
      nodes,
      outlet,
      below => if room.source(failed, below) == node {
        if room.leads_through(failed, outlet, below) { amount } else { 0 }
      } else {
        0
      },
      below => if room.source(failed, below) == node {
        if room.leads_through(failed, input, below) { amount } else { 0 }
      } else {
        0
      },
    )
  }
}
