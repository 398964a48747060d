// The spec's rules, stated in the slow and obvious way. None of this runs: the claims in flow and
// audit say that their answers agree with it.
import ./room { Breaker, Cord, Device, DeviceId, NodeId, Room, Scenario }

// Any feed, breaker, transfer switch or power supply in the room can fail.
pub spec fn can_happen(room: Room, scenario: Scenario) -> Bool {
  match scenario {
    :normal => true
    :node_fails(node) => node < room.nodes.size
    :supply_fails(device, cord) => has_cord(room, device, cord)
  }
}

pub spec fn failure_count(room: Room) -> Int {
  room.nodes.size + room.devices.size + room.devices.count(device => device.cords is :dual(_, _))
}

pub spec fn has_cord(room: Room, device: Int, cord: Cord) -> Bool {
  room.devices.get(device) is some(found) and (cord == :first or found.cords is :dual(_, _))
}

pub spec fn failed_node(scenario: Scenario) -> NodeId? {
  match scenario {
    :node_fails(node) => node
    :normal | :supply_fails(_, _) => none
  }
}

// Says that a cord's current, if it has any, flows through a node.
pub spec fn flows_through(
  room: Room,
  scenario: Scenario,
  device: Int,
  cord: Cord,
  node: Int,
) -> Bool {
  room.cord_leads_through(failed_node(scenario), device, cord, node)
}

// A cord is live unless its own power supply has failed, or what it plugs into has no power.
pub spec fn is_live(room: Room, scenario: Scenario, device: Int, cord: Cord) -> Bool {
  if not has_cord(room, device, cord) { return false }
  match scenario {
    :normal => true
    :node_fails(node) =>
      room.socket(device, cord) is some(outlet) and room.is_energized(node, outlet)
    :supply_fails(failed_device, failed_cord) =>
      not (failed_device == device and failed_cord == cord)
  }
}

pub spec fn is_powered(room: Room, scenario: Scenario, device: Int) -> Bool {
  is_live(room, scenario, device, :first) or is_live(room, scenario, device, :second)
}

// A switch is below both of its inputs, whichever it's drawing from.
pub spec fn is_at_or_below(room: Room, node: Int, top: Int) -> Bool {
  decreases node
  claim if result { top <= node }

  if node == top { return true }
  breaker = room.nodes.get(node)?.breaker else return false
  is_at_or_below(room, breaker.parent, top)
    or (breaker.backup is some(backup) and is_at_or_below(room, backup, top))
}

// Says that a device's `accept` line describes this failure.
pub spec fn is_signed_off(room: Room, scenario: Scenario, device: Int) -> Bool {
  top = room.devices.get(device)?.accepted_up_to else return false
  match scenario {
    :normal => false
    :node_fails(node) => is_at_or_below(room, node, top)
    :supply_fails(failed_device, _) => failed_device == device
  }
}

pub spec fn is_accepted_blackout(room: Room, scenario: Scenario, device: Int) -> Bool {
  not is_powered(room, scenario, device) and is_signed_off(room, scenario, device)
}

pub spec fn is_unaccepted_blackout(room: Room, scenario: Scenario, device: Int) -> Bool {
  not is_powered(room, scenario, device) and not is_signed_off(room, scenario, device)
}

// Counts the single failures in which a device goes dark by agreement. Those of other devices'
// power supplies are never signed off.
pub spec fn accepted_failure_count(room: Room, device: DeviceId) -> Int {
  range_list(0, room.nodes.size)
      .count(node => is_accepted_blackout(room, :node_fails(node), device))
    + (if is_accepted_blackout(room, :supply_fails(device, :first), device) { 1 } else { 0 })
    + (if has_cord(room, device, :second)
        and is_accepted_blackout(room, :supply_fails(device, :second), device) {
          1
        } else {
          0
        })
}

pub spec fn scale(room: Room) -> Int { room.voltage else 1 }

// A device's current in milliamps, times the room's scale. A draw in watts is divided by the
// voltage, which is the scale, so the two cancel.
pub spec fn draw(room: Room, device: Device) -> Int {
  match device.draw {
    :milliamps(amount) => amount * scale(room)
    :watts(watts) => 1000 * watts
  }
}

// This and the loads below are scaled and doubled, and so they're exact.
pub spec fn demand(room: Room, scenario: Scenario, device: Int) -> Int {
  if is_powered(room, scenario, device) { 2 * draw(room, room.devices[device]) } else { 0 }
}

pub spec fn cord_load(room: Room, scenario: Scenario, device: Int, cord: Cord) -> Int {
  if not is_live(room, scenario, device, cord) { return 0 }
  is_split = is_live(room, scenario, device, :first) and is_live(room, scenario, device, :second)
  if is_split { demand(room, scenario, device) / 2 } else { demand(room, scenario, device) }
}

pub spec fn cord_load_at(
  room: Room,
  scenario: Scenario,
  device: Int,
  cord: Cord,
  node: Int,
) -> Int {
  if flows_through(room, scenario, device, cord, node) {
    cord_load(room, scenario, device, cord)
  } else {
    0
  }
}

pub spec fn device_load_at(room: Room, scenario: Scenario, device: Int, node: Int) -> Int {
  cord_load_at(room, scenario, device, :first, node)
    + cord_load_at(room, scenario, device, :second, node)
}

pub spec fn load(room: Room, scenario: Scenario, node: Int) -> Int {
  range_list(0, room.devices.size).sum(device => device_load_at(room, scenario, device, node))
}

pub spec fn milliamps(room: Room, scenario: Scenario, node: Int) -> Int {
  load(room, scenario, node).ceil_div(2 * scale(room))
}

// Says that no single failure, and not normal running either, puts more on a node than `worst`
// does.
pub spec fn is_worst_case(room: Room, worst: Scenario, node: Int) -> Bool {
  can_happen(room, worst) and every scenario: Scenario {
    if can_happen(room, scenario) {
      milliamps(room, scenario, node) <= milliamps(room, worst, node)
    }
  }
}

// A percentage's units are ten-thousandths of the whole.
pub spec fn is_overloaded(room: Room, scenario: Scenario, node: Int) -> Bool {
  room.nodes.get(node) is some(found)
    and found.breaker is some(breaker)
    and milliamps(room, scenario, node) * 10_000 > breaker.rating * room.continuous.units
}

// A feed has no limit, and gets 0 here.
pub spec fn limit(room: Room, node: Int) -> Int {
  (room.nodes.get(node)?.breaker?.rating else 0) * room.continuous.units / 10_000
}

pub spec fn headroom(room: Room, scenario: Scenario, node: Int) -> Int {
  limit(room, node) - milliamps(room, scenario, node)
}

pub spec fn is_ever_overloaded(room: Room, node: Int) -> Bool {
  any scenario: Scenario {
    can_happen(room, scenario) and is_overloaded(room, scenario, node)
  }
}

pub spec fn counts_as_dark(room: Room, device: Int) -> Bool {
  any scenario: Scenario {
    can_happen(room, scenario) and is_unaccepted_blackout(room, scenario, device)
  }
}

pub spec fn survives(room: Room, scenario: Scenario) -> Bool {
  (every node in 0..room.nodes.size { not is_overloaded(room, scenario, node) })
    and every device in 0..room.devices.size { not is_unaccepted_blackout(room, scenario, device) }
}

pub spec fn passes(room: Room) -> Bool {
  every scenario: Scenario {
    if can_happen(room, scenario) { survives(room, scenario) }
  }
}

// No node carries more of a device than it draws, and one that both cords lead back to carries
// exactly that.
pub proof fn nothing_counts_twice(room: Room, scenario: Scenario, device: Int, node: Int) {
  claim 0 <= device_load_at(room, scenario, device, node) <= demand(room, scenario, device)
  claim if flows_through(room, scenario, device, :first, node)
      and flows_through(room, scenario, device, :second, node) {
    device_load_at(room, scenario, device, node) == demand(room, scenario, device)
  }
}

// Together, the two feeds deliver exactly what the powered devices draw.
pub proof fn nothing_vanishes(room: Room, scenario: Scenario) {
  claim load(room, scenario, 0) + load(room, scenario, 1)
    == range_list(0, room.devices.size).sum(device => demand(room, scenario, device))

  // Every outlet leads back to exactly one of the feeds, which are nodes 0 and 1.
  prove every outlet in 0..room.nodes.size {
    room.leads_through(failed_node(scenario), outlet, 0)
      != room.leads_through(failed_node(scenario), outlet, 1)
  }

  // So each device's draw is divided between the feeds, with nothing left over.
  prove every device in 0..room.devices.size {
    device_load_at(room, scenario, device, 0) + device_load_at(room, scenario, device, 1)
      == demand(room, scenario, device)
  }
}

// What a device draws through the cords that plug straight into a node.
spec fn plugged_load(room: Room, scenario: Scenario, device: Int, node: Int) -> Int {
  (if room.socket(device, :first) == node { cord_load(room, scenario, device, :first) } else { 0 })
    + if room.socket(device, :second) == node {
      cord_load(room, scenario, device, :second)
    } else {
      0
    }
}

// Lists the breakers and switches that draw straight from a node.
spec fn supplied_by(room: Room, scenario: Scenario, node: Int) -> [Int] {
  range_list(0, room.nodes.size).filter(below => room.source(failed_node(scenario), below) == node)
}

// A powered switch draws from just one of its inputs, even if they're the same, and that one has
// power. It's the preferred one whenever that has power.
pub proof fn switch_uses_one_input(
  room: Room,
  scenario: Scenario,
  switch: NodeId,
  preferred: NodeId,
  backup: NodeId,
) {
  require room.nodes.get(switch)?.breaker is some(breaker)
    and breaker.parent == preferred
    and breaker.backup == backup
  require room.is_energized(failed_node(scenario), switch)
  claim every node: NodeId {
    supplied_by(room, scenario, node).count_of(switch)
      == if room.source(failed_node(scenario), switch) == node { 1 } else { 0 }
  }

  claim room.source(failed_node(scenario), switch) is some(input)
    and room.is_energized(failed_node(scenario), input)
    and input
      == if room.is_energized(failed_node(scenario), preferred) { preferred } else { backup }
}

// Every node carries what's plugged into it, and the whole load of each breaker and switch that
// draws from it, and nothing else. So a switch's load is on the input that it uses, and only there.
pub proof fn loads_balance(room: Room, scenario: Scenario, node: NodeId) {
  claim load(room, scenario, node)
    == range_list(0, room.devices.size).sum(device => plugged_load(room, scenario, device, node))
      + supplied_by(room, scenario, node).sum(below => load(room, scenario, below))

  supplied = supplied_by(room, scenario, node)
  prove every device in 0..room.devices.size {
    device_load_at(room, scenario, device, node)
      == plugged_load(room, scenario, device, node)
        + supplied.sum(below => device_load_at(room, scenario, device, below))
  } by {
    cord_balances(room, scenario, device, :first, node)
    cord_balances(room, scenario, device, :second, node)
  }

  sum_by_rows_or_columns(
    range_list(0, room.devices.size),
    supplied,
    (device, below) => device_load_at(room, scenario, device, below),
    device => device_load_at(room, scenario, device, node)
      - plugged_load(room, scenario, device, node),
    below => load(room, scenario, below),
  )
}

proof fn cord_balances(room: Room, scenario: Scenario, device: Int, cord: Cord, node: NodeId) {
  claim cord_load_at(room, scenario, device, cord, node)
    == (if room.socket(device, cord) == node { cord_load(room, scenario, device, cord) } else { 0 })
      + supplied_by(room, scenario, node)
        .sum(below => cord_load_at(room, scenario, device, cord, below))

  if room.socket(device, cord) is some(outlet) {
    enters_once(room, scenario, outlet, node, cord_load(room, scenario, device, cord))
  }
}

// A path that reaches a node from below does so through exactly one of the nodes that it supplies.
proof fn enters_once(room: Room, scenario: Scenario, outlet: NodeId, node: NodeId, amount: Int) {
  require outlet < room.nodes.size
  decreases outlet
  claim supplied_by(room, scenario, node)
      .sum(below => if room.leads_through(failed_node(scenario), outlet, below) {
        amount
      } else {
        0
      })
    == if outlet != node and room.leads_through(failed_node(scenario), outlet, node) {
      amount
    } else {
      0
    }

  failed = failed_node(scenario)
  nodes = range_list(0, room.nodes.size)
  filter_sum(
    nodes,
    below => room.source(failed, below) == node,
    below => if room.leads_through(failed, outlet, below) { amount } else { 0 },
  )
  if room.source(failed, outlet) is some(input) {
    enters_once(room, scenario, input, node, amount)
    filter_sum(
      nodes,
      below => room.source(failed, below) == node,
      below => if room.leads_through(failed, input, below) { amount } else { 0 },
    )
    sum_differs_at(
      nodes,
      outlet,
      below => if room.source(failed, below) == node {
        if room.leads_through(failed, outlet, below) { amount } else { 0 }
      } else {
        0
      },
      below => if room.source(failed, below) == node {
        if room.leads_through(failed, input, below) { amount } else { 0 }
      } else {
        0
      },
    )
  }
}

// Nothing flows through what has failed, or through anything that it cuts off.
pub proof fn dead_nodes_carry_nothing(room: Room, failed: NodeId, node: NodeId) {
  require not room.is_energized(failed, node)
  claim load(room, :node_fails(failed), node) == 0

  prove every outlet in 0..room.nodes.size {
    if room.is_energized(failed, outlet) { not room.leads_through(failed, outlet, node) }
  }
}

// Adding, changing or removing one device's sign-off changes no load, hides no overload and excuses
// no other device.
pub proof fn sign_off_changes_nothing_else(
  room: Room,
  device: DeviceId,
  top: NodeId?,
  signed: Room,
  scenario: Scenario,
) {
  require device < room.devices.size
  require signed.continuous == room.continuous and signed.nodes == room.nodes
  require signed.voltage == room.voltage
  require signed.devices
    == room.devices.with_item_at(device, Device { ..room.devices[device], accepted_up_to: top })
  claim every node: NodeId {
    load(signed, scenario, node) == load(room, scenario, node)
      and is_overloaded(signed, scenario, node) == is_overloaded(room, scenario, node)
  }

  claim every other in 0..room.devices.size {
    if other != device {
      is_unaccepted_blackout(signed, scenario, other)
        == is_unaccepted_blackout(room, scenario, other)
    }
  }

  prove every node: NodeId { load(signed, scenario, node) == load(room, scenario, node) } by {
    prove every each_device in 0..room.devices.size {
      device_load_at(signed, scenario, each_device, node)
        == device_load_at(room, scenario, each_device, node)
    }
  }
}

// A draw in watts always has a voltage to be read at, and its current times that voltage is exactly
// its watts.
pub proof fn no_voltage_is_assumed(room: Room) {
  claim every device in room.devices {
    if device.draw is :watts(watts) {
      room.voltage is some(volts) and draw(room, device) * volts == 1000 * watts * scale(room)
    }
  }
}

// Rounding never hides an overload, and never makes up a milliamp, however many draws a load has.
pub proof fn a_load_is_rounded_once(room: Room, scenario: Scenario, node: NodeId) {
  claim 2 * scale(room) * (milliamps(room, scenario, node) - 1)
    < load(room, scenario, node)
    <= 2 * scale(room) * milliamps(room, scenario, node)
}

// Giving a voltage to a room that needs none changes no load, overload or blackout.
pub proof fn voltage_leaves_amps_alone(room: Room, with_voltage: Room, scenario: Scenario) {
  require room.voltage is none and with_voltage.continuous == room.continuous
  require with_voltage.nodes == room.nodes and with_voltage.devices == room.devices
  claim every node: NodeId {
    load(with_voltage, scenario, node) == scale(with_voltage) * load(room, scenario, node)
      and milliamps(with_voltage, scenario, node) == milliamps(room, scenario, node)
      and is_overloaded(with_voltage, scenario, node) == is_overloaded(room, scenario, node)
  }

  claim every device in 0..room.devices.size {
    is_powered(with_voltage, scenario, device) == is_powered(room, scenario, device)
      and is_signed_off(with_voltage, scenario, device) == is_signed_off(room, scenario, device)
  }

  prove every node: NodeId {
    load(with_voltage, scenario, node) == scale(with_voltage) * load(room, scenario, node)
  } by {
    sum_scaled(
      range_list(0, room.devices.size),
      scale(with_voltage),
      device => device_load_at(room, scenario, device, node),
      device => device_load_at(with_voltage, scenario, device, node),
    )
  }
}

// A sign-off is for a blackout that can really happen, and never stretches to a failure further up,
// which takes the power from the node that it names.
pub proof fn sign_off_stops_at_its_node(room: Room, device: DeviceId, top: NodeId) {
  require room.devices.get(device)?.accepted_up_to == top
  claim is_accepted_blackout(room, :node_fails(top), device)
  claim every failed: NodeId {
    if failed != top and not room.is_energized(failed, top) {
      not is_accepted_blackout(room, :node_fails(failed), device)
    }
  }
}

// A breaker's headroom is negative exactly when something overloads it, and it's never more than
// the unrounded limit less any unrounded load.
pub proof fn headroom_is_real(room: Room, worst: Scenario, node: NodeId, breaker: Breaker) {
  require node < room.nodes.size and room.nodes[node].breaker == breaker
  require is_worst_case(room, worst, node)
  claim (headroom(room, worst, node) < 0) == is_ever_overloaded(room, node)
  claim every scenario: Scenario {
    if can_happen(room, scenario) {
      (load(room, scenario, node) + 2 * scale(room) * headroom(room, worst, node)) * 10_000
        <= 2 * scale(room) * breaker.rating * room.continuous.units
    }
  }
}

// A new device that draws no more than a breaker's headroom never overloads it, however it's wired.
pub proof fn headroom_is_safe_to_use(
  room: Room,
  worst: Scenario,
  node: NodeId,
  added: Device,
  larger: Room,
) {
  require larger.continuous == room.continuous and larger.nodes == room.nodes
  require larger.voltage == room.voltage and larger.devices == room.devices + [added]
  require is_worst_case(room, worst, node)
  require draw(room, added) <= scale(room) * headroom(room, worst, node)
  claim not is_ever_overloaded(larger, node)

  prove every scenario: Scenario {
    if can_happen(larger, scenario) {
      load(larger, scenario, node) <= 2 * scale(room) * limit(room, node)
    }
  } by {
    // To the devices that were there already, the new one's supply failing is normal running.
    before: Scenario = if can_happen(room, scenario) { scenario } else { :normal }
    prove every device in 0..room.devices.size {
      device_load_at(larger, scenario, device, node) == device_load_at(room, before, device, node)
    }

    // So the load grows by the new device's draw at most.
    prove load(larger, scenario, node) <= load(room, before, node) + 2 * draw(room, added)
  }
}
