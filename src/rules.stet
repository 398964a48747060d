// The spec's rules, stated in the slow and obvious way. None of this runs: the claims in flow and
// audit say that their answers agree with it. What follows from the rules is proved in theorems/.
part theorems/loads, theorems/voltage, theorems/limits, theorems/sign_offs

import ./room { Cord, Device, DeviceId, NodeId, Room, Scenario }

// What can fail

// Any feed, breaker, transfer switch or power supply in the room can fail.
pub spec fn can_happen(room: Room, scenario: Scenario) -> Bool {
  match scenario {
    :normal => true
    :node_fails(node) => node < room.nodes.size
    :supply_fails(device, cord) => has_cord(room, device, cord)
  }
}

pub spec fn failure_count(room: Room) -> Int {
  room.nodes.size + room.devices.size + room.devices.count(device => device.cords is :dual(_, _))
}

pub spec fn has_cord(room: Room, device: Int, cord: Cord) -> Bool {
  room.devices.get(device) is some(found) and (cord == :first or found.cords is :dual(_, _))
}

pub spec fn failed_node(scenario: Scenario) -> NodeId? {
  match scenario {
    :node_fails(node) => node
    :normal | :supply_fails(_, _) => none
  }
}

// What has power

// A cord is live unless its own power supply has failed, or what it plugs into has no power.
pub spec fn is_live(room: Room, scenario: Scenario, device: Int, cord: Cord) -> Bool {
  if not has_cord(room, device, cord) { return false }
  match scenario {
    :normal => true
    :node_fails(node) =>
      room.socket(device, cord) is some(outlet) and room.is_energized(node, outlet)
    :supply_fails(failed_device, failed_cord) =>
      not (failed_device == device and failed_cord == cord)
  }
}

pub spec fn is_powered(room: Room, scenario: Scenario, device: Int) -> Bool {
  is_live(room, scenario, device, :first) or is_live(room, scenario, device, :second)
}

// Loads

// Draws and loads are in ticks, and so they're exact. current.stet explains that unit.
pub spec fn ticks_per_milliamp(room: Room) -> Int { 2 * (room.voltage else 1) }

// A draw in watts is divided by the voltage, and a tick is too, so the two cancel.
pub spec fn draw(room: Room, device: Device) -> Int {
  match device.draw {
    :milliamps(amount) => amount * ticks_per_milliamp(room)
    :watts(watts) => 2 * 1000 * watts
  }
}

pub spec fn demand(room: Room, scenario: Scenario, device: Int) -> Int {
  if is_powered(room, scenario, device) { draw(room, room.devices[device]) } else { 0 }
}

pub spec fn cord_load(room: Room, scenario: Scenario, device: Int, cord: Cord) -> Int {
  if not is_live(room, scenario, device, cord) { return 0 }
  is_split = is_live(room, scenario, device, :first) and is_live(room, scenario, device, :second)
  if is_split { demand(room, scenario, device) / 2 } else { demand(room, scenario, device) }
}

// Says that a cord's current, if it has any, flows through a node.
pub spec fn flows_through(
  room: Room,
  scenario: Scenario,
  device: Int,
  cord: Cord,
  node: Int,
) -> Bool {
  room.cord_leads_through(failed_node(scenario), device, cord, node)
}

pub spec fn cord_load_at(
  room: Room,
  scenario: Scenario,
  device: Int,
  cord: Cord,
  node: Int,
) -> Int {
  if flows_through(room, scenario, device, cord, node) {
    cord_load(room, scenario, device, cord)
  } else {
    0
  }
}

pub spec fn device_load_at(room: Room, scenario: Scenario, device: Int, node: Int) -> Int {
  cord_load_at(room, scenario, device, :first, node)
    + cord_load_at(room, scenario, device, :second, node)
}

pub spec fn load(room: Room, scenario: Scenario, node: Int) -> Int {
  range_list(0, room.devices.size).sum(device => device_load_at(room, scenario, device, node))
}

pub spec fn milliamps(room: Room, scenario: Scenario, node: Int) -> Int {
  load(room, scenario, node).ceil_div(ticks_per_milliamp(room))
}

// Says that no single failure, and not normal running either, puts more on a node than `worst`
// does.
pub spec fn is_worst_case(room: Room, worst: Scenario, node: Int) -> Bool {
  can_happen(room, worst) and every scenario: Scenario {
    if can_happen(room, scenario) {
      milliamps(room, scenario, node) <= milliamps(room, worst, node)
    }
  }
}

// Limits

// This doesn't call `Node.rating`, or a slip there would change the rules along with the code.
pub spec fn rating(room: Room, node: Int) -> Int? {
  found = try room.nodes.get(node)
  match found.kind {
    :feed => none
    :breaker(rated, _) => rated
    :switch(rated, _, _) => rated
  }
}

// A percentage's units are ten-thousandths of the whole.
pub spec fn is_overloaded(room: Room, scenario: Scenario, node: Int) -> Bool {
  rating(room, node) is some(rated)
    and milliamps(room, scenario, node) * 10_000 > rated * room.continuous.units
}

pub spec fn is_ever_overloaded(room: Room, node: Int) -> Bool {
  any scenario: Scenario {
    can_happen(room, scenario) and is_overloaded(room, scenario, node)
  }
}

// A feed has no limit, and gets 0 here.
pub spec fn limit(room: Room, node: Int) -> Int {
  (rating(room, node) else 0) * room.continuous.units / 10_000
}

pub spec fn headroom(room: Room, scenario: Scenario, node: Int) -> Int {
  limit(room, node) - milliamps(room, scenario, node)
}

// Sign-offs

// A switch is below both of its inputs, whichever it's drawing from.
pub spec fn is_at_or_below(room: Room, node: Int, top: Int) -> Bool {
  decreases node
  claim if result { top <= node }

  if node == top { return true }
  found = room.nodes.get(node) else return false
  match found.kind {
    :feed => false
    :breaker(_, parent) => is_at_or_below(room, parent, top)
    :switch(_, preferred, backup) =>
      is_at_or_below(room, preferred, top) or is_at_or_below(room, backup, top)
  }
}

// Says that a device's `accept` line describes this failure.
pub spec fn is_signed_off(room: Room, scenario: Scenario, device: Int) -> Bool {
  top = room.devices.get(device)?.signed_off_up_to else return false
  match scenario {
    :normal => false
    :node_fails(node) => is_at_or_below(room, node, top)
    :supply_fails(failed_device, _) => failed_device == device
  }
}

pub spec fn is_accepted_blackout(room: Room, scenario: Scenario, device: Int) -> Bool {
  not is_powered(room, scenario, device) and is_signed_off(room, scenario, device)
}

pub spec fn is_unaccepted_blackout(room: Room, scenario: Scenario, device: Int) -> Bool {
  not is_powered(room, scenario, device) and not is_signed_off(room, scenario, device)
}

pub spec fn counts_as_dark(room: Room, device: Int) -> Bool {
  any scenario: Scenario {
    can_happen(room, scenario) and is_unaccepted_blackout(room, scenario, device)
  }
}

// Counts the single failures in which a device goes dark by agreement. Those of other devices'
// power supplies are never signed off.
pub spec fn accepted_failure_count(room: Room, device: DeviceId) -> Int {
  range_list(0, room.nodes.size)
      .count(node => is_accepted_blackout(room, :node_fails(node), device))
    + (if is_accepted_blackout(room, :supply_fails(device, :first), device) { 1 } else { 0 })
    + (if has_cord(room, device, :second)
        and is_accepted_blackout(room, :supply_fails(device, :second), device) {
          1
        } else {
          0
        })
}

// The verdict

pub spec fn survives(room: Room, scenario: Scenario) -> Bool {
  (every node in 0..room.nodes.size { not is_overloaded(room, scenario, node) })
    and every device in 0..room.devices.size { not is_unaccepted_blackout(room, scenario, device) }
}

pub spec fn passes(room: Room) -> Bool {
  every scenario: Scenario {
    if can_happen(room, scenario) { survives(room, scenario) }
  }
}
