// Tries every single failure, and collects what goes wrong.
import ./current
import ./flow { Network, Scenario }
import ./room { DeviceId, NodeId, Room }
import ./rules

// The loads in this module are in milliamps.
pub data Reading { node: NodeId, load: Int }

// What goes wrong in one scenario. A breaker that's overloaded in normal running is listed again
// only under the failures that add to its load, or else it would be under nearly every one.
pub data Finding { scenario: Scenario, overloads: List<Reading>, dark: List<DeviceId> }

// A node's highest load, and the first scenario that reaches it.
pub data Peak { load: Int, scenario: Scenario }

// `normal_loads` and `peaks` have an item for each node.
pub data Audit { normal_loads: List<Int>, peaks: List<Peak>, findings: List<Finding> }

pub fn Audit.passes(self) -> Bool { @findings.is_empty() }

// Lists normal running, and then the failure of each feed, breaker and power supply.
pub fn scenarios(room: Room) -> List<Scenario> {
  claim every scenario: Scenario { result.has(scenario) == rules.can_happen(room, scenario) }

  var scenarios: List<Scenario> = [:normal]
  for node in 0..room.nodes.size {
    invariant every scenario: Scenario {
      scenarios.has(scenario) == is_among_first(room, node, 0, scenario)
    }

    scenarios.push(:node_fails(node))
  }

  for id, device in room.devices {
    invariant every scenario: Scenario {
      scenarios.has(scenario) == is_among_first(room, room.nodes.size, id, scenario)
    }

    scenarios.push(:supply_fails(id, :first))
    if device.cords is :dual(_, _) { scenarios.push(:supply_fails(id, :second)) }
  }

  scenarios
}

spec fn is_among_first(room: Room, node_count: Int, device_count: Int, scenario: Scenario) -> Bool {
  match scenario {
    :normal => true
    :node_fails(node) => node < node_count
    :supply_fails(device, cord) => device < device_count and rules.has_cord(room, device, cord)
  }
}

pub fn run(room: Room) -> Audit {
  network = Network(room)
  normal_loads = network.normal_loads.map(load => current.halve(load))
  var peaks = normal_loads.map(load => Peak { load, scenario: :normal })
  var findings = List<Finding>()
  for scenario in scenarios(room) {
    readings = raised_loads(network, scenario)
    raise_peaks(edit peaks, scenario, readings)

    overloads = readings.filter(reading => is_over_limit(room, reading))
    dark = network.dark_devices(scenario)
    if not overloads.is_empty() or not dark.is_empty() {
      findings.push(Finding { scenario, overloads, dark })
    }
  }

  Audit { normal_loads, peaks, findings }
}

// Returns the loads that a failure raises, or all of them for normal running, in the file's order.
fn raised_loads(network: Network, scenario: Scenario) -> List<Reading> {
  proved require rules.can_happen(network.room, scenario)

  var readings = List<Reading>()
  if scenario == :normal {
    for node, load in network.normal_loads {
      readings.push(Reading { node, load: current.halve(load) })
    }
  } else {
    for node, shift in network.shifts(scenario) {
      if shift > 0 {
        readings.push(Reading { node, load: current.halve(network.normal_loads[node] + shift) })
      }
    }
  }

  readings.sorted_by(reading => reading.node)
}

fn raise_peaks(edit peaks: List<Peak>, scenario: Scenario, readings: [Reading]) {
  for reading in readings {
    if reading.load > peaks[reading.node].load {
      peaks[reading.node] = Peak { load: reading.load, scenario }
    }
  }
}

fn is_over_limit(room: Room, reading: Reading) -> Bool {
  room.limit(reading.node) is some(limit) and reading.load > limit
}
