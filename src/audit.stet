// Tries every single failure, and collects what goes wrong.
import ./current
import ./flow { Network }
import ./room { DeviceId, NodeId, Room, Scenario }
import ./rules
import ./sign_offs

// The loads in this module are in milliamps.
pub data Reading { node: NodeId, load: Int }

// What goes wrong in one scenario. A breaker that's overloaded in normal running is listed again
// only under the failures that add to its load, or else it would be under nearly every one. `dark`
// leaves out the blackouts that are accepted.
pub data Finding { scenario: Scenario, overloads: List<Reading>, dark: List<DeviceId> }

// A node's highest load, and the first scenario that reaches it.
pub data Peak { load: Int, scenario: Scenario }

// `normal_loads` and `peaks` have an item for each node, and `accepted_failures` has a count for
// each device.
pub data Audit {
  normal_loads: List<Int>,
  peaks: List<Peak>,
  findings: List<Finding>,
  accepted_failures: List<Int>,
}

pub fn Audit.passes(self) -> Bool { @findings.is_empty() }

// Counts a breaker or a switch once, however many scenarios overload it.
pub fn Audit.count_overloaded(self, room: Room) -> Int {
  proved require @has_findings_of(room)
  claim result == range_list(0, room.nodes.size).count(node => rules.is_ever_overloaded(room, node))

  listed = @findings.flat_map(finding => finding.overloads.map(overload => overload.node))
  prove every node in listed {
    0 <= node < room.nodes.size and rules.is_ever_overloaded(room, node)
  }

  prove every scenario: Scenario {
    every node in 0..room.nodes.size {
      if rules.can_happen(room, scenario) and must_list(room, scenario, node) { listed.has(node) }
    }
  }

  prove every node in 0..room.nodes.size {
    if rules.is_ever_overloaded(room, node) { listed.has(node) }
  } by {
    // An overload that a failure doesn't raise is listed under normal running.
    prove if must_list(room, :normal, node) { listed.has(node) }
  }

  count_distinct(listed, room.nodes.size)
}

// Counts a device once, however many failures leave it dark.
pub fn Audit.count_dark(self, room: Room) -> Int {
  proved require @has_findings_of(room)
  claim result
    == range_list(0, room.devices.size).count(device => rules.counts_as_dark(room, device))

  listed = @findings.flat_map(finding => finding.dark)
  prove every device in 0..room.devices.size {
    listed.has(device) == rules.counts_as_dark(room, device)
  }

  count_distinct(listed, room.devices.size)
}

fn count_distinct(ids: [Size], id_count: Size) -> Int {
  claim result == range_list(0, id_count).count(id => ids.has(id))

  var is_listed = List.filled(id_count, false)
  for at, id in ids {
    invariant every other, mark in is_listed { mark == ids[..at].has(other) }

    is_listed[id] = true
  }

  is_listed.count(mark => mark)
}

// Lists normal running, and then the failure of each feed, breaker, switch and power supply.
pub fn scenarios(room: Room) -> List<Scenario> {
  claim every scenario: Scenario { result.has(scenario) == rules.can_happen(room, scenario) }
  claim result.count(scenario => scenario != :normal) == rules.failure_count(room)

  var scenarios: List<Scenario> = [:normal]
  for node in 0..room.nodes.size {
    invariant every scenario: Scenario {
      scenarios.has(scenario) == is_among_first(room, node, 0, scenario)
    }

    invariant scenarios.count(scenario => scenario != :normal) == node

    scenarios.push(:node_fails(node))
  }

  for id, device in room.devices {
    // Every node is listed, and so are the supplies of the devices before this one.
    invariant every scenario: Scenario {
      scenarios.has(scenario) == is_among_first(room, room.nodes.size, id, scenario)
    }

    invariant scenarios.count(scenario => scenario != :normal)
      == room.nodes.size + id + room.devices[..id].count(listed => listed.cords is :dual(_, _))

    scenarios.push(:supply_fails(id, :first))
    if device.cords is :dual(_, _) { scenarios.push(:supply_fails(id, :second)) }
  }

  scenarios
}

spec fn is_among_first(room: Room, node_count: Int, device_count: Int, scenario: Scenario) -> Bool {
  match scenario {
    :normal => true
    :node_fails(node) => node < node_count
    :supply_fails(device, cord) => device < device_count and rules.has_cord(room, device, cord)
  }
}

spec fn is_raised(room: Room, scenario: Scenario, node: Int) -> Bool {
  scenario == :normal or rules.load(room, scenario, node) > rules.load(room, :normal, node)
}

spec fn must_list(room: Room, scenario: Scenario, node: Int) -> Bool {
  rules.is_overloaded(room, scenario, node) and is_raised(room, scenario, node)
}

spec fn must_report(room: Room, scenario: Scenario) -> Bool {
  (any node in 0..room.nodes.size { must_list(room, scenario, node) })
    or any device in 0..room.devices.size { rules.is_unaccepted_blackout(room, scenario, device) }
}

// Says that a finding has all that goes wrong in its scenario, and nothing else.
pub spec fn is_accurate(room: Room, finding: Finding) -> Bool {
  scenario = finding.scenario
  overloads_are_real = every overload in finding.overloads {
    must_list(room, scenario, overload.node)
      and overload.load == rules.milliamps(room, scenario, overload.node)
  }

  none_is_missed = every node in 0..room.nodes.size {
    if must_list(room, scenario, node) {
      any overload in finding.overloads { overload.node == node }
    }
  }

  dark_is_exact = every device: DeviceId {
    finding.dark.has(device)
      == (device < room.devices.size and rules.is_unaccepted_blackout(room, scenario, device))
  }

  overloads_are_real and none_is_missed and dark_is_exact
}

// Says that every finding is true, and that none is missing.
spec fn Audit.has_findings_of(self, room: Room) -> Bool {
  are_true = every finding in @findings {
    rules.can_happen(room, finding.scenario)
      and must_report(room, finding.scenario)
      and is_accurate(room, finding)
  }

  are_true and every scenario: Scenario {
    if rules.can_happen(room, scenario) and must_report(room, scenario) {
      any finding in @findings { finding.scenario == scenario }
    }
  }
}

// Says that a peak's load is the one that its scenario really gives.
spec fn is_reached(room: Room, node: Int, peak: Peak) -> Bool {
  rules.can_happen(room, peak.scenario) and peak.load == rules.milliamps(room, peak.scenario, node)
}

// Says that every node has its true normal load, and its true worst one.
pub spec fn Audit.has_loads_of(self, room: Room) -> Bool {
  @normal_loads.size == room.nodes.size
    and @peaks.size == room.nodes.size
    and (every node, load in @normal_loads { load == rules.milliamps(room, :normal, node) })
    and every node, peak in @peaks {
      is_reached(room, node, peak) and rules.is_worst_case(room, peak.scenario, node)
    }
}

pub spec fn Audit.has_accepted_failures_of(self, room: Room) -> Bool {
  @accepted_failures.size == room.devices.size and every device, count in @accepted_failures {
    count == rules.accepted_failure_count(room, device)
  }
}

pub spec fn Audit.is_true_of(self, room: Room) -> Bool {
  @passes() == rules.passes(room)
    and @has_findings_of(room)
    and @has_loads_of(room)
    and @has_accepted_failures_of(room)
}

pub fn run(room: Room) -> Audit {
  // A layout passes exactly when it survives normal running and every single failure.
  claim result.passes() == rules.passes(room)
  claim result.has_findings_of(room)
  claim result.has_loads_of(room)
  claim result.has_accepted_failures_of(room)

  // Nobody approves a room in which an unrounded load could exceed an unrounded limit.
  claim if result.passes() {
    every scenario: Scenario {
      every node in 0..room.nodes.size {
        if rules.can_happen(room, scenario) and rules.rating(room, node) is some(rating) {
          rules.load(room, scenario, node) * 10_000
            <= rules.ticks_per_milliamp(room) * rating * room.continuous.units
        }
      }
    }
  }

  network = Network(room)
  normal_loads = network.normal_loads.map(load => current.to_milliamps(load, room.voltage))
  var peaks = normal_loads.map(load => Peak { load, scenario: :normal })
  var findings = List<Finding>()
  to_try = scenarios(room)
  for at, scenario in to_try {
    // Every finding so far is true.
    invariant every finding in findings {
      rules.can_happen(room, finding.scenario)
        and must_report(room, finding.scenario)
        and is_accurate(room, finding)
    }

    invariant every tried in to_try[..at] {
      if must_report(room, tried) {
        any finding in findings { finding.scenario == tried }
      }
    }

    invariant peaks.size == room.nodes.size
    invariant every node, peak in peaks {
      is_reached(room, node, peak) and peak.load >= rules.milliamps(room, :normal, node)
    }

    invariant every tried in to_try[..at] {
      every node, peak in peaks { rules.milliamps(room, tried, node) <= peak.load }
    }

    readings = raised_loads(network, scenario)
    raise_peaks(edit peaks, scenario, readings)
    if examine(network, scenario, readings) is some(finding) { findings.push(finding) }
  }

  // An overload that a failure doesn't raise is there in normal running too, so it isn't missed.
  prove if findings.is_empty() { not must_report(room, :normal) }
  prove if not findings.is_empty() { not rules.survives(room, findings[0].scenario) }
  proof rules.unrounded_loads_fit(room)
  accepted_failures =
    List.filled_by(room.devices.size, device => sign_offs.count_accepted_failures(room, device))
  Audit { normal_loads, peaks, findings, accepted_failures }
}

fn examine(network: Network, scenario: Scenario, readings: [Reading]) -> Finding? {
  proved require rules.can_happen(network.room, scenario)
  proved require are_raised_loads(network.room, scenario, readings)
  claim (result is not none) == must_report(network.room, scenario)
  claim if result is some(finding) {
    finding.scenario == scenario and is_accurate(network.room, finding)
  }

  overloads = readings.filter(reading => is_over_limit(network.room, reading))
  var dark = network.dark_devices(scenario)
  dark.retain(device => not sign_offs.is_accepted(network.room, scenario, device))
  if overloads.is_empty() and dark.is_empty() { return none }
  prove if not dark.is_empty() { dark.has(dark[0]) }
  prove if not overloads.is_empty() { must_list(network.room, scenario, overloads[0].node) }
  Finding { scenario, overloads, dark }
}

spec fn are_raised_loads(room: Room, scenario: Scenario, readings: [Reading]) -> Bool {
  are_real = every reading in readings {
    reading.node < room.nodes.size
      and is_raised(room, scenario, reading.node)
      and reading.load == rules.milliamps(room, scenario, reading.node)
  }

  are_real and every node in 0..room.nodes.size {
    if is_raised(room, scenario, node) {
      any reading in readings { reading.node == node }
    }
  }
}

// Returns the loads that a failure raises, or all of them for normal running, in the file's order.
fn raised_loads(network: Network, scenario: Scenario) -> List<Reading> {
  proved require rules.can_happen(network.room, scenario)
  claim are_raised_loads(network.room, scenario, result)

  var readings = List<Reading>()
  if scenario == :normal {
    for node, load in network.normal_loads {
      // Stating this, and the step below, spares the prover a long search.
      invariant readings.size == node and every at, reading in readings { reading.node == at }

      readings.push(Reading { node, load: current.to_milliamps(load, network.room.voltage) })
    }
  } else {
    shifts = network.shifts(scenario)
    for node, shift in shifts {
      invariant every reading in readings {
        reading.node < network.room.nodes.size
          and is_raised(network.room, scenario, reading.node)
          and reading.load == rules.milliamps(network.room, scenario, reading.node)
      }

      invariant every done: NodeId {
        if (shifts.get(done) else 0) > 0 and not _rest.has(done) {
          any reading in readings { reading.node == done }
        }
      }

      if shift > 0 {
        load = current.to_milliamps(network.normal_loads[node] + shift, network.room.voltage)
        prove load == rules.milliamps(network.room, scenario, node)
        readings.push(Reading { node, load })
      }
    }
  }

  // Sorting then only changes their order.
  prove are_raised_loads(network.room, scenario, readings)
  readings.sorted_by(reading => reading.node)
}

fn raise_peaks(edit peaks: List<Peak>, scenario: Scenario, readings: [Reading]) {
  claim peaks.size == (old peaks).size
  claim every reading in readings {
    reading.node < peaks.size and reading.load <= peaks[reading.node].load
  }

  claim every node, peak in peaks {
    peak == (old peaks)[node]
      or (peak.load > (old peaks)[node].load
        and peak.scenario == scenario
        and any reading in readings { reading.node == node and reading.load == peak.load })
  }

  for reading in readings {
    if reading.load > peaks[reading.node].load {
      peaks[reading.node] = Peak { load: reading.load, scenario }
    }
  }
}

fn is_over_limit(room: Room, reading: Reading) -> Bool {
  room.limit(reading.node) is some(limit) and reading.load > limit
}
