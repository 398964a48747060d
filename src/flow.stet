// Where the current goes, in normal running and after a failure.
//
// A failure only matters to the devices that normally draw through what failed, since a switch
// stays on its preferred input while that has power. So the loads are added up once, for normal
// running, and each failure is worked out as a shift from there.
import ./current { Ticks }
import ./room { Cord, DeviceId, NodeId, Room, Scenario, is_undisturbed }
import ./rules

fn is_live(room: Room, scenario: Scenario, device: DeviceId, cord: Cord) -> Bool {
  claim result == rules.is_live(room, scenario, device, cord)

  outlet = room.devices[device].outlet(cord) else return false
  match scenario {
    :normal => true
    :node_fails(node) => room.has_power(node, outlet)
    :supply_fails(failed_device, failed_cord) => failed_device != device or failed_cord != cord
  }
}

pub fn is_dark(room: Room, scenario: Scenario, device: DeviceId) -> Bool {
  claim result == not rules.is_powered(room, scenario, device)

  not is_live(room, scenario, device, :first) and not is_live(room, scenario, device, :second)
}

// Two live cords carry half of the draw each, and one alone carries all of it.
fn cord_load(room: Room, scenario: Scenario, device: DeviceId, cord: Cord) -> Ticks {
  claim result == rules.cord_load(room, scenario, device, cord)

  if not is_live(room, scenario, device, cord) { return 0 }
  half = current.half_in_ticks(room.devices[device].draw, room.voltage)
  if is_live(room, scenario, device, cord.other()) { half } else { 2 * half }
}

spec fn depends_on(room: Room, device: Int, node: Int) -> Bool {
  room.cord_leads_through(none, device, :first, node)
    or room.cord_leads_through(none, device, :second, node)
}

// Lists those of the first `count` devices that depend on a node.
spec fn dependents_among(room: Room, count: Int, node: Int) -> [Int] {
  range_list(0, count).filter(device => depends_on(room, device, node))
}

// A room in normal running. Both lists have an item for each node.
pub type Network {
  pub readonly room: Room,
  pub readonly normal_loads: List<Ticks>,
  dependents: List<List<DeviceId>>,
}
  claim @normal_loads.size == @room.nodes.size and @dependents.size == @room.nodes.size
  claim every node, load in @normal_loads { load == rules.load(@room, :normal, node) }
  claim every node, devices in @dependents {
    devices == dependents_among(@room, @room.devices.size, node)
  }

pub fn Network.new(take room: Room) -> Network {
  Network { normal_loads: add_up_normal_loads(room), dependents: find_dependents(room), room }
}

fn add_up_normal_loads(room: Room) -> List<Ticks> {
  claim result.size == room.nodes.size
  claim every node, load in result { load == rules.load(room, :normal, node) }

  var loads = List.filled(room.nodes.size, Ticks(0))
  for device in 0..room.devices.size {
    invariant every node, load in loads {
      load == range_list(0, device).sum(added => rules.device_load_at(room, :normal, added, node))
    }

    add_normal_load(edit loads, room, device, :first)
    add_normal_load(edit loads, room, device, :second)
  }

  loads
}

fn add_normal_load(edit loads: List<Ticks>, room: Room, device: DeviceId, cord: Cord) {
  claim loads.size == (old loads).size
  claim every node, total in loads {
    total == (old loads)[node] + rules.cord_load_at(room, :normal, device, cord, node)
  }

  load = cord_load(room, :normal, device, cord)
  path = room.cord_path(none, device, cord)
  for at, node in path {
    invariant every other, total in loads {
      total == (old loads)[other] + load * path[..at].count_of(other)
    }

    loads[node] += load
  }
}

// Lists, for each node, the devices with a cord that normally leads back through it.
fn find_dependents(room: Room) -> List<List<DeviceId>> {
  claim result.size == room.nodes.size
  claim every node, devices in result { devices == dependents_among(room, room.devices.size, node) }

  var dependents = List.filled(room.nodes.size, List<DeviceId>())
  for device in 0..room.devices.size {
    invariant every node, devices in dependents { devices == dependents_among(room, device, node) }

    add_dependent(edit dependents, room, device)
  }

  dependents
}

fn add_dependent(edit dependents: List<List<DeviceId>>, room: Room, device: DeviceId) {
  claim dependents.size == (old dependents).size
  claim every node, devices in dependents {
    devices
      == if depends_on(room, device, node) {
        (old dependents)[node] + [device]
      } else {
        (old dependents)[node]
      }
  }

  // This is a Set because a device that was listed twice would have its load shifted twice.
  nodes = Set.of(room.cord_path(none, device, :first) + room.cord_path(none, device, :second))
  for node in nodes {
    invariant every other, devices in dependents {
      devices
        == if nodes.has(other) and not _rest.has(other) {
          (old dependents)[other] + [device]
        } else {
          (old dependents)[other]
        }
    }

    dependents[node].push(device)
  }
}

// Returns the devices with a cord that goes dead, or that a switch moves to another path.
fn Network.affected(self, scenario: Scenario) -> List<DeviceId> {
  claim result == affected_by(@room, scenario)

  match scenario {
    :normal => []
    :node_fails(node) => @dependents[node]
    :supply_fails(device, _) => [device]
  }
}

pub fn Network.dark_devices(self, scenario: Scenario) -> List<DeviceId> {
  proved require rules.can_happen(@room, scenario)
  claim every device: DeviceId {
    result.has(device)
      == (device < @room.devices.size and not rules.is_powered(@room, scenario, device))
  }

  prove every device in 0..@room.devices.size {
    if scenario is :node_fails(failed) and not depends_on(@room, device, failed) {
      rules.is_powered(@room, scenario, device)
    }
  } by {
    if scenario is :node_fails(failed) { cord_is_undisturbed(@room, failed, device, :first) }
  }

  @affected(scenario).filter(device => is_dark(@room, scenario, device))
}

// Returns how far each node's load moves from normal. A node that's left out doesn't move.
pub fn Network.shifts(self, scenario: Scenario) -> Map<NodeId, Ticks> {
  proved require rules.can_happen(@room, scenario)
  claim every node: NodeId {
    (result.get(node) else 0)
      == rules.load(@room, scenario, node) - rules.load(@room, :normal, node)
  }

  affected = @affected(scenario)
  var shifts = Map<NodeId, Ticks>()
  shifts.reserve(8)  // Most failures move the load on two short paths, so this seldom has to grow.
  for at, device in affected {
    invariant every node: NodeId {
      (shifts.get(node) else 0)
        == affected[..at].sum(moved => shift_at(@room, scenario, moved, node))
    }

    add_shift(edit shifts, @room, scenario, device, :first)
    add_shift(edit shifts, @room, scenario, device, :second)
  }

  prove every node: NodeId {
    affected.sum(moved => shift_at(@room, scenario, moved, node))
      == rules.load(@room, scenario, node) - rules.load(@room, :normal, node)
  } by {
    only_affected_shift(@room, scenario, node)
  }

  shifts
}

spec fn shift_at(room: Room, scenario: Scenario, device: Int, node: Int) -> Int {
  rules.device_load_at(room, scenario, device, node)
    - rules.device_load_at(room, :normal, device, node)
}

spec fn affected_by(room: Room, scenario: Scenario) -> [Int] {
  match scenario {
    :normal => []
    :node_fails(node) => dependents_among(room, room.devices.size, node)
    :supply_fails(device, _) => [device]
  }
}

pub proof fn cord_is_undisturbed(room: Room, failed: NodeId, device: Int, cord: Cord) {
  claim if not room.cord_leads_through(none, device, cord, failed) {
    rules.is_live(room, :node_fails(failed), device, cord) == rules.has_cord(room, device, cord)
      and every node: Int {
        room.cord_leads_through(failed, device, cord, node)
          == room.cord_leads_through(none, device, cord, node)
      }
  }

  if room.socket(device, cord) is some(outlet) and not room.leads_through(none, outlet, failed) {
    is_undisturbed(room, failed, outlet)
  }
}

proof fn only_affected_shift(room: Room, scenario: Scenario, node: Int) {
  require rules.can_happen(room, scenario)
  claim affected_by(room, scenario).sum(device => shift_at(room, scenario, device, node))
    == rules.load(room, scenario, node) - rules.load(room, :normal, node)

  devices = range_list(0, room.devices.size)
  match scenario {
    :normal => {}
    :node_fails(failed) => {
      prove every device in devices {
        if not depends_on(room, device, failed) { shift_at(room, scenario, device, node) == 0 }
      } by {
        cord_is_undisturbed(room, failed, device, :first)
        cord_is_undisturbed(room, failed, device, :second)
      }

      filter_sum(
        devices,
        device => depends_on(room, device, failed),
        device => shift_at(room, scenario, device, node),
      )
      sum_same(
        devices,
        device => if depends_on(room, device, failed) {
          shift_at(room, scenario, device, node)
        } else {
          0
        },
        device => shift_at(room, scenario, device, node),
      )
    }
    :supply_fails(failed, _) => sum_differs_at(
      devices,
      failed,
      device => rules.device_load_at(room, scenario, device, node),
      device => rules.device_load_at(room, :normal, device, node),
    )
  }
}

fn add_shift(
  edit shifts: Map<NodeId, Ticks>,
  room: Room,
  scenario: Scenario,
  device: DeviceId,
  cord: Cord,
) {
  claim every node: NodeId {
    (shifts.get(node) else 0) - ((old shifts).get(node) else 0)
      == rules.cord_load_at(room, scenario, device, cord, node)
        - rules.cord_load_at(room, :normal, device, cord, node)
  }

  normal_load = cord_load(room, :normal, device, cord)
  normal_path = room.cord_path(none, device, cord)
  load = cord_load(room, scenario, device, cord)
  if load > 0 and scenario is :node_fails(failed) and normal_path.has(failed) {
    // The cord is still live, so a switch has moved it to another path.
    add_to_path(edit shifts, normal_path, -normal_load)
    add_to_path(edit shifts, room.cord_path(failed, device, cord), load)
  } else {
    proof {
      if scenario is :node_fails(failed) { cord_is_undisturbed(room, failed, device, cord) }
    }

    add_to_path(edit shifts, normal_path, load - normal_load)
  }
}

fn add_to_path(edit shifts: Map<NodeId, Ticks>, path: [NodeId], shift: Ticks) {
  claim every node: NodeId {
    (shifts.get(node) else 0) == ((old shifts).get(node) else 0) + shift * path.count_of(node)
  }

  for at, node in path {
    invariant every other: NodeId {
      (shifts.get(other) else 0)
        == ((old shifts).get(other) else 0) + shift * path[..at].count_of(other)
    }

    shifts.get_or_insert(node, 0) += shift
  }
}
