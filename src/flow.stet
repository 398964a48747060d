// Where the current goes, in normal running and after a failure.
//
// A failure only matters to the devices that lose a cord by it. So the loads are added up once, for
// normal running, and each failure is worked out as a shift from there.
import ./current { Doubled }
import ./room { Cord, DeviceId, NodeId, Room }

pub type Scenario = normal | node_fails(NodeId) | supply_fails(DeviceId, Cord)

fn is_live(room: Room, scenario: Scenario, device: DeviceId, cord: Cord) -> Bool {
  outlet = room.devices[device].outlet(cord) else return false
  match scenario {
    :normal => true
    :node_fails(node) => not room.path(outlet).has(node)
    :supply_fails(failed_device, failed_cord) => failed_device != device or failed_cord != cord
  }
}

fn is_dark(room: Room, scenario: Scenario, device: DeviceId) -> Bool {
  not is_live(room, scenario, device, :first) and not is_live(room, scenario, device, :second)
}

// Two live cords carry half of the draw each, and one alone carries all of it.
fn cord_load(room: Room, scenario: Scenario, device: DeviceId, cord: Cord) -> Doubled {
  if not is_live(room, scenario, device, cord) { return 0 }
  draw = room.devices[device].draw
  if is_live(room, scenario, device, cord.other()) { draw } else { 2 * draw }
}

// A room in normal running. Both lists have an item for each node.
pub type Network {
  pub readonly room: Room,
  pub readonly normal_loads: List<Doubled>,
  dependents: List<List<DeviceId>>,
}

pub fn Network.new(take room: Room) -> Network {
  Network { normal_loads: add_up_normal_loads(room), dependents: find_dependents(room), room }
}

fn add_up_normal_loads(room: Room) -> List<Doubled> {
  var loads = List.filled(room.nodes.size, 0)
  for device in 0..room.devices.size {
    add_normal_load(edit loads, room, device, :first)
    add_normal_load(edit loads, room, device, :second)
  }

  loads
}

fn add_normal_load(edit loads: List<Doubled>, room: Room, device: DeviceId, cord: Cord) {
  load = cord_load(room, :normal, device, cord)
  for node in room.cord_path(device, cord) { loads[node] += load }
}

// Lists, for each node, the devices with a cord that leads back through it.
fn find_dependents(room: Room) -> List<List<DeviceId>> {
  var dependents = List.filled(room.nodes.size, List<DeviceId>())
  for device in 0..room.devices.size {
    first_path = room.cord_path(device, :first)
    for node in first_path { dependents[node].push(device) }

    // A device that was listed twice would have its load shifted twice.
    for node in room.cord_path(device, :second) {
      if not first_path.has(node) { dependents[node].push(device) }
    }
  }

  dependents
}

// Returns the devices that lose a cord.
fn Network.affected(self, scenario: Scenario) -> List<DeviceId> {
  match scenario {
    :normal => []
    :node_fails(node) => @dependents[node]
    :supply_fails(device, _) => [device]
  }
}

pub fn Network.dark_devices(self, scenario: Scenario) -> List<DeviceId> {
  @affected(scenario).filter(device => is_dark(@room, scenario, device))
}

// Returns how far each node's load moves from normal. A node that's left out doesn't move.
pub fn Network.shifts(self, scenario: Scenario) -> Map<NodeId, Doubled> {
  var shifts = Map<NodeId, Doubled>()
  for device in @affected(scenario) {
    add_shift(edit shifts, @room, scenario, device, :first)
    add_shift(edit shifts, @room, scenario, device, :second)
  }

  shifts
}

fn add_shift(
  edit shifts: Map<NodeId, Doubled>,
  room: Room,
  scenario: Scenario,
  device: DeviceId,
  cord: Cord,
) {
  shift = cord_load(room, scenario, device, cord) - cord_load(room, :normal, device, cord)
  for node in room.cord_path(device, cord) { shifts.get_or_insert(node, 0) += shift }
}
