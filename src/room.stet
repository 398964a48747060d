// A room's wiring: two feeds, the breakers and transfer switches below them, and the devices that
// plug into those. Any one node or power supply can fail.
import ./current
import ./figures { Draw, Milliamps, Percent, Volts }
import ./lifelines { Lifelines, is_cut_off }

pub type NodeId = Size    // A position in `Room.nodes`.
pub type DeviceId = Size  // A position in `Room.devices`.

pub const feed_count = 2

pub type Kind =
  | feed
  | breaker(rating: Milliamps, parent: NodeId)
  | switch(rating: Milliamps, preferred: NodeId, backup: NodeId)

// A point that current flows through: a feed, a breaker or a transfer switch.
pub data Node { name: Text, kind: Kind }

pub fn Node.rating(self) -> Milliamps? {
  match @kind {
    :feed => none
    :breaker(rating, _) | :switch(rating, _, _) => rating
  }
}

// Each cord has a power supply of its own, and is given by its outlet: the node that it plugs into.
pub type Cords = single(NodeId) | dual(NodeId, NodeId)

// A sign-off is an `accept` line, and a blackout that it describes is accepted. If the device has
// one, `signed_off_up_to` is the highest node whose failure may leave it dark.
pub data Device { name: Text, draw: Draw, cords: Cords, signed_off_up_to: NodeId? = none }

pub table Cord | number: Int {
  first        | 1
  second       | 2
}

pub fn Cord.other(self) -> Cord {
  if self == :first { :second } else { :first }
}

// Returns the node that a cord plugs into, or none if the device has no such cord.
pub fn Device.outlet(self, cord: Cord) -> NodeId? {
  match (@cords, cord) {
    (:single(outlet), :first) => outlet
    (:single(_), :second) => none
    (:dual(outlet, _), :first) => outlet
    (:dual(_, outlet), :second) => outlet
  }
}

// Normal running, or one single failure.
pub type Scenario = normal | node_fails(NodeId) | supply_fails(DeviceId, Cord)

// The feeds come first, and every other node comes after its inputs. So there are no loops, and
// every input leads back to a feed.
pub fn Node.fits_at(self, id: Int) -> Bool {
  match @kind {
    :feed => id < feed_count
    :breaker(_, parent) => id >= feed_count and parent < id
    :switch(_, preferred, backup) => id >= feed_count and preferred < id and backup < id
  }
}

pub fn Device.plugs_within(self, node_count: Int) -> Bool {
  match @cords {
    :single(outlet) => outlet < node_count
    :dual(first, second) => first < node_count and second < node_count
  }
}

// A sign-off is stale unless the failure that it names cuts off every cord.
pub spec fn Device.has_stale_sign_off(self, nodes: [Node]) -> Bool {
  top = @signed_off_up_to else return false
  match @cords {
    :single(only) => not is_cut_off(nodes, top, only)
    :dual(first, second) => not (is_cut_off(nodes, top, first) and is_cut_off(nodes, top, second))
  }
}

pub type Room {
  pub readonly continuous: Percent,
  pub readonly nodes: List<Node>,
  pub readonly devices: List<Device>,
  pub readonly voltage: Volts?,
  lifelines: Lifelines,
}
  where nodes.size >= feed_count
    and every id, node in nodes { node.fits_at(id) }
    and every device in devices { device.plugs_within(nodes.size) }
  claim @lifelines.are_true_of(@nodes) and @lifelines.next.size == @nodes.size
  claim every device in @devices { not device.has_stale_sign_off(@nodes) }
  claim every device in @devices { device.draw is :milliamps(_) or @voltage is not none }

pub fn Room.new(
  continuous: Percent,
  take nodes: List<Node>,
  take devices: List<Device>,
  voltage: Volts? = none,
) -> Room {
  proved require every device in devices { not device.has_stale_sign_off(nodes) }
  proved require every device in devices { device.draw is :milliamps(_) or voltage is not none }

  var lifelines = Lifelines()
  lifelines.catch_up(nodes)

  // allow(slow-guard): the room's shape is checked just once, in one pass.
  Room { continuous, nodes, devices, voltage, lifelines }
}

pub fn Room.count_sign_offs(self) -> Int {
  @devices.count(device => device.signed_off_up_to is not none)
}

// Returns the most that a breaker or a switch may carry continuously, or none for a feed.
pub fn Room.limit(self, node: NodeId) -> Milliamps? {
  require node < @nodes.size

  rating = try @nodes[node].rating()
  current.derate(rating, @continuous)
}

// From here on, `failed` is the node that has failed, or none if they all work.
pub spec fn Room.is_energized(self, failed: NodeId?, node: Int) -> Bool {
  not (failed is some(cut) and is_cut_off(@nodes, cut, node))
}

pub fn Room.has_power(self, failed: NodeId?, node: NodeId) -> Bool {
  require node < @nodes.size
  claim result == @is_energized(failed, node)

  not (failed is some(cut) and @lifelines.cuts_off(@nodes, cut, node))
}

// Returns the input that a node draws from, or none for a feed. A switch draws from the one that it
// prefers while that has power, and otherwise from its backup.
pub spec fn Room.source(self, failed: NodeId?, node: Int) -> NodeId? {
  claim if result is some(input) { input < node < @nodes.size }

  found = try @nodes.get(node)
  match found.kind {
    :feed => none
    :breaker(_, parent) => parent
    :switch(_, preferred, backup) => if @is_energized(failed, preferred) {
      preferred
    } else {
      backup
    }
  }
}

// Says whether `node` is `outlet` itself, or is between it and the mains.
pub spec fn Room.leads_through(self, failed: NodeId?, outlet: Int, node: Int) -> Bool {
  decreases outlet
  claim if result { 0 <= node <= outlet < @nodes.size }

  if not (0 <= outlet < @nodes.size) { return false }
  outlet == node or (@source(failed, outlet) is some(input) and @leads_through(failed, input, node))
}

// A failure that isn't on an outlet's normal path neither cuts it off nor moves it to another.
pub proof fn is_undisturbed(room: Room, failed: NodeId, outlet: NodeId) {
  require not room.leads_through(none, outlet, failed)
  decreases outlet
  claim room.is_energized(failed, outlet)
  claim every node: Int {
    room.leads_through(failed, outlet, node) == room.leads_through(none, outlet, node)
  }

  if room.source(none, outlet) is some(input) { is_undisturbed(room, failed, input) }
}

// This doesn't call `Device.outlet`, or a slip there would change the rules along with the code.
pub spec fn Room.socket(self, device: Int, cord: Cord) -> NodeId? {
  found = try @devices.get(device)
  match found.cords {
    :single(only) => if cord == :first { only } else { none }
    :dual(first, second) => if cord == :first { first } else { second }
  }
}

pub spec fn Room.cord_leads_through(
  self,
  failed: NodeId?,
  device: Int,
  cord: Cord,
  node: Int,
) -> Bool {
  @socket(device, cord) is some(outlet) and @leads_through(failed, outlet, node)
}

// Returns the nodes that an outlet's current flows through, from itself up to its feed.
pub fn Room.path(self, failed: NodeId?, outlet: NodeId) -> List<NodeId> {
  require outlet < @nodes.size
  claim every node: NodeId {
    result.count_of(node) == if @leads_through(failed, outlet, node) { 1 } else { 0 }
  }

  var path: List<NodeId> = [outlet], at = outlet
  loop {
    invariant every node: NodeId {
      if node <= at {
        @leads_through(failed, outlet, node) == @leads_through(failed, at, node)
      }
    }

    invariant every node: NodeId {
      path.count_of(node) == if node >= at and @leads_through(failed, outlet, node) { 1 } else { 0 }
    }

    at = match @nodes[at].kind {
      :feed => return path
      :switch(_, preferred, backup) if not @has_power(failed, preferred) => backup
      :breaker(_, input) | :switch(_, input, _) => input  // Sharing an arm makes this loop quicker.
    }

    path.push(at)
  }
}

// Returns the path of a cord's outlet, which is empty if the device has no such cord.
pub fn Room.cord_path(self, failed: NodeId?, device: DeviceId, cord: Cord) -> List<NodeId> {
  require device < @devices.size
  claim every node: NodeId {
    result.count_of(node) == if @cord_leads_through(failed, device, cord, node) { 1 } else { 0 }
  }

  if @devices[device].outlet(cord) is some(outlet) { @path(failed, outlet) } else { [] }
}
