// Which blackouts are accepted, because a sign-off describes them.
import ./flow
import ./lifelines { is_cut_off }
import ./room { DeviceId, NodeId, Room, Scenario }
import ./rules

pub fn is_accepted(room: Room, scenario: Scenario, device: DeviceId) -> Bool {
  claim result == rules.is_accepted_blackout(room, scenario, device)

  top = room.devices[device].signed_off_up_to else return false
  if not flow.is_dark(room, scenario, device) { return false }
  match scenario {
    :normal => false

    // Both of these failures leave the device dark, so both nodes are on its normal path, where the
    // one that's declared later is below the other.
    :node_fails(node) => {
      proof {
        if room.socket(device, :first) is some(outlet) { later_is_below(room, outlet, node, top) }
      }

      node >= top
    }
    :supply_fails(failed_device, _) => failed_device == device
  }
}

proof fn later_is_below(room: Room, outlet: NodeId, node: NodeId, top: NodeId) {
  decreases outlet
  claim if is_cut_off(room.nodes, node, outlet)
      and is_cut_off(room.nodes, top, outlet)
      and node >= top {
    rules.is_at_or_below(room, node, top)
  }

  if room.source(none, outlet) is some(input) {
    later_is_below(room, input, if node == outlet { input } else { node }, top)
  }
}

pub fn count_accepted_failures(room: Room, device: DeviceId) -> Int {
  claim result == rules.accepted_failure_count(room, device)

  if room.devices[device].signed_off_up_to is none { return 0 }
  path = room.cord_path(none, device, :first)
  upstream = path.count(node => is_accepted(room, :node_fails(node), device))
  prove every node: NodeId {
    if rules.is_accepted_blackout(room, :node_fails(node), device) { path.has(node) }
  } by {
    flow.cord_is_undisturbed(room, node, device, :first)
  }

  proof count_on_path(
    path,
    room.nodes.size,
    node => rules.is_accepted_blackout(room, :node_fails(node), device),
  )

  // A second power supply's failure leaves the first one working.
  if is_accepted(room, :supply_fails(device, :first), device) { upstream + 1 } else { upstream }
}

proof fn count_on_path(path: [NodeId], node_count: Size, counts: fn(NodeId) -> Bool) {
  require every node in path { node < node_count and path.count_of(node) == 1 }
  claim path.count(counts)
    == range_list(0, node_count).count(node => path.has(node) and counts(node))

  if path.last() is some(last) {
    rest = path[..path.size - 1]
    count_on_path(rest, node_count, counts)
    count_differs_at(
      range_list(0, node_count),
      last,
      node => path.has(node) and counts(node),
      node => rest.has(node) and counts(node),
    )
  }
}
