// What follows from the rules about sign-offs: each excuses its own blackouts, and nothing else.
part of rules

// Adding, changing or removing one device's sign-off changes no load, hides no overload and excuses
// no other device.
pub proof fn sign_off_changes_nothing_else(
  room: Room,
  device: DeviceId,
  top: NodeId?,
  signed: Room,
  scenario: Scenario,
) {
  require device < room.devices.size
  require signed.continuous == room.continuous and signed.nodes == room.nodes
  require signed.voltage == room.voltage
  require signed.devices
    == room.devices.with_item_at(device, Device { ..room.devices[device], signed_off_up_to: top })
  claim every node: NodeId {
    load(signed, scenario, node) == load(room, scenario, node)
      and is_overloaded(signed, scenario, node) == is_overloaded(room, scenario, node)
  }

  claim every other in 0..room.devices.size {
    if other != device {
      is_unaccepted_blackout(signed, scenario, other)
        == is_unaccepted_blackout(room, scenario, other)
    }
  }

  prove every node: NodeId { load(signed, scenario, node) == load(room, scenario, node) } by {
    prove every each_device in 0..room.devices.size {
      device_load_at(signed, scenario, each_device, node)
        == device_load_at(room, scenario, each_device, node)
    }
  }
}

// A sign-off is for a blackout that can really happen, and never stretches to a failure further up,
// which takes the power from the node that it names.
pub proof fn sign_off_stops_at_its_node(room: Room, device: DeviceId, top: NodeId) {
  require room.devices.get(device)?.signed_off_up_to == top
  claim is_accepted_blackout(room, :node_fails(top), device)
  claim every failed: NodeId {
    if failed != top and not room.is_energized(failed, top) {
      not is_accepted_blackout(room, :node_fails(failed), device)
    }
  }
}
