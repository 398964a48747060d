// What follows from the rules about the voltage: it counts for draws in watts, and only for those.
part of rules

// A draw in watts always has a voltage to be read at, and its current times that voltage is exactly
// its watts.
pub proof fn no_voltage_is_assumed(room: Room) {
  claim every device in room.devices {
    if device.draw is :watts(watts) {
      room.voltage is some(volts)
        and draw(room, device) * volts == 1000 * watts * ticks_per_milliamp(room)
    }
  }
}

// Giving a voltage to a room that needs none changes no load, overload or blackout.
pub proof fn voltage_leaves_amps_alone(room: Room, with_voltage: Room, scenario: Scenario) {
  require room.voltage is none and with_voltage.continuous == room.continuous
  require with_voltage.nodes == room.nodes and with_voltage.devices == room.devices

  spec volts = with_voltage.voltage else 1
  claim every node: NodeId {
    load(with_voltage, scenario, node) == volts * load(room, scenario, node)
      and milliamps(with_voltage, scenario, node) == milliamps(room, scenario, node)
      and is_overloaded(with_voltage, scenario, node) == is_overloaded(room, scenario, node)
  }

  claim every device in 0..room.devices.size {
    is_powered(with_voltage, scenario, device) == is_powered(room, scenario, device)
      and is_signed_off(with_voltage, scenario, device) == is_signed_off(room, scenario, device)
  }

  prove every node: NodeId {
    load(with_voltage, scenario, node) == volts * load(room, scenario, node)
  } by {
    sum_scaled(
      range_list(0, room.devices.size),
      volts,
      device => device_load_at(room, scenario, device, node),
      device => device_load_at(with_voltage, scenario, device, node),
    )
  }

  prove every node: NodeId {
    milliamps(with_voltage, scenario, node) == milliamps(room, scenario, node)
  } by {
    finer_ticks_round_the_same(load(room, scenario, node), volts)
  }
}

proof fn finer_ticks_round_the_same(halves: Int, volts: Int) {
  require volts >= 1
  claim (volts * halves).ceil_div(2 * volts) == halves.ceil_div(2)
}
