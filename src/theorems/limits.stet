// What follows from the rules about rounding and headroom: neither can hide an overload.
part of rules

// Rounding never hides an overload, and never makes up a milliamp, however many draws a load has.
pub proof fn a_load_is_rounded_once(room: Room, scenario: Scenario, node: NodeId) {
  claim ticks_per_milliamp(room) * (milliamps(room, scenario, node) - 1)
    < load(room, scenario, node)
    <= ticks_per_milliamp(room) * milliamps(room, scenario, node)
}

// If a rounded load is within its limit, the unrounded load is too. This is the arithmetic behind
// the last claim on `audit.run`.
pub proof fn unrounded_loads_fit(room: Room) {
  claim every scenario: Scenario {
    every node in 0..room.nodes.size {
      if rating(room, node) is some(rated) and not is_overloaded(room, scenario, node) {
        load(room, scenario, node) * 10_000
          <= ticks_per_milliamp(room) * rated * room.continuous.units
      }
    }
  }
}

// A breaker's or a switch's headroom is negative exactly when something overloads it, and it's
// never more than the unrounded limit less any unrounded load.
pub proof fn headroom_is_real(room: Room, worst: Scenario, node: NodeId, rated: Int) {
  require rating(room, node) == rated
  require is_worst_case(room, worst, node)
  claim (headroom(room, worst, node) < 0) == is_ever_overloaded(room, node)
  claim every scenario: Scenario {
    if can_happen(room, scenario) {
      (load(room, scenario, node) + ticks_per_milliamp(room) * headroom(room, worst, node)) * 10_000
        <= ticks_per_milliamp(room) * rated * room.continuous.units
    }
  }
}

// A new device that draws no more than a breaker's headroom never overloads it, however it's wired.
pub proof fn headroom_is_safe_to_use(
  room: Room,
  worst: Scenario,
  node: NodeId,
  added: Device,
  larger: Room,
) {
  require larger.continuous == room.continuous and larger.nodes == room.nodes
  require larger.voltage == room.voltage and larger.devices == room.devices + [added]
  require is_worst_case(room, worst, node)
  require draw(room, added) <= ticks_per_milliamp(room) * headroom(room, worst, node)
  claim not is_ever_overloaded(larger, node)

  prove every scenario: Scenario {
    if can_happen(larger, scenario) {
      load(larger, scenario, node) <= ticks_per_milliamp(room) * limit(room, node)
    }
  } by {
    // To the devices that were there already, the new one's supply failing is normal running.
    before: Scenario = if can_happen(room, scenario) { scenario } else { :normal }
    prove every device in 0..room.devices.size {
      device_load_at(larger, scenario, device, node) == device_load_at(room, before, device, node)
    }

    // So the load grows by the new device's draw at most.
    prove load(larger, scenario, node) <= load(room, before, node) + draw(room, added)
  }
}
