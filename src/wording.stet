// What the report has to say, with each figure taken from the rules and not from the audit. None of
// this runs: the claims in report say that its text agrees with it.
import ./flow { Scenario }
import ./room { Room, feed_count }
import ./rules

pub spec fn amps(milliamps: Int) -> [u8] { fixed_point_text(milliamps, 3) + " A" }

spec fn node_name(room: Room, node: Int) -> [u8] {
  if room.nodes.get(node) is some(found) { found.name.bytes } else { [] }
}

spec fn device_name(room: Room, device: Int) -> [u8] {
  if room.devices.get(device) is some(found) { found.name.bytes } else { [] }
}

pub spec fn cause(room: Room, scenario: Scenario) -> [u8] {
  match scenario {
    :normal => "Normal running"
    :node_fails(node) if node < feed_count => "Feed " + node_name(room, node) + " fails"
    :node_fails(node) => "Breaker " + node_name(room, node) + " fails"
    :supply_fails(device, :first) => "Power supply 1 of " + device_name(room, device) + " fails"
    :supply_fails(device, :second) => "Power supply 2 of " + device_name(room, device) + " fails"
  }
}

// Says that `row` is the table's row for a node whose worst case is `worst`.
pub spec fn is_row(room: Room, node: Int, worst: Scenario, row: [Text]) -> Bool {
  [name, rating, limit, normal_load, worst_load, headroom, worst_case] = row else return false
  found = room.nodes.get(node) else return false
  has_limits = if found.breaker is some(breaker) {
    rating.bytes == amps(breaker.rating)
      and limit.bytes == amps(rules.limit(room, node))
      and headroom.bytes == amps(rules.headroom(room, worst, node))
  } else {
    rating == "-" and limit == "-" and headroom == "-"
  }

  name == found.name
    and has_limits
    and normal_load.bytes == amps(rules.milliamps(room, :normal, node))
    and worst_load.bytes == amps(rules.milliamps(room, worst, node))
    and worst_case.bytes == cause(room, worst)
    and rules.is_worst_case(room, worst, node)
}
