// What the report has to say, with each figure taken from the rules and not from the audit. None of
// this runs: the claims in report say that its text agrees with it.
import ./audit { Finding }
import ./room { Room, Scenario, feed_count }
import ./rules

pub spec fn amps(milliamps: Int) -> [u8] { fixed_point_text(milliamps, 3) + " A" }

spec fn node_name(room: Room, node: Int) -> [u8] {
  if room.nodes.get(node) is some(found) { found.name.bytes } else { [] }
}

spec fn device_name(room: Room, device: Int) -> [u8] {
  if room.devices.get(device) is some(found) { found.name.bytes } else { [] }
}

pub spec fn equipment(room: Room) -> [u8] {
  switches = room.nodes.count(node => node.kind is :switch(_, _, _))
  switch_count: [u8] = match switches {
    0 => ""
    1 => ", " + decimal_with_commas(switches) + " transfer switch"
    else => ", " + decimal_with_commas(switches) + " transfer switches"
  }

  counted(room.nodes.size - feed_count - switches, "breaker")
    + switch_count
    + " and "
    + counted(room.devices.size, "device")
}

pub spec fn summary(room: Room, percent: [u8]) -> [u8] {
  equipment(room) + ". A breaker's limit is " + percent + "% of its rating.\n\n"
}

pub spec fn cause(room: Room, scenario: Scenario) -> [u8] {
  match scenario {
    :normal => "Normal running"
    :node_fails(node) if node < feed_count => "Feed " + node_name(room, node) + " fails"
    :node_fails(node) if room.nodes.get(node) is some(found) and found.kind is :switch(_, _, _) =>
      "Transfer switch " + node_name(room, node) + " fails"
    :node_fails(node) => "Breaker " + node_name(room, node) + " fails"
    :supply_fails(device, :first) => "Power supply 1 of " + device_name(room, device) + " fails"
    :supply_fails(device, :second) => "Power supply 2 of " + device_name(room, device) + " fails"
  }
}

pub spec fn is_header(row: [Text]) -> Bool {
  row is ["Name", "Rating", "Limit", "Normal", "Worst", "Headroom", "Worst case"]
}

// Says that `row` is the table's row for a node whose worst case is `worst`.
pub spec fn is_row(room: Room, node: Int, worst: Scenario, row: [Text]) -> Bool {
  [name, rating, limit, normal_load, worst_load, headroom, worst_case] = row else return false
  found = room.nodes.get(node) else return false
  has_limits = if rules.rating(room, node) is some(rated) {
    rating.bytes == amps(rated)
      and limit.bytes == amps(rules.limit(room, node))
      and headroom.bytes == amps(rules.headroom(room, worst, node))
  } else {
    rating == "-" and limit == "-" and headroom == "-"
  }

  name == found.name
    and has_limits
    and normal_load.bytes == amps(rules.milliamps(room, :normal, node))
    and worst_load.bytes == amps(rules.milliamps(room, worst, node))
    and worst_case.bytes == cause(room, worst)
    and rules.is_worst_case(room, worst, node)
}

pub spec fn overload_line(room: Room, scenario: Scenario, node: Int) -> [u8] {
  load = rules.milliamps(room, scenario, node)
  "  OVERLOAD  "
    + node_name(room, node)
    + " carries "
    + amps(load)
    + ", "
    + amps(load - rules.limit(room, node))
    + " over its limit\n"
}

pub spec fn dark_line(room: Room, device: Int) -> [u8] {
  "  DARK      " + device_name(room, device) + "\n"
}

// A finding only chooses the lines. The audit's claims say that it chooses the right ones.
pub spec fn section(room: Room, finding: Finding) -> [u8] {
  cause(room, finding.scenario)
    + ":\n"
    + finding.overloads.flat_map(overload => overload_line(room, finding.scenario, overload.node))
    + finding.dark.flat_map(device => dark_line(room, device))
}

pub spec fn sections(room: Room, findings: [Finding]) -> [u8] {
  findings.flat_map(finding => "\n".bytes + section(room, finding))
}

spec fn sign_off_count(room: Room) -> Int {
  room.devices.count(device => device.signed_off_up_to is not none)
}

pub spec fn sign_off_line(room: Room, device: Int) -> [u8] {
  top = room.devices.get(device)?.signed_off_up_to else return []
  "  ACCEPTED  "
    + device_name(room, device)
    + " goes dark in "
    + counted(rules.accepted_failure_count(room, device), "failure")
    + ", up to "
    + node_name(room, top)
    + "\n"
}

pub spec fn sign_off_section(room: Room) -> [u8] {
  if sign_off_count(room) == 0 { return [] }
  "\nAccepted risks:\n".bytes
    + range_list(0, room.devices.size).flat_map(device => sign_off_line(room, device))
}

spec fn counted(count: Int, noun: [u8]) -> [u8] {
  decimal_with_commas(count) + " " + noun + if count == 1 { "" } else { "s" }
}

pub spec fn verdict(room: Room) -> [u8] {
  exception: [u8] = if sign_off_count(room) == 0 {
    ""
  } else {
    "apart from " + counted(sign_off_count(room), "accepted risk") + ", "
  }

  scope = ", "
    + exception
    + "in normal running and "
    + counted(rules.failure_count(room), "single failure")
    + "."
  if rules.passes(room) {
    return "PASS: no overloaded breakers and no dark devices" + scope
  }

  breakers = range_list(0, room.nodes.size).count(node => rules.is_ever_overloaded(room, node))
  devices = range_list(0, room.devices.size).count(device => rules.counts_as_dark(room, device))
  "FAIL: "
    + counted(breakers, "overloaded breaker")
    + " and "
    + counted(devices, "dark device")
    + scope
}
