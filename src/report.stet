// Writes an audit for people to read: each node's loads, what goes wrong, and the verdict.
import unicode
import ./audit { Audit, Finding, Reading }
import ./current
import ./flow { Scenario }
import ./room { NodeId, Room, feed_count }
import ./wording

pub fn render(room: Room, audited: Audit) -> Text {
  proved require audited.has_loads_of(room)

  percent = room.continuous.text().without_trailing_zeros()
  var report = "{(room.nodes.size - feed_count).with_noun("breaker")} "
    + "and {room.devices.size.with_noun("device")}. "
    + "A breaker's limit is {percent}% of its rating.\n\n"
  report += load_table(room, audited)
  for finding in audited.findings { report += "\n{describe_finding(room, finding)}" }
  report += "\n{verdict(room, audited)}\n"
  report
}

fn load_table(room: Room, audited: Audit) -> Text {
  proved require audited.has_loads_of(room)

  unicode.format_table(load_rows(room, audited), [:left, :right, :right, :right, :right, :right])
}

fn load_rows(room: Room, audited: Audit) -> List<List<Text>> {
  proved require audited.has_loads_of(room)
  claim result.size == 1 + room.nodes.size
  claim every node, peak in audited.peaks {
    wording.is_row(room, node, peak.scenario, result[1 + node])
  }

  var rows: List<List<Text>> = [
    ["Name", "Rating", "Limit", "Normal", "Worst", "Headroom", "Worst case"],
  ]
  for node in 0..room.nodes.size { rows.push(load_row(room, audited, node)) }
  rows
}

fn load_row(room: Room, audited: Audit, node: NodeId) -> List<Text> {
  proved require audited.has_loads_of(room) and node < room.nodes.size
  claim wording.is_row(room, node, audited.peaks[node].scenario, result)

  peak = audited.peaks[node]
  [
    room.nodes[node].name,
    format_or_dash(room.nodes[node].breaker?.rating),
    format_or_dash(room.limit(node)),
    current.format(audited.normal_loads[node]),
    current.format(peak.load),
    format_or_dash(room.limit(node).map(limit => limit - peak.load)),
    describe_scenario(room, peak.scenario),
  ]
}

fn format_or_dash(milliamps: Int?) -> Text { milliamps.map(current.format) else "-" }

fn describe_scenario(room: Room, scenario: Scenario) -> Text {
  claim result.bytes == wording.cause(room, scenario)

  match scenario {
    :normal => "Normal running"
    :node_fails(id) => {
      node = room.nodes[id]
      if node.breaker is none { "Feed {node.name} fails" } else { "Breaker {node.name} fails" }
    }
    :supply_fails(id, cord) => "Power supply {cord.number} of {room.devices[id].name} fails"
  }
}

fn describe_finding(room: Room, finding: Finding) -> Text {
  var text = "{describe_scenario(room, finding.scenario)}:\n"
  for overload in finding.overloads { text += "  OVERLOAD  {describe_overload(room, overload)}\n" }
  for device in finding.dark { text += "  DARK      {room.devices[device].name}\n" }
  text
}

fn describe_overload(room: Room, overload: Reading) -> Text {
  limit = room.limit(overload.node) else panic("only a breaker can be overloaded")
  "{room.nodes[overload.node].name} carries {current.format(overload.load)}, "
    + "{current.format(overload.load - limit)} over its limit"
}

fn verdict(room: Room, audited: Audit) -> Text {
  failures = audit.scenarios(room).count(scenario => scenario != :normal)
  scope = "in normal running and {failures.with_noun("single failure")}"
  if audited.passes() {
    return "PASS: no overloaded breakers and no dark devices, {scope}."
  }

  breakers =
    Set.of(audited.findings.flat_map(finding => finding.overloads.map(overload => overload.node)))
  devices = Set.of(audited.findings.flat_map(finding => finding.dark))
  "FAIL: {breakers.size.with_noun("overloaded breaker")} "
    + "and {devices.size.with_noun("dark device")}, {scope}."
}
