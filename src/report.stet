// Writes an audit for people to read: each node's loads, what goes wrong, the sign-offs, and the
// verdict.
import unicode
import ./audit { Audit, Finding, Reading }
import ./figures { format_amps }
import ./room { Kind, NodeId, Room, Scenario, feed_count }
import ./wording

const alignments: List<unicode.Align> = [:left, :right, :right, :right, :right, :right]

pub fn render(room: Room, audited: Audit) -> Text {
  proved require audited.is_true_of(room)
  claim result.bytes
    == wording.summary(room, room.continuous.text().without_trailing_zeros())
      + unicode.format_table(load_rows(room, audited), alignments).bytes
      + wording.sections(room, audited.findings)
      + wording.sign_off_section(room)
      + "\n"
      + wording.verdict(room)
      + "\n"

  percent = room.continuous.text().without_trailing_zeros()
  var report = "{count_equipment(room)}. A breaker's limit is {percent}% of its rating.\n\n"
  report += unicode.format_table(load_rows(room, audited), alignments)
  spec above = report.bytes
  for at, finding in audited.findings {
    invariant report.bytes == above + wording.sections(room, audited.findings[..at])

    report += "\n{describe_finding(room, finding)}"
  }

  report += describe_sign_offs(room, audited)
  report += "\n{verdict(room, audited)}\n"
  report
}

fn count_equipment(room: Room) -> Text {
  claim result.bytes == wording.equipment(room)

  switches = room.nodes.count(node => node.kind is :switch(_, _, _))
  var text = (room.nodes.size - feed_count - switches).with_noun("breaker")
  if switches > 0 {
    text += ", {switches.with_noun("transfer switch", "transfer switches")}"
  }

  "{text} and {room.devices.size.with_noun("device")}"
}

fn load_rows(room: Room, audited: Audit) -> List<List<Text>> {
  proved require audited.has_loads_of(room)
  claim result.size == 1 + room.nodes.size and wording.is_header(result[0])
  claim every node, peak in audited.peaks {
    wording.is_row(room, node, peak.scenario, result[1 + node])
  }

  var rows: List<List<Text>> = [
    ["Name", "Rating", "Limit", "Normal", "Worst", "Headroom", "Worst case"],
  ]
  for node in 0..room.nodes.size { rows.push(load_row(room, audited, node)) }
  rows
}

fn load_row(room: Room, audited: Audit, node: NodeId) -> List<Text> {
  proved require audited.has_loads_of(room) and node < room.nodes.size
  claim wording.is_row(room, node, audited.peaks[node].scenario, result)

  peak = audited.peaks[node]
  [
    room.nodes[node].name,
    format_or_dash(room.nodes[node].rating()),
    format_or_dash(room.limit(node)),
    format_amps(audited.normal_loads[node]),
    format_amps(peak.load),
    format_or_dash(room.limit(node).map(limit => limit - peak.load)),
    describe_scenario(room, peak.scenario),
  ]
}

fn format_or_dash(milliamps: Int?) -> Text { milliamps.map(format_amps) else "-" }

fn describe_scenario(room: Room, scenario: Scenario) -> Text {
  claim result.bytes == wording.cause(room, scenario)

  match scenario {
    :normal => "Normal running"
    :node_fails(id) => "{title(room.nodes[id].kind)} {room.nodes[id].name} fails"
    :supply_fails(id, cord) => "Power supply {cord.number} of {room.devices[id].name} fails"
  }
}

table title(kind: Kind) -> Str {
  :feed            => "Feed"
  :breaker(_, _)   => "Breaker"
  :switch(_, _, _) => "Transfer switch"
}

fn describe_finding(room: Room, finding: Finding) -> Text {
  proved require audit.is_accurate(room, finding)
  claim result.bytes == wording.section(room, finding)

  var text = "{describe_scenario(room, finding.scenario)}:\n"
  spec heading = text.bytes
  for at, overload in finding.overloads {
    invariant text.bytes
      == heading + finding.overloads[..at].flat_map(
        listed => wording.overload_line(room, finding.scenario, listed.node)
      )

    text += "  OVERLOAD  {describe_overload(room, overload)}\n"
  }

  spec above = text.bytes
  for at, device in finding.dark {
    invariant text.bytes
      == above + finding.dark[..at].flat_map(listed => wording.dark_line(room, listed))

    text += "  DARK      {room.devices[device].name}\n"
  }

  text
}

fn describe_overload(room: Room, overload: Reading) -> Text {
  limit = room.limit(overload.node) else panic("a feed can't be overloaded")
  "{room.nodes[overload.node].name} carries {format_amps(overload.load)}, "
    + "{format_amps(overload.load - limit)} over its limit"
}

fn describe_sign_offs(room: Room, audited: Audit) -> Text {
  proved require audited.has_accepted_failures_of(room)
  claim result.bytes == wording.sign_off_section(room)

  if room.count_sign_offs() == 0 { return "" }
  var text = "\nAccepted risks:\n"
  spec heading = text.bytes
  for id, device in room.devices {
    invariant text.bytes
      == heading + range_list(0, id).flat_map(listed => wording.sign_off_line(room, listed))

    top = device.signed_off_up_to else continue
    failures = audited.accepted_failures[id].with_noun("failure")
    text += "  ACCEPTED  {device.name} goes dark in {failures}, up to {room.nodes[top].name}\n"
  }

  text
}

fn verdict(room: Room, audited: Audit) -> Text {
  proved require audited.is_true_of(room)
  claim result.bytes == wording.verdict(room)

  failures = audit.scenarios(room).count(scenario => scenario != :normal)
  sign_offs = room.count_sign_offs()
  exception = if sign_offs > 0 { "apart from {sign_offs.with_noun("accepted risk")}, " } else { "" }
  scope = "{exception}in normal running and {failures.with_noun("single failure")}"
  if audited.passes() {
    return "PASS: no overloaded breakers and no dark devices, {scope}."
  }

  "FAIL: {audited.count_overloaded(room).with_noun("overloaded breaker")} "
    + "and {audited.count_dark(room).with_noun("dark device")}, {scope}."
}
