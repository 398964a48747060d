import ./fixtures { room_of }
import ./samples { Sample, in_amps }
import ./wiring

// The ratings differ, so that a row with the other breaker's figures would be noticed.
const unequal_strips = "continuous 80%\nfeeds A B\nbreaker a 20A from A\nbreaker b 30A from B\n"

fn audit_and_render(room: Room) -> Text { render(room, audit.run(room)) }

test "a layout that passes shows each breaker's headroom" {
  room = room_of(unequal_strips + "device web 10A on a b")
  expect audit_and_render(room) == """
    2 breakers and 1 device. A breaker's limit is 80% of its rating.

    Name    Rating     Limit   Normal     Worst  Headroom  Worst case
    A            -         -  5.000 A  10.000 A         -  Feed B fails
    B            -         -  5.000 A  10.000 A         -  Feed A fails
    a     20.000 A  16.000 A  5.000 A  10.000 A   6.000 A  Feed B fails
    b     30.000 A  24.000 A  5.000 A  10.000 A  14.000 A  Feed A fails

    PASS: no overloaded breakers and no dark devices, in normal running and 6 single failures.

    """
}

test "a layout that fails lists each problem under its cause, and counts it once" {
  room = room_of(unequal_strips + "device web 1mA on b a\ndevice tape 16A on a")
  expect audit_and_render(room) == """
    2 breakers and 2 devices. A breaker's limit is 80% of its rating.

    Name    Rating     Limit    Normal     Worst  Headroom  Worst case
    A            -         -  16.001 A  16.001 A         -  Normal running
    B            -         -   0.001 A   0.001 A         -  Normal running
    a     20.000 A  16.000 A  16.001 A  16.001 A  -0.001 A  Normal running
    b     30.000 A  24.000 A   0.001 A   0.001 A  23.999 A  Normal running

    Normal running:
      OVERLOAD  a carries 16.001 A, 0.001 A over its limit

    Feed A fails:
      DARK      tape

    Feed B fails:
      OVERLOAD  a carries 16.001 A, 0.001 A over its limit

    Breaker a fails:
      DARK      tape

    Breaker b fails:
      OVERLOAD  a carries 16.001 A, 0.001 A over its limit

    Power supply 1 of web fails:
      OVERLOAD  a carries 16.001 A, 0.001 A over its limit

    Power supply 1 of tape fails:
      DARK      tape

    FAIL: 1 overloaded breaker and 1 dark device, in normal running and 7 single failures.

    """
}

test "each overload has its own excess, and each dark device its own line" {
  room = room_of("""
    continuous 62.5%
    feeds A B
    breaker a 20A from A
    breaker b 30A from B
    device web 19A on a b
    device kvm 250mA on b
    device tape 1A on b b
    """)
  expect audit_and_render(room) == """
    2 breakers and 3 devices. A breaker's limit is 62.5% of its rating.

    Name    Rating     Limit    Normal     Worst  Headroom  Worst case
    A            -         -   9.500 A  19.000 A         -  Feed B fails
    B            -         -  10.750 A  20.250 A         -  Feed A fails
    a     20.000 A  12.500 A   9.500 A  19.000 A  -6.500 A  Feed B fails
    b     30.000 A  18.750 A  10.750 A  20.250 A  -1.500 A  Feed A fails

    Feed A fails:
      OVERLOAD  b carries 20.250 A, 1.500 A over its limit

    Feed B fails:
      OVERLOAD  a carries 19.000 A, 6.500 A over its limit
      DARK      kvm
      DARK      tape

    Breaker a fails:
      OVERLOAD  b carries 20.250 A, 1.500 A over its limit

    Breaker b fails:
      OVERLOAD  a carries 19.000 A, 6.500 A over its limit
      DARK      kvm
      DARK      tape

    Power supply 1 of web fails:
      OVERLOAD  b carries 20.250 A, 1.500 A over its limit

    Power supply 2 of web fails:
      OVERLOAD  a carries 19.000 A, 6.500 A over its limit

    Power supply 1 of kvm fails:
      DARK      kvm

    FAIL: 2 overloaded breakers and 2 dark devices, in normal running and 9 single failures.

    """
}

// A plain model of the report, which shares none of its helpers. It leaves out the padding.
fn model_report(room: Room, audited: Audit) -> List<Text> {
  hundredths = room.continuous.units
  percent = "{hundredths / 100}.{(hundredths % 100).zero_pad(2)}".trim_suffix("0").trim_suffix(".0")
  breakers = room.nodes.count(node => node.kind is :breaker(_, _))
  switches = match room.nodes.size - 2 - breakers {
    0 => ""
    1 => ", 1 transfer switch"
    count => ", {count} transfer switches"
  }

  var lines: List<Text> = [
    "{breakers.with_noun("breaker")}{switches} and {room.devices.size.with_noun("device")}. "
      + "A breaker's limit is {percent}% of its rating.",
    "",
    "Name Rating Limit Normal Worst Headroom Worst case",
  ]
  for node in 0..room.nodes.size { lines.push(model_row(room, audited, node)) }
  for finding in audited.findings {
    lines += ["", "{model_cause(room, finding.scenario)}:"]
    for overload in finding.overloads {
      excess = overload.load - model_limit(room, overload.node)
      lines.push(
        "OVERLOAD {room.nodes[overload.node].name} carries {in_amps(overload.load)} A, "
          + "{in_amps(excess)} A over its limit"
      )
    }

    for device in finding.dark { lines.push("DARK {room.devices[device].name}") }
  }

  for id, device in room.devices {
    top = device.signed_off_up_to else continue
    if not lines.has("Accepted risks:") { lines += ["", "Accepted risks:"] }
    failures = audited.accepted_failures[id].with_noun("failure")
    lines.push("ACCEPTED {device.name} goes dark in {failures}, up to {room.nodes[top].name}")
  }

  lines + ["", model_verdict(room, audited)]
}

fn model_rating(room: Room, node: NodeId) -> Int {
  wiring.rating_of(room.nodes[node]) else panic("a feed has no rating")
}

fn model_limit(room: Room, node: NodeId) -> Int {
  model_rating(room, node) * room.continuous.units / 10_000
}

fn model_row(room: Room, audited: Audit, node: NodeId) -> Text {
  name = room.nodes[node].name
  worst = audited.peaks[node]
  loads = "{in_amps(audited.normal_loads[node])} A {in_amps(worst.load)} A"
  cause = model_cause(room, worst.scenario)
  if node < 2 { return "{name} - - {loads} - {cause}" }
  limit = model_limit(room, node)
  "{name} {in_amps(model_rating(room, node))} A {in_amps(limit)} A {loads} "
    + "{in_amps(limit - worst.load)} A {cause}"
}

fn model_cause(room: Room, scenario: Scenario) -> Text {
  match scenario {
    :normal => "Normal running"
    :node_fails(node) if node < 2 => "Feed {room.nodes[node].name} fails"
    :node_fails(node) if room.nodes[node].kind is :switch(_, _, _) =>
      "Transfer switch {room.nodes[node].name} fails"
    :node_fails(node) => "Breaker {room.nodes[node].name} fails"
    :supply_fails(device, :first) => "Power supply 1 of {room.devices[device].name} fails"
    :supply_fails(device, :second) => "Power supply 2 of {room.devices[device].name} fails"
  }
}

// It counts the overloaded breakers from the table, so the two have to agree.
fn model_verdict(room: Room, audited: Audit) -> Text {
  var overloaded = 0, dark = 0, sign_offs = 0, failures = room.nodes.size
  for node in 2..room.nodes.size {
    if audited.peaks[node].load > model_limit(room, node) { overloaded += 1 }
  }

  for id, device in room.devices {
    if audited.findings.any(finding => finding.dark.has(id)) { dark += 1 }
    if device.signed_off_up_to is not none { sign_offs += 1 }
    failures += wiring.outlets(device).size
  }

  counts = if overloaded + dark == 0 {
    "PASS: no overloaded breakers and no dark devices"
  } else {
    "FAIL: {overloaded.with_noun("overloaded breaker")} and {dark.with_noun("dark device")}"
  }

  exception = if sign_offs == 0 {
    ""
  } else {
    " apart from {sign_offs.with_noun("accepted risk")},"
  }

  "{counts},{exception} in normal running and {failures.with_noun("single failure")}."
}

test "every word of the report matches a plain model" (sample: Sample) {
  room = samples.describe(sample).room
  audited = audit.run(room)
  expect render(room, audited).lines().map(line => line.words().list().join(" "))
    == model_report(room, audited)
}

test "a room with no draws in watts gets one report, at any voltage or none" (
  sample: Sample,
  volts: figures.Volts,
) {
  room = samples.describe(sample).room
  devices = room.devices.filter(device => device.draw is :milliamps(_))
  without = Room(room.continuous, room.nodes, devices)
  with_voltage = Room(room.continuous, room.nodes, devices, volts)
  expect audit_and_render(with_voltage) == audit_and_render(without)
}
