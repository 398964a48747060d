import ./figures { Draw }
import ./fixtures { room_of, two_strips }
import ./room { Cord, Device }
import ./wiring { Picks }

// These are the nodes of `two_strips`.
const feed_a = 0
const feed_b = 1
const strip_a = 2
const strip_b = 3

fn overload(scenario: Scenario, node: NodeId, load: Int) -> Finding {
  Finding { scenario, overloads: [Reading { node, load }], dark: [] }
}

test "a breaker may reach its limit, but not go a milliamp over" {
  expect run(room_of(two_strips + "device web 16000mA on a b")).passes()
  expect run(room_of(two_strips + "device web 16001mA on a b")).findings == [
    overload(:node_fails(feed_a), strip_b, 16_001),
    overload(:node_fails(feed_b), strip_a, 16_001),
    overload(:node_fails(strip_a), strip_b, 16_001),
    overload(:node_fails(strip_b), strip_a, 16_001),
    overload(:supply_fails(0, :first), strip_b, 16_001),
    overload(:supply_fails(0, :second), strip_a, 16_001),
  ]
}

test "half a milliamp too much is an overload on both sides" {
  expect run(room_of(two_strips + "device web 32001mA on a b")).findings[0] == Finding {
    scenario: :normal,
    overloads: [Reading { node: strip_a, load: 16_001 }, Reading { node: strip_b, load: 16_001 }],
    dark: [],
  }
}

test "halves are added up before they're rounded" {
  room = room_of(two_strips + "device x 1mA on a b\ndevice y 1mA on a b")
  expect run(room).normal_loads == [1, 1, 1, 1]
}

test "watts that come to exactly the limit pass, though no one device draws whole milliamps" {
  full =
    two_strips + "voltage 120V\ndevice x 640W on a b\ndevice y 640W on a b\ndevice z 640W on a b\n"
  expect run(room_of(full)).passes()
  expect run(room_of(full)).peaks[strip_a].load == 16_000
  expect run(room_of(full + "device straw 1mA on a b")).findings[0]
    == overload(:node_fails(feed_a), strip_b, 16_001)
}

test "a thousandth of a milliamp too much is an overload" {
  // 1 W at 999 V is 1.001 mA.
  room = room_of(two_strips + "voltage 999V\ndevice x 15999mA on a b\ndevice y 1W on a b")
  expect run(room).findings[0] == overload(:node_fails(feed_a), strip_b, 16_001)
}

test "equipment that can go dark fails the layout, even if it draws nothing" {
  audit = run(room_of(two_strips + "device kvm 0A on a"))
  expect not audit.passes()
  expect audit.findings.all(finding => finding.dark == [0] and finding.overloads.is_empty())
  expect audit.findings.map(finding => finding.scenario)
    == [:node_fails(feed_a), :node_fails(strip_a), :supply_fails(0, :first)]
}

test "a standing overload isn't repeated under failures that don't add to it" {
  findings = run(room_of(two_strips + "device web 17A on a a")).findings
  expect findings.filter(finding => not finding.overloads.is_empty())
    == [overload(:normal, strip_a, 17_000)]
}

// A slow model, from the spec's words. It spreads power down from the feeds, and then adds the
// loads back up, from scratch for each failure. It keeps amps and watts apart until it reads a
// load. Floats hold these small halves exactly, and one division can't carry them past a whole
// number.
data Outcome { loads: List<F64>, dark: List<DeviceId> }

fn model_cords(device: Device) -> List<(Cord, NodeId)> {
  match device.cords {
    :single(only) => [(:first, only)]
    :dual(first, second) => [(:first, first), (:second, second)]
  }
}

fn model_outcome(room: Room, scenario: Scenario) -> Outcome {
  has_power = wiring.spread_power(room.nodes, if scenario is :node_fails(id) { id } else { none })
  var milliamps = List.filled(room.nodes.size, 0.0), watts = List.filled(room.nodes.size, 0.0)
  var dark = List<DeviceId>()
  for id, device in room.devices {
    working = model_cords(device)
      .filter(((cord, outlet)) => has_power[outlet] and scenario != :supply_fails(id, cord))
    if working.is_empty() { dark.push(id) }
    for (_, outlet) in working {
      match device.draw {
        :milliamps(amount) => milliamps[outlet] += F64(amount) / F64(working.size)
        :watts(amount) => watts[outlet] += F64(amount) / F64(working.size)
      }
    }
  }

  for id, node in reverse room.nodes {
    if wiring.inputs(node).first_where(input => has_power[input]) is some(source) {
      milliamps[source] += milliamps[id]
      watts[source] += watts[id]
    }
  }

  volts = room.voltage else return Outcome { loads: milliamps, dark }
  milliwatts =
    List.filled_by(room.nodes.size, id => milliamps[id] * F64(volts) + 1000.0 * watts[id])
  Outcome { loads: milliwatts.map(power => power / F64(volts)), dark }
}

fn model_accepts(room: Room, scenario: Scenario, device: DeviceId) -> Bool {
  top = room.devices[device].signed_off_up_to else return false
  var is_covered = List<Bool>()
  for id, node in room.nodes {
    is_covered.push(id == top or wiring.inputs(node).any(input => is_covered[input]))
  }

  match scenario {
    :normal => false
    :node_fails(node) => is_covered[node]
    :supply_fails(failed, _) => failed == device
  }
}

fn rounded_up(load: F64) -> Int {
  load.ceil().to_int() else panic("the model's loads are small")
}

fn model_audit(room: Room) -> Audit {
  var tried: List<Scenario> = [:normal]
  for id, _ in room.nodes { tried.push(:node_fails(id)) }
  for id, device in room.devices {
    for (cord, _) in model_cords(device) { tried.push(:supply_fails(id, cord)) }
  }

  normal = model_outcome(room, :normal).loads
  var peaks = List.filled(room.nodes.size, Peak { load: 0, scenario: :normal })
  var findings = List<Finding>(), accepted_failures = List.filled(room.devices.size, 0)
  for scenario in tried {
    outcome = model_outcome(room, scenario)
    var overloads = List<Reading>()
    for node, exact in outcome.loads {
      load = rounded_up(exact)
      if load > peaks[node].load { peaks[node] = Peak { load, scenario } }
      rating = wiring.rating_of(room.nodes[node]) else continue
      is_news = scenario == :normal or exact > normal[node]
      if is_news and load * 10_000 > rating * room.continuous.units {
        overloads.push(Reading { node, load })
      }
    }

    var dark = List<DeviceId>()
    for device in outcome.dark {
      if model_accepts(room, scenario, device) {
        accepted_failures[device] += 1
      } else {
        dark.push(device)
      }
    }

    if overloads.size + dark.size > 0 { findings.push(Finding { scenario, overloads, dark }) }
  }

  Audit { normal_loads: normal.map(rounded_up), peaks, findings, accepted_failures }
}

// With small numbers, loads often land on a limit or just beside it.
type Rating = Int where 0 <= it <= 60
type Amount = Int where 0 <= it <= 15

test "the audit matches a slow model" (
  continuous: figures.Percent,
  ratings_and_inputs: List<(Rating, Picks)>,
  voltage: figures.Volts?,
  plugs: List<(Amount, Bool, Picks)>,
  top_picks: List<u8?>,
) {
  var nodes = wiring.two_feeds()
  for (rating, picks) in ratings_and_inputs { wiring.add_node(edit nodes, "", rating, picks) }

  var devices = List<Device>()
  for (amount, is_in_watts, picks) in plugs {
    draw: Draw = if is_in_watts and voltage is not none {
      :watts(amount)
    } else {
      :milliamps(amount)
    }

    // A file can't plug a device into a feed, but a Room can.
    cords = wiring.pick_cords(picks, nodes, first_outlet: 0)
    devices.push(Device { name: "", draw, cords })
  }

  unsigned = Room(continuous, nodes, devices, voltage)
  expect run(unsigned) == model_audit(unsigned)

  // A device is signed off up to any one of the nodes whose failure leaves it dark.
  for id, edit device in devices {
    some(some(pick)) = top_picks.get(id) else continue
    device.signed_off_up_to = wiring.pick_top(pick, nodes, device)
  }

  signed = Room(continuous, nodes, devices, voltage)
  expect run(signed) == model_audit(signed)
}
