import ./fixtures { mistake_in, room_of }
import ./room { Device, Node }
import ./samples { Sample }

test "every kind of line is read" {
  file = """
    # A small room
    feeds A B

    breaker panel 100A from B  # the main panel
      breaker pdu#2 1500mA from panel
    device web 1.25A on panel pdu#2
    device kvm 0A on pdu#2 #panel
    transfer ats 15A from pdu#2 A
    accept kvm up to panel
    continuous 62.5%
    voltage 208V
    device gpu 1.04kW on ats
    """
  parsed = room_of(file)
  expect parsed.continuous == 62.5
  expect parsed.voltage == 208
  expect parsed.nodes == [
    Node { name: "A", kind: :feed },
    Node { name: "B", kind: :feed },
    Node { name: "panel", kind: :breaker(rating: 100_000, parent: 1) },
    Node { name: "pdu#2", kind: :breaker(rating: 1500, parent: 2) },
    Node { name: "ats", kind: :switch(rating: 15_000, preferred: 3, backup: 0) },
  ]
  expect parsed.devices == [
    Device { name: "web", draw: :milliamps(1250), cords: :dual(2, 3) },
    Device { name: "kvm", draw: :milliamps(0), cords: :single(3), signed_off_up_to: 2 },
    Device { name: "gpu", draw: :watts(1040), cords: :single(4) },
  ]
}

test "the room has every breaker and device of its file, with its figures and wiring" (
  sample: Sample,
  has_mark: Bool,
  has_last_line_feed: Bool,
) {
  described = samples.describe(sample)
  mark = if has_mark { "\u{feff}" } else { "" }
  ending = if has_last_line_feed { "\n" } else { "" }
  expect room_of("{mark}{described.file()}{ending}") == described.room
}

// Each of these is wrong wherever it stands in a sample.
table Slip      | line: Str {
  misspelled    | "devise new 1A on pdu pdu"
  capitalized   | "Device new 1A on pdu pdu"
  no_outlet     | "device new 1A on"
  third_cord    | "device new 1A on pdu pdu pdu"
  wrong_word    | "device new 1A from pdu"
  no_unit       | "device new 1 on pdu pdu"
  too_fine      | "device new 0.0005A on pdu pdu"
  unknown_cord  | "device new 1A on pdu nowhere"
  into_feed     | "device new 1A on A"
  extra_word    | "breaker new 1A from A B"
  negative      | "breaker new -1A from A"
  own_parent    | "breaker new 1A from new"
  one_input     | "transfer new 1A from A"
  third_input   | "transfer new 1A from A B A"
  own_backup    | "transfer new 1A from A new"
  feed_name     | "breaker B 1A from A"
  no_device     | "accept new up to A"
  third_feed    | "feeds C D E"
  no_percent    | "continuous 80"
  no_volts      | "voltage 208"
  half_a_watt   | "device new 0.5W on pdu pdu"
  watt_breaker  | "breaker new 4kW from A"
  watt_switch   | "transfer new 4000W from A B"
  hidden_device | "# note\rdevice new 1A on pdu pdu"
}

test "a wrong line is refused wherever it is" (sample: Sample, position: u8) {
  lines = samples.describe(sample).lines
  at = Int(position) % (lines.size + 1)
  for slip in Slip.all {
    var spoiled = copy lines
    spoiled.insert(at, slip.line)
    expect mistake_in(spoiled.join("\n"))?.place?.line == at + 1
  }
}
