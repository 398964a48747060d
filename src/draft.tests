import ./fixtures { mistake_in, on_line, one_strip, room_of }
import ./mistakes { Mistake }
import ./samples { Sample }
import ./wiring

// The statements

test "a wrong line is refused, with its number" {
  cases: List<(Text, Problem)> = [
    ("server s 1A on a", :unknown_statement("server")),
    ("voltage", :malformed(:voltage)),
    ("voltage 208 V", :malformed(:voltage)),
    ("voltage 1001V", :bad_voltage("1001V")),
    ("feeds C", :malformed(:feeds)),
    ("breaker b 20 A from B", :malformed(:breaker)),
    ("transfer t 15A from a", :malformed(:transfer)),
    ("transfer t 15 from A B", :bad_current("15")),
    ("device s 1A on", :malformed(:device)),
    ("device s 1A on a a a", :malformed(:device)),
    ("feeds C D", :repeated(:feeds)),
    ("continuous 90%", :repeated(:continuous)),
    ("breaker b 20 from B", :bad_current("20")),
    ("device s -1A on a", :bad_current("-1A")),
    ("device s 1.0004A on a", :bad_current("1.0004A")),
    ("device s 1A on a B", :plugged_into_feed("B")),
  ]
  for (line, problem) in cases { expect mistake_in(one_strip + line) == on_line(4, problem) }
}

test "the fraction and the feeds have no defaults" {
  expect mistake_in(each("", "feeds A B"))
    == Mistake { place: none, problem: :missing(:continuous) }
  expect mistake_in("continuous 80%") == Mistake { place: none, problem: :missing(:feeds) }
  expect mistake_in("continuous 0.8") == on_line(1, :bad_percent("0.8"))
}

test "no statement can be given twice" (sample: Sample) {
  described = samples.describe(sample)
  for line in described.lines {
    if line.is_blank() or line.trim().starts_with("#") { continue }
    expect mistake_in("{described.file()}\n{line}")?.place?.line == described.lines.size + 1
  }
}

// Sign-offs

test "a sign-off has to name a device, and a failure that leaves it dark" {
  file = one_strip + """
    transfer ats 15A from a B
    device kvm 1A on ats
    device web 1A on a ats
    device tape 1A on a
    accept tape up to a

    """
  cases: List<(Text, Problem)> = [
    ("accept kvm", :malformed(:accept)),
    ("accept kvm up to ats a", :malformed(:accept)),
    ("accept a up to A", :unknown_device("a")),
    ("accept new up to a\ndevice new 1A on a", :unknown_device("new")),
    ("accept kvm up to kvm", :unknown_source("kvm")),
    ("accept kvm up to b\nbreaker b 1A from B", :unknown_source("b")),
    ("accept tape up to A", :signed_off_twice("tape")),
    ("accept kvm up to a", :stale_sign_off("kvm", "a")),
    ("accept kvm up to B\nnonsense", :stale_sign_off("kvm", "B")),
    ("accept web up to a", :stale_sign_off("web", "a")),
    ("accept web up to ats", :stale_sign_off("web", "ats")),
  ]
  for (line, problem) in cases { expect mistake_in(file + line) == on_line(9, problem) }
}

test "a sign-off is refused exactly if its failure leaves the device powered" (sample: Sample) {
  described = samples.describe(sample)
  nodes = described.room.nodes
  device = described.room.devices.last_where(listed => listed.signed_off_up_to is none) else return
  for top, node in nodes {
    mistake = mistake_in("{described.file()}\naccept {device.name} up to {node.name}")
    if wiring.goes_dark(nodes, device, top) {
      expect mistake is none
    } else {
      expect mistake == on_line(described.lines.size + 1, :stale_sign_off(device.name, node.name))
    }
  }
}

// Watts and the voltage

test "a room has one voltage or none" {
  expect room_of(one_strip).voltage is none
  expect mistake_in(one_strip + "voltage 208V\n" + each("voltage 208V", "voltage 240V"))
    == on_line(5, :repeated(:voltage))
}

test "a draw in watts needs a voltage above it, even if it's nothing" {
  draw = each("520W", "1.04kW", "0W")
  expect mistake_in("{one_strip}device s {draw} on a\n{each("", "voltage 208V")}")
    == on_line(4, :no_voltage)
}

test "without its voltage line, a file is refused at its first draw in watts" (sample: Sample) {
  described = samples.describe(sample)
  lines = described.lines.filter(line => not line.trim().starts_with("voltage"))
  file = lines.join("\n")
  if lines.find_where(line => line.contains("W")) is some(at) {
    expect mistake_in(file) == on_line(at + 1, :no_voltage)
  } else {
    room = described.room
    expect room_of(file) == Room(room.continuous, room.nodes, room.devices)
  }
}

test "a wrong power is refused" {
  draw = each("350.5W", "1.0405kW", "-1W", "520w", "1KW")
  expect mistake_in("{one_strip}voltage 208V\ndevice s {draw} on a") == on_line(5, :bad_power(draw))
}

test "any draw in volt-amps is refused, with advice that works" (sample: Sample, volt_amps: u32) {
  described = samples.describe(sample)
  file = "{described.file()}\nbreaker strip 1A from A\n"
  in_thousands = samples.in_amps(volt_amps)
  for figure in ["{volt_amps}", "{volt_amps}.5", "{in_thousands}k", "{in_thousands}K"] {
    for unit in ["VA", "Va", "vA", "va"] {
      expect mistake_in("{file}device new {figure}{unit} on strip")
        == on_line(described.lines.size + 2, :in_volt_amps("{figure}{unit}"))
    }
  }

  voltage = if described.room.voltage is none { "voltage 208V\n" } else { "" }
  for draw in ["{volt_amps}W", "{in_thousands}kW"] {
    mended = room_of("{file}{voltage}device new {draw} on strip")
    expect mended.devices.last()?.draw == :watts(volt_amps)
  }
}

test "a rating in volt-amps is told to be a current, since it can't be in watts" {
  line = each("breaker b 5kVA from B", "transfer t 5kVA from A B")
  expect mistake_in(one_strip + line) == on_line(4, :bad_current("5kVA"))
}

// The limit on the total draw

test "draws that are too large to add up are refused" {
  file = one_strip + "device s 4611686018427387903mA on a\n"
  expect mistake_in(file) is none
  expect mistake_in(file + "device t 1mA on a") == on_line(5, :too_much_draw)
}

test "a voltage doesn't move that limit, wherever it's given" {
  large = "device s 4611686018427387902mA on a\n"
  file = one_strip + each("voltage 1000V\n{large}", "{large}voltage 1000V\n")
  expect mistake_in("{file}device t {each("1mA", "1W")} on a") is none
  expect mistake_in("{file}device t {each("2mA", "2W", "9223372036854775807W")} on a")
    == on_line(6, :too_much_draw)
}
