import ./fixtures { room_of }
import ./samples { Sample }

const start = "continuous 80%\nfeeds A B\nbreaker a 20A from A\n"

fn complaint(file: [u8]) -> Text {
  _ = room_of(file) catch mistake { return mistake.message(["room.txt"]) }
  "accepted"
}

test "every kind of line is read" {
  file = """
    # A small room
    feeds A B

    breaker panel 100A from B  # the main panel
      breaker pdu#2 1500mA from panel
    device web 1.25A on panel pdu#2
    device kvm 0A on pdu#2 #panel
    transfer ats 15A from pdu#2 A
    accept kvm up to panel
    continuous 62.5%
    voltage 208V
    device gpu 1.04kW on ats
    """
  parsed = room_of(file)
  expect parsed.continuous == 62.5
  expect parsed.voltage == 208
  expect parsed.nodes == [
    Node { name: "A" },
    Node { name: "B" },
    Node { name: "panel", breaker: Breaker { parent: 1, rating: 100_000 } },
    Node { name: "pdu#2", breaker: Breaker { parent: 2, rating: 1500 } },
    Node { name: "ats", breaker: Breaker { parent: 3, rating: 15_000, backup: 0 } },
  ]
  expect parsed.devices == [
    Device { name: "web", draw: :milliamps(1250), cords: :dual(2, 3) },
    Device { name: "kvm", draw: :milliamps(0), cords: :single(3), accepted_up_to: 2 },
    Device { name: "gpu", draw: :watts(1040), cords: :single(4) },
  ]
}

test "a byte-order mark, CR LF and tabs make no difference" {
  expect room_of("\u{feff}" + start.replace("\n", "\r\n").replace(" ", "\t")) == room_of(start)
}

test "a comment can't swallow a device that an editor shows on the next line" {
  line_break = each("\r", "\u{b}", "\u{c}", "\u{85}", "\u{2028}", "\u{2029}")
  before = each("# Rack 2", "device web 1A on a a # new", "# Rack 2\u{a0}")
  expect complaint("{start}{before}{line_break}device gpu 99A on a a\n")
    == "line 4: there's a line break here other than LF or CR LF"
}

test "a stray CR or a page break makes no difference at either end of a line" {
  expect room_of(start.replace("\n", each("\r\r\n", "\n\r", "\n\u{c}"))) == room_of(start)
}

test "a wrong line is refused, with its number" {
  not_current = "isn't a current such as 16A, 1.25A or 1250mA, "
    + "in whole milliamps from 0 to 4611686018427387903"
  cases: List<(Text, Text)> = [
    (
      "server s 1A on a",
      "expected continuous, voltage, feeds, breaker, transfer, device or accept, but found `server`",
    ),
    ("voltage", "expected `voltage VOLTAGE`"),
    ("voltage 208 V", "expected `voltage VOLTAGE`"),
    ("voltage 1001V", "`1001V` isn't a voltage such as 208V, in whole volts from 1 to 1000"),
    ("feeds C", "expected `feeds NAME NAME`"),
    ("breaker b 20 A from B", "expected `breaker NAME RATING from PARENT`"),
    ("transfer t 15A from a", "expected `transfer NAME RATING from PREFERRED BACKUP`"),
    ("transfer a 15A from A B", "the name `a` is already taken"),
    ("transfer t 15 from A B", "`15` {not_current}"),
    (
      "transfer t 15A from a t",
      "no feed, breaker or transfer switch named `t` comes before this line",
    ),
    ("device s 1A on", "expected `device NAME DRAW on BREAKER [BREAKER]`"),
    ("device s 1A on a a a", "expected `device NAME DRAW on BREAKER [BREAKER]`"),
    ("feeds C D", "there's already a `feeds` line"),
    ("continuous 90%", "there's already a `continuous` line"),
    ("breaker b 20 from B", "`20` {not_current}"),
    ("device s -1A on a", "`-1A` {not_current}"),
    ("device s 1.0004A on a", "`1.0004A` {not_current}"),
    ("device s\u{1b}[2J 1A on a", "a name can't contain a control character"),
    ("device s\u{7f} 1A on a", "a name can't contain a control character"),
    ("breaker a 20A from B", "the name `a` is already taken"),
    ("device B 1A on a", "the name `B` is already taken"),
    (
      "breaker b 20A from b",
      "no feed, breaker or transfer switch named `b` comes before this line",
    ),
    ("device s 1A on a b", "no feed, breaker or transfer switch named `b` comes before this line"),
    ("device s 1A on a B", "`B` is a feed, and a device has to plug into a breaker"),
  ]
  for (line, message) in cases { expect complaint(start + line) == "line 4: {message}" }
  expect complaint(concat([start, [0xff]])) == "line 4: this isn't UTF-8 text"
}

// Each range has its first and last code point.
const invisible_ranges: List<(u32, u32)> = [
  (0xa0, 0xa0),
  (0xad, 0xad),
  (0x2000, 0x200f),
  (0x202f, 0x202f),
  (0x205f, 0x206f),
  (0x3000, 0x3000),
  (0xfeff, 0xfeff),
]

fn char_of(code: u32) -> Char { Char.of(code) else panic("not a character") }

// Returns a line for each place where a name is declared or used.
fn lines_that_name(name: Str) -> List<Text> {
  [
    "breaker {name} 1A from a",
    "breaker b 1A from {name}",
    "transfer {name} 1A from a B",
    "transfer t 1A from {name} B",
    "transfer t 1A from B {name}",
    "device {name} 1A on a",
    "device t 1A on {name}",
    "device t 1A on {name} a",
    "device t 1A on a {name}",
    "accept {name} up to a",
    "accept s up to {name}",
  ]
}

test "an invisible character is a mistake anywhere in any name, but not in a comment" {
  file = start + "device s 1A on a\n"
  (first, last) = each(invisible_ranges)
  for code in first..=last {
    char = char_of(code)
    for (before, after) in [("", "a"), ("a", ""), ("ü", "1"), ("", "")] {
      name = "{before}{char}{after}"
      message =
        "the name `{before}<U+{code.hex(4).upper_ascii()}>{after}` has an invisible character"
      for line in lines_that_name(name) { expect complaint(file + line) == "line 5: {message}" }
      expect complaint("feeds {name} B") == "line 1: {message}"
      expect complaint("feeds A {name}") == "line 1: {message}"
    }

    expect room_of("#{char}\n{file.replace("\n", " # a{char}\n")}") == room_of(file)
  }
}

test "the characters next to the invisible ones are allowed, unless they're controls" {
  (first, last) = each(invisible_ranges)
  code = each(first - 1, last + 1)
  expect complaint("{start}breaker a{char_of(code)} 1A from a")
    == if code is 0x9f | 0x202e {
      "line 4: a name can't contain a control character"
    } else {
      "accepted"
    }
}

test "names that only look alike are different names" {
  names = ["\u{430}", "\u{e4}", "a\u{308}"]
  expect room_of(start + names.map(name => "breaker {name} 1A from a").join("\n")).nodes.size == 6
}

test "a device can't be listed twice, or supply anything" {
  file = start + "device s 1A on a\n"
  expect complaint(file + "device s 1A on a") == "line 5: the name `s` is already taken"
  expect complaint(file + each("device t 1A on s", "breaker t 1A from s", "transfer t 1A from a s"))
    == "line 5: no feed, breaker or transfer switch named `s` comes before this line"
}

test "a sign-off has to name a device, and a failure that leaves it dark" {
  file = start + """
    transfer ats 15A from a B
    device kvm 1A on ats
    device web 1A on a ats
    device tape 1A on a
    accept tape up to a

    """
  no_risk = "fails, so there's no such risk to accept"
  no_source = "no feed, breaker or transfer switch named"
  cases: List<(Text, Text)> = [
    ("accept kvm", "expected `accept DEVICE up to NAME`"),
    ("accept kvm up to ats a", "expected `accept DEVICE up to NAME`"),
    ("accept a up to A", "no device named `a` comes before this line"),
    ("accept new up to a\ndevice new 1A on a", "no device named `new` comes before this line"),
    ("accept kvm up to kvm", "{no_source} `kvm` comes before this line"),
    ("accept kvm up to b\nbreaker b 1A from B", "{no_source} `b` comes before this line"),
    ("accept tape up to A", "there's already an `accept` line for `tape`"),
    ("accept kvm up to a", "`kvm` doesn't go dark when `a` {no_risk}"),
    ("accept kvm up to B\nnonsense", "`kvm` doesn't go dark when `B` {no_risk}"),
    ("accept web up to a", "`web` doesn't go dark when `a` {no_risk}"),
    ("accept web up to ats", "`web` doesn't go dark when `ats` {no_risk}"),
  ]
  for (line, message) in cases { expect complaint(file + line) == "line 9: {message}" }
}

test "a sign-off is refused exactly if its failure leaves the device powered" (sample: Sample) {
  described = samples.describe(sample)
  nodes = described.room.nodes
  device = described.room.devices.last_where(listed => listed.accepted_up_to is none) else return
  for top, node in nodes {
    answer = complaint("{described.file()}\naccept {device.name} up to {node.name}")
    if samples.goes_dark(nodes, device, top) {
      expect answer == "accepted"
    } else {
      expect answer.starts_with("line {described.lines.size + 1}: `{device.name}` doesn't go dark")
    }
  }
}

test "the fraction and the feeds have no defaults" {
  expect complaint(each("", "feeds A B")) == "the file needs a line `continuous PERCENT`"
  expect complaint("continuous 80%") == "the file needs a line `feeds NAME NAME`"
  expect complaint("continuous 0.8")
    == "line 1: `0.8` isn't a percentage from 0.01% to 100%, with at most two decimals"
}

test "a room has one voltage or none" {
  expect room_of(start).voltage is none
  expect complaint(start + "voltage 208V\n" + each("voltage 208V", "voltage 240V"))
    == "line 5: there's already a `voltage` line"
}

test "a draw in watts needs a voltage above it, even if it's nothing" {
  draw = each("520W", "1.04kW", "0W")
  expect complaint("{start}device s {draw} on a\n{each("", "voltage 208V")}")
    == "line 4: a draw in watts needs a `voltage` line above it"
}

test "a wrong power is refused" {
  draw = each("350.5W", "1.0405kW", "-1W", "520w", "1KW")
  expect complaint("{start}voltage 208V\ndevice s {draw} on a")
    == "line 5: `{draw}` isn't a power such as 520W or 1.04kW, "
      + "in whole watts from 0 to 9223372036854775807"
}

test "any draw in volt-amps is refused, with advice that works" (sample: Sample, volt_amps: u32) {
  described = samples.describe(sample)
  file = "{described.file()}\nbreaker strip 1A from A\n"
  in_thousands = samples.in_amps(volt_amps)
  for figure in ["{volt_amps}", "{volt_amps}.5", "{in_thousands}k", "{in_thousands}K"] {
    for unit in ["VA", "Va", "vA", "va"] {
      expect complaint("{file}device new {figure}{unit} on strip")
        == "line {described.lines.size + 2}: in place of `{figure}{unit}`, "
          + "write the volt-amps figure with W or kW as the unit, and not the datasheet's watts"
    }
  }

  voltage = if described.room.voltage is none { "voltage 208V\n" } else { "" }
  for draw in ["{volt_amps}W", "{in_thousands}kW"] {
    mended = room_of("{file}{voltage}device new {draw} on strip")
    expect mended.devices.last()?.draw == :watts(volt_amps)
  }
}

test "a rating in volt-amps is told to be a current, since it can't be in watts" {
  line = each("breaker b 5kVA from B", "transfer t 5kVA from A B")
  expect complaint(start + line).starts_with("line 4: `5kVA` isn't a current such as 16A")
}

test "draws that are too large to add up are refused" {
  file = start + "device s 4611686018427387903mA on a\n"
  expect complaint(file) == "accepted"
  expect complaint(file + "device t 1mA on a")
    == "line 5: the draws add up to more than 4611686018427387903mA"
}

test "a voltage doesn't move that limit, wherever it's given" {
  large = "device s 4611686018427387902mA on a\n"
  file = start + each("voltage 1000V\n{large}", "{large}voltage 1000V\n")
  expect complaint("{file}device t {each("1mA", "1W")} on a") == "accepted"
  expect complaint("{file}device t {each("2mA", "2W", "9223372036854775807W")} on a")
    == "line 6: the draws add up to more than 4611686018427387903mA"
}

test "the room has every breaker and device of its file, with its figures and wiring" (
  sample: Sample,
  has_mark: Bool,
  has_last_line_feed: Bool,
) {
  described = samples.describe(sample)
  mark = if has_mark { "\u{feff}" } else { "" }
  ending = if has_last_line_feed { "\n" } else { "" }
  expect room_of("{mark}{described.file()}{ending}") == described.room
}

// Each of these is wrong wherever it stands in a sample.
table Slip      | line: Str {
  misspelled    | "devise new 1A on pdu pdu"
  capitalized   | "Device new 1A on pdu pdu"
  no_outlet     | "device new 1A on"
  third_cord    | "device new 1A on pdu pdu pdu"
  wrong_word    | "device new 1A from pdu"
  no_unit       | "device new 1 on pdu pdu"
  too_fine      | "device new 0.0005A on pdu pdu"
  unknown_cord  | "device new 1A on pdu nowhere"
  into_feed     | "device new 1A on A"
  extra_word    | "breaker new 1A from A B"
  negative      | "breaker new -1A from A"
  own_parent    | "breaker new 1A from new"
  one_input     | "transfer new 1A from A"
  third_input   | "transfer new 1A from A B A"
  own_backup    | "transfer new 1A from A new"
  feed_name     | "breaker B 1A from A"
  no_device     | "accept new up to A"
  third_feed    | "feeds C D E"
  no_percent    | "continuous 80"
  no_volts      | "voltage 208"
  half_a_watt   | "device new 0.5W on pdu pdu"
  watt_breaker  | "breaker new 4kW from A"
  watt_switch   | "transfer new 4000W from A B"
  hidden_device | "# note\rdevice new 1A on pdu pdu"
}

test "a wrong line is refused wherever it is" (sample: Sample, position: u8) {
  lines = samples.describe(sample).lines
  at = Int(position) % (lines.size + 1)
  for slip in Slip.all {
    var spoiled = copy lines
    spoiled.insert(at, slip.line)
    expect complaint(spoiled.join("\n")).starts_with("line {at + 1}: ")
  }
}

test "no statement can be given twice" (sample: Sample) {
  described = samples.describe(sample)
  for line in described.lines {
    if line.is_blank() or line.trim().starts_with("#") { continue }
    expect complaint("{described.file()}\n{line}").starts_with("line {described.lines.size + 1}: ")
  }
}

test "without its voltage line, a file is refused at its first draw in watts" (sample: Sample) {
  described = samples.describe(sample)
  lines = described.lines.filter(line => not line.trim().starts_with("voltage"))
  file = lines.join("\n")
  if lines.find_where(line => line.contains("W")) is some(at) {
    expect complaint(file) == "line {at + 1}: a draw in watts needs a `voltage` line above it"
  } else {
    room = described.room
    expect room_of(file) == Room(room.continuous, room.nodes, room.devices)
  }
}
