// Makes up rooms for the tests, each with a file that describes it. The room is built directly, and
// nothing here calls the code that reads or writes a figure.
import ./figures { Draw, Percent, Volts }
import ./room { Device, Node, Room, feed_count }
import ./wiring { Picks }

// With small figures, loads often land on a limit or just beside it.
type Small = Int where 0 <= it <= 60
type Figure = small(Small) | whole_amps(Small) | large(u32)

// A u8 picks one of the nodes above the line, or first a device, for `accept`.
type Entry =
  | breaker(Figure, u8)
  | transfer(Figure, u8, u8)
  | single(Figure, u8)
  | dual(Figure, u8, u8)
  | accept(u8, u8)
  | voltage(Volts)
  | nothing

// Names that a careless reader could confuse with each other, with a keyword or with a figure.
table Stem | word: Str {
  lower    | "pdu"
  upper    | "PDU"
  hashed   | "pdu#"
  accented | "pdü"
  on       | "on"
  keyword  | "device"
  figure   | "1A"
}

table Style | indent: Str | gap: Str | ending: Str {
  plain     | ""          | " "      | ""
  spacious  | "  "        | "   "    | " "
  tabbed    | "\t"        | "\t"     | "\r"
  noted     | ""          | " "      | " # device spare 1A on A B"
  tagged    | ""          | " "      | "\t#pdu"
}

data Line { entry: Entry, stem: Stem, style: Style, has_large_unit: Bool, is_in_watts: Bool }

pub data Sample { continuous: Percent, continuous_at: u8, lines: List<Line> }

// `lines` have no line feeds.
pub data Described { room: Room, lines: List<Text> }

pub fn Described.file(self) -> Text { @lines.join("\n") }

pub fn describe(sample: Sample) -> Described {
  var nodes = wiring.two_feeds(), devices = List<Device>()
  var lines: List<Text> = ["feeds A B"], names = Set<Text>()
  var voltage: Volts? = none
  for line in sample.lines {
    name = if names.has(line.stem.word) {
      "{line.stem.word}{names.size}"
    } else {
      "{line.stem.word}"
    }

    names.add(name)
    var words = List<Text>()
    if line.entry.as_node() is some((figure, picks)) {
      wiring.add_node(edit nodes, name, figure.milliamps(), picks)
      keyword = if picks.1 is none { "breaker" } else { "transfer" }
      words = [keyword, name, line.spell(figure.milliamps()), "from"]
      for input in wiring.inputs(nodes[nodes.size - 1]) { words.push(nodes[input].name) }
    } else if line.entry is :accept(device_pick, top_pick) and not devices.is_empty() {
      edit device = devices[Int(device_pick) % devices.size]
      if device.signed_off_up_to is none and wiring.pick_top(top_pick, nodes, device) is some(top) {
        words = ["accept", device.name, "up", "to", nodes[top].name]
        device.signed_off_up_to = top
      }
    } else if line.entry is :voltage(volts) and voltage is none {
      words = ["voltage", "{volts}V"]
      voltage = volts
    } else if plug_in(name, line, nodes, voltage) is some(device) {
      words = ["device", name, line.spell_draw(device.draw), "on"]
      for outlet in wiring.outlets(device) { words.push(nodes[outlet].name) }
      devices.push(device)
    }

    lines.push("{line.style.indent}{words.join(line.style.gap)}{line.style.ending}")
  }

  hundredths = sample.continuous.units
  lines.insert(
    Int(sample.continuous_at) % (lines.size + 1),
    "continuous {hundredths / 100}.{(hundredths % 100).zero_pad(2)}%",
  )
  Described { room: Room(sample.continuous, nodes, devices, voltage), lines }
}

fn Entry.as_node(self) -> (Figure, Picks)? {
  match self {
    :breaker(figure, parent) => (figure, (parent, none))
    :transfer(figure, preferred, backup) => (figure, (preferred, backup))
    else => none
  }
}

fn Entry.as_device(self) -> (Figure, Picks)? {
  match self {
    :single(figure, only) => (figure, (only, none))
    :dual(figure, first, second) => (figure, (first, second))
    else => none
  }
}

// Returns none if the entry isn't a device, or there are only feeds to plug it into so far.
fn plug_in(name: Str, line: Line, nodes: [Node], voltage: Volts?) -> Device? {
  if nodes.size <= feed_count { return none }
  (figure, picks) = try line.entry.as_device()
  cords = wiring.pick_cords(picks, nodes, first_outlet: feed_count)
  Device { name, draw: line.draw(figure, voltage), cords }
}

fn Figure.milliamps(self) -> Int {
  match self {
    :small(milliamps) => milliamps
    :whole_amps(amps) => 1000 * amps
    :large(milliamps) => milliamps
  }
}

// A draw in watts takes the figure's number, as though its milliamps were watts.
fn Line.draw(self, figure: Figure, voltage: Volts?) -> Draw {
  amount = figure.milliamps()
  if @is_in_watts and voltage is not none { :watts(amount) } else { :milliamps(amount) }
}

fn Line.spell(self, milliamps: Int) -> Text {
  if not @has_large_unit { return "{milliamps}mA" }
  if milliamps % 1000 == 0 { "{milliamps / 1000}A" } else { "{in_amps(milliamps)}A" }
}

fn Line.spell_draw(self, draw: Draw) -> Text {
  match draw {
    :milliamps(milliamps) => @spell(milliamps)
    :watts(watts) if @has_large_unit => "{watts / 1000}.{(watts % 1000).zero_pad(3)}kW"
    :watts(watts) => "{watts}W"
  }
}

pub fn in_amps(milliamps: Int) -> Text {
  sign = if milliamps < 0 { "-" } else { "" }
  "{sign}{milliamps.abs() / 1000}.{(milliamps.abs() % 1000).zero_pad(3)}"
}
