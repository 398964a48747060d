// Makes up rooms for the tests, each with a file that describes it. The room is built directly, and
// nothing here calls the code that reads or writes a figure.
import ./figures { Draw, Percent, Volts }
import ./room { Breaker, Cords, Device, Node, NodeId, Room, feed_count }

// With small figures, loads often land on a limit or just beside it.
type Small = Int where 0 <= it <= 60
type Figure = small(Small) | whole_amps(Small) | large(u32)

// A u8 picks one of the nodes above the line, or first a device, for `accept`.
type Entry =
  | breaker(Figure, u8)
  | transfer(Figure, u8, u8)
  | single(Figure, u8)
  | dual(Figure, u8, u8)
  | accept(u8, u8)
  | voltage(Volts)
  | nothing

// Names that a careless reader could confuse with each other, with a keyword or with a figure.
table Stem | word: Str {
  lower    | "pdu"
  upper    | "PDU"
  hashed   | "pdu#"
  accented | "pdü"
  on       | "on"
  keyword  | "device"
  figure   | "1A"
}

table Style | indent: Str | gap: Str | ending: Str {
  plain     | ""          | " "      | ""
  spacious  | "  "        | "   "    | " "
  tabbed    | "\t"        | "\t"     | "\r"
  noted     | ""          | " "      | " # device spare 1A on A B"
  tagged    | ""          | " "      | "\t#pdu"
}

data Line { entry: Entry, stem: Stem, style: Style, has_large_unit: Bool, is_in_watts: Bool }

pub data Sample { continuous: Percent, continuous_at: u8, lines: List<Line> }

// `lines` have no line feeds.
pub data Described { room: Room, lines: List<Text> }

pub fn Described.file(self) -> Text { @lines.join("\n") }

pub fn describe(sample: Sample) -> Described {
  var nodes: List<Node> = [Node { name: "A" }, Node { name: "B" }], devices = List<Device>()
  var lines: List<Text> = ["feeds A B"], names = Set<Text>()
  var voltage: Volts? = none
  for line in sample.lines {
    name = if names.has(line.stem.word) {
      "{line.stem.word}{names.size}"
    } else {
      "{line.stem.word}"
    }

    names.add(name)
    var words = List<Text>()
    if line.entry is :breaker(figure, pick) {
      breaker = Breaker { rating: figure.milliamps(), parent: Int(pick) % nodes.size }
      words = ["breaker", name, line.spell(breaker.rating), "from", nodes[breaker.parent].name]
      nodes.push(Node { name, breaker })
    } else if line.entry is :transfer(figure, first, second) {
      preferred = Int(first) % nodes.size
      backup = Int(second) % nodes.size
      breaker = Breaker { rating: figure.milliamps(), parent: preferred, backup }
      words = ["transfer", name, line.spell(breaker.rating), "from"]
      words += [nodes[preferred].name, nodes[backup].name]
      nodes.push(Node { name, breaker })
    } else if line.entry is :accept(device_pick, top_pick) and not devices.is_empty() {
      edit device = devices[Int(device_pick) % devices.size]
      if device.accepted_up_to is none and pick_top(top_pick, nodes, device) is some(top) {
        words = ["accept", device.name, "up", "to", nodes[top].name]
        device.accepted_up_to = top
      }
    } else if line.entry is :voltage(volts) and voltage is none {
      words = ["voltage", "{volts}V"]
      voltage = volts
    } else if plug_in(name, line, nodes.size, voltage) is some(device) {
      words = ["device", name, line.spell_draw(device.draw), "on"]
      for outlet in outlets(device) { words.push(nodes[outlet].name) }
      devices.push(device)
    }

    lines.push("{line.style.indent}{words.join(line.style.gap)}{line.style.ending}")
  }

  hundredths = sample.continuous.units
  lines.insert(
    Int(sample.continuous_at) % (lines.size + 1),
    "continuous {hundredths / 100}.{(hundredths % 100).zero_pad(2)}%",
  )
  Described { room: Room(sample.continuous, nodes, devices, voltage), lines }
}

// Returns none if the entry isn't a device, or there's no breaker to plug it into yet.
fn plug_in(name: Str, line: Line, node_count: Int, voltage: Volts?) -> Device? {
  if node_count <= feed_count { return none }
  match line.entry {
    :single(figure, only) => Device {
      name,
      draw: line.draw(figure, voltage),
      cords: :single(pick_breaker(only, node_count)),
    }
    :dual(figure, first, second) => {
      cords: Cords = :dual(pick_breaker(first, node_count), pick_breaker(second, node_count))
      Device { name, draw: line.draw(figure, voltage), cords }
    }
    :breaker(_, _) | :transfer(_, _, _) | :accept(_, _) | :voltage(_) | :nothing => none
  }
}

fn pick_breaker(pick: u8, node_count: Int) -> NodeId {
  feed_count + Int(pick) % (node_count - feed_count)
}

// Picks one of the nodes whose failure leaves a device dark, if there are any.
fn pick_top(pick: u8, nodes: [Node], device: Device) -> NodeId? {
  var tops = List<NodeId>()
  for node in 0..nodes.size {
    if goes_dark(nodes, device, node) { tops.push(node) }
  }

  if tops.is_empty() { none } else { tops[Int(pick) % tops.size] }
}

pub fn goes_dark(nodes: [Node], device: Device, failed: NodeId) -> Bool {
  var has_power = List<Bool>()
  for id, node in nodes {
    is_supplied = match node.breaker {
      none => true
      some(breaker) =>
        has_power[breaker.parent] or (breaker.backup is some(other) and has_power[other])
    }

    has_power.push(is_supplied and id != failed)
  }

  not outlets(device).any(outlet => has_power[outlet])
}

pub fn outlets(device: Device) -> List<NodeId> {
  match device.cords {
    :single(only) => [only]
    :dual(first, second) => [first, second]
  }
}

fn Figure.milliamps(self) -> Int {
  match self {
    :small(milliamps) => milliamps
    :whole_amps(amps) => 1000 * amps
    :large(milliamps) => milliamps
  }
}

// A draw in watts takes the figure's number, as though its milliamps were watts.
fn Line.draw(self, figure: Figure, voltage: Volts?) -> Draw {
  amount = figure.milliamps()
  if @is_in_watts and voltage is not none { :watts(amount) } else { :milliamps(amount) }
}

fn Line.spell(self, milliamps: Int) -> Text {
  if not @has_large_unit { return "{milliamps}mA" }
  if milliamps % 1000 == 0 { "{milliamps / 1000}A" } else { "{in_amps(milliamps)}A" }
}

fn Line.spell_draw(self, draw: Draw) -> Text {
  match draw {
    :milliamps(milliamps) => @spell(milliamps)
    :watts(watts) if @has_large_unit => "{watts / 1000}.{(watts % 1000).zero_pad(3)}kW"
    :watts(watts) => "{watts}W"
  }
}

pub fn in_amps(milliamps: Int) -> Text {
  sign = if milliamps < 0 { "-" } else { "" }
  "{sign}{milliamps.abs() / 1000}.{(milliamps.abs() % 1000).zero_pad(3)}"
}
