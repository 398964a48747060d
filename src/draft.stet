// Builds a room one line at a time, and refuses a line that doesn't fit what came before.
import ./current { TotalDraw }
import ./figures { Draw, Milliamps, Percent, Volts }
import ./lifelines { Lifelines }
import ./lines
import ./mistakes { Problem, Statement }
import ./names { Names }
import ./room { Cords, Device, Kind, Node, NodeId, Room }
import ./syntax { Words }

// The part of a room that has been read so far.
pub type Draft {
  continuous: Percent? = none,
  voltage: Volts? = none,
  nodes: List<Node> = [],
  devices: List<Device> = [],
  names: Names = Names(),
  total_draw: TotalDraw = TotalDraw(),
  lifelines: Lifelines = Lifelines(),  // Only an `accept` line brings these up to date.
}
  claim every id, node in @nodes { @names.declared.get(node.name) == :node(id) }
  claim every id, device in @devices { @names.declared.get(device.name) == :device(id) }
  claim @devices.all_distinct(device => device.name)
  claim every name, named in @names.declared {
    match named {
      :node(id) => syntax.names(@nodes, name, id)
      :device(id) => id < @devices.size and @devices[id].name == name
    }
  }
  claim @lifelines.are_true_of(@nodes)
  claim every device in @devices { not device.has_stale_sign_off(@nodes) }
  claim every device in @devices { device.draw is :milliamps(_) or @voltage is not none }

pub fn Draft.new() -> Draft { Draft {} }

pub spec fn Draft.matches(self, statements: [Words]) -> Bool {
  syntax.match_up(statements, @continuous, @voltage, @nodes, @devices)
}

// Says that this is `before` with what one statement adds, and no other change.
pub spec fn Draft.follows(self, before: Draft, statement: Words) -> Bool {
  has_continuous = if syntax.begins(statement, "continuous") {
    before.continuous is none
      and @continuous is some(percent)
      and syntax.states_continuous(statement, percent)
  } else {
    @continuous == before.continuous
  }

  has_voltage = if syntax.begins(statement, "voltage") {
    before.voltage is none and @voltage is some(volts) and syntax.states_voltage(statement, volts)
  } else {
    @voltage == before.voltage
  }

  has_nodes = if syntax.begins(statement, "feeds") {
    before.nodes.is_empty() and @nodes.size == 2 and syntax.states_feeds(statement, @nodes)
  } else if syntax.is_breaker_or_switch(statement) {
    @nodes.last() is some(node)
      and @nodes == before.nodes + [node]
      and syntax.states_breaker_or_switch(statement, before.nodes, node)
  } else {
    @nodes == before.nodes
  }

  has_devices = if syntax.begins(statement, "device") {
    @devices.last() is some(device)
      and @devices == before.devices + [device]
      and syntax.states_device(statement, @nodes, device)
      and device.signed_off_up_to is none
  } else if syntax.begins(statement, "accept") {
    any id, device in @devices {
      @devices == before.devices.with_item_at(id, device)
        and before.devices.get(id) == Device { ..device, signed_off_up_to: none }
        and syntax.states_sign_off(statement, @nodes, device)
    }
  } else {
    @devices == before.devices
  }

  syntax.is_known(statement) and has_continuous and has_voltage and has_nodes and has_devices
}

pub proof fn still_matches(before: Draft, after: Draft, statements: [Words], statement: Words) {
  require before.matches(statements) and after.follows(before, statement)
  claim after.matches(statements + [statement])
}

pub fn Draft.add_line(edit self, line: [u8]) {
  claim if succeeds {
    syntax.is_one_line(line) and @follows(old self, syntax.words(line))
  }

  match lines.read_words(line) {
    [] => {}
    ["continuous", percent] => @set_continuous(percent)
    ["voltage", volts] => @set_voltage(volts)
    ["feeds", first, second] => @add_feeds(first, second)
    ["breaker", name, rating, "from", parent] => {
      @add_node(name, :breaker(read_current(rating), @names.node_or_fail(parent)))
    }
    ["transfer", name, rating, "from", preferred, backup] => {
      @add_node(
        name,
        :switch(read_current(rating), @names.node_or_fail(preferred), @names.node_or_fail(backup)),
      )
    }
    ["device", name, draw, "on", only] => @add_device(name, draw, :single(@outlet(only)))
    ["device", name, draw, "on", first, second] => {
      @add_device(name, draw, :dual(@outlet(first), @outlet(second)))
    }
    ["accept", device, "up", "to", top] => @add_sign_off(device, top)
    [keyword, ..] => {
      statement = Statement.from_name(keyword) else fail Problem.unknown_statement(keyword)
      fail Problem.malformed(statement)
    }
  }
}

fn Draft.set_continuous(edit self, percent: Str) {
  if @continuous is not none { fail Problem.repeated(:continuous) }
  continuous = figures.parse_percent(percent) else fail Problem.bad_percent(percent)
  @continuous = continuous
}

fn Draft.set_voltage(edit self, text: Str) {
  if @voltage is not none { fail Problem.repeated(:voltage) }
  volts = figures.parse_volts(text) else fail Problem.bad_voltage(text)
  @voltage = volts
}

// Every other node needs an input, so nothing can be in `nodes` before the feeds are.
fn Draft.add_feeds(edit self, first: Str, second: Str) {
  if not @nodes.is_empty() { fail Problem.repeated(:feeds) }
  @add_node(first, :feed)
  @add_node(second, :feed)
}

fn Draft.add_node(edit self, name: Str, kind: Kind) {
  @names.declare(name, :node(@nodes.size))
  node = Node { name, kind }
  proof lifelines.later_node_changes_nothing(@nodes, node)
  @nodes.push(node)
}

fn Draft.add_device(edit self, name: Str, draw_word: Str, cords: Cords) {
  draw = read_draw(draw_word)
  if draw is :watts(_) and @voltage is none { fail Problem.no_voltage }
  @names.declare(name, :device(@devices.size))
  @devices.push(Device { name, draw, cords })

  // No load is ever above the total draw, so this keeps the audit's sums from overflowing.
  @total_draw.add(draw)
  if @total_draw.is_too_large(@voltage) { fail Problem.too_much_draw }
}

// No later line can rewire a device, so this is the place to check that it really can go dark.
fn Draft.add_sign_off(edit self, name: Str, top_name: Str) {
  id = @names.device_or_fail(name)
  top = @names.node_or_fail(top_name)
  if @devices[id].signed_off_up_to is not none { fail Problem.signed_off_twice(name) }

  @lifelines.catch_up(@nodes)
  goes_dark = match @devices[id].cords {
    :single(only) => @lifelines.cuts_off(@nodes, top, only)
    :dual(first, second) =>
      @lifelines.cuts_off(@nodes, top, first) and @lifelines.cuts_off(@nodes, top, second)
  }

  if not goes_dark { fail Problem.stale_sign_off(name, top_name) }
  @devices[id].signed_off_up_to = top
}

// A cord that went straight to a feed would have a load that no breaker is checked for.
fn Draft.outlet(self, name: Str) -> NodeId {
  node = @names.node_or_fail(name)
  if @nodes[node].kind is :feed { fail Problem.plugged_into_feed(name) }
  node
}

pub fn Draft.finish(take self) -> Room {
  continuous = @continuous else fail Problem.missing(:continuous)
  if @nodes.is_empty() { fail Problem.missing(:feeds) }
  Room(continuous, @nodes, @devices, @voltage)
}

fn read_current(word: Str) -> Milliamps {
  figures.parse_milliamps(word) else fail Problem.bad_current(word)
}

fn read_draw(word: Str) -> Draw {
  match figures.intended_unit(word) {
    :amps => :milliamps(read_current(word))
    :watts => :watts(figures.parse_watts(word) else fail Problem.bad_power(word))
    :volt_amps => fail Problem.in_volt_amps(word)
  }
}
