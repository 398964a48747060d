// What it means for files to describe a room. None of this runs: the claims in layout say that the
// room it reads is the one that's described.
import ./figures { Percent, Volts }
import ./room { Device, Node, Room, feed_count }

pub type Words = List<List<u8>>

pub spec fn lines(file: [u8]) -> List<List<u8>> {
  (file.strip_prefix("\u{feff}") else file).parts('\n')
}

// Says that no editor would show more than one line of text here.
pub spec fn is_one_line(line: [u8]) -> Bool {
  is_utf8(line)
    and every char in utf8_chars(line.trim()) { char is not 0x0b..=0x0d | 0x85 | 0x2028 | 0x2029 }
}

// A line's words, up to any comment.
pub spec fn words(line: [u8]) -> Words {
  all = line.word_list()
  all[..all.find_where(word => word.starts_with("#")) else all.size]
}

// Every line of every file, once and in order. No line runs on into the next file.
pub spec fn statements_in(files: [List<u8>]) -> List<Words> {
  files.flat_map(file => lines(file).map(line => words(line)))
}

pub spec fn has_invisible_char(name: [u8]) -> Bool {
  any char in utf8_chars(name) {
    char is 0xa0 | 0xad | 0x2000..=0x200f | 0x202f | 0x205f..=0x206f | 0x3000 | 0xfeff
  }
}

pub spec fn begins(statement: Words, keyword: [u8]) -> Bool {
  statement.size > 0 and statement[0] == keyword
}

pub spec fn of_kind(statements: [Words], keyword: [u8]) -> List<Words> {
  statements.filter(statement => begins(statement, keyword))
}

pub spec fn is_breaker_or_switch(statement: Words) -> Bool {
  begins(statement, "breaker") or begins(statement, "transfer")
}

pub spec fn is_known(statement: Words) -> Bool {
  statement.is_empty()
    or begins(statement, "continuous")
    or begins(statement, "voltage")
    or begins(statement, "feeds")
    or is_breaker_or_switch(statement)
    or begins(statement, "device")
    or begins(statement, "accept")
}

pub spec fn names(nodes: [Node], word: [u8], id: Int) -> Bool {
  0 <= id < nodes.size and nodes[id].name.bytes == word
}

pub spec fn states_continuous(statement: Words, continuous: Percent) -> Bool {
  statement is [_, percent] and figures.spells_percent(percent, continuous)
}

pub spec fn states_voltage(statement: Words, volts: Volts) -> Bool {
  statement is [_, word] and figures.spells_volts(word, volts)
}

pub spec fn states_feeds(statement: Words, nodes: [Node]) -> Bool {
  statement is [_, first, second] and names(nodes, first, 0) and names(nodes, second, 1)
}

pub spec fn states_breaker_or_switch(statement: Words, nodes: [Node], node: Node) -> Bool {
  [keyword, name, rating_word, link, first_input, ..] = statement else return false
  has_kind = match node.kind {
    :feed => false
    :breaker(rating, parent) => keyword == "breaker"
      and statement.size == 5
      and figures.spells_milliamps(rating_word, rating)
      and names(nodes, first_input, parent)
    :switch(rating, preferred, backup) => keyword == "transfer"
      and statement.size == 6
      and figures.spells_milliamps(rating_word, rating)
      and names(nodes, first_input, preferred)
      and names(nodes, statement[5], backup)
  }

  name == node.name.bytes and link == "from" and has_kind
}

pub spec fn states_device(statement: Words, nodes: [Node], device: Device) -> Bool {
  if statement.size < 5 { return false }
  has_cords = match device.cords {
    :single(only) => statement.size == 5 and names_outlet(nodes, statement[4], only)
    :dual(first, second) => statement.size == 6
      and names_outlet(nodes, statement[4], first)
      and names_outlet(nodes, statement[5], second)
  }

  statement[1] == device.name.bytes
    and figures.spells_draw(statement[2], device.draw)
    and statement[3] == "on"
    and has_cords
}

pub spec fn states_sign_off(statement: Words, nodes: [Node], device: Device) -> Bool {
  [_, name, up, to, top_name] = statement else return false
  top = device.signed_off_up_to else return false
  name == device.name.bytes and up == "up" and to == "to" and names(nodes, top_name, top)
}

pub spec fn names_outlet(nodes: [Node], word: [u8], id: Int) -> Bool {
  names(nodes, word, id) and nodes[id].kind is not :feed
}

pub spec fn has_continuous(stated: [Words], continuous: Percent?) -> Bool {
  if continuous is some(percent) {
    stated.size == 1 and states_continuous(stated[0], percent)
  } else {
    stated.size == 0
  }
}

pub spec fn has_voltage(stated: [Words], voltage: Volts?) -> Bool {
  if voltage is some(volts) {
    stated.size == 1 and states_voltage(stated[0], volts)
  } else {
    stated.size == 0
  }
}

pub spec fn has_nodes(feeds: [Words], below_feeds: [Words], nodes: [Node]) -> Bool {
  if nodes.is_empty() { return feeds.is_empty() and below_feeds.is_empty() }
  feeds.size == 1
    and states_feeds(feeds[0], nodes)
    and nodes.size == feed_count + below_feeds.size
    and every at, statement in below_feeds {
      states_breaker_or_switch(statement, nodes, nodes[feed_count + at])
    }
}

pub spec fn has_devices(stated: [Words], nodes: [Node], devices: [Device]) -> Bool {
  stated.size == devices.size
    and every at, statement in stated { states_device(statement, nodes, devices[at]) }
}

// These may come in any order.
pub spec fn has_sign_offs(stated: [Words], nodes: [Node], devices: [Device]) -> Bool {
  stated.size == devices.count(device => device.signed_off_up_to is not none)
    and (every statement in stated {
      any device in devices { states_sign_off(statement, nodes, device) }
    })
    and every device in devices {
      if device.signed_off_up_to is not none {
        any statement in stated { states_sign_off(statement, nodes, device) }
      }
    }
}

// Says that the statements and the parts of a room match one for one, in order, with none left over
// on either side.
pub spec fn match_up(
  statements: [Words],
  continuous: Percent?,
  voltage: Volts?,
  nodes: [Node],
  devices: [Device],
) -> Bool {
  (every statement in statements { is_known(statement) })
    and has_continuous(of_kind(statements, "continuous"), continuous)
    and has_voltage(of_kind(statements, "voltage"), voltage)
    and has_nodes(
      of_kind(statements, "feeds"),
      statements.filter(statement => is_breaker_or_switch(statement)),
      nodes,
    )
    and has_devices(of_kind(statements, "device"), nodes, devices)
    and has_sign_offs(of_kind(statements, "accept"), nodes, devices)
}

pub spec fn describes(files: [List<u8>], room: Room) -> Bool {
  match_up(statements_in(files), room.continuous, room.voltage, room.nodes, room.devices)
}
