// The rules for names: which are allowed, and what each one stands for.
import ./ascii
import ./mistakes { Problem }
import ./room { DeviceId, NodeId }
import ./syntax

pub type Named = node(NodeId) | device(DeviceId)

// The names that have been declared so far. Nodes and devices can't share one.
pub type Names { pub readonly declared: Map<Text, Named> }
  claim every name, _ in @declared { not syntax.has_invisible_char(name) }

pub fn Names.new() -> Names { Names { declared: Map() } }

// Fails if the name isn't allowed, or is taken.
pub fn Names.declare(edit self, name: Str, named: Named) {
  if not ascii.is_printable(name) {
    refuse_invisible(name)
    if name.chars.any(char => char.is_unsafe_to_print()) { fail Problem.unprintable_name }
  }

  if @declared.has(name) { fail Problem.name_taken(name) }
  @declared[name] = named
}

// A declared name has no invisible character, so this and `device_or_fail` only look for one in a
// name that they don't find.
pub fn Names.node_or_fail(self, name: Str) -> NodeId {
  if @declared.get(name) is some(:node(id)) { return id }
  refuse_invisible(name)
  fail Problem.unknown_source(name)
}

pub fn Names.device_or_fail(self, name: Str) -> DeviceId {
  if @declared.get(name) is some(:device(id)) { return id }
  refuse_invisible(name)
  fail Problem.unknown_device(name)
}

fn refuse_invisible(name: Str) {
  claim fails == syntax.has_invisible_char(name)

  for char in name.chars {
    if is_invisible(char) { fail Problem.invisible_char(made_visible(name)) }
  }
}

// Pasting can leave one of these in a name, which then reads just like another.
table is_invisible(char: Char) -> Bool {
  '\u{a0}' or '\u{202f}' or '\u{3000}' => true  // no-break and wide spaces
  '\u{ad}'                             => true  // the soft hyphen
  '\u{2000}'..='\u{200f}'              => true  // more spaces, joiners and direction marks
  '\u{205f}'..='\u{206f}'              => true
  '\u{feff}'                           => true  // the byte-order mark
  else                                 => false
}

// Writes each invisible character like <U+200B>, so that it can be found and deleted.
fn made_visible(name: Str) -> Text {
  var shown = ""
  for char in name.chars {
    if is_invisible(char) {
      shown.add("<U+{Int(char).hex(4).upper_ascii()}>")
    } else {
      shown.push_char(char)
    }
  }

  shown
}
