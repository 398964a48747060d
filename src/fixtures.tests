// What the tests share for writing a room out by hand. samples.tests makes rooms up at random.
import ./layout
import ./mistakes { Mistake, Place, Problem }
import ./room { Room }

// The start of a room's file, with one power strip. A test's own lines begin at line 4.
pub const one_strip = "continuous 80%\nfeeds A B\nbreaker a 20A from A\n"

// The same, with a power strip on each feed. A test's own lines begin at line 5.
pub const two_strips = "continuous 80%\nfeeds A B\nbreaker a 20A from A\nbreaker b 20A from B\n"

// Reads a room from one file.
pub fn room_of(file: [u8]) -> Room { layout.parse([file]) }

// Returns the mistake that one file is refused for, or none if it's a correct room.
pub fn mistake_in(file: [u8]) -> Mistake? {
  _ = room_of(file) catch mistake { return mistake }
  none
}

pub fn on_line(line: Int, take problem: Problem) -> Mistake {
  Mistake { place: Place { file: 0, line }, problem }
}
