// What the tests share for writing a room out by hand. samples.tests makes rooms up at random.
import ./layout
import ./room { Room }

// The start of a room's file, with a power strip on each feed. A test adds its lines from line 5.
pub const two_strips = "continuous 80%\nfeeds A B\nbreaker a 20A from A\nbreaker b 20A from B\n"

// Reads a room from one file.
pub fn room_of(file: [u8]) -> Room { layout.parse([file]) }
