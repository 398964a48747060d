// Divides a room's lines among files, for the tests that run the command.
import server/scenarios { CommandResult, run_command, write_file }

type LineCount = Int where 0 <= it <= 4

// How to write one of the files that a room is divided among.
pub data Part { line_count: LineCount, has_mark: Bool, has_last_line_feed: Bool, is_piped: Bool }
pub type Parts = List<Part> where 1 <= it.size <= 6

// `places` says where each of the lines went, as a message would.
pub data Divided { arguments: List<Text> = [], input: Text = "", places: List<Text> = [] }

// Writes the lines to files. The last part takes all that are left, and the first that's piped is
// standard input.
pub fn divide(lines: [Text], parts: Parts) -> Divided {
  var divided = Divided {}
  for at, part in parts {
    rest = lines[divided.places.size..]
    taken = if at == parts.size - 1 { rest } else { rest.first_items(part.line_count) }
    mark = if part.has_mark { "\u{feff}" } else { "" }
    ending = if part.has_last_line_feed { "\n" } else { "" }
    contents = "{mark}{taken.join("\n")}{ending}"

    // The names count down, so that sorting them would be noticed.
    var name = "part{parts.size - at}.txt"
    if part.is_piped and not divided.arguments.has("-") {
      name = "standard input"
      divided.input = contents
      divided.arguments.push("-")
    } else {
      write_file(name, contents)
      divided.arguments.push(name)
    }

    prefix = if parts.size > 1 { "{name}: " } else { "" }
    for line in 1..=taken.size { divided.places.push("{prefix}line {line}") }
  }

  divided
}

pub fn Divided.run(self) -> CommandResult { run_command(@arguments.join(" "), input: @input) }
