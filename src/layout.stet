// Reads the files that describe a room. README.md gives the format.
import ./draft { Draft, still_matches }
import ./lines
import ./mistakes { Mistake, Place }
import ./room { Room }
import ./syntax

// Reads the files in order, as the lines of one room. Fails at the first mistake, since a verdict
// on part of a room would be misleading.
pub fn parse(files: [List<u8>]) -> Room {
  claim if succeeds { syntax.describes(files, result) }

  // A name means one thing, so a line that's pasted twice can't count twice.
  claim if succeeds { result.nodes.all_distinct(node => node.name) }
  claim if succeeds { result.devices.all_distinct(device => device.name) }
  claim if succeeds {
    every device in result.devices {
      every node in result.nodes { device.name != node.name }
    }
  }

  // No name has an invisible character, by which it could pass for another.
  claim if succeeds {
    (every node in result.nodes { not syntax.has_invisible_char(node.name) })
      and every device in result.devices { not syntax.has_invisible_char(device.name) }
  }

  // No comment hides a line.
  claim if succeeds {
    every file in files {
      every line in syntax.lines(file) { syntax.is_one_line(line) }
    }
  }

  var draft = Draft()
  for at, file in files {
    // The draft is the room that the lines so far describe.
    invariant draft.matches(syntax.statements_in(files[..at]))

    spec earlier = syntax.statements_in(files[..at])
    spec file_lines = syntax.lines(file)
    spec statements = file_lines.map(line => syntax.words(line))
    var line_number = 0
    for line in lines.split(file) {
      invariant 0 <= line_number <= file_lines.size
        and _rest.remaining() == file_lines[line_number..]
      invariant draft.matches(earlier + statements[..line_number])
      invariant every done in file_lines[..line_number] { syntax.is_one_line(done) }

      spec before = draft
      spec above = earlier + statements[..line_number]
      line_number += 1
      draft.add_line(line) catch problem {
        fail Mistake { place: Place { file: at, line: line_number }, problem }
      }

      proof still_matches(before, draft, above, syntax.words(line))
    }
  }

  draft.finish() catch problem { fail Mistake { place: none, problem } }
}
