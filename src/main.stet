// rack-audit FILE...
import cli
import io
import system
import ./audit
import ./layout
import ./report
import ./rules

// Checks that a room's racks stay powered, with every breaker inside its continuous limit, after
// any single failure, apart from the blackouts that it accepts. Exits with 0 if they do, 1 if they
// don't, and 2 if a FILE is unreadable or has a mistake.
//
// The files are read in order, as the lines of one room. To try new equipment, name its file too:
//
//     rack-audit room.txt gpu.txt
//
// One FILE may be - for standard input. A room has lines like these:
//
//     continuous 80%
//     voltage 208V
//     feeds A B
//     breaker pdu-a 20A from A
//     breaker pdu-b 20A from B
//     device web 2500mA on pdu-a pdu-b
//     device db 520W on pdu-a pdu-b
//     transfer ats 15A from pdu-a pdu-b
//     device kvm 1A on ats
//     accept kvm up to ats
//
// Where a datasheet gives both watts and volt-amps, write the volt-amps, with W or kW as the unit.
// There's no power factor, so the watts could hide an overload.
data Options { files: Files }
  where files.count(file => file.path() is none) <= 1, "only one FILE can be -"

type Files = List<cli.FileOrDash> where it.size > 0

Options is cli.Cli { files as "FILE" }

table Exit    | code: u8 {
  passed      | 0
  failed      | 1
  bad_input   | 2
  output_lost | 3
}

// Prints the message on standard error, with any control characters escaped.
fn complain(exit: Exit, message: Str) -> u8 {
  io.report(exit.code, "rack-audit: {system.unquoted_line(message)}")
}

fn name_of(file: cli.FileOrDash) -> Text {
  if file.path() is none { "standard input" } else { file.text() }
}

fn read_whole(file: cli.FileOrDash) -> List<u8> {
  // It reads the given file once and returns all of it, and fails only if that can't be done.
  claim io.reader_or_stdin.calls.size <= 1 and io.Reader.read_all.calls.size <= 1
  claim before io.reader_or_stdin(path) { path == file.path() }
  claim before io.Reader.read_all(reader, _) {
    any io.reader_or_stdin returned opened { reader == opened }
  }

  claim if succeeds {
    any io.Reader.read_all(_, _) returned contents { result == contents }
  }

  claim fails == (io.reader_or_stdin failed _ or io.Reader.read_all failed _)

  io.reader_or_stdin(file.path()).read_all()
}

fn read_each(files: [cli.FileOrDash]) -> List<List<u8>> {
  // Each file is read once, in order, and none is left out.
  claim before read_whole(file) { identical(files.get(read_whole.calls.size), file) }
  claim if succeeds {
    read_whole.calls.size == files.size
      and result.size == files.size
      and every at, call in read_whole.calls { call.result == result[at] }
  }

  claim fails == (read_whole failed _)

  files.map(file => read_whole(file))
}

fn main() -> u8 {
  // Unless its output is lost, it prints the report on the room in the files and nothing else, and
  // exits with the verdict. A room with a mistake gets neither.
  claim every read_each(_) returned contents {
    if layout.parse(contents) returns described {
      if io.write_stdout failed _ {
        result == 3
      } else {
        io.printed() == report.render(described, audit.run(described)).bytes
          and result == if rules.passes(described) { 0 } else { 1 }
      }
    } else {
      result == 2 and io.printed() == []
    }
  }

  // Nor does one with a file that can't be read.
  claim if read_each failed _ { result == 2 and io.printed() == [] }

  // There's no other way for it to end, unless the command line is wrong or asks for help.
  claim cli.read<Options> failed _ or read_each called

  // What's read is the files on the command line.
  claim before read_each(files) {
    any cli.read<Options> returned given { identical(files, given.files) }
  }

  // Nothing else reads them, which could use up a pipe's lines.
  claim read_each.calls.size <= 1
  claim never uses files except [read_each]
  claim never uses Stdin except [read_each]

  options = cli.read<Options>("rack-audit") catch e { return cli.report(e) }
  files = read_each(options.files) catch e { return complain(:bad_input, "{e}") }
  room = layout.parse(files) catch mistake {
    return complain(:bad_input, mistake.message(options.files.map(name_of)))
  }

  audited = audit.run(room)
  io.write_stdout(report.render(room, audited)) catch e {
    return complain(:output_lost, "the report is incomplete: {e}")
  }

  if audited.passes() { Exit.passed.code } else { Exit.failed.code }
}
