// rack-audit FILE
import cli
import io
import system
import ./audit
import ./layout
import ./report
import ./rules

// Checks that the racks in FILE stay powered, with every breaker inside its continuous limit, after
// any single failure, apart from the blackouts that it accepts. Exits with 0 if they do, 1 if they
// don't, and 2 if FILE has a mistake.
//
// FILE may be - for standard input. It has lines like these:
//
//     continuous 80%
//     voltage 208V
//     feeds A B
//     breaker pdu-a 20A from A
//     breaker pdu-b 20A from B
//     device web 2500mA on pdu-a pdu-b
//     device db 520W on pdu-a pdu-b
//     transfer ats 15A from pdu-a pdu-b
//     device kvm 1A on ats
//     accept kvm up to ats
//
// Where a datasheet gives both watts and volt-amps, write the volt-amps, with W or kW as the unit.
// There's no power factor, so the watts could hide an overload.
data Options { file: cli.FileOrDash }

Options is cli.Cli { file as "FILE" }

table Exit    | code: u8 {
  passed      | 0
  failed      | 1
  bad_input   | 2
  output_lost | 3
}

// Prints the message on standard error, with any control characters escaped.
fn complain(exit: Exit, message: Str) -> u8 {
  io.report(exit.code, "rack-audit: {system.unquoted_line(message)}")
}

fn main() -> u8 {
  // Unless its output is lost, it prints the report on the room in the file and nothing else, and
  // exits with the verdict. A file with a mistake gets neither.
  claim every io.Reader.read_all(_, _) returned contents {
    if layout.parse(contents) returns described {
      if io.write_stdout failed _ {
        result == 3
      } else {
        io.printed() == report.render(described, audit.run(described)).bytes
          and result == if rules.passes(described) { 0 } else { 1 }
      }
    } else {
      result == 2 and io.printed() == []
    }
  }

  // So does one that can't be read.
  claim if io.Reader.read_all failed _ or io.reader_or_stdin failed _ {
    result == 2 and io.printed() == []
  }

  // There's no other way for it to end, unless the command line is wrong or asks for help.
  claim cli.read<Options> failed _ or io.Reader.read_all called or io.reader_or_stdin failed _

  // What's read is the file on the command line.
  claim before io.reader_or_stdin(path) {
    any cli.read<Options> returned given { path == given.file.path() }
  }

  claim before io.Reader.read_all(reader, _) {
    any io.reader_or_stdin returned opened { reader == opened }
  }

  options = cli.read<Options>("rack-audit") catch e { return cli.report(e) }
  file = io.reader_or_stdin(options.file.path()).read_all() catch e {
    return complain(:bad_input, "{e}")
  }

  room = layout.parse(file) catch mistake { return complain(:bad_input, mistake.message()) }

  audited = audit.run(room)
  io.write_stdout(report.render(room, audited)) catch e {
    return complain(:output_lost, "the report is incomplete: {e}")
  }

  if audited.passes() { Exit.passed.code } else { Exit.failed.code }
}
