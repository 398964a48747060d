// rack-audit FILE
import cli
import io
import system
import ./audit
import ./layout
import ./report

// Checks that the racks in FILE stay powered, with every breaker inside its continuous limit, after
// any single failure. Exits with 0 if they do, 1 if they don't, and 2 if FILE has a mistake.
//
// FILE may be - for standard input. It has lines like these:
//
//     continuous 80%
//     feeds A B
//     breaker pdu-a 20A from A
//     breaker pdu-b 20A from B
//     device web 2500mA on pdu-a pdu-b
data Options { file: cli.FileOrDash }

Options is cli.Cli { file as "FILE" }

table Exit    | code: u8 {
  passed      | 0
  failed      | 1
  bad_input   | 2
  output_lost | 3
}

// Prints the message on standard error, with any control characters escaped.
fn complain(exit: Exit, message: Str) -> u8 {
  io.report(exit.code, "rack-audit: {system.unquoted_line(message)}")
}

fn main() -> u8 {
  options = cli.read<Options>("rack-audit") catch e { return cli.report(e) }
  file = io.reader_or_stdin(options.file.path()).read_all() catch e {
    return complain(:bad_input, "{e}")
  }

  room = layout.parse(file) catch mistake { return complain(:bad_input, mistake.message()) }

  audited = audit.run(room)
  io.write_stdout(report.render(room, audited)) catch e {
    return complain(:output_lost, "the report is incomplete: {e}")
  }

  if audited.passes() { Exit.passed.code } else { Exit.failed.code }
}
