// These tests run the real main on a simulated machine.
import server/scenarios { CommandResult, run_command, start_command }

const example: Str = embed "../examples/room.txt"

fn with_tool(scene: fn()) {
  scenarios.run(main, autostart: false, files: [("room.txt", example)], scene)
}

test "a safe layout exits with 0, from a file or standard input" with scenarios {
  stdout = """
    4 breakers and 3 devices. A breaker's limit is 80% of its rating.

    Name       Rating     Limit   Normal     Worst  Headroom  Worst case
    A               -         -  6.476 A  12.951 A         -  Feed B fails
    B               -         -  6.476 A  12.951 A         -  Feed A fails
    panel-a  60.000 A  48.000 A  6.476 A  12.951 A  35.049 A  Feed B fails
    panel-b  60.000 A  48.000 A  6.476 A  12.951 A  35.049 A  Feed A fails
    rack1-a  20.000 A  16.000 A  6.476 A  12.951 A   3.049 A  Feed B fails
    rack1-b  30.000 A  24.000 A  6.476 A  12.951 A  11.049 A  Feed A fails

    PASS: no overloaded breakers and no dark devices, in normal running and 12 single failures.

    """
  with_tool(() => {
    expect run_command("room.txt") == CommandResult { stdout }
    expect run_command("-", input: example) == CommandResult { stdout }
  })
}

table Addition | line: Str                             | counts: Str {
  too_large    | "device new 3.05A on rack1-a rack1-b" | "1 overloaded breaker and 0 dark devices"
  one_sided    | "device new 1A on rack1-b rack1-b"    | "0 overloaded breakers and 1 dark device"
}

test "an unsafe layout exits with 1" with scenarios {
  addition = each(Addition.all)
  with_tool(() => {
    ran = run_command("-", input: example + addition.line)
    expect ran.exit_code == 1 and ran.stderr == ""
    expect ran.stdout.ends_with(
      "\nFAIL: {addition.counts}, in normal running and 14 single failures.\n"
    )
  })
}

test "bad input exits with 2, and gets no verdict" with scenarios {
  with_tool(() => {
    expect run_command("-", input: example + "device new 1A on rack1-a rack9-b") == CommandResult {
      exit_code: 2,
      stderr: "rack-audit: line 13: no feed or breaker named `rack9-b` comes before this line\n",
    }

    expect run_command("x")
      == CommandResult { exit_code: 2, stderr: "rack-audit: \"x\": no such file or folder\n" }
    expect run_command("").exit_code == 2
  })
}

test "the help shows the file's format" with scenarios {
  with_tool(() => {
    expect run_command("--help").stdout.contains("breaker pdu-a 20A from A\n")
  })
}

test "a report that can't be written exits with 3" with scenarios {
  with_tool(() => {
    process = start_command("room.txt")
    process.close_output()
    expect process.wait_for_exit(1m) == 3
  })
}
