// These tests run the real main on a simulated machine.
import server/scenarios { CommandResult, run_command, start_command }

const example: Str = embed "../examples/room.txt"

fn with_tool(scene: fn()) {
  scenarios.run(main, autostart: false, files: [("room.txt", example)], scene)
}

test "a safe layout exits with 0, from a file or standard input" with scenarios {
  stdout = """
    4 breakers and 3 devices. A breaker's limit is 80% of its rating.

    Name       Rating     Limit   Normal     Worst  Headroom  Worst case
    A               -         -  6.476 A  12.951 A         -  Feed B fails
    B               -         -  6.476 A  12.951 A         -  Feed A fails
    panel-a  60.000 A  48.000 A  6.476 A  12.951 A  35.049 A  Feed B fails
    panel-b  60.000 A  48.000 A  6.476 A  12.951 A  35.049 A  Feed A fails
    rack1-a  20.000 A  16.000 A  6.476 A  12.951 A   3.049 A  Feed B fails
    rack1-b  30.000 A  24.000 A  6.476 A  12.951 A  11.049 A  Feed A fails

    PASS: no overloaded breakers and no dark devices, in normal running and 12 single failures.

    """
  with_tool(() => {
    expect run_command("room.txt") == CommandResult { stdout }
    expect run_command("-", input: example) == CommandResult { stdout }
  })
}

table Addition | line: Str                             | counts: Str {
  too_large    | "device new 3.05A on rack1-a rack1-b" | "1 overloaded breaker and 0 dark devices"
  one_sided    | "device new 1A on rack1-b rack1-b"    | "0 overloaded breakers and 1 dark device"
}

test "an unsafe layout exits with 1" with scenarios {
  addition = each(Addition.all)
  with_tool(() => {
    ran = run_command("-", input: example + addition.line)
    expect ran.exit_code == 1 and ran.stderr == ""
    expect ran.stdout.ends_with(
      "\nFAIL: {addition.counts}, in normal running and 14 single failures.\n"
    )
  })
}

test "bad input exits with 2, and gets no verdict" with scenarios {
  with_tool(() => {
    expect run_command("-", input: example + "device new 1A on rack1-a rack9-b") == CommandResult {
      exit_code: 2,
      stderr: "rack-audit: line 13: no feed, breaker or transfer switch named `rack9-b` comes before this line\n",
    }

    expect run_command("x")
      == CommandResult { exit_code: 2, stderr: "rack-audit: \"x\": no such file or folder\n" }
    expect run_command("").exit_code == 2
  })
}

test "the help shows the file's format" with scenarios {
  with_tool(() => {
    expect run_command("--help").stdout.contains("breaker pdu-a 20A from A\n")
  })
}

test "a report that can't be written exits with 3" with scenarios {
  with_tool(() => {
    process = start_command("room.txt")
    process.close_output()
    expect process.wait_for_exit(1m) == 3
  })
}

test "a switch keeps a single cord live, but can fail itself" with scenarios {
  input = """
    continuous 80%
    feeds A B
    breaker rack-a 20A from A
    breaker rack-b 20A from B
    transfer ats 15A from rack-a rack-b
    device web 6A on rack-a rack-b
    device kvm 2A on ats
    """
  stdout = """
    2 breakers, 1 transfer switch and 2 devices. A breaker's limit is 80% of its rating.

    Name      Rating     Limit   Normal    Worst  Headroom  Worst case
    A              -         -  5.000 A  8.000 A         -  Feed B fails
    B              -         -  3.000 A  8.000 A         -  Feed A fails
    rack-a  20.000 A  16.000 A  5.000 A  8.000 A   8.000 A  Feed B fails
    rack-b  20.000 A  16.000 A  3.000 A  8.000 A   8.000 A  Feed A fails
    ats     15.000 A  12.000 A  2.000 A  2.000 A  10.000 A  Normal running

    Transfer switch ats fails:
      DARK      kvm

    Power supply 1 of kvm fails:
      DARK      kvm

    FAIL: 0 overloaded breakers and 1 dark device, in normal running and 8 single failures.

    """
  with_tool(() => {
    expect run_command("-", input: input) == CommandResult { exit_code: 1, stdout }
  })
}

test "a switch can be overloaded, and supply breakers and other switches" with scenarios {
  input = """
    continuous 80%
    feeds A B
    transfer sts 10A from A B
    breaker pdu 20A from sts
    breaker rack-b 20A from B
    transfer ats 20A from rack-b pdu
    device db 5001mA on pdu rack-b
    device nas 3A on ats pdu
    """
  stdout = """
    2 breakers, 2 transfer switches and 2 devices. A breaker's limit is 80% of its rating.

    Name      Rating     Limit   Normal    Worst  Headroom  Worst case
    A              -         -  4.001 A  8.001 A         -  Feed B fails
    B              -         -  4.001 A  8.001 A         -  Feed A fails
    sts     10.000 A   8.000 A  4.001 A  8.001 A  -0.001 A  Feed B fails
    pdu     20.000 A  16.000 A  4.001 A  8.001 A   7.999 A  Feed B fails
    rack-b  20.000 A  16.000 A  4.001 A  8.001 A   7.999 A  Transfer switch sts fails
    ats     20.000 A  16.000 A  1.500 A  3.000 A  13.000 A  Transfer switch sts fails

    Feed B fails:
      OVERLOAD  sts carries 8.001 A, 0.001 A over its limit

    Breaker rack-b fails:
      OVERLOAD  sts carries 8.001 A, 0.001 A over its limit

    FAIL: 1 overloaded breaker and 0 dark devices, in normal running and 10 single failures.

    """
  with_tool(() => {
    expect run_command("-", input: input) == CommandResult { exit_code: 1, stdout }
  })
}
