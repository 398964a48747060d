// These tests run the real main on a simulated machine.
import server/scenarios { CommandResult, run_command, start_command, write_file }
import ./samples { Sample }

const example: Str = embed "../examples/room.txt"

fn with_tool(scene: fn()) {
  scenarios.run(main, autostart: false, files: [("room.txt", example)], scene)
}

test "a safe layout exits with 0, from a file or standard input" with scenarios {
  stdout = """
    4 breakers and 3 devices. A breaker's limit is 80% of its rating.

    Name       Rating     Limit   Normal     Worst  Headroom  Worst case
    A               -         -  6.476 A  12.951 A         -  Feed B fails
    B               -         -  6.476 A  12.951 A         -  Feed A fails
    panel-a  60.000 A  48.000 A  6.476 A  12.951 A  35.049 A  Feed B fails
    panel-b  60.000 A  48.000 A  6.476 A  12.951 A  35.049 A  Feed A fails
    rack1-a  20.000 A  16.000 A  6.476 A  12.951 A   3.049 A  Feed B fails
    rack1-b  30.000 A  24.000 A  6.476 A  12.951 A  11.049 A  Feed A fails

    PASS: no overloaded breakers and no dark devices, in normal running and 12 single failures.

    """
  with_tool(() => {
    expect run_command("room.txt") == CommandResult { stdout }
    expect run_command("-", input: example) == CommandResult { stdout }
  })
}

table Addition | line: Str                             | counts: Str {
  too_large    | "device new 3.05A on rack1-a rack1-b" | "1 overloaded breaker and 0 dark devices"
  one_sided    | "device new 1A on rack1-b rack1-b"    | "0 overloaded breakers and 1 dark device"
}

test "an unsafe layout exits with 1" with scenarios {
  addition = each(Addition.all)
  with_tool(() => {
    ran = run_command("-", input: example + addition.line)
    expect ran.exit_code == 1 and ran.stderr == ""
    expect ran.stdout.ends_with(
      "\nFAIL: {addition.counts}, in normal running and 14 single failures.\n"
    )
  })
}

test "bad input exits with 2, and gets no verdict" with scenarios {
  with_tool(() => {
    expect run_command("-", input: example + "device new 1A on rack1-a rack9-b") == CommandResult {
      exit_code: 2,
      stderr: "rack-audit: line 13: no feed, breaker or transfer switch named `rack9-b` comes before this line\n",
    }

    expect run_command("x")
      == CommandResult { exit_code: 2, stderr: "rack-audit: \"x\": no such file or folder\n" }
    expect run_command("").exit_code == 2
  })
}

test "the help shows the file's format" with scenarios {
  with_tool(() => {
    help = run_command("--help").stdout
    expect help.contains("breaker pdu-a 20A from A\n")
    expect help.contains("voltage 208V\n") and help.contains("device db 520W on pdu-a pdu-b\n")
  })
}

test "a report that can't be written exits with 3" with scenarios {
  with_tool(() => {
    process = start_command("room.txt")
    process.close_output()
    expect process.wait_for_exit(1m) == 3
  })
}

test "a switch keeps a single cord live, but can fail itself" with scenarios {
  input = """
    continuous 80%
    feeds A B
    breaker rack-a 20A from A
    breaker rack-b 20A from B
    transfer ats 15A from rack-a rack-b
    device web 6A on rack-a rack-b
    device kvm 2A on ats
    """
  stdout = """
    2 breakers, 1 transfer switch and 2 devices. A breaker's limit is 80% of its rating.

    Name      Rating     Limit   Normal    Worst  Headroom  Worst case
    A              -         -  5.000 A  8.000 A         -  Feed B fails
    B              -         -  3.000 A  8.000 A         -  Feed A fails
    rack-a  20.000 A  16.000 A  5.000 A  8.000 A   8.000 A  Feed B fails
    rack-b  20.000 A  16.000 A  3.000 A  8.000 A   8.000 A  Feed A fails
    ats     15.000 A  12.000 A  2.000 A  2.000 A  10.000 A  Normal running

    Transfer switch ats fails:
      DARK      kvm

    Power supply 1 of kvm fails:
      DARK      kvm

    FAIL: 0 overloaded breakers and 1 dark device, in normal running and 8 single failures.

    """
  with_tool(() => {
    expect run_command("-", input: input) == CommandResult { exit_code: 1, stdout }
  })
}

test "a switch can be overloaded, and supply breakers and other switches" with scenarios {
  input = """
    continuous 80%
    feeds A B
    transfer sts 10A from A B
    breaker pdu 20A from sts
    breaker rack-b 20A from B
    transfer ats 20A from rack-b pdu
    device db 5001mA on pdu rack-b
    device nas 3A on ats pdu
    """
  stdout = """
    2 breakers, 2 transfer switches and 2 devices. A breaker's limit is 80% of its rating.

    Name      Rating     Limit   Normal    Worst  Headroom  Worst case
    A              -         -  4.001 A  8.001 A         -  Feed B fails
    B              -         -  4.001 A  8.001 A         -  Feed A fails
    sts     10.000 A   8.000 A  4.001 A  8.001 A  -0.001 A  Feed B fails
    pdu     20.000 A  16.000 A  4.001 A  8.001 A   7.999 A  Feed B fails
    rack-b  20.000 A  16.000 A  4.001 A  8.001 A   7.999 A  Transfer switch sts fails
    ats     20.000 A  16.000 A  1.500 A  3.000 A  13.000 A  Transfer switch sts fails

    Feed B fails:
      OVERLOAD  sts carries 8.001 A, 0.001 A over its limit

    Breaker rack-b fails:
      OVERLOAD  sts carries 8.001 A, 0.001 A over its limit

    FAIL: 1 overloaded breaker and 0 dark devices, in normal running and 10 single failures.

    """
  with_tool(() => {
    expect run_command("-", input: input) == CommandResult { exit_code: 1, stdout }
  })
}

test "a room passes once its blackouts are accepted" with scenarios {
  input = """
    continuous 80%
    feeds A B
    breaker rack-a 20A from A
    breaker rack-b 20A from B
    transfer ats 15A from rack-a rack-b
    device web 6A on rack-a rack-b
    device kvm 2A on ats
    device mgmt 250mA on rack-b
    accept mgmt up to B
    accept kvm up to ats
    """
  stdout = """
    2 breakers, 1 transfer switch and 3 devices. A breaker's limit is 80% of its rating.

    Name      Rating     Limit   Normal    Worst  Headroom  Worst case
    A              -         -  5.000 A  8.000 A         -  Feed B fails
    B              -         -  3.250 A  8.250 A         -  Feed A fails
    rack-a  20.000 A  16.000 A  5.000 A  8.000 A   8.000 A  Feed B fails
    rack-b  20.000 A  16.000 A  3.250 A  8.250 A   7.750 A  Feed A fails
    ats     15.000 A  12.000 A  2.000 A  2.000 A  10.000 A  Normal running

    Accepted risks:
      ACCEPTED  kvm goes dark in 2 failures, up to ats
      ACCEPTED  mgmt goes dark in 3 failures, up to B

    PASS: no overloaded breakers and no dark devices, apart from 2 accepted risks, in normal running and 9 single failures.

    """
  with_tool(() => {
    expect run_command("-", input: input) == CommandResult { stdout }
  })
}

test "an accepted risk hides no overload" with scenarios {
  input = """
    continuous 80%
    feeds A B
    breaker rack-a 30A from A
    breaker rack-b 20A from B
    transfer ats 15A from rack-a rack-b
    device web 12A on rack-a rack-b
    device tape 4001mA on ats
    accept tape up to ats
    """
  stdout = """
    2 breakers, 1 transfer switch and 2 devices. A breaker's limit is 80% of its rating.

    Name      Rating     Limit    Normal     Worst  Headroom  Worst case
    A              -         -  10.001 A  16.001 A         -  Feed B fails
    B              -         -   6.000 A  16.001 A         -  Feed A fails
    rack-a  30.000 A  24.000 A  10.001 A  16.001 A   7.999 A  Feed B fails
    rack-b  20.000 A  16.000 A   6.000 A  16.001 A  -0.001 A  Feed A fails
    ats     15.000 A  12.000 A   4.001 A   4.001 A   7.999 A  Normal running

    Feed A fails:
      OVERLOAD  rack-b carries 16.001 A, 0.001 A over its limit

    Breaker rack-a fails:
      OVERLOAD  rack-b carries 16.001 A, 0.001 A over its limit

    Accepted risks:
      ACCEPTED  tape goes dark in 2 failures, up to ats

    FAIL: 1 overloaded breaker and 0 dark devices, apart from 1 accepted risk, in normal running and 8 single failures.

    """
  with_tool(() => {
    expect run_command("-", input: input) == CommandResult { exit_code: 1, stdout }
  })
}

test "a blackout above the sign-off still fails the layout" with scenarios {
  input = """
    continuous 80%
    feeds A B
    breaker panel-a 60A from A
    breaker rack1-a 20A from panel-a
    breaker rack2-a 20A from panel-a
    transfer ats 15A from rack1-a rack2-a  # both inputs are on side A
    device kvm 2A on ats
    accept kvm up to ats
    device fw 1A on ats
    accept fw up to panel-a
    """
  stdout = """
    3 breakers, 1 transfer switch and 2 devices. A breaker's limit is 80% of its rating.

    Name       Rating     Limit   Normal    Worst  Headroom  Worst case
    A               -         -  3.000 A  3.000 A         -  Normal running
    B               -         -  0.000 A  0.000 A         -  Normal running
    panel-a  60.000 A  48.000 A  3.000 A  3.000 A  45.000 A  Normal running
    rack1-a  20.000 A  16.000 A  3.000 A  3.000 A  13.000 A  Normal running
    rack2-a  20.000 A  16.000 A  0.000 A  3.000 A  13.000 A  Breaker rack1-a fails
    ats      15.000 A  12.000 A  3.000 A  3.000 A   9.000 A  Normal running

    Feed A fails:
      DARK      kvm
      DARK      fw

    Breaker panel-a fails:
      DARK      kvm

    Accepted risks:
      ACCEPTED  kvm goes dark in 2 failures, up to ats
      ACCEPTED  fw goes dark in 3 failures, up to panel-a

    FAIL: 0 overloaded breakers and 2 dark devices, apart from 2 accepted risks, in normal running and 8 single failures.

    """
  with_tool(() => {
    expect run_command("-", input: input) == CommandResult { exit_code: 1, stdout }
  })
}

test "a stale or second sign-off, or a switch with one input, gets no verdict" with scenarios {
  start = "continuous 80%\nfeeds A B\nbreaker rack-a 20A from A\nbreaker rack-b 20A from B\n"
  cases: List<(Text, Text)> = [
    (
      "transfer ats 15A from rack-a rack-b\ndevice kvm 2A on ats\naccept kvm up to A\n",
      "line 7: `kvm` doesn't go dark when `A` fails, so there's no such risk to accept",
    ),
    (
      "device mgmt 250mA on rack-a\naccept mgmt up to rack-a\n\naccept mgmt up to A\n",
      "line 8: there's already an `accept` line for `mgmt`",
    ),
    (
      "transfer ats 15A from rack-a\ndevice kvm 2A on ats\n",
      "line 5: expected `transfer NAME RATING from PREFERRED BACKUP`",
    ),
  ]
  with_tool(() => {
    for (rest, message) in cases {
      expect run_command("-", input: start + rest)
        == CommandResult { exit_code: 2, stderr: "rack-audit: {message}\n" }
    }
  })
}

test "a draw can be in watts or kilowatts" with scenarios {
  input = """
    voltage 208V
    continuous 80%
    feeds A B
    breaker a 20A from A
    breaker b 20A from B
    device web 520W on a b
    device db 1.04kW on a b
    """
  stdout = """
    2 breakers and 2 devices. A breaker's limit is 80% of its rating.

    Name    Rating     Limit   Normal    Worst  Headroom  Worst case
    A            -         -  3.750 A  7.500 A         -  Feed B fails
    B            -         -  3.750 A  7.500 A         -  Feed A fails
    a     20.000 A  16.000 A  3.750 A  7.500 A   8.500 A  Feed B fails
    b     20.000 A  16.000 A  3.750 A  7.500 A   8.500 A  Feed A fails

    PASS: no overloaded breakers and no dark devices, in normal running and 8 single failures.

    """
  with_tool(() => {
    expect run_command("-", input: input) == CommandResult { stdout }
  })
}

test "a file can mix draws in amps and watts" with scenarios {
  input = """
    continuous 80%
    feeds A B
    breaker a 20A from A
    breaker b 20A from B
    device old 6A on a b
    voltage 240V  # measured at the rack
    device gpu 3kW on a b
    device blank 0W on a b
    """
  stdout = """
    2 breakers and 3 devices. A breaker's limit is 80% of its rating.

    Name    Rating     Limit   Normal     Worst  Headroom  Worst case
    A            -         -  9.250 A  18.500 A         -  Feed B fails
    B            -         -  9.250 A  18.500 A         -  Feed A fails
    a     20.000 A  16.000 A  9.250 A  18.500 A  -2.500 A  Feed B fails
    b     20.000 A  16.000 A  9.250 A  18.500 A  -2.500 A  Feed A fails

    Feed A fails:
      OVERLOAD  b carries 18.500 A, 2.500 A over its limit

    Feed B fails:
      OVERLOAD  a carries 18.500 A, 2.500 A over its limit

    Breaker a fails:
      OVERLOAD  b carries 18.500 A, 2.500 A over its limit

    Breaker b fails:
      OVERLOAD  a carries 18.500 A, 2.500 A over its limit

    FAIL: 2 overloaded breakers and 0 dark devices, in normal running and 10 single failures.

    """
  with_tool(() => {
    expect run_command("-", input: input) == CommandResult { exit_code: 1, stdout }
  })
}

test "a draw in watts moves with its switch" with scenarios {
  input = """
    continuous 80%
    voltage 120V
    feeds A B
    breaker a 20A from A
    breaker b 20A from B
    transfer ats 15A from a b
    device web 600W on a b
    device kvm 60W on ats
    accept kvm up to ats
    """
  stdout = """
    2 breakers, 1 transfer switch and 2 devices. A breaker's limit is 80% of its rating.

    Name    Rating     Limit   Normal    Worst  Headroom  Worst case
    A            -         -  3.000 A  5.500 A         -  Feed B fails
    B            -         -  2.500 A  5.500 A         -  Feed A fails
    a     20.000 A  16.000 A  3.000 A  5.500 A  10.500 A  Feed B fails
    b     20.000 A  16.000 A  2.500 A  5.500 A  10.500 A  Feed A fails
    ats   15.000 A  12.000 A  0.500 A  0.500 A  11.500 A  Normal running

    Accepted risks:
      ACCEPTED  kvm goes dark in 2 failures, up to ats

    PASS: no overloaded breakers and no dark devices, apart from 1 accepted risk, in normal running and 8 single failures.

    """
  with_tool(() => {
    expect run_command("-", input: input) == CommandResult { stdout }
  })
}

test "a voltage has no effect on a draw in amps" with scenarios {
  input = """
    voltage 1000V
    continuous 80%
    feeds A B
    breaker a 20A from A
    breaker b 20A from B
    device web 2500mA on a b
    """
  stdout = """
    2 breakers and 1 device. A breaker's limit is 80% of its rating.

    Name    Rating     Limit   Normal    Worst  Headroom  Worst case
    A            -         -  1.250 A  2.500 A         -  Feed B fails
    B            -         -  1.250 A  2.500 A         -  Feed A fails
    a     20.000 A  16.000 A  1.250 A  2.500 A  13.500 A  Feed B fails
    b     20.000 A  16.000 A  1.250 A  2.500 A  13.500 A  Feed A fails

    PASS: no overloaded breakers and no dark devices, in normal running and 6 single failures.

    """
  with_tool(() => {
    expect run_command("-", input: input) == CommandResult { stdout }
  })
}

test "a late, second or zero voltage, or a rating in watts, gets no verdict" with scenarios {
  start = "continuous 80%\nfeeds A B\nbreaker a 20A from A\nbreaker b 20A from B\n"
  cases: List<(Text, Text)> = [
    (
      "{start}device web 520W on a b\nvoltage 208V\n",
      "line 5: a draw in watts needs a `voltage` line above it",
    ),
    (
      "voltage 208V\n{start}voltage 208V\ndevice web 520W on a b\n",
      "line 6: there's already a `voltage` line",
    ),
    (
      "voltage 0V\n{start}device web 2A on a b\n",
      "line 1: `0V` isn't a voltage such as 208V, in whole volts from 1 to 1000",
    ),
    (
      "voltage 200V\n{start}breaker c 4kW from a\n",
      "line 6: `4kW` isn't a current such as 16A, 1.25A or 1250mA, "
        + "in whole milliamps from 0 to 4611686018427387903",
    ),
  ]
  with_tool(() => {
    for (input, message) in cases {
      expect run_command("-", input: input)
        == CommandResult { exit_code: 2, stderr: "rack-audit: {message}\n" }
    }
  })
}

test "a draw in volt-amps is refused with advice to keep its figure" with scenarios {
  with_tool(() => {
    write_file("room.txt", example + "voltage 208V\ndevice app 700VA on rack1-a rack1-b\n")
    expect run_command("room.txt") == CommandResult {
      exit_code: 2,
      stderr: "rack-audit: line 14: in place of `700VA`, write the volt-amps figure with W or kW "
        + "as the unit, and not the datasheet's watts\n",
    }
  })
}

test "the help says to write the volt-amps" with scenarios {
  with_tool(() => {
    expect run_command("--help").stdout.contains("write the volt-amps, with W or kW as the unit")
  })
}

test "a zero-width space can't make a second breaker with the same name" with scenarios {
  pasted = "breaker rack1-a\u{200b} 20A from panel-a\ndevice gpu 4A on rack1-a\u{200b} rack1-b\n"
  with_tool(() => {
    write_file("room.txt", example + pasted)
    expect run_command("room.txt") == CommandResult {
      exit_code: 2,
      stderr: "rack-audit: line 13: the name `rack1-a<U+200B>` has an invisible character\n",
    }
  })
}

const gpu = "device gpu 4A on rack1-a rack1-b\n"

test "new equipment in its own file is audited, even after a comment with no line feed"
    with scenarios {
  stdout = """
    4 breakers and 4 devices. A breaker's limit is 80% of its rating.

    Name       Rating     Limit   Normal     Worst  Headroom  Worst case
    A               -         -  8.476 A  16.951 A         -  Feed B fails
    B               -         -  8.476 A  16.951 A         -  Feed A fails
    panel-a  60.000 A  48.000 A  8.476 A  16.951 A  31.049 A  Feed B fails
    panel-b  60.000 A  48.000 A  8.476 A  16.951 A  31.049 A  Feed A fails
    rack1-a  20.000 A  16.000 A  8.476 A  16.951 A  -0.951 A  Feed B fails
    rack1-b  30.000 A  24.000 A  8.476 A  16.951 A   7.049 A  Feed A fails

    Feed B fails:
      OVERLOAD  rack1-a carries 16.951 A, 0.951 A over its limit

    Breaker panel-b fails:
      OVERLOAD  rack1-a carries 16.951 A, 0.951 A over its limit

    Breaker rack1-b fails:
      OVERLOAD  rack1-a carries 16.951 A, 0.951 A over its limit

    FAIL: 1 overloaded breaker and 0 dark devices, in normal running and 14 single failures.

    """
  with_tool(() => {
    write_file("room.txt", "{example.trim_end()} # core")
    write_file("rack=7.txt", gpu)
    expect run_command("room.txt rack=7.txt") == CommandResult { exit_code: 1, stdout }
  })
}

test "a mistyped file is named, and there's no verdict" with scenarios {
  with_tool(() => {
    write_file("gpu.txt", gpu)
    expect run_command("room.txt gpu-typo.txt") == CommandResult {
      exit_code: 2,
      stderr: "rack-audit: \"gpu-typo.txt\": no such file or folder\n",
    }
  })
}

test "one of several files may be standard input, be empty or have a byte-order mark"
    with scenarios {
  stdout = """
    4 breakers and 4 devices. A breaker's limit is 80% of its rating.

    Name       Rating     Limit   Normal     Worst  Headroom  Worst case
    A               -         -  6.476 A  12.951 A         -  Feed B fails
    B               -         -  6.726 A  13.201 A         -  Feed A fails
    panel-a  60.000 A  48.000 A  6.476 A  12.951 A  35.049 A  Feed B fails
    panel-b  60.000 A  48.000 A  6.726 A  13.201 A  34.799 A  Feed A fails
    rack1-a  20.000 A  16.000 A  6.476 A  12.951 A   3.049 A  Feed B fails
    rack1-b  30.000 A  24.000 A  6.726 A  13.201 A  10.799 A  Feed A fails

    Accepted risks:
      ACCEPTED  mgmt goes dark in 4 failures, up to B

    PASS: no overloaded breakers and no dark devices, apart from 1 accepted risk, in normal running and 13 single failures.

    """
  with_tool(() => {
    write_file("room.txt", example + "voltage 208V\n")
    write_file("empty.txt", "")
    write_file("signed.txt", "\u{feff}accept mgmt up to B # rack\u{a0}1\u{200b}\r\n")
    expect run_command("room.txt - empty.txt signed.txt", input: "device mgmt 52W on rack1-b")
      == CommandResult { stdout }
  })
}

test "with several files, a mistake has its file's name and its line there" with scenarios {
  with_web = gpu + "device web 1A on rack1-a rack1-b\n"
  cases: List<(Text, Text)> = [
    ("room.txt new.txt", "new.txt: line 2: the name `web` is already taken"),
    ("room.txt -", "standard input: line 2: the name `web` is already taken"),
    ("room.txt gpu.txt gpu.txt", "gpu.txt: line 1: the name `gpu` is already taken"),
    ("room.txt room.txt", "room.txt: line 2: there's already a `continuous` line"),
    (
      "gpu.txt room.txt",
      "gpu.txt: line 1: no feed, breaker or transfer switch named `rack1-a` comes before this line",
    ),
    ("empty.txt empty.txt", "the file needs a line `continuous PERCENT`"),
  ]
  with_tool(() => {
    write_file("gpu.txt", gpu)
    write_file("new.txt", with_web)
    write_file("empty.txt", "")
    for (files, message) in cases {
      expect run_command(files, input: with_web)
        == CommandResult { exit_code: 2, stderr: "rack-audit: {message}\n" }
    }
  })
}

test "the help shows how to name several files" with scenarios {
  with_tool(() => {
    expect run_command("--help").stdout.contains("rack-audit room.txt gpu.txt\n")
  })
}

test "standard input can't be named twice" with scenarios {
  files = each("room.txt - -", "- room.txt -", "room.txt - -- -")
  with_tool(() => {
    expect run_command(files, input: gpu)
      == CommandResult { exit_code: 2, stderr: "rack-audit: only one FILE can be - (see --help)\n" }
  })
}

type LineCount = Int where 0 <= it <= 4

// How to write one of the files that a room is divided among.
data Part { line_count: LineCount, has_mark: Bool, has_last_line_feed: Bool, is_piped: Bool }
type Parts = List<Part> where 1 <= it.size <= 6

// `places` says where each of the lines went, as a message would.
data Divided { arguments: List<Text> = [], input: Text = "", places: List<Text> = [] }

// Writes the lines to files. The last part takes all that are left, and the first that's piped is
// standard input.
fn divide(lines: [Text], parts: Parts) -> Divided {
  var divided = Divided {}
  for at, part in parts {
    rest = lines[divided.places.size..]
    taken = if at == parts.size - 1 { rest } else { rest.first_items(part.line_count) }
    mark = if part.has_mark { "\u{feff}" } else { "" }
    ending = if part.has_last_line_feed { "\n" } else { "" }
    contents = "{mark}{taken.join("\n")}{ending}"

    // The names count down, so that sorting them would be noticed.
    var name = "part{parts.size - at}.txt"
    if part.is_piped and not divided.arguments.has("-") {
      name = "standard input"
      divided.input = contents
      divided.arguments.push("-")
    } else {
      write_file(name, contents)
      divided.arguments.push(name)
    }

    prefix = if parts.size > 1 { "{name}: " } else { "" }
    for line in 1..=taken.size { divided.places.push("{prefix}line {line}") }
  }

  divided
}

fn Divided.run(self) -> CommandResult { run_command(@arguments.join(" "), input: @input) }

test "a room gets its report however its lines are divided" (sample: Sample, parts: Parts)
    with scenarios {
  described = samples.describe(sample)
  audited = audit.run(described.room)
  expected = CommandResult {
    exit_code: if audited.passes() { 0 } else { 1 },
    stdout: report.render(described.room, audited),
  }

  with_tool(() => { expect divide(described.lines, parts).run() == expected })
}

test "a wrong line is found in whichever file it is" (sample: Sample, parts: Parts, position: u8)
    with scenarios {
  var lines = samples.describe(sample).lines
  at = Int(position) % (lines.size + 1)
  lines.insert(at, "feeds C")
  with_tool(() => {
    divided = divide(lines, parts)
    expect divided.run() == CommandResult {
      exit_code: 2,
      stderr: "rack-audit: {divided.places[at]}: expected `feeds NAME NAME`\n",
    }
  })
}

test "an unreadable file is named wherever it is, even after a mistake" (
  sample: Sample,
  parts: Parts,
  position: u8,
  has_mistake: Bool,
  is_folder: Bool,
) with scenarios {
  var lines = samples.describe(sample).lines
  if has_mistake { lines.insert(0, "feeds C") }
  with_tool(() => {
    var divided = divide(lines, parts)
    divided.arguments.insert(Int(position) % (parts.size + 1), "new")
    if is_folder { write_file("new/gpu.txt", gpu) }
    reason = if is_folder { "it's a folder" } else { "no such file or folder" }
    expect divided.run()
      == CommandResult { exit_code: 2, stderr: "rack-audit: \"new\": {reason}\n" }
  })
}
