// These tests run the real main on a simulated machine. The whole reports that they expect are in
// reports/, and the words of each mistake's message are in mistakes.tests.
import server/scenarios { CommandResult, run_command, start_command, write_file }
import ./division { Parts, divide }
import ./fixtures { two_strips }
import ./mistakes { Mistake, Problem }
import ./samples { Sample }

const example: Str = embed "../examples/room.txt"
const reports = embed "reports/"

const gpu = "device gpu 4A on rack1-a rack1-b\n"

const two_racks =
  "continuous 80%\nfeeds A B\nbreaker rack-a 20A from A\nbreaker rack-b 20A from B\n"

fn with_tool(scene: fn()) {
  scenarios.run(main, autostart: false, files: [("room.txt", example)], scene)
}

// Runs the command with a room on standard input.
fn run_on(input: Str) -> CommandResult {
  var ran = CommandResult {}
  with_tool(() => { ran = run_command("-", input: input) })
  ran
}

fn saved_report(name: Str) -> Text {
  (_, contents) = reports.first_where(((file, _)) => file == name) else panic("no such report")
  contents.utf8() else panic("a report is text")
}

fn passed(report_name: Str) -> CommandResult { CommandResult { stdout: saved_report(report_name) } }

fn failed(report_name: Str) -> CommandResult {
  CommandResult { exit_code: 1, stdout: saved_report(report_name) }
}

fn no_verdict(message: Str) -> CommandResult {
  CommandResult { exit_code: 2, stderr: "rack-audit: {message}\n" }
}

fn refused(place: Str, take problem: Problem) -> CommandResult {
  no_verdict("{place}: {Mistake { place: none, problem }.message([])}")
}

// The exit codes

test "a safe layout exits with 0, from a file or standard input" with scenarios {
  with_tool(() => {
    expect run_command("room.txt") == passed("example.txt")
    expect run_command("-", input: example) == passed("example.txt")
  })
}

test "a room with no devices passes" with scenarios {
  ran = run_on("feeds east west\r\ntransfer sts 0A from west east\r\ncontinuous 100%\r\n")
  expect ran.stdout.starts_with("0 breakers, 1 transfer switch and 0 devices.")
  expect ran == passed("no-devices.txt")
}

table Addition | line: Str                             | counts: Str {
  too_large    | "device new 3.05A on rack1-a rack1-b" | "1 overloaded breaker and 0 dark devices"
  one_sided    | "device new 1A on rack1-b rack1-b"    | "0 overloaded breakers and 1 dark device"
}

test "an unsafe layout exits with 1" with scenarios {
  addition = each(Addition.all)
  with_tool(() => {
    ran = run_command("-", input: example + addition.line)
    expect ran.exit_code == 1 and ran.stderr == ""
    expect ran.stdout.ends_with(
      "\nFAIL: {addition.counts}, in normal running and 14 single failures.\n"
    )
  })
}

test "bad input exits with 2, and gets no verdict" with scenarios {
  with_tool(() => {
    expect run_command("-", input: example + "device new 1A on rack1-a rack9-b")
      == refused("line 13", :unknown_source("rack9-b"))
    expect run_command("x") == no_verdict("\"x\": no such file or folder")
    expect run_command("").exit_code == 2
  })
}

test "a report that can't be written exits with 3" with scenarios {
  with_tool(() => {
    process = start_command("room.txt")
    process.close_output()
    expect process.wait_for_exit(1m) == 3
  })
}

// The help

test "the help shows the format, several files and the advice on volt-amps" with scenarios {
  with_tool(() => {
    help = run_command("--help").stdout
    expect help.contains("breaker pdu-a 20A from A\n")
    expect help.contains("voltage 208V\n") and help.contains("device db 520W on pdu-a pdu-b\n")
    expect help.contains("rack-audit room.txt gpu.txt\n")
    expect help.contains("write the volt-amps, with W or kW as the unit")
  })
}

// Rounding

test "a load rounds up and its limit rounds down before they're compared" with scenarios {
  // In normal running, 500.5 mA is on a breaker that may carry 500.625 mA.
  ran = run_on("""
    continuous 62.5%
    feeds A B
    breaker a 801mA from A
    breaker b 2A from B
    device web 1001mA on a b
    """)
  expect ran.stdout.contains("Normal running:\n  OVERLOAD  a carries 0.501 A, 0.001 A over")
  expect ran == failed("half-a-milliamp-over.txt")
}

test "draws in watts are added up before they're rounded" with scenarios {
  servers = "device x 640W on a b\ndevice y 640W on a b\ndevice z 640W on a b\n"
  ran = run_on("{two_strips}voltage 120V\n{servers}")
  expect ran.stdout.contains("a     20.000 A  16.000 A  8.000 A  16.000 A   0.000 A")
  expect ran == passed("watts-at-the-limit.txt")
}

// Transfer switches

test "a switch keeps a single cord live, but can fail itself" with scenarios {
  ran = run_on("""
    continuous 80%
    feeds A B
    breaker rack-a 20A from A
    breaker rack-b 20A from B
    transfer ats 15A from rack-a rack-b
    device web 6A on rack-a rack-b
    device kvm 2A on ats
    """)
  expect ran.stdout.contains("Transfer switch ats fails:\n  DARK      kvm\n")
  expect ran == failed("switch-fails.txt")
}

test "a switch can be overloaded, and supply breakers and other switches" with scenarios {
  ran = run_on("""
    continuous 80%
    feeds A B
    transfer sts 10A from A B
    breaker pdu 20A from sts
    breaker rack-b 20A from B
    transfer ats 20A from rack-b pdu
    device db 5001mA on pdu rack-b
    device nas 3A on ats pdu
    """)
  expect ran.stdout.contains("Feed B fails:\n  OVERLOAD  sts carries 8.001 A")
  expect ran == failed("switch-overloaded.txt")
}

test "a switch with one input gets no verdict" with scenarios {
  expect run_on(two_racks + "transfer ats 15A from rack-a\ndevice kvm 2A on ats\n")
    == refused("line 5", :malformed(:transfer))
}

// Sign-offs

test "a room passes once its blackouts are accepted" with scenarios {
  ran = run_on("""
    continuous 80%
    feeds A B
    breaker rack-a 20A from A
    breaker rack-b 20A from B
    transfer ats 15A from rack-a rack-b
    device web 6A on rack-a rack-b
    device kvm 2A on ats
    device mgmt 250mA on rack-b
    accept mgmt up to B
    accept kvm up to ats
    """)
  expect ran.stdout.contains("  ACCEPTED  mgmt goes dark in 3 failures, up to B\n")
  expect ran == passed("sign-offs.txt")
}

test "a sign-off hides no overload" with scenarios {
  ran = run_on("""
    continuous 80%
    feeds A B
    breaker rack-a 30A from A
    breaker rack-b 20A from B
    transfer ats 15A from rack-a rack-b
    device web 12A on rack-a rack-b
    device tape 4001mA on ats
    accept tape up to ats
    """)
  expect ran.stdout.contains("Feed A fails:\n  OVERLOAD  rack-b carries 16.001 A")
  expect ran == failed("sign-off-and-overload.txt")
}

test "a sign-off hides no overload of its own device's breaker" with scenarios {
  ran = run_on(two_strips + "device web 16001mA on a a\naccept web up to A\n")
  expect ran.stdout.contains("Normal running:\n  OVERLOAD  a carries 16.001 A")
  expect ran == failed("sign-off-and-standing-overload.txt")
}

test "a blackout above the sign-off still fails the layout" with scenarios {
  ran = run_on("""
    continuous 80%
    feeds A B
    breaker panel-a 60A from A
    breaker rack1-a 20A from panel-a
    breaker rack2-a 20A from panel-a
    transfer ats 15A from rack1-a rack2-a  # both inputs are on side A
    device kvm 2A on ats
    accept kvm up to ats
    device fw 1A on ats
    accept fw up to panel-a
    """)
  expect ran.stdout.contains("Breaker panel-a fails:\n  DARK      kvm\n\n")
  expect ran == failed("above-the-sign-off.txt")
}

test "a stale sign-off gets no verdict" with scenarios {
  stale = "transfer ats 15A from rack-a rack-b\ndevice kvm 2A on ats\naccept kvm up to A\n"
  expect run_on(two_racks + stale) == refused("line 7", :stale_sign_off("kvm", "A"))
}

test "a second sign-off gets no verdict" with scenarios {
  twice = "device mgmt 250mA on rack-a\naccept mgmt up to rack-a\n\naccept mgmt up to A\n"
  expect run_on(two_racks + twice) == refused("line 8", :signed_off_twice("mgmt"))
}

// Watts and the voltage

test "a draw can be in watts or kilowatts" with scenarios {
  ran = run_on("""
    voltage 208V
    continuous 80%
    feeds A B
    breaker a 20A from A
    breaker b 20A from B
    device web 520W on a b
    device db 1.04kW on a b
    """)
  expect ran.stdout.contains("a     20.000 A  16.000 A  3.750 A  7.500 A")
  expect ran == passed("watts.txt")
}

test "a file can mix draws in amps and watts" with scenarios {
  ran = run_on("""
    continuous 80%
    feeds A B
    breaker a 20A from A
    breaker b 20A from B
    device old 6A on a b
    voltage 240V  # measured at the rack
    device gpu 3kW on a b
    device blank 0W on a b
    """)
  expect ran.stdout.contains("OVERLOAD  a carries 18.500 A")
  expect ran == failed("amps-and-watts.txt")
}

test "a draw in watts moves with its switch" with scenarios {
  ran = run_on("""
    continuous 80%
    voltage 120V
    feeds A B
    breaker a 20A from A
    breaker b 20A from B
    transfer ats 15A from a b
    device web 600W on a b
    device kvm 60W on ats
    accept kvm up to ats
    """)
  expect ran.stdout.contains("b     20.000 A  16.000 A  2.500 A  5.500 A")
  expect ran == passed("watts-on-a-switch.txt")
}

test "a voltage has no effect on a draw in amps" with scenarios {
  ran = run_on("""
    voltage 1000V
    continuous 80%
    feeds A B
    breaker a 20A from A
    breaker b 20A from B
    device web 2500mA on a b
    """)
  expect ran.stdout.contains("a     20.000 A  16.000 A  1.250 A  2.500 A")
  expect ran == passed("voltage-and-amps.txt")
}

test "a late, second or zero voltage, or a rating in watts, gets no verdict" with scenarios {
  expect run_on("{two_strips}device web 520W on a b\nvoltage 208V\n")
    == refused("line 5", :no_voltage)
  expect run_on("voltage 208V\n{two_strips}voltage 208V\ndevice web 520W on a b\n")
    == refused("line 6", :repeated(:voltage))
  expect run_on("voltage 0V\n{two_strips}device web 2A on a b\n")
    == refused("line 1", :bad_voltage("0V"))
  expect run_on("voltage 200V\n{two_strips}breaker c 4kW from a\n")
    == refused("line 6", :bad_current("4kW"))
}

test "a draw in volt-amps is refused with advice to keep its figure" with scenarios {
  with_tool(() => {
    write_file("room.txt", example + "voltage 208V\ndevice app 700VA on rack1-a rack1-b\n")
    expect run_command("room.txt") == refused("line 14", :in_volt_amps("700VA"))
  })
}

test "draws in watts count toward the limit on the total draw" with scenarios {
  large = "device big 4611686018427387902mA on a b\n"
  expect run_on("{two_strips}{large}voltage 1000V\ndevice x 1W on a b\ndevice y 1W on a b\n")
    == refused("line 8", :too_much_draw)
}

// Names

test "a zero-width space can't make a second breaker with the same name" with scenarios {
  pasted = "breaker rack1-a\u{200b} 20A from panel-a\ndevice gpu 4A on rack1-a\u{200b} rack1-b\n"
  with_tool(() => {
    write_file("room.txt", example + pasted)
    expect run_command("room.txt") == refused("line 13", :invisible_char("rack1-a<U+200B>"))
  })
}

test "a no-break space is shown where a name is used" with scenarios {
  expect run_on(two_strips + "device web 1A on a\u{a0} b\n")
    == refused("line 5", :invisible_char("a<U+00A0>"))
}

// Several files

test "new equipment in its own file is audited, even after a comment with no line feed"
    with scenarios {
  with_tool(() => {
    write_file("room.txt", "{example.trim_end()} # core")
    write_file("rack=7.txt", gpu)
    expect run_command("room.txt rack=7.txt") == failed("example-with-gpu.txt")
  })
}

test "one of several files may be standard input, be empty or have a byte-order mark"
    with scenarios {
  with_tool(() => {
    write_file("room.txt", example + "voltage 208V\n")
    write_file("empty.txt", "")
    write_file("signed.txt", "\u{feff}accept mgmt up to B # rack\u{a0}1\u{200b}\r\n")
    expect run_command("room.txt - empty.txt signed.txt", input: "device mgmt 52W on rack1-b")
      == passed("example-with-sign-off.txt")
  })
}

test "a room gets its report however its lines are divided" (sample: Sample, parts: Parts)
    with scenarios {
  described = samples.describe(sample)
  audited = audit.run(described.room)
  expected = CommandResult {
    exit_code: if audited.passes() { 0 } else { 1 },
    stdout: report.render(described.room, audited),
  }

  with_tool(() => { expect divide(described.lines, parts).run() == expected })
}

test "standard input can't be named twice" with scenarios {
  files = each("room.txt - -", "- room.txt -", "room.txt - -- -")
  with_tool(() => {
    expect run_command(files, input: gpu) == no_verdict("only one FILE can be - (see --help)")
  })
}

// A mistake in one of several files

// Runs the command where new.txt and standard input each declare `web` again, on their line 2.
fn run_on_files(arguments: Str) -> CommandResult {
  with_web = gpu + "device web 1A on rack1-a rack1-b\n"
  write_file("gpu.txt", gpu)
  write_file("new.txt", with_web)
  write_file("empty.txt", "")
  run_command(arguments, input: with_web)
}

test "with several files, a mistake has its file's name and its line there" with scenarios {
  with_tool(() => {
    expect run_on_files("room.txt new.txt") == refused("new.txt: line 2", :name_taken("web"))
    expect run_on_files("room.txt -") == refused("standard input: line 2", :name_taken("web"))
    expect run_on_files("room.txt gpu.txt gpu.txt")
      == refused("gpu.txt: line 1", :name_taken("gpu"))
    expect run_on_files("room.txt room.txt") == refused("room.txt: line 2", :repeated(:continuous))
    expect run_on_files("gpu.txt room.txt")
      == refused("gpu.txt: line 1", :unknown_source("rack1-a"))

    // Any of the files could have had a missing line, so none is named.
    expect run_on_files("empty.txt empty.txt")
      == no_verdict("the file needs a line `continuous PERCENT`")
  })
}

test "a comment counts toward a mistake's line in standard input" with scenarios {
  with_tool(() => {
    write_file("room.txt", two_strips)
    expect run_command("room.txt -", input: "# new\ndevice gpu 4A on a B\n")
      == refused("standard input: line 2", :plugged_into_feed("B"))
  })
}

test "a wrong line is found in whichever file it is" (sample: Sample, parts: Parts, position: u8)
    with scenarios {
  var lines = samples.describe(sample).lines
  at = Int(position) % (lines.size + 1)
  lines.insert(at, "feeds C")
  with_tool(() => {
    divided = divide(lines, parts)
    expect divided.run() == refused(divided.places[at], :malformed(:feeds))
  })
}

// An unreadable file among several

test "a mistyped file is named, and there's no verdict" with scenarios {
  with_tool(() => {
    write_file("gpu.txt", gpu)
    expect run_command("room.txt gpu-typo.txt")
      == no_verdict("\"gpu-typo.txt\": no such file or folder")
  })
}

test "a missing file is reported ahead of a mistake in an earlier one" with scenarios {
  with_tool(() => {
    write_file("room.txt", two_strips + "devise web 1A on a b\n")
    expect run_command("room.txt absent.txt")
      == no_verdict("\"absent.txt\": no such file or folder")
  })
}

test "an unreadable file is named wherever it is, even after a mistake" (
  sample: Sample,
  parts: Parts,
  position: u8,
  has_mistake: Bool,
  is_folder: Bool,
) with scenarios {
  var lines = samples.describe(sample).lines
  if has_mistake { lines.insert(0, "feeds C") }
  with_tool(() => {
    var divided = divide(lines, parts)
    divided.arguments.insert(Int(position) % (parts.size + 1), "new")
    if is_folder { write_file("new/gpu.txt", gpu) }
    reason = if is_folder { "it's a folder" } else { "no such file or folder" }
    expect divided.run() == no_verdict("\"new\": {reason}")
  })
}
