# rack-audit

rack-audit is a command for a data center engineer who has to approve new equipment. It checks that
a room's dual-feed racks stay powered, with every breaker inside its continuous limit, after any
single failure. It fails each feed, breaker, transfer switch and power supply in turn, and reports
the breakers that are overloaded and the equipment that goes dark.

## Auditing a room

Run all of this page's commands from the project's top folder. First build the program:

    stet build -o tmp/rack-audit

You describe a room in a text file. In this one, each of two feeds supplies a panel, and each panel
supplies one of a rack's power strips. Three devices plug into both strips. A breaker may carry 80%
of its rating continuously.

```console
$ cat examples/room.txt
# One rack, with a power strip on each feed.
continuous 80%
feeds A B

breaker panel-a 60A from A
breaker panel-b 60A from B
breaker rack1-a 20A from panel-a
breaker rack1-b 30A from panel-b

device web    4.5A   on rack1-a rack1-b
device db     7.25A  on rack1-a rack1-b
device switch 1201mA on rack1-a rack1-b
```

To audit the room, name its file:

```console
$ tmp/rack-audit examples/room.txt
4 breakers and 3 devices. A breaker's limit is 80% of its rating.

Name       Rating     Limit   Normal     Worst  Headroom  Worst case
A               -         -  6.476 A  12.951 A         -  Feed B fails
B               -         -  6.476 A  12.951 A         -  Feed A fails
panel-a  60.000 A  48.000 A  6.476 A  12.951 A  35.049 A  Feed B fails
panel-b  60.000 A  48.000 A  6.476 A  12.951 A  35.049 A  Feed A fails
rack1-a  20.000 A  16.000 A  6.476 A  12.951 A   3.049 A  Feed B fails
rack1-b  30.000 A  24.000 A  6.476 A  12.951 A  11.049 A  Feed A fails

PASS: no overloaded breakers and no dark devices, in normal running and 12 single failures.
```

The last line is the verdict. The table has a row for each feed, breaker and transfer switch:

- **Rating** is the figure from the file, and **Limit** is the part of it that may be carried
  continuously. A feed has neither, so to limit one, put a main breaker below it.
- **Normal** is the load when nothing has failed.
- **Worst** is the highest load, in normal running or after any single failure, and **Worst case**
  says when that happens.
- **Headroom** is the limit less the worst load. It's negative if the breaker can be overloaded.

The exit code is 0 for a pass, and 1 for an overload or for a blackout that isn't accepted. It's 2
for a wrong command line or a file that's unreadable or has a mistake, and 3 if the report couldn't
be written.

## Trying new equipment

You needn't edit the room's file to try new equipment. Put the equipment in a file of its own, and
name both. This server draws 4 A, but rack1-a has only 3.049 A of headroom, so the room fails. The
report lists what goes wrong under each failure that causes it:

```console
$ cat examples/gpu.txt
device gpu 4A on rack1-a rack1-b
$ tmp/rack-audit examples/room.txt examples/gpu.txt
4 breakers and 4 devices. A breaker's limit is 80% of its rating.

Name       Rating     Limit   Normal     Worst  Headroom  Worst case
A               -         -  8.476 A  16.951 A         -  Feed B fails
B               -         -  8.476 A  16.951 A         -  Feed A fails
panel-a  60.000 A  48.000 A  8.476 A  16.951 A  31.049 A  Feed B fails
panel-b  60.000 A  48.000 A  8.476 A  16.951 A  31.049 A  Feed A fails
rack1-a  20.000 A  16.000 A  8.476 A  16.951 A  -0.951 A  Feed B fails
rack1-b  30.000 A  24.000 A  8.476 A  16.951 A   7.049 A  Feed A fails

Feed B fails:
  OVERLOAD  rack1-a carries 16.951 A, 0.951 A over its limit

Breaker panel-b fails:
  OVERLOAD  rack1-a carries 16.951 A, 0.951 A over its limit

Breaker rack1-b fails:
  OVERLOAD  rack1-a carries 16.951 A, 0.951 A over its limit

FAIL: 1 overloaded breaker and 0 dark devices, in normal running and 14 single failures.
```

Any one file may be `-`, for standard input, so this prints the same report:

    echo 'device gpu 4A on rack1-a rack1-b' | tmp/rack-audit examples/room.txt -

Name every file, and don't join them with another command, which can lose a line without a warning.

## Describing a room

A room's file has these kinds of line:

| Line | Meaning |
|-|-|
| `continuous 80%` | The part of its rating that a breaker may carry, with up to two decimals. Required, once. |
| `voltage 208V` | The room's one voltage, in whole volts from 1 to 1000. Optional, at most once, and above any draw in watts. |
| `feeds A B` | The names of the two feeds. Required, once. |
| `breaker NAME RATING from PARENT` | A breaker below a feed, a transfer switch or another breaker. |
| `transfer NAME RATING from PREFERRED BACKUP` | A transfer switch. Each input is a feed, a breaker or another switch. |
| `device NAME DRAW on BREAKER [BREAKER]` | Equipment with one or two cords, and its whole draw. The cords go to power supplies 1 and 2, in that order. Each plugs into a breaker or a switch, and never straight into a feed. |
| `accept DEVICE up to NAME` | Signs off the risk that DEVICE goes dark when NAME, anything below NAME or its own power supply fails. |

Write a current as `16A`, `1.25A` or `1250mA`, in whole milliamps. A name is one word, is unique and
case-sensitive, and is declared above the lines that use it. A word that begins with `#` starts a
comment.

A name can't have a control character, or one of these invisible ones, which pasting can leave:
U+00A0, U+00AD, U+2000 to U+200F, U+202F, U+205F to U+206F, U+3000 and U+FEFF. A comment may hold
the invisible ones.

### Draws in watts

A draw may also be in whole watts, as `520W`, or in kilowatts with up to three decimals, as `1.04kW`.
The room then has to give its voltage. This adds a server in watts, and shows just one strip's row:

```console
$ cat examples/watts.txt
voltage 208V
device app 520W on rack1-a rack1-b
$ tmp/rack-audit examples/room.txt examples/watts.txt | grep rack1-a
rack1-a  20.000 A  16.000 A  7.726 A  15.451 A   0.549 A  Feed B fails
```

The server's current is its watts divided by the voltage, or 2.5 A. There's no power factor, so
**where a datasheet gives both watts and volt-amps, write the volt-amps,** with `W` or `kW` as the
unit. A draw in `VA` or `kVA` is a mistake, whose message says the same. No voltage is ever assumed.
A file may mix watts and amps, and the voltage has no effect on the amps. Ratings and the report are
always in amps.

### Single-corded equipment

A device with one cord can always go dark, which fails the layout unless it's accepted. Put it on a
transfer switch, and sign off the risk that's left with an `accept` line:

```console
$ cat examples/single-corded.txt
continuous 80%
feeds A B
breaker rack-a 20A from A
breaker rack-b 20A from B
transfer ats 15A from rack-a rack-b
device web 6A on rack-a rack-b
device kvm 2A on ats
device mgmt 250mA on rack-b
accept mgmt up to B
accept kvm up to ats
```

The report ends with the risks that were signed off, and the verdict:

```console
$ tmp/rack-audit examples/single-corded.txt | tail -n 5
Accepted risks:
  ACCEPTED  kvm goes dark in 2 failures, up to ats
  ACCEPTED  mgmt goes dark in 3 failures, up to B

PASS: no overloaded breakers and no dark devices, apart from 2 accepted risks, in normal running and 9 single failures.
```

A switch draws its whole load from its preferred input while that has power, and otherwise from its
backup. Cords stay live through a transfer. It has a breaker's limit, counts as a breaker if it's
overloaded, and can fail like one.

For an `accept` line, a switch is below both of its inputs. A blackout that the line doesn't describe
still fails the layout, so `accept kvm up to ats` catches a switch whose inputs are both on feed A.
The line is a mistake if the failure that it names doesn't leave the device dark, or if the device
already has one.

### Several files

The files are read in the order given, as the lines of one room. So an earlier file is above a later
one, and "once" means once in all of them. A file's last line ends with that file, line feed or not.
Each may begin with a byte-order mark, or be empty. With several files, a mistake's message begins
like `gpu.txt: line 2`, or `standard input: line 2`.

## How loads are added up

Two live cords carry half of a draw each, and one alone carries all of it. A breaker's load is added
up exactly and then rounded up to a milliamp, and its limit is rounded down. A load may equal the
limit. So three servers of `640W` at `120V` come to exactly 16 A, though each draws 5333⅓ mA.

## Two mistakes that it can't detect

- A file has no closing line, so one that's cut short can still be a valid room. Check the counts on
  the report's first line. In particular, **a file that's still being written can pass,** since its
  text can't show that there's more to come. So don't have a script rewrite one in place. Write a new
  file in the same folder, and then rename it, as in `make-room > room.new && mv room.new room.txt`.
- Names are compared byte for byte, so names that only look alike, as with a Latin and a Cyrillic
  `a`, are different names. So are two that differ by an invisible character that isn't listed above.
  A load that's divided between two such breakers can pass.

## What's proved, and what's only tested

The proofs run from the files' bytes to what's printed, and cover every run that doesn't crash. What
they say of a breaker holds for a transfer switch too. A sign-off is an `accept` line.

They compare the code with plain statements of what it should do: src/syntax.stet for the files,
src/rules.stet for the loads, parts of src/room.stet and src/lifelines.stet for the wiring, and
src/wording.stet for the report.

**Proved of reading,** for any files that aren't refused:

- Each file on the command line is read once, in order. The room's lines are all of their lines, and
  none runs on into the next file.
- The room has exactly the files' feeds, breakers, switches and devices, in order, each with its own
  name, figure and wiring, and it has their percentage.
- It has the voltage on their one `voltage` line, or none if there's no such line. If any draw is in
  watts, they have that line.
- A device is signed off exactly as an `accept` line says. None has two such lines, and the failure
  that each line names does leave its device dark.
- Every other line is blank or a comment, and no comment hides a line behind an odd line break.
- No two feeds, breakers or devices share a name, so the wiring can be read in only one way, and a
  line that's pasted twice can't count twice.
- No name has one of the invisible characters that are listed above.

**Proved of the loads,** before they're rounded. The report rounds each one up by itself, so its
figures may not add up to the milliamp: two feeds that show 6.476 A each can be sharing 12.951 A.

- A draw in watts counts as exactly its watts divided by the room's voltage.
- The two feeds together carry exactly what the powered devices draw.
- Every feed and breaker carries just what's plugged into it, plus the loads of the breakers that
  draw from it. It carries nothing if it has no power.
- No breaker carries more of a device than the device draws. If both cords draw through it, it
  carries exactly that draw while the device has power.
- A powered switch draws from exactly one input: the preferred one if that has power, and otherwise
  the backup, which then has power.

**Proved of the audit,** where a breaker is overloaded if its load, rounded up to a milliamp, is over
its limit:

- A layout passes exactly when no breaker is overloaded and every blackout is accepted, in normal
  running and after every single failure.
- A load is rounded just once, upward, by less than a milliamp, however many draws it has. If a
  layout passes, the unrounded loads are within the unrounded limits too. No limit is above its
  breaker's rating.
- Every overload that the audit finds is real and has the right load. It finds all those of normal
  running, and under each failure, all that the failure causes or adds to.
- It finds exactly the devices that each failure leaves dark, and accepts exactly the blackouts that
  their own sign-offs describe.
- Adding, changing or removing a sign-off changes no load, hides no overload and excuses no other
  device. `accept kvm up to ats` never covers a failure further up that leaves `ats` without power.
- Giving a voltage to a room with no draws in watts changes no load, overload or blackout.

**Proved of the report:**

- Every cell of the table is right. The worst load is reached in the case that's named, and neither
  normal running nor any single failure exceeds it.
- Headroom is the limit less the worst load. Rounding never overstates it, and it's negative exactly
  when the breaker can be overloaded. One new device that draws no more than a breaker's headroom
  can't overload that breaker, however it's wired. The breakers above it have their own headroom.
- Each overload that the audit finds, and each blackout that it doesn't accept, is printed under its
  cause, with the right name, load and excess, and no others are.
- Each device that's signed off has one ACCEPTED line, in the devices' order, with the right count
  and name.
- The first line and the verdict are right. The verdict counts each overloaded breaker, each device
  with a blackout that isn't accepted, and each accepted risk once.
- The command prints that report and nothing else, and exits with 0 for a pass and 1 for a fail, or
  with 3 if the write fails. If any file is unreadable or refused, it exits with 2 and prints nothing
  on standard output.

**Where the proofs stop.** They take Stet's library as it is for reading the command line, a whole
file and a decimal number, dropping the percentage's trailing zeros and lining up the table's cells.
Tests cover those. Nothing shows that a file is complete.

**Only tested:**

- That a correct room isn't refused, and gets the same report however it's divided among files.
- That a name has to be declared above the line that uses it.
- That the `voltage` line has to be above the first draw in watts, and that it doesn't change a byte
  of the report if there's no such draw.
- The message, file name and line number for a mistake, the message for an unreadable file, the exit
  code for a wrong command line such as a second `-`, and the refusal of a name with a control
  character.
- The order of the failures' sections and their lines, that none is repeated, and that a tie for the
  worst case goes to the first.

The tests read generated files back, with and without a mistake, divide them at random, and compare
the audit and the report with plain models on generated rooms. They run the built program on 100,000
servers, in amps and in watts, in one file and in thousands, and with and without switches and
sign-offs. They also run this page's examples.

**Checked at run time:** that the wiring leads back to the feeds with no loops, that indexes are in
range and that no sum overflows. If one of those failed, the program would crash without a verdict.
