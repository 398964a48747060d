# rack-audit

rack-audit is a command for a data center engineer who has to approve new equipment. It checks that
a room's dual-feed racks stay powered, with every breaker inside its continuous limit, after any
single failure. It fails each feed, breaker, transfer switch and power supply in turn, and reports
the breakers that are overloaded and the equipment that goes dark.

## Auditing a room

Run all of this page's commands from the project's top folder. First build the program:

    stet build -o tmp/rack-audit

You describe a room in a text file. In this one, each of two feeds supplies a panel, and each panel
supplies one of a rack's power strips. Three devices plug into both strips. A breaker may carry 80%
of its rating continuously.

```console
$ cat examples/room.txt
# One rack, with a power strip on each feed.
continuous 80%
feeds A B

breaker panel-a 60A from A
breaker panel-b 60A from B
breaker rack1-a 20A from panel-a
breaker rack1-b 30A from panel-b

device web    4.5A   on rack1-a rack1-b
device db     7.25A  on rack1-a rack1-b
device switch 1201mA on rack1-a rack1-b
```

To audit the room, name its file:

```console
$ tmp/rack-audit examples/room.txt
4 breakers and 3 devices. A breaker's limit is 80% of its rating.

Name       Rating     Limit   Normal     Worst  Headroom  Worst case
A               -         -  6.476 A  12.951 A         -  Feed B fails
B               -         -  6.476 A  12.951 A         -  Feed A fails
panel-a  60.000 A  48.000 A  6.476 A  12.951 A  35.049 A  Feed B fails
panel-b  60.000 A  48.000 A  6.476 A  12.951 A  35.049 A  Feed A fails
rack1-a  20.000 A  16.000 A  6.476 A  12.951 A   3.049 A  Feed B fails
rack1-b  30.000 A  24.000 A  6.476 A  12.951 A  11.049 A  Feed A fails

PASS: no overloaded breakers and no dark devices, in normal running and 12 single failures.
```

The last line is the verdict. The table has a row for each feed, breaker and transfer switch:

- **Rating** is the figure from the file, and **Limit** is the part of it that may be carried
  continuously. A feed has neither, so to limit one, put a main breaker below it.
- **Normal** is the load when nothing has failed.
- **Worst** is the highest load, in normal running or after any single failure, and **Worst case**
  says when that happens.
- **Headroom** is the limit less the worst load. It's negative if the breaker can be overloaded.

The exit code is 0 for a pass, and 1 for an overload or for a blackout that isn't accepted. It's 2
for a wrong command line or a file that's unreadable or has a mistake, and 3 if the report couldn't
be written.

## Trying new equipment

You needn't edit the room's file to try new equipment. Put the equipment in a file of its own, and
name both. This server draws 4 A, but rack1-a has only 3.049 A of headroom, so the room fails. The
report lists what goes wrong under each failure that causes it:

```console
$ cat examples/gpu.txt
device gpu 4A on rack1-a rack1-b
$ tmp/rack-audit examples/room.txt examples/gpu.txt
4 breakers and 4 devices. A breaker's limit is 80% of its rating.

Name       Rating     Limit   Normal     Worst  Headroom  Worst case
A               -         -  8.476 A  16.951 A         -  Feed B fails
B               -         -  8.476 A  16.951 A         -  Feed A fails
panel-a  60.000 A  48.000 A  8.476 A  16.951 A  31.049 A  Feed B fails
panel-b  60.000 A  48.000 A  8.476 A  16.951 A  31.049 A  Feed A fails
rack1-a  20.000 A  16.000 A  8.476 A  16.951 A  -0.951 A  Feed B fails
rack1-b  30.000 A  24.000 A  8.476 A  16.951 A   7.049 A  Feed A fails

Feed B fails:
  OVERLOAD  rack1-a carries 16.951 A, 0.951 A over its limit

Breaker panel-b fails:
  OVERLOAD  rack1-a carries 16.951 A, 0.951 A over its limit

Breaker rack1-b fails:
  OVERLOAD  rack1-a carries 16.951 A, 0.951 A over its limit

FAIL: 1 overloaded breaker and 0 dark devices, in normal running and 14 single failures.
```

Any one file may be `-`, for standard input, so this prints the same report:

    echo 'device gpu 4A on rack1-a rack1-b' | tmp/rack-audit examples/room.txt -

Name every file, and don't join them with another command, which can lose a line without a warning.

## Describing a room

A room's file has these kinds of line:

| Line | Meaning |
|-|-|
| `continuous 80%` | The part of its rating that a breaker may carry, with up to two decimals. Required, once. |
| `voltage 208V` | The room's one voltage, in whole volts from 1 to 1000. Optional, at most once, and above any draw in watts. |
| `feeds A B` | The names of the two feeds. Required, once. |
| `breaker NAME RATING from PARENT` | A breaker below a feed, a transfer switch or another breaker. |
| `transfer NAME RATING from PREFERRED BACKUP` | A transfer switch. Each input is a feed, a breaker or another switch. |
| `device NAME DRAW on BREAKER [BREAKER]` | Equipment with one or two cords, and its whole draw. The cords go to power supplies 1 and 2, in that order. Each plugs into a breaker or a switch, and never straight into a feed. |
| `accept DEVICE up to NAME` | Signs off the risk that DEVICE goes dark when NAME, anything below NAME or its own power supply fails. |

Write a current as `16A`, `1.25A` or `1250mA`, in whole milliamps. A name is one word, is unique and
case-sensitive, and is declared above the lines that use it. A word that begins with `#` starts a
comment.

A name can't have a control character, or one of these invisible ones, which pasting can leave:
U+00A0, U+00AD, U+2000 to U+200F, U+202F, U+205F to U+206F, U+3000 and U+FEFF. A comment may hold
the invisible ones.

### Draws in watts

A draw may also be in whole watts, as `520W`, or in kilowatts with up to three decimals, as `1.04kW`.
The room then has to give its voltage. This adds a server in watts, and shows just one strip's row:

```console
$ cat examples/watts.txt
voltage 208V
device app 520W on rack1-a rack1-b
$ tmp/rack-audit examples/room.txt examples/watts.txt | grep rack1-a
rack1-a  20.000 A  16.000 A  7.726 A  15.451 A   0.549 A  Feed B fails
```

The server's current is its watts divided by the voltage, or 2.5 A. There's no power factor, so
**where a datasheet gives both watts and volt-amps, write the volt-amps,** with `W` or `kW` as the
unit. A draw in `VA` or `kVA` is a mistake, whose message says the same. No voltage is ever assumed.
A file may mix watts and amps, and the voltage has no effect on the amps. Ratings and the report are
always in amps.

### Single-corded equipment

A device with one cord can always go dark, which fails the layout unless it's accepted. Put it on a
transfer switch, and sign off the risk that's left with an `accept` line:

```console
$ cat examples/single-corded.txt
continuous 80%
feeds A B
breaker rack-a 20A from A
breaker rack-b 20A from B
transfer ats 15A from rack-a rack-b
device web 6A on rack-a rack-b
device kvm 2A on ats
device mgmt 250mA on rack-b
accept mgmt up to B
accept kvm up to ats
```

The report ends with the risks that were signed off, and the verdict:

```console
$ tmp/rack-audit examples/single-corded.txt | tail -n 5
Accepted risks:
  ACCEPTED  kvm goes dark in 2 failures, up to ats
  ACCEPTED  mgmt goes dark in 3 failures, up to B

PASS: no overloaded breakers and no dark devices, apart from 2 accepted risks, in normal running and 9 single failures.
```

A switch draws its whole load from its preferred input while that has power, and otherwise from its
backup. Cords stay live through a transfer. A switch has a breaker's limit, counts as a breaker if
it's overloaded, and can fail like one.

For an `accept` line, a switch is below both of its inputs. A blackout that the line doesn't describe
still fails the layout, so `accept kvm up to ats` catches a switch whose inputs are both on feed A.
The line is a mistake if the failure that it names doesn't leave the device dark, or if the device
already has one.

### Several files

The files are read in the order given, as the lines of one room. So an earlier file is above a later
one, and "once" means once in all of them. A file's last line ends with that file, line feed or not.
Each may begin with a byte-order mark, or be empty. With several files, a mistake's message begins
like `gpu.txt: line 2`, or `standard input: line 2`.

## How loads are added up

Two live cords carry half of a draw each, and one alone carries all of it. A breaker's load is added
up exactly and then rounded up to a milliamp, and its limit is rounded down. A load may equal the
limit. So three servers of `640W` at `120V` come to exactly 16 A, though each draws 5333⅓ mA.

A room of 100,000 servers takes under a second, but very deep wiring is slow: two chains of a
thousand breakers, with a device at each level, take about 20 seconds.

## Two mistakes that it can't detect

- A file has no closing line, so one that's cut short can still be a valid room. Check the counts on
  the report's first line. In particular, **a file that's still being written can pass,** since its
  text can't show that there's more to come. So don't have a script rewrite one in place. Have it
  write a new file in the same folder, and rename that over the old one once it's complete.
- Names are compared byte for byte, so names that only look alike, as with a Latin and a Cyrillic
  `a`, are different names. So are two that differ by an invisible character that isn't listed above.
  A load that's divided between two such breakers can pass.

## What's proved, and what's only tested

If you're approving equipment, these are the promises that matter. They're proved for every room,
from the files' bytes to what's printed, in every run that doesn't crash. What this section says of
a breaker holds for a transfer switch too.

1. **The verdict is right.** A room passes exactly when no breaker is over its limit and every
   blackout is accepted, in normal running and after every single failure.
2. **The room that's audited is the one that you wrote.** Every line of every file counts once, with
   its own name, figure and wiring. If a file is unreadable or refused, there's no verdict.
3. **Load never vanishes or counts twice.** Before rounding, the two feeds together carry exactly
   what the powered devices draw, even when both of a device's cords lead back to the same breaker.
4. **Rounding never hides an overload.** If a room passes, its unrounded loads are within its
   unrounded limits.
5. **Headroom is safe to use.** One new device that draws no more than a breaker's headroom can't
   overload that breaker, however it's wired. The breakers above it have their own headroom.
6. **A sign-off excuses only the blackouts that it describes.** Adding, changing or removing an
   `accept` line changes no load, hides no overload and excuses no other device.

### What else is proved

**Reading.** In a room that gets a verdict, no name is declared twice or has one of the invisible
characters that are listed above, and no comment hides a line behind an odd line break. A device has
at most one sign-off, and the failure that it names does leave the device dark.

**Loads.** Before rounding, each feed and breaker carries just what's plugged into it and what the
breakers below draw from it, or nothing if it has no power. A powered switch draws from exactly one
input, which is the preferred one if that has power. A draw in watts counts as exactly its watts
divided by the room's own voltage, and a voltage changes no load in a room with no such draw. Each
load is rounded up just once, by less than a milliamp. So the table's figures may not add up: two
feeds that show 6.476 A each can be sharing 12.951 A.

**The report.** Every cell of the table is right, and so are the counts in the first line, the
ACCEPTED lines and the verdict. Every overload and blackout that's printed is real, and has the
right name, cause and figures. None is missed, though an overload of normal running needn't be
listed again, and an accepted blackout is only counted. The command prints nothing else on standard
output, and its exit code is right for a verdict, an unreadable or refused file and a failed write.

### What's only tested

- A correct room isn't refused, and gets the same report however it's divided among files.
- A name has to be declared above the line that uses it, and can't have a control character.
- The `voltage` line has to be above the first draw in watts. If there's no such draw, it doesn't
  change a byte of the report.
- A mistake gets the right message, file name and line number, and an unreadable file gets the right
  message. A wrong command line, such as one with a second `-`, exits with 2.
- The failures' sections and their lines are in order, none is repeated, and a tie for the worst
  case goes to the first.
- Stet's library does its part, which is to read the command line, a whole file and a decimal
  number, to drop the percentage's trailing zeros and to line up the table's cells.

The tests read generated files back, with and without a mistake, divide them at random, and compare
the audit and the report with plain models on generated rooms. They run the built program on 100,000
servers, in amps and in watts, in one file and in thousands, and with and without switches and
sign-offs. They also run this page's examples.

As it runs, the program checks that the wiring leads back to the feeds with no loops, that indexes
are in range and that no sum overflows. If one of those checks failed, it would crash without a
verdict.

### Where the proofs are

The proofs compare the code with plain statements of what it should do. Those are src/syntax.stet
for the files, parts of src/figures.stet for the figures, parts of src/room.stet and
src/lifelines.stet for the wiring, src/rules.stet for the loads and the verdict, and
src/wording.stet for the report. What follows from the rules is proved in src/theorems/.

To check the proofs and then run the tests:

    stet prove --thorough
    stet test --thorough --scripts
