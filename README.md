# rack-audit

Checks that a data center's dual-feed racks stay powered, with every breaker inside its continuous
limit, after any single failure. It fails each feed, breaker and power supply in turn, and reports
the breakers that are overloaded and the equipment that goes dark.

    stet build -o tmp/rack-audit
    tmp/rack-audit examples/room.txt

```
4 breakers and 3 devices. A breaker's limit is 80% of its rating.

Name       Rating     Limit   Normal     Worst  Headroom  Worst case
A               -         -  6.476 A  12.951 A         -  Feed B fails
B               -         -  6.476 A  12.951 A         -  Feed A fails
panel-a  60.000 A  48.000 A  6.476 A  12.951 A  35.049 A  Feed B fails
panel-b  60.000 A  48.000 A  6.476 A  12.951 A  35.049 A  Feed A fails
rack1-a  20.000 A  16.000 A  6.476 A  12.951 A   3.049 A  Feed B fails
rack1-b  30.000 A  24.000 A  6.476 A  12.951 A  11.049 A  Feed A fails

PASS: no overloaded breakers and no dark devices, in normal running and 12 single failures.
```

To try new equipment without editing the file, give `-` for standard input:

    echo 'device gpu 4A on rack1-a rack1-b' | awk 1 examples/room.txt - | tmp/rack-audit -

Join files with `awk 1`, which ends every line, and not with `cat`. If a file's last line has a
comment and no line feed, `cat` makes the new device part of that comment, and it isn't audited.

That report ends:

```
Feed B fails:
  OVERLOAD  rack1-a carries 16.951 A, 0.951 A over its limit

Breaker panel-b fails:
  OVERLOAD  rack1-a carries 16.951 A, 0.951 A over its limit

Breaker rack1-b fails:
  OVERLOAD  rack1-a carries 16.951 A, 0.951 A over its limit

FAIL: 1 overloaded breaker and 0 dark devices, in normal running and 14 single failures.
```

The exit code is 0 for a pass, 1 for an overload or dark equipment, 2 for a wrong command line or a
file that's unreadable or has a mistake, and 3 if the report couldn't be written.

## The file

| Line | Meaning |
|-|-|
| `continuous 80%` | The part of its rating that a breaker may carry, with up to two decimals. Required, once. |
| `feeds A B` | The names of the two feeds. Required, once. |
| `breaker NAME RATING from PARENT` | A breaker below a feed or another breaker. |
| `device NAME DRAW on BREAKER [BREAKER]` | Equipment with one or two cords, and its whole draw. The cords go to power supplies 1 and 2, in that order. |

Write a current as `16A`, `1.25A` or `1250mA`, in whole milliamps. A name is one word, is unique and
case-sensitive, and is declared above the lines that use it. A word that begins with `#` starts a
comment.

Two live cords carry half of a draw each, and one alone carries all of it. A breaker's load is added
up exactly and then rounded up to a milliamp, and its limit is rounded down. A load may equal the
limit. A device with one cord can always go dark, so it always fails the layout.

## What's proved, and what's only tested

The proofs run from the file's bytes to what's printed. They compare the code with three plain
statements: src/syntax.stet for the file, src/rules.stet for the loads, and src/wording.stet for the
report. They cover every run that finishes without a panic.

**Proved of reading,** for any file that's accepted:

- The room has exactly the file's feeds, breakers and devices, in order, each with its own name,
  figure and wiring, and it has the file's percentage.
- Every other line is blank or a comment, and no comment hides a line behind an odd line break.
- No two feeds, breakers or devices share a name, so the wiring can be read in only one way, and a
  line can't count twice. Names that only look alike are different names.

**Proved of the audit:**

- It passes exactly when no breaker is overloaded and nothing is dark, in normal running and after
  every single failure.
- Every overload that it finds is real and has the right load, after the rounding above. It finds all
  those of normal running, and under each failure, all that the failure causes or adds to.
- It finds exactly the devices that each failure leaves dark.
- The two feeds together carry exactly what the powered devices draw. No breaker carries more of a
  device than it draws, and one that both cords lead back to carries exactly that while it's powered.
- If it passes, the unrounded loads are within the unrounded limits too. No limit is above its
  breaker's rating.

**Proved of the report:**

- Every cell of the table is right. The worst load is reached in the case that's named, and neither
  normal running nor any single failure exceeds it.
- Headroom is the limit less the worst load. Rounding never overstates it, and it's negative exactly
  when the breaker can be overloaded. One new device that draws no more than a breaker's headroom
  can't overload that breaker, however it's wired. The breakers above it have their own headroom.
- Each overload and dark device that the audit finds is printed under its cause, with the right
  name, load and excess, and no others are.
- The first line and the verdict are right. The verdict counts each overloaded breaker and dark
  device once.
- The command reads the file that it's given, prints that report and nothing else, and exits with 0
  for a pass and 1 for a fail, or with 3 if the write fails. If the file is unreadable or refused, it
  exits with 2 and prints nothing on standard output.

**Where the proofs stop.** They take Stet's library as it is for reading the command line and a
decimal number, dropping the percentage's trailing zeros and lining up the table's cells. Tests cover
those. Nothing shows that the file is complete: one that's cut short can still be a valid room, so
check the counts on the report's first line.

**Only tested:**

- That a correct file is accepted.
- The message and line number for a mistake, the exit code for a wrong command line, and the refusal
  of a name with a control character.
- The order of the report's sections and their lines, that none is repeated, and that a tie for the
  worst case goes to the first.

The tests read generated files back, with and without a mistake, compare the audit and the report
with plain models on generated rooms, and run the built program on 100,000 servers. They also run
this page's command for trying new equipment.

**Checked at run time:** that the wiring forms two trees, that indexes are in range and that no sum
overflows. If one of those failed, the program would stop without a verdict.
