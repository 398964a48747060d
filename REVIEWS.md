# Reviews

## 2027-01-06, after draws in watts (d63d775)

**No bug found.** Tried on the built program:

- 6,000 random rooms against a separate model in exact fractions, comparing the exit code and every
  word of the report. They had nested switches, sign-offs, both cords on one breaker, mixed amps and
  watts, and limits within a milliamp of the load. None differed, and nor did the 16 given cases.
- Odd figures in each unit: commas, signs, exponents, extra decimals, other scripts' digits, wrong
  case and the largest values. Each was refused or read at its exact value. Some unusual spellings
  are allowed, such as `1e3A`, `.5kW` and `80.500%`.
- Odd text: each kind of line break, control characters, no-break spaces, UTF-16, byte-order marks,
  `#` in a name, keywords as names, and the same room twice.
- A link, a pipe, a folder, a full disk, closed input and output, the report piped back in, and
  examples/room.txt cut at every byte.
- Five layouts of 500,000 to a million devices each took 2 to 3 s, and at most 820 MB. Depth is
  what's slow: two chains of breakers with a device at each level took 0.1 s at 100 levels, 20 s at
  1,000 and over 150 s at 2,000. No real room is that deep, so that isn't counted as a bug.

### Known gaps, for the owner to decide

README.md warns of all three. Each gives PASS and exit code 0 for examples/room.txt with a 4 A device
added on `rack1-a rack1-b`, which should overload rack1-a by 0.951 A. The ticket for transfer switches
chose to keep the first two, so they need an answer only if these cases change that choice.

1. **Input that's cut short passes.** The README's way of joining files can cause that. With a
   mistyped name, `awk 1 examples/room.txt gpu-typo.txt | rack-audit -` audits the room without the
   new device. awk complains on standard error, but the pipeline exits with 0, so a script would
   approve it. A required closing line would catch this, and so would `set -o pipefail` in the script.
2. **Names that look alike are different breakers.** Declare `rack1-a` again with a zero-width space
   (U+200B) after it, and plug the device into that one. The table has two rows that both read
   `rack1-a`, and neither is overloaded.
3. **Joining with `cat` can lose a device.** If the room's last line ends in `# core` with no line
   feed, the new device becomes part of that comment.

## 2027-01-06, a second look (155b3e3)

**No bug found.** This review tried what the first one didn't, on the built program:

- 30,000 files with lines or words moved, dropped, repeated or mistyped, against a separate reader.
  The two agreed on which files have a mistake, and on its line number.
- 5,000 rooms with their lines in another valid order. The loads, findings and verdict didn't change.
- Every percentage and every voltage, with a load exactly at the limit and just over it, and 10,000
  figures with exponents and long runs of zeros, most of them near or past an overflow.
- The command line: two files, stray options, odd file names, a named pipe and `link/../room.txt`.
- Input that stalls for a minute, non-blocking pipes, a slow reader, a terminal that hangs up, a reset
  connection, and signals while reading or writing. No run that was broken off exited with 0 or 1.
- A file that's replaced while it's read. Replacing it by a rename is safe, but see gap 5.
- Names with wide characters, emoji and accents, and names of 200,000 characters.
- Large rooms that fail everywhere, with reports of up to 3.8 million lines, and 200,000 switches with
  a shared backup or a sign-off each. None took over 2.1 s or 370 MB.

### More gaps, for the owner to decide

Each gives PASS and exit code 0 for a room that's overloaded. None is counted as a bug, since the
verdict is right for the text that the program got. Gaps 4 and 5 are new ways to meet gap 1.

4. **awk skips a file with a name like `rack=7.txt`.** Put `device gpu 4A on rack1-a rack1-b` in that
   file, and join it as README.md advises: `awk 1 examples/room.txt rack=7.txt | rack-audit -`. awk
   takes the name for a variable's setting, so the device isn't audited. Nothing complains, and awk
   exits with 0, so **`set -o pipefail` doesn't catch this one**. Writing `./rack=7.txt` gives the right
   FAIL. README.md doesn't warn of it.
5. **A file that's still being written can pass.** While a script kept rewriting a 300 KB room in
   place, with that device on its last line, 125 of 300 audits passed. None did when the script wrote
   a new file and renamed it.
6. **Watts in place of volt-amps can hide an overload.** Add a server of 630 W and 700 VA, at 208 V, to
   examples/room.txt. It passes as `630W`, and fails as `700W`. The ticket chose to have no power
   factor, and README.md says to write the volt-amps. But the help doesn't, and `700VA` is refused with
   "isn't a current such as 16A, 1.25A or 1250mA", which could send an engineer back to the watts.
