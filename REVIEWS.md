# Reviews

## 2027-01-06, after draws in watts (d63d775)

**No bug found.** Tried on the built program:

- 6,000 random rooms against a separate model in exact fractions, comparing the exit code and every
  word of the report. They had nested switches, sign-offs, both cords on one breaker, mixed amps and
  watts, and limits within a milliamp of the load. None differed, and nor did the 16 given cases.
- Odd figures in each unit: commas, signs, exponents, extra decimals, other scripts' digits, wrong
  case and the largest values. Each was refused or read at its exact value. Some unusual spellings
  are allowed, such as `1e3A`, `.5kW` and `80.500%`.
- Odd text: each kind of line break, control characters, no-break spaces, UTF-16, byte-order marks,
  `#` in a name, keywords as names, and the same room twice.
- A link, a pipe, a folder, a full disk, closed input and output, the report piped back in, and
  examples/room.txt cut at every byte.
- Five layouts of 500,000 to a million devices each took 2 to 3 s, and at most 820 MB. Depth is
  what's slow: two chains of breakers with a device at each level took 0.1 s at 100 levels, 20 s at
  1,000 and over 150 s at 2,000. No real room is that deep, so that isn't counted as a bug.

### Known gaps, for the owner to decide

README.md warns of all three. Each gives PASS and exit code 0 for examples/room.txt with a 4 A device
added on `rack1-a rack1-b`, which should overload rack1-a by 0.951 A. The ticket for transfer switches
chose to keep the first two, so they need an answer only if these cases change that choice.

1. **Input that's cut short passes.** The README's way of joining files can cause that. With a
   mistyped name, `awk 1 examples/room.txt gpu-typo.txt | rack-audit -` audits the room without the
   new device. awk complains on standard error, but the pipeline exits with 0, so a script would
   approve it. A required closing line would catch this, and so would `set -o pipefail` in the script.
2. **Names that look alike are different breakers.** Declare `rack1-a` again with a zero-width space
   (U+200B) after it, and plug the device into that one. The table has two rows that both read
   `rack1-a`, and neither is overloaded.
3. **Joining with `cat` can lose a device.** If the room's last line ends in `# core` with no line
   feed, the new device becomes part of that comment.
