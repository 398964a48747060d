# Notes

## Open questions about the spec
None.

## Rules that must always hold
1. A layout never passes if a breaker or a transfer switch goes over its continuous limit, in normal
   running or after the failure of any one feed, breaker, transfer switch or power supply.
2. Equipment that a single failure leaves dark is always reported, and fails the layout unless its
   own `accept` line describes that blackout. Such a line never changes a load, hides an overload or
   excuses any other blackout. It's a mistake if the failure that it names doesn't leave its device
   dark.
3. Load never vanishes or counts twice, even when both cords lead back to the same breaker. A powered
   switch's load is on exactly one of its inputs, however switches are wired.
4. Rounding never hides an overload.
5. Every overload and blackout in the report is real, to the milliamp. A layout passes if it has no
   overloads, and all its blackouts are accepted.
6. A verdict covers every line of every file that's named, once and in order. No line is skipped or
   guessed at, so a mistake or an unreadable file leaves no verdict.
7. A correct room gets the same report and exit code however its lines are divided among files.
8. A draw in watts is only ever read at the voltage that the room gives, on one line above that draw.
   No voltage is assumed, even for `0W`. The voltage has no effect on a draw in amps, so a correct
   room with no draws in watts gets the same report with or without it.
9. A room gets no verdict if a name has one of the invisible characters that README.md lists. All
   other names are compared byte for byte.

## Other rules

### The audit and the report
- An overloaded breaker or switch doesn't trip, so it causes no second failure.
- A switch that has failed passes no power from either input.
- A device with two cords can be signed off too, if one failure takes out both.
- A breaker or a switch that's overloaded in normal running is listed again only under failures that
  add to its load.
- The report takes normal running first, then feeds, breakers and switches, then power supplies, in
  the file's order. If several give a row's worst load, the table names the first.

### The files
- Each file is UTF-8, even in its comments.
- Lines end with LF or CR LF. Any other line break inside a line, such as a lone CR or U+2028, is a
  mistake, even in a comment.
- A file that's named twice is read twice, so any statement in it is a mistake the second time.
- A room with no devices passes. A draw or a rating may be 0.
- A rating, or the total of all draws, can be at most 2^62 - 1 mA. Draws in watts count toward
  that total by their exact current.
- A voltage is written in digits alone, so `+208V` and `208.0V` are mistakes. The number before `W`
  is read like one before `mA`, and the number before `kW` like one before `A`. So `350.0W` is a
  mistake, and `1.0400kW` isn't.
- A rack has no line of its own: it's the breakers that its devices plug into.

### The messages
- Only the first unreadable file is reported, or if there's none, the room's first mistake.
- The message for a missing `continuous` or `feeds` line names no file, since any could have had it.
- Any draw that ends in `VA`, capitals or not, gets the advice on volt-amps, even with no `voltage`
  line. A rating doesn't, since it can't be in watts either.
- A name with an invisible character gets that message where it's used, as well as where it's
  declared, and even if it has a control character too. The message shows the character, as in
  `rack1-a<U+200B>`.
