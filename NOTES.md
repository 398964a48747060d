# Notes

## Open questions about the spec
- **Does dark equipment fail a layout?** The spec's pass rule names only breakers, but its first
  sentence asks whether racks "stay powered". We take the safer reading, so it does. A room with a
  single-corded device therefore never passes. The verdict counts overloaded breakers and dark
  devices separately, for an engineer who accepts that risk.
- **Does an overloaded breaker trip?** We assume not. The layout has failed already, and a trip
  would be a second failure.
- **Can a device have more than two cords, or split its draw unevenly?** The spec speaks of "both
  cords", so a device has one or two, and two live cords carry half each.
- **Should a file that's cut short be refused?** Nothing marks a file's end, so we audit what
  arrives. The first nine lines of examples/room.txt have no devices, and pass. A required last line
  would catch that, but every file would need it, and new equipment couldn't just be appended.
- **Should names that look alike be refused?** We compare them byte for byte. If a breaker is
  declared again with a zero-width space in its name, it's a second breaker, and a load that's divided
  between the two can pass. Allowing only ASCII would stop that, but would refuse names like `pdü`.

## Rules that must always hold
1. A layout never passes if a breaker goes over its continuous limit, in normal running or after
   the failure of any one feed, breaker or power supply.
2. Equipment that a single failure leaves dark is always reported, and fails the layout.
3. Load never vanishes or counts twice, even when both cords lead back to the same breaker.
4. Rounding never hides an overload.
5. Every overload and blackout in the report is real, to the milliamp, and a layout with none passes.
6. A file with a mistake in it gets no verdict. No line is skipped or guessed at.

## Other rules
- A breaker that's overloaded in normal running is listed again only under failures that add to its
  load.
- Loads round up and limits round down before they're compared, so 500.5 mA is over a limit of
  500.8 mA.
- The report takes normal running first, then feeds and breakers, then power supplies, in the file's
  order. If several give a breaker's worst load, the table names the first.
- A feed has no rating. To limit one, put a main breaker below it. A device can't plug straight into
  a feed.
- A rack has no line of its own: it's the breakers that its devices plug into.
- A room with no devices passes. A draw or a rating may be 0.
- The file is UTF-8, even in its comments, and may begin with a byte-order mark.
- Lines end with LF or CR LF. Any other line break inside a line, such as a lone CR or U+2028, is a
  mistake, even in a comment.
- Only a file's first mistake is reported.
- A rating, or the total of all draws, can be at most 2^62 - 1 mA, so that sums fit in 64 bits.
