# Notes

## Open questions about the spec
- **Does dark equipment fail a layout?** The spec's pass rule names only breakers, but its first
  sentence asks whether racks "stay powered". We take the safer reading, so it does. A room with a
  single-corded device therefore never passes. The verdict counts overloaded breakers and dark
  devices separately, for an engineer who accepts that risk.
- **Does an overloaded breaker trip?** We assume not. The layout has failed already, and a trip
  would be a second failure.
- **Can a device have more than two cords, or split its draw unevenly?** The spec speaks of "both
  cords", so a device has one or two, and two live cords carry half each.

## Rules that must always hold
1. A layout never passes if a breaker goes over its continuous limit, in normal running or after
   the failure of any one feed, breaker or power supply.
2. Equipment that a single failure leaves dark is always reported, and fails the layout.
3. Load never vanishes or counts twice, even when both cords lead back to the same breaker.
4. Rounding never hides an overload.
5. Every overload and blackout in the report is real, to the milliamp, and a layout with none passes.
6. A file with a mistake in it gets no verdict. No line is skipped or guessed at.
