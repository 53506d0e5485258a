# Notes

## Open questions
1. **Should the survey see harmonics?** SPEC.md names harmonic-heavy loads, but defines the neutral
   current as the sum of three phasors. Triplen harmonics add up in the neutral, and that sum can't
   show them, so a balanced rack with heavy harmonics reads near 0 A and is marked `ok`. The program
   follows the formula, and every report says that harmonics are left out. To include them, cards
   would have to report a phasor for each harmonic.
2. **What do the cards speak?** SPEC.md gives no protocol and no inventory format, so README.md
   defines both. A rack's strips have one card, and a card may serve several racks.
3. **How does a busy card make its lower limit known?** We take it that a card announces the limit
   in a response before it enforces it, and always accepts one request in a window unless it has
   announced 0. No client could obey a limit that it hasn't been told.

## Rules that must always hold
1. No card receives more requests in a window than its own limit, which is lower while it's busy.
2. A neutral current is never larger than the sum of the rack's three phase magnitudes.
3. Every angle is at least 0° and less than 360°.
4. A rack that lacks any phase reading is reported as incomplete, and never given a neutral value.
5. A rack is marked as over exactly when its neutral current exceeds its rating.
6. Every rack of the inventory is in the report once, with the most heavily loaded first.
