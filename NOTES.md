# Notes

## Open questions
- How many patches is a hidden flaw worth? SPEC.md asks for few, so a span is trusted once its middle
  is predicted well, and a narrow or steep flaw can be missed by the patches and the report alike.
  `{"green": {"bumps": [{"at": 0.44, "width": 0.02, "height": 0.1}]}}` takes 16 patches and reports
  0.03 ΔE, but leaves 20. Going back to add patches where a checked gray is wrong would mend the
  flaws that the report sees. Only checking every level, at 256 readings, would show them all.
- Should patches go between levels? They're whole levels, so a crushed black's corner is only placed
  to within one. With a gamma near 1, that leaves up to 5 ΔE in the darkest grays.
- SPEC.md doesn't say what a screen is corrected to. It's sRGB's curve with a D65 white, since that's
  what CSS colors mean.
- SPEC.md doesn't say how many input levels there are. There are 256, as in CSS, and each entry is
  16 bits wide, as in a graphics card's gamma ramp.
- Does looking for flicker count as a reading? It has to come before the delay is measured, so it
  waits for the longest delay that's accepted. Only the delay's own measurement watches a screen
  that's still changing.

## Rules that must always hold
1. Each correction table has an entry for every input level.
2. A correction table never decreases, so a lighter gray is never driven darker.
3. No reading begins until the measured display delay has passed since its patch was sent, and that
   delay covers the screen's lag, its response and one frame.
4. A dark patch that times out is reported as below range, and no patch is reported as exactly zero.
5. Exposures are matched to the flicker: pulses are counted for a whole number of its periods, and
   timed across as nearly a whole number as they allow. That's the two stamps whose gap has the
   least error for its length, where the error is its distance from whole periods plus a
   microsecond.
6. After the first few patches, one is added only where interpolation was seen to be poor. A gray
   that's mispredicted by more than the tolerance gets a patch halfway to each neighbor, if there's
   a level there. So does the side of any gray where a channel turns a corner, and changes by more
   than the tolerance.
7. The remaining error is measured on the screen, through the tables, and never just predicted.

## Other rules
- Flicker is found from 20 Hz to 4 kHz. If it's faster, or moves under about five pulses in a
  period, the report says "none found", and the 200 ms exposure averages it out.
- The display delay is the slowest of four changes between black and white, plus a quarter, 20 ms,
  and the time that a change could go on unseen. That's one of the slots that the change is timed in
  if the screen flickers, and half of one if it doesn't. The delay is never over 2 s.
- A screen is refused if a change takes over 1.5 s, if black isn't under half of white, or if
  white gives under 200 pulses in an exposure.
- A patch is timed if any sensor counts fewer than 4,000 pulses in its exposure.
- A sensor times out if it doesn't give two pulses in 4 s, which is at about 0.001 cd/m².
- A sensor that timed out counts as half of that limit in the curves, and as the worst case from zero
  to that limit in the remaining error.
- A channel turns a corner between two neighboring grays if it's over 20 times nearer to off at the
  darker, or to full at the lighter. Being off at black or full at white doesn't count.
- Where a channel's light falls as its drive rises, its table jumps over that stretch.
- A gray's error before correction is predicted from the test patches. It's against the same target,
  so it includes any difference in brightness.
- A screen is refused if its brightest neutral white is under twice its black, and so is such a
  `--brightness`.
- A large remaining error is reported, and the exit code is still 0.
- The tables replace the `--out` file whole or not at all, and never replace the screen file.
- The same screen file and options always give the same result.
