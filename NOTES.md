# Notes

## Open questions
- Should a checked gray count as mispredicted if only the screen's noise moved it? It does, since one
  reading can't tell the two apart. With the most `noise` and the default tolerance, a screen with no
  flaw then takes about 85 patches, where about 23 give tables that are usually better. A larger
  `--tolerance` avoids it.

## Rules that must always hold
1. Each correction table has an entry for every input level.
2. A correction table never decreases, so a lighter gray is never driven darker.
3. No reading begins until the measured display delay has passed since its patch was sent, and that
   delay covers the screen's lag, its response and one frame.
4. A dark patch that times out is reported as below range, and no patch is reported as exactly zero.
5. Exposures are matched to the flicker: pulses are counted for a whole number of its periods, and
   timed across as nearly a whole number as they allow. That's the two stamps whose gap has the
   least error for its length, where the error is its distance from whole periods plus a
   microsecond.
6. After the first few patches, one is added only where a test patch or a checked gray showed that
   interpolation is poor. No level is a test patch twice.
   - A test gray that's mispredicted by more than the tolerance gets a patch halfway to each
     neighbor, if there's a level there. So does the side of any test gray where a channel turns a
     corner, and changes by more than the tolerance.
   - For each channel of a checked gray that's mispredicted, the two neighboring test grays that its
     drive lies between get a patch halfway, if there's a level there. A drive that's exactly on a
     test gray takes the span above it, or for white the one below.
7. The remaining error is measured on the screen, through the very tables that are saved, however
   often they were rebuilt. It's never just predicted.
8. If a check adds any patch, the tables are built again and all 20 grays are checked again. The
   program goes back four times at most, and until then never stops while a mispredicted gray still
   calls for a patch.

## Other rules
- A checked gray is mispredicted if its reading is more than the tolerance from what the curves
  predict for the drives that it was sent. So error that was predicted, such as a black's own tint,
  calls for no patch. Black itself never does.
- Patches are whole levels, and not every level is checked, so a flaw that neither a patch nor a
  checked gray shows may stay hidden.
- Looking for flicker comes before the delay is measured, so it waits 2 s, the longest delay that's
  accepted. Only the delay's own measurement watches a screen that's still changing.
- Flicker is found from 20 Hz to 4 kHz. If it's faster, or moves under about five pulses in a
  period, the report says "none found", and the 200 ms exposure averages it out.
- The display delay is the slowest of four changes between black and white, plus a quarter, 20 ms,
  and the time that a change could go on unseen. That's one of the slots that the change is timed in
  if the screen flickers, and half of one if it doesn't. The delay is never over 2 s.
- A screen is refused if a change takes over 1.5 s, if black isn't under half of white, or if
  white gives under 200 pulses in an exposure.
- A patch is timed if any sensor counts fewer than 4,000 pulses in its exposure.
- A sensor times out if it doesn't give two pulses in 4 s, which is at about 0.001 cd/m².
- A sensor that timed out counts as half of that limit in the curves and in judging a prediction, and
  as the worst case from zero to that limit in the remaining error.
- A channel turns a corner between two neighboring grays if it's over 20 times nearer to off at the
  darker, or to full at the lighter. Being off at black or full at white doesn't count.
- Where a channel's light falls as its drive rises, its table jumps over that stretch.
- A gray's error before correction is predicted from all the test patches. It's against the same
  target, so it includes any difference in brightness.
- A screen is refused if its brightest neutral white is under twice its black, and so is such a
  `--brightness`.
- A large remaining error is reported, and the exit code is still 0, even after going back four times.
- The tables replace the `--out` file whole or not at all, and never replace the screen file.
- The same screen file and options always give the same result.
