# Notes

## Rules that must always hold
1. Each correction table has an entry for every input level and never decreases, so a lighter gray
   is never driven darker.
2. No reading begins until the measured display delay has passed since its patch was sent, and that
   delay covers the screen's lag, its response and one frame. Only the delay's own measurement
   watches a screen that's still changing.
3. A dark patch that times out is reported as below range, and no patch is reported as exactly zero.
4. Exposures are matched to the flicker: pulses are counted for a whole number of its periods, and
   timed across as nearly a whole number as they allow. That's the two stamps whose gap has the
   least error for its length, where the error is its distance from whole periods plus a
   microsecond. No flicker takes a screen outside README.md's bounds.
5. After the first few patches, one is added only where a test patch or a checked gray showed that
   interpolation is poor. No level is a test patch twice.
   - A test gray that's mispredicted by more than the tolerance gets a patch halfway to each
     neighbor, if there's a level there. So does the side of any test gray where a channel turns a
     corner, and changes by more than the tolerance.
   - For each channel of a checked gray that's mispredicted, the two neighboring test grays that its
     drive lies between get a patch halfway, if there's a level there. A drive that's exactly on a
     test gray takes the span above it, or for white the one below.
   - If a check adds any patch, the tables are built again and all 20 grays are checked again. The
     program goes back four times at most, and until then never stops while a mispredicted gray
     still calls for a patch.
6. The remaining error, and how far apart a match's screens are, are measured through the very tables
   that are saved, however often those were rebuilt. They're never just predicted. Each screen is
   read with its own delay and flicker, and no pair of screens is left out.
7. In a match, every screen's tables aim at the same light for each level.
8. A match that exits with 1 or 2 makes or changes no file or folder.
9. `--decimals` only changes how figures are printed. It never changes a measurement, a ΔE or a
   saved table.
10. With every level measured, a bump spoils no gray that's clear of it. README.md says what that
    means, and for which bumps.
11. `--brightness` accepts both ends of the range that a refusal gives. No white is under 0.1 cd/m².

## Other rules

### Measuring
- Flicker is found from 20 Hz to 4 kHz. If it's faster, or moves under about five pulses in a
  period, the report says "none found", and a long exposure or timing averages it out.
- The display delay is the slowest of four changes between black and white, plus a quarter, 20 ms,
  and the time that a change could go on unseen. That's one of the slots that the change is timed in
  if the screen flickers, and half of one if it doesn't.
- A screen is refused if a change takes over 1.5 s, if black isn't under half of white, or if
  white gives under 200 pulses in an exposure.
- A patch is timed if any sensor counts fewer than 4,000 pulses in its exposure.
- A patch is timed again, up to ten more times and for up to 10 s each, while its stamps show that
  flicker may have put a sensor out by over 0.02% and about 0.0001 cd/m². That goes for flicker that
  wasn't found, too. The reading is the timing that leaves the least doubt.
- A sensor times out if it doesn't give two pulses in 4 s, which is at about 0.001 cd/m². It stays
  below range even if a longer timing then reads it. It counts as half of that limit in the curves
  and in judging a prediction.
- The same screen file and options always give the same result. So two screens in a match whose files
  say the same get the same noise, and the same readings.

### Calibrating
- A checked gray is judged by what the curves predict for the drives that it was sent. So error that
  was predicted, such as a black's own tint, calls for no patch.
- A channel turns a corner between two neighboring grays if it's over 20 times nearer to off at the
  darker, or to full at the lighter. Being off at black or full at white doesn't count.
- Where a channel's light falls as its drive rises, its table jumps over that stretch. If several
  drives give a level's light, it gets the first where the curve is at most twice as steep as a
  plain power, or else the first of all. A level that needs no more than black has gets drive 0.
- A gray's error before correction is predicted from all the test patches, even where a channel gives
  less light than at drive 0. It's against the same target, so it includes any difference in
  brightness.
- A screen is refused if its brightest neutral white is under twice its black, and so is such a
  `--brightness`. A refusal's range starts at the first tenth that's allowed, or at its top if that's
  lower. A white that's in reach is accepted even if it's just outside that range.

### Matching screens
- The report says that the white is set by `--brightness` even if that was only out of reach by
  rounding.
- If every screen's black timed out on all three sensors, level 0 stays at drive 0.
- Screens tie for the white or the black only if they measure exactly the same, and then the first
  given is named.
- `ΔE apart` is judged as printed, and so is a tie between pairs, which goes to the earliest first
  screen and then the earliest second.
- The 20 grays are compared by each screen's last check. Each `--color` is read after that, even if
  it's repeated or is one of those grays.
- A color that agrees counts in the last line, even if it's below range.
- A dot that begins a file's name doesn't begin an extension. Names that differ in case are different.
- A match is refused if `calibrate` would refuse a screen, if the dimmest white is under twice the
  shared black, or if `--brightness` isn't between those two, in that order.
- The tables are saved in the order given, before the report is printed. If one can't be, the files
  before it are new and the rest are as they were.
- Tables aren't saved through a symbolic link in the `--out` folder, which exits with 3. A screen file
  can't be read through a link that leads out of that folder, which exits with 2.
