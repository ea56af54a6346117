# Notes

## Open questions
- SPEC.md doesn't say what a screen is corrected to. It's sRGB's curve with a D65 white, since that's
  what CSS colors mean.
- SPEC.md doesn't say how many input levels there are. There are 256, as in CSS, and each entry is
  16 bits wide, as in a graphics card's gamma ramp.

## Rules that must always hold
1. Each correction table has an entry for every input level.
2. A correction table never decreases, so a lighter gray is never driven darker.
3. No reading begins until the measured display delay has passed since its patch was sent.
4. A dark patch that times out is reported as below range, and no patch is reported as exactly zero.
5. Flicker doesn't change a reading: exposures last a whole number of its periods.
6. After the first few patches, one is added only where interpolation was seen to be poor.
7. The remaining error is measured on the screen, through the tables, and never just predicted.
