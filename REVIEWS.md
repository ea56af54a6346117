# Reviews

## 2027-01-09, at 2392d33

"True" figures come from a separate model of the screen file, given the tables that were saved.

### Bugs
**1. Short flashes near 850 or 1,060 Hz leave grays that are visibly off, and the report and a
match's verdict can be wrong.** These screens have no bumps, the default `noise` and a `brightness`
of 100 or more. For such screens README.md gives every gray within 1 ΔE, or 0.5 in a match, and
reported figures within 0.3 ΔE of the truth. `plain.json` is `{}`.

| s.json | Command | Right answer | What it did |
|-|-|-|-|
| `{"brightness":130,"flicker":{"hz":847,"duty":0.1},"red":{"gain":0.3}}` | `calibrate s.json -o t.csv` | Every gray within 1 ΔE | Levels 188 to 194 are over 1, and 193 is 1.48. The report says "worst 0.29" |
| `{"brightness":140,"flicker":{"hz":1057,"duty":0.05},"red":{"gain":0.5}}` | the same | the same | Levels 142 to 161 are over 1, and 156 is 2.01. The report says "worst 1.85" |
| `{"brightness":100,"flicker":{"hz":848,"duty":0.1},"red":{"gain":0.6}}` | the same | `ΔE after` at #e1e1e1 within 0.3 of the true 0.24 | 0.93 |
| `{"brightness":100,"flicker":{"hz":848,"duty":0.05},"red":{"gain":0.6}}` | `match s.json plain.json -o t` | `agree` at #e1e1e1, where they're truly 0.12 apart | 1.0, `s and plain differ` |
| `{"brightness":180,"flicker":{"hz":1063,"duty":0.05},"blue":{"gain":0.8}}` | the same | Every gray within 0.5 ΔE of the shared target | They're truly 1.67 apart at level 169, and 18 of 20 agree |

At 800 Hz the first screen is left within 0.07 ΔE, from 16 patches instead of 43. At 1,000 Hz the
second is within 0.02. Of 16,000 such screens at 835 to 865 Hz or 1,050 to 1,075 Hz, with a duty of
0.2 or less, 431 had a reported error that was out by over 0.3, and 11 had a gray over 1 ΔE.

**2. Minor: `--tolerance 1e-9` doesn't always measure "every level that gives any light",** as
README.md says that it does. Give each of `red`, `green` and `blue`
`{"bumps":[{"at":1,"width":0.5,"height":0.25}]}`, with `"brightness":10,"noise":0`. The right answer
is 259 test patches. `calibrate` takes 220, and skips 39 levels from 211 to 254, which all give full
white. The tables were still right, and I found no harm from it.

### For the owner to decide
- **A narrow bump can hide while the report says that all is well.** README.md names this gap.
  `{"green":{"bumps":[{"at":0.12,"width":0.02,"height":0.04}]}}` reports "worst 0.09" and leaves
  10.9 ΔE at #181818, a dark theme's gray. Matched with `{}`, it gets "20 of 20 colors agree".
  `--tolerance 1e-9` mends it, but neither report says that the other 236 grays weren't checked.
- **`--decimals` departs from its ticket for faint readings,** which is the open question in NOTES.md.
  On `{"contrast":1000}`, `read s.json 000000 --decimals 0` prints `0.2`, though the ticket says
  that with 0 there's no decimal point. SPEC.md only rules out a zero for a patch that timed out,
  and this one didn't. NOTES.md's rule 4 rules it out for all.
- **Drive 0 is taken to be a channel's darkest.** `{"blue":{"bumps":[{"at":0,"width":0.05,"height":0.1}]}}`
  gives a fifth as much blue near level 11 as at 0. Matched with `{}`, it sets a black of 1.262
  cd/m², though both can show a gray of 0.25. README.md says "the darkest D65 gray that they can all
  show". The screens do agree, but the whole team gets the lighter black.
- **Two more named gaps are as README.md says.** With the most noise,
  `{"noise":0.01,"brightness":388,"red":{"gain":0.3},"flicker":{"hz":240}}` leaves 1.3 ΔE and reports
  0.51. A crushed green with a gamma of 1, beside gains of 0.25, left 2.9 and reported 2.8.
- **A match can't read screens through a linked folder inside `--out`.** If `screens` is a link to
  another place, `match screens/*.json --out .` exits with 2, and advises editing package.stet.
  NOTES.md names this for a linked file.

### What else was tried, with no bug found
- 12,000 `read`s of random screens, out to the ends of every range: the flicker, the delay, each
  reading and each "below range". 10,000 calibrations and 6,000 matches likewise had no panic. Apart
  from bug 1, what they got wrong was a black's own tint, or on screens dimmer than README.md covers.
- 256,000 figures with `--decimals` 0 to 3, against exact rounding, with the same tables and summary.
- Odd numbers for each option. Screen files that are empty, cut short, piped in or repeat a field.
- `--out` as the screen file by a hard link, a symbolic link or `..`, as a folder, and as standard
  output. A full standard output, six runs saving to one file, odd screen names, and a match of 500.

### What's called proved
In a scratch copy, all 139 claims still proved with four slips at once: a match measured its first
screen in place of each of the others, `read` ignored a `--decimals` above 1, a timed-out X was
printed as `0`, and `ΔE after` showed the error before. The program has none of those faults.
README.md now says that those jobs are only tested.
