# Reviews

## 2027-01-09, at 2392d33

"True" figures come from a separate model of the screen file, given the tables that were saved.

### Bugs
**1. Short flashes near 850 or 1,060 Hz leave grays that are visibly off, and the report and a
match's verdict can be wrong.** These screens have no bumps, the default `noise` and a `brightness`
of 100 or more. For such screens README.md gives every gray within 1 ΔE, or 0.5 in a match, and
reported figures within 0.3 ΔE of the truth. `plain.json` is `{}`.

| s.json | Command | Right answer | What it did |
|-|-|-|-|
| `{"brightness":130,"flicker":{"hz":847,"duty":0.1},"red":{"gain":0.3}}` | `calibrate s.json -o t.csv` | Every gray within 1 ΔE | Levels 188 to 194 are over 1, and 193 is 1.48. The report says "worst 0.29" |
| `{"brightness":140,"flicker":{"hz":1057,"duty":0.05},"red":{"gain":0.5}}` | the same | the same | Levels 142 to 161 are over 1, and 156 is 2.01. The report says "worst 1.85" |
| `{"brightness":100,"flicker":{"hz":848,"duty":0.1},"red":{"gain":0.6}}` | the same | `ΔE after` at #e1e1e1 within 0.3 of the true 0.24 | 0.93 |
| `{"brightness":100,"flicker":{"hz":848,"duty":0.05},"red":{"gain":0.6}}` | `match s.json plain.json -o t` | `agree` at #e1e1e1, where they're truly 0.12 apart | 1.0, `s and plain differ` |
| `{"brightness":180,"flicker":{"hz":1063,"duty":0.05},"blue":{"gain":0.8}}` | the same | Every gray within 0.5 ΔE of the shared target | They're truly 1.67 apart at level 169, and 18 of 20 agree |

At 800 Hz the first screen is left within 0.07 ΔE, from 16 patches instead of 43. At 1,000 Hz the
second is within 0.02. Of 16,000 such screens at 835 to 865 Hz or 1,050 to 1,075 Hz, with a duty of
0.2 or less, 431 had a reported error that was out by over 0.3, and 11 had a gray over 1 ΔE.

**2. Minor: `--tolerance 1e-9` doesn't always measure "every level that gives any light",** as
README.md says that it does. Give each of `red`, `green` and `blue`
`{"bumps":[{"at":1,"width":0.5,"height":0.25}]}`, with `"brightness":10,"noise":0`. The right answer
is 259 test patches. `calibrate` takes 220, and skips 39 levels from 211 to 254, which all give full
white. The tables were still right, and I found no harm from it.

### For the owner to decide
- **A narrow bump can hide while the report says that all is well.** README.md names this gap.
  `{"green":{"bumps":[{"at":0.12,"width":0.02,"height":0.04}]}}` reports "worst 0.09" and leaves
  10.9 ΔE at #181818, a dark theme's gray. Matched with `{}`, it gets "20 of 20 colors agree".
  `--tolerance 1e-9` mends it, but neither report says that the other 236 grays weren't checked.
- **`--decimals` departs from its ticket for faint readings,** which is the open question in NOTES.md.
  On `{"contrast":1000}`, `read s.json 000000 --decimals 0` prints `0.2`, though the ticket says
  that with 0 there's no decimal point. SPEC.md only rules out a zero for a patch that timed out,
  and this one didn't. NOTES.md's rule 4 rules it out for all.
- **Drive 0 is taken to be a channel's darkest.** `{"blue":{"bumps":[{"at":0,"width":0.05,"height":0.1}]}}`
  gives a fifth as much blue near level 11 as at 0. Matched with `{}`, it sets a black of 1.262
  cd/m², though both can show a gray of 0.25. README.md says "the darkest D65 gray that they can all
  show". The screens do agree, but the whole team gets the lighter black.
- **Two more named gaps are as README.md says.** With the most noise,
  `{"noise":0.01,"brightness":388,"red":{"gain":0.3},"flicker":{"hz":240}}` leaves 1.3 ΔE and reports
  0.51. A crushed green with a gamma of 1, beside gains of 0.25, left 2.9 and reported 2.8.
- **A match can't read screens through a linked folder inside `--out`.** If `screens` is a link to
  another place, `match screens/*.json --out .` exits with 2, and advises editing package.stet.
  NOTES.md names this for a linked file.

### What else was tried, with no bug found
- 12,000 `read`s of random screens, out to the ends of every range: the flicker, the delay, each
  reading and each "below range". 10,000 calibrations and 6,000 matches likewise had no panic. Apart
  from bug 1, what they got wrong was a black's own tint, or on screens dimmer than README.md covers.
- 256,000 figures with `--decimals` 0 to 3, against exact rounding, with the same tables and summary.
- Odd numbers for each option. Screen files that are empty, cut short, piped in or repeat a field.
- `--out` as the screen file by a hard link, a symbolic link or `..`, as a folder, and as standard
  output. A full standard output, six runs saving to one file, odd screen names, and a match of 500.

### What's called proved
In a scratch copy, all 139 claims still proved with four slips at once: a match measured its first
screen in place of each of the others, `read` ignored a `--decimals` above 1, a timed-out X was
printed as `0`, and `ΔE after` showed the error before. The program has none of those faults.
README.md now says that those jobs are only tested.

## 2027-01-09, second review, at ba76a76

The code is the same as above, so those bugs still stand. This review searched for the worst screen
under each of README.md's bounds, instead of drawing screens at random. "True" figures again come
from a separate model of the screen file. Each command is `calibrate s.json -o t.csv`, unless it's
given, and `plain.json` is `{}`.

### Bugs
**1. A narrow, steep bump leaves grays visibly off even with every level measured, and a dip spoils
many grays that it doesn't touch.** README.md gives `--tolerance 1e-9` as the way to "be sure", and
"the way round a hidden bump". The right answer is every gray within 1 ΔE. For each of these screens,
my model found a table that never decreases and leaves under 0.2.

| Green's one bump | What `--tolerance 1e-9` left | The report's worst |
|-|-|-|
| `{"at":0.15,"width":0.01,"height":-0.25}` | 28 grays from level 4 to 35 are over 1 ΔE, and 28 is 3.25 | 3.09 |
| `{"at":0.31,"width":0.01,"height":-0.25}` | 33 grays from level 13 to 79 are over 1, and 76 is 2.21 | 2.01 |
| `{"at":0.16,"width":0.01,"height":0.25}` | Levels 35 to 41 are over 1, and 39 is 2.73 | 0.03 |
| `{"at":0.97,"width":0.01,"height":0.25}` | Levels 248 to 250 are over 1, and 250 is 2.88 | 0.03 |

- The first file is `{"green":{"bumps":[{"at":0.15,"width":0.01,"height":-0.25}]}}`, and the default
  tolerance leaves the same 28 grays. The plain screen's table is right on it except at levels 31 to
  36. But green's entries for levels 2 to 36 are all between 10139 and 10517, inside the dip. Level
  28 gets 10383, where 8648 would leave 0.00. NOTES.md only has a table jump over a stretch where the
  light falls, and this one also jumps over the sound stretch below it.
- With the third, `match s.json plain.json -o t --tolerance 1e-9` finds that all 20 grays agree,
  though the screens are truly 2.7 apart at #272727.
- It takes an extreme bump. Of 4,545 with every level measured, 340 left a gray over 1 ΔE, and 204
  of those reported under 1. All but 10 of the 340 were 0.01 wide, and none was as shallow as 0.04.

**2. Minor: `ΔE before` is wrong where a channel dips below its light at drive 0.** On
`{"blue":{"bumps":[{"at":0,"width":0.05,"height":0.1}]}}` it's 7.60 at #0a0a0a and 6.36 at #0f0f0f.
The right answers are 2.51 and 2.95. Both grays are test patches in that same report, whose reading
of #0a0a0a gives 2.51. So the report says that the tables took #0a0a0a from 7.60 to 3.75, when they
made it worse. The last review listed this screen for the black that it sets in a match.

**3. Minor: a white that's clipped for its last two levels breaks the 1 ΔE bound for broad bumps.**
This screen is within README.md's ranges for that bound. Level 253 is left 1.17 off, and the report
says "worst 0.05". README.md also says that a calibration closes in on each such corner, but this
one takes only the first 16 patches. `--tolerance 1e-9` leaves 0.05. It's the worst that I found.

    {"gamut":"display_p3",
     "red":{"gain":0.77,"gamma":2.8,"bumps":[{"at":0.95,"width":0.72,"height":0.005}]},
     "green":{"gain":0.7,"gamma":2.8,"bumps":[{"at":0.65,"width":0.78,"height":0.013}]},
     "blue":{"gain":0.74,"gamma":2.5,"bumps":[{"at":0.62,"width":0.67,"height":0.022}]}}

**4. Minor: a bright screen with a gamma of 1 breaks a match's 0.5 ΔE bound.** Match
`{"brightness":1000,"gamut":"display_p3","green":{"gamma":1}}` with
`{"brightness":100,"red":{"gain":0.5}}`. Both are within README.md's ranges for that bound. The first
is left 0.59 off at level 12, and its `Worst ΔE left` is 0.3. Moving green's entries by one at most
leaves every gray within 0.25. At 2000 cd/m², in `srgb`, which is outside those ranges, it's 1.05.

### For the owner to decide
- **Full drive is taken to be a channel's brightest.** With
  `{"green":{"bumps":[{"at":1,"width":0.05,"height":-0.1}]}}`, `--brightness 170` exits with 1 and
  says that the most is 158.6. Yet this screen's own report reads #f0f0f0 as a neutral 175.0.
  `--help` calls the default "the most that's neutral". In a match, every screen gets the 158.6.
- **The white that a report prints can be refused as `--brightness`.** screens/laptop.json reports a
  white of 144.0, and sets the same in a match. `--brightness 144` then exits with 1, as the most is
  143.9. The message gives a figure that works.
- **`--brightness` far under a screen's own can leave grays that show.** README.md's bounds leave that
  option out. Dimming 2000 cd/m² to 80 left up to 1.7 ΔE with broad bumps, and dimming to 40 left 1.5
  with no bump and a gamma of 1.

### What else was tried, with no bug found
- Over 300,000 runs that climbed toward the worst case of each bound. These held: the flicker's
  frequency, the delay, readings without noise, steady screens with no bumps, checked grays over a
  shallow bump, and `ΔE apart` at a `--color`. I kept most searches out of the bands of the last review's
  bug 1. One more band, near 1,274 Hz, put a reported error out by 0.31.
- 3,380 pairs of lag and response, out to 13 s and 60 s. Each was refused, or got a delay that
  covers it.
- 12,000 calibrations and matches with stacked bumps, which give dead channels and blacks lighter
  than white, some with a `--brightness` down to 1e-300. None panicked or printed a NaN.
- Tables that are links to each other or to another file in `--out`, a save cut short by a limit on
  file size, and a file's mode. Also 17 spellings of `--out`, and names that are 250 bytes long or
  aren't UTF-8. Nothing was lost.
- A `read` of 50,000 colors took 8 s, a match of four screens at 20,000 colors 11 s, and a screen with
  100,000 bumps 1 s.
