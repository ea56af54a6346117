// Chooses which grays to measure. Each span between two measured grays is tried at its middle, and
// its halves only get patches of their own if the curves predicted that one badly.
import ./color { Xyz }
import ./css_color { Level }
import ./hardware { Patch }
import ./profile { Gray, Mixer, Profile }

// The largest ΔE by which a prediction may miss.
pub type Tolerance = F64 where it > 0.0, "must be above 0"

// These are measured on every screen, and so is black, which the mixer already has. They're closer
// at the ends, where screens crush their blacks and clip their whites in just a few levels.
const first_levels: [Level; 6] = [16, 64, 128, 192, 240, 255]

// The grays that were measured, in order of their levels, and the profile that fits them.
pub data Survey { grays: List<Gray>, profile: Profile }

data Span { low: Level, high: Level }

// `white_luminance` is that of the white that the grays will be seen beside.
pub fn run(
  mixer: Mixer,
  white_luminance: F64,
  tolerance: Tolerance,
  read: fn(Patch) -> Xyz,
) -> Survey {
  var grays: List<Gray> = [Gray { level: 0, light: mixer.black }], untried = Deque<Span>()
  for level in first_levels {
    untried.push_back(Span { low: grays[grays.size - 1].level, high: level })
    grays.push(Gray { level, light: read(css_color.gray(level).patch()) })
  }

  // Wide spans go first, so that a narrow one is judged with its neighbors in place.
  while untried.pop_front() is some(span) {
    level = span.low + (span.high - span.low) / 2
    if level == span.low { continue }
    patch = css_color.gray(level).patch()
    light = read(patch)
    miss = color.difference(profile.fit(mixer, grays).predict(patch), light, white_luminance)
    grays.insert(grays.partition_point(gray => gray.level < level), Gray { level, light })
    if miss > tolerance {
      untried.push_back(Span { low: span.low, high: level })
      untried.push_back(Span { low: level, high: span.high })
    }
  }

  Survey { profile: profile.fit(mixer, grays), grays }
}
