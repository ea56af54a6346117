// Chooses which grays to measure. Each span between two measured grays is tried at its middle, and
// its halves only get patches of their own if the curves predicted that one badly, or if a half has
// a corner that the curves can't follow. A span is opened again if a later reading shows it to be
// poor after all.
import ./color { Amounts, Xyz }
import ./css_color { Level }
import ./hardware { Drive, Patch }
import ./profile { Gray, Mixer, Profile }
import ./triple

// The largest ΔE by which a prediction may miss.
pub type Tolerance = F64 where it > 0.0, "must be above 0"

// These are measured on every screen, and so is black, which the mixer already has. They're closer
// at the ends, where screens crush their blacks and clip their whites in just a few levels.
const first_levels: [Level; 6] = [16, 64, 128, 192, 240, 255]

// The grays that were measured, in order of their levels, and the profile that fits them.
pub type Survey { pub readonly grays: List<Gray>, pub readonly profile: Profile }
  claim is_ramp(@grays)

// Whether these grays rise from black to white, with no level twice.
spec fn is_ramp(grays: [Gray]) -> Bool {
  grays.size >= 2
    and grays[0].level == 0
    and grays[grays.size - 1].level == 255
    and every later in 0..grays.size {
      every earlier in 0..later { grays[earlier].level < grays[later].level }
    }
}

data Span { low: Level, high: Level }

// What the patch at a span's middle showed, as ΔE: how far off it was predicted, and how much is at
// stake at any corner in each half.
data Trial { miss: F64, lower_corner: F64, upper_corner: F64 }

spec fn middle_of(span: Span) -> Int { (span.low + span.high) / 2 }

// Whether a span has no gray between its ends.
spec fn is_gap(span: Span, grays: [Gray]) -> Bool {
  span.low <= span.high and every gray in grays { not (span.low < gray.level < span.high) }
}

spec fn are_separate_gaps(spans: [Span], grays: [Gray]) -> Bool {
  every at, span in spans {
    is_gap(span, grays) and every before in 0..at {
      spans[before].high <= span.low or span.high <= spans[before].low
    }
  }
}

spec fn level_before_first(at: Int) -> Int {
  if 0 < at <= 6 { first_levels[at - 1] } else { 0 }
}

// Whether its ends are neighbors among the grays that every screen gets.
spec fn is_first(span: Span) -> Bool {
  any at in 0..6 {
    span.low == level_before_first(at) and span.high == first_levels[at]
  }
}

// Whether these levels are the ends of a half that a trial showed to be poorly interpolated.
spec fn is_poor_half(low: Int, high: Int, whole: Span, trial: Trial, tolerance: F64) -> Bool {
  (low == whole.low and high == middle_of(whole) and is_poor_below(trial, tolerance))
    or (low == middle_of(whole) and high == whole.high and is_poor_above(trial, tolerance))
}

spec fn is_poor_below(trial: Trial, tolerance: F64) -> Bool {
  trial.miss > tolerance or trial.lower_corner > tolerance
}

spec fn is_poor_above(trial: Trial, tolerance: F64) -> Bool {
  trial.miss > tolerance or trial.upper_corner > tolerance
}

// Whether a span is a half that has been seen to be poorly interpolated.
spec fn is_due(span: Span, tolerance: F64) -> Bool {
  any try_middle(whole, _, _, _, _) returned trial {
    is_poor_half(span.low, span.high, whole, trial, tolerance)
  }
}

// Whether these levels have none between them, or else their span has been tried.
spec fn is_done(low: Int, high: Int) -> Bool {
  high - low < 2
    or any try_middle(span, _, _, _, _) returned _ { span.low == low and span.high == high }
}

// Whether the span between these levels is done, or is waiting its turn.
spec fn is_in_hand(low: Int, high: Int, untried: [Span]) -> Bool {
  is_done(low, high) or any span in untried { span.low == low and span.high == high }
}

// Whether each half that's poorly interpolated has got a patch, if it has room for one.
spec fn has_followed_up(tolerance: F64) -> Bool {
  every try_middle(span, _, _, _, _) returned trial {
    (not is_poor_below(trial, tolerance) or is_done(span.low, middle_of(span)))
      and (not is_poor_above(trial, tolerance) or is_done(middle_of(span), span.high))
  }
}

// The level that a drive is on or above. White's counts as above 254.
spec fn level_under(drive: Drive) -> Int { min(drive / 257, 254) }

// Whether these levels have room for a patch between them, and one of these drives lies there.
spec fn is_around(low: Int, high: Int, drives: [Drive]) -> Bool {
  high - low >= 2 and any drive in drives { low <= level_under(drive) < high }
}

// Whether a span joins two neighboring grays, and these drives call for a patch in it.
spec fn is_called_for(span: Span, grays: [Gray], drives: [Drive]) -> Bool {
  is_around(span.low, span.high, drives) and any at in 1..grays.size {
    span.low == grays[at - 1].level and span.high == grays[at].level
  }
}

spec fn calls_for_patch(drives: [Drive], grays: [Gray]) -> Bool {
  any at in 1..grays.size { is_around(grays[at - 1].level, grays[at].level, drives) }
}

// `white_luminance` is that of the white that the grays will be seen beside.
pub fn run(
  mixer: Mixer,
  white_luminance: F64,
  tolerance: Tolerance,
  read: fn(Patch) -> Xyz,
) -> Survey {
  // Each of the first spans gets a patch, and every gray besides the first seven is a span's patch.
  claim every at in 0..6 { is_done(level_before_first(at), first_levels[at]) }
  claim result.grays.size == 7 + try_middle.calls.size

  // Any other span gets a patch if it's due one, and not otherwise.
  claim before try_middle(span, _, _, _, _) { is_first(span) or is_due(span, tolerance) }
  claim has_followed_up(tolerance)

  var grays: List<Gray> = [Gray { level: 0, light: mixer.black }], spans = List<Span>()
  for level in first_levels {
    spans.push(Span { low: grays[grays.size - 1].level, high: level })
    grays.push(Gray { level, light: read(css_color.gray(level).patch()) })
  }

  subdivide(spans, edit grays, mixer, white_luminance, tolerance, read)
  Survey { profile: profile.fit(mixer, grays), grays }
}

// Goes on from a new patch in each span that one of these drives lies in. Returns false if no such
// span has a level to spare.
pub fn Survey.refine_around(
  edit self,
  drives: [Drive],
  white_luminance: F64,
  tolerance: Tolerance,
  read: fn(Patch) -> Xyz,
) -> Bool {
  claim result == calls_for_patch(drives, old @grays)
  claim result or identical(self, old self)
  claim @grays.size == (old @grays).size + try_middle.calls.size

  // Each span that a drive calls for gets a patch. Any other does if it's due one, and not
  // otherwise.
  claim every at in 1..(old @grays).size {
    (low, high) = ((old @grays)[at - 1].level, (old @grays)[at].level)
    not is_around(low, high, drives) or is_done(low, high)
  }

  claim before try_middle(span, _, _, _, _) {
    is_called_for(span, old @grays, drives) or is_due(span, tolerance)
  }

  claim has_followed_up(tolerance)

  spans = spans_around(drives, @grays)
  if spans.is_empty() { return false }
  subdivide(spans, edit @grays, @profile.mixer, white_luminance, tolerance, read)
  @profile = profile.fit(@profile.mixer, @grays)
  true
}

// The spans between neighboring grays that these drives lie in, and that have a level to spare.
fn spans_around(drives: [Drive], grays: [Gray]) -> List<Span> {
  proved require is_ramp(grays)
  claim are_separate_gaps(result, grays)
  claim every span in result { is_called_for(span, grays, drives) }
  claim every at in 1..grays.size {
    span = Span { low: grays[at - 1].level, high: grays[at].level }
    not is_around(span.low, span.high, drives) or result.has(span)
  }

  var spans = List<Span>()
  for at in 1..grays.size {
    invariant every span in spans {
      span.high <= grays[at - 1].level and is_called_for(span, grays, drives)
    }

    span = Span { low: grays[at - 1].level, high: grays[at].level }
    if span.middle() > span.low and drives.any(drive => span.holds(drive)) { spans.push(span) }
  }

  spans
}

// Adds a gray at the middle of each span, and then of each half that's poorly interpolated.
fn subdivide(
  spans: [Span],
  edit grays: List<Gray>,
  mixer: Mixer,
  white_luminance: F64,
  tolerance: Tolerance,
  read: fn(Patch) -> Xyz,
) {
  proved require is_ramp(grays) and are_separate_gaps(spans, grays)
  claim is_ramp(grays)
  claim every span in spans { is_done(span.low, span.high) }
  claim grays.size == (old grays).size + try_middle.calls.size
  claim before try_middle(span, _, _, _, _) { spans.has(span) or is_due(span, tolerance) }
  claim has_followed_up(tolerance)

  var untried = Deque<Span>()
  for at, span in spans {
    invariant untried.items() == spans[..at]

    untried.push_back(span)
  }

  // A span goes before any halves, so that those are judged with their neighbors in place.
  while untried.pop_front() is some(span) {
    invariant is_ramp(grays) and are_separate_gaps(untried.items(), grays)
    invariant every waiting in untried.items() { spans.has(waiting) or is_due(waiting, tolerance) }
    invariant every given in spans { is_in_hand(given.low, given.high, untried.items()) }

    invariant every try_middle(tried, _, _, _, _) returned seen {
      if is_poor_below(seen, tolerance) { is_in_hand(tried.low, middle_of(tried), untried.items()) }
    }

    invariant every try_middle(tried, _, _, _, _) returned seen {
      if is_poor_above(seen, tolerance) {
        is_in_hand(middle_of(tried), tried.high, untried.items())
      }
    }

    level = span.middle()
    if level == span.low { continue }
    trial = try_middle(span, edit grays, mixer, white_luminance, read)
    if trial.miss > tolerance or trial.lower_corner > tolerance {
      untried.push_back(Span { low: span.low, high: level })
    }

    if trial.miss > tolerance or trial.upper_corner > tolerance {
      untried.push_back(Span { low: level, high: span.high })
    }
  }
}

fn Span.middle(self) -> Level { @low + (@high - @low) / 2 }

// A drive that's exactly on a gray is in the span above it, or for white, in the one below.
fn Span.holds(self, drive: Drive) -> Bool {
  claim if @low < @high { result == (@low <= level_under(drive) < @high) }

  css_color.uncorrected(@low) <= drive and (drive < css_color.uncorrected(@high) or @high == 255)
}

// Adds the gray at the middle of a span, and returns what it showed.
fn try_middle(
  span: Span,
  edit grays: List<Gray>,
  mixer: Mixer,
  white_luminance: F64,
  read: fn(Patch) -> Xyz,
) -> Trial {
  proved require is_ramp(grays) and is_gap(span, grays) and span.high - span.low >= 2
  claim is_ramp(grays)
  claim every gray in grays {
    gray.level == middle_of(span) or any known in old grays { known.level == gray.level }
  }

  // The prediction is made without the gray that it's judged by.
  claim grays.size == (old grays).size + 1 and any at, added in grays {
    added.level == middle_of(span)
      and identical(grays.without(at), old grays)
      and identical(result.miss, miss_of(added, old grays, mixer, white_luminance))
      and 0 < at < grays.size - 1
      and identical(result.lower_corner, corner_of(grays[at - 1], added, mixer, white_luminance))
      and identical(result.upper_corner, corner_of(added, grays[at + 1], mixer, white_luminance))
  }

  level = span.middle()
  gray = Gray { level, light: read(css_color.gray(level).patch()) }
  miss = miss_of(gray, grays, mixer, white_luminance)
  place = grays.partition_point(other => other.level < level)
  lower_corner = corner_of(grays[place - 1], gray, mixer, white_luminance)
  upper_corner = corner_of(gray, grays[place], mixer, white_luminance)
  grays.insert(place, gray)
  Trial { miss, lower_corner, upper_corner }
}

fn miss_of(gray: Gray, others: [Gray], mixer: Mixer, white_luminance: F64) -> F64 {
  predicted = profile.fit(mixer, others).predict(css_color.gray(gray.level).patch())
  color.difference(predicted, gray.light, white_luminance)
}

// A channel that crushes its black or clips its white is flat, and then turns a corner. A smooth
// curve can't follow that, though it may predict one patch well by luck. So this returns how much
// the channels that turn a corner between two neighboring grays change there, as ΔE.
fn corner_of(darker: Gray, lighter: Gray, mixer: Mixer, white_luminance: F64) -> F64 {
  (from, to) = (mixer.unmix(darker.light), mixer.unmix(lighter.light))
  without_corners: Amounts = triple.filled_by(channel => {
    is_crushed = darker.level > 0 and is_at_limit(from[channel], to[channel])
    is_clipped = lighter.level < 255 and is_at_limit(1.0 - to[channel], 1.0 - from[channel])
    if is_crushed or is_clipped { from[channel] } else { to[channel] }
  })

  color.difference(mixer.mix(without_corners), mixer.mix(to), white_luminance)
}

// Whether a channel is as good as off or full at one gray, and isn't at its neighbor, given how far
// it is from that limit at each. Even a gamma of 3 only grows 16 times from one gray to the next.
fn is_at_limit(distance: F64, neighbors_distance: F64) -> Bool {
  neighbors_distance > 0.0 and distance < neighbors_distance / 20.0
}
