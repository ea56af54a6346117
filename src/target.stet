// What a corrected screen should show: neutral grays that follow sRGB's curve.
import ./color { Xyz }
import ./css_color { Level }
import ./profile { Mixer }
import ./reach { Reach }
import ./triple

// The luminances of level 0 and level 255, in cd/m². No table can make a screen's black any darker,
// so the curve starts there. Starting from zero would make the darkest grays all the same.
pub data Target {
  black: F64,
  white: F64,
  corrects_black: Bool = false,  // If not, level 0 is left at the screen's own black.
}

pub type Problem = no_neutral_white | out_of_reach(Reach)

// Aims for a white of this brightness, or with none, for the brightest that's neutral.
pub fn choose(mixer: Mixer, brightness: F64?) -> Target {
  // No white is too dim to print.
  claim if succeeds { result.white >= 0.1 }

  own = reach_of(mixer)
  white = own.grant(brightness else own.brightest) else fail Problem.out_of_reach(own)
  Target { black: own.black(), white }
}

// What a screen can show by itself, starting from its own black.
pub fn reach_of(mixer: Mixer) -> Reach {
  brightest = brightest_white(mixer) else fail Problem.no_neutral_white
  own = Reach { darkest: mixer.black[1], brightest }
  if not own.has_white(brightest) { fail Problem.no_neutral_white }
  own
}

// The luminance at which a neutral white first has one channel fully on.
fn brightest_white(mixer: Mixer) -> F64? {
  needed = mixer.primaries.unmix(color.neutral(1.0))
  if not needed.all(amount => amount.is_finite() and amount > 0.0) { return none }
  leaked = mixer.primaries.unmix(mixer.black)
  List.filled_by(3, channel => (1.0 + leaked[channel]) / needed[channel]).min_by(most => most)
}

// The luminance at which a neutral gray first needs no less of any channel than black has. That's
// lighter than a tinted black. The screen has to have a neutral white.
pub fn darkest_gray(mixer: Mixer) -> F64 {
  needed = mixer.primaries.unmix(color.neutral(1.0))
  leaked = mixer.primaries.unmix(mixer.black)
  [red, green, blue] = triple.filled_by(channel => leaked[channel] / needed[channel])
  max(red, max(green, blue))
}

pub fn Target.corrects(self, level: Level) -> Bool { level > 0 or @corrects_black }

pub fn Target.light(self, level: Level) -> Xyz {
  color.neutral(@black + (@white - @black) * color.srgb_light(F64(level) / 255.0))
}

// How far a light is from what this level should be, as ΔE.
pub fn Target.error(self, level: Level, light: Xyz) -> F64 {
  color.difference(light, @light(level), @white)
}
