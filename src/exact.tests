// The driver's steps, run on the simulator's true light. This skips the probe, which is most of the
// work, so a test can try many screens.
import ./correction { Correction }
import ./profile { Mixer, Profile }
import ./simulator/monitor { Monitor }
import ./survey
import ./target { Target }

pub fn mixer_of(screen: Monitor) -> Mixer { profile.measure_mixer(patch => screen.light(patch)) }

pub fn profile_of(screen: Monitor, white_luminance: F64) -> Profile {
  survey.run(mixer_of(screen), white_luminance, 0.3, patch => screen.light(patch)).profile
}

pub fn corrected(screen: Monitor) -> (Correction, Target) {
  aim = target.choose(mixer_of(screen), none)
  (correction.build(profile_of(screen, aim.white), aim), aim)
}
