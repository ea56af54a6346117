// Which whites can be asked for with --brightness, on one screen or on a whole team.

// The luminances of the black, and of the brightest neutral white, in cd/m².
pub data Whites { black: F64, brightest: F64 }

// A white is printed with one decimal, and this is the least figure that isn't zero.
const least = 0.1

// A white that's barely lighter than black is what a screen with a dead channel comes to.
fn Whites.dimmest(self) -> F64 { max(2.0 * @black, least) }

pub fn Whites.has(self, white: F64) -> Bool { @dimmest() <= white <= @brightest }

// The white to aim for if this one is asked for, or none if it's refused.
pub fn Whites.grant(self, asked: F64) -> F64? {
  // It's always one that can be shown.
  claim if result is some(white) { 2.0 * @black <= white <= @brightest }

  // Any such white is granted as it's asked for.
  claim if @has(asked) { identical(result, some(asked)) }

  if @has(asked) { return asked }
  if @has(@brightest) and is_rounding_of(@brightest, asked) { @brightest } else { none }
}

// The range that a refusal gives. Its top is the brightest white, as a report prints it.
pub fn Whites.range(self) -> (F64, F64) {
  // Either end can be asked for, and it doesn't start above its top.
  claim if @has(@brightest) {
    result.0 <= result.1 and @grant(result.0) is not none and @grant(result.1) is not none
  }

  top = printed(@brightest)
  next_tenth = (@dimmest() * 10.0).ceil() / 10.0
  (min(max(next_tenth, @dimmest()), top), top)
}

// Whether a figure is a white as it's printed, or lies between that and the white itself.
pub fn is_rounding_of(white: F64, figure: F64) -> Bool {
  white <= figure <= printed(white) or printed(white) <= figure <= white
}

// `round_to` can differ from what's printed, near a tie.
fn printed(white: F64) -> F64 { white.to_fixed(1).to_float() else panic("a white is finite") }
