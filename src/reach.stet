// What a screen or a whole team can show, and so which whites can be asked for with --brightness.

// The luminances that grays can run between, in cd/m². The brightest is a neutral white's. In a
// match, the darkest isn't known if black timed out on all three sensors.
pub data Reach { darkest: F64?, brightest: F64 }

// Where the grays start.
pub fn Reach.black(self) -> F64 { @darkest else 0.0 }

// A white that's barely lighter than black is what a screen with a dead channel comes to.
fn Reach.clear_of_black(self) -> F64 { 2.0 * @black() }

pub fn Reach.is_washed_out(self) -> Bool { @brightest < @clear_of_black() }

fn Reach.dimmest_white(self) -> F64 { max(@clear_of_black(), least_printed) }

pub fn Reach.has_white(self, white: F64) -> Bool { @dimmest_white() <= white <= @brightest }

// The white to aim for if this one is asked for, or none if it's refused.
pub fn Reach.grant(self, asked: F64) -> F64? {
  // It's always one that can be shown.
  claim if result is some(white) { 2.0 * (@darkest else 0.0) <= white <= @brightest }

  // Any such white is granted as it's asked for.
  claim if @has_white(asked) { identical(result, some(asked)) }

  if @has_white(asked) { return asked }
  if @has_white(@brightest) and is_rounding_of(@brightest, asked) { @brightest } else { none }
}

// The range that a refusal gives. Its top is the brightest white, as a report prints it.
pub fn Reach.range(self) -> (F64, F64) {
  // Either end can be asked for, and it doesn't start above its top.
  claim if @has_white(@brightest) {
    result.0 <= result.1 and @grant(result.0) is not none and @grant(result.1) is not none
  }

  top = printed(@brightest)
  next_tenth = (@dimmest_white() * 10.0).ceil() / 10.0
  (min(max(next_tenth, @dimmest_white()), top), top)
}

// Whether a figure is a white as it's printed, or lies between that and the white itself.
pub fn is_rounding_of(white: F64, figure: F64) -> Bool {
  white <= figure <= printed(white) or printed(white) <= figure <= white
}

// How every report prints a white.
pub fn white_text(white: F64) -> Text { white.to_fixed(1) }

// A white is printed in tenths, and this is the least figure that isn't zero.
const least_printed = 0.1

// This reads the text back, since `round_to` can differ from it near a tie.
fn printed(white: F64) -> F64 { white_text(white).to_float() else panic("a white is finite") }
