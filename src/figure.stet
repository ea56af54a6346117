// Writes an amount of light with as many decimals as the user asked for.

// In cd/m², with all of its decimals.
pub type Figure = Decimal(4)

pub type Decimals = Int where 0 <= it <= 4, "must be 0 to 4"

// The digits of the nearest figure that has these decimals, or of the greater if two are as near.
pub spec fn nearest(figure: Figure, decimals: Decimals) -> Int {
  step = [10_000, 1000, 100, 10, 1][decimals]
  (2 * figure.units + step) / (2 * step)
}

// Rounds to the nearest, and a half goes up.
pub fn text(figure: Figure, decimals: Decimals) -> Text {
  require figure >= 0
  claim result.bytes == fixed_point_text(nearest(figure, decimals), decimals)

  // With all four decimals, it's written as it is.
  claim if decimals == 4 { result == figure.text() }

  digits = rounded(figure, decimals)
  if decimals == 0 { return "{digits}" }
  one = 10.pow(decimals)
  "{digits / one}.{(digits % one).zero_pad(decimals)}"
}

// A figure that would round to zero gets the fewest more decimals that show some light.
pub fn nonzero_text(figure: Figure, decimals: Decimals) -> Text {
  require figure > 0

  // Only a figure that would round to zero is written any differently.
  claim if nearest(figure, decimals) > 0 { result == text(figure, decimals) }
  claim any shown in decimals..5 {
    result == text(figure, shown)
      and nearest(figure, shown) > 0
      and every fewer in decimals..shown { nearest(figure, fewer) == 0 }
  }

  // Nobody is told that there's no light.
  claim not ["0", "0.0", "0.00", "0.000", "0.0000"].has(result)

  var shown = decimals
  while rounded(figure, shown) == 0 { shown += 1 }
  text(figure, shown)
}

// The digits that are written, as a whole number. So 13.285 with two decimals is 1329.
fn rounded(figure: Figure, decimals: Decimals) -> Int {
  claim if figure >= 0 { result == nearest(figure, decimals) }

  figure.div(10.pow(4 - decimals), :half_up).units
}
