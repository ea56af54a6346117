// Writes an amount of light with as many decimals as the user asked for.

// In cd/m², with all of its decimals.
pub type Figure = Decimal(4)

pub type Decimals = Int where 0 <= it <= 4, "must be 0 to 4"

// Rounds to the nearest, and a half goes up.
pub fn text(figure: Figure, decimals: Decimals) -> Text {
  require figure >= 0

  digits = rounded(figure, decimals)
  if decimals == 0 { return "{digits}" }
  one = 10.pow(decimals)
  "{digits / one}.{(digits % one).zero_pad(decimals)}"
}

// A figure that would round to zero gets the fewest more decimals that show some light.
pub fn nonzero_text(figure: Figure, decimals: Decimals) -> Text {
  require figure > 0

  var shown = decimals
  while rounded(figure, shown) == 0 { shown += 1 }
  text(figure, shown)
}

// The digits that are written, as a whole number. So 13.285 with two decimals is 1329.
fn rounded(figure: Figure, decimals: Decimals) -> Int {
  figure.div(10.pow(4 - decimals), :half_up).units
}
