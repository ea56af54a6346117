test "a figure that's only out of reach by rounding gets the brightest white" {
  rounded_up = Reach { darkest: 0.2, brightest: 143.96 }
  expect rounded_up.grant(each(143.96, 143.97, 144.0)) == 143.96
  expect rounded_up.grant(143.95) == 143.95 and rounded_up.grant(144.001) is none
  expect rounded_up.range() == (0.4, 144.0)
}

test "a white that's printed rounded down can still be asked for in full" {
  rounded_down = Reach { darkest: 0.21, brightest: 144.04 }
  expect rounded_down.grant(144.0) == 144.0 and rounded_down.grant(144.04) == 144.04
  expect rounded_down.grant(144.041) is none and rounded_down.range() == (0.5, 144.0)
}

test "a range with no tenth in it is just the printed white, which gets the brightest" {
  narrow = Reach { darkest: 25.01, brightest: 50.04 }
  expect narrow.range() == (50.0, 50.0)
  expect narrow.grant(50.0) == 50.04 and narrow.grant(49.999) is none
}

test "the top of a range is what a report prints, even near a tie" {
  expect white_text(0.15) == "0.1" and Reach { darkest: 0.0, brightest: 0.15 }.range().1 == 0.1
}
