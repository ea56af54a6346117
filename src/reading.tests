test "light is the pulse rate over the sensitivity" {
  expect light(8000, 200ms, 400).text() == "100.0000"
  expect light(1, 3s, 400).text() == "0.0009"
}

test "the faintest light that can be timed doesn't print as zero" {
  expect light(1, 1h, 1000).text() == "0.0001"
}

test "a sensor with fewer than two stamps is below range" {
  value = from_stamps(each(List<u32>(), [3_000_000]), 1, 4s, 400, :steady)
  expect value.text() == "below range"
  expect value.bounds() == (0.0, 0.0013)
  expect estimate([value; 3]) == [0.00065; 3]
}

test "a steady light is timed from the first stamp to the last" {
  expect best_pair([100, 4100, 8101, 12_101], :steady) == (0, 3)
  expect from_stamps([100, 5100, 10_100], 20, 4s, 400, :steady).text() == "10.0000"
}

test "a flickering light is timed across whole periods" {
  // Three pulses come early in every 10 ms. From first to last, it would read 17% too high.
  stamps: Stamps = [0, 1000, 2000, 10_000, 11_000, 12_000, 20_000, 21_000]
  expect from_stamps(stamps, 1, 4s, 300, :periodic(10_000_000)).text() == "1.0000"
}

test "any stamps give some light" (gaps: List<u16>, divider: Divider, backlight: Flicker) {
  var stamps: List<u32> = [0, 1]
  for gap in gaps.first_items(62) { stamps.push(stamps[stamps.size - 1] + u32(gap) + 1) }
  expect from_stamps(stamps, divider, 4s, 100, backlight).bounds().0 > 0.0
}
