import ./reading { Light, Value }
import ./simulator/drawn { Percent, between }
import ./triple

fn light(amount: F64) -> Light {
  Light.units((amount * 1e4).round().to_int() else panic("finite"))
}

// A neutral gray with this CIELAB lightness, beside a white of 100. Two differ by their
// lightnesses.
fn gray(lightness: F64) -> Reading {
  triple.map(color.neutral(100.0 * ((lightness + 16.0) / 116.0).powi(3)), part => {
    :measured(light(part))
  })
}

fn spread_of(lightnesses: [F64]) -> Spread { compare(lightnesses.map(gray), 100.0) }

test "the furthest pair is found, wherever it is" {
  (one, other) = (each(0..5), each(0..5))
  if one == other { return }
  var lightnesses = [50.0; 5]
  (lightnesses[one], lightnesses[other]) = (49.3, 50.7)
  expect spread_of(lightnesses)
    == Spread { apart: 1.4, first: min(one, other), second: max(one, other), is_below_range: false }
}

test "screens agree if they're under 1.0 apart as it's printed" {
  expect spread_of([50.0, 50.94]).agrees() and spread_of([50.0, 50.94]).apart == 0.9
  expect not spread_of([50.0, 50.96]).agrees() and spread_of([50.0, 50.96]).apart == 1.0
}

test "among pairs that tie as printed, the earliest first screen wins, and then the second" {
  // The last two are furthest before rounding.
  spread = spread_of([51.0, 50.0, 51.0, 51.97, 49.99, 52.02])
  expect (spread.apart, spread.first, spread.second) == (2.0, 1, 3)
}

test "a color is below range if any screen's sensor timed out, even outside the furthest pair" {
  var readings: [Reading; 3] = [[:measured(0.001); 3]; 3]
  (readings[0][0], readings[1][2], readings[2][1]) =
    (:below_range(0.0013), :measured(0.5), :measured(0.5))
  spread = compare(readings, 100.0)
  expect (spread.first, spread.second, spread.is_below_range) == (1, 2, true)
}

test "two screens that timed out are as far apart as they could be" {
  dark: Reading = [:below_range(0.01); 3]
  expect compare([dark, dark], 1.0).apart
    == color.difference([0.01, 0.0, 0.01], [0.0, 0.01, 0.0], 1.0).round_to(1)
}

// A sensor's value, and how much of its limit it truly saw if it timed out.
data DrawnValue { amount: Percent, seen: Percent? }

fn DrawnValue.value(self) -> Value {
  amount = light(between(0.001, 0.1, @amount))
  if @seen is none { :measured(amount) } else { :below_range(amount) }
}

fn DrawnValue.true_light(self) -> F64 { between(0.0, @value().bounds().1, @seen else 100) }

test "whatever a sensor that timed out truly saw, no pair is further apart than is reported" (
  screens: [[DrawnValue; 3]; 4],
) {
  spread = compare(screens.map(values => triple.map(values, drawn => drawn.value())), 2.0)
  lights = screens.map(values => triple.map(values, drawn => drawn.true_light()))
  for one in lights {
    for other in lights {
      expect color.difference(one, other, 2.0) <= spread.apart + 0.0501
    }
  }
}
