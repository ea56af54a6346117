test "a monitor with nothing wrong has a neutral white, and a black with no light" {
  monitor = Monitor { gamut: each(Gamut.all) }
  expect color.difference(monitor.light(hardware.white), color.neutral(200.0), 200.0) < 1e-9
  expect monitor.light(hardware.black) == [0.0, 0.0, 0.0]
}

test "contrast, gain and gamma set the light" {
  expect Monitor { contrast: 1000.0 }.light(hardware.black)[1].is_near(0.2, 1e-9)

  // Green is 71.52% of sRGB's white, and the drive is a fifth.
  monitor = Monitor { green: Channel { gain: 0.5, gamma: 2.0 } }
  expect monitor.light([0, 13107, 0])[1].is_near(200.0 * 0.7152 * 0.5 / 25.0, 0.001)
}

test "a bump only shifts the signals near it" {
  channel = Channel { gamma: 1.0, bumps: [Bump { at: 0.5, width: 0.2, height: 0.1 }] }
  expect channel.amount(0.5, 0.0).is_near(0.6, 1e-12)
  expect channel.amount(0.6, 0.0).is_near(0.65, 1e-12)
  expect channel.amount(0.75, 0.0).is_near(0.75, 1e-12)
}

test "flicker moves light to the start of each period, and keeps the average" {
  monitor = Monitor { flicker: Flicker { hz: 100.0, duty: 0.25 } }
  expect monitor.backlight_until(2500us).is_near(0.01, 1e-12)
  expect monitor.backlight_until(9ms).is_near(0.01, 1e-12)
  expect monitor.backlight_until(3s).is_near(3.0, 1e-12)

  shallow = Monitor { flicker: Flicker { hz: 100.0, depth: 0.5 } }
  expect shallow.backlight_until(5ms).is_near(0.01 * 2.0 / 3.0, 1e-12)
}

test "a screen file is checked as it's read" {
  expect parse(`{}`).brightness == 200.0
  expect parse(`{"flicker": {"hz": 240}}`).flicker == Flicker { hz: 240.0 }
  expect parse(`{"red": {"gamma": 0}}`) fails json.Error { path: "red.gamma", .. }
  expect parse(`{"brightness": "NaN"}`) fails json.Error { path: "brightness", .. }
  expect parse(`{"brihgtness": 100}`) fails json.Error { .. }
}

const samples = embed "../../screens/"

test "the sample screens can be read" {
  expect samples.size == 4
  for (_, source) in samples { expect parse(source).brightness > 100.0 }
}
