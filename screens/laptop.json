{
  "brightness": 180,
  "contrast": 600,
  "red": { "gain": 1.0, "gamma": 2.35 },
  "green": { "gain": 0.97, "gamma": 2.2, "bumps": [{ "at": 0.35, "width": 0.15, "height": 0.025 }] },
  "blue": { "gain": 0.8, "gamma": 2.5, "bumps": [{ "at": 0.0, "width": 0.2, "height": -0.04 }] },
  "flicker": { "hz": 973.5, "duty": 0.25 },
  "lag_ms": 12,
  "response_ms": 30
}
