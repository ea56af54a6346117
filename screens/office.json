{
  "brightness": 250,
  "contrast": 1000,
  "red": { "gain": 0.88, "gamma": 2.05 },
  "green": { "gain": 0.95, "gamma": 2.15 },
  "blue": { "gain": 1.0, "gamma": 1.95 },
  "flicker": { "hz": 180, "duty": 0.6 },
  "lag_ms": 30,
  "response_ms": 14
}
