{
  "brightness": 300,
  "gamut": "display_p3",
  "red": { "gain": 0.93, "gamma": 2.4 },
  "green": { "gain": 1.0, "gamma": 2.45 },
  "blue": { "gain": 0.97, "gamma": 2.35 },
  "flicker": { "hz": 59.94, "duty": 0.92, "depth": 0.8 },
  "lag_ms": 110,
  "response_ms": 0
}
