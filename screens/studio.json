{
  "brightness": 160,
  "contrast": 1500,
  "red": { "gain": 1.0, "gamma": 2.2 },
  "green": { "gain": 0.99, "gamma": 2.2 },
  "blue": { "gain": 0.98, "gamma": 2.2 },
  "lag_ms": 18,
  "response_ms": 8
}
