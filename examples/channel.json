{
  "part": {
    "thickness": 2,
    "k_factor": 0.44,
    "straights": [25, 80, 25],
    "bends": [
      {"angle": 90, "radius": 2, "direction": "up"},
      {"angle": 90, "radius": 2, "direction": "up"}
    ]
  }
}
