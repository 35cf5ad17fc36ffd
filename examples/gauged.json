{
  "part": {
    "thickness": 2,
    "k_factor": 0.44,
    "straights": [25, 40, 600],
    "bends": [
      {"angle": 90, "radius": 2, "direction": "up"},
      {"angle": 90, "radius": 2, "direction": "down"}
    ]
  },
  "machine": {
    "open_height": 10,
    "punch": [[0, 0], [5, 10], [5, 120], [-5, 120], [-5, 10]],
    "die": [[-15, 0], [-8, 0], [0, -12], [8, 0], [15, 0], [15, -60], [-15, -60]],
    "frame": [
      {"name": "ram", "on_ram": true, "outline": [[-30, 120], [30, 120], [30, 400], [-30, 400]]},
      {"name": "bed", "on_ram": false, "outline": [[-50, -60], [50, -60], [50, -400], [-50, -400]]}
    ],
    "back_gauge": {"nearest": 10, "farthest": 500, "finger": 10, "heights": [0.2, -12, 15]}
  }
}
