{
  "part": {
    "thickness": 2,
    "k_factor": 0.44,
    "straights": [40, 30, 40],
    "bends": [
      {"angle": 90, "radius": 2, "direction": "up"},
      {"angle": 90, "radius": 2, "direction": "up"}
    ]
  },
  "machine": {
    "open_height": 100,
    "punch": [[0, 0], [50, 54], [50, 120], [-8, 120], [-8, 105], [35, 85], [35, 52], [-3, 6]],
    "die": [[-15, 0], [-8, 0], [0, -12], [8, 0], [15, 0], [15, -60], [-15, -60]],
    "frame": [
      {"name": "ram", "on_ram": true, "outline": [[-30, 120], [30, 120], [30, 400], [-30, 400]]},
      {"name": "bed", "on_ram": false, "outline": [[-50, -60], [50, -60], [50, -400], [-50, -400]]}
    ]
  }
}
