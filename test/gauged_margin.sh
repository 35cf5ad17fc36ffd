#!/bin/sh
# Runs a curved panel with a lip, a gauge and a margin through the built program, $PROGRAM. The
# search for an order that keeps the margin reaches its limit.
set -eu

# run_panel MARGIN leaves the output in the file out, and fails unless there's an order.
run_panel() {
  straights=10 bends='{"angle": 90, "radius": 2, "direction": "down"}'
  for _ in $(seq 23); do
    straights="$straights, 40"
    bends="$bends, {\"angle\": 3, \"radius\": 2, \"direction\": \"up\"}"
  done

  cat > job.json <<END
{
  "part": {"thickness": 2, "k_factor": 0.44, "straights": [$straights, 1500], "bends": [$bends]},
  "machine": {
    "open_height": 10,
    "punch": [[0, 0], [5, 10], [5, 120], [-5, 120], [-5, 10]],
    "die": [[-15, 0], [-8, 0], [0, -12], [8, 0], [15, 0], [15, -60], [-15, -60]],
    "frame": [
      {"name": "ram", "on_ram": true, "outline": [[-30, 120], [30, 120], [30, 400], [-30, 400]]},
      {"name": "bed", "on_ram": false, "outline": [[-50, -60], [50, -60], [50, -400], [-50, -400]]},
      {"name": "throat", "on_ram": false,
       "outline": [[750, -400], [800, -400], [800, 2000], [750, 2000]]}
    ],
    "back_gauge": {"nearest": 10, "farthest": 1000, "finger": 50, "heights": [$(seq -s, 1 40 561)]},
    "margin": $1
  }
}
END

  # It's meant to end within about a minute. The rest is room for a slow or busy computer.
  timeout 180 "$PROGRAM" job.json > out || { tail -n 1 out; exit 1; }
}

run_panel 0
[ "$(awk '/top|bottom/ { printf "%s%s ", $2, $4 }' out)" = "$(printf '%sA ' $(seq 2 24) 1)" ]

# That order stays over 14 mm from the frame.
mv out bare
run_panel 10
cmp bare out
