#!/bin/sh
# Runs a curved panel with larger and larger margins through the built program, $PROGRAM.
set -eu

# run_panel MARGIN leaves the output in the file out, and the exit code in $code.
run_panel() {
  straights=40 bends=
  for _ in $(seq 30); do
    straights="$straights, 40"
    bends="${bends:+$bends, }{\"angle\": 3, \"radius\": 2, \"direction\": \"up\"}"
  done

  cat > job.json <<END
{
  "part": {"thickness": 2, "k_factor": 0.44, "straights": [$straights], "bends": [$bends]},
  "machine": {
    "open_height": 10,
    "punch": [[0, 0], [5, 10], [5, 120], [-5, 120], [-5, 10]],
    "die": [[-15, 0], [-8, 0], [0, -12], [8, 0], [15, 0], [15, -60], [-15, -60]],
    "frame": [
      {"name": "throat", "on_ram": false,
       "outline": [[700, -400], [750, -400], [750, 1000], [700, 1000]]}
    ],
    "margin": $1
  }
}
END

  # It's meant to end within about a minute. The rest is room for a slow or busy computer.
  code=0
  timeout 180 "$PROGRAM" job.json > out || code=$?
  echo "with a margin of $1, the exit code was $code"
}

for margin in 0 50; do
  run_panel "$margin"
  [ "$code" = 0 ]
done

# The search for an order that keeps this one reaches the usual limit.
run_panel 200
[ "$code" = 4 ]

# No order keeps these, but that doesn't make the part impossible.
for margin in 400 100000; do
  run_panel "$margin"
  [ "$code" = 3 ]
  grep -q '^Margin not kept: ' out
  grep -q 'enters the margin around the frame (throat)' out
done
