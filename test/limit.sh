#!/bin/sh
# Runs a curved panel that reaches the machine's throat through the built program, $PROGRAM.
set -eu

# run_panel X puts the throat at X, and leaves the output in the file out and the exit code in $code.
run_panel() {
  straights=40 bends=
  for _ in $(seq 30); do
    straights="$straights, 40"
    bends="${bends:+$bends, }{\"angle\": 3, \"radius\": 2, \"direction\": \"up\"}"
  done

  front=$1 back=$(($1 + 50))
  cat > job.json <<END
{
  "part": {"thickness": 2, "k_factor": 0.44, "straights": [$straights], "bends": [$bends]},
  "machine": {
    "open_height": 10,
    "punch": [[0, 0], [5, 10], [5, 120], [-5, 120], [-5, 10]],
    "die": [[-15, 0], [-8, 0], [0, -12], [8, 0], [15, 0], [15, -60], [-15, -60]],
    "frame": [
      {"name": "ram", "on_ram": true, "outline": [[-30, 120], [30, 120], [30, 400], [-30, 400]]},
      {"name": "bed", "on_ram": false, "outline": [[-50, -60], [50, -60], [50, -400], [-50, -400]]},
      {"name": "throat", "on_ram": false,
       "outline": [[$front, -400], [$back, -400], [$back, 1000], [$front, 1000]]}
    ]
  }
}
END

  # It's meant to end within about a minute. The rest is room for a slow or busy computer.
  code=0
  timeout 180 "$PROGRAM" job.json > out || code=$?
  echo "with the throat at $1, the exit code was $code"
}

run_panel 300
[ "$code" = 1 ]
grep -q '^In the way: .*the frame (throat)' out

run_panel 500
[ "$code" = 4 ]
[ "$(head -n 1 out)" = 'Flat length: 1244.52 mm' ]
[ "$(tail -n +33 out)" = "  30     3°  up           0.15 mm       1204.45 mm

Undecided: the search reached its limit. The part may still be possible." ]
