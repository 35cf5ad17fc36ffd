#!/bin/sh
# Runs long parts with a back gauge through the built program, $PROGRAM.
set -eu

# run_job COUNT FARTHEST SECONDS runs a zigzag of COUNT bends, and leaves the output in the file out.
run_job() {
  straights=40 bends= direction=up
  for _ in $(seq "$1"); do
    straights="$straights, 40"
    bends="${bends:+$bends, }{\"angle\": 90, \"radius\": 2, \"direction\": \"$direction\"}"
    if [ "$direction" = up ]; then direction=down; else direction=up; fi
  done

  cat > job.json <<END
{
  "part": {"thickness": 2, "k_factor": 0.44, "straights": [$straights], "bends": [$bends]},
  "machine": {
    "open_height": 10,
    "punch": [[0, 0], [5, 10], [5, 120], [-5, 120], [-5, 10]],
    "die": [[-15, 0], [-8, 0], [0, -12], [8, 0], [15, 0], [15, -60], [-15, -60]],
    "frame": [],
    "back_gauge": {"nearest": 10, "farthest": $2, "finger": 10, "heights": [0.2, -12, 15]}
  }
}
END

  timeout "$3" "$PROGRAM" job.json > out
  setting='scribe +- +-|[0-9.]+ mm +-?[0-9.]+ mm +[0-9]+ mm'
  [ "$(grep -cE "(top|bottom) +[AB] +($setting)\$" out)" = "$1" ]
}

# Ten bends get the best order, even if no step can be gauged, so that none is ruled out early. The
# time limits leave room for a slow or busy computer.
for farthest in 500 10; do
  run_job 10 "$farthest" 20
  [ "$(grep -c 'reached its limit' out)" = 0 ]
done

run_job 40 500 180
[ "$(tail -n 2 out)" = "
The search reached its limit, so a better order may exist." ]

mv out first
run_job 40 500 180
cmp first out
