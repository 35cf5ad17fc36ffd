#!/bin/sh
# Runs long parts with a back gauge through the built program, $PROGRAM.
set -eu
. "$(dirname "$0")/jobs.sh"

# run_zigzag COUNT FARTHEST SECONDS expects an order with a setting, or "scribe", for every step.
run_zigzag() {
  gauge="{\"nearest\": 10, \"farthest\": $2, \"finger\": 10, \"heights\": [0.2, -12, 15]}"
  bends=$(cycle "$1" "$(bend 90 up)" "$(bend 90 down)")
  write_job "$(cycle $(($1 + 1)) 40)" "$bends" '' "\"back_gauge\": $gauge"
  run_job 0 "$3"
  setting='scribe +- +-|[0-9.]+ mm +-?[0-9.]+ mm +[0-9]+ mm'
  [ "$(grep -cE "(top|bottom) +[AB] +($setting)\$" out)" = "$1" ]
}

# Ten bends get the best order, even if no step can be gauged, so that none is ruled out early. The
# time limits leave room for a slow or busy computer.
for farthest in 500 10; do
  run_zigzag 10 "$farthest" 20
  [ "$(grep -c 'reached its limit' out)" = 0 ]
done

run_zigzag 40 500 180
[ "$(tail -n 2 out)" = "
The search reached its limit, so a better order may exist." ]

mv out first
run_zigzag 40 500 180
cmp first out
