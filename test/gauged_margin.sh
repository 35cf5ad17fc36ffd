#!/bin/sh
# Runs a curved panel with a lip, a gauge and a margin through the built program, $PROGRAM. The
# search for an order that keeps the margin reaches its limit.
set -eu
. "$(dirname "$0")/jobs.sh"

# run_panel MARGIN expects an order.
run_panel() {
  gauge="{\"nearest\": 10, \"farthest\": 1000, \"finger\": 50, \"heights\": [$(seq -s, 1 40 561)]}"
  write_job "10, $(cycle 23 40), 1500" "$(bend 90 down), $(cycle 23 "$(bend 3 up)")" \
    "$ram_and_bed, $(throat 750 2000)" "\"back_gauge\": $gauge, \"margin\": $1"
  run_job 0
}

run_panel 0
[ "$(awk '/top|bottom/ { printf "%s%s ", $2, $4 }' out)" = "$(printf '%sA ' $(seq 2 24) 1)" ]

# That order stays over 14 mm from the frame.
mv out without_margin
run_panel 10
cmp without_margin out
