#!/bin/sh
# Runs parts with far more bends than usual through the built program, $PROGRAM.
set -eu
. "$(dirname "$0")/jobs.sh"

k_factor=0.5
punch='[[0, 0], [5, 10], [5, 400], [-5, 400], [-5, 10]]'
die='[[-15, 0], [-8, 0], [0, -12], [8, 0], [15, 0], [15, -400], [-15, -400]]'

# A corrugated sheet. Its length is 201 * 60 + 200 * π / 2.
up=$(bend 30 up) down=$(bend 30 down)
write_job "$(cycle 201 60)" "$(cycle 200 "$up" "$down" "$down" "$up")" ''
run_job 0 600
grep -qx 'Flat length: 12374.16 mm' out
[ "$(grep -cE '(top|bottom) +[AB]$' out)" = 200 ]

# The search's limit leaves room for a much longer one.
write_job "$(cycle 501 40)" "$(cycle 500 "$(bend 45 up)" "$(bend 45 down)")" ''
run_job 0 600
[ "$(grep -cE '(top|bottom) +[AB]$' out)" = 500 ]

# A tube closes on the punch whichever bend is last, so the search has many orders to rule out.
for count in 15 40; do
  bends=$(cycle "$count" "$(bend $((360 / count)) up)")
  write_job "$(cycle $((count + 1)) $((375 / count)))" "$bends" ''
  run_job 1 600
  grep -q '^In the way: the punch' out
  grep -qE '^- And [0-9]+ more\.$' out
done
