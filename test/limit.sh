#!/bin/sh
# Runs a curved panel that reaches the machine's throat through the built program, $PROGRAM.
set -eu
. "$(dirname "$0")/jobs.sh"

write_panel "$ram_and_bed, $(throat 300 1000)"
run_job 1
grep -q '^In the way: .*the frame (throat)' out

write_panel "$ram_and_bed, $(throat 500 1000)"
run_job 4
[ "$(head -n 1 out)" = 'Flat length: 1244.52 mm' ]
[ "$(tail -n +33 out)" = "  30     3°  up           0.15 mm       1204.45 mm

Undecided: the search reached its limit. The part may still be possible." ]
